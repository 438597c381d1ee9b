import json
import test_tabs { BrowserTab, css, open_tab, role }
import ../page_helpers { fill, names_on, open_backup, open_with, select, stored_text }
import ../rules/samples { ledge, mug, pen, shelf_a, shop_of }

with test_tabs

test "every screen of an empty shop says what to do next" {
  tab = open_tab("/")
  tab.click(role(:button, "Plan"))
  tab.click("Start an empty shop")
  expect tab.texts(css(".totals dd")) == ["0", "0 of 0", "£0.00", "£0.00"]
  for (screen, hint) in [
    ("Products", "There are no products yet."),
    ("Forecast", "Put a product on a shelf to see how long it lasts."),
    ("Print", "There’s nothing to print until a product is on a shelf."),
    ("Shelves", "Start with a shelf"),
  ] {
    tab.click(role(:tab, screen))
    expect tab.is_visible(hint)
  }

  tab.click("New shelf")
  fill(tab, [("Name", "Till"), ("Width (cm)", "60"), ("Headroom (cm)", "20"), ("Depth (cm)", "25")])
  fill(tab, [("Height above the floor (cm)", "0")])
  tab.click("Save")
  expect tab.texts(css(".spare")) == ["60 cm free"]
}

test "a backup opens in another browser" {
  tab = open_tab("/")
  tab.click("Make this change on Toys")
  tab.click(role(:button, "Plan"))
  tab.click("Download a backup")
  other = open_tab("/", browser: "office")
  open_backup(other, tab.downloads()[0].text())
  expect other.texts(css(".totals dd")) == ["478", "2 of 18", "£14.50", "£128.80"]
}

test "a backup or the example replaces work only after asking, and can be undone and redone" {
  tab = open_with(shop_of([(ledge, [mug])]))
  if each(false, true) {
    open_backup(tab, json.encode(example.example_plan()))
  } else {
    tab.click(role(:button, "Plan"))
    tab.click("Load the example shop")
  }

  for (button, units) in [("Replace", "478"), ("Undo", "3"), ("Redo", "478")] {
    tab.click(button)
    expect tab.texts(css(".totals dd"))[0] == units
  }
}

test "a backup that has run out of ids is refused" {
  tab = open_tab("/")
  open_backup(tab, `{"shop":{},"shelves":[],"slots":[],"next_id":9223372036854775807}`)
  expect tab.is_visible("Nothing was changed. That file isn’t a shelf plan.")
}

test "work isn't replaced by a file that isn't a plan, or without asking" {
  tab = open_tab("/")
  tab.click("Make this change on Toys")
  open_backup(tab, "[1, 2]")
  expect tab.is_visible("Nothing was changed. That file isn’t a shelf plan.")
  for (answer, shelves) in [("Cancel", 6), ("Replace", 0)] {
    tab.click(role(:button, "Plan"))
    tab.click("Start an empty shop")
    tab.click(answer)
    expect tab.count(css(".shelf")) == shelves
  }

  tab.click("Undo")
  expect tab.texts(css(".totals dd"))[2] == "£14.50"
}

test "a backup that's downloaded from the question brings the plan back after Undo has ended" {
  tab = open_with(shop_of([(shelf_a(10), [pen])]))
  tab.click(role(:button, "Plan"))
  tab.click("Load the example shop")
  tab.click(css("dialog button", text: "Download a backup"))
  expect tab.is_visible("Replace your plan?") and names_on(tab, "A") == ["Pen"]
  tab.click("Replace")

  second = open_tab("/")
  select(second, "Poster")
  second.click("One row fewer")
  expect tab.is_disabled("Undo")
  open_backup(tab, tab.downloads()[0].text())
  tab.click("Replace")
  expect names_on(tab, "A") == ["Pen"]
}

type Replacement = empty_shop | example_shop | backup

fn ask_to_replace(tab: BrowserTab, way: Replacement) {
  if way == :backup {
    return open_backup(tab, json.encode(shop_of([(ledge, [mug])])))
  }

  tab.click(role(:button, "Plan"))
  tab.click(if way == :empty_shop { "Start an empty shop" } else { "Load the example shop" })
}

test "each way to replace a plan says what ends Undo, and offers the present plan as a backup" {
  present = shop_of([(shelf_a(10), [pen])])
  tab = open_with(present)
  ask_to_replace(tab, each(Replacement.empty_shop, :example_shop, :backup))
  for limit in ["last 200 changes", "another tab changes the plan", "leave this page"] {
    expect tab.has_text(css("dialog"), limit)
  }

  expect tab.is_focused("Cancel")
  tab.click(css("dialog button", text: "Download a backup"))
  expect tab.downloads().map(it => Plan.from_backup(it.text())) == [some(present)]
  expect tab.is_visible("Replace your plan?")
  tab.press("escape")
  expect not tab.is_visible("Replace your plan?") and tab.is_disabled("Undo")
  expect stored_text(tab) == json.encode(present)
}

test "Undo reaches back just as many changes as the question says" {
  set_time_limit(120s)
  tab = open_with(shop_of([(shelf_a(10), [pen])]))
  ask_to_replace(tab, :backup)
  question = tab.texts(css("dialog p")).join(" ")
  promised = question.words().list().filter_map(it => it.to_int()).first() else 0
  expect promised > 0
  tab.click("Replace")

  // The replacement was a change too.
  later_changes = each(promised - 1, promised)
  for n in 0..later_changes {
    tab.type("Staff restock", ["twice a day", "every 2 days"][n % 2])
  }

  for _ in 0..promised { tab.press("ctrl+z") }
  expect tab.is_disabled("Undo")
  expect tab.texts(css(".ticket b")) == [if later_changes < promised { "Pen" } else { "Mug" }]
}
