import json
import test_tabs { BrowserTab, css, open_tab, role }
import ../page_helpers {
  fill, names_on, open_backup, part_of, pick_shelf, select, stockroom, store_text, tickets_on,
}
import ../rules/samples { mug, shop_of }

with test_tabs

fn begin_soap(tab: BrowserTab) {
  tab.click("New product")
  fill(tab, [("Name", " Soap "), ("Profit on each", "1.25")])
  fill(tab, [("Width (cm)", "8"), ("Height (cm)", "4.5"), ("Depth (cm)", "7")])
  fill(tab, [
    ("Weekday", "1"), ("Weekend", "48"), ("School holiday", "3"), ("Exhibition opening", "4"),
  ])
}

test "a new product is entered, and put on a shelf" {
  tab = open_tab("/")
  begin_soap(tab)
  tab.click(role(:checkbox, "Stackable"))
  tab.click("pink")
  fill(tab, [("Set", "fern")])
  tab.click(role(:option, "Fern tea set"))
  tab.click("Save")
  expect stockroom(tab).last() == "Soap"
  expect tab.is_visible("8 × 4.5 × 7 cm · £1.25 profit")
  expect tab.texts(css(".inspector .badge")) == ["Stackable", "Fern tea set"]
  tab.click("Choose a shelf")
  pick_shelf(tab, "Gifts")
  expect tab.texts(css(".figures dd")) == ["24 units", "48", "Sells out at 14:00"]
  expect tab.attribute(part_of("Soap", ".units"), "data-color") == "pink"
}

test "a bad size or a name that's taken is refused, and what was typed stays" {
  tab = open_tab("/")
  begin_soap(tab)
  fill(tab, [("Depth (cm)", "0")])
  tab.click("Save")
  expect tab.is_visible("Enter 0.1 to 1,000 cm.")
  fill(tab, [("Depth (cm)", "7"), ("Name", "cave BEAR")])
  tab.click("Save")
  expect tab.is_visible("There’s already a product called Cave bear.")
  expect tab.value("Height (cm)") == "4.5"
  tab.click("Cancel")
  expect stockroom(tab).size == 3 and tab.is_disabled("Undo")
  tab.click("New product")
  expect tab.value("Name") == ""
}

test "a message about the width leaves the height and the depth where they were" {
  tab = open_tab("/")
  begin_soap(tab)
  fill(tab, [("Width (cm)", "0")])
  lefts = ["Height (cm)", "Depth (cm)"].map(it => tab.bounding_box(it).x)
  tab.click("Save")
  expect tab.is_visible("Enter 0.1 to 1,000 cm.")
  expect ["Height (cm)", "Depth (cm)"].map(it => tab.bounding_box(it).x) == lefts
  expect tab.bounding_box("Depth (cm)").y == tab.bounding_box("Width (cm)").y
}

test "one Escape too many at the list of sets doesn't lose a new product" {
  tab = open_tab("/")
  begin_soap(tab)
  fill(tab, [("Set", "fern")])
  tab.press("escape")
  tab.press("escape")
  tab.click("Keep editing")
  tab.click("Save")
  expect stockroom(tab).last() == "Soap"
}

test "a product that's no longer stackable is no longer stacked" {
  tab = open_tab("/")
  select(tab, "Jigsaw")
  tab.click("Edit")
  tab.click(role(:checkbox, "Stackable"))
  tab.click("Save")
  expect tickets_on(tab, "Toys")[2] == "2 · out 15:20"
  expect tab.count(part_of("Jigsaw", ".unit")) == 1
}

test "a deleted product comes back to its place with Undo" {
  tab = open_tab("/")
  select(tab, "Snow globe")
  tab.click("Edit")
  tab.click("Delete")
  expect names_on(tab, "Toys") == ["Cave bear", "Jigsaw"] and tab.count(css(".inspector")) == 0
  tab.click("Undo")
  expect names_on(tab, "Toys") == ["Cave bear", "Snow globe", "Jigsaw"]
}

test "saving doesn't undo what another tab has just done to the same product" {
  (first, second) = (open_tab("/"), open_tab("/"))
  for tab in [first, second] {
    select(tab, "Cave bear")
    tab.click("Edit")
  }

  fill(first, [("Profit on each", "9")])
  second.click(role(:checkbox, "Required"))
  second.click("Save")

  // The first press is stopped, to point out the other change.
  first.click("Save")
  expect first.is_checked(role(:checkbox, "Required"))
  first.click("Save")
  expect second.is_visible("18 × 22 × 12 cm · £9.00 profit")
  expect second.texts(css(".inspector .badge")) == ["Required"]
}

test "a low product is flagged once it's marked breakable" {
  tab = open_tab("/")
  select(tab, "Jigsaw")
  tab.click("Edit")
  tab.click(role(:checkbox, "Breakable"))
  tab.click("Save")
  expect tab.is_visible("Toddlers can reach Jigsaw")
}

test "the sales that are entered for each kind of day are the ones used on it" {
  tab = open_tab("/")
  begin_soap(tab)
  tab.click("Save")
  tab.click("Choose a shelf")
  pick_shelf(tab, "Gifts")
  for (day, sales, forecast) in [
    ("Weekday", "1", "Lasts"),
    ("Weekend", "48", "Sells out at 10:40"),
    ("School holiday", "3", "Lasts"),
    ("Exhibition opening", "4", "Only just lasts"),
  ] {
    tab.click(day)
    expect tab.texts(css(".figures dd")) == ["4 units", sales, forecast]
  }
}

test "a new product can't take a name by spacing it differently, but can by joining its words" {
  tab = open_tab("/")
  begin_soap(tab)
  for name in ["Fern mug", "Fern  mug"] {
    fill(tab, [("Name", name)])
    tab.click("Save")
    expect tab.is_visible("There’s already a product called Fern mug.")
  }

  fill(tab, [("Name", "Fernmug")])
  tab.click("Save")
  expect stockroom(tab).last() == "Fernmug"
}

test "a plan that has both spellings of a name opens, and either product can be edited" {
  twins = [Product { ..mug, name: "Fern mug" }, Product { ..mug, name: "Fern  mug" }]
  tab = open_tab("/")
  if each(false, true) {
    open_backup(tab, json.encode(shop_of([], stockroom: twins)))
  } else {
    store_text(tab, json.encode(shop_of([], stockroom: twins)))
  }

  expect stockroom(tab) == ["Fern mug", "Fern mug"]
  tab.click(css(".crates li:nth-child({each(1, 2)}) .waiting"))
  tab.click("Edit")
  fill(tab, [("Profit on each", "9")])
  tab.click("Save")
  expect tab.is_visible("10 × 10 × 10 cm · £9.00 profit")
}
