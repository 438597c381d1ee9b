import json
import test_tabs { BrowserTab, TabStorageArea, css, open_tab, role }
import ./page_helpers {
  fill, import_sheet, open_with, part_of, select, store_text, store_unheard, stored_plan,
  stored_text, tickets_on,
}
import ./rules/plan { Plan, Slot }
import ./rules/product { Product, Sales }
import ./rules/samples { csv_header, ledge, mug, shop_of }
import ./rules/shelf { Shelf }

with test_tabs

test "the warnings and the totals follow the kind of day" {
  tab = open_tab("/")

  // The shelves hold 44 + 98 + 18 + 15 + 45 + 258. Two bears at 7.25 are missed, and six
  // dinosaurs at 1.60.
  expect tab.texts(css(".totals dd")) == ["478", "2 of 18", "£24.10", "£128.80"]
  tab.click("Weekday")
  expect tab.texts(css(".totals dd")) == ["478", "0 of 18", "£0.00", "£60.40"]
  expect tickets_on(tab, "Toys")[0] == "holds 6"

  // That's 8 dig kits at 6.50, 7 bears and 27 dinosaurs.
  tab.click("School holiday")
  expect tab.texts(css(".totals dd")) == ["478", "3 of 18", "£145.95", "£200.10"]
  expect tickets_on(tab, "Toys")[0] == "6 · out 13:41"
  tab.click("Exhibition opening")
  expect tickets_on(tab, "Exhibition") == ["24 · out 14:48", "12 · out 15:20", "8 · out 14:16"]
}

test "they follow how often staff restock, too" {
  tab = open_tab("/")
  tab.type("Staff restock", "twice a day")
  expect tab.texts(css(".totals dd")) == ["478", "0 of 18", "£0.00", "£128.80"]
  tab.type("Staff restock", "every 2 days")
  expect tickets_on(tab, "Toys") == ["6 · out 16:00", "6 · out day 2", "holds 6"]
}

test "the profit off sale follows the kind of day, however often staff restock" {
  tab = open_tab("/")
  tab.type("Staff restock", each("4 times a day", "once a day", "every 7 days"))
  expect tab.texts(css(".totals dt"))[3] == "Profit off sale a day"
  for (day, profit) in [
    ("Weekday", "£60.40"),
    ("Weekend", "£128.80"),
    ("School holiday", "£200.10"),
    ("Exhibition opening", "£267.20"),
  ] {
    tab.click(day)
    expect tab.texts(css(".totals dd"))[3] == profit
  }
}

test "changes outlast a reload" {
  tab = open_tab("/")
  tab.click("School holiday")
  tab.type("Staff restock", "twice a day")
  tab.reload()

  // Two fillings supply 12 of 13 bears, and 36 of 45 dinosaurs.
  expect tab.texts(css(".totals dd")) == ["478", "2 of 18", "£21.65", "£200.10"]
}

// A test can't kill its browser, so this looks in the one area that outlasts that.
test "changes are saved where a crash can't take them" {
  tab = open_with(shop_of([(ledge, [mug])]))
  tab.click("Make this change on Ledge")
  expect stored_text(tab) == json.encode(shop_of([(ledge, [mug])], rows: [2]))
}

test "a change is undone and redone, by button or by key" {
  tab = open_tab("/")
  expect tab.is_disabled("Undo")
  tab.type("Staff restock", "twice a day")
  tab.click("Undo")
  expect tab.value("Staff restock") == "daily" and tab.is_disabled("Undo")
  tab.press("ctrl+shift+z")
  expect tab.value("Staff restock") == "twice_a_day"
  tab.press("ctrl+z")
  expect tab.value("Staff restock") == "daily"
}

test "several changes are undone in turn, and what's undone stays so after a reload" {
  tab = open_tab("/")
  for label in ["twice a day", "every 2 days", "every 7 days"] { tab.type("Staff restock", label) }
  for earlier in ["two_days", "twice_a_day"] {
    tab.click("Undo")
    expect tab.value("Staff restock") == earlier
  }

  tab.reload()
  expect tab.value("Staff restock") == "twice_a_day"
}

test "Undo can't erase another tab's work" {
  (first, second) = (open_tab("/"), open_tab("/"))
  first.type("Staff restock", "twice a day")
  second.type("Staff restock", "every 7 days")
  expect first.value("Staff restock") == "weekly" and first.is_disabled("Undo")
}

test "a damaged save is reported" {
  tab = open_tab("/")
  store_text(tab, "nonsense", area: each(TabStorageArea.local, :unsent))
  tab.reload()
  expect tab.is_visible("The saved plan couldn’t be read, so this is the example shop.")
}

test "a damaged save can be downloaded exactly, which changes nothing" {
  area = each(TabStorageArea.local, :unsent)
  text = each(
    "nonsense",
    "",
    "\u{feff} \{\"shop\": \"Thé 🦕\r\n",
    `{"shop":{},"shelves":[],"slots":[],"next_id":0}`,
  )
  tab = open_tab("/")
  expect not tab.is_visible("Download the saved text")
  store_text(tab, text, area: area)
  tab.reload()
  tab.click("Download the saved text")
  expect tab.downloads().map(it => it.body) == [text.bytes]
  expect tab.is_visible("The saved plan couldn’t be read, so this is the example shop.")
  expect stored_text(tab, area: area) == text and tab.is_disabled("Undo")
}

test "the latest save is the one that's downloaded, whether or not an earlier one can be read" {
  tab = open_tab("/")
  store_text(tab, each("older nonsense", json.encode(shop_of([(ledge, [mug])]))), area: :local)
  store_text(tab, "nonsense")
  tab.reload()
  tab.click("Download the saved text")
  expect tab.downloads()[0].text() == "nonsense"
}

test "a plan that an earlier version saved is opened, and work goes on from it" {
  tab = open_tab("/")
  store_text(tab, json.encode(shop_of([(ledge, [mug])])), area: :local)
  tab.reload()
  tab.click(role(:button, "Plan"))
  tab.click("Start an empty shop")
  tab.click("Cancel")
  tab.click("Make this change on Ledge")
  tab.reload()
  expect tickets_on(tab, "Ledge") == ["holds 6"]
  store_text(tab, "nonsense")
  expect tab.is_visible("The saved plan couldn’t be read, so this is an earlier one.")
}

test "every screen fits a phone" {
  tab = open_tab("/")
  tab.resize(360, 740)
  for screen in Screen.all {
    tab.click(role(:tab, screen.label))
    expect not tab.overflows_horizontally(css("html"))
  }
}

test "it takes no mouse to learn what a shelf's baby means, or what Required does" {
  tab = open_tab("/")
  expect tab.texts(css(".legend li:has(.reach)")) == ["Toddlers can reach this shelf"]
  tab.click("New product")
  expect tab.is_visible("No suggestion takes a required product’s last row.")
}

test "every tooltip is on a control that the keyboard can reach" {
  tab = open_tab("/")
  select(tab, "Cave bear")
  tab.click(
    each(
      "Edit",
      "Edit the shelf Toys",
      "Shop settings",
      role(:tab, "Products"),
      role(:tab, "Forecast"),
      role(:tab, "Print"),
    )
  )

  expect tab.count(css("[data-tip]")) > 0
  expect tab.count(css("[data-tip]:not(button, input, select)")) == 0
}

test "a form that's open while another tab works keeps both changes" {
  (first, second) = (open_tab("/"), open_tab("/"))
  select(first, "Cave bear")
  first.click("Edit")
  fill(first, [("Weekend", "18")])
  second.click("Make this change on Toys")
  first.click("Save")
  expect tickets_on(second, "Toys") == ["9 · out 14:00", "3 · out 16:00", "holds 6"]
}

test "work goes on, and can be undone, when the browser's storage is full" {
  tab = open_tab("/")
  tab.set_storage_full(true)
  tab.click("Make this change on Toys")
  expect tab.texts(css("#notices")) == ["Your changes couldn't be saved on this device. Dismiss"]
  expect tickets_on(tab, "Toys")[0] == "holds 9"
  tab.click("Undo")
  expect tickets_on(tab, "Toys")[0] == "6 · out 16:00"
}

test "the page asks before it's left with changes that couldn't be saved" {
  tab = open_tab("/")
  tab.set_storage_full(true)
  tab.click("Make this change on Toys")
  tab.click(role(:button, "Plan"))
  expect tab.texts(css(".choices p")) == ["Your last changes aren’t saved. Download a backup."]
  tab.reload()
  expect tab.browser_messages() == ["Leave site?"]
}

test "it stops asking once a save has worked, which brings the earlier changes with it" {
  tab = open_tab("/")
  tab.set_storage_full(true)
  tab.click("Make this change on Toys")
  tab.set_storage_full(false)
  tab.type("Staff restock", "twice a day")
  tab.reload()
  expect tab.browser_messages().is_empty() and tickets_on(tab, "Toys")[0] == "holds 9"
}

fn rows_of(tab: BrowserTab, name: Str) -> Int { tab.count(part_of(name, ".unit")) }

fn backup_has(tab: BrowserTab, name: Str) -> Bool {
  tab.click(role(:button, "Plan"))
  tab.click("Download a backup")
  tab.press("escape")
  backup = tab.downloads().last()?.text() else ""
  json.decode<Plan>(backup).slot_named(name) is not none
}

fn sheet_of(name: Str) -> Text { "{csv_header}\n{name},10,10,10,4,2,2,2,2" }

fn import_mug_with_storage_full(tab: BrowserTab) {
  tab.click(role(:tab, "Products"))
  tab.set_storage_full(true)
  import_sheet(tab, sheet_of("Mug"))
  tab.set_storage_full(false)
  expect tab.is_visible("Your changes couldn't be saved on this device.")
}

test "after a failed save, Undo and Redo leave another tab's work, and the unsaved work too" {
  first = open_tab("/")
  select(first, "Poster")
  first.click("One row fewer")
  second = open_tab("/")
  import_mug_with_storage_full(first)
  for name in ["Cave bear", "Bronze cat"] {
    select(second, name)
    second.click("One row more")
  }

  expect first.is_disabled("Undo")
  for key in ["ctrl+z", "ctrl+z", "ctrl+shift+z", "ctrl+z"] {
    first.press(key)
    expect rows_of(second, "Cave bear") == 3 and rows_of(second, "Bronze cat") == 3
  }

  third = open_tab("/")
  expect rows_of(third, "Cave bear") == 3 and rows_of(third, "Bronze cat") == 3
  expect backup_has(first, "Mug")
}

test "with no second tab, Undo takes out an import that couldn't be saved" {
  tab = open_tab("/")
  import_mug_with_storage_full(tab)
  expect backup_has(tab, "Mug")
  tab.click("Undo")
  expect not backup_has(tab, "Mug")
}

type Tab = first | second
type Deed = add | add_with_storage_full | undo | redo

// A tab that's frozen misses what's saved meanwhile.
type Step = act(Tab, Deed) | save_unheard

// Each product's name begins with who added it.
fn saved_by_others(tab: BrowserTab, who: Tab) -> List<Slot> {
  stored_plan(tab).slots.filter(it => not it.product.name.starts_with(who.name))
}

fn expect_others_work_to_stay(steps: [Step]) {
  tabs = [open_with(Plan()), open_tab("/")]
  for tab in tabs { tab.click(role(:tab, "Products")) }
  for n, step in steps {
    :act(who, deed) = step else {
      var plan = stored_plan(tabs[0])
      plan.add_product(Product { ..mug, name: "unheard {n}" })
      store_unheard(tabs[0], plan)
      continue
    }

    tab = tabs[Int(who)]
    before = saved_by_others(tab, who)
    tab.set_storage_full(deed == :add_with_storage_full)
    match deed {
      :add | :add_with_storage_full => import_sheet(tab, sheet_of("{who.name} {n}"))
      :undo => tab.press("ctrl+z")
      :redo => tab.press("ctrl+shift+z")
    }

    expect saved_by_others(tab, who) == before
  }
}

test "nothing that one tab does changes what another has saved" (steps: [Step; 8]) {
  set_time_limit(120s)
  expect_others_work_to_stay(steps)
}

test "Undo and Redo leave alone a save that their tab never heard of" {
  add = Step.act(:first, each(Deed.add, :add_with_storage_full))
  (undo, redo) = (Step.act(:first, :undo), Step.act(:first, :redo))
  steps: List<Step> = match each(1, 2, 3) {
    1 => [add, :save_unheard, undo]
    2 => [add, undo, :save_unheard, redo]
    else => [add, :save_unheard, add, undo, undo]
  }

  expect_others_work_to_stay(steps)
}

test "the most extreme product that the forms allow is planned for" {
  most = Sales { weekday: 10_000, weekend: 10_000, holiday: 10_000, opening: 10_000 }
  speck = Product { ..mug, width: 0.1, height: 0.1, depth: 0.1, is_stackable: true }
  boulder = Product {
    ..mug,
    name: "Boulder",
    width: 1000,
    depth: 1000,
    profit: 10_000,
    sales: most,
  }

  hall = Shelf { ..ledge, width: 1000, depth: 1000, headroom: 1000 }
  tab = open_with(shop_of([(hall, [speck, boulder])], rows: [2, 99]))
  expect tab.texts(css(".totals dd")) == ["200,000,000", "1 of 2", "£100,000,000.00", "£0.00"]
  expect tab.texts(css(".step p")) == ["Take off Mug", "Give up 98 rows of Boulder"]
}

test "no run of clicks and keys makes the page panic" {
  set_time_limit(120s)
  open_tab("/").run_random_steps(150)
}
