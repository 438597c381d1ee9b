// Undo and Redo, and that they never erase what another tab has saved.
import json
import test_tabs { BrowserTab, css, open_tab, role }
import ./page_helpers {
  import_sheet, open_with, part_of, select, store_unheard, stored_plan, tickets_on,
}
import ./rules/plan { Slot }
import ./rules/product { Product }
import ./rules/samples { csv_header, mug }

with test_tabs

test "a change is undone and redone, by button or by key" {
  tab = open_tab("/")
  expect tab.is_disabled("Undo")
  tab.type("Staff restock", "twice a day")
  tab.click("Undo")
  expect tab.value("Staff restock") == "daily" and tab.is_disabled("Undo")
  tab.press("ctrl+shift+z")
  expect tab.value("Staff restock") == "twice_a_day"
  tab.press("ctrl+z")
  expect tab.value("Staff restock") == "daily"
}

test "several changes are undone in turn, and what's undone stays so after a reload" {
  tab = open_tab("/")
  for label in ["twice a day", "every 2 days", "every 7 days"] { tab.type("Staff restock", label) }
  for earlier in ["two_days", "twice_a_day"] {
    tab.click("Undo")
    expect tab.value("Staff restock") == earlier
  }

  tab.reload()
  expect tab.value("Staff restock") == "twice_a_day"
}

test "Undo can't erase another tab's work" {
  (first, second) = (open_tab("/"), open_tab("/"))
  first.type("Staff restock", "twice a day")
  second.type("Staff restock", "every 7 days")
  expect first.value("Staff restock") == "weekly" and first.is_disabled("Undo")
}

test "work goes on, and can be undone, when the browser's storage is full" {
  tab = open_tab("/")
  tab.set_storage_full(true)
  tab.click("Make this change on Toys")
  expect tab.texts(css("#notices")) == ["Your changes couldn't be saved on this device. Dismiss"]
  expect tickets_on(tab, "Toys")[0] == "holds 9"
  tab.click("Undo")
  expect tickets_on(tab, "Toys")[0] == "6 · out 16:00"
}

fn rows_of(tab: BrowserTab, name: Str) -> Int { tab.count(part_of(name, ".unit")) }

fn backup_has(tab: BrowserTab, name: Str) -> Bool {
  tab.click(role(:button, "Plan"))
  tab.click("Download a backup")
  tab.press("escape")
  backup = tab.downloads().last()?.text() else ""
  json.decode<Plan>(backup).slot_named(name) is not none
}

fn sheet_of(name: Str) -> Text { "{csv_header}\n{name},10,10,10,4,2,2,2,2" }

fn import_mug_with_storage_full(tab: BrowserTab) {
  tab.click(role(:tab, "Products"))
  tab.set_storage_full(true)
  import_sheet(tab, sheet_of("Mug"))
  tab.set_storage_full(false)
  expect tab.is_visible("Your changes couldn't be saved on this device.")
}

test "after a failed save, Undo and Redo leave another tab's work, and the unsaved work too" {
  first = open_tab("/")
  select(first, "Poster")
  first.click("One row fewer")
  second = open_tab("/")
  import_mug_with_storage_full(first)
  for name in ["Cave bear", "Bronze cat"] {
    select(second, name)
    second.click("One row more")
  }

  expect first.is_disabled("Undo")
  for key in ["ctrl+z", "ctrl+z", "ctrl+shift+z", "ctrl+z"] {
    first.press(key)
    expect rows_of(second, "Cave bear") == 3 and rows_of(second, "Bronze cat") == 3
  }

  third = open_tab("/")
  expect rows_of(third, "Cave bear") == 3 and rows_of(third, "Bronze cat") == 3
  expect backup_has(first, "Mug")
}

test "with no second tab, Undo takes out an import that couldn't be saved" {
  tab = open_tab("/")
  import_mug_with_storage_full(tab)
  expect backup_has(tab, "Mug")
  tab.click("Undo")
  expect not backup_has(tab, "Mug")
}

type Tab = first | second
type Deed = add | add_with_storage_full | undo | redo

// A tab that's frozen misses what's saved meanwhile.
type Step = act(Tab, Deed) | save_unheard

// Each product's name begins with who added it.
fn saved_by_others(tab: BrowserTab, who: Tab) -> List<Slot> {
  stored_plan(tab).slots.filter(it => not it.product.name.starts_with(who.name))
}

fn expect_others_work_to_stay(steps: [Step]) {
  tabs = [open_with(Plan()), open_tab("/")]
  for tab in tabs { tab.click(role(:tab, "Products")) }
  for n, step in steps {
    :act(who, deed) = step else {
      var newer = stored_plan(tabs[0])
      newer.add_product(Product { ..mug, name: "unheard {n}" })
      store_unheard(tabs[0], newer)
      continue
    }

    tab = tabs[Int(who)]
    before = saved_by_others(tab, who)
    tab.set_storage_full(deed == :add_with_storage_full)
    match deed {
      :add | :add_with_storage_full => import_sheet(tab, sheet_of("{who.name} {n}"))
      :undo => tab.press("ctrl+z")
      :redo => tab.press("ctrl+shift+z")
    }

    expect saved_by_others(tab, who) == before
  }
}

test "nothing that one tab does changes what another has saved" (steps: [Step; 8]) {
  set_time_limit(120s)
  expect_others_work_to_stay(steps)
}

test "Undo and Redo leave alone a save that their tab never heard of" {
  add = Step.act(:first, each(Deed.add, :add_with_storage_full))
  (undo, redo) = (Step.act(:first, :undo), Step.act(:first, :redo))
  steps: List<Step> = match each(1, 2, 3) {
    1 => [add, :save_unheard, undo]
    2 => [add, undo, :save_unheard, redo]
    else => [add, :save_unheard, add, undo, undo]
  }

  expect_others_work_to_stay(steps)
}
