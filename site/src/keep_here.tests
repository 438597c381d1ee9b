// The mark "Keep here", from the box that sets it to the drawing that shows it.
import json
import test_tabs { BrowserTab, css, open_tab, role }
import ./page_helpers {
  fill, import_sheet, names_on, open_backup, open_with, pick_shelf, select, store_text,
}
import ./rules/product { Product }
import ./rules/samples { csv_header, cup, mug, pen, shelf_a, shelf_b, shop_of }

with test_tabs

fn kept(tab: BrowserTab) -> List<Text> { tab.texts(css(".standing:has(.kept) b")) }

// Pen earns the least, so it's the one that a card takes off.
fn open_with_pen_kept() -> BrowserTab {
  cheap_pen = Product { ..pen, profit: 1 }
  tab = open_with(shop_of([(shelf_a(20), [cheap_pen, cup]), (shelf_b(20), [])], stockroom: [mug]))
  select(tab, "Pen")
  tab.click("Keep here")
  tab
}

test "the mark is set and cleared by its box, which only a shelved product has" {
  tab = open_with_pen_kept()
  expect kept(tab) == ["Pen"] and tab.is_checked("Keep here")
  tab.click("Keep here")
  expect kept(tab).is_empty()
  tab.click("Undo")
  expect kept(tab) == ["Pen"] and tab.is_checked("Keep here")
  select(tab, "Mug")
  expect not tab.is_visible("Keep here")
}

test "the mark outlasts a reload and a backup" {
  tab = open_with_pen_kept()
  tab.reload()
  expect kept(tab) == ["Pen"]
  tab.click(role(:button, "Plan"))
  tab.click("Download a backup")
  other = open_tab("/", browser: "office")
  open_backup(other, tab.downloads()[0].text())
  expect kept(other) == ["Pen"]
}

test "the mark outlasts an edit and an import" {
  tab = open_with_pen_kept()
  tab.click("Edit")
  fill(tab, [("Profit on each", "7")])
  tab.click("Save")
  expect tab.is_visible("10 × 10 × 10 cm · £7.00 profit") and kept(tab) == ["Pen"]
  tab.click(role(:tab, "Products"))
  import_sheet(tab, "{csv_header}\nPen,10,10,10,9,1,1,1,1")
  tab.click(role(:tab, "Shelves"))
  expect tab.is_visible("10 × 10 × 10 cm · £9.00 profit") and kept(tab) == ["Pen"]
}

test "the mark outlasts a drag along the shelf" {
  tab = open_with_pen_kept()
  tab.drag("Pen", "Cup")
  expect names_on(tab, "A") == ["Cup", "Pen"] and kept(tab) == ["Pen"]
}

test "the mark ends with a move to another shelf and back, and Undo brings it back" {
  tab = open_with_pen_kept()
  for shelf in ["B", "A"] {
    tab.click("Move to")
    pick_shelf(tab, shelf)
    expect names_on(tab, shelf).has("Pen") and kept(tab).is_empty()
  }

  for _ in 0..2 { tab.click("Undo") }
  expect kept(tab) == ["Pen"]
}

test "a card ignores the mark, and ends it by taking the product off" {
  tab = open_with_pen_kept()
  select(tab, "Mug")
  tab.click("Choose a shelf")
  pick_shelf(tab, "A")
  expect tab.texts(css(".step p")) == ["Take off Pen"]
  tab.click("Make this change on A")
  expect tab.count(css(".wall button .kept")) == 0
  tab.click("Undo")
  expect kept(tab) == ["Pen"]
}

test "the mark ends when the shelf is deleted, and Undo brings it back" {
  tab = open_with_pen_kept()
  tab.click("Edit the shelf A")
  tab.click("Delete")
  expect tab.count(css(".wall button .kept")) == 0
  tab.click("Undo")
  expect kept(tab) == ["Pen"]
}

test "a plan or a backup from before there was a mark opens with nothing kept" {
  saved_now = json.encode(shop_of([(shelf_a(20), [pen])]))
  saved_before = saved_now.replace(`,"is_kept":false`, "")
  expect saved_now.contains("is_kept") and not saved_before.contains("is_kept")

  tab = open_tab("/")
  if each(false, true) {
    open_backup(tab, saved_before)
  } else {
    store_text(tab, saved_before)
    tab.reload()
  }

  expect names_on(tab, "A") == ["Pen"] and kept(tab).is_empty()
}
