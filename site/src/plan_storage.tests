import json
import test_tabs { TabStorageArea, css, open_tab, role }
import ./page_helpers { fill, open_with, select, store_text, stored_text, tickets_on }
import ./rules/samples { ledge, mug, shop_of }

with test_tabs

test "changes outlast a reload" {
  tab = open_tab("/")
  tab.click("School holiday")
  tab.type("Staff restock", "twice a day")
  tab.reload()

  // Two fillings supply 12 of 13 bears, and 36 of 45 dinosaurs.
  expect tab.texts(css(".totals dd")) == ["478", "2 of 18", "£21.65", "£200.10"]
}

// A test can't kill its browser, so this looks in the one area that outlasts that.
test "changes are saved where a crash can't take them" {
  tab = open_with(shop_of([(ledge, [mug])]))
  tab.click("Make this change on Ledge")
  expect stored_text(tab) == json.encode(shop_of([(ledge, [mug])], rows: [2]))
}

test "a damaged save is reported" {
  tab = open_tab("/")
  store_text(tab, "nonsense", area: each(TabStorageArea.local, :unsent))
  tab.reload()
  expect tab.is_visible("The saved plan couldn’t be read, so this is the example shop.")
}

test "a damaged save can be downloaded exactly, which changes nothing" {
  area = each(TabStorageArea.local, :unsent)
  text = each(
    "nonsense",
    "",
    "\u{feff} \{\"shop\": \"Thé 🦕\r\n",
    `{"shop":{},"shelves":[],"slots":[],"next_id":0}`,
  )
  tab = open_tab("/")
  expect not tab.is_visible("Download the saved text")
  store_text(tab, text, area: area)
  tab.reload()
  tab.click("Download the saved text")
  expect tab.downloads().map(it => it.body) == [text.bytes]
  expect tab.is_visible("The saved plan couldn’t be read, so this is the example shop.")
  expect stored_text(tab, area: area) == text and tab.is_disabled("Undo")
}

test "the latest save is the one that's downloaded, whether or not an earlier one can be read" {
  tab = open_tab("/")
  store_text(tab, each("older nonsense", json.encode(shop_of([(ledge, [mug])]))), area: :local)
  store_text(tab, "nonsense")
  tab.reload()
  tab.click("Download the saved text")
  expect tab.downloads()[0].text() == "nonsense"
}

test "a plan that an earlier version saved is opened, and work goes on from it" {
  tab = open_tab("/")
  store_text(tab, json.encode(shop_of([(ledge, [mug])])), area: :local)
  tab.reload()
  tab.click(role(:button, "Plan"))
  tab.click("Start an empty shop")
  tab.click("Cancel")
  tab.click("Make this change on Ledge")
  tab.reload()
  expect tickets_on(tab, "Ledge") == ["holds 6"]
  store_text(tab, "nonsense")
  expect tab.is_visible("The saved plan couldn’t be read, so this is an earlier one.")
}

test "a form that's open while another tab works keeps both changes" {
  (first, second) = (open_tab("/"), open_tab("/"))
  select(first, "Cave bear")
  first.click("Edit")
  fill(first, [("Weekend", "18")])
  second.click("Make this change on Toys")
  first.click("Save")
  expect tickets_on(second, "Toys") == ["9 · out 14:00", "3 · out 16:00", "holds 6"]
}

test "the page asks before it's left with changes that couldn't be saved" {
  tab = open_tab("/")
  tab.set_storage_full(true)
  tab.click("Make this change on Toys")
  tab.click(role(:button, "Plan"))
  expect tab.texts(css(".choices p")) == ["Your last changes aren’t saved. Download a backup."]
  tab.reload()
  expect tab.browser_messages() == ["Leave site?"]
}

test "it stops asking once a save has worked, which brings the earlier changes with it" {
  tab = open_tab("/")
  tab.set_storage_full(true)
  tab.click("Make this change on Toys")
  tab.set_storage_full(false)
  tab.type("Staff restock", "twice a day")
  tab.reload()
  expect tab.browser_messages().is_empty() and tickets_on(tab, "Toys")[0] == "holds 9"
}
