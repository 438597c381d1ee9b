import test_tabs { BrowserTab, css, open_tab, role }
import ../reading { fill, select }

with test_tabs

table Form       | opener: Str                   | field: Str {
  new_product    | "New product"                 | "Weekend"
  product        | "Edit"                        | "Set"
  new_shelf      | "New shelf"                   | "Name"
  shelf_like_one | "Add a shelf to Entrance bay" | "Fixture"
  shelf          | "Edit the shelf Toys"         | "Width (cm)"
  shop           | "Shop settings"               | "Toddlers’ reach (cm)"
}

fn Form.open(self, is_begun: Bool) -> BrowserTab {
  tab = open_tab("/")
  if self == :product { select(tab, "Cave bear") }
  tab.click(@opener)
  if is_begun { fill(tab, [(@field, "77")]) }
  tab
}

test "Escape closes any form, and asks first just when something has been typed" {
  (form, is_begun) = (each(Form.all), each(false, true))
  tab = form.open(is_begun)
  tab.press_in("Cancel", "escape")
  if is_begun {
    tab.click("Keep editing")
    expect tab.value(role(:field, form.field)) == "77"
    tab.press_in("Cancel", "escape")
    tab.click("Discard")
  }

  expect tab.count(css("dialog[open]")) == 0 and tab.is_disabled("Undo")
}

test "leaving the page asks first just when a form has something typed in it" {
  (form, is_begun) = (each(Form.all), each(false, true))
  tab = form.open(is_begun)
  tab.reload()
  expect tab.browser_messages().has("Leave site?") == is_begun
}

test "nothing is asked once the form has been saved or canceled" {
  tab = Form.shelf.open(true)
  tab.click(each("Save", "Cancel"))
  tab.reload()
  expect tab.browser_messages().is_empty()
}
