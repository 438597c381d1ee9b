import test_tabs { BrowserTab, css, open_tab, role, wait }
import ../page_helpers { fill, open_with, select }
import ../rules/product { Product }
import ../rules/samples { mug, pen, shelf_a, shop_of }

with test_tabs

table Form       | opener: Str                   | field: Str {
  new_product    | "New product"                 | "Weekend"
  product        | "Edit"                        | "Set"
  new_shelf      | "New shelf"                   | "Name"
  shelf_like_one | "Add a shelf to Entrance bay" | "Fixture"
  shelf          | "Edit the shelf Toys"         | "Width (cm)"
  shop           | "Shop settings"               | "Toddlers’ reach (cm)"
  slow_sellers   | "Find slow sellers"           | "Earning less than"
}

fn Form.open(self, is_begun: Bool) -> BrowserTab {
  tab = open_tab("/")
  if self == :product { select(tab, "Cave bear") }
  tab.click(@opener)
  if is_begun { fill(tab, [(@field, "77")]) }
  tab
}

test "Escape closes any form, and asks first just when something has been typed" {
  (form, is_begun) = (each(Form.all), each(false, true))
  tab = form.open(is_begun)
  tab.press_in("Cancel", "escape")
  if is_begun {
    tab.click("Keep editing")
    expect tab.value(role(:field, form.field)) == "77"
    tab.press_in("Cancel", "escape")
    tab.click("Discard")
  }

  expect tab.count(css("dialog[open]")) == 0 and tab.is_disabled("Undo")
}

test "leaving the page asks first just when a form has something typed in it" {
  (form, is_begun) = (each(Form.all), each(false, true))
  tab = form.open(is_begun)
  tab.reload()
  expect tab.browser_messages().has("Leave site?") == is_begun
}

test "nothing is asked once the form has been saved or canceled" {
  tab = Form.shelf.open(true)
  tab.click(each("Save", "Cancel"))
  tab.reload()
  expect tab.browser_messages().is_empty()
}

const controls = css("dialog :is(input, select)")

// Presses Save, which is to be refused with this many messages.
fn expect_messages_under_their_fields(tab: BrowserTab, count: Int) {
  columns = tab.bounding_boxes(controls).map(it => (it.x, it.width))
  tab.click("Save")
  expect tab.bounding_boxes(controls).map(it => (it.x, it.width)) == columns

  fields = tab.bounding_boxes(css("dialog label:has([aria-invalid=true])"))
  messages = tab.bounding_boxes(css("dialog .field-error"))
  expect fields.size == count and messages.size == count
  for i, message in messages {
    expect message.x == fields[i].x and message.width <= fields[i].width
    expect -1.0 < message.y - (fields[i].y + fields[i].height) < 16.0
  }
}

test "in every form, each message is under its field, and every field stays in its column" {
  set_time_limit(120s)
  (form, labels) = each(
    (
      Form.product,
      "Name|Profit on each|Width (cm)|Height (cm)|Depth (cm)|Weekday|Weekend|School holiday|Exhibition opening",
    ),
    (Form.shelf, "Name|Width (cm)|Headroom (cm)|Depth (cm)|Height above the floor (cm)"),
    (Form.shop, "Shop’s name|Opens|Closes|Toddlers’ reach (cm)"),
  )
  tab = form.open(false)
  tab.resize(each(1280, 360), 800)
  emptied = labels.split('|').list().map(label => (label, ""))
  fill(tab, emptied)
  expect_messages_under_their_fields(tab, emptied.size)
}

test "so is a message about a name that's taken, or about the shop's hours" {
  set_time_limit(120s)
  (form, label, text) = each(
    (Form.product, "Name", "Jigsaw"),
    (Form.shelf, "Name", "Books"),
    (Form.shop, "Closes", "09:00"),
  )
  tab = form.open(false)
  fill(tab, [(label, text)])
  expect_messages_under_their_fields(tab, 1)
  expect tab.is_focused(role(:field, label))
}

test "so is a message about another tab's change" {
  set_time_limit(120s)
  (first, second) = (Form.product.open(false), Form.product.open(false))
  fill(first, [("Width (cm)", "9")])
  fill(second, [("Width (cm)", "11"), ("Set", "Cave")])
  second.click(role(:checkbox, "Stackable"))
  second.click("Save")
  expect_messages_under_their_fields(first, 3)
}

test "a form that's refused for its name is still unsaved, and can be put right" {
  tab = Form.product.open(true)
  fill(tab, [("Name", "Jigsaw")])
  tab.click("Save")
  tab.press_in("Cancel", "escape")
  tab.click("Keep editing")
  fill(tab, [("Name", "Big bear")])
  expect tab.count(css(".field-error")) == 0
  tab.click("Save")
  expect tab.texts(css(".inspector :is(h2, .badge)")) == ["Big bear", "77"]
}

test "every search for a product or a set counts a run of spaces as one" {
  (saved, typed) = each(("Fern  tea", "fern tea"), ("Fern tea", "fern  tea"))
  tab = open_with(shop_of([(shelf_a(10), [])], stockroom: [
    Product { ..mug, name: "{saved} mug" },
    Product { ..mug, name: "Pot", set_name: "{saved} set" },
    pen,
  ]))

  tab.click("Plan a changeover")
  tab.type("Products to bring in", typed)
  expect tab.texts(css("[role=option] b")) == ["Fern tea mug", "Pot"]
  tab.click("Cancel")

  tab.click(role(:tab, "Products"))
  tab.type(css("input[type=search]"), typed)
  wait(1s)
  expect tab.texts(css("tbody .named")) == ["Fern tea mug", "Pot"]

  tab.click("New product")
  fill(tab, [("Set", typed)])
  expect tab.texts(role(:option)).has("Fern tea set")
}
