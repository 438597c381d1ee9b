import test_tabs { css, open_tab, wait }
import ../page_helpers { open_with, part_of, tickets_on }
import ../rules/product { Product }
import ../rules/samples { ledge, mug, shop_of }

with test_tabs

test "the slider shows what's left at each time of the chosen day" {
  tab = open_tab("/")
  tab.type("Time", "240")
  expect tab.texts(css(".time")) == ["14:00"]
  expect tickets_on(tab, "Toys") == ["2 of 6 left", "4 of 6 left", "5 of 6 left"]
  expect tab.count(part_of("Cave bear", ".sold")) == 1
  tab.click("School holiday")
  expect tickets_on(tab, "Toys") == ["sold out", "3 of 6 left", "4 of 6 left"]
  expect tab.count(part_of("Cave bear", ".sold")) == 2
  tab.click("Refill")
  expect tab.count(css(".unit.sold")) == 0
}

test "playing can be paused, and ends at the restock" {
  tab = open_tab("/")
  tab.click("Watch it sell")
  wait(3050ms)
  tab.click("Pause")
  wait(10s)
  expect tab.texts(css(".time")) == ["14:00"]
  tab.click("Watch it sell")
  wait(10s)
  expect tab.texts(css(".time")) == ["18:00"] and tab.is_visible("Watch it sell")
}

test "changing the plan stops the clock, and fills the shelves" {
  tab = open_tab("/")
  tab.click("Watch it sell")
  wait(5s)
  tab.type("Staff restock", "twice a day")
  wait(1s)
  expect tab.texts(css(".time")) == ["10:00"] and tickets_on(tab, "Toys")[0] == "holds 6"
}

test "a stack that's too high to draw in full still empties in proportion" {
  // Fifty coasters are drawn as thirty layers, and five of them have sold by 16:40.
  tab = open_with(shop_of([
    (ledge, [Product { ..mug, height: 0.5, depth: 30, is_stackable: true }]),
  ]))
  tab.type("Time", "400")
  expect tickets_on(tab, "Ledge") == ["45 of 50 left"]
  expect tab.count(css(".unit.sold")) == 3
}
