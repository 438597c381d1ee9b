import test_tabs { css, open_tab, role }
import ./page_helpers { open_with, select }
import ./rules/product { Product, Sales }
import ./rules/samples { ledge, mug, shop_of }
import ./rules/shelf { Shelf }

with test_tabs

test "every screen fits a phone" {
  tab = open_tab("/")
  tab.resize(360, 740)
  for screen in Screen.all {
    tab.click(role(:tab, screen.label))
    expect not tab.overflows_horizontally(css("html"))
  }
}

test "it takes no mouse to learn what a shelf's baby means, or what Required does" {
  tab = open_tab("/")
  expect tab.texts(css(".legend li:has(.reach)")) == ["Toddlers can reach this shelf"]
  tab.click("New product")
  expect tab.is_visible("No suggestion takes a required product’s last row.")
}

test "every tooltip is on a control that the keyboard can reach" {
  tab = open_tab("/")
  select(tab, "Cave bear")
  tab.click(
    each(
      "Edit",
      "Edit the shelf Toys",
      "Shop settings",
      role(:tab, "Products"),
      role(:tab, "Forecast"),
      role(:tab, "Print"),
    )
  )

  expect tab.count(css("[data-tip]")) > 0
  expect tab.count(css("[data-tip]:not(button, input, select)")) == 0
}

test "the most extreme product that the forms allow is planned for" {
  most = Sales { weekday: 10_000, weekend: 10_000, holiday: 10_000, opening: 10_000 }
  speck = Product { ..mug, width: 0.1, height: 0.1, depth: 0.1, is_stackable: true }
  boulder = Product {
    ..mug,
    name: "Boulder",
    width: 1000,
    depth: 1000,
    profit: 10_000,
    sales: most,
  }

  hall = Shelf { ..ledge, width: 1000, depth: 1000, headroom: 1000 }
  tab = open_with(shop_of([(hall, [speck, boulder])], rows: [2, 99]))
  expect tab.texts(css(".totals dd")) == ["200,000,000", "1 of 2", "£100,000,000.00", "£0.00"]
  expect tab.texts(css(".step p")) == ["Take off Mug", "Give up 98 rows of Boulder"]
}

test "no run of clicks and keys makes the page panic" {
  set_time_limit(120s)
  open_tab("/").run_random_steps(150)
}
