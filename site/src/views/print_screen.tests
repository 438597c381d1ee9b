import test_tabs { BrowserTab, css, open_tab, role }
import ../page_helpers { open_with }
import ../rules/product { Product }
import ../rules/samples { ledge, mug, shop_of, weekend }
import ../rules/shelf { Shelf }

with test_tabs

fn cells(tab: BrowserTab) -> List<Text> {
  tab.texts(css("tbody tr:has(.tick-box) > :not(:last-child)"))
}

test "a strip says where each product stands, and how to fill it" {
  tab = open_tab("/")
  tab.click(role(:tab, "Print"))
  expect tab.count(css(".strip")) == 6
  expect tab.texts(css(".strip[aria-label=Exhibition] li > :not(.fill)")) == [
    "Exhibition · 0 cm to 44 cm", "Giants catalogue", "2 rows × 12 deep",
    "Exhibition · 44 cm to 76 cm", "Fossil dig kit", "2 rows × 2 deep × 3 high",
    "Exhibition · 76 cm to 90 cm", "Poster", "2 rows × 4 deep",
  ]
  expect tab.texts(css(".strip[aria-label=Exhibition] .fill b")) == ["24", "12", "8"]
  expect tab.texts(css(".strip[aria-label=Toys] .how"))[1] == "2 rows × 3 deep · Fragile"
  expect tab.is_visible("There’s too much on Exhibition. Only the rows that fit are counted here.")
}

test "the restocking list brings what sells, and never more than fits" {
  (jug, urn) = (Product { ..mug, name: "Jug" }, Product { ..mug, name: "Urn", depth: 31 })
  var plan = shop_of([(ledge, [mug, jug, urn])], rows: [1, 3, 1])
  plan.shop.hours = weekend.hours
  tab = open_with(plan)
  tab.click(role(:tab, "Print"))
  tab.click("Restocking list")
  expect cells(tab).join("|")
    == "Mug|Ledge|3|3|Sells out at 13:00|Jug|Ledge|6|9||Urn|Ledge|0|0|No room: too deep"
  expect tab.is_visible("For a weekend day, restocking once a day. Bring 9 units on each round.")
  tab.click("Weekday")
  expect tab.is_visible("For a weekday, restocking once a day. Bring 4 units on each round.")
}

test "only the printout goes on paper" {
  tab = open_tab("/")
  tab.click(role(:tab, "Print"))
  controls = ["Print this", "Weekday", "Undo"]
  expect controls.all(it => tab.is_visible(it))
  tab.set_printing(true)
  expect not controls.any(it => tab.is_visible(it))
  expect tab.is_visible("Exhibition · 0 cm to 44 cm")
}

test "a long restocking list is printed whole" {
  tab = open_with(shop_of([
    (ledge, List.filled_by(90, n => Product { ..mug, name: "Pin {n}", width: 0.5, depth: 1 })),
  ]))
  tab.click(role(:tab, "Print"))
  tab.click("Restocking list")
  tab.set_printing(true)
  expect tab.count(css(".tick-box")) == 90
}

test "a product that has no room gets no label" {
  tab = open_with(shop_of([(ledge, [mug, Product { ..mug, name: "Jug" }])], rows: [5, 1]))
  tab.click(role(:tab, "Print"))
  expect tab.texts(css(".strip .name")) == ["Mug"]
}

test "the restocking list covers every shelf from the top down, and names each that's too full" {
  var plan = shop_of([(ledge, [mug, Product { ..mug, name: "Jug" }])], rows: [6, 3])
  top = plan.add_shelf(Shelf { ..ledge, name: "Top", width: 20, elevation: 180 })
  plan.move(3, top)
  tab = open_with(plan)
  tab.click(role(:tab, "Print"))
  tab.click("Restocking list")
  expect cells(tab).join("|") == "Jug|Top|6|6|Only just lasts|Mug|Ledge|6|15|"
  expect tab.is_visible(
    "There’s too much on Top and Ledge. Only the rows that fit are counted here."
  )
}
