import ./product { Product, Sales }
import ./samples { ledge, mug, shop_of }

test "products stand side by side, and only the rows that are on the shelf hold stock" {
  plan = shop_of([(ledge, [mug, mug, mug])], rows: [4, 2, 1])
  displays = all_displays(plan, :weekend)
  expect displays.map(it => it.start) == [0, 400, 600]
  expect displays.map(it => it.capacity()) == [12, 3, 0]
  expect displays.map(it => it.outlook) == [:lasts, :sells_out(240), :sells_out(0)]
  expect spare_width(plan, plan.shelves[0]) == -200
}

test "staff walk fixture by fixture, from the top down, however a fixture's name was typed" {
  var plan = Plan()
  plan.add_shelf(Shelf { ..ledge, name: "Low", fixture: "Oak case", elevation: 20 })
  plan.add_shelf(Shelf { ..ledge, name: "Till" })
  plan.add_shelf(Shelf { ..ledge, name: "High", fixture: " oak CASE" })
  expect fixtures(plan).map(it => it.name) == ["Oak case", ""]
  expect walking_order(plan).map(it => it.name) == ["High", "Low", "Till"]
}

test "twin products on twin shelves are each listed once, and the stockroom isn't listed" {
  var plan = shop_of([(ledge, [mug, mug, mug, mug])])
  twin = plan.add_shelf(ledge)
  plan.move(2, twin)
  plan.move(4, none)
  expect all_displays(plan, :weekend).map(it => (it.shelf.id, it.slot.id))
    == [(1, 3), (1, 5), (twin, 2)]
}

test "the profit off sale is rounded once, after it's added up" {
  half_a_penny = Product { ..mug, profit: 0.05, sales: Sales { ..mug.sales, weekend: 0.1 } }
  var plan = shop_of([(ledge, [mug])])
  expect profit_off_sale(plan, :weekend) == 0
  for pennies in [1, 1, 2] {
    plan.add_product(half_a_penny)
    expect profit_off_sale(plan, :weekend).units == pennies
  }
}
