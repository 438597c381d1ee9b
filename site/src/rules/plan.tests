import ./samples { ledge, mug, shop_of }

fn ids_on(plan: Plan, shelf_id: Int?) -> List<Int> { plan.slots_on(shelf_id).map(slot => slot.id) }

test "a moved product stands where it was put, and keeps its rows" {
  var plan = shop_of([(ledge, [mug, mug, mug])], rows: [1, 1, 3])
  plan.move(4, 1, before: 3)
  expect ids_on(plan, 1) == [2, 4, 3]
  plan.move(2, 1)
  expect ids_on(plan, 1) == [4, 3, 2]
  plan.move(4, none)
  expect ids_on(plan, none) == [4] and plan.slot(4)?.rows == 3
}

test "nothing moves to a shelf that has gone" {
  var plan = shop_of([(ledge, [mug])])
  plan.move(2, 99)
  expect ids_on(plan, 1) == [2]
}

test "deleting a shelf sends only its own products to the stockroom" {
  var plan = shop_of([(ledge, [mug, mug])])
  other = plan.add_shelf(ledge)
  plan.move(3, other)
  plan.delete_shelf(1)
  expect ids_on(plan, none) == [2] and ids_on(plan, other) == [3]
}

test "a saved plan reads back, unless it breaks a rule" {
  plan = shop_of([(ledge, [mug, mug])], rows: [1, 2])
  text = json.encode(plan)
  expect json.try_decode<Plan>(text) == plan
  expect json.try_decode<Plan>(text.replace(`"shelf_id":1`, `"shelf_id":7`)) is none
  expect json.try_decode<Plan>(text.replace(`"id":3`, `"id":2`)) is none
  expect json.try_decode<Plan>(text.replace(`"rows":2`, `"rows":0`)) is none
}

test "a change to something that another tab has deleted does nothing" {
  var plan = shop_of([(ledge, [mug])], rows: [2])
  plan.move(99, none)
  plan.set_rows(99, 5)
  plan.take_off_shelf(99)
  plan.change_product(99, Product { ..mug, name: "Jug" })
  plan.delete_product(99)
  plan.delete_shelf(99)
  expect plan == shop_of([(ledge, [mug])], rows: [2])
}

test "saving a product changes it where it stands, or adds it again if it has been deleted" {
  jug = Product { ..mug, name: "Jug" }
  var plan = shop_of([(ledge, [mug])], rows: [2])
  expect plan.save_product(2, jug) == 2
  expect plan.save_product(99, mug) == 3
  expect plan.slots
    == [Slot { id: 2, product: jug, shelf_id: 1, rows: 2 }, Slot { id: 3, product: mug }]
}

test "a product is kept until it leaves its shelf" {
  var plan = shop_of([(ledge, [mug, mug])])
  other = plan.add_shelf(ledge)
  plan.set_kept(2, true)
  plan.move(2, 1)
  plan.set_rows(2, 3)
  plan.change_product(2, Product { ..mug, name: "Jug" })
  expect plan.slots.map(it => (it.id, it.is_kept)) == [(3, false), (2, true)]

  each(plan.move(2, other), plan.move(2, none), plan.take_off_shelf(2), plan.delete_shelf(1))
  expect plan.slot(2)?.is_kept == false
  plan.move(2, 1)
  expect plan.slot(2)?.is_kept == false
}

test "a product in the stockroom can't be kept" {
  var plan = Plan()
  plan.set_kept(plan.add_product(mug), true)
  expect plan.slots == [Slot { id: 1, product: mug }]
}
