import ./product { Product }
import ./samples { cup, id_of, mug, pen, shelf_a, shelf_b, shop_of, tea, vase, weekend }

// The shelves that each piece may stand on, with the way that it stands now first.
fn places(plan: Plan, ticked: [Str] = []) -> List<List<Size?>> {
  ids = ticked.map(name => id_of(plan, name))
  pieces(plan, weekend, ids, 5).map(piece => piece.placings.map(it => it.shelf))
}

test "a ticked product may stay in the stockroom, and a shelved one may not go there" {
  plan = shop_of([(shelf_a(20), []), (shelf_b(20), [pen])], stockroom: [mug, cup])
  expect places(plan, ticked: ["Mug"]) == [[1, 0], [none, 0, 1]]
}

test "nothing goes where it's too tall or deep, though it may stay there" {
  large = each(Product { ..mug, height: 30.1 }, Product { ..mug, depth: 30.1 })
  expect places(shop_of([(shelf_a(20), [large]), (shelf_b(20), [])])) == [[0]]
}

test "a breakable may leave toddlers' reach, and bids for no more rows if it stays" {
  low = Shelf { ..shelf_b(20), elevation: 110 }
  plan = shop_of([(shelf_a(20), []), (low, [vase]), (Shelf { ..low, name: "C" }, [])])
  [only] = pieces(plan, weekend, [], 5) else panic("there's one product")
  expect only.placings.map(it => (it.shelf, it.score.hazards, it.loads[0].bids.size))
    == [(1, 1, 0), (0, 0, 1)]
}

test "a set only gathers on the shelf of a product that's kept" {
  var plan = shop_of([(shelf_a(20), [tea("Cup")]), (shelf_b(20), [tea("Mug")])])
  expect places(plan) == [[none, 0, 1]]
  plan.set_kept(id_of(plan, "Mug"), true)
  expect places(plan) == [[none, 1]]
}

test "a set is ticked as one" {
  plan = shop_of([], stockroom: [tea("Cup"), pen, vase, Product { ..mug, set_name: "TEA " }])
  ticked = ticked_slots(plan, [id_of(plan, "Cup"), id_of(plan, "Pen")])
  expect ticked.map(it => it.product.name) == ["Cup", "Pen", "Mug"]
}
