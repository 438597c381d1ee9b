import ./samples { ledge, mug, shop_of, vase }

const tea_cup = Product { ..mug, set_name: "Tea set" }
const tea_saucer = Product { ..mug, set_name: " tea SET" }

fn is_flagged(product: Product, shelf: Shelf) -> Bool {
  plan = shop_of([(shelf, [product])])
  is_hazard(plan, plan.slots[0])
}

test "a breakable is flagged up to the very height that a toddler reaches" {
  expect is_flagged(vase, Shelf { ..ledge, elevation: 110 })
  expect not is_flagged(vase, Shelf { ..ledge, elevation: 110.1 })
  expect not is_flagged(mug, Shelf { ..ledge, elevation: 20 })
}

test "a set is separated by a stranger between its members" {
  expect separated_sets(shop_of([(ledge, [mug, tea_cup, tea_saucer, mug])])).is_empty()
  split = separated_sets(shop_of([(ledge, [tea_cup, mug, tea_saucer])]))
  expect split.map(set => set.name) == ["Tea set"]
}

type Spot = stockroom | upper | lower

test "a set is flagged just when two of its members are apart" (spots: List<(Bool, Spot)>) {
  var plan = Plan()
  places: [Int?; 3] = [none, plan.add_shelf(ledge), plan.add_shelf(ledge)]
  for (is_member, spot) in spots {
    id = plan.add_product(if is_member { tea_cup } else { mug })
    plan.move(id, places[Int(spot)])
  }

  var is_apart = false
  for right, (is_member, spot) in spots {
    for left in 0..right {
      if not (is_member and spots[left].0) { continue }
      if spots[left].1 != spot { is_apart = true }
      if spot != :stockroom and spots[left..right].has((false, spot)) { is_apart = true }
    }
  }

  expect separated_sets(plan).size == if is_apart { 1 } else { 0 }
}

fn one_of(set_name: Str) -> Product { Product { ..mug, set_name } }

test "every separated set is flagged, and no other" {
  set_names = ["Tea", "Chess", "Tea", "Chess", "Pens", "Pens", "Maps", " ", "Maps", " "]
  plan = shop_of([(ledge, set_names.map(one_of))])
  expect separated_sets(plan).map(set => set.name) == ["Tea", "Chess", "Maps"]
}

test "a product's mate on a shelf is of its own set, and one with no set has none" {
  plan = shop_of([(ledge, ["", "Chess", "Tea", "tea", ""].map(one_of))])
  expect plan.slots.map(slot => set_mate_on(plan, slot, plan.shelves[0]))
    == [none, none, 5, 4, none]
}
