import ./advice
import ./checks
import ./example
import ./large_shops { Kind, large_shop }
import ./product { Product, Sales }
import ./samples { cup, id_of, mug, pen, shelf_a, shelf_b, shop_of, tea, vase, with_kept }

fn proposed(
  plan: Plan,
  ticked: [Str] = [],
  move_cost: MoveCost = 5,
  day: Day = :weekend,
) -> Changeover {
  :offered(found) = propose(plan, day, ticked.map(name => id_of(plan, name)), move_cost)
    else panic("nothing was offered")
  found
}

// Each shelf that changes, with its products and their rows.
fn Changeover.summary(self) -> List<Text> {
  @changed_shelves().map(shelf => {
    products = @offer.after.slots_on(shelf.id).map(it => "{it.product.name} {it.rows}")
    "{shelf.name}: {products.join(", ")}"
  })
}

test "a product only moves if that gains more than the move costs" {
  slow_cup = Product { ..cup, sales: Sales { ..cup.sales, weekend: 3 } }
  plan = with_kept(shop_of([(shelf_a(20), [pen, slow_cup]), (shelf_b(20), [])]), ["Cup"])
  expect proposed(plan, move_cost: 11.99).summary() == ["A: Cup 1", "B: Pen 2"]
  expect proposed(plan, move_cost: 12).offer.after == plan
}

test "the cost of a move is weighed against one day's profit, however often staff restock" {
  slow_pen = Product { ..pen, sales: Sales { ..pen.sales, weekend: 2 } }
  var plan = with_kept(shop_of([(shelf_a(20), [slow_pen, cup]), (shelf_b(10), [])]), ["Cup"])
  plan.shop.restocking = :three_days

  // Cup's second row holds three more, which last for three days.
  expect proposed(plan, move_cost: 3.99).summary() == ["A: Cup 2", "B: Pen 1"]
  expect proposed(plan, move_cost: 4).offer.after == plan
}

test "a set stands from its leftmost product, and other arrivals go at the end" {
  low_b = Shelf { ..shelf_b(10), headroom: 15 }
  plan = shop_of(
    [(shelf_a(70), [pen, tea("Cup"), vase, tea("Jug")]), (low_b, [tea("Saucer")])],
    stockroom: [Product { ..mug, height: 20 }, tea("Pot")],
  )

  expect proposed(plan, ticked: ["Mug", "Pot"], move_cost: 1000).summary()
    == ["A: Pen 1, Cup 1, Jug 1, Saucer 1, Pot 1, Vase 1, Mug 1", "B: "]
}

test "two sets that are mixed up on one shelf are sorted out there" {
  king = Product { ..mug, name: "King", set_name: "Chess" }
  queen = Product { ..king, name: "Queen" }
  plan = shop_of([(shelf_a(50), [tea("Cup"), king, pen, tea("Pot"), queen])])
  expect proposed(plan).summary() == ["A: Cup 1, Pot 1, King 1, Queen 1, Pen 1"]
}

test "a set isn't rearranged for nothing, when some of it is left unticked" {
  plan = shop_of([(shelf_a(30), [tea("Cup"), pen, tea("Pot")])], stockroom: [tea("Jug")])
  expect proposed(plan).offer.after == plan
}

test "a product from the stockroom gets the rows that it needs, and not those that it had" {
  var plan = shop_of([(shelf_a(90), [])], stockroom: [mug])
  plan.set_rows(id_of(plan, "Mug"), 7)
  expect proposed(plan, ticked: ["Mug"]).summary() == ["A: Mug 2"]
}

test "a shelf is made to fit, even if that misses more than leaving a row over its end" {
  kite = Product { ..mug, name: "Kite", height: 40 }
  plan = shop_of([(shelf_a(20), [pen, kite])], rows: [2, 1])
  expect proposed(plan).summary() == ["A: Pen 1, Kite 1"]
}

test "a shop with no shelves leaves everything in the stockroom" {
  found = proposed(shop_of([], stockroom: [mug]), ticked: ["Mug"])
  expect found.offer.after == found.offer.before and found.left_out.map(it => it.product) == [mug]
}

test "if any overhang remains, it names every shelf that has some now" {
  (low, spare) = (Shelf { ..shelf_b(10), name: "C", elevation: 112 }, shelf_b(10))
  plan = shop_of([(low, [pen, cup]), (spare, []), (shelf_a(10), [mug, vase])])
  :blocked(shelves) = propose(plan, :weekend, [], 5) else panic("something was offered")
  expect shelves.map(it => it.name) == ["A", "C"]
}

test "it's only made on the plan and the day that it was proposed for" {
  var plan = shop_of([(shelf_a(20), [pen])])
  found = proposed(plan)
  expect not found.offer.make(edit plan, :weekday) and plan == found.offer.before

  var altered = with_kept(plan, ["Pen"])
  expect not found.offer.make(edit altered, :weekend) and altered == with_kept(plan, ["Pen"])
  expect found.offer.make(edit plan, :weekend)
    and plan == found.offer.after
    and plan != found.offer.before
}

test "two products change places to mend a hazard, whatever a move costs" {
  plan = shop_of([(shelf_a(10), [pen]), (Shelf { ..shelf_b(10), elevation: 110 }, [vase])])
  expect proposed(plan, move_cost: 1000).summary() == ["A: Vase 1", "B: Pen 1"]
}

test "a product moves on to a third shelf, to make room for one from the stockroom" {
  plan = shop_of([(shelf_a(10), [pen]), (Shelf { ..shelf_b(10), headroom: 15 }, [])], stockroom: [
    Product { ..mug, height: 20 },
  ])

  expect proposed(plan, ticked: ["Mug"], move_cost: 1000).summary() == ["A: Mug 1", "B: Pen 1"]
}

test "the example shop takes in its new products, and has nothing left to flag" {
  ticked = ["Plush diplodocus", "Giants mug", "Amber globe"]
  after = proposed(example.example_plan(), ticked: ticked, day: :opening).offer.after
  displays = layout.all_displays(after, :opening)
  expect displays.count(it => it.capacity() > 0) == 21 and layout.too_full(after).is_empty()
  expect not after.slots.any(it => checks.is_hazard(after, it))
  expect checks.separated_sets(after).is_empty()
  expect after.shelves.all(it => advice.advise(after, it, :opening) is :leave_alone)
  expect after.trading(:opening).per_day(displays.sum(it => it.loss)) <= 200
}

test "a large shop gets the same proposal, however it was stocked and ticked" {
  set_time_limit(120s)
  plan = large_shop(each(Kind.roomy, :crowded, :in_sets, :too_full))
  var restocked = copy plan
  for shelf in reverse plan.shelves {
    for slot in plan.slots_on(shelf.id) { restocked.move(slot.id, shelf.id) }
  }

  names = plan.slots_on(none).map(it => it.product.name[..])
  found = proposed(plan, ticked: names)
  expect found.summary() == proposed(restocked, ticked: names.reversed()).summary()
  expect not found.summary().is_empty() and layout.too_full(found.offer.after).is_empty()
}

// For test/changeover_work.sh.
fn brings_in_all(kind: Kind) -> Bool {
  plan = large_shop(kind)
  propose(plan, :weekend, plan.slots.map(it => it.id), 5) is :offered(_)
}

test "the most extreme products that the forms allow are planned for" {
  most = Sales { weekday: 10_000, weekend: 10_000, holiday: 10_000, opening: 10_000 }
  slab = Product { ..mug, name: "Slab", width: 0.1, depth: 1000, profit: 10_000, sales: most }
  speck = Product { ..slab, name: "Speck", height: 0.1, depth: 0.1, is_stackable: true }
  boulder = Product { ..slab, name: "Boulder", width: 499.9 }
  hall = Shelf { ..shelf_a(1000), depth: 1000, headroom: 1000 }
  var plan = shop_of([(hall, [slab, speck])], stockroom: [boulder])
  plan.shop.restocking = :weekly
  expect proposed(plan, ticked: ["Boulder"], move_cost: 1000).summary()
    == ["A: Slab 99, Speck 1, Boulder 1"]
}

test "the last check turns down each thing that a changeover must never do" {
  low = Shelf { ..shelf_b(90), elevation: 110 }
  shop = shop_of([
    (shelf_a(90), [tea("Cup"), tea("Pot"), pen, Product { ..vase, name: "Urn" }]),
    (low, [vase, mug]),
  ])
  before = with_kept(shop, ["Pen"])
  var after = copy before
  expect is_safe(before, after)
  each(
    after.take_off_shelf(id_of(before, "Mug")),
    after.delete_product(id_of(before, "Mug")),
    after.move(id_of(before, "Pen"), before.shelves[1].id),
    after.move(id_of(before, "Urn"), before.shelves[1].id),
    after.set_rows(id_of(before, "Vase"), 2),
    after.move(id_of(before, "Cup"), before.shelves[0].id),
  )

  expect not is_safe(before, after)
}
