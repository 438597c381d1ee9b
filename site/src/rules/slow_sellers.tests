import ./forecast { Restocking }
import ./large_shops { Kind, large_shop }
import ./plan { Shop }
import ./product { Sales, Tenths }
import ./samples { cup, mug, pen, selling, shelf_a, shelf_b, shop_of, tea, with_kept }
import ./shelf { Shelf }

fn SlowSellers.names(self) -> List<Text> { @listed.map(it => it.product.name) }

test "earnings are compared before they're rounded, with the figure and with each other" {
  plan = shop_of([
    (
      shelf_a(60),
      [Product { ..selling(pen, 1), profit: 5 }, Product { ..selling(cup, 1.4), profit: 3.57 }],
    ),
  ])

  expect find(plan, :weekend, 5).names() == ["Cup"]
  expect find(plan, :weekend, 5.01).names() == ["Cup", "Pen"]
  expect plan.slots.map(it => rounded_earnings(it.product, :weekend)) == [5, 5]
}

test "a required product stays however little it earns, though that separates its set" {
  pot = Product { ..selling(tea("Pot"), 0), is_required: true }
  found = find(shop_of([(shelf_a(60), [pot, tea("Cup")])]), :weekend, 1000)
  expect found.names() == ["Cup"] and found.would_separate().map(it => it.name) == ["Tea"]
  expect found.offer.after.slots_on(1) == found.offer.before.slots_on(1)[..1]
}

test "a shop with no shelves, or no products, has nothing to take off" {
  plan = each(Plan(), shop_of([], stockroom: [pen]), shop_of([(shelf_a(60), [])]))
  found = find(plan, :weekend, 1000)
  expect found.listed.is_empty() and found.offer.after == plan
}

test "the product that earns the most that the forms allow is no slow seller" {
  plan = shop_of([(shelf_a(60), [Product { ..selling(mug, 10_000), profit: 10_000 }, pen])])
  expect find(plan, :weekend, 1000).names() == ["Pen"]
}

test "the highest figure clears a shop of 300 products of all but those that are required" {
  found = find(large_shop(each(Kind.too_full, Kind.in_sets, Kind.one_heap)), :opening, 1000)
  staying =
    found.offer.before.slots.filter(it => it.shelf_id is not none and it.product.is_required)
  expect not staying.is_empty()
    and found.offer.after.slots.filter(it => it.shelf_id is not none) == staying
}

test "a list is refused for another plan or another day, and then nothing changes" {
  plan = shop_of([(shelf_a(60), [selling(pen, 1), cup])])
  found = find(plan, :weekend, 5)
  (now, day) = each(
    (with_kept(plan, ["Pen"]), Day.weekend),
    (with_kept(plan, ["Cup"]), Day.weekend),
    (plan, Day.weekday),
  )
  var tried = copy now
  expect not found.offer.make(edit tried, day) and tried == now
}

// The rest compares the list with a plain model of the rules in README.md. The numbers are few, so
// that products often tie, with each other and with the figure.
type Spot = top | bottom | window | stockroom
type Mark = plain | in_set | kept | required
type Few = Int where 0 <= it <= 4
type FewRows = Int where 1 <= it <= 4

// A ware sells some half units on each kind of day, and its profit is in pence.
data Ware { spot: Spot, mark: Mark, rows: FewRows, halves: [Few; 4], pence: Few }

// The shelves are added out of walking order, and the wider wares hang over their ends.
fn shop_with(wares: [Ware], restocking: Restocking) -> Plan {
  var plan = Plan(Shop { restocking })
  bottom = plan.add_shelf(shelf_b(30))
  window = plan.add_shelf(Shelf { ..shelf_a(30), name: "C", fixture: "Window", elevation: 180 })
  places: [Int?; 4] = [plan.add_shelf(shelf_a(30)), bottom, window, none]
  for number, ware in wares {
    rates = ware.halves.map(it => Tenths.units(5 * it))
    id = plan.add_product(Product {
      ..mug,
      name: "{number}",
      profit: Money.units(ware.pence),
      sales: Sales { weekday: rates[0], weekend: rates[1], holiday: rates[2], opening: rates[3] },
      set_name: if ware.mark == :in_set { "Tea" } else { "" },
      is_required: ware.mark == :required,
    })

    plan.move(id, places[Int(ware.spot)])
    plan.set_rows(id, ware.rows)
    plan.set_kept(id, ware.mark == :kept)
  }

  plan
}

test "it lists and takes off what a plain model does" (
  wares: [Ware; 10],
  day: Day,
  restocking: Restocking,
  pence: Few,
) {
  var expected = List<Text>()
  for half_pence in 0..2 * pence {
    for spot in [Spot.top, :bottom, :window] {
      for number, ware in wares {
        earns_that = ware.halves[Int(day)] * ware.pence == half_pence
        if earns_that and ware.spot == spot and ware.mark is :plain | :in_set {
          expected.push("{number}")
        }
      }
    }
  }

  before = shop_with(wares, restocking)
  found = find(before, day, Money.units(pence))
  expect found.names() == expected

  var plan = copy before
  expect found.offer.make(edit plan, day)
  expect plan.slots == before.slots.map(it => {
    if expected.has(it.product.name) { Slot { ..it, shelf_id: none } } else { it }
  })

  is_newly_separated =
    checks.separated_sets(before).is_empty() and not checks.separated_sets(plan).is_empty()
  expect found.would_separate().size == if is_newly_separated { 1 } else { 0 }
  expect layout.profit_missed(plan, day) <= layout.profit_missed(before, day)
  expect find(plan, day, Money.units(pence)).listed.is_empty()
}
