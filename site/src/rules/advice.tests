import ./forecast { Restocking }
import ./product { Sales }
import ./samples { ledge, mug, plan_of }
import ./shelf { Rows }

// The shelf has room for five rows of three.
fn selling(a_day: u8, profit: u8 = 4) -> Product {
  sales = Sales { ..mug.sales, weekend: product.Tenths.units(Int(a_day) * 10) }
  Product { ..mug, sales, profit: product.Money.units(Int(profit) * 100) }
}

fn required(plain: Product) -> Product { Product { ..plain, is_required: true } }

fn advised_rows(plan: Plan, day: Day = :weekend) -> List<Size> {
  :rearrange(shares) = advise(plan, plan.shelves[0], day) else return []
  shares.map(share => share.rows)
}

test "the row to give up is the one that earns least" {
  expect advised_rows(plan_of([(selling(9, profit: 5), 3), (selling(9), 3)])) == [3, 2]
  expect advised_rows(plan_of([(selling(7, profit: 5), 3), (selling(9), 3)])) == [2, 3]
}

test "of two rows that earn nothing, the one with more stock to spare goes" {
  expect advised_rows(plan_of([(selling(6), 3), (selling(1), 3)])) == [3, 2]
  expect advised_rows(plan_of([(selling(1), 3), (selling(6), 3)])) == [2, 3]
}

test "a last row goes only if nothing else will do, and never a required one" {
  expect advised_rows(plan_of([(selling(0), 1), (selling(99), 5)])) == [1, 4]
  (dud, hit) = (Product { ..selling(0), width: 30 }, Product { ..selling(99), width: 30 })
  expect advised_rows(plan_of([(dud, 1), (hit, 1)])) == [0, 1]
  expect advised_rows(plan_of([(required(dud), 1), (hit, 1)])) == [1, 0]
  plan = plan_of([(required(dud), 1), (required(hit), 1)])
  expect advise(plan, plan.shelves[0], :weekend) == :stuck
}

test "rows that hold nothing go first" {
  expect advised_rows(plan_of([(selling(0), 5), (Product { ..mug, height: 99 }, 1)])) == [5, 0]
}

test "a set is spared before few rows are moved, but not at any cost in sales or profit" {
  (stranger, of_set) = (selling(0), Product { ..selling(0), set_name: "Tea" })
  (narrow, bulky) = (Product { ..stranger, width: 5 }, required(Product { ..stranger, width: 40 }))
  expect advised_rows(plan_of([(bulky, 1), (narrow, 2), (of_set, 1)])) == [1, 0, 1]
  expect advised_rows(plan_of([(selling(0), 5), (Product { ..of_set, height: 99 }, 1)])) == [4, 1]
  expect advised_rows(plan_of([(Product { ..selling(1), width: 45 }, 1), (of_set, 1)])) == [1, 0]
}

test "a product that sells out gets free room, and then a neighbor's spare row" {
  expect advised_rows(plan_of([(selling(6), 1), (selling(1), 2)])) == [2, 2]
  expect advised_rows(plan_of([(selling(99), 1), (selling(1), 2)])) == [4, 1]
  expect advised_rows(plan_of([(selling(99), 1), (selling(1), 2)]), day: :weekday) == []
}

test "advice that's out of date is refused" {
  var plan = plan_of([(Product { ..selling(0), width: 45 }, 1), (mug, 1)])
  :rearrange(shares) = advise(plan, plan.shelves[0], :weekend) else panic("the shelf is too full")
  plan.change_product(2, required(plan.slots[0].product))
  expect not follow(edit plan, 1, :weekend, shares)
}

type Small = Int where 1 <= it <= 4
data Drawn { width: u8, a_day: u8, profit: u8, is_required: Bool, is_of_a_set: Bool, rows: Small }

fn Drawn.slot(self) -> (Product, Rows) {
  width = product.Tenths.units(Int(@width) + 20)
  set_name = if @is_of_a_set { "Tea" } else { " " }
  (
    Product { ..selling(@a_day / 8, profit: @profit), width, is_required: @is_required, set_name },
    @rows,
  )
}

// How many products are on sale, what they earn, and how many of them are of a set, worked out
// without the rules' own code.
fn worth(drawn: [Drawn], rows: [Int]) -> (Int, Int, Int) {
  var earned = 0
  for i, it in drawn { earned += min(Int(it.a_day / 8), rows[i] * 3) * it.profit }

  (
    rows.count(count => count > 0),
    earned,
    [0, 1, 2].count(i => rows[i] > 0 and drawn[i].is_of_a_set),
  )
}

test "no other way to make room keeps more on sale, earns more, or spares more of a set" (
  drawn: [Drawn; 3],
) {
  var plan = plan_of(drawn.map(it => it.slot()))
  shelf = copy plan.shelves[0]
  if layout.spare_width(plan, shelf) >= 0 { return }

  var worths = List<(Int, Int, Int)>()
  for code in 0..125 {
    rows = [code % 5, code / 5 % 5, code / 25]
    is_allowed =
      [0, 1, 2].all(i => rows[i] <= drawn[i].rows and (rows[i] > 0 or not drawn[i].is_required))
    width = [0, 1, 2].sum(i => rows[i] * (Int(drawn[i].width) + 20))
    if is_allowed and width <= 500 { worths.push(worth(drawn, rows)) }
  }

  :rearrange(shares) = advise(plan, shelf, :weekend) else {
    expect worths.is_empty()
    return
  }

  expect worths.max() == worth(drawn, shares.map(share => Int(share.rows)))
  expect follow(edit plan, 1, :weekend, shares)
  expect layout.spare_width(plan, shelf) >= 0
}

test "following a suggestion sets all the rows that it showed, on that shelf alone" {
  pin = Product { ..selling(255), width: 0.5 }
  var plan = plan_of([(pin, 1), (pin, 7)])
  other = plan.add_shelf(ledge)
  plan.move(3, other)
  :rearrange(shares) = advise(plan, plan.shelves[0], :weekend) else panic("the pins sell out")
  expect shares.map(share => share.rows) == [85]
  expect follow(edit plan, 1, :weekend, shares)
  expect plan.slots.map(slot => slot.rows) == [85, 7]
  expect not follow(edit plan, 1, :weekend, shares)
  expect not follow(edit plan, 99, :weekend, shares)
}

// In millimeters. One row of each of three always fits, and the deepest is too deep for the shelf.
type Narrow = Int where 50 <= it <= 160
type Deep = Int where 60 <= it <= 310

data Seller {
  width: Narrow,
  depth: Deep,
  tenths_a_day: u8,
  cents: u8,
  is_breakable: Bool,
  rows: Small,
}

fn Seller.product(self) -> Product {
  Product {
    ..mug,
    width: product.Tenths.units(@width),
    depth: product.Tenths.units(@depth),
    profit: product.Money.units(@cents),
    sales: Sales { ..mug.sales, holiday: product.Tenths.units(@tenths_a_day) },
    is_breakable: @is_breakable,
  }
}

// What a cycle's sales earn, worked out without the rules' own code.
fn takings(sellers: [Seller], rows: [Int], restocking: Restocking) -> Int {
  [0, 1, 2].sum(i => {
    supplied = 10 * rows[i] * (300 / sellers[i].depth) * restocking.rounds
    min(Int(sellers[i].tenths_a_day) * restocking.days, supplied) * sellers[i].cents
  })
}

fn do_fit(sellers: [Seller], rows: [Int]) -> Bool {
  [0, 1, 2].sum(i => rows[i] * sellers[i].width) <= 500
}

test "a shelf that fits is offered the best of all its choices, unless it has that already" (
  sellers: [Seller; 3],
  restocking: Restocking,
  is_low: Bool,
) {
  wished = sellers.map(it => Int(it.rows))
  present: List<Int> = if do_fit(sellers, wished) { wished } else { [1, 1, 1] }
  var plan = plan_of([0, 1, 2].map(i => (sellers[i].product(), Rows(present[i]))))
  plan.shop.restocking = restocking
  if is_low { plan.shop.toddler_reach = ledge.elevation }
  most = [0, 1, 2].map(i => if is_low and sellers[i].is_breakable { present[i] } else { 99 })

  var best = 0
  for code in 0..512 {
    rows = [code % 8 + 1, code / 8 % 8 + 1, code / 64 + 1]
    if do_fit(sellers, rows) and [0, 1, 2].all(i => rows[i] <= most[i]) {
      best = max(best, takings(sellers, rows, restocking))
    }
  }

  advised = advised_rows(plan, day: :holiday).map(rows => Int(rows))
  if takings(sellers, present, restocking) == best {
    expect advise(plan, plan.shelves[0], :holiday) == :leave_alone
  } else {
    expect advised.size == 3 and not advised.has(0) and do_fit(sellers, advised)
    expect [0, 1, 2].all(i => advised[i] <= most[i])
    expect takings(sellers, advised, restocking) == best
  }
}

fn refitted(products: [(Product, Rows)], shelf: Shelf = ledge) -> List<Int> {
  var plan = plan_of(products, shelf: shelf)
  refit(edit plan, plan.shelves[0], :weekend)
  plan.slots.map(it => it.rows)
}

test "a changeover's rows both give up and add, on a shelf that's too full" {
  expect refitted([(mug, 9), (samples.pen, 1)]) == [3, 2]
}

test "a changeover's rows add no breakable within reach" {
  expect refitted([(samples.vase, 1), (mug, 1)], shelf: Shelf { ..ledge, elevation: 110 }) == [1, 2]
}

test "of the rows that earn the same, a changeover takes those that change the fewest" {
  // Three narrow rows that never sell would do, but so would two wide ones that are needed.
  idle = Product { ..mug, width: 4, sales: Sales { ..mug.sales, weekend: 0 } }
  free_map = Product { ..mug, width: 6, profit: 0 }
  expect refitted([(idle, 11), (free_map, 3)]) == [11, 1]
}
