import ./forecast { Restocking }
import ./product { Product, Sales }
import ./samples { ledge, mug, shop_of }
import ./shelf { Rows }

// A mug that sells this many at weekends. The ledge has room for five rows of three.
fn seller(a_day: u8, profit: u8 = 4) -> Product {
  sales = Sales { ..mug.sales, weekend: product.Tenths.units(Int(a_day) * 10) }
  Product { ..mug, sales, profit: product.Money.units(Int(profit) * 100) }
}

fn required(plain: Product) -> Product { Product { ..plain, is_required: true } }

fn advised_rows(plan: Plan, day: Day = :weekend) -> List<Size> {
  :rearrange(shares) = advise(plan, plan.shelves[0], day) else return []
  shares.map(share => share.rows)
}

test "the row to give up is the one that earns least" {
  expect advised_rows(shop_of([(ledge, [seller(9, profit: 5), seller(9)])], rows: [3, 3])) == [3, 2]
  expect advised_rows(shop_of([(ledge, [seller(7, profit: 5), seller(9)])], rows: [3, 3])) == [2, 3]
}

test "of two rows that earn nothing, the one with more stock to spare goes" {
  expect advised_rows(shop_of([(ledge, [seller(6), seller(1)])], rows: [3, 3])) == [3, 2]
  expect advised_rows(shop_of([(ledge, [seller(1), seller(6)])], rows: [3, 3])) == [2, 3]
}

test "a last row goes only if nothing else will do, and never a required one" {
  expect advised_rows(shop_of([(ledge, [seller(0), seller(99)])], rows: [1, 5])) == [1, 4]
  (dud, hit) = (Product { ..seller(0), width: 30 }, Product { ..seller(99), width: 30 })
  expect advised_rows(shop_of([(ledge, [dud, hit])])) == [0, 1]
  expect advised_rows(shop_of([(ledge, [required(dud), hit])])) == [1, 0]
  plan = shop_of([(ledge, [required(dud), required(hit)])])
  expect advise(plan, plan.shelves[0], :weekend) == :stuck
}

test "rows that hold nothing go first" {
  expect advised_rows(shop_of([(ledge, [seller(0), Product { ..mug, height: 99 }])], rows: [5, 1]))
    == [5, 0]
}

test "a set is spared before few rows are moved, but not at any cost in sales or profit" {
  (stranger, of_set) = (seller(0), Product { ..seller(0), set_name: "Tea" })
  (narrow, bulky) = (Product { ..stranger, width: 5 }, required(Product { ..stranger, width: 40 }))
  expect advised_rows(shop_of([(ledge, [bulky, narrow, of_set])], rows: [1, 2, 1])) == [1, 0, 1]
  too_tall = Product { ..of_set, height: 99 }
  expect advised_rows(shop_of([(ledge, [seller(0), too_tall])], rows: [5, 1])) == [4, 1]
  expect advised_rows(shop_of([(ledge, [Product { ..seller(1), width: 45 }, of_set])])) == [1, 0]
}

test "a product that sells out gets free room, and then a neighbor's spare row" {
  expect advised_rows(shop_of([(ledge, [seller(6), seller(1)])], rows: [1, 2])) == [2, 2]
  expect advised_rows(shop_of([(ledge, [seller(99), seller(1)])], rows: [1, 2])) == [4, 1]
  expect advised_rows(shop_of([(ledge, [seller(99), seller(1)])], rows: [1, 2]), day: :weekday)
    == []
}

test "advice that's out of date is refused" {
  var plan = shop_of([(ledge, [Product { ..seller(0), width: 45 }, mug])])
  :rearrange(shares) = advise(plan, plan.shelves[0], :weekend) else panic("the shelf is too full")
  plan.change_product(2, required(plan.slots[0].product))
  expect not follow(edit plan, 1, :weekend, shares)
}

type Small = Int where 1 <= it <= 4
data Drawn { width: u8, a_day: u8, profit: u8, is_required: Bool, is_of_a_set: Bool, rows: Small }

fn Drawn.product(self) -> Product {
  width = product.Tenths.units(Int(@width) + 20)
  set_name = if @is_of_a_set { "Tea" } else { " " }
  Product { ..seller(@a_day / 8, profit: @profit), width, is_required: @is_required, set_name }
}

// How many products are on sale, what they earn, and how many of them are of a set, worked out
// without the rules' own code.
fn worth(drawn: [Drawn], rows: [Int]) -> (Int, Int, Int) {
  var earned = 0
  for i, it in drawn { earned += min(Int(it.a_day / 8), rows[i] * 3) * it.profit }

  (
    rows.count(count => count > 0),
    earned,
    [0, 1, 2].count(i => rows[i] > 0 and drawn[i].is_of_a_set),
  )
}

test "no other way to make room keeps more on sale, earns more, or spares more of a set" (
  drawn: [Drawn; 3],
) {
  var plan = shop_of([(ledge, drawn.map(it => it.product()))], rows: drawn.map(it => Rows(it.rows)))
  shelf = copy plan.shelves[0]
  if layout.spare_width(plan, shelf) >= 0 { return }

  var worths = List<(Int, Int, Int)>()
  for code in 0..125 {
    rows = [code % 5, code / 5 % 5, code / 25]
    is_allowed =
      [0, 1, 2].all(i => rows[i] <= drawn[i].rows and (rows[i] > 0 or not drawn[i].is_required))
    width = [0, 1, 2].sum(i => rows[i] * (Int(drawn[i].width) + 20))
    if is_allowed and width <= 500 { worths.push(worth(drawn, rows)) }
  }

  :rearrange(shares) = advise(plan, shelf, :weekend) else {
    expect worths.is_empty()
    return
  }

  expect worths.max() == worth(drawn, shares.map(share => Int(share.rows)))
  expect follow(edit plan, 1, :weekend, shares)
  expect layout.spare_width(plan, shelf) >= 0
}

test "following a suggestion sets all the rows that it showed, on that shelf alone" {
  pin = Product { ..seller(255), width: 0.5 }
  var plan = shop_of([(ledge, [pin, pin])], rows: [1, 7])
  other = plan.add_shelf(ledge)
  plan.move(3, other)
  :rearrange(shares) = advise(plan, plan.shelves[0], :weekend) else panic("the pins sell out")
  expect shares.map(share => share.rows) == [85]
  expect follow(edit plan, 1, :weekend, shares)
  expect plan.slots.map(slot => slot.rows) == [85, 7]
  expect not follow(edit plan, 1, :weekend, shares)
  expect not follow(edit plan, 99, :weekend, shares)
}

// In millimeters. One row of each of three always fits, and the deepest is too deep for the shelf.
type Narrow = Int where 50 <= it <= 160
type Deep = Int where 60 <= it <= 310

data Seller {
  width: Narrow,
  depth: Deep,
  tenths_a_day: u8,
  cents: u8,
  is_breakable: Bool,
  rows: Small,
}

fn Seller.product(self) -> Product {
  Product {
    ..mug,
    width: product.Tenths.units(@width),
    depth: product.Tenths.units(@depth),
    profit: product.Money.units(@cents),
    sales: Sales { ..mug.sales, holiday: product.Tenths.units(@tenths_a_day) },
    is_breakable: @is_breakable,
  }
}

// What a cycle's sales earn, worked out without the rules' own code.
fn takings(sellers: [Seller], rows: [Int], restocking: Restocking) -> Int {
  [0, 1, 2].sum(i => {
    supplied = 10 * rows[i] * (300 / sellers[i].depth) * restocking.rounds
    min(Int(sellers[i].tenths_a_day) * restocking.days, supplied) * sellers[i].cents
  })
}

fn do_fit(sellers: [Seller], rows: [Int]) -> Bool {
  [0, 1, 2].sum(i => rows[i] * sellers[i].width) <= 500
}

test "a shelf that fits is offered the best of all its choices, unless it has that already" (
  sellers: [Seller; 3],
  restocking: Restocking,
  is_low: Bool,
) {
  wished = sellers.map(it => Int(it.rows))
  present: List<Int> = if do_fit(sellers, wished) { wished } else { [1, 1, 1] }
  var plan = shop_of([(ledge, sellers.map(it => it.product()))], rows: present.map(it => Rows(it)))
  plan.shop.restocking = restocking
  if is_low { plan.shop.toddler_reach = ledge.elevation }
  most = [0, 1, 2].map(i => if is_low and sellers[i].is_breakable { present[i] } else { 99 })

  var best = 0
  for code in 0..512 {
    rows = [code % 8 + 1, code / 8 % 8 + 1, code / 64 + 1]
    if do_fit(sellers, rows) and [0, 1, 2].all(i => rows[i] <= most[i]) {
      best = max(best, takings(sellers, rows, restocking))
    }
  }

  advised = advised_rows(plan, day: :holiday).map(rows => Int(rows))
  if takings(sellers, present, restocking) == best {
    expect advise(plan, plan.shelves[0], :holiday) == :leave_alone
  } else {
    expect advised.size == 3 and not advised.has(0) and do_fit(sellers, advised)
    expect [0, 1, 2].all(i => advised[i] <= most[i])
    expect takings(sellers, advised, restocking) == best
  }
}
