// Round numbers for the other tests to start from.
import ./forecast { Hours, Trading, o_clock }
import ./plan { Plan }
import ./product { Length, Name, Product, Rate, Sales }
import ./shelf { Elevation, Rows, Shelf }

// One row of these on `ledge` holds three.
pub const mug = Product {
  name: "Mug",
  width: 10,
  height: 10,
  depth: 10,
  profit: 4,
  sales: Sales { weekday: 2, weekend: 6, holiday: 8, opening: 12 },
}

pub const pen = Product { ..mug, name: "Pen" }
pub const cup = Product { ..mug, name: "Cup" }
pub const vase = Product { ..mug, name: "Vase", is_breakable: true }

pub const ledge = Shelf { name: "Ledge", width: 50, depth: 30, headroom: 25, elevation: 140 }

// A shop that's open for eight hours, and sells six mugs in that time.
pub const weekend = Trading {
  day: :weekend,
  restocking: :daily,
  hours: Hours { opens: o_clock(9), closes: o_clock(17) },
}

// The columns that every file of products has to have.
pub const csv_header = "name,width,height,depth,profit,weekday,weekend,holiday,opening"

// Two shelves of one fixture, both out of toddlers' reach. Staff pass A first.
pub fn shelf_a(width: Length, elevation: Elevation = 120) -> Shelf {
  Shelf { name: "A", width, depth: 30, headroom: 30, elevation }
}

pub fn shelf_b(width: Length) -> Shelf { Shelf { ..shelf_a(width), name: "B", elevation: 115 } }

// A shop with the usual settings. `rows` is for the shelved products, in the order that they're
// listed, and without it each has one. Ids count from 1, with each shelf before its products.
pub fn shop_of(
  shelves: [(Shelf, List<Product>)],
  rows: [Rows] = [],
  stockroom: [Product] = [],
) -> Plan {
  require rows.is_empty() or rows.size == shelves.sum(it => it.1.size)

  var plan = Plan()
  for (shelf, products) in shelves {
    shelf_id = plan.add_shelf(shelf)
    for product in products { plan.move(plan.add_product(product), shelf_id) }
  }

  for at, count in rows { plan.set_rows(plan.slots[at].id, count) }
  for product in stockroom { plan.add_product(product) }
  plan
}

pub fn id_of(plan: Plan, name: Str) -> Int {
  plan.slot_named(name)?.id else panic("there's no such product")
}

pub fn tea(name: Name) -> Product { Product { ..mug, name, set_name: "Tea" } }

pub fn selling(product: Product, at_weekends: Rate) -> Product {
  Product { ..product, sales: Sales { ..product.sales, weekend: at_weekends } }
}

pub fn with_kept(plan: Plan, names: [Str]) -> Plan {
  var marked = plan
  for name in names { marked.set_kept(id_of(plan, name), true) }
  marked
}
