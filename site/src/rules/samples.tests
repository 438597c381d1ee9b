// Round numbers for the other tests to start from.
import ./forecast { Hours, Trading, o_clock }
import ./plan { Plan, Shop }
import ./product { Length, Name, Product, Rate, Sales }
import ./shelf { Elevation, Rows, Shelf }

// One row of these on `ledge` holds three.
pub const mug = Product {
  name: "Mug",
  width: 10,
  height: 10,
  depth: 10,
  profit: 4,
  sales: Sales { weekday: 2, weekend: 6, holiday: 8, opening: 12 },
}

pub const pen = Product { ..mug, name: "Pen" }
pub const cup = Product { ..mug, name: "Cup" }
pub const vase = Product { ..mug, name: "Vase", is_breakable: true }

pub const ledge = Shelf { name: "Ledge", width: 50, depth: 30, headroom: 25, elevation: 140 }

// The shop is open for eight hours, and sells six mugs in that time.
pub const weekend = Trading {
  day: :weekend,
  restocking: :daily,
  hours: Hours { opens: o_clock(9), closes: o_clock(17) },
}

// A plan whose one shelf has the id 1. The products stand on it in order, with ids from 2.
pub fn plan_of(products: [(Product, Rows)], shelf: Shelf = ledge) -> Plan {
  var plan = Plan(Shop { hours: weekend.hours })
  shelf_id = plan.add_shelf(shelf)
  for (product, rows) in products {
    id = plan.add_product(product)
    plan.move(id, shelf_id)
    plan.set_rows(id, rows)
  }

  plan
}

// The shelves of the changeover's cases, which are in one fixture.
pub fn shelf_a(width: Length) -> Shelf {
  Shelf { name: "A", width, depth: 30, headroom: 30, elevation: 150 }
}

pub fn shelf_b(width: Length) -> Shelf { Shelf { ..shelf_a(width), name: "B", elevation: 120 } }

// Each product has one row.
pub fn shop_of(shelves: [(Shelf, List<Product>)], stockroom: [Product] = []) -> Plan {
  var plan = Plan()
  for (shelf, products) in shelves {
    shelf_id = plan.add_shelf(shelf)
    for product in products { plan.move(plan.add_product(product), shelf_id) }
  }

  for product in stockroom { plan.add_product(product) }
  plan
}

pub fn id_of(plan: Plan, name: Str) -> Int {
  plan.slot_named(name)?.id else panic("there's no such product")
}

pub fn tea(name: Name) -> Product { Product { ..mug, name, set_name: "Tea" } }

pub fn selling(product: Product, at_weekends: Rate) -> Product {
  Product { ..product, sales: Sales { ..product.sales, weekend: at_weekends } }
}

pub fn with_kept(plan: Plan, names: [Str]) -> Plan {
  var marked = plan
  for name in names { marked.set_kept(id_of(plan, name), true) }
  marked
}

// One row of each product, on a shelf called A.
pub fn on_shelf_a(products: [Product], width: Length, elevation: Elevation = 120) -> Plan {
  plan_of(products.map(it => (it, 1)), Shelf {
    name: "A",
    width,
    depth: 30,
    headroom: 30,
    elevation,
  })
}
