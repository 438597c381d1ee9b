// The shop that a first visit shows. It's halfway through making room for a dinosaur exhibition,
// and has one of each kind of trouble.
import ./plan { Plan, Shop }
import ./shelf { Rows, Shelf }
import ./spreadsheet/importing

const products: Str = embed "example.csv"

pub fn example_plan() -> Plan {
  var plan = Plan(Shop { name: "Example museum shop" })
  _ = importing.read_into(edit plan, products) catch _ { panic("example.csv can't be read") }
  stock_entrance_bay(edit plan)
  stock_window_case(edit plan)
  plan
}

fn stock_entrance_bay(edit plan: Plan) {
  top = Shelf {
    name: "Exhibition",
    fixture: "Entrance bay",
    width: 90,
    depth: 30,
    headroom: 32,
    elevation: 125,
  }

  middle = Shelf { ..top, name: "Books", depth: 28, headroom: 30, elevation: 90 }
  bottom = Shelf { ..top, name: "Toys", depth: 36, headroom: 28, elevation: 55 }
  stock(edit plan, top, [("Giants catalogue", 2), ("Fossil dig kit", 2), ("Poster", 3)])
  stock(edit plan, middle, [("Museum guide", 2), ("Bird spotter", 2), ("Canvas tote", 1)])
  stock(edit plan, bottom, [("Cave bear", 2), ("Snow globe", 2), ("Jigsaw", 1)])
}

fn stock_window_case(edit plan: Plan) {
  top = Shelf {
    name: "China",
    fixture: "Window case",
    width: 90,
    depth: 30,
    headroom: 32,
    elevation: 155,
  }

  middle = Shelf { ..top, name: "Gifts", headroom: 30, elevation: 120 }
  bottom = Shelf { ..top, name: "Pocket money", headroom: 28, elevation: 85 }
  stock(edit plan, top, [("Glass vase", 2), ("Fern teapot", 1), ("Fern mug", 3)])
  stock(edit plan, middle, [("Rooftop honey", 3), ("Fern tea tin", 2), ("Bronze cat", 2)])
  stock(edit plan, bottom, [("Postcards", 3), ("Pocket dinosaur", 3), ("Gem box", 3)])
}

fn stock(edit plan: Plan, shelf: Shelf, contents: [(Str, Rows)]) {
  shelf_id = plan.add_shelf(shelf)
  for (name, rows) in contents {
    id = plan.slot_named(name)?.id else panic("example.csv lacks a product")
    plan.move(id, shelf_id)
    plan.set_rows(id, rows)
  }
}
