// Brings a file's entries into the plan, matching products by name.
import csv
import ../names { product_or_set_key }
import ../plan { Plan, Slot }
import ../product { Product, Sales }
import ./reading { Entry, Line, Unreadable, are_named_once, read_sheet }

pub data Imported { added: Int = 0, updated: Int = 0, ignored_columns: List<Text> = [] }

// The file's spelling replaces the plan's, unless it only lacks the spaces around it. A download
// leaves out any that a backup had, and importing a download must change nothing.
fn spelling(in_plan: Str, in_file: Str) -> Text {
  if in_plan.trim() == in_file { in_plan } else { in_file }
}

// What a line leaves unsaid stays as the plan has it, so new sales figures can't make a product
// stop being required or breakable.
fn product_from(entry: Entry, in_plan: read Product?) -> Product {
  proved require if in_plan is some(it) { product_or_set_key(it.name) == entry.key() }
  claim describes(entry.line, result)
  claim result.is_stackable == (entry.is_stackable else (in_plan?.is_stackable else false))
  claim result.is_breakable == (entry.is_breakable else (in_plan?.is_breakable else false))
  claim result.is_required == (entry.is_required else (in_plan?.is_required else false))

  Line { name, width, height, depth, profit, weekday, weekend, holiday, opening } = entry.line
  bare = Product {
    name,
    width,
    height,
    depth,
    profit,
    sales: Sales { weekday, weekend, holiday, opening },
  }

  known = in_plan else bare
  Product {
    ..bare,
    name: spelling(known.name, name),
    is_stackable: entry.is_stackable else known.is_stackable,
    is_breakable: entry.is_breakable else known.is_breakable,
    is_required: entry.is_required else known.is_required,
    set_name: entry.set_name.map(it => spelling(known.set_name, it)) else known.set_name,
    shape: entry.shape else known.shape,
    color: entry.color else known.color,
  }
}

// Whether a product still goes by its name, and each of its marks is as it was, or as a line of
// that name says.
spec fn is_updated_by(entries: [Entry], was: Product, now: Product) -> Bool {
  opaque

  key = product_or_set_key(was.name)
  own = entries.filter(it => product_or_set_key(it.line.name) == key)
  product_or_set_key(now.name) == key
    and (now.is_stackable == was.is_stackable
      or any it in own { it.is_stackable == now.is_stackable })
    and (now.is_breakable == was.is_breakable
      or any it in own { it.is_breakable == now.is_breakable })
    and (now.is_required == was.is_required or any it in own { it.is_required == now.is_required })
}

spec fn describes(line: Line, it: Product) -> Bool {
  product_or_set_key(it.name) == product_or_set_key(line.name)
    and (it.name == line.name or it.name.trim() == line.name)
    and (it.width, it.height, it.depth, it.profit)
      == (line.width, line.height, line.depth, line.profit)
    and (it.sales.weekday, it.sales.weekend) == (line.weekday, line.weekend)
    and (it.sales.holiday, it.sales.opening) == (line.holiday, line.opening)
}

spec fn are_all_in(entries: [Entry], slots: [Slot]) -> Bool {
  every entry in entries {
    any slot in slots { describes(entry.line, slot.product) }
  }
}

fn bring_in(edit plan: Plan, entries: [Entry]) -> Imported {
  proved require are_named_once(entries)
  claim are_all_in(entries, plan.slots)
  claim result.added + result.updated == entries.size
  claim plan.is_furnished_like(old plan) and plan.slots.size == old plan.slots.size + result.added
  claim every i, slot in old plan.slots {
    plan.slots[i] == Slot { ..slot, product: plan.slots[i].product }
      and is_updated_by(entries, slot.product, plan.slots[i].product)
  }

  claim every i in (old plan.slots.size)..plan.slots.size { plan.slots[i].shelf_id is none }

  // No name comes twice, so the products that are added never have to be looked up.
  positions = plan.positions_by_name()
  var imported = Imported {}
  for done, entry in entries {
    // A later line can't overwrite an earlier one, since their names differ.
    invariant are_all_in(entries[..done], plan.slots)
    invariant plan.slots.size >= old plan.slots.size and every i, slot in old plan.slots {
      is_updated_by(entries, slot.product, plan.slots[i].product)
    }

    if positions.get(entry.key()) is some(at) {
      known = plan.slots[at]
      updated = product_from(entry, known.product)
      prove every was: Product {
        if is_updated_by(entries, was, known.product) { is_updated_by(entries, was, updated) }
      }

      plan.change_product_at(at, updated)
      imported.updated += 1
    } else {
      plan.add_product(product_from(entry, none))
      imported.added += 1
    }
  }

  imported
}

// Updates the products that the plan has by the same names, and puts the rest in the stockroom.
pub fn read_into(edit plan: Plan, text: Str) -> Imported fails Unreadable {
  claim if fails { identical(plan, old plan) }

  // An import that's said to have worked has brought something in.
  claim if succeeds { result.added + result.updated > 0 }

  // No product is lost or moved, or has its rows changed, and new ones wait in the stockroom.
  claim plan.is_furnished_like(old plan)
  claim if succeeds { plan.slots.size == old plan.slots.size + result.added }
  claim every i, slot in old plan.slots {
    plan.slots[i] == Slot { ..slot, product: plan.slots[i].product }
  }

  // No product is overwritten by one of another name.
  claim every i, slot in old plan.slots {
    product_or_set_key(plan.slots[i].product.name) == product_or_set_key(slot.product.name)
  }

  claim every i in (old plan.slots.size)..plan.slots.size { plan.slots[i].shelf_id is none }

  // No line is lost: each one's name, sizes, profit and sales are in the plan.
  claim if read_sheet(text) returns listed { are_all_in(listed.entries, plan.slots) }

  // No mark is cleared unless that product's cell says no, or set unless it says yes.
  claim if read_sheet(text) returns listed {
    every i, slot in old plan.slots {
      is_updated_by(listed.entries, slot.product, plan.slots[i].product)
    }
  }

  sheet = read_sheet(text) catch problem {
    match problem {
      Unreadable(own) => fail own
      csv.ParseError(e) => fail Unreadable { reason: "{e}" }
      csv.RecordError(e) => fail Unreadable { reason: "Line {e.line}, {e.column}: {e.message}" }
    }
  }

  Imported { ..bring_in(edit plan, sheet.entries), ignored_columns: sheet.ignored_columns }
}
