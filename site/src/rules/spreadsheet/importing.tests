import ../samples { ledge, mug, shop_of }
import ./sample_files { columns, listing }

test "new figures keep a product's place and its marks" {
  var plan = shop_of([(ledge, [Product { ..mug, is_required: true, set_name: "Tea" }])], rows: [3])
  imported = read_into(edit plan, "{columns}\nMUG,1,2,3,4,5,6,7,8\n,,,,,,,,\nPen,1,1,1,1,1,1,1,1")
  expect imported == Imported { added: 1, updated: 1 }
  slot = plan.slots[0]
  expect slot.product.sales == Sales { weekday: 5, weekend: 6, holiday: 7, opening: 8 }
  expect slot.product.is_required and slot.product.set_name == "Tea"
  expect slot.shelf_id == 1 and slot.rows == 3
}

const marked = Product { ..mug, is_stackable: true, is_breakable: true, is_required: true }

// The marks that a product has after importing a line that ends with these columns.
fn marks_after(known: Product, more_columns: Str, cells: Str) -> [Bool; 3] {
  var plan = shop_of([(ledge, [known])])
  _ = read_into(edit plan, "{columns},{more_columns}\nMug,1,1,1,1,1,1,1,1,{cells}")
  it = plan.slots[0].product
  [it.is_stackable, it.is_breakable, it.is_required]
}

test "each way to write yes sets its own mark, and no other" {
  yes = each("yes", "y", "true", "1", "x", "TRUE", " Y ", "X")
  expect marks_after(mug, "Stackable", yes) == [true, false, false]
  expect marks_after(mug, "Breakable", yes) == [false, true, false]
  expect marks_after(mug, " REQUIRED ", yes) == [false, false, true]
}

test "each way to write no clears its own mark, and no other" {
  no = each("no", "n", "false", "0", "FALSE", " N ")
  expect marks_after(marked, "Stackable", no) == [false, true, true]
  expect marks_after(marked, "Breakable", no) == [true, false, true]
  expect marks_after(marked, "Required", no) == [true, true, false]
}

test "a blank cell leaves each mark as it was, and gives a new product none" {
  blank = each("", " ", "\t", "\u{a0}", `" "`)
  (names, cells) = ("Stackable,Breakable,Required", "{blank},{blank},{blank}")
  expect marks_after(marked, names, cells) == [true, true, true]
  expect marks_after(mug, names, cells) == [false, false, false]

  var plan = Plan()
  _ = read_into(edit plan, "{columns},{names}\nMug,10,10,10,4,2,6,8,12,{cells}")
  expect plan.slots[0].product == mug
}

test "a blank set cell takes a product out of its set" {
  var plan = shop_of([(ledge, [Product { ..mug, set_name: "Tea" }])])
  _ = read_into(edit plan, "{columns},Set\nMug,10,10,10,4,2,6,8,12,{each("", " ")}")
  expect plan.slots[0].product == mug
}

test "columns may come in any order, and only the named product changes" {
  known = Product { ..marked, set_name: "Tea", shape: :mug, color: :red }
  jug = Product { ..mug, name: "Jug" }
  var plan = shop_of([(ledge, [jug, known])])
  backward = columns.split(',').list().reversed().join(",")
  _ = read_into(edit plan, "{backward}\n8,7,6,5,4,3,2,1,Mug")
  sales = Sales { weekday: 5, weekend: 6, holiday: 7, opening: 8 }
  expect plan.slots.map(slot => slot.product)
    == [jug, Product { ..known, width: 1, height: 2, depth: 3, profit: 4, sales }]
}

test "a product that the plan has can't be listed twice either" {
  var plan = shop_of([(ledge, [mug])])
  expect read_into(edit plan, listing(["Mug", "mug"])) fails Unreadable { .. }
}

test "if a backup gave two products one name, an import updates the first" {
  var plan = shop_of([(ledge, [mug, mug])])
  expect read_into(edit plan, listing(["Mug"])) == Imported { updated: 1 }
  expect plan.slots[0].product.width == 1 and plan.slots[1].product == mug
}

fn numbered(count: Int) -> Text {
  listing(List.filled_by(count, n => "Product {n}").map(it => it[..]))
}

// Stet fails a test that takes too many steps, which is all that this one needs.
test "thousands of products are imported without a long wait" {
  var plan = Plan()
  expect read_into(edit plan, numbered(20_000)).added == 20_000
}

// The kinds of long file whose work test/import_growth.sh measures.
type Bulk = new_products | known_products | repeat_at_the_end | unknown_columns | repeated_columns

fn import_in_bulk(kind: Bulk, count: Int) -> Text {
  var plan = Plan()
  if kind == :known_products {
    for n in reverse 0..count { plan.add_product(Product { ..mug, name: "Product {n}" }) }
  }

  text = match kind {
    :new_products | :known_products => numbered(count)
    :repeat_at_the_end => "{numbered(count)}\nProduct 0,1,1,1,1,1,1,1,1"
    :unknown_columns => "{columns}{List.filled_by(count, n => ",Note {n}").join("")}\nPen,1,1,1,1,1,1,1,1{",".repeat(count)}"
    :repeated_columns => "{columns}{",Note".repeat(count)}\nPen,1,1,1,1,1,1,1,1{",".repeat(count)}"
  }

  imported = read_into(edit plan, text) catch e { return e.reason }
  "{imported.added} added, {imported.updated} updated"
}
