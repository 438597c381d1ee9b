import ./samples { mug, plan_of, shop_of }

const columns = "Name,Width,Height,Depth,Profit,Weekday,Weekend,Holiday,Opening"

test "any product reads back as it was written" (drawn: Product) {
  written = Product { ..drawn, name: `=Mug, "large"`, set_name: "Thé" }
  var plan = Plan()
  expect read_into(edit plan, write([written])) == Imported { added: 1 }
  expect plan.slots[0].product == written
}

test "new figures keep a product's place and its marks" {
  var plan = plan_of([(Product { ..mug, is_required: true, set_name: "Tea" }, 3)])
  imported = read_into(edit plan, "{columns}\nMUG,1,2,3,4,5,6,7,8\n,,,,,,,,\nPen,1,1,1,1,1,1,1,1")
  expect imported == Imported { added: 1, updated: 1 }
  slot = plan.slots[0]
  expect slot.product.sales == Sales { weekday: 5, weekend: 6, holiday: 7, opening: 8 }
  expect slot.product.is_required and slot.product.set_name == "Tea"
  expect slot.shelf_id == 1 and slot.rows == 3
}

test "a file with semicolons and decimal commas is read" {
  var plan = Plan()
  _ = read_into(edit plan, "{columns.replace(",", ";")}\nPen;1,5;1;1;0,75;1;1;1;1")
  expect plan.slots[0].product.width == 1.5 and plan.slots[0].product.profit == 0.75
}

test "between semicolons, a number that could be in thousands is refused" {
  number = each("1,200", "1.000")
  expect refusal("{columns.replace(",", ";")}\nPen;1;1;1;1;{number};1;1;1")
    == "Line 2, weekday: {number} could be two numbers. Leave out any mark for thousands, and use at most two decimal places."
}

type SoldTenths = Int where 0 <= it <= 100_000

// A number of tenths, as a till in one country or another might write it.
fn as_written(tenths: SoldTenths, has_decimal_comma: Bool, marks_thousands: Bool) -> Text {
  (point, thousands) = if has_decimal_comma { (",", ".") } else { (".", ",") }
  whole = (tenths / 10).with_commas().replace(",", if marks_thousands { thousands } else { "" })
  if tenths % 10 == 0 { whole } else { "{whole}{point}{tenths % 10}" }
}

test "a number is read as it was meant, and is only refused for a mark between its thousands" (
  tenths: SoldTenths,
  has_decimal_comma: Bool,
  marks_thousands: Bool,
) {
  (name, number) = (each("Pen", "1,000"), as_written(tenths, has_decimal_comma, marks_thousands))
  var plan = Plan()
  _ = read_into(edit plan, "{columns.replace(",", ";")}\n{name};1;1;1;1;{number};1;1;1") catch _ {
    expect marks_thousands and tenths >= 10_000
    return
  }

  expect plan.slots[0].product.sales.weekday.units == tenths
}

const marked = Product { ..mug, is_stackable: true, is_breakable: true, is_required: true }

// The marks that a product has after importing a line that ends with these columns.
fn marks_after(known: Product, more_columns: Str, cells: Str) -> [Bool; 3] {
  var plan = plan_of([(known, 1)])
  _ = read_into(edit plan, "{columns},{more_columns}\nMug,1,1,1,1,1,1,1,1,{cells}")
  it = plan.slots[0].product
  [it.is_stackable, it.is_breakable, it.is_required]
}

test "each way to write yes sets its own mark, and no other" {
  yes = each("yes", "y", "true", "1", "x", "TRUE", " Y ", "X")
  expect marks_after(mug, "Stackable", yes) == [true, false, false]
  expect marks_after(mug, "Breakable", yes) == [false, true, false]
  expect marks_after(mug, " REQUIRED ", yes) == [false, false, true]
}

test "each way to write no clears its own mark, and no other" {
  no = each("no", "n", "false", "0", "FALSE", " N ")
  expect marks_after(marked, "Stackable", no) == [false, true, true]
  expect marks_after(marked, "Breakable", no) == [true, false, true]
  expect marks_after(marked, "Required", no) == [true, true, false]
}

test "a blank cell leaves each mark as it was, and gives a new product none" {
  blank = each("", " ", "\t", "\u{a0}", `" "`)
  (names, cells) = ("Stackable,Breakable,Required", "{blank},{blank},{blank}")
  expect marks_after(marked, names, cells) == [true, true, true]
  expect marks_after(mug, names, cells) == [false, false, false]

  var plan = Plan()
  _ = read_into(edit plan, "{columns},{names}\nMug,10,10,10,4,2,6,8,12,{cells}")
  expect plan.slots[0].product == mug
}

test "a blank set cell takes a product out of its set" {
  var plan = plan_of([(Product { ..mug, set_name: "Tea" }, 1)])
  _ = read_into(edit plan, "{columns},Set\nMug,10,10,10,4,2,6,8,12,{each("", " ")}")
  expect plan.slots[0].product == mug
}

test "columns may come in any order, and only the named product changes" {
  known = Product { ..marked, set_name: "Tea", shape: :mug, color: :red }
  jug = Product { ..mug, name: "Jug" }
  var plan = plan_of([(jug, 1), (known, 1)])
  backward = columns.split(',').list().reversed().join(",")
  _ = read_into(edit plan, "{backward}\n8,7,6,5,4,3,2,1,Mug")
  sales = Sales { weekday: 5, weekend: 6, holiday: 7, opening: 8 }
  expect plan.slots.map(slot => slot.product)
    == [jug, Product { ..known, width: 1, height: 2, depth: 3, profit: 4, sales }]
}

fn listing(names: [Str]) -> Text {
  "{columns}\n"
    + names.map(it => if it.is_empty() { "" } else { "{it},1,1,1,1,1,1,1,1" }).join("\n")
}

test "a product that's listed twice is refused at the earliest repeat, by its lines in the file" {
  expect refusal(listing(["Mug", "Pen", "PEN", "Mug", "Pen"]))
    == "Pen is listed twice, on lines 3 and 4."
  expect refusal(listing(["\"Two\nlines\"", "Thé", "", " THE\u{301} "]))
    == "Thé is listed twice, on lines 4 and 6."
  expect refusal(listing(["007", "'007"])) == "007 is listed twice, on lines 2 and 3."
  expect refusal(listing(["Thé", "The"])) == "accepted"
}

test "a product that the plan has can't be listed twice either" {
  var plan = plan_of([(mug, 1)])
  expect read_into(edit plan, listing(["Mug", "mug"])) fails Unreadable { .. }
}

// Each cell differs from what a new product would get without it.
table Extra | heading: Str | cell: Str {
  stackable | "Stackable"  | "yes"
  breakable | " BREAKABLE" | "yes"
  required  | "required "  | "yes"
  set       | "Set"        | "Tea"
  shape     | "SHAPE"      | "cat"
  color     | "Color"      | "red"
  fragile   | "Fragile"    | "yes"
  colour    | " colour "   | "red"
  set_name  | "Set Name"   | "Tea"
  accented  | "Référence"  | "123"
  blank     | ""           | "yes"
  spaces    | "  "         | "yes"
}

fn import_with(extras: [Extra], are_first: Bool) -> (Product, List<Text>) {
  (headings, cells) = (extras.map(it => it.heading), extras.map(it => it.cell))
  var lines: List<List<Str>> = [headings + [columns], cells + ["Mug,10,10,10,4,2,6,8,12"]]
  if not are_first { lines = lines.map(it => it.reversed()) }
  var plan = Plan()
  imported = read_into(edit plan, "\u{feff}" + lines.map(it => it.join(",")).join("\n"))
  (plan.slots[0].product, imported.ignored_columns)
}

test "a column is named as ignored just when it has a heading and makes no difference" (
  drawn: Set<Extra>,
  are_first: Bool,
) {
  var extras = List<Extra>()
  for it in drawn { extras.push(it) }
  unused = extras.filter(it => not it.heading.is_blank() and import_with([it], are_first).0 == mug)
  in_order = if are_first { unused } else { unused.reversed() }
  expect import_with(extras, are_first).1.join("|")
    == in_order.map(it => it.heading.trim()).join("|")
}

fn Extra.is_read(self) -> Bool { import_with([self], false).0 != mug }

test "a repeated column makes no difference, unless it's read, and then the refusal names it" (
  drawn: [Extra; 4],
  are_first: Bool,
) {
  var once = List<Extra>(), repeats = List<Extra>()
  for it in drawn {
    if once.has(it) { repeats.push(it) } else { once.push(it) }
  }

  read_twice = repeats.filter(it => it.is_read())
  (product, ignored) = import_with(drawn, are_first) catch e {
    expect read_twice.any(it => e.reason == "Two columns are headed {it.heading.trim()}.")
    return
  }

  (plain_product, plain_ignored) = import_with(once, are_first)
  expect read_twice.is_empty() and product == plain_product
  expect ignored.sorted() == plain_ignored.sorted()
}

test "repeated headings change neither a line's number nor what else is said of a file" {
  notes = "\"Two\nlines\""
  expect refusal("\n{columns},{notes},{notes},\nPen,0,1,1,1,1,1,1,1,,,")
    == "Line 5, width: Enter 0.1 to 1,000 cm."
  expect refusal("{columns},a,a\nPen,1,1,1,1,1,1,1,1,")
    == refusal("{columns},a,b\nPen,1,1,1,1,1,1,1,1,")
  expect refusal("{columns},a,a,a 10\nPen,1,1,1,1,1,1,1,1,,,") == "accepted"
  expect refusal("a,a") == "The file lists no products."
}

test "any name that the form can save comes back from a download unchanged" (drawn: Product) {
  saved = Product { ..drawn, name: drawn.name.trim(), set_name: drawn.set_name.trim() }
  var plan = plan_of([(saved, 2)])
  expect read_into(edit plan, write([saved])) == Imported { updated: 1 }
  expect plan == plan_of([(saved, 2)])
}

test "a download is read back though a cell has several lines with tabs in them" {
  var plan = Plan()
  expect read_into(edit plan, write([Product { ..mug, set_name: "a\t\n\t\n\ta" }])).added == 1
}

test "no cell's text changes how its file is split" {
  (separator, inside) = (each(",", ";", "\t", "|"), each(",", ";", "\t", "|"))
  set_name = "a{inside}b\n".repeat(each(1, 3, 9)) + "c"
  text = "{columns},Set\nPen,1,1,1,1,1,1,1,1,".replace(",", separator) + "\"{set_name}\""
  var plan = Plan()
  expect read_into(edit plan, text).added == 1 and plan.slots[0].product.set_name == set_name
}

test "a name that a spreadsheet would take for a number or a date is marked as text" {
  name = each("007", "3-4", "1E5")
  named = Product { ..mug, name, set_name: name }
  cells = csv.rows(write([named]), ',')[1]
  expect cells[0] == "'{name}" and cells[1] == "10.0" and cells[12] == "'{name}"
  var plan = plan_of([(named, 1)])
  _ = read_into(edit plan, write([named]))
  expect plan == plan_of([(named, 1)])
}

fn refusal(text: Str) -> Text {
  var plan = Plan()
  _ = read_into(edit plan, text) catch e { return e.reason }
  "accepted"
}

expect refusal("{columns}\nPen,1,1,1,1,1,1,1,1\nMug,0,1,1,1,1,1,1,1")
  == "Line 3, width: Enter 0.1 to 1,000 cm."

expect refusal("name\nPen") == "Line 2, width: there's no column with this name"

expect refusal("{columns},Breakable\nPen,1,1,1,1,1,1,1,1,very")
  == "Line 2, breakable: Enter yes or no."

expect refusal("{columns}\n\"Pen,1,1,1,1,1,1,1,1") == "a quote isn't closed, on line 2"

fn numbered(count: Int) -> Text {
  listing(List.filled_by(count, n => "Product {n}").map(it => it[..]))
}

// Stet fails a test that takes too many steps, which is all that this one needs.
test "thousands of products are imported without a long wait" {
  var plan = Plan()
  expect read_into(edit plan, numbered(20_000)).added == 20_000
}

// The kinds of long file whose work test/import_growth.sh measures.
type Bulk = new_products | known_products | repeat_at_the_end | unknown_columns | repeated_columns

fn import_in_bulk(kind: Bulk, count: Int) -> Text {
  var plan = Plan()
  if kind == :known_products {
    for n in reverse 0..count { plan.add_product(Product { ..mug, name: "Product {n}" }) }
  }

  text = match kind {
    :new_products | :known_products => numbered(count)
    :repeat_at_the_end => "{numbered(count)}\nProduct 0,1,1,1,1,1,1,1,1"
    :unknown_columns => "{columns}{List.filled_by(count, n => ",Note {n}").join("")}\nPen,1,1,1,1,1,1,1,1{",".repeat(count)}"
    :repeated_columns => "{columns}{",Note".repeat(count)}\nPen,1,1,1,1,1,1,1,1{",".repeat(count)}"
  }

  imported = read_into(edit plan, text) catch e { return e.reason }
  "{imported.added} added, {imported.updated} updated"
}

test "if a backup gave two products one name, an import updates the first" {
  var plan = plan_of([(mug, 1), (mug, 1)])
  expect read_into(edit plan, listing(["Mug"])) == Imported { updated: 1 }
  expect plan.slots[0].product.width == 1 and plan.slots[1].product == mug
}

fn name_read_from(cell: Str) -> Text {
  var plan = Plan()
  _ = read_into(edit plan, listing([cell]))
  plan.slots[0].product.name
}

test "the ' that a download put on a name comes off" {
  expect ["'007", "'=1+1", "''66 World Cup mug", " '007 "].map(it => name_read_from(it))
    == ["007", "=1+1", "'66 World Cup mug", "007"]
}

test "names that differ only by an apostrophe come back from a download as themselves" {
  products = [Product { ..mug, name: "007", set_name: "80s" }]
    + ["66 World Cup mug", "'66 World Cup mug", "'Tis the season", "=1+1"].map(name => {
      Product { ..mug, name: Name(name), set_name: "'80s" }
    })

  var plan = shop_of([], stockroom: products), empty = Plan()
  expect read_into(edit plan, write(products)) == Imported { updated: 5 }
  expect read_into(edit empty, write(products)) == Imported { added: 5 }
  expect plan == shop_of([], stockroom: products) and empty == plan
}

// What decides whether a download marks a name, or an import trims it.
table Piece  | text: Str {
  apostrophe | "'"
  code       | "007"
  number     | "12"
  year       | "66 mug"
  word       | "Tis"
  truth      | "true"
  formula    | "=1"
  minus      | "-"
  semicolon  | ";"
  space      | " "
  tab        | "\t"
  line_break | "\n"
}

fn spelled(pieces: [Piece?; 4]) -> Text { pieces.map(it => it?.text else "").join("") }

test "a name or a set is read just as it's written, unless that's how a download writes another" (
  pieces: [Piece?; 4],
) {
  cell = Text("{each("", "'")}{spelled(pieces)}".trim())
  if cell.replace("'", "").is_blank() { return }
  var plan = Plan()
  _ = read_into(edit plan, "{columns},Set\n\"{cell}\",1,1,1,1,1,1,1,1,\"{cell}\"")
  for name in [Text(plan.slots[0].product.name), plan.slots[0].product.set_name] {
    var download = csv.Writer.for_people(',', [:words])
    download.write_row([name])
    expect name == cell or csv.rows(download.take_text(), ',') == [[cell]]
  }
}

// A backup may have spaces around a name, though the form never saves any.
test "importing a download changes no product, whatever its name and set" (
  name: [Piece?; 4],
  set_name: [Piece?; 4],
) {
  saved = Product { ..mug, name: Name.of(spelled(name)) else return, set_name: spelled(set_name) }
  var plan = plan_of([(saved, 2)])
  expect read_into(edit plan, write([saved])) == Imported { updated: 1 }
  expect plan == plan_of([(saved, 2)])
}
