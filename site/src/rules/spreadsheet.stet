// Reads and writes the product list as CSV, so that it can come from a till's report.
import csv
import unicode
import ./plan { Plan, Slot }
import ./product { Color, Length, Name, Product, Profit, Rate, Sales, Shape }

pub data Unreadable { reason: Text }

pub data Imported { added: Int = 0, updated: Int = 0 }

// The columns that every file has to have.
data Line {
  name: Name,
  width: Length,
  height: Length,
  depth: Length,
  profit: Profit,
  weekday: Rate,
  weekend: Rate,
  holiday: Rate,
  opening: Rate,
}

Line is csv.Csv

const header = "name,width,height,depth,profit,weekday,weekend,holiday,opening,"
  + "stackable,breakable,required,set,shape,color"

pub fn write(products: [Product]) -> Text {
  // Otherwise a spreadsheet would turn a name such as 007 into a number.
  formats = header.split(',').list().map(column => {
    if column == "name" or column == "set" { csv.ColumnFormat.words } else { :general }
  })

  var out = csv.Writer.for_people(',', formats)
  for it in products {
    out.write_cell(it.name)
    for length in [it.width, it.height, it.depth] { out.write_cell("{length}") }
    out.write_cell("{it.profit}")
    for day in product.Day.all { out.write_cell("{it.sales.on(day)}") }
    for is_marked in [it.is_stackable, it.is_breakable, it.is_required] {
      out.write_cell(if is_marked { "yes" } else { "no" })
    }

    out.write_cell(it.set_name)
    out.write_cell(it.shape.name)
    out.write_cell(it.color.name)
    out.end_row()
  }

  // Excel needs this mark to read accents.
  "\u{feff}{header}\r\n{out.take_text()}"
}

// What a line says of a mark. It's none if the cell is neither a yes nor a no.
spec fn mark_in(reader: csv.Reader, column: Str, otherwise: Bool) -> Bool? {
  cell = reader.get(column) else return otherwise
  word = unicode.name_key(cell)
  if word == "yes" or word == "y" or word == "true" or word == "1" or word == "x" { return true }
  if word == "no" or word == "n" or word == "false" or word == "0" or word == "" { return false }
  none
}

// Returns `otherwise` if the file has no such column.
fn read_mark(reader: csv.Reader, column: Str, otherwise: Bool) -> Bool {
  claim fails == (mark_in(reader, column, otherwise) is none)
  claim if succeeds { mark_in(reader, column, otherwise) == result }

  cell = reader.get(column) else return otherwise
  match unicode.name_key(cell) {
    "yes" | "y" | "true" | "1" | "x" => true
    "no" | "n" | "false" | "0" | "" => false
    else => fail Unreadable { reason: "Line {reader.line}, {column}: Enter yes or no." }
  }
}

// 1,200 and 1.200 are each over a thousand in one country, and little over one in another.
fn could_be_thousands(number: Str) -> Bool {
  pointed = number.replace(",", ".")
  (whole, some(rest)) = pointed.cut('.') else return false
  whole.to_int() is some(1..=999) and rest.size == 3 and rest.parse_digits(10) is not none
}

// Much of Europe writes 1,5 for 1.5, and so puts semicolons between the cells.
fn decimal_mark(reader: csv.Reader, separator: csv.Separator) -> csv.DecimalMark {
  if separator != ';' { return :point }
  var mark = csv.DecimalMark.point
  for column in csv.column_names<Line>().filter(it => it != "name") {
    number = (reader.get(column) else continue).trim()
    if could_be_thousands(number) {
      fail Unreadable {
        reason: "Line {reader.line}, {column}: {number} could be two numbers. "
          + "Leave out any mark for thousands, and use at most two decimal places.",
      }
    }

    if number.has(',') { mark = :comma }
  }

  mark
}

// A column that the file leaves out keeps what the plan has, so new sales figures can't make a
// product stop being required or breakable.
fn read_product(reader: csv.Reader, separator: csv.Separator, plan: Plan) -> Product {
  claim if succeeds {
    was = plan.slot_named(result.name)?.product
    mark_in(reader, "stackable", was?.is_stackable else false) == result.is_stackable
      and mark_in(reader, "breakable", was?.is_breakable else false) == result.is_breakable
      and mark_in(reader, "required", was?.is_required else false) == result.is_required
  }

  line = reader.decode<Line>(csv.RecordOptions {
    trim_cells: true,
    unescape_formulas: true,
    decimal_mark: decimal_mark(reader, separator),
  })

  Line { name, width, height, depth, profit, weekday, weekend, holiday, opening } = line
  bare = Product {
    name,
    width,
    height,
    depth,
    profit,
    sales: Sales { weekday, weekend, holiday, opening },
  }

  known = plan.slot_named(name)?.product else bare
  Product {
    ..bare,
    is_stackable: read_mark(reader, "stackable", known.is_stackable),
    is_breakable: read_mark(reader, "breakable", known.is_breakable),
    is_required: read_mark(reader, "required", known.is_required),
    set_name: reader.get("set").map(cell => csv.unescape_formula(cell.trim())) else known.set_name,
    shape: Shape.from_name(unicode.name_key(reader.get("shape") else "")) else known.shape,
    color: Color.from_name(unicode.name_key(reader.get("color") else "")) else known.color,
  }
}

// It's whichever splits the header into the most columns, so no product's cell can mislead it.
fn separator_of(text: Str) -> csv.Separator {
  separators: [csv.Separator; 4] = [',', ';', '\t', '|']
  separators.max_by(it => header_size(text, it)) else panic("there are separators")
}

// It's 0 if the header can't be read with this separator.
fn header_size(text: Str, separator: csv.Separator) -> Int {
  var reader = csv.reader(text, separator)
  _ = reader.next() catch _ { return 0 }
  reader.row.size
}

fn read_products(text: Str, plan: Plan) -> List<Product> {
  separator = separator_of(text)
  var reader = csv.named_reader(text, separator)
  reader.rename_columns(name => unicode.name_key(name))
  var products = List<Product>()
  while reader.next() {
    if reader.row.any(cell => not cell.is_blank()) {
      products.push(read_product(reader, separator, plan))
    }
  }

  products
}

// Updates the products that the plan has by the same names, and puts the rest in the stockroom.
pub fn read_into(edit plan: Plan, text: Str) -> Imported fails Unreadable {
  claim if fails { identical(plan, old plan) }

  // An import that's said to have worked has brought something in.
  claim if succeeds { result.added + result.updated > 0 }

  // No product is lost or moved, or has its rows changed, and new ones wait in the stockroom.
  claim plan.is_furnished_like(old plan)
  claim if succeeds { plan.slots.size == old plan.slots.size + result.added }
  claim every i, slot in old plan.slots {
    plan.slots[i] == Slot { ..slot, product: plan.slots[i].product }
  }

  // No product is overwritten by one of another name.
  claim every i, slot in old plan.slots {
    unicode.name_key(plan.slots[i].product.name) == unicode.name_key(slot.product.name)
  }

  claim every i in (old plan.slots.size)..plan.slots.size { plan.slots[i].shelf_id is none }

  products = read_products(text, plan) catch problem {
    match problem {
      Unreadable(own) => fail own
      csv.ParseError(e) => fail Unreadable { reason: "{e}" }
      csv.RecordError(e) => fail Unreadable { reason: "Line {e.line}, {e.column}: {e.message}" }
    }
  }

  if products.is_empty() { fail Unreadable { reason: "The file lists no products." } }

  var imported = Imported {}
  for it in products {
    invariant plan.slots.size >= old plan.slots.size and every i, slot in old plan.slots {
      unicode.name_key(plan.slots[i].product.name) == unicode.name_key(slot.product.name)
    }

    if plan.slot_named(it.name)?.id is some(id) {
      plan.change_product(id, it)
      imported.updated += 1
    } else {
      plan.add_product(it)
      imported.added += 1
    }
  }

  imported
}
