// Reads and writes the product list as CSV, so that it can come from a till's report.
import csv
import unicode
import ./plan { Plan, Slot }
import ./product { Color, Length, Name, Product, Profit, Rate, Sales, Shape, name_key }

pub data Unreadable { reason: Text }

pub data Imported { added: Int = 0, updated: Int = 0, ignored_columns: List<Text> = [] }

// The columns that every file has to have.
data Line {
  name: Name,
  width: Length,
  height: Length,
  depth: Length,
  profit: Profit,
  weekday: Rate,
  weekend: Rate,
  holiday: Rate,
  opening: Rate,
}

Line is csv.Csv

// All that a line says of its product. What it leaves unsaid is none.
data Entry {
  line: Line,
  is_stackable: Bool?,
  is_breakable: Bool?,
  is_required: Bool?,
  set_name: Text?,
  shape: Shape?,
  color: Color?,
}

fn Entry.key(self) -> Text { name_key(@line.name) }

data Sheet { entries: List<Entry>, ignored_columns: List<Text> }

const header = "name,width,height,depth,profit,weekday,weekend,holiday,opening,"
  + "stackable,breakable,required,set,shape,color"

pub fn write(products: [Product]) -> Text {
  // Otherwise a spreadsheet would turn a name such as 007 into a number.
  formats = header.split(',').list().map(column => {
    if column == "name" or column == "set" { csv.ColumnFormat.words } else { :general }
  })

  var out = csv.Writer.for_people(',', formats)
  for it in products {
    out.write_cell(it.name.trim())
    for length in [it.width, it.height, it.depth] { out.write_cell("{length}") }
    out.write_cell("{it.profit}")
    for day in product.Day.all { out.write_cell("{it.sales.on(day)}") }
    for is_marked in [it.is_stackable, it.is_breakable, it.is_required] {
      out.write_cell(if is_marked { "yes" } else { "no" })
    }

    out.write_cell(it.set_name.trim())
    out.write_cell(it.shape.name)
    out.write_cell(it.color.name)
    out.end_row()
  }

  // Excel needs this mark to read accents.
  "\u{feff}{header}\r\n{out.take_text()}"
}

// The name that a download writes as this cell, as it does 007 as '007, or else the cell as it is.
// By itself, `unescape_formula` would also take the ' off '80s, though 80s is never given one.
fn name_in(cell: Str) -> Text {
  name = csv.unescape_formula(cell)
  if name == cell { return name }
  var download = csv.Writer.for_people(',', [:words])
  download.write_row([name])
  if csv.rows(download.take_text(), ',') == [[cell]] { name } else { cell }
}

// What a cell can say of a mark.
type Answer = yes | no | nothing | nonsense

spec fn answer_in(reader: csv.Reader, column: Str) -> Answer {
  cell = reader.get(column) else return :nothing
  word = unicode.name_key(cell)
  if word.is_empty() { return :nothing }
  if word == "yes" or word == "y" or word == "true" or word == "1" or word == "x" { return :yes }
  if word == "no" or word == "n" or word == "false" or word == "0" { return :no }
  :nonsense
}

spec fn is_read_from(mark: Bool?, reader: csv.Reader, column: Str) -> Bool {
  match answer_in(reader, column) {
    :yes => mark == true
    :no => mark == false
    :nothing => mark is none
    :nonsense => false
  }
}

// It's none if the cell is blank, or the file has no such column.
fn read_mark(reader: csv.Reader, column: Str) -> Bool? {
  claim fails == (answer_in(reader, column) == :nonsense)
  claim if succeeds { is_read_from(result, reader, column) }

  match unicode.name_key(try reader.get(column)) {
    "yes" | "y" | "true" | "1" | "x" => true
    "no" | "n" | "false" | "0" => false
    "" => none
    else => fail Unreadable { reason: "Line {reader.line}, {column}: Enter yes or no." }
  }
}

// 1,200 and 1.200 are each over a thousand in one country, and little over one in another.
fn could_be_thousands(number: Str) -> Bool {
  pointed = number.replace(",", ".")
  (whole, some(rest)) = pointed.cut('.') else return false
  whole.to_int() is some(1..=999) and rest.size == 3 and rest.parse_digits(10) is not none
}

// Much of Europe writes 1,5 for 1.5, and so puts semicolons between the cells.
fn decimal_mark(reader: csv.Reader, separator: csv.Separator) -> csv.DecimalMark {
  if separator != ';' { return :point }
  var mark = csv.DecimalMark.point
  for column in csv.column_names<Line>().filter(it => it != "name") {
    number = (reader.get(column) else continue).trim()
    if could_be_thousands(number) {
      fail Unreadable {
        reason: "Line {reader.line}, {column}: {number} could be two numbers. "
          + "Leave out any mark for thousands, and use at most two decimal places.",
      }
    }

    if number.has(',') { mark = :comma }
  }

  mark
}

// What `trim_cells` takes off.
const padding = ascii_set(" \t")

fn read_entry(reader: csv.Reader, separator: csv.Separator) -> Entry {
  claim if succeeds {
    is_read_from(result.is_stackable, reader, "stackable")
      and is_read_from(result.is_breakable, reader, "breakable")
      and is_read_from(result.is_required, reader, "required")
  }

  line = reader.decode<Line>(csv.RecordOptions {
    trim_cells: true,
    unescape_formulas: true,
    decimal_mark: decimal_mark(reader, separator),
  })

  name_cell = reader.get("name") else panic("the line has a name")
  Entry {
    line: Line { ..line, name: name_in(name_cell.trim_chars(padding)) },
    is_stackable: read_mark(reader, "stackable"),
    is_breakable: read_mark(reader, "breakable"),
    is_required: read_mark(reader, "required"),
    set_name: reader.get("set").map(cell => name_in(cell.trim())),
    shape: Shape.from_name(unicode.name_key(reader.get("shape") else "")),
    color: Color.from_name(unicode.name_key(reader.get("color") else "")),
  }
}

// What a line leaves unsaid stays as the plan has it, so new sales figures can't make a product
// stop being required or breakable.
fn Entry.product(self, in_plan: read Product?) -> Product {
  proved require if in_plan is some(it) { name_key(it.name) == @key() }
  claim @line.describes(result)
  claim result.is_stackable == (@is_stackable else (in_plan?.is_stackable else false))
  claim result.is_breakable == (@is_breakable else (in_plan?.is_breakable else false))
  claim result.is_required == (@is_required else (in_plan?.is_required else false))

  Line { name, width, height, depth, profit, weekday, weekend, holiday, opening } = @line
  bare = Product {
    name,
    width,
    height,
    depth,
    profit,
    sales: Sales { weekday, weekend, holiday, opening },
  }

  known = in_plan else bare
  Product {
    ..bare,
    // A download leaves out any spaces that a backup had around a name, and that's not a change.
    name: if known.name.trim() == name { known.name } else { name },
    is_stackable: @is_stackable else known.is_stackable,
    is_breakable: @is_breakable else known.is_breakable,
    is_required: @is_required else known.is_required,
    set_name: if known.set_name.trim() == @set_name {
      known.set_name
    } else {
      @set_name else known.set_name
    },
    shape: @shape else known.shape,
    color: @color else known.color,
  }
}

// It's whichever splits the header into the most columns, so no product's cell can mislead it.
fn separator_of(text: Str) -> csv.Separator {
  separators: [csv.Separator; 4] = [',', ';', '\t', '|']
  separators.max_by(it => header_size(text, it)) else panic("there are separators")
}

// It's 0 if the header can't be read with this separator.
fn header_size(text: Str, separator: csv.Separator) -> Int {
  var reader = csv.reader(text, separator)
  _ = reader.next() catch _ { return 0 }
  reader.row.size
}

// Returns a text whose headings all differ, as `csv.named_reader` needs, and the headings that will
// be ignored, once each. Only those may be repeated.
fn sort_out_headings(text: Str, separator: csv.Separator) -> (Text, List<Text>) {
  var top = csv.reader(text, separator)
  _ = top.next()
  known = header.split(',').list()
  var seen = Set<Text>(), ignored = List<Text>(), numbered = List<csv.Change>()
  for column, heading in top.row {
    key = unicode.name_key(heading)
    is_repeat = not seen.add(key)
    if known.has(key) {
      if is_repeat {
        fail Unreadable { reason: "Two columns are headed {unicode.trim(heading)}." }
      }
    } else {
      if not is_repeat and not heading.is_blank() { ignored.push(unicode.trim(heading)) }
      numbered.push(:set(top.row_number, column, "{heading} {column}"))
    }
  }

  if seen.size == top.row.size { return (text, ignored) }
  renamed = csv.with_changes(
    text,
    csv.Writer.for_programs(separator),
    numbered,
  ) catch csv.MissingRow(_) {
    panic("the headings were read from that row")
  }

  (renamed, ignored)
}

spec fn are_named_once(entries: [Entry]) -> Bool { entries.all_distinct(it => it.key()) }

fn read_sheet(text: Str) -> Sheet {
  claim if succeeds {
    not result.entries.is_empty() and are_named_once(result.entries)
  }

  separator = separator_of(text)
  (readable, ignored_columns) = sort_out_headings(text, separator)
  var reader = csv.named_reader(readable, separator)
  reader.rename_columns(name => unicode.name_key(name))
  var entries = List<Entry>(), first_seen = Map<Text, (Text, Size)>()
  while reader.next() {
    invariant are_named_once(entries) and every it in entries { first_seen.has(it.key()) }

    if reader.row.all(cell => cell.is_blank()) { continue }
    entry = read_entry(reader, separator)
    if first_seen.get(entry.key()) is some((name, line)) {
      fail Unreadable { reason: "{name} is listed twice, on lines {line} and {reader.line}." }
    }

    first_seen[entry.key()] = (entry.line.name, reader.line)
    entries.push(entry)
  }

  if entries.is_empty() { fail Unreadable { reason: "The file lists no products." } }
  Sheet { entries, ignored_columns }
}

// Whether a product still goes by its name, and each of its marks is as it was, or as a line of
// that name says.
spec fn is_updated_by(entries: [Entry], was: Product, now: Product) -> Bool {
  opaque

  key = name_key(was.name)
  own = entries.filter(it => name_key(it.line.name) == key)
  name_key(now.name) == key
    and (now.is_stackable == was.is_stackable
      or any it in own { it.is_stackable == now.is_stackable })
    and (now.is_breakable == was.is_breakable
      or any it in own { it.is_breakable == now.is_breakable })
    and (now.is_required == was.is_required or any it in own { it.is_required == now.is_required })
}

spec fn Line.describes(self, it: Product) -> Bool {
  name_key(it.name) == name_key(@name)
    and (it.name == @name or it.name.trim() == @name)
    and (it.width, it.height, it.depth, it.profit) == (@width, @height, @depth, @profit)
    and (it.sales.weekday, it.sales.weekend) == (@weekday, @weekend)
    and (it.sales.holiday, it.sales.opening) == (@holiday, @opening)
}

spec fn are_all_in(entries: [Entry], slots: [Slot]) -> Bool {
  every entry in entries {
    any slot in slots { entry.line.describes(slot.product) }
  }
}

fn bring_in(edit plan: Plan, entries: [Entry]) -> Imported {
  proved require are_named_once(entries)
  claim are_all_in(entries, plan.slots)
  claim result.added + result.updated == entries.size
  claim plan.is_furnished_like(old plan) and plan.slots.size == old plan.slots.size + result.added
  claim every i, slot in old plan.slots {
    plan.slots[i] == Slot { ..slot, product: plan.slots[i].product }
      and is_updated_by(entries, slot.product, plan.slots[i].product)
  }

  claim every i in (old plan.slots.size)..plan.slots.size { plan.slots[i].shelf_id is none }

  // No name comes twice, so the products that are added never have to be looked up.
  positions = plan.positions_by_name()
  var imported = Imported {}
  for done, entry in entries {
    // A later line can't overwrite an earlier one, since their names differ.
    invariant are_all_in(entries[..done], plan.slots)
    invariant plan.slots.size >= old plan.slots.size and every i, slot in old plan.slots {
      is_updated_by(entries, slot.product, plan.slots[i].product)
    }

    if positions.get(entry.key()) is some(at) {
      known = plan.slots[at]
      updated = entry.product(known.product)
      prove every was: Product {
        if is_updated_by(entries, was, known.product) { is_updated_by(entries, was, updated) }
      }

      plan.change_product_at(at, updated)
      imported.updated += 1
    } else {
      plan.add_product(entry.product(none))
      imported.added += 1
    }
  }

  imported
}

// Updates the products that the plan has by the same names, and puts the rest in the stockroom.
pub fn read_into(edit plan: Plan, text: Str) -> Imported fails Unreadable {
  claim if fails { identical(plan, old plan) }

  // An import that's said to have worked has brought something in.
  claim if succeeds { result.added + result.updated > 0 }

  // No product is lost or moved, or has its rows changed, and new ones wait in the stockroom.
  claim plan.is_furnished_like(old plan)
  claim if succeeds { plan.slots.size == old plan.slots.size + result.added }
  claim every i, slot in old plan.slots {
    plan.slots[i] == Slot { ..slot, product: plan.slots[i].product }
  }

  // No product is overwritten by one of another name.
  claim every i, slot in old plan.slots {
    name_key(plan.slots[i].product.name) == name_key(slot.product.name)
  }

  claim every i in (old plan.slots.size)..plan.slots.size { plan.slots[i].shelf_id is none }

  // No line is lost: each one's name, sizes, profit and sales are in the plan.
  claim if read_sheet(text) returns listed { are_all_in(listed.entries, plan.slots) }

  // No mark is cleared unless that product's cell says no, or set unless it says yes.
  claim if read_sheet(text) returns listed {
    every i, slot in old plan.slots {
      is_updated_by(listed.entries, slot.product, plan.slots[i].product)
    }
  }

  sheet = read_sheet(text) catch problem {
    match problem {
      Unreadable(own) => fail own
      csv.ParseError(e) => fail Unreadable { reason: "{e}" }
      csv.RecordError(e) => fail Unreadable { reason: "Line {e.line}, {e.column}: {e.message}" }
    }
  }

  Imported { ..bring_in(edit plan, sheet.entries), ignored_columns: sheet.ignored_columns }
}
