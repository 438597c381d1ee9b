// Reads a CSV file of products, such as a till's report. It knows nothing of the plan.
import csv
import unicode
import ../product { Color, Length, Name, Profit, Rate, Shape, name_key }
import ./writing { header }

pub data Unreadable { reason: Text }

// The columns that every file has to have.
internal data Line {
  name: Name,
  width: Length,
  height: Length,
  depth: Length,
  profit: Profit,
  weekday: Rate,
  weekend: Rate,
  holiday: Rate,
  opening: Rate,
}

Line is csv.Csv

// All that a line says of its product. What it leaves unsaid is none.
internal data Entry {
  line: Line,
  is_stackable: Bool?,
  is_breakable: Bool?,
  is_required: Bool?,
  set_name: Text?,
  shape: Shape?,
  color: Color?,
}

internal fn Entry.key(self) -> Text { name_key(@line.name) }

internal data Sheet { entries: List<Entry>, ignored_columns: List<Text> }

// The name that a download writes as this cell, as it does 007 as '007, or else the cell as it is.
// By itself, `unescape_formula` would also take the ' off '80s, though 80s is never given one.
fn name_in(cell: Str) -> Text {
  name = csv.unescape_formula(cell)
  if name == cell { return name }
  var download = csv.Writer.for_people(',', [:words])
  download.write_row([name])
  if csv.rows(download.take_text(), ',') == [[cell]] { name } else { cell }
}

// What a cell can say of a mark.
type Answer = yes | no | nothing | nonsense

spec fn answer_in(reader: csv.Reader, column: Str) -> Answer {
  cell = reader.get(column) else return :nothing
  word = unicode.name_key(cell)
  if word.is_empty() { return :nothing }
  if word == "yes" or word == "y" or word == "true" or word == "1" or word == "x" { return :yes }
  if word == "no" or word == "n" or word == "false" or word == "0" { return :no }
  :nonsense
}

spec fn is_read_from(mark: Bool?, reader: csv.Reader, column: Str) -> Bool {
  match answer_in(reader, column) {
    :yes => mark == true
    :no => mark == false
    :nothing => mark is none
    :nonsense => false
  }
}

// It's none if the cell is blank, or the file has no such column.
fn read_mark(reader: csv.Reader, column: Str) -> Bool? {
  claim fails == (answer_in(reader, column) == :nonsense)
  claim if succeeds { is_read_from(result, reader, column) }

  match unicode.name_key(try reader.get(column)) {
    "yes" | "y" | "true" | "1" | "x" => true
    "no" | "n" | "false" | "0" => false
    "" => none
    else => fail Unreadable { reason: "Line {reader.line}, {column}: Enter yes or no." }
  }
}

// 1,200 and 1.200 are each over a thousand in one country, and little over one in another.
fn could_be_thousands(number: Str) -> Bool {
  pointed = number.replace(",", ".")
  (whole, some(rest)) = pointed.cut('.') else return false
  whole.to_int() is some(1..=999) and rest.size == 3 and rest.parse_digits(10) is not none
}

// Much of Europe writes 1,5 for 1.5, and so puts semicolons between the cells.
fn decimal_mark(reader: csv.Reader, separator: csv.Separator) -> csv.DecimalMark {
  if separator != ';' { return :point }
  var mark = csv.DecimalMark.point
  for column in csv.column_names<Line>().filter(it => it != "name") {
    number = (reader.get(column) else continue).trim()
    if could_be_thousands(number) {
      fail Unreadable {
        reason: "Line {reader.line}, {column}: {number} could be two numbers. "
          + "Leave out any mark for thousands, and use at most two decimal places.",
      }
    }

    if number.has(',') { mark = :comma }
  }

  mark
}

// What `trim_cells` takes off.
const padding = ascii_set(" \t")

fn read_entry(reader: csv.Reader, separator: csv.Separator) -> Entry {
  claim if succeeds {
    is_read_from(result.is_stackable, reader, "stackable")
      and is_read_from(result.is_breakable, reader, "breakable")
      and is_read_from(result.is_required, reader, "required")
  }

  line = reader.decode<Line>(csv.RecordOptions {
    trim_cells: true,
    unescape_formulas: true,
    decimal_mark: decimal_mark(reader, separator),
  })

  name_cell = reader.get("name") else panic("the line has a name")
  Entry {
    line: Line { ..line, name: name_in(name_cell.trim_chars(padding)) },
    is_stackable: read_mark(reader, "stackable"),
    is_breakable: read_mark(reader, "breakable"),
    is_required: read_mark(reader, "required"),
    set_name: reader.get("set").map(cell => name_in(cell.trim())),
    shape: Shape.from_name(unicode.name_key(reader.get("shape") else "")),
    color: Color.from_name(unicode.name_key(reader.get("color") else "")),
  }
}

// It's whichever splits the header into the most columns, so no product's cell can mislead it.
fn separator_of(text: Str) -> csv.Separator {
  separators: [csv.Separator; 4] = [',', ';', '\t', '|']
  separators.max_by(it => header_size(text, it)) else panic("there are separators")
}

// It's 0 if the header can't be read with this separator.
fn header_size(text: Str, separator: csv.Separator) -> Int {
  var reader = csv.reader(text, separator)
  _ = reader.next() catch _ { return 0 }
  reader.row.size
}

// Returns a text whose headings all differ, as `csv.named_reader` needs, and the headings that will
// be ignored, once each. Only those may be repeated.
fn sort_out_headings(text: Str, separator: csv.Separator) -> (Text, List<Text>) {
  var top = csv.reader(text, separator)
  _ = top.next()
  known = header.split(',').list()
  var seen = Set<Text>(), ignored = List<Text>(), numbered = List<csv.Change>()
  for column, heading in top.row {
    key = unicode.name_key(heading)
    is_repeat = not seen.add(key)
    if known.has(key) {
      if is_repeat {
        fail Unreadable { reason: "Two columns are headed {unicode.trim(heading)}." }
      }
    } else {
      if not is_repeat and not heading.is_blank() { ignored.push(unicode.trim(heading)) }
      numbered.push(:set(top.row_number, column, "{heading} {column}"))
    }
  }

  if seen.size == top.row.size { return (text, ignored) }
  renamed = csv.with_changes(
    text,
    csv.Writer.for_programs(separator),
    numbered,
  ) catch csv.MissingRow(_) {
    panic("the headings were read from that row")
  }

  (renamed, ignored)
}

internal spec fn are_named_once(entries: [Entry]) -> Bool { entries.all_distinct(it => it.key()) }

internal fn read_sheet(text: Str) -> Sheet {
  claim if succeeds {
    not result.entries.is_empty() and are_named_once(result.entries)
  }

  separator = separator_of(text)
  (readable, ignored_columns) = sort_out_headings(text, separator)
  var reader = csv.named_reader(readable, separator)
  reader.rename_columns(name => unicode.name_key(name))
  var entries = List<Entry>(), first_seen = Map<Text, (Text, Size)>()
  while reader.next() {
    invariant are_named_once(entries) and every it in entries { first_seen.has(it.key()) }

    if reader.row.all(cell => cell.is_blank()) { continue }
    entry = read_entry(reader, separator)
    if first_seen.get(entry.key()) is some((name, line)) {
      fail Unreadable { reason: "{name} is listed twice, on lines {line} and {reader.line}." }
    }

    first_seen[entry.key()] = (entry.line.name, reader.line)
    entries.push(entry)
  }

  if entries.is_empty() { fail Unreadable { reason: "The file lists no products." } }
  Sheet { entries, ignored_columns }
}
