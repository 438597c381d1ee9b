// Reads a CSV file of products, such as a till's report. It knows nothing of the plan.
import csv
import unicode
import ../names { product_or_set_key }
import ../product { Color, Length, Name, Profit, Rate, Shape }
import ./columns { Column }

pub data Unreadable { reason: Text }

// The columns that every file has to have.
internal data Line {
  name: Name,
  width: Length,
  height: Length,
  depth: Length,
  profit: Profit,
  weekday: Rate,
  weekend: Rate,
  holiday: Rate,
  opening: Rate,
}

Line is csv.Csv

// All that a line says of its product. What it leaves unsaid is none.
internal data Entry {
  line: Line,
  is_stackable: Bool?,
  is_breakable: Bool?,
  is_required: Bool?,
  set_name: Text?,
  shape: Shape?,
  color: Color?,
}

internal fn Entry.key(self) -> Text { product_or_set_key(@line.name) }

internal data Sheet { entries: List<Entry>, ignored_columns: List<Text> }

// It's none if the file has no such column.
fn cell_in(reader: csv.Reader, column: Column) -> Str? { reader.get(column.name) }

// A heading, a yes or a no, a shape or a color, without its capitals or the spaces around it.
fn word_in(cell: Str) -> Text { unicode.name_key(cell) }

// What a cell can say of a mark.
type Answer = yes | no | nothing | nonsense

spec fn answer_in(reader: csv.Reader, column: Str) -> Answer {
  cell = reader.get(column) else return :nothing
  word = unicode.name_key(cell)
  if word.is_empty() { return :nothing }
  if word == "yes" or word == "y" or word == "true" or word == "1" or word == "x" { return :yes }
  if word == "no" or word == "n" or word == "false" or word == "0" { return :no }
  :nonsense
}

spec fn is_read_from(mark: Bool?, reader: csv.Reader, column: Str) -> Bool {
  match answer_in(reader, column) {
    :yes => mark == true
    :no => mark == false
    :nothing => mark is none
    :nonsense => false
  }
}

// It's none if the cell is blank, or the file has no such column.
fn read_mark(reader: csv.Reader, column: Column) -> Bool? {
  claim fails == (answer_in(reader, column.name) == :nonsense)
  claim if succeeds { is_read_from(result, reader, column.name) }

  match word_in(try cell_in(reader, column)) {
    "yes" | "y" | "true" | "1" | "x" => true
    "no" | "n" | "false" | "0" => false
    "" => none
    else => fail Unreadable { reason: "Line {reader.line}, {column.name}: Enter yes or no." }
  }
}

// 1,200 and 1.200 are each over a thousand in one country, and little over one in another.
fn could_be_thousands(number: Str) -> Bool {
  pointed = number.replace(",", ".")
  (whole, some(rest)) = pointed.cut('.') else return false
  whole.to_int() is some(1..=999) and rest.size == 3 and rest.parse_digits(10) is not none
}

// Much of Europe writes 1,5 for 1.5, and so puts semicolons between the cells.
fn decimal_mark(reader: csv.Reader, separator: csv.Separator) -> csv.DecimalMark {
  if separator != ';' { return :point }
  var mark = csv.DecimalMark.point
  for column in csv.column_names<Line>().filter(it => it != "name") {
    number = (reader.get(column) else continue).trim()
    if could_be_thousands(number) {
      fail Unreadable {
        reason: "Line {reader.line}, {column}: {number} could be two numbers. "
          + "Leave out any mark for thousands, and use at most two decimal places.",
      }
    }

    if number.has(',') { mark = :comma }
  }

  mark
}

// A ' only comes off where a download would have put it, as on '007. The library's `unescaped`
// text has also lost the ' of '80s, which was part of the name, so such a cell stays as it is.
fn without_download_mark(column: Column, cell: Str, unescaped: Str) -> Text {
  if unescaped == cell or column.writes_as(unescaped, cell) { unescaped } else { cell }
}

// What `trim_cells` takes off.
const padding = ascii_set(" \t")

// The name is decoded with the figures, so that a line's first fault is the one that's reported.
// Its cell has to be trimmed just as the decoder did, or the two couldn't be compared.
fn settle_name(reader: csv.Reader, decoded: Name) -> Name {
  cell = cell_in(reader, :name) else panic("a name was decoded")
  without_download_mark(:name, cell.trim_chars(padding), decoded)
}

// The decoder never sees a set. It's trimmed as in the product form, so unlike a name it also loses
// a line break at either end.
fn read_set(reader: csv.Reader) -> Text? {
  cell = (try cell_in(reader, :set)).trim()
  without_download_mark(:set, cell, csv.unescape_formula(cell))
}

fn read_entry(reader: csv.Reader, separator: csv.Separator) -> Entry {
  claim if succeeds {
    is_read_from(result.is_stackable, reader, "stackable")
      and is_read_from(result.is_breakable, reader, "breakable")
      and is_read_from(result.is_required, reader, "required")
  }

  line = reader.decode<Line>(csv.RecordOptions {
    trim_cells: true,
    unescape_formulas: true,
    decimal_mark: decimal_mark(reader, separator),
  })

  Entry {
    line: Line { ..line, name: settle_name(reader, line.name) },
    is_stackable: read_mark(reader, :stackable),
    is_breakable: read_mark(reader, :breakable),
    is_required: read_mark(reader, :required),
    set_name: read_set(reader),
    shape: Shape.from_name(word_in(cell_in(reader, :shape) else "")),
    color: Color.from_name(word_in(cell_in(reader, :color) else "")),
  }
}

// It's whichever splits the header into the most columns, so no product's cell can mislead it.
fn separator_of(text: Str) -> csv.Separator {
  separators: [csv.Separator; 4] = [',', ';', '\t', '|']
  separators.max_by(it => header_size(text, it)) else panic("there are separators")
}

// It's 0 if the header can't be read with this separator.
fn header_size(text: Str, separator: csv.Separator) -> Int {
  var reader = csv.reader(text, separator)
  _ = reader.next() catch _ { return 0 }
  reader.row.size
}

// A heading that isn't read is ignored. A repeat has the same word as one further left.
data Heading { text: Text, is_read: Bool, is_repeat: Bool }

data Header { row_number: Size, headings: List<Heading> }

fn read_header(text: Str, separator: csv.Separator) -> Header {
  var top = csv.reader(text, separator)
  _ = top.next()
  var seen = Set<Text>(), headings = List<Heading>()
  for cell in top.row {
    word = word_in(cell)
    is_read = Column.from_name(word) is not none
    headings.push(Heading { text: cell, is_read, is_repeat: not seen.add(word) })
  }

  Header { row_number: top.row_number, headings }
}

// Nothing says which of the two columns was meant.
fn Header.refuse_repeat_that_is_read(self) {
  repeat = @headings.first_where(it => it.is_read and it.is_repeat) else return
  fail Unreadable { reason: "Two columns are headed {unicode.trim(repeat.text)}." }
}

// Each is named once, and a blank one isn't named.
fn Header.ignored_columns(self) -> List<Text> {
  @headings.filter_map(it => {
    if it.is_read or it.is_repeat or it.text.is_blank() { none } else { unicode.trim(it.text) }
  })
}

// The same file, with no two ignored columns headed alike, since `csv.named_reader` refuses that.
fn Header.with_ignored_columns_numbered(self, text: Str, separator: csv.Separator) -> Text {
  if not @headings.any(it => it.is_repeat) { return text }
  var changes = List<csv.Change>()
  for at, it in @headings {
    if not it.is_read { changes.push(:set(@row_number, at, "{it.text} {at}")) }
  }

  csv.with_changes(text, csv.Writer.for_programs(separator), changes) catch csv.MissingRow(_) {
    panic("the headings were read from that row")
  }
}

internal spec fn are_named_once(entries: [Entry]) -> Bool { entries.all_distinct(it => it.key()) }

internal fn read_sheet(text: Str) -> Sheet {
  claim if succeeds {
    not result.entries.is_empty() and are_named_once(result.entries)
  }

  separator = separator_of(text)
  header = read_header(text, separator)
  header.refuse_repeat_that_is_read()
  readable = header.with_ignored_columns_numbered(text, separator)
  var reader = csv.named_reader(readable, separator)
  reader.rename_columns(word_in)
  var entries = List<Entry>(), first_seen = Map<Text, (Text, Size)>()
  while reader.next() {
    invariant are_named_once(entries) and every it in entries { first_seen.has(it.key()) }

    if reader.row.all(cell => cell.is_blank()) { continue }
    entry = read_entry(reader, separator)
    key = entry.key()
    if first_seen.get(key) is some((name, line)) {
      fail Unreadable { reason: "{name} is listed twice, on lines {line} and {reader.line}." }
    }

    first_seen[key] = (entry.line.name, reader.line)
    entries.push(entry)
  }

  if entries.is_empty() { fail Unreadable { reason: "The file lists no products." } }
  Sheet { entries, ignored_columns: header.ignored_columns() }
}
