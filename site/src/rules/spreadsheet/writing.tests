// What a download writes, and that an import reads it back.
import ../plan { Plan }
import ../product { Name }
import ../samples { csv_header, ledge, mug, shop_of }
import ./importing { Imported, read_into }
import ./sample_files { columns }

test "a download has each column's own figure, under its heading" {
  sizes = Product { ..mug, width: 1, height: 2, depth: 3, profit: 4.5 }
  written = Product { ..sizes, is_breakable: true, set_name: "Tea", shape: :cat, color: :red }
  expect write([written])
    == "\u{feff}{csv_header},stackable,breakable,required,set,shape,color\r\n"
      + "Mug,1.0,2.0,3.0,4.50,2.0,6.0,8.0,12.0,no,yes,no,Tea,cat,red\r\n"
}

test "any product reads back as it was written" (drawn: Product) {
  written = Product { ..drawn, name: `=Mug, "large"`, set_name: "Thé" }
  var plan = Plan()
  expect read_into(edit plan, write([written])) == Imported { added: 1 }
  expect plan.slots[0].product == written
}

test "any name that the form can save comes back from a download unchanged" (drawn: Product) {
  saved = Product { ..drawn, name: drawn.name.trim(), set_name: drawn.set_name.trim() }
  var plan = shop_of([(ledge, [saved])], rows: [2])
  expect read_into(edit plan, write([saved])) == Imported { updated: 1 }
  expect plan == shop_of([(ledge, [saved])], rows: [2])
}

test "a download is read back though a cell has several lines with tabs in them" {
  var plan = Plan()
  expect read_into(edit plan, write([Product { ..mug, set_name: "a\t\n\t\n\ta" }])).added == 1
}

test "a name that a spreadsheet would take for a number or a date is marked as text" {
  name = each("007", "3-4", "1E5")
  named = Product { ..mug, name, set_name: name }
  cells = csv.rows(write([named]), ',')[1]
  expect cells[0] == "'{name}" and cells[1] == "10.0" and cells[12] == "'{name}"
  var plan = shop_of([(ledge, [named])])
  _ = read_into(edit plan, write([named]))
  expect plan == shop_of([(ledge, [named])])
}

test "names that differ only by an apostrophe come back from a download as themselves" {
  products = [Product { ..mug, name: "007", set_name: "80s" }]
    + ["66 World Cup mug", "'66 World Cup mug", "'Tis the season", "=1+1"].map(name => {
      Product { ..mug, name: Name(name), set_name: "'80s" }
    })

  var plan = shop_of([], stockroom: products), empty = Plan()
  expect read_into(edit plan, write(products)) == Imported { updated: 5 }
  expect read_into(edit empty, write(products)) == Imported { added: 5 }
  expect plan == shop_of([], stockroom: products) and empty == plan
}

// What decides whether a download marks a name, or an import trims it.
table Piece  | text: Str {
  apostrophe | "'"
  code       | "007"
  number     | "12"
  year       | "66 mug"
  word       | "Tis"
  truth      | "true"
  formula    | "=1"
  minus      | "-"
  semicolon  | ";"
  space      | " "
  tab        | "\t"
  line_break | "\n"
}

fn spelled(pieces: [Piece?; 4]) -> Text { pieces.map(it => it?.text else "").join("") }

test "a name or a set is read just as it's written, unless that's how a download writes another" (
  pieces: [Piece?; 4],
) {
  cell = Text("{each("", "'")}{spelled(pieces)}".trim())
  if cell.replace("'", "").is_blank() { return }
  var plan = Plan()
  _ = read_into(edit plan, "{columns},Set\n\"{cell}\",1,1,1,1,1,1,1,1,\"{cell}\"")
  for name in [Text(plan.slots[0].product.name), plan.slots[0].product.set_name] {
    var download = csv.Writer.for_people(',', [:words])
    download.write_row([name])
    expect name == cell or csv.rows(download.take_text(), ',') == [[cell]]
  }
}

// A backup may have spaces around a name, though the form never saves any.
test "importing a download changes no product, whatever its name and set" (
  name: [Piece?; 4],
  set_name: [Piece?; 4],
) {
  saved = Product { ..mug, name: Name.of(spelled(name)) else return, set_name: spelled(set_name) }
  var plan = shop_of([(ledge, [saved])], rows: [2])
  expect read_into(edit plan, write([saved])) == Imported { updated: 1 }
  expect plan == shop_of([(ledge, [saved])], rows: [2])
}
