// These read each file into an empty plan, to see what was made of it.
import ../plan { Plan }
import ../product { Product }
import ../samples { mug }
import ./importing { read_into }
import ./sample_files { columns, listing, refusal }

test "a file with semicolons and decimal commas is read" {
  var plan = Plan()
  _ = read_into(edit plan, "{columns.replace(",", ";")}\nPen;1,5;1;1;0,75;1;1;1;1")
  expect plan.slots[0].product.width == 1.5 and plan.slots[0].product.profit == 0.75
}

test "between semicolons, a number that could be in thousands is refused" {
  number = each("1,200", "1.000")
  expect refusal("{columns.replace(",", ";")}\nPen;1;1;1;1;{number};1;1;1")
    == "Line 2, weekday: {number} could be two numbers. Leave out any mark for thousands, and use at most two decimal places."
}

type SoldTenths = Int where 0 <= it <= 100_000

// A number of tenths, as a till in one country or another might write it.
fn as_written(tenths: SoldTenths, has_decimal_comma: Bool, marks_thousands: Bool) -> Text {
  (point, thousands) = if has_decimal_comma { (",", ".") } else { (".", ",") }
  whole = (tenths / 10).with_commas().replace(",", if marks_thousands { thousands } else { "" })
  if tenths % 10 == 0 { whole } else { "{whole}{point}{tenths % 10}" }
}

test "a number is read as it was meant, and is only refused for a mark between its thousands" (
  tenths: SoldTenths,
  has_decimal_comma: Bool,
  marks_thousands: Bool,
) {
  (name, number) = (each("Pen", "1,000"), as_written(tenths, has_decimal_comma, marks_thousands))
  var plan = Plan()
  _ = read_into(edit plan, "{columns.replace(",", ";")}\n{name};1;1;1;1;{number};1;1;1") catch _ {
    expect marks_thousands and tenths >= 10_000
    return
  }

  expect plan.slots[0].product.sales.weekday.units == tenths
}

test "a product that's listed twice is refused at the earliest repeat, by its lines in the file" {
  expect refusal(listing(["Mug", "Pen", "PEN", "Mug", "Pen"]))
    == "Pen is listed twice, on lines 3 and 4."
  expect refusal(listing(["\"Two\nlines\"", "Thé", "", " THE\u{301} "]))
    == "Thé is listed twice, on lines 4 and 6."
  expect refusal(listing(["007", "'007"])) == "007 is listed twice, on lines 2 and 3."
  expect refusal(listing(["Thé", "The"])) == "accepted"
}

// Each cell differs from what a new product would get without it.
table Extra | heading: Str | cell: Str {
  stackable | "Stackable"  | "yes"
  breakable | " BREAKABLE" | "yes"
  required  | "required "  | "yes"
  set       | "Set"        | "Tea"
  shape     | "SHAPE"      | "cat"
  color     | "Color"      | "red"
  fragile   | "Fragile"    | "yes"
  colour    | " colour "   | "red"
  set_name  | "Set Name"   | "Tea"
  accented  | "Référence"  | "123"
  blank     | ""           | "yes"
  spaces    | "  "         | "yes"
}

fn import_with(extras: [Extra], are_first: Bool) -> (Product, List<Text>) {
  (headings, cells) = (extras.map(it => it.heading), extras.map(it => it.cell))
  var lines: List<List<Str>> = [headings + [columns], cells + ["Mug,10,10,10,4,2,6,8,12"]]
  if not are_first { lines = lines.map(it => it.reversed()) }
  var plan = Plan()
  imported = read_into(edit plan, "\u{feff}" + lines.map(it => it.join(",")).join("\n"))
  (plan.slots[0].product, imported.ignored_columns)
}

test "a column is named as ignored just when it has a heading and makes no difference" (
  drawn: Set<Extra>,
  are_first: Bool,
) {
  var extras = List<Extra>()
  for it in drawn { extras.push(it) }
  unused = extras.filter(it => not it.heading.is_blank() and import_with([it], are_first).0 == mug)
  in_order = if are_first { unused } else { unused.reversed() }
  expect import_with(extras, are_first).1.join("|")
    == in_order.map(it => it.heading.trim()).join("|")
}

fn Extra.is_read(self) -> Bool { import_with([self], false).0 != mug }

test "a repeated column makes no difference, unless it's read, and then the refusal names it" (
  drawn: [Extra; 4],
  are_first: Bool,
) {
  var once = List<Extra>(), repeats = List<Extra>()
  for it in drawn {
    if once.has(it) { repeats.push(it) } else { once.push(it) }
  }

  read_twice = repeats.filter(it => it.is_read())
  (product, ignored) = import_with(drawn, are_first) catch e {
    expect read_twice.any(it => e.reason == "Two columns are headed {it.heading.trim()}.")
    return
  }

  (plain_product, plain_ignored) = import_with(once, are_first)
  expect read_twice.is_empty() and product == plain_product
  expect ignored.sorted() == plain_ignored.sorted()
}

test "repeated headings change neither a line's number nor what else is said of a file" {
  notes = "\"Two\nlines\""
  expect refusal("\n{columns},{notes},{notes},\nPen,0,1,1,1,1,1,1,1,,,")
    == "Line 5, width: Enter 0.1 to 1,000 cm."
  expect refusal("{columns},a,a\nPen,1,1,1,1,1,1,1,1,")
    == refusal("{columns},a,b\nPen,1,1,1,1,1,1,1,1,")
  expect refusal("{columns},a,a,a 10\nPen,1,1,1,1,1,1,1,1,,,") == "accepted"
  expect refusal("a,a") == "The file lists no products."
}

test "no cell's text changes how its file is split" {
  (separator, inside) = (each(",", ";", "\t", "|"), each(",", ";", "\t", "|"))
  set_name = "a{inside}b\n".repeat(each(1, 3, 9)) + "c"
  text = "{columns},Set\nPen,1,1,1,1,1,1,1,1,".replace(",", separator) + "\"{set_name}\""
  var plan = Plan()
  expect read_into(edit plan, text).added == 1 and plan.slots[0].product.set_name == set_name
}

expect refusal("{columns}\nPen,1,1,1,1,1,1,1,1\nMug,0,1,1,1,1,1,1,1")
  == "Line 3, width: Enter 0.1 to 1,000 cm."

expect refusal("name\nPen") == "Line 2, width: there's no column with this name"

expect refusal("{columns},Breakable\nPen,1,1,1,1,1,1,1,1,very")
  == "Line 2, breakable: Enter yes or no."

expect refusal("{columns}\n\"Pen,1,1,1,1,1,1,1,1") == "a quote isn't closed, on line 2"

fn name_read_from(cell: Str) -> Text {
  var plan = Plan()
  _ = read_into(edit plan, listing([cell]))
  plan.slots[0].product.name
}

test "the ' that a download put on a name comes off" {
  expect ["'007", "'=1+1", "''66 World Cup mug", " '007 "].map(it => name_read_from(it))
    == ["007", "=1+1", "'66 World Cup mug", "007"]
}

test "a name keeps a line break at either end, and a set doesn't" {
  var plan = Plan()
  _ = read_into(edit plan, "{columns},Set\n\" \nMug\n\t\",1,1,1,1,1,1,1,1,\" \nTea\n\t\"")
  expect plan.slots[0].product.name == "\nMug\n" and plan.slots[0].product.set_name == "Tea"
}

test "a figure may have the ' that a spreadsheet's text is given" {
  var plan = Plan()
  _ = read_into(edit plan, "{columns}\nMug,'007,1,1,'10.50,1,1,1,1")
  expect plan.slots[0].product.width == 7 and plan.slots[0].product.profit == 10.5
}

test "of a blank name and a bad figure, the one that comes first in the line is reported" {
  expect refusal("{columns}\n ,0,1,1,1,1,1,1,1") == "Line 2, name: Enter a name."
  backward = columns.split(',').list().reversed().join(",")
  expect refusal("{backward}\n1,1,1,1,1,1,1,0, ") == "Line 2, width: Enter 0.1 to 1,000 cm."
}
