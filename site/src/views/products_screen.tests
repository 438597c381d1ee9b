import json
import test_tabs { BrowserTab, css, open_tab, role, wait }
import ../page_helpers {
  fill, import_sheet, open_with, stockroom, stored_plan, stored_text, tickets_on, top_profits,
}
import ../rules/plan { Plan }
import ../rules/samples { csv_header, mug, pen, selling, shelf_a, shop_of, vase }

with test_tabs

fn open_products() -> BrowserTab {
  tab = open_tab("/")
  tab.click(role(:tab, "Products"))
  tab
}

test "the table shows a product's details, and opens them for editing" {
  tab = open_products()
  expect tab.count(css("tbody tr")) == 21
  expect tab.texts(css("tbody tr:first-child > *"))
    == ["Amber globe", "Stockroom", "9 × 12 × 9 cm", "£8.00", "1", "3", "3", "6", "Breakable"]
  tab.click("Edit Bird spotter")
  fill(tab, [("Weekday", "2.5")])
  tab.click("Save")
  expect tab.texts(css("tbody tr:nth-child(2) > *"))[..8]
    == ["Bird spotter", "Books", "13 × 19 × 2 cm", "£2.80", "2.5", "5", "6", "4"]
}

test "an imported sheet adds some products and updates others" {
  tab = open_products()
  import_sheet(tab, "{csv_header}\nPen,1,14,1,1,1,1,1,1\nCave bear,18,22,12,7,1,12,1,1")
  expect tab.is_visible("Added 1 product, and updated 1.")
  tab.click(role(:tab, "Shelves"))
  expect stockroom(tab).last() == "Pen" and tickets_on(tab, "Toys")[0] == "6 · out 14:00"
}

test "blank cells keep a product's marks, and a written no clears them" {
  tab = open_with(shop_of([
    (shelf_a(15, elevation: 40), [Product { ..vase, profit: 1, is_required: true }, pen]),
  ]))
  for (cells, marks, step) in [
    (",", "Required Breakable", "Take off Pen"),
    ("no,no", "", "Take off Vase"),
  ] {
    tab.click(role(:tab, "Products"))
    lines = "Vase,10,10,10,1,2,6,8,12,{cells}\nBell,10,10,10,1,2,6,8,12,,"
    import_sheet(tab, "{csv_header},breakable,required\n{lines}")
    expect tab.texts(css("tbody .badge")).join(" ") == marks
    tab.click(role(:tab, "Shelves"))
    expect tab.is_visible("Toddlers can reach Vase") == marks.contains("Breakable")
    expect tab.texts(css(".step p")) == [step] and stockroom(tab) == ["Bell"]
  }
}

test "a sheet with one bad line changes nothing" {
  tab = open_products()
  import_sheet(tab, "{csv_header}\nPen,1,14,1,1,1,1,1,1\nMap,1,1,1,1,-1,1,1,1")
  expect tab.is_visible("Nothing was changed. Line 3, weekday: Enter 0 to 10,000 a day.")
  expect tab.count(css("tbody tr")) == 21 and tab.is_disabled("Undo")
}

test "a sheet that lists a product twice is refused" {
  tab = open_with(Plan())
  tab.click(role(:tab, "Products"))
  lines = ["Mug", "Pen", "mug", "Pen"].map(name => "{name},10,10,10,4,2,6,8,12")
  import_sheet(tab, "{csv_header}\n{lines.join("\n")}")
  expect tab.is_visible("Nothing was changed. Mug is listed twice, on lines 2 and 4.")
  expect tab.is_visible("There are no products yet.") and tab.is_disabled("Undo")
}

test "the columns that were ignored are named, for as long as a refusal stays" {
  tab = open_with(Plan())
  tab.click(role(:tab, "Products"))
  import_sheet(tab, "{csv_header},Fragile,COLOR,barcode\nVase,10,10,10,1,2,6,8,12,yes,red,123")
  message = "Added 1 product, and updated 0. Ignored columns: Fragile, barcode."
  expect tab.is_visible(message)
  expect tab.count(css("tbody [data-color=red]")) == 1 and tab.count(css("tbody .badge")) == 0
  wait(14s)
  expect tab.is_visible(message)
  wait(2s)
  expect not tab.is_visible(message)
}

test "a file with no products in it isn't said to have been imported" {
  tab = open_products()
  import_sheet(tab, "Sales report, March")
  expect tab.is_visible("Nothing was changed. The file lists no products.")
}

test "importing the downloaded sheet changes nothing" {
  tab = open_products()
  tab.click("Download CSV")
  import_sheet(tab, tab.downloads()[0].text())
  expect tab.is_visible("Added 0 products, and updated 21.") and tab.is_disabled("Undo")
}

test "a product's place leads to it on the shelves" {
  tab = open_products()
  tab.click("Show Gem box in Pocket money")
  expect tab.texts(css(".inspector h2")) == ["Gem box"]
}

fn open_products_of(plan: Plan) -> BrowserTab {
  tab = open_with(plan)
  tab.click(role(:tab, "Products"))
  tab
}

fn saved_names(tab: BrowserTab) -> List<(Text, Text)> {
  stored_plan(tab).slots.map(it => (Text(it.product.name), it.product.set_name))
}

test "a till's name and set keep the apostrophes that they begin with" {
  cup_mug = Product { ..selling(mug, 2), name: "'66 World Cup mug", set_name: "'80s" }
  sheet = "{csv_header},set\n'66 World Cup mug,10,10,10,4,20,20,20,20,'80s"
  tab = open_products_of(shop_of([(shelf_a(10), [cup_mug])]))
  import_sheet(tab, sheet)
  expect tab.is_visible("Added 0 products, and updated 1.")
  expect saved_names(tab) == [("'66 World Cup mug", "'80s")]
  tab.click(role(:tab, "Shelves"))
  expect tickets_on(tab, "A") == ["3 · out 11:12"] and top_profits(tab) == ["£68.00", "£0.00"]

  empty = open_products_of(Plan())
  import_sheet(empty, sheet)
  expect saved_names(empty) == [("'66 World Cup mug", "'80s")]
}

test "a till's name with two spaces updates the product that has one" {
  fern_mug = Product { ..selling(mug, 2), name: "Fern mug" }
  tab = open_products_of(shop_of([(shelf_a(10), [fern_mug])]))
  import_sheet(tab, "{csv_header}\nFern  mug,10,10,10,4,20,20,20,20")
  expect tab.is_visible("Added 0 products, and updated 1.") and top_profits(tab)[0] == "£68.00"
  import_sheet(tab, "{csv_header}\nFern mug,1,1,1,1,1,1,1,1\nFern  mug,1,1,1,1,1,1,1,1")
  expect tab.is_visible("Nothing was changed. Fern mug is listed twice, on lines 2 and 3.")
}

test "columns that are ignored may share a heading, which is named once" {
  (headings, message) = each(
    ("notes,notes", "Added 1 product, and updated 0. Ignored columns: notes."),
    ("notes,Notes", "Added 1 product, and updated 0. Ignored columns: notes."),
    (",", "Added 1 product, and updated 0."),
  )

  tab = open_products_of(Plan())
  import_sheet(tab, "{csv_header},{headings}\nMug,10,10,10,4,1,1,1,1,a,b")
  expect tab.is_visible(message) and saved_names(tab) == [("Mug", "")]
}

test "a repeated heading that the import reads refuses the file, and is named" {
  (headings, cells, named) =
    each(("Profit", "4", "Profit"), ("breakable,breakable", "y,y", "breakable"))
  tab = open_products_of(Plan())
  import_sheet(tab, "{csv_header},{headings}\nMug,10,10,10,4,1,1,1,1,{cells}")
  expect tab.is_visible("Nothing was changed. Two columns are headed {named}.")
  expect saved_names(tab).is_empty()
}

test "an untidy file changes just what it says, and an unknown shape or color is passed over" {
  spy = Product { ..mug, name: "007", is_required: true, shape: :mug, color: :red }
  var plan = shop_of([(shelf_a(30), [spy])], rows: [2])
  tab = open_products_of(plan)
  headings = "{csv_header.replace(",", ";")};notes;set;Notes;shape;color;required"
  import_sheet(tab, "{headings}\n '007 ;7,5;10;10;1,25;2;20;8;12;a; '80s ;b;blob;puce;")
  expect tab.is_visible("Added 0 products, and updated 1. Ignored columns: notes.")

  plan.change_product(2, Product { ..selling(spy, 20), width: 7.5, profit: 1.25, set_name: "'80s" })
  expect stored_text(tab) == json.encode(plan) and top_profits(tab)[0] == "£17.50"
}

test "a name or a set takes the file's spelling, unless only the spaces around it differ" {
  padded = Product { ..mug, name: " Mug ", set_name: " Tea " }
  fern_mug = Product { ..mug, name: "Fern mug", set_name: "Tea" }
  tab = open_products_of(shop_of([(shelf_a(30), [padded, fern_mug])]))
  lines = "Mug,10,10,10,4,2,6,8,12,Tea\nFERN  MUG,10,10,10,4,2,6,8,12,TEA"
  import_sheet(tab, "{csv_header},set\n{lines}")
  expect tab.is_visible("Added 0 products, and updated 2.")
  expect saved_names(tab) == [(" Mug ", " Tea "), ("FERN  MUG", "TEA")]
  tab.click(role(:tab, "Shelves"))
  expect tab.count(css(".standing")) == 2 and tab.count(css(".finding[data-kind=separated]")) == 0
}
