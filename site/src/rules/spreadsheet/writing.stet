// Writes the product list as CSV, for a spreadsheet to open.
import csv
import ../product { Product }
import ./columns { Column }

pub fn write(products: [Product]) -> Text {
  var out = csv.Writer.for_people(',', Column.all.map(column => column.format()))
  out.write_row(Column.all.map(column => column.name))
  for product in products {
    for column in Column.all { write_cell(edit out, product, column) }
    out.end_row()
  }

  // Excel needs this mark to read accents.
  "\u{feff}{out.take_text()}"
}

fn write_cell(edit out: csv.Writer, it: Product, column: Column) {
  match column {
    :name => out.write_cell(it.name.trim())
    :width => out.write_cell("{it.width}")
    :height => out.write_cell("{it.height}")
    :depth => out.write_cell("{it.depth}")
    :profit => out.write_cell("{it.profit}")
    :weekday => out.write_cell("{it.sales.weekday}")
    :weekend => out.write_cell("{it.sales.weekend}")
    :holiday => out.write_cell("{it.sales.holiday}")
    :opening => out.write_cell("{it.sales.opening}")
    :stackable => out.write_cell(yes_or_no(it.is_stackable))
    :breakable => out.write_cell(yes_or_no(it.is_breakable))
    :required => out.write_cell(yes_or_no(it.is_required))
    :set => out.write_cell(it.set_name.trim())
    :shape => out.write_cell(it.shape.name)
    :color => out.write_cell(it.color.name)
  }
}

fn yes_or_no(is_marked: Bool) -> Str {
  if is_marked { "yes" } else { "no" }
}
