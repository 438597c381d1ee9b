// Writes the product list as CSV, for a spreadsheet to open.
import csv
import ../product { Product }
import ./columns { Column }

pub fn write(products: [Product]) -> Text {
  var out = csv.Writer.for_people(',', Column.all.map(column => column.format()))
  out.write_row(Column.all.map(column => column.name))
  for product in products {
    for column in Column.all { out.write_cell(cell(product, column)) }
    out.end_row()
  }

  // Excel needs this mark to read accents.
  "\u{feff}{out.take_text()}"
}

fn cell(it: Product, column: Column) -> Text {
  match column {
    :name => it.name.trim()
    :width => "{it.width}"
    :height => "{it.height}"
    :depth => "{it.depth}"
    :profit => "{it.profit}"
    :weekday => "{it.sales.weekday}"
    :weekend => "{it.sales.weekend}"
    :holiday => "{it.sales.holiday}"
    :opening => "{it.sales.opening}"
    :stackable => yes_or_no(it.is_stackable)
    :breakable => yes_or_no(it.is_breakable)
    :required => yes_or_no(it.is_required)
    :set => it.set_name.trim()
    :shape => it.shape.name
    :color => it.color.name
  }
}

fn yes_or_no(is_marked: Bool) -> Text {
  if is_marked { "yes" } else { "no" }
}
