// Writes the product list as CSV, for a spreadsheet to open.
import csv
import ../product { Product }

internal const header = "name,width,height,depth,profit,weekday,weekend,holiday,opening,"
  + "stackable,breakable,required,set,shape,color"

pub fn write(products: [Product]) -> Text {
  // Otherwise a spreadsheet would turn a name such as 007 into a number.
  formats = header.split(',').list().map(column => {
    if column == "name" or column == "set" { csv.ColumnFormat.words } else { :general }
  })

  var out = csv.Writer.for_people(',', formats)
  for it in products {
    out.write_cell(it.name.trim())
    for length in [it.width, it.height, it.depth] { out.write_cell("{length}") }
    out.write_cell("{it.profit}")
    for day in product.Day.all { out.write_cell("{it.sales.on(day)}") }
    for is_marked in [it.is_stackable, it.is_breakable, it.is_required] {
      out.write_cell(if is_marked { "yes" } else { "no" })
    }

    out.write_cell(it.set_name.trim())
    out.write_cell(it.shape.name)
    out.write_cell(it.color.name)
    out.end_row()
  }

  // Excel needs this mark to read accents.
  "\u{feff}{header}\r\n{out.take_text()}"
}
