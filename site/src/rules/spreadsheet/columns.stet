// The columns of a file of products, and the ' that keeps a spreadsheet from changing a name.
import csv

// A download has them all, in this order. Each is headed by its name.
pub type Column =
  | name
  | width
  | height
  | depth
  | profit
  | weekday
  | weekend
  | holiday
  | opening
  | stackable
  | breakable
  | required
  | set
  | shape
  | color

// In a column of words, the writer puts a ' before what a spreadsheet would change, such as 007.
pub fn Column.format(self) -> csv.ColumnFormat {
  if self is :name | :set { :words } else { :general }
}

// Whether a download would write these words as this cell.
pub fn Column.writes_as(self, words: Str, cell: Str) -> Bool {
  var download = csv.Writer.for_people(',', [@format()])
  download.write_row([words])
  csv.rows(download.take_text(), ',') == [[cell]]
}
