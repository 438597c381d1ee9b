// A shelf, and how many whole units of a product it holds.
import ./product { Length, Name, Product, Tenths }

// Centimeters above the floor.
pub type Elevation = Tenths where 0 <= it <= 1000, "Enter 0 to 1,000 cm."

pub data Shelf {
  key id: Int = 0,
  name: Name,
  // Shelves that name the same fixture, such as a bookcase, are drawn together.
  fixture: Text = "",
  width: Length,
  depth: Length,
  headroom: Length,
  elevation: Elevation,
}

pub const max_rows = 99

// A row is a line of one product, from the shelf's front edge to its back.
pub type Rows = Int where 1 <= it <= max_rows

// No more than this can fit in any direction, with the thinnest product on the largest shelf.
pub type Count = Int where 0 <= it <= 10_000

// The block of whole units that stands on a shelf.
pub data Block { across: Count, deep: Count, high: Count }

pub fn Block.units(self) -> Size { @across * @deep * @high }

// What fits of `rows` rows that begin `start` millimeters from the shelf's left end.
pub fn Shelf.block(self, product: Product, rows: Size, start: Size = 0) -> Block {
  // Nothing that's counted sticks out of the shelf.
  claim result.across <= rows
  claim result.across == 0 or start + result.across * product.width.units <= @width.units
  claim result.deep * product.depth.units <= @depth.units
  claim result.high * product.height.units <= @headroom.units

  // Nothing is stacked unless it's marked stackable.
  claim if not product.is_stackable {
    result.high == if product.height <= @headroom { 1 } else { 0 }
  }

  // Everything that does fit is counted.
  claim result.across == rows or start + (result.across + 1) * product.width.units > @width.units
  claim (result.deep + 1) * product.depth.units > @depth.units
  claim if product.is_stackable { (result.high + 1) * product.height.units > @headroom.units }

  layers = @headroom.units / product.height.units
  Block {
    across: min(rows, max(@width.units - start, 0) / product.width.units),
    deep: @depth.units / product.depth.units,
    high: if product.is_stackable { layers } else { min(layers, 1) },
  }
}

// Whether staff could really build this block, in no more than the planned rows.
spec fn can_stand(block: Block, shelf: Shelf, product: Product, rows: Int, start: Int) -> Bool {
  block.across <= rows
    and (block.across == 0 or start + block.across * product.width.units <= shelf.width.units)
    and block.deep * product.depth.units <= shelf.depth.units
    and block.high * product.height.units <= shelf.headroom.units
    and (block.high <= 1 or product.is_stackable)
}

// The total is that of a block that can stand there, and no block that can has more.
pub proof fn total_is_the_most_that_fits(shelf: Shelf, product: Product, rows: Size, start: Size) {
  spec block = shelf.block(product, rows, start: start)
  claim can_stand(block, shelf, product, rows, start)
  claim block.units() == block.across * block.deep * block.high
  claim every other: Block {
    if can_stand(other, shelf, product, rows, start) {
      other.across * other.deep * other.high <= block.units()
    }
  }
}

pub table Misfit | label: Str {
  too_tall       | "too tall"
  too_deep       | "too deep"
  too_wide       | "too wide"
}

// Why the shelf couldn't hold a single unit of the product, even if it were empty.
pub fn Shelf.misfit(self, product: Product) -> Misfit? {
  claim (result is none) == (@block(product, 1).units() > 0)

  if product.height > @headroom { return :too_tall }
  if product.depth > @depth { return :too_deep }
  if product.width > @width { return :too_wide }
  none
}
