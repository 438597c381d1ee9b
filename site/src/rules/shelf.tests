import ./samples { ledge, mug }

test "a part of a unit doesn't count, in any direction" {
  expect ledge.block(mug, 5) == Block { across: 5, deep: 3, high: 1 }
  larger = Product { ..mug, width: 10.1, depth: 10.1, height: 12.6, is_stackable: true }
  expect ledge.block(larger, 5) == Block { across: 4, deep: 2, high: 1 }
}

test "only a stackable product is stacked" {
  expect ledge.block(mug, 2).units() == 6
  expect ledge.block(Product { ..mug, is_stackable: true }, 2).units() == 12
}

test "a row that hangs over the end holds nothing" {
  expect ledge.block(mug, 2, start: 300).units() == 6
  expect ledge.block(mug, 2, start: 301).units() == 3
  expect ledge.block(mug, 2, start: 900).units() == 0
}

test "a product may be exactly as large as the shelf" {
  expect ledge.misfit(Product { ..mug, width: 50, depth: 30, height: 25 }) is none
  expect ledge.misfit(Product { ..mug, height: 25.1 }) == :too_tall
  expect ledge.misfit(Product { ..mug, depth: 30.1 }) == :too_deep
  expect ledge.misfit(Product { ..mug, width: 50.1 }) == :too_wide
}

type Millimeters = Int where 40 <= it <= 320

test "the total is what staff get by putting out one unit at a time" (
  size: [Millimeters; 3],
  is_stackable: Bool,
  rows: Rows,
  start: u8,
) {
  [width, depth, height] = size
  product = Product {
    ..mug,
    width: Tenths.units(width),
    depth: Tenths.units(depth),
    height: Tenths.units(height),
    is_stackable,
  }

  var put_out = 0
  for row in 1..=rows {
    if start + row * width > 500 { break }
    for _ in depth..=300 by depth {
      for top in height..=250 by height {
        if is_stackable or top == height { put_out += 1 }
      }
    }
  }

  expect ledge.block(product, rows, start: start).units() == put_out
}
