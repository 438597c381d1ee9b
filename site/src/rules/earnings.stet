// What products earn in a day if they never run out: that day's sales times the profit.
import ./product { Day, Money, Product }

// In tenths of a cent, so earnings can be added up and compared before they're rounded.
pub fn exact(product: Product, day: Day) -> Int {
  product.sales.on(day).units * product.profit.units
}

pub fn to_nearest_cent(tenths_of_a_cent: Int) -> Money {
  Money.units(tenths_of_a_cent).div(10, :half_up)
}
