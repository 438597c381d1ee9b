// Predicts whether a shelf's stock lasts until staff fill it again. Shelves are full when the shop
// opens, and a day's sales are spread evenly over its hours.
import time { TimeOfDay }
import ./product { Day, Money, Product }

pub type Few = Int where 1 <= it <= 7

// Staff make `rounds` evenly spaced rounds in every cycle of `days` days.
pub table Restocking | label: Str      | rounds: Few | days: Few {
  four_a_day         | "4 times a day" | 4           | 1
  three_a_day        | "3 times a day" | 3           | 1
  twice_a_day        | "twice a day"   | 2           | 1
  daily              | "once a day"    | 1           | 1
  two_days           | "every 2 days"  | 1           | 2
  three_days         | "every 3 days"  | 1           | 3
  weekly             | "every 7 days"  | 1           | 7
}

pub fn o_clock(hour: time.Hour) -> TimeOfDay { TimeOfDay { hour, minute: 0, second: 0, ms: 0 } }

fn minute_of_day(at: TimeOfDay) -> Int { Int(at.hour) * 60 + Int(at.minute) }

pub data Hours { opens: TimeOfDay, closes: TimeOfDay }
  where minute_of_day(opens) < minute_of_day(closes), "The shop has to open before it closes."

pub fn Hours.minutes(self) -> Int { minute_of_day(@closes) - minute_of_day(@opens) }

// The first day is 1.
pub data ShopTime { day: Int, clock: TimeOfDay }

// When the shop will have been open for this long. A whole day ends at that day's closing time.
pub fn Hours.after(self, open_minutes: Int) -> ShopTime {
  whole_days = max(open_minutes - 1, 0) / @minutes()
  ShopTime {
    day: whole_days + 1,
    clock: @opens.plus(1m * (open_minutes - whole_days * @minutes())),
  }
}

// All that a forecast takes for granted.
pub data Trading { day: Day, restocking: Restocking, hours: Hours }

pub fn Trading.minutes_between_restocks(self) -> Int {
  @hours.minutes() * @restocking.days / @restocking.rounds
}

// The units that customers ask for between two restocks, rounded up.
pub fn Trading.needed(self, product: Product) -> Int {
  (product.sales.on(@day).units * @restocking.days).ceil_div(10 * @restocking.rounds)
}

// What staff should bring on a round. No more can have sold than the shelf held.
pub fn Trading.to_bring(self, product: Product, capacity: Size) -> Int {
  min(@needed(product), capacity)
}

// The stock that's left this long after a restock.
pub fn Trading.left_after(self, open_minutes: Int, product: Product, capacity: Size) -> Size {
  max(capacity - product.sales.on(@day).units * open_minutes / (10 * @hours.minutes()), 0)
}

// The sales that an empty shelf turns away in one restocking cycle, in tenths of a unit.
fn Trading.missed_tenths(self, product: Product, capacity: Size) -> Int {
  max(product.sales.on(@day).units * @restocking.days - capacity * 10 * @restocking.rounds, 0)
}

// The profit on the sales that are missed in one cycle, in tenths of a cent. It's exact, so losses
// can be added up and compared before `per_day` rounds them.
pub fn Trading.loss(self, product: Product, capacity: Size) -> Int {
  @missed_tenths(product, capacity) * product.profit.units
}

pub fn Trading.per_day(self, loss: Int) -> Money {
  Money.units(loss).div(10 * @restocking.days, :half_up)
}

// Stock is `tight` if it lasts, but more than four fifths of it sells.
pub type Outlook = lasts | tight | sells_out(open_minutes: Int)

// This is written apart from `Sales.on`, so that one slip can't change both.
spec fn tenths_sold_on(day: Day, product: Product) -> Int {
  if day == :weekday { return product.sales.weekday.units }
  if day == :weekend { return product.sales.weekend.units }
  if day == :holiday { return product.sales.holiday.units }
  product.sales.opening.units
}

pub fn Trading.outlook(self, product: Product, capacity: Size) -> Outlook {
  spec rate = tenths_sold_on(@day, product)

  // There's a warning just when the chosen day's sales outrun what the restocks can supply.
  claim (result is :sells_out(_)) == (rate * @restocking.days > 10 * capacity * @restocking.rounds)

  // It gives the minute in which that day's sales use up the stock.
  claim if result is :sells_out(minutes) {
    rate * minutes <= 10 * capacity * @hours.minutes() < rate * (minutes + 1)
  }

  tenths_a_day = product.sales.on(@day).units
  if @missed_tenths(product, capacity) > 0 {
    return :sells_out(10 * capacity * @hours.minutes() / tenths_a_day)
  }

  if tenths_a_day * @restocking.days > 8 * capacity * @restocking.rounds { :tight } else { :lasts }
}

// The page's figures can't contradict its warnings.
pub proof fn figures_agree(trading: Trading, product: Product, capacity: Size) {
  spec is_warned = trading.outlook(product, capacity) is :sells_out(_)
  claim is_warned == (capacity < trading.needed(product))
  claim is_warned or trading.loss(product, capacity) == 0
}
