// Predicts whether a shelf's stock lasts until staff fill it again. Shelves are full when the shop
// opens, and a day's sales are spread evenly over its hours.
import time { TimeOfDay }
import ./product { Day, Money, Product }

pub type Few = Int where 1 <= it <= 7

// Staff make `rounds` evenly spaced rounds in every cycle of `days` days.
pub table Restocking | label: Str      | rounds: Few | days: Few {
  four_a_day         | "4 times a day" | 4           | 1
  three_a_day        | "3 times a day" | 3           | 1
  twice_a_day        | "twice a day"   | 2           | 1
  daily              | "once a day"    | 1           | 1
  two_days           | "every 2 days"  | 1           | 2
  three_days         | "every 3 days"  | 1           | 3
  weekly             | "every 7 days"  | 1           | 7
}

pub fn o_clock(hour: time.Hour) -> TimeOfDay { TimeOfDay { hour, minute: 0, second: 0, ms: 0 } }

fn minute_of_day(at: TimeOfDay) -> Int { Int(at.hour) * 60 + Int(at.minute) }

pub data Hours { opens: TimeOfDay, closes: TimeOfDay }
  where minute_of_day(opens) < minute_of_day(closes), "The shop has to open before it closes."

// This goes by Stet's clock and not by `minute_of_day`, so that one slip can't change both.
spec fn since_midnight(at: TimeOfDay) -> Int { at.ms_since_midnight() / 60_000 }

pub fn Hours.minutes(self) -> Int {
  claim result > 0 and since_midnight(@opens) + result == since_midnight(@closes)

  minute_of_day(@closes) - minute_of_day(@opens)
}

// The first day is 1.
pub data ShopTime { day: Int, clock: TimeOfDay }

// When the shop will have been open for this long. A whole day ends at that day's closing time.
pub fn Hours.after(self, open_minutes: Int) -> ShopTime {
  spec today = since_midnight(result.clock) - since_midnight(@opens)
  claim if open_minutes >= 0 { (result.day - 1) * @minutes() + today == open_minutes }

  // Nobody is told of a time at which the shop is shut.
  claim if open_minutes > 0 { 0 < today <= @minutes() }
  claim if open_minutes == 0 { result.day == 1 }

  whole_days = max(open_minutes - 1, 0) / @minutes()
  ShopTime {
    day: whole_days + 1,
    clock: @opens.plus(1m * (open_minutes - whole_days * @minutes())),
  }
}

// All that a forecast takes for granted.
pub data Trading { day: Day, restocking: Restocking, hours: Hours }

pub fn Trading.minutes_between_restocks(self) -> Int {
  spec cycle = @hours.minutes() * @restocking.days
  claim result * @restocking.rounds <= cycle < (result + 1) * @restocking.rounds

  @hours.minutes() * @restocking.days / @restocking.rounds
}

// The units that customers ask for between two restocks, rounded up.
pub fn Trading.needed(self, product: Product) -> Int {
  // It's the least stock that lasts.
  claim @tenths_short(product, result) <= 0 < @tenths_short(product, result - 1)

  (product.sales.on(@day).units * @restocking.days).ceil_div(10 * @restocking.rounds)
}

// What staff should bring on a round. No more can have sold than the shelf held.
pub fn Trading.to_bring(self, product: Product, capacity: Size) -> Int {
  // It all fits, and it either fills the shelf or replaces just what has sold.
  claim 0 <= result <= capacity and result <= @needed(product)
  claim result == capacity or result == @needed(product)

  min(@needed(product), capacity)
}

// The stock that's left this long after a restock.
pub fn Trading.left_after(self, open_minutes: Int, product: Product, capacity: Size) -> Size {
  // A unit goes once the chosen day's sales have added up to the whole of it.
  spec asked_for = tenths_sold_on(@day, product) * open_minutes
  spec one_unit = 10 * @hours.minutes()
  claim if open_minutes >= 0 {
    (capacity - result) * one_unit <= asked_for
      and (result == 0 or asked_for < (capacity - result + 1) * one_unit)
  }

  max(capacity - product.sales.on(@day).units * open_minutes / (10 * @hours.minutes()), 0)
}

// The sales that an empty shelf turns away in one restocking cycle, in tenths of a unit.
fn Trading.missed_tenths(self, product: Product, capacity: Size) -> Int {
  max(product.sales.on(@day).units * @restocking.days - capacity * 10 * @restocking.rounds, 0)
}

// The profit on the sales that are missed in one cycle, in tenths of a cent. It's exact, so losses
// can be added up and compared before `per_day` rounds them.
pub fn Trading.loss(self, product: Product, capacity: Size) -> Int {
  claim result == max(@tenths_short(product, capacity), 0) * product.profit.units

  @missed_tenths(product, capacity) * product.profit.units
}

pub fn Trading.per_day(self, loss: Int) -> Money {
  // It's a day's share of the loss, to the nearest cent.
  spec error = result.units * 10 * @restocking.days - loss
  claim if loss >= 0 { -5 * @restocking.days < error <= 5 * @restocking.days }

  Money.units(loss).div(10 * @restocking.days, :half_up)
}

// The loss that comes to this much a day.
pub fn Trading.as_loss(self, a_day: Money) -> Int {
  claim if a_day >= 0 { @per_day(result) == a_day }

  a_day.units * 10 * @restocking.days
}

// Stock is `tight` if it lasts, but more than four fifths of it sells.
pub type Outlook = lasts | tight | sells_out(open_minutes: Int)

// This is written apart from `Sales.on`, so that one slip can't change both.
pub spec fn tenths_sold_on(day: Day, product: Product) -> Int {
  if day == :weekday { return product.sales.weekday.units }
  if day == :weekend { return product.sales.weekend.units }
  if day == :holiday { return product.sales.holiday.units }
  product.sales.opening.units
}

// By how much a cycle's sales outrun its restocks. It's negative if there's stock to spare.
pub spec fn Trading.tenths_short(self, product: Product, capacity: Int) -> Int {
  tenths_sold_on(@day, product) * @restocking.days - 10 * capacity * @restocking.rounds
}

pub fn Trading.outlook(self, product: Product, capacity: Size) -> Outlook {
  spec rate = tenths_sold_on(@day, product)

  // There's a warning just when the chosen day's sales outrun what the restocks can supply.
  claim (result is :sells_out(_)) == (rate * @restocking.days > 10 * capacity * @restocking.rounds)

  // It gives the minute in which that day's sales use up the stock.
  claim if result is :sells_out(minutes) {
    rate * minutes <= 10 * capacity * @hours.minutes() < rate * (minutes + 1)
  }

  // It's only said to last, with no caution, if a fifth of it is left.
  claim (result == :lasts)
    == (5 * rate * @restocking.days <= 4 * 10 * capacity * @restocking.rounds)

  tenths_a_day = product.sales.on(@day).units
  if @missed_tenths(product, capacity) > 0 {
    return :sells_out(10 * capacity * @hours.minutes() / tenths_a_day)
  }

  if tenths_a_day * @restocking.days > 8 * capacity * @restocking.rounds { :tight } else { :lasts }
}

// The page's figures can't contradict its warnings.
pub proof fn figures_agree(trading: Trading, product: Product, capacity: Size) {
  spec is_warned = trading.outlook(product, capacity) is :sells_out(_)
  claim is_warned == (capacity < trading.needed(product))
  claim is_warned or trading.loss(product, capacity) == 0
}
