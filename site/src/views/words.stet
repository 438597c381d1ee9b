// How the page writes lengths, money and times.
import locale
import ../planner
import ../rules/forecast { Outlook }
import ../rules/layout { Display }
import ../rules/product { Money, Product, Tenths }
import ../rules/shelf { Block }

pub fn cm(millimeters: Int) -> Text { "{locale.number(Tenths.units(millimeters))} cm" }

pub fn money(amount: Money) -> Text { locale.money(amount, planner.plan.shop.currency.code) }

// The time on the clock after this long of trading, and the day too if it isn't the first.
pub fn clock(open_minutes: Int) -> Text {
  at = planner.trading.hours.after(open_minutes)
  time = "{at.clock.hour}:{at.clock.minute.zero_pad(2)}"
  if at.day == 1 { time } else { "{time} on day {at.day}" }
}

pub fn spare(millimeters: Int) -> Text {
  if millimeters < 0 { return "{cm(-millimeters)} too full" }
  if millimeters == 0 { "Full" } else { "{cm(millimeters)} free" }
}

pub fn arrangement(block: Block) -> Text {
  flat = "{block.across.with_noun("row", "rows")} × {block.deep} deep"
  if block.high == 1 { flat } else { "{flat} × {block.high} high" }
}

// Why a display holds nothing.
pub fn why_empty(display: Display) -> Text {
  display.shelf.misfit(display.slot.product)?.label else "off the end"
}

pub fn size(product: Product) -> Text {
  "{[product.width, product.height, product.depth].map(it => locale.number(it)).join(" × ")} cm"
}

pub fn loss(amount: Int) -> Text { money(planner.trading.per_day(amount)) }

pub fn outlook(expected: Outlook) -> Text {
  match expected {
    :lasts => "Lasts"
    :tight => "Only just lasts"
    :sells_out(0) => "Empty from opening"
    :sells_out(minutes) => "Sells out at {clock(minutes)}"
  }
}
