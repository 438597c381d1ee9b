import ./product { Sales }
import ./samples { mug, weekend }

test "each kind of day has its own forecast" {
  expect Trading { ..weekend, day: :weekday }.outlook(mug, 3) == :lasts
  expect weekend.outlook(mug, 3) == :sells_out(240)
  expect Trading { ..weekend, day: :holiday }.outlook(mug, 3) == :sells_out(180)
  expect Trading { ..weekend, day: :opening }.outlook(mug, 3) == :sells_out(120)
}

test "stock that goes just as staff arrive is tight, and not sold out" {
  expect weekend.outlook(mug, 5) == :sells_out(400)
  expect weekend.outlook(mug, 6) == :tight
  expect weekend.outlook(mug, 7) == :tight
  expect weekend.outlook(mug, 8) == :lasts
}

test "restocking more often needs less stock" {
  needs = Restocking.all.map(restocking => Trading { ..weekend, restocking }.needed(mug))
  expect needs == [2, 2, 3, 6, 12, 18, 42]
}

test "a loss is the profit on the missed sales, averaged over the days between restocks" {
  expect weekend.per_day(weekend.loss(mug, 3)) == 12.00
  weekly = Trading { ..weekend, restocking: :weekly }
  expect weekly.per_day(weekly.loss(mug, 3)) == 22.29  // 39 mugs at 4.00, over 7 days.
}

test "a product that never sells never sells out, even with no room" {
  unloved = Product { ..mug, sales: Sales { ..mug.sales, weekend: 0 } }
  expect weekend.outlook(unloved, 0) == :lasts
  expect weekend.outlook(mug, 0) == :sells_out(0)
}

test "the clock stops overnight" {
  expect weekend.hours.after(0) == ShopTime { day: 1, clock: o_clock(9) }
  expect weekend.hours.after(480) == ShopTime { day: 1, clock: o_clock(17) }
  expect weekend.hours.after(540) == ShopTime { day: 2, clock: o_clock(10) }
}

fn at(hour: time.Hour, minute: time.MinuteOrSecond) -> TimeOfDay {
  TimeOfDay { ..o_clock(hour), minute }
}

test "the minutes of the opening and closing times count" {
  late = Trading { ..weekend, hours: Hours { opens: at(9, 30), closes: at(17, 0) } }
  expect late.hours.minutes() == 450
  expect late.outlook(mug, 3) == :sells_out(225)
  expect late.hours.after(225) == ShopTime { day: 1, clock: at(13, 15) }
  expect late.hours.after(451) == ShopTime { day: 2, clock: at(9, 31) }
  expect Hours { opens: at(0, 0), closes: at(23, 59) }.minutes() == 1439
  expect Hours { opens: at(9, 10), closes: at(9, 11) }.minutes() == 1
}

test "each choice of restocking leaves the gap that its label promises" {
  gaps = Restocking.all.map(restocking => {
    (restocking.label, Trading { ..weekend, restocking }.minutes_between_restocks())
  })

  expect gaps == [
    ("4 times a day", 120), ("3 times a day", 160), ("twice a day", 240), ("once a day", 480),
    ("every 2 days", 960), ("every 3 days", 1440), ("every 7 days", 3360),
  ]
}
