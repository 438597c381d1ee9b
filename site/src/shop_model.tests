// Compares the page with a plain model of a shop, which uses none of the rules' code. No claim says
// what a view draws, so this is what notices if one drops a warning or uses the wrong day.
import test_tabs { BrowserTab, css, role }
import time { TimeOfDay }
import ./page_helpers { open_with }
import ./rules/forecast { Hours, Restocking }
import ./rules/plan { Plan, Shop }
import ./rules/product { Day, Money, Product, Sales, Tenths }
import ./rules/shelf { Shelf }

with test_tabs

// Both shelves are 50 cm wide, 30 deep and 25 high, and toddlers can reach the lower one.
type Spot = upper | lower | stockroom
type Family = alone | tea | chess
type Centimeters = Int where 6 <= it <= 26
type UpTo40 = Int where 0 <= it <= 40
type FewRows = Int where 1 <= it <= 5

data Ware {
  spot: Spot,
  rows: FewRows,
  width: Centimeters,
  depth: Centimeters,
  height: Centimeters,
  sales: [UpTo40; 4],
  pence: UpTo40,
  family: Family,
  is_stackable: Bool,
  is_breakable: Bool,
  is_required: Bool,
}

// The shop opens a little after 9:00, and closes at 17:10.
data Model { wares: [Ware; 7], day: Day, restocking: Restocking, minutes_late: UpTo40 }

fn Model.opens(self) -> Int { 9 * 60 + @minutes_late }

const closes = 17 * 60 + 10

fn whole(number: Int) -> Tenths { Tenths.units(10 * number) }

fn Ware.product(self, number: Int) -> Product {
  Product {
    name: "Ware {number}",
    width: whole(@width),
    depth: whole(@depth),
    height: whole(@height),
    profit: Money.units(@pence),
    sales: Sales {
      weekday: whole(@sales[0]),
      weekend: whole(@sales[1]),
      holiday: whole(@sales[2]),
      opening: whole(@sales[3]),
    },
    set_name: if @family == :alone { "" } else { @family.name },
    is_stackable: @is_stackable,
    is_breakable: @is_breakable,
    is_required: @is_required,
  }
}

fn Model.open(self) -> BrowserTab {
  hours = Hours {
    opens: TimeOfDay.from_ms_since_midnight(@opens() * 60_000),
    closes: TimeOfDay.from_ms_since_midnight(closes * 60_000),
  }

  var shop = Plan(Shop { hours, restocking: @restocking })
  upper = Shelf { name: "upper", width: 50, depth: 30, headroom: 25, elevation: 140 }
  lower = Shelf { ..upper, name: "lower", elevation: 60 }
  places: [Int?; 3] = [shop.add_shelf(upper), shop.add_shelf(lower), none]
  for number, ware in @wares {
    id = shop.add_product(ware.product(number))
    shop.move(id, places[Int(ware.spot)])
    shop.set_rows(id, ware.rows)
  }

  tab = open_with(shop)
  tab.click(@day.label)
  tab
}

// The numbers of the wares that are there, from left to right.
fn Model.on(self, spot: Spot) -> List<Int> {
  [0, 1, 2, 3, 4, 5, 6].filter(number => @wares[number].spot == spot)
}

fn Model.shelved(self) -> List<Int> { @on(:upper) + @on(:lower) }

fn Model.span(self, numbers: [Int]) -> Int { numbers.sum(it => @wares[it].rows * @wares[it].width) }

fn Model.holds(self, number: Int) -> Int {
  ware = @wares[number]
  start = @span(@on(ware.spot).filter(other => other < number))
  rows = [1, 2, 3, 4, 5].count(row => row <= ware.rows and start + row * ware.width <= 50)
  layers =
    [1, 2, 3, 4].count(layer => layer * ware.height <= 25 and (layer == 1 or ware.is_stackable))
  rows * layers * (30 / ware.depth)
}

fn Model.sells(self, number: Int) -> Int { @wares[number].sales[Int(@day)] }

fn Model.turned_away(self, number: Int) -> Int {
  max(@sells(number) * @restocking.days - @holds(number) * @restocking.rounds, 0)
}

fn pounds(pence: Int) -> Text { "£{pence / 100}.{(pence % 100).zero_pad(2)}" }

fn Model.pounds_a_day(self, numbers: [Int]) -> Text {
  in_all = numbers.sum(it => @turned_away(it) * @wares[it].pence)
  pounds((2 * in_all + @restocking.days) / (2 * @restocking.days))
}

fn Model.minutes_in_stock(self, number: Int) -> Int {
  @holds(number) * (closes - @opens()) / @sells(number)
}

fn Model.warning(self, number: Int) -> Text {
  if @holds(number) == 0 { return "Empty from opening" }
  var nth_day = 1, minute = @opens() + @minutes_in_stock(number)
  while minute > closes {
    nth_day += 1
    minute -= closes - @opens()
  }

  today = "Sells out at {minute / 60}:{(minute % 60).zero_pad(2)}"
  if nth_day == 1 { today } else { "{today} on day {nth_day}" }
}

fn Model.is_separated(self, family: Family) -> Bool {
  size = @wares.count(it => it.family == family)
  run = "*".repeat(size)
  is_in_a_run = [Spot.upper, :lower].any(spot => {
    @on(spot).map(it => if @wares[it].family == family { "*" } else { "-" }).join("").contains(run)
  })

  not is_in_a_run and @on(:stockroom).count(it => @wares[it].family == family) < size
}

fn titles(tab: BrowserTab, kind: Str) -> List<Text> {
  tab.texts(css(".finding[data-kind={kind}] b"))
}

test "the page gives every warning that a plain model does, and the same figures" (model: Model) {
  set_time_limit(120s)
  tab = model.open()
  (wares, shelved) = (model.wares, model.shelved())

  expect titles(tab, "hazard") == model.on(:lower)
    .filter(it => wares[it].is_breakable)
    .map(it => "Toddlers can reach Ware {it}")
  expect titles(tab, "misfit")
    == shelved.filter(it => wares[it].height > 25).map(it => "Ware {it} doesn’t fit")
  expect titles(tab, "unplaced")
    == model.on(:stockroom).filter(it => wares[it].is_required).map(it => "Ware {it} needs a shelf")
  expect titles(tab, "separated").sorted()
    == [Family.chess, :tea].filter(it => model.is_separated(it)).map(it => "{it.name} is separated")
  expect tab.count(css(".suggestion.urgent, .stuck"))
    == [Spot.upper, :lower].count(spot => model.span(model.on(spot)) > 50)

  selling_out =
    shelved.filter(it => model.turned_away(it) > 0).sorted_by(it => model.minutes_in_stock(it))
  expect titles(tab, "sell_out") == selling_out.map(it => "Ware {it} won’t last")
  expect tab.texts(css(".finding[data-kind=sell_out] small"))
    == selling_out.map(it => "{model.warning(it)}, missing {model.pounds_a_day([it])} a day.")
  expect tab.texts(css(".totals dd")) == [
    "{shelved.sum(it => model.holds(it))}",
    "{selling_out.size} of {shelved.size}",
    model.pounds_a_day(shelved),
    pounds(model.on(:stockroom).sum(it => model.sells(it) * wares[it].pence)),
  ]

  tab.click(role(:tab, "Print"))
  expect tab.texts(css(".strip :is(.name, .fill)"))
    == shelved
      .filter(it => model.holds(it) > 0)
      .flat_map(it => ["Ware {it}", "Fill to {model.holds(it)}"])
}
