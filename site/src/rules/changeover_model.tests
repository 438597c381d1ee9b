// Compares a changeover with a plain model of the rules in README.md, on small shops. The model
// uses none of the rules' code, and tries every number of rows.
import random { Rng }
import ./changeover
import ./forecast { Restocking }
import ./plan { Plan, Shop }
import ./product { Money, Product, Sales, Tenths }
import ./shelf { Shelf }

// Lengths are in centimeters. Every shelf is in one fixture, and they're listed from the top down.
data Ledge { width: Int, depth: Int, headroom: Int, is_low: Bool }

// `family` is its set, or 0 if it has none.
data Ware {
  home: Int?,
  rows: Int,
  width: Int,
  depth: Int,
  height: Int,
  sells: Int,
  pounds: Int,
  family: Int,
  is_stackable: Bool,
  is_breakable: Bool,
  is_required: Bool,
  is_kept: Bool,
  is_ticked: Bool,
}

data Model { ledges: List<Ledge>, wares: List<Ware>, restocking: Restocking, move_pounds: Int }

// Each shelf's wares, from left to right.
type Lines = List<List<Int>>

// For each unit, the shelf that it all goes to, or none if it stays as it is.
type Choices = List<Int?>

fn numbers(count: Int) -> List<Int> { List.filled_by(count, n => n) }

fn pick(edit rng: Rng, options: [Int]) -> Int { options[rng.below(options.size)] }

fn any_model(seed: u32) -> Model {
  var rng = random.new(seed)
  (shelf_count, high_count) = (rng.between(1, 4), rng.between(0, 4))
  ledges = numbers(shelf_count).map(at => Ledge {
    width: pick(edit rng, [10, 20, 25, 30, 40, 53]),
    depth: pick(edit rng, [20, 30]),
    headroom: pick(edit rng, [15, 30]),
    is_low: at >= high_count,
  })

  ticked_families = List.filled_by(3, _ => rng.chance(0.7))
  wares = numbers(rng.between(1, 8)).map(_ => {
    home = if rng.chance(0.3) { none } else { some(rng.below(shelf_count)) }
    family = pick(edit rng, [0, 0, 0, 1, 1, 2])
    Ware {
      home,
      rows: pick(edit rng, [1, 1, 2, 4]),
      width: pick(edit rng, [7, 10, 10, 15, 20]),
      depth: pick(edit rng, [6, 10, 10, 25]),
      height: pick(edit rng, [7, 10, 10, 20]),
      sells: pick(edit rng, [0, 3, 6, 6, 11, 30]),
      pounds: pick(edit rng, [0, 1, 4, 4, 9]),
      family,
      is_stackable: rng.chance(0.2),
      is_breakable: rng.chance(0.25),
      is_required: rng.chance(0.25),
      is_kept: home is not none and rng.chance(0.15),
      is_ticked: if family == 0 { rng.chance(0.7) } else { ticked_families[family] },
    }
  })

  restocking = [Restocking.twice_a_day, :daily, :three_days][rng.below(3)]
  Model { ledges, wares, restocking, move_pounds: pick(edit rng, [0, 5, 12, 1000]) }
}

fn whole(number: Int) -> Tenths { Tenths.units(10 * number) }

// The shelves' ids count from 1, and the wares' follow.
fn Model.plan(self) -> Plan {
  var plan = Plan(Shop { restocking: @restocking })
  for at, it in @ledges {
    plan.add_shelf(Shelf {
      name: "Shelf {at}",
      width: whole(it.width),
      depth: whole(it.depth),
      headroom: whole(it.headroom),
      elevation: whole((if it.is_low { 110 } else { 200 }) - at),
    })
  }

  for number, it in @wares {
    id = plan.add_product(Product {
      name: "Ware {number}",
      width: whole(it.width),
      depth: whole(it.depth),
      height: whole(it.height),
      profit: Money.units(100 * it.pounds),
      sales: Sales { weekday: 1, weekend: 1, holiday: whole(it.sells), opening: 1 },
      set_name: if it.family == 0 { "" } else { "Set {it.family}" },
      is_stackable: it.is_stackable,
      is_breakable: it.is_breakable,
      is_required: it.is_required,
    })

    plan.move(id, it.home.map(at => at + 1))
    plan.set_rows(id, it.rows)
    plan.set_kept(id, it.is_kept)
  }

  plan
}

fn Model.id(self, number: Int) -> Int { @ledges.size + 1 + number }

fn Model.at_home(self, home: Int?) -> List<Int> {
  numbers(@wares.size).filter(it => @wares[it].home == home)
}

fn Model.present(self) -> Lines { numbers(@ledges.size).map(at => @at_home(at)) }

fn Model.ticked(self) -> List<Int> { @at_home(none).filter(it => @wares[it].is_ticked) }

// The products and sets that are each placed as one.
fn Model.units(self) -> List<List<Int>> {
  in_play = @present().flat_map(line => line) + @ticked()
  var units = List<List<Int>>()
  for number in in_play {
    family = @wares[number].family
    unit = in_play.filter(it => it == number or (family != 0 and @wares[it].family == family))
    if unit[0] == number { units.push(unit) }
  }

  units
}

fn Model.per_row(self, number: Int, at: Int) -> Int {
  (ware, ledge) = (@wares[number], @ledges[at])
  layers = ledge.headroom / ware.height
  (ledge.depth / ware.depth) * if ware.is_stackable { layers } else { min(layers, 1) }
}

fn Model.is_hazard(self, number: Int, at: Int) -> Bool {
  @wares[number].is_breakable and @ledges[at].is_low
}

fn Model.options(self, unit: [Int]) -> Choices {
  shelves = numbers(@ledges.size).filter(at => unit.all(it => {
    @wares[it].home == at or not (@wares[it].is_kept or @per_row(it, at) == 0 or @is_hazard(it, at))
  }))

  [none] + shelves.map(at => some(at))
}

// README.md leaves open the order within a set and among arrivals. This has the program's.
fn Model.lines(self, choices: Choices) -> Lines {
  units = @units()
  numbers(@ledges.size).map(at => {
    var line = List<Int>()
    for number in @at_home(at) {
      u = units.find_where(it => it.has(number)) else panic("it's shelved")
      if choices[u] is none { line.push(number) }
      if choices[u] == at and not line.has(number) {
        line.extend(units[u].filter(it => @wares[it].home == at))
        line.extend(units[u].filter(it => @wares[it].home != at))
      }
    }

    for u, unit in units {
      if choices[u] == at and not line.has(unit[0]) { line.extend(unit) }
    }

    line
  })
}

fn is_side_by_side(group: [Int], line: [Int]) -> Bool {
  line.map(it => if group.has(it) { "*" } else { "-" }).join("").contains("*".repeat(group.size))
}

fn Model.separated(self, lines: Lines) -> List<Int> {
  [1, 2].filter(family => {
    members = numbers(@wares.size).filter(it => @wares[it].family == family)
    lines.any(line => line.any(it => members.has(it)))
      and not lines.any(line => is_side_by_side(members, line))
  })
}

fn Model.overhang(self, line: [Int], at: Int) -> Int {
  max(line.sum(it => @wares[it].width) - @ledges[at].width, 0)
}

fn shelf_of(number: Int, lines: Lines) -> Int? { lines.find_where(line => line.has(number)) }

// Points 1 to 5, if every shelf has rows that fit.
fn Model.faults(self, lines: Lines) -> List<Int> {
  all = numbers(@wares.size)
  unseen = all.filter(it => not (shelf_of(it, lines) is some(at) and @per_row(it, at) > 0))
  [
    numbers(lines.size).sum(at => @overhang(lines[at], at)),
    unseen.count(it => @wares[it].is_required),
    all.count(it => shelf_of(it, lines) is some(at) and @is_hazard(it, at)),
    unseen.count(it => not @wares[it].is_required),
    @separated(lines).size,
  ]
}

// The pounds that are missed in a restocking cycle, and the rows that are added or given up.
fn Model.row_costs(self, number: Int, at: Int, rows: Int) -> (Int, Int) {
  ware = @wares[number]
  short = ware.sells * @restocking.days - rows * @per_row(number, at) * @restocking.rounds
  (max(short, 0) * ware.pounds, (rows - if ware.home is none { 0 } else { ware.rows }).abs())
}

fn Model.best_row_costs(self, line: [Int], at: Int, room: Int) -> (Int, Int)? {
  [number, ..] = line else return (0, 0)
  ware = @wares[number]
  var found = List<(Int, Int)>()
  for rows in 1..=room / ware.width {
    if @is_hazard(number, at) and rows > ware.rows { break }
    rest = @best_row_costs(line[1..], at, room - rows * ware.width) else break
    own = @row_costs(number, at, rows)
    found.push((own.0 + rest.0, own.1 + rest.1))
  }

  found.min()
}

// All seven points, with the best rows on each shelf. A plan that has overhang only gets five.
fn Model.score(self, lines: Lines) -> List<Int> {
  var pounds = 0, moves = 0, rows = 0
  for at, line in lines {
    best = @best_row_costs(line, at, @ledges[at].width) else return @faults(lines)
    pounds += best.0
    rows += best.1
    moves += line.count(it => @wares[it].home is some(home) and home != at)
  }

  for number, it in @wares {
    if shelf_of(number, lines) is none { pounds += it.sells * it.pounds * @restocking.days }
  }

  @faults(lines) + [pounds + moves * @move_pounds * @restocking.days, moves, rows]
}

// Every allowed way to place one unit differently, or the same.
fn Model.neighbors(self, choices: Choices) -> List<Choices> {
  var found: List<Choices> = [choices]
  for u, unit in @units() {
    for option in @options(unit) {
      var other = choices
      other[u] = option
      found.push(other)
    }
  }

  found
}

fn Model.propose(self) -> changeover.Proposal {
  ticked = @ticked().map(it => @id(it))
  changeover.propose(@plan(), :holiday, ticked, Money.units(100 * @move_pounds))
}

test "a changeover is allowed, has the best rows, and can't be bettered nearby" (seed: u32) {
  set_time_limit(120s)
  check(any_model(seed))
}

test "a product that could clear overhang by a second move isn't moved twice" {
  check(any_model(3_881_939_199))
}

fn check(model: Model) {
  (units, present) = (model.units(), model.present())
  staying: Choices = units.map(_ => none)
  found = match model.propose() {
    :offered(it) => it
    :blocked(shelves) => {
      expect not shelves.is_empty()
        and shelves.map(it => it.id - 1)
          == numbers(present.size).filter(at => model.overhang(present[at], at) > 0)

      // It isn't blocked if two moves would make everything fit.
      for near in model.neighbors(staying) {
        for far in model.neighbors(near) { expect model.faults(model.lines(far))[0] > 0 }
      }

      return
    }
  }

  standing = numbers(present.size).map(at => found.offer.after.slots_on(at + 1))
  lines = standing.map(slots => slots.map(it => it.id - model.id(0)))
  choices: Choices = units.map(unit => lines.find_where(line => is_side_by_side(unit, line)))
  for u, unit in units { expect model.options(unit).has(choices[u]) }
  expect lines == model.lines(choices)
  expect model.separated(lines).all(it => model.separated(present).has(it))
  expect found.left_out.map(it => it.id - model.id(0))
    == model.ticked().filter(it => shelf_of(it, lines) is none)

  for at, slots in standing {
    costs = slots.map(it => model.row_costs(it.id - model.id(0), at, it.rows))
    expect slots.sum(it => it.width()) <= 10 * model.ledges[at].width
    expect model.best_row_costs(lines[at], at, model.ledges[at].width)
      == (costs.sum(it => it.0), costs.sum(it => it.1))
  }

  score = model.score(lines)
  expect score <= model.score(model.lines(staying))
  for near in model.neighbors(choices) {
    expect score <= model.score(model.lines(near))
    for far in model.neighbors(near) { expect score[..5] <= model.faults(model.lines(far))[..] }
  }
}
