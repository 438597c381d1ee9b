// Where a changeover may put each product or set, and what each of those places would cost.
import ./checks
import ./forecast { Trading }
import ./layout
import ./plan { Plan, Slot }
import ./product { Money }
import ./shelf { Shelf, max_rows }
import ./spare_room { Bid, Gain }

// What it's worth to spare staff from moving one product to another shelf.
pub type MoveCost = Money where 0 <= it <= 1000, "Enter 0 to 1,000."

// What's wrong with a plan, in the order of the README's points. Less is better.
pub data Score {
  overhang: Int = 0,
  required_unseen: Int = 0,
  hazards: Int = 0,
  others_unseen: Int = 0,
  separated_sets: Int = 0,
  // In the units of `Trading.loss`.
  money: Int = 0,
  moves: Int = 0,
  rows_changed: Int = 0,
}

pub Score is Ordered

pub fn Score.plus(self, other: Score, times: Int = 1) -> Score {
  Score {
    overhang: @overhang + times * other.overhang,
    required_unseen: @required_unseen + times * other.required_unseen,
    hazards: @hazards + times * other.hazards,
    others_unseen: @others_unseen + times * other.others_unseen,
    separated_sets: @separated_sets + times * other.separated_sets,
    money: @money + times * other.money,
    moves: @moves + times * other.moves,
    rows_changed: @rows_changed + times * other.rows_changed,
  }
}

// Points 1 to 5, which don't depend on anything's rows.
pub fn Score.faults(self) -> Score { Score { ..self, money: 0, moves: 0, rows_changed: 0 } }

// What one product asks of its shelf: the width of its first row, and its bids for more. Shelves go
// by their positions in walking order.
pub data Load { shelf: Size, width: Int, bids: List<Bid> }

// One way to place a piece. Its score is for one row of each product.
pub data Placing {
  // Where it all stands, which is none if any of it is in the stockroom or it's on several shelves.
  shelf: Size?,
  is_as_it_stands: Bool,
  loads: List<Load>,
  // The shelves that have any of it, each of them once.
  shelves: List<Size>,
  score: Score,
}

// What a changeover places as one: a product, or the shelved and ticked products of a set. Its
// first placing moves nothing to another shelf.
pub data Piece { members: List<Slot>, placings: List<Placing> }

// The stockroom's products that are ticked, or are of one set with one that is.
pub fn ticked_slots(plan: Plan, ticked: [Int]) -> List<Slot> {
  (waiting, ids) = (plan.slots_on(none), Set.of(ticked))
  var keys = Set.of(waiting.filter(it => ids.has(it.id)).map(it => checks.set_key(it.product)))
  _ = keys.swap_remove("")
  waiting.filter(it => ids.has(it.id) or keys.has(checks.set_key(it.product)))
}

data Site { shelf: Shelf, is_in_reach: Bool }

// All that a placing's score goes by, besides its products.
data Terms { sites: List<Site>, trading: Trading, move_cost: MoveCost }

// Those that have a shelved product come first, in walking order.
pub fn pieces(plan: Plan, trading: Trading, ticked: [Int], move_cost: MoveCost) -> List<Piece> {
  shelves = layout.walking_order(plan)
  sites = shelves.map(shelf => Site { shelf, is_in_reach: checks.is_in_reach(plan, shelf) })
  terms = Terms { sites, trading, move_cost }

  var set_sizes = Map<Text, Int>()
  for slot in plan.slots {
    set_sizes.get_or_insert(checks.set_key(slot.product), 0) += 1
  }

  var groups = Map<(Text, Int?), List<Slot>>()
  for slot in shelves.flat_map(it => plan.slots_on(it.id)) + ticked_slots(plan, ticked) {
    key = checks.set_key(slot.product)
    lone_id = if key.is_empty() { some(slot.id) } else { none }
    groups.get_or_insert((key, lone_id), []).push(slot)
  }

  groups.map((name, members) => {
    is_whole = name.0.is_empty() or set_sizes.get(name.0) == members.size
    Piece { members, placings: terms.placings(members, is_whole) }
  })
}

fn Site.accepts(self, slot: Slot) -> Bool {
  if slot.shelf_id == @shelf.id { return true }
  if slot.is_kept and slot.shelf_id is not none { return false }
  @shelf.misfit(slot.product) is none and not (@is_in_reach and slot.product.is_breakable)
}

// A set is whole unless some of it is left unticked, which separates it wherever the rest goes.
fn Terms.placings(self, members: [Slot], is_whole: Bool) -> List<Placing> {
  homes = members.map(slot => Size.of(try @sites.find_where(it => it.shelf.id == slot.shelf_id)))
  var found: List<Placing> = [@placing(members, homes, is_whole)]

  // A whole set that's on one shelf loses nothing by closing ranks there.
  found[0].is_as_it_stands = not (is_whole and members.size > 1 and found[0].shelf is not none)
  for at, site in @sites {
    if at == found[0].shelf or not members.all(slot => site.accepts(slot)) { continue }
    found.push(@placing(members, members.map(_ => some(at)), is_whole))
  }

  found
}

// `places` has each member's shelf, or none for the stockroom.
fn Terms.placing(self, members: [Slot], places: [Size?], is_whole: Bool) -> Placing {
  is_in_one_place = places.all(it => it == places[0])
  var score = Score { separated_sets: Int(not (is_whole and is_in_one_place)) }
  var loads = List<Load>()
  for i, slot in members {
    if places[i] is some(at) {
      score = score.plus(@score_on(@sites[at], slot))
      loads.push(Load { shelf: at, width: slot.product.width.units, bids: @bids(@sites[at], slot) })
    } else {
      score = score.plus(Score { ..unseen(slot), money: @trading.loss(slot.product, 0) })
    }
  }

  Placing {
    shelf: if is_in_one_place { places[0] } else { none },
    is_as_it_stands: false,
    loads,
    shelves: Set.of(loads.map(it => it.shelf)).keys(),
    score,
  }
}

fn unseen(slot: Slot) -> Score {
  if slot.product.is_required { Score { required_unseen: 1 } } else { Score { others_unseen: 1 } }
}

// One that's in the stockroom has none, whatever its slot says that it will get.
fn present_rows(slot: Slot) -> Int {
  if slot.shelf_id is none { 0 } else { slot.rows }
}

fn Terms.score_on(self, site: Site, slot: Slot) -> Score {
  per_row = site.shelf.block(slot.product, 1).units()
  moves = Int(slot.shelf_id is not none and slot.shelf_id != site.shelf.id)
  seen = if per_row == 0 { unseen(slot) } else { Score {} }
  Score {
    ..seen,
    hazards: Int(site.is_in_reach and slot.product.is_breakable),
    money: @trading.loss(slot.product, per_row) + moves * @trading.as_loss(@move_cost),
    moves,
    rows_changed: (1 - present_rows(slot)).abs(),
  }
}

// No row gains more than the one before it, so the bids can be taken in any order.
fn Terms.bids(self, site: Site, slot: Slot) -> List<Bid> {
  (goods, had) = (slot.product, present_rows(slot))
  per_row = site.shelf.block(goods, 1).units()
  most = if site.is_in_reach and goods.is_breakable { had } else { max_rows }
  var bids = List<Bid>()
  for rows in 1..min(most, site.shelf.width.units / goods.width.units) {
    gain = Gain {
      profit: @trading.loss(goods, rows * per_row) - @trading.loss(goods, (rows + 1) * per_row),
      rows: if rows < had { 1 } else { -1 },
    }

    if gain < Gain {} { break }
    if bids.last()?.gain == gain {
      bids[bids.size - 1].count += 1
    } else {
      bids.push(Bid { width: goods.width.units, gain, count: 1 })
    }
  }

  bids
}
