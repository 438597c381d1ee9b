// Chooses the best rows for one shelf's products, for a card or a changeover.
import ./checks
import ./forecast { Trading }
import ./knapsack { Choice, Cost }
import ./plan { Slot }
import ./product { Product }
import ./share { Share, missed, missed_with, width_of }
import ./shelf { Shelf, max_rows }

part proofs/best_rows

// To make room, a shelf only gives rows up. To earn more, it may trade them, but drops no product,
// and if it's in toddlers' reach it gains no row of a breakable.
internal type Goal = make_room | earn_more(is_in_reach: Bool)

// What decides between rows that do the same harm. A changeover only counts the rows that change.
// A card also prefers to take them from the products that have the most stock to spare.
internal type TieBreak = rows_changed | stock_to_spare

fn fewest_rows(slot: Slot, goal: Goal) -> Size {
  if goal == :make_room and not slot.product.is_required { 0 } else { 1 }
}

fn may_add_rows(slot: Slot, goal: Goal) -> Bool {
  match goal {
    :make_room => false
    :earn_more(is_in_reach) => not (is_in_reach and slot.product.is_breakable)
  }
}

fn most_rows(slot: Slot, goal: Goal, shelf: Shelf, trading: Trading) -> Size {
  claim slot.rows <= result <= max_rows
  claim may_add_rows(slot, goal) or result == slot.rows

  // The search loses nothing by stopping here.
  claim every rows in result..=max_rows {
    if may_add_rows(slot, goal) {
      missed(slot.product, rows, shelf, trading) == missed(slot.product, result, shelf, trading)
    }
  }

  per_row = shelf.block(slot.product, 1).units()
  if not may_add_rows(slot, goal) or per_row == 0 { return slot.rows }
  trading.needed(slot.product).ceil_div(per_row).clamp(slot.rows, max_rows)
}

fn cost_of(it: Share, tie_break: TieBreak, shelf: Shelf, trading: Trading) -> Cost {
  claim result.off_sale == off_sale(it.slot.product, it.rows, shelf)
  claim result.missed == missed(it.slot.product, it.rows, shelf, trading)
  claim result.from_sets == taken_from_set(it.slot.product, it.rows)

  fits = shelf.misfit(it.slot.product) is none
  weight = if fits and tie_break == :stock_to_spare { row_weight(it, shelf, trading) } else { 1 }
  Cost {
    off_sale: Int(it.rows == 0 and fits),
    missed: it.loss(shelf, trading),
    from_sets: Int(it.rows == 0 and not checks.set_key(it.slot.product).is_empty()),
    upheaval: (it.rows - it.slot.rows).abs() * weight,
  }
}

const hundred_percent = 100

// A changed row counts as a whole one, plus the part of its product's stock that would then sell.
// Without that first 100%, any number of rows could be taken for free from one that never sells.
// With it, a row from a product that sells out weighs just twice as much.
fn row_weight(it: Share, shelf: Shelf, trading: Trading) -> Int {
  percent_sold = hundred_percent * trading.needed(it.slot.product) / max(it.capacity(shelf), 1)
  hundred_percent + min(percent_sold, hundred_percent)
}

// The fewest rows aren't the search's to take, so it only chooses how many to add to them.
fn extra_rows(
  slot: Slot,
  goal: Goal,
  tie_break: TieBreak,
  shelf: Shelf,
  trading: Trading,
) -> Choice {
  claim is_priced(result, slot, goal, shelf, trading)

  fewest = fewest_rows(slot, goal)
  options = most_rows(slot, goal, shelf, trading) - fewest + 1
  costs = List.filled_by(
    options,
    extra => cost_of(Share { slot, rows: fewest + extra }, tie_break, shelf, trading),
  )
  Choice { width: slot.product.width.units, costs }
}

// It's none if the fewest rows that the goal allows don't fit.
internal fn best_shares(
  slots: [Slot],
  goal: Goal,
  tie_break: TieBreak,
  shelf: Shelf,
  trading: Trading,
) -> List<Share>? {
  spec reserved = slots.sum(slot => fewest_rows(slot, goal) * slot.product.width.units)
  claim (result is none) == (reserved > shelf.width.units)
  claim if result is some(shares) { is_sound(shares, slots, shelf) }
  claim if result is some(shares) { is_best(shares, slots, goal, shelf, trading) }

  room = shelf.width.units - slots.sum(slot => fewest_rows(slot, goal) * slot.product.width.units)
  if room < 0 { return none }

  choices = slots.map(slot => extra_rows(slot, goal, tie_break, shelf, trading))
  extras = knapsack.cheapest(choices, room)
  var shares = List<Share>()
  for i, slot in slots {
    invariant width_of(shares)
      == knapsack.total_width(choices, extras[..i])
        + slots[..i].sum(it => fewest_rows(it, goal) * it.product.width.units)

    shares.push(Share { slot, rows: fewest_rows(slot, goal) + extras[i] })
  }

  proof counts_match(shares, extras, choices, goal, shelf, trading)
  prove every other: List<Share> {
    if is_option(other, slots, goal, shelf) {
      harm(shares, shelf, trading) <= harm(other, shelf, trading)
    }
  } by {
    counts_match(other, counts_for(other, choices, goal), choices, goal, shelf, trading)
    prove other.map(it => it.slot) == slots
    prove knapsack.total_width(choices, counts_for(other, choices, goal)) <= room
    prove knapsack.total_cost(choices, extras)
      <= knapsack.total_cost(choices, counts_for(other, choices, goal))
  }

  shares
}

// Every product keeps a row, so the least harm is just the least profit missed.
internal fn most_earning_shares(
  slots: [Slot],
  is_in_reach: Bool,
  tie_break: TieBreak,
  shelf: Shelf,
  trading: Trading,
) -> List<Share> {
  spec goal = Goal.earn_more(is_in_reach)
  claim is_best(result, slots, goal, shelf, trading)
  claim every other: List<Share> {
    if is_option(other, slots, goal, shelf) {
      missed_with(result, shelf, trading) <= missed_with(other, shelf, trading)
    }
  }

  shares = best_shares(slots, :earn_more(is_in_reach), tie_break, shelf, trading)
    else panic("one row of each product fits")
  prove every other: List<Share> {
    if is_option(other, slots, goal, shelf) {
      missed_with(shares, shelf, trading) <= missed_with(other, shelf, trading)
    }
  } by {
    all_stay_on_sale(shares, shelf)
    all_stay_on_sale(other, shelf)
  }

  shares
}

// The rest is for the claims, and never runs.

// Every product gets a share, a required one keeps a row, and all the rows fit on the shelf, so
// that a required row can't be lost over its end either.
internal spec fn is_sound(shares: [Share], slots: [Slot], shelf: Shelf) -> Bool {
  shares.size == slots.size
    and (every i, share in shares { share.slot == slots[i] and share.rows <= max_rows })
    and (every share in shares { share.rows >= 1 or not share.slot.product.is_required })
    and width_of(shares) <= shelf.width.units
}

spec fn is_allowed(slot: Slot, rows: Int, goal: Goal) -> Bool {
  match goal {
    :make_room => rows <= slot.rows and (rows >= 1 or not slot.product.is_required)
    :earn_more(true) if slot.product.is_breakable => 1 <= rows <= slot.rows
    :earn_more(_) => 1 <= rows <= max_rows
  }
}

// Whether these rows could be suggested.
internal spec fn is_option(shares: [Share], slots: [Slot], goal: Goal, shelf: Shelf) -> Bool {
  is_sound(shares, slots, shelf) and every it in shares { is_allowed(it.slot, it.rows, goal) }
}

// No option does less harm.
internal spec fn is_best(
  shares: [Share],
  slots: [Slot],
  goal: Goal,
  shelf: Shelf,
  trading: Trading,
) -> Bool {
  is_option(shares, slots, goal, shelf) and every other: List<Share> {
    if is_option(other, slots, goal, shelf) {
      harm(shares, shelf, trading) <= harm(other, shelf, trading)
    }
  }
}

// The products taken off sale, the profit missed, and the products of sets that are taken off. Each
// only counts if those before it tie.
spec fn harm(shares: [Share], shelf: Shelf, trading: Trading) -> (Int, Int, Int) {
  (
    shares.sum(it => off_sale(it.slot.product, it.rows, shelf)),
    missed_with(shares, shelf, trading),
    shares.sum(it => taken_from_set(it.slot.product, it.rows)),
  )
}

spec fn taken_from_set(product: Product, rows: Int) -> Int {
  if rows == 0 and not checks.set_key(product).is_empty() { 1 } else { 0 }
}

// A product that's too large for its shelf wasn't on sale to begin with.
spec fn off_sale(product: Product, rows: Int, shelf: Shelf) -> Int {
  if rows == 0 and shelf.misfit(product) is none { 1 } else { 0 }
}
