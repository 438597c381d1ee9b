// Chooses the best rows for one shelf's products, for a card or a changeover.
import ./checks
import ./forecast { Trading }
import ./knapsack { Choice, Cost }
import ./plan { Slot }
import ./product { Product }
import ./share { Share, missed, missed_with, width_of }
import ./shelf { Shelf, max_rows }

part proofs/best_rows

// A shelf that's too full only gives rows up. One that isn't may trade them, but drops no product.
// If it's in toddlers' reach, it gains no row of a breakable. A changeover trades rows in the same
// way, however full the shelf is.
internal type Goal = make_room | earn_more(is_in_reach: Bool) | change_over(is_in_reach: Bool)

internal fn fewest_rows(slot: Slot, goal: Goal) -> Size {
  if goal == :make_room and not slot.product.is_required { 0 } else { 1 }
}

fn may_add_rows(slot: Slot, goal: Goal) -> Bool {
  match goal {
    :make_room => false
    :earn_more(is_in_reach) | :change_over(is_in_reach) =>
      not (is_in_reach and slot.product.is_breakable)
  }
}

fn most_rows(slot: Slot, goal: Goal, shelf: Shelf, trading: Trading) -> Size {
  claim slot.rows <= result <= max_rows
  claim may_add_rows(slot, goal) or result == slot.rows

  // The search loses nothing by stopping here.
  claim every rows in result..=max_rows {
    if may_add_rows(slot, goal) {
      missed(slot.product, rows, shelf, trading) == missed(slot.product, result, shelf, trading)
    }
  }

  per_row = shelf.block(slot.product, 1).units()
  if not may_add_rows(slot, goal) or per_row == 0 { return slot.rows }
  trading.needed(slot.product).ceil_div(per_row).clamp(slot.rows, max_rows)
}

// It's worst to take a product off sale, next worst to miss profit, and then to take off one of a
// set. After that, the best change moves few rows, and takes them from the products that have the
// most stock to spare. A changeover only counts the rows.
fn cost_of(it: Share, goal: Goal, shelf: Shelf, trading: Trading) -> Cost {
  claim result.0 == off_sale(it.slot.product, it.rows, shelf)
  claim result.1 == missed(it.slot.product, it.rows, shelf, trading)
  claim result.2 == taken_from_set(it.slot.product, it.rows)

  from_set = if it.rows == 0 and not checks.set_key(it.slot.product).is_empty() { 1 } else { 0 }
  moved = (it.rows - it.slot.rows).abs()
  if shelf.misfit(it.slot.product) is not none {
    return (0, it.loss(shelf, trading), from_set, moved)
  }

  percent_sold = min(100 * trading.needed(it.slot.product) / max(it.capacity(shelf), 1), 100)
  weight = if goal is :change_over(_) { 1 } else { 100 + percent_sold }
  (if it.rows == 0 { 1 } else { 0 }, it.loss(shelf, trading), from_set, moved * weight)
}

// The fewest rows aren't the search's to take, so it only chooses how many to add to them.
fn extra_rows(slot: Slot, goal: Goal, shelf: Shelf, trading: Trading) -> Choice {
  claim is_priced(result, slot, goal, shelf, trading)

  fewest = fewest_rows(slot, goal)
  options = most_rows(slot, goal, shelf, trading) - fewest + 1
  costs = List.filled_by(
    options,
    extra => cost_of(Share { slot, rows: fewest + extra }, goal, shelf, trading),
  )
  Choice { width: slot.product.width.units, costs }
}

internal fn best_shares(slots: [Slot], goal: Goal, shelf: Shelf, trading: Trading) -> List<Share>? {
  spec reserved = slots.sum(slot => fewest_rows(slot, goal) * slot.product.width.units)
  claim (result is none) == (reserved > shelf.width.units)
  claim if result is some(shares) { is_sound(shares, slots, shelf) }
  claim if result is some(shares) { is_best(shares, slots, goal, shelf, trading) }

  room = shelf.width.units - slots.sum(slot => fewest_rows(slot, goal) * slot.product.width.units)
  if room < 0 { return none }

  choices = slots.map(slot => extra_rows(slot, goal, shelf, trading))
  extras = knapsack.cheapest(choices, room)
  var shares = List<Share>()
  for i, slot in slots {
    invariant width_of(shares)
      == knapsack.total_width(choices, extras[..i])
        + slots[..i].sum(it => fewest_rows(it, goal) * it.product.width.units)

    shares.push(Share { slot, rows: fewest_rows(slot, goal) + extras[i] })
  }

  proof counts_match(shares, extras, choices, goal, shelf, trading)
  prove every other: List<Share> {
    if is_option(other, slots, goal, shelf) {
      harm(shares, shelf, trading) <= harm(other, shelf, trading)
    }
  } by {
    counts_match(other, counts_for(other, choices, goal), choices, goal, shelf, trading)
    prove other.map(it => it.slot) == slots
    prove knapsack.total_width(choices, counts_for(other, choices, goal)) <= room
    prove knapsack.total_cost(choices, extras)
      <= knapsack.total_cost(choices, counts_for(other, choices, goal))
  }

  shares
}

// The rest is for the claims, and never runs.

// Every product gets a share, a required one keeps a row, and all the rows fit on the shelf, so
// that a required row can't be lost over its end either.
internal spec fn is_sound(shares: [Share], slots: [Slot], shelf: Shelf) -> Bool {
  shares.size == slots.size
    and (every i, share in shares { share.slot == slots[i] and share.rows <= max_rows })
    and (every share in shares { share.rows >= 1 or not share.slot.product.is_required })
    and width_of(shares) <= shelf.width.units
}

spec fn is_allowed(slot: Slot, rows: Int, goal: Goal) -> Bool {
  match goal {
    :make_room => rows <= slot.rows and (rows >= 1 or not slot.product.is_required)
    :earn_more(true) | :change_over(true) if slot.product.is_breakable => 1 <= rows <= slot.rows
    :earn_more(_) | :change_over(_) => 1 <= rows <= max_rows
  }
}

// Whether these rows could be suggested.
internal spec fn is_option(shares: [Share], slots: [Slot], goal: Goal, shelf: Shelf) -> Bool {
  is_sound(shares, slots, shelf) and every it in shares { is_allowed(it.slot, it.rows, goal) }
}

// No option does less harm.
internal spec fn is_best(
  shares: [Share],
  slots: [Slot],
  goal: Goal,
  shelf: Shelf,
  trading: Trading,
) -> Bool {
  is_option(shares, slots, goal, shelf) and every other: List<Share> {
    if is_option(other, slots, goal, shelf) {
      harm(shares, shelf, trading) <= harm(other, shelf, trading)
    }
  }
}

// The products taken off sale, the profit missed, and the products of sets that are taken off. Each
// only counts if those before it tie.
spec fn harm(shares: [Share], shelf: Shelf, trading: Trading) -> (Int, Int, Int) {
  (
    shares.sum(it => off_sale(it.slot.product, it.rows, shelf)),
    missed_with(shares, shelf, trading),
    shares.sum(it => taken_from_set(it.slot.product, it.rows)),
  )
}

spec fn taken_from_set(product: Product, rows: Int) -> Int {
  if rows == 0 and not checks.set_key(product).is_empty() { 1 } else { 0 }
}

// A product that's too large for its shelf wasn't on sale to begin with.
spec fn off_sale(product: Product, rows: Int, shelf: Shelf) -> Int {
  if rows == 0 and shelf.misfit(product) is none { 1 } else { 0 }
}
