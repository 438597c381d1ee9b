// Sets a shelf's rows once a changeover has decided which products stand on it.
import ./best_rows { Goal, is_option, most_earning_shares }
import ./checks
import ./forecast { Trading }
import ./layout
import ./plan { Plan, Slot }
import ./product { Day }
import ./share { Share, give_all, missed, missed_now, missed_with }
import ./shelf { Shelf }

// Gives a shelf's products their best rows, for a changeover. Each keeps at least one.
pub fn refit(edit plan: Plan, shelf: Shelf, day: Day) {
  claim layout.planned_width(plan.slots, shelf.id) <= shelf.width.units

  // Only this shelf's rows change.
  claim plan.is_furnished_like(old plan) and plan.slots.size == old plan.slots.size
  claim every i, slot in old plan.slots {
    plan.slots[i] == Slot { ..slot, rows: plan.slots[i].rows }
      and (slot.shelf_id == shelf.id or plan.slots[i] == slot)
  }

  // No other rows that fit, and give toddlers no more to break, would miss less profit.
  spec allowed = Goal.earn_more(shelf.elevation <= (old plan).shop.toddler_reach)
  claim every other: List<Share> {
    if is_option(other, (old plan).slots_on(shelf.id), allowed, shelf) {
      missed_now(plan, shelf, day) <= missed_with(other, shelf, plan.trading(day))
    }
  }

  (slots, trading) = (plan.slots_on(shelf.id), plan.trading(day))
  shares =
    most_earning_shares(slots, checks.is_in_reach(plan, shelf), :rows_changed, shelf, trading)
  give_all(edit plan, shelf.id, shares)
  proof rows_as_given(shares, (old plan).slots, plan.slots, shelf, trading)
}

// Once a shelf's products have their shares, they miss what the shares do.
proof fn rows_as_given(shares: [Share], was: [Slot], now: [Slot], shelf: Shelf, trading: Trading) {
  require shares.map(it => it.slot) == was.filter(it => it.shelf_id == shelf.id)
  require now.size == was.size and every i, slot in was {
    now[i] == Slot { ..slot, rows: now[i].rows }
      and every it in shares { it.slot != slot or now[i].rows == it.rows }
  }

  claim now
      .filter(it => it.shelf_id == shelf.id)
      .sum(it => missed(it.product, it.rows, shelf, trading))
    == missed_with(shares, shelf, trading)

  if was.size > 0 {
    last = was.size - 1
    rest = if was[last].shelf_id == shelf.id { shares[..shares.size - 1] } else { shares[..] }
    rows_as_given(rest, was[..last], now[..last], shelf, trading)
  }
}
