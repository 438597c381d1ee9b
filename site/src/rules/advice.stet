// The cards beside the shelves. Each suggests a shelf's rows, to fit its products or to earn more.
import ./best_rows { Goal, best_shares, is_best, is_option, is_sound, most_earning_shares }
import ./checks { ProductSet }
import ./forecast { Trading }
import ./layout
import ./plan { Plan, Slot }
import ./product { Day }
import ./share { Share, give_all, missed_now, missed_with }
import ./shelf { Shelf }

// A shelf is `stuck` if it can't hold even one row of each of its required products.
pub type Advice = leave_alone | stuck | rearrange(List<Share>)

pub fn advise(plan: Plan, shelf: Shelf, day: Day) -> Advice {
  claim if result is :rearrange(shares) { is_sound(shares, plan.slots_on(shelf.id), shelf) }

  // Toddlers are never given more to break.
  spec is_low = shelf.elevation <= plan.shop.toddler_reach
  claim if is_low and result is :rearrange(shares) {
    every it in shares { it.rows <= it.slot.rows or not it.slot.product.is_breakable }
  }

  // It only gives up if one row of each required product is already too much.
  claim (result is :stuck) == (plan.slots_on(shelf.id).sum(required_width) > shelf.width.units)

  // A shelf that's too full is never left alone.
  spec fits = plan.slots_on(shelf.id).sum(it => it.width()) <= shelf.width.units
  claim if result is :leave_alone { fits }

  // On a shelf that fits, nothing goes off sale, and less profit is missed than now.
  claim if fits and result is :rearrange(shares) {
    (every it in shares { it.rows >= 1 })
      and missed_with(shares, shelf, plan.trading(day)) < missed_now(plan, shelf, day)
  }

  // No other rows would do better, and that goes for a shelf that's left alone too.
  spec goal = if fits { Goal.earn_more(is_low) } else { Goal.make_room }
  claim if result is :rearrange(shares) {
    is_best(shares, plan.slots_on(shelf.id), goal, shelf, plan.trading(day))
  }

  claim every other: List<Share> {
    if result is :leave_alone and is_option(other, plan.slots_on(shelf.id), goal, shelf) {
      missed_now(plan, shelf, day) <= missed_with(other, shelf, plan.trading(day))
    }
  }

  (slots, trading) = (plan.slots_on(shelf.id), plan.trading(day))
  if slots.sum(it => it.width()) > shelf.width.units {
    return :rearrange(
      best_shares(slots, :make_room, :stock_to_spare, shelf, trading) else return :stuck
    )
  }

  loss_now = total_loss(as_they_are(slots), shelf, trading)
  if loss_now == 0 { return :leave_alone }

  // So the search can't come back empty.
  prove slots.sum(it => it.product.width.units) <= shelf.width.units
  is_in_reach = checks.is_in_reach(plan, shelf)
  shares = most_earning_shares(slots, is_in_reach, :stock_to_spare, shelf, trading)
  if total_loss(shares, shelf, trading) < loss_now { :rearrange(shares) } else { :leave_alone }
}

fn as_they_are(slots: [Slot]) -> List<Share> { slots.map(slot => Share { slot, rows: slot.rows }) }

fn total_loss(shares: [Share], shelf: Shelf, trading: Trading) -> Int {
  claim result == missed_with(shares, shelf, trading)

  shares.sum(it => it.loss(shelf, trading))
}

// The sets that are together now, and that following this suggestion would separate.
pub fn would_separate(plan: Plan, shares: [Share]) -> List<ProductSet> {
  checks.sets_divided_by(plan, shares.filter(it => it.rows == 0).map(it => it.slot))
}

// Makes the suggested change, and returns false if it's no longer what would be suggested, as when
// another tab has changed the plan since it was shown.
pub fn follow(edit plan: Plan, shelf_id: Int, day: Day, shares: [Share]) -> Bool {
  // Every required product stays on its shelf, where a slot always has at least one row.
  claim plan.slots.size == old plan.slots.size
  claim every i, slot in old plan.slots {
    plan.slots[i].product == slot.product
      and (plan.slots[i].shelf_id == slot.shelf_id or not slot.product.is_required)
  }

  // No breakable that toddlers can reach gains a row.
  claim every i, slot in old plan.slots {
    if checks.is_hazard(old plan, slot) { plan.slots[i].rows <= slot.rows }
  }

  // The sets that its card names are just those that were together, and no longer are.
  claim if result and would_separate(old plan, shares) returns named {
    every slot in old plan.slots {
      key = checks.set_key(slot.product)
      (any set in named { set.members.has(slot) })
        == (not key.is_empty()
          and not checks.is_scattered(key, old plan)
          and checks.is_scattered(key, plan))
    }
  }

  // It's refused just when it isn't the present advice, and then nothing changes.
  claim result == any it in old plan.shelves {
    it.id == shelf_id and advise(old plan, it, day) is :rearrange(present) and present == shares
  }

  claim result or identical(plan, old plan)

  // Each product ends up as it was shown, and the shelf then fits.
  claim if result {
    every share in shares { plan.slots.has(share.outcome()) }
  }

  claim every it in plan.shelves {
    if result and it.id == shelf_id { layout.planned_width(plan.slots, shelf_id) <= it.width.units }
  }

  // The other shelves and the stockroom are left alone.
  claim every i, slot in old plan.slots { slot.shelf_id == shelf_id or plan.slots[i] == slot }
  claim plan.is_furnished_like(old plan)

  shelf = plan.shelf(shelf_id) else return false
  :rearrange(advised) = advise(plan, shelf, day) else return false
  if advised != shares { return false }
  give_all(edit plan, shelf_id, shares)
  spec leaving = shares.filter(it => it.rows == 0).map(it => it.slot)
  prove checks.are_taken_off(leaving, old plan, plan)
  prove every key: Text {
    if not checks.is_scattered(key, old plan) {
      checks.is_scattered(key, plan) == checks.is_divided(key, (old plan).slots, leaving)
    }
  } by {
    checks.only_dividing_separates(key, leaving, old plan, plan)
  }

  true
}

// The rest is for the claims, and never runs.

spec fn required_width(slot: Slot) -> Int {
  if slot.product.is_required { slot.product.width.units } else { 0 }
}
