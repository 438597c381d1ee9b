// Suggests which rows a shelf should give up, to fit its products or to stop one from selling out.
import ./checks { ProductSet }
import ./forecast { Trading }
import ./knapsack { Choice, Cost }
import ./layout
import ./plan { Plan, Slot }
import ./product { Day, Product }
import ./shelf { Shelf, max_rows }

part proofs/advice

// The rows that a product should have. With none, it goes back to the stockroom.
pub data Share { slot: Slot, rows: Size }

pub fn Share.is_change(self) -> Bool { @rows != @slot.rows }

// A shelf is `stuck` if it can't hold even one row of each of its required products.
pub type Advice = leave_alone | stuck | rearrange(List<Share>)

// A shelf that's too full only gives rows up. One that isn't may trade them, but drops no product.
// If it's in toddlers' reach, it gains no row of a breakable. A changeover trades rows in the same
// way, however full the shelf is.
type Goal = make_room | earn_more(is_in_reach: Bool) | change_over(is_in_reach: Bool)

fn fewest_rows(slot: Slot, goal: Goal) -> Size {
  if goal == :make_room and not slot.product.is_required { 0 } else { 1 }
}

fn may_add_rows(slot: Slot, goal: Goal) -> Bool {
  match goal {
    :make_room => false
    :earn_more(is_in_reach) | :change_over(is_in_reach) =>
      not (is_in_reach and slot.product.is_breakable)
  }
}

fn most_rows(slot: Slot, goal: Goal, shelf: Shelf, trading: Trading) -> Size {
  claim slot.rows <= result <= max_rows
  claim may_add_rows(slot, goal) or result == slot.rows

  // The search loses nothing by stopping here.
  claim every rows in result..=max_rows {
    if may_add_rows(slot, goal) {
      missed(slot.product, rows, shelf, trading) == missed(slot.product, result, shelf, trading)
    }
  }

  per_row = shelf.block(slot.product, 1).units()
  if not may_add_rows(slot, goal) or per_row == 0 { return slot.rows }
  trading.needed(slot.product).ceil_div(per_row).clamp(slot.rows, max_rows)
}

// What the product would hold if all these rows fitted.
pub fn Share.capacity(self, shelf: Shelf) -> Size { @rows * shelf.block(@slot.product, 1).units() }

fn Share.loss(self, shelf: Shelf, trading: Trading) -> Int {
  claim result == missed(@slot.product, @rows, shelf, trading)

  trading.loss(@slot.product, @capacity(shelf))
}

fn total_loss(shares: [Share], shelf: Shelf, trading: Trading) -> Int {
  claim result == missed_with(shares, shelf, trading)

  shares.sum(it => it.loss(shelf, trading))
}

fn as_they_are(slots: [Slot]) -> List<Share> { slots.map(slot => Share { slot, rows: slot.rows }) }

// How much less profit is missed than with all of the present rows. It's negative for a sacrifice.
pub fn Share.gain(self, shelf: Shelf, trading: Trading) -> Int {
  claim result
    == missed(@slot.product, @slot.rows, shelf, trading)
      - missed(@slot.product, @rows, shelf, trading)

  Share { slot: @slot, rows: @slot.rows }.loss(shelf, trading) - @loss(shelf, trading)
}

// It's worst to take a product off sale, next worst to miss profit, and then to take off one of a
// set. After that, the best change moves few rows, and takes them from the products that have the
// most stock to spare. A changeover only counts the rows.
fn Share.cost(self, goal: Goal, shelf: Shelf, trading: Trading) -> Cost {
  claim result.0 == off_sale(@slot.product, @rows, shelf)
  claim result.1 == missed(@slot.product, @rows, shelf, trading)
  claim result.2 == taken_from_set(@slot.product, @rows)

  from_set = if @rows == 0 and not checks.set_key(@slot.product).is_empty() { 1 } else { 0 }
  moved = (@rows - @slot.rows).abs()
  if shelf.misfit(@slot.product) is not none { return (0, @loss(shelf, trading), from_set, moved) }

  percent_sold = min(100 * trading.needed(@slot.product) / max(@capacity(shelf), 1), 100)
  weight = if goal is :change_over(_) { 1 } else { 100 + percent_sold }
  (if @rows == 0 { 1 } else { 0 }, @loss(shelf, trading), from_set, moved * weight)
}

// The fewest rows aren't the search's to take, so it only chooses how many to add to them.
fn extra_rows(slot: Slot, goal: Goal, shelf: Shelf, trading: Trading) -> Choice {
  claim is_priced(result, slot, goal, shelf, trading)

  fewest = fewest_rows(slot, goal)
  options = most_rows(slot, goal, shelf, trading) - fewest + 1
  costs = List.filled_by(
    options,
    extra => Share { slot, rows: fewest + extra }.cost(goal, shelf, trading),
  )
  Choice { width: slot.product.width.units, costs }
}

fn best_shares(slots: [Slot], goal: Goal, shelf: Shelf, trading: Trading) -> List<Share>? {
  spec reserved = slots.sum(slot => fewest_rows(slot, goal) * slot.product.width.units)
  claim (result is none) == (reserved > shelf.width.units)
  claim if result is some(shares) { is_sound(shares, slots, shelf) }
  claim if result is some(shares) { is_best(shares, slots, goal, shelf, trading) }

  room = shelf.width.units - slots.sum(slot => fewest_rows(slot, goal) * slot.product.width.units)
  if room < 0 { return none }

  choices = slots.map(slot => extra_rows(slot, goal, shelf, trading))
  extras = knapsack.cheapest(choices, room)
  var shares = List<Share>()
  for i, slot in slots {
    invariant width_of(shares)
      == knapsack.total_width(choices, extras[..i])
        + slots[..i].sum(it => fewest_rows(it, goal) * it.product.width.units)

    shares.push(Share { slot, rows: fewest_rows(slot, goal) + extras[i] })
  }

  proof counts_match(shares, extras, choices, goal, shelf, trading)
  prove every other: List<Share> {
    if is_option(other, slots, goal, shelf) {
      harm(shares, shelf, trading) <= harm(other, shelf, trading)
    }
  } by {
    counts_match(other, counts_for(other, choices, goal), choices, goal, shelf, trading)
    prove other.map(it => it.slot) == slots
    prove knapsack.total_width(choices, counts_for(other, choices, goal)) <= room
    prove knapsack.total_cost(choices, extras)
      <= knapsack.total_cost(choices, counts_for(other, choices, goal))
  }

  shares
}

spec fn width_of(shares: [Share]) -> Int {
  shares.sum(share => share.rows * share.slot.product.width.units)
}

// Every product gets a share, a required one keeps a row, and all the rows fit on the shelf, so
// that a required row can't be lost over its end either.
spec fn is_sound(shares: [Share], slots: [Slot], shelf: Shelf) -> Bool {
  shares.size == slots.size
    and (every i, share in shares { share.slot == slots[i] and share.rows <= max_rows })
    and (every share in shares { share.rows >= 1 or not share.slot.product.is_required })
    and width_of(shares) <= shelf.width.units
}

spec fn is_allowed(slot: Slot, rows: Int, goal: Goal) -> Bool {
  match goal {
    :make_room => rows <= slot.rows and (rows >= 1 or not slot.product.is_required)
    :earn_more(true) | :change_over(true) if slot.product.is_breakable => 1 <= rows <= slot.rows
    :earn_more(_) | :change_over(_) => 1 <= rows <= max_rows
  }
}

// Whether these rows could be suggested.
spec fn is_option(shares: [Share], slots: [Slot], goal: Goal, shelf: Shelf) -> Bool {
  is_sound(shares, slots, shelf) and every it in shares { is_allowed(it.slot, it.rows, goal) }
}

// No option does less harm.
spec fn is_best(
  shares: [Share],
  slots: [Slot],
  goal: Goal,
  shelf: Shelf,
  trading: Trading,
) -> Bool {
  is_option(shares, slots, goal, shelf) and every other: List<Share> {
    if is_option(other, slots, goal, shelf) {
      harm(shares, shelf, trading) <= harm(other, shelf, trading)
    }
  }
}

// The products taken off sale, the profit missed, and the products of sets that are taken off. Each
// only counts if those before it tie.
spec fn harm(shares: [Share], shelf: Shelf, trading: Trading) -> (Int, Int, Int) {
  (
    shares.sum(it => off_sale(it.slot.product, it.rows, shelf)),
    missed_with(shares, shelf, trading),
    shares.sum(it => taken_from_set(it.slot.product, it.rows)),
  )
}

spec fn taken_from_set(product: Product, rows: Int) -> Int {
  if rows == 0 and not checks.set_key(product).is_empty() { 1 } else { 0 }
}

// A product that's too large for its shelf wasn't on sale to begin with.
spec fn off_sale(product: Product, rows: Int, shelf: Shelf) -> Int {
  if rows == 0 and shelf.misfit(product) is none { 1 } else { 0 }
}

// The profit that a product misses with this many rows, all of which are on the shelf.
spec fn missed(product: Product, rows: Int, shelf: Shelf, trading: Trading) -> Int {
  max(trading.tenths_short(product, rows * shelf.block(product, 1).units()), 0)
    * product.profit.units
}

spec fn missed_with(shares: [Share], shelf: Shelf, trading: Trading) -> Int {
  shares.sum(it => missed(it.slot.product, it.rows, shelf, trading))
}

spec fn missed_now(plan: Plan, shelf: Shelf, day: Day) -> Int {
  plan.slots_on(shelf.id).sum(it => missed(it.product, it.rows, shelf, plan.trading(day)))
}

// On a shelf that fits, the losses that suggestions weigh are the very ones that the page shows.
pub proof fn agrees_with_the_forecast(plan: Plan, shelf: Shelf, day: Day) {
  require plan.slots_on(shelf.id).sum(it => it.width()) <= shelf.width.units
  claim every it in layout.displays_on(plan, shelf, day) {
    it.capacity() == Share { slot: it.slot, rows: it.slot.rows }.capacity(shelf)
      and it.loss == missed(it.slot.product, it.slot.rows, shelf, plan.trading(day))
  }
}

spec fn required_width(slot: Slot) -> Int {
  if slot.product.is_required { slot.product.width.units } else { 0 }
}

pub fn advise(plan: Plan, shelf: Shelf, day: Day) -> Advice {
  claim if result is :rearrange(shares) { is_sound(shares, plan.slots_on(shelf.id), shelf) }

  // Toddlers are never given more to break.
  spec is_low = shelf.elevation <= plan.shop.toddler_reach
  claim if is_low and result is :rearrange(shares) {
    every it in shares { it.rows <= it.slot.rows or not it.slot.product.is_breakable }
  }

  // It only gives up if one row of each required product is already too much.
  claim (result is :stuck) == (plan.slots_on(shelf.id).sum(required_width) > shelf.width.units)

  // A shelf that's too full is never left alone.
  spec fits = plan.slots_on(shelf.id).sum(it => it.width()) <= shelf.width.units
  claim if result is :leave_alone { fits }

  // On a shelf that fits, nothing goes off sale, and less profit is missed than now.
  claim if fits and result is :rearrange(shares) {
    (every it in shares { it.rows >= 1 })
      and missed_with(shares, shelf, plan.trading(day)) < missed_now(plan, shelf, day)
  }

  // No other rows would do better, and that goes for a shelf that's left alone too.
  spec goal = if fits { Goal.earn_more(is_low) } else { Goal.make_room }
  claim if result is :rearrange(shares) {
    is_best(shares, plan.slots_on(shelf.id), goal, shelf, plan.trading(day))
  }

  claim every other: List<Share> {
    if result is :leave_alone and is_option(other, plan.slots_on(shelf.id), goal, shelf) {
      missed_now(plan, shelf, day) <= missed_with(other, shelf, plan.trading(day))
    }
  }

  (slots, trading) = (plan.slots_on(shelf.id), plan.trading(day))
  if slots.sum(it => it.width()) > shelf.width.units {
    return :rearrange(best_shares(slots, :make_room, shelf, trading) else return :stuck)
  }

  loss_now = total_loss(as_they_are(slots), shelf, trading)
  if loss_now == 0 { return :leave_alone }

  earn_more = Goal.earn_more(checks.is_in_reach(plan, shelf))

  // So the search can't come back empty.
  prove slots.sum(it => fewest_rows(it, earn_more) * it.product.width.units) <= shelf.width.units
  shares = best_shares(slots, earn_more, shelf, trading) else panic("the present rows fit")
  prove every other: List<Share> {
    if is_option(other, slots, earn_more, shelf) {
      missed_with(shares, shelf, trading) <= missed_with(other, shelf, trading)
    }
  } by {
    all_stay_on_sale(shares, shelf, trading)
    all_stay_on_sale(other, shelf, trading)
  }

  if total_loss(shares, shelf, trading) < loss_now { :rearrange(shares) } else { :leave_alone }
}

// Gives a shelf's products their best rows, for a changeover. Each keeps at least one.
pub fn refit(edit plan: Plan, shelf: Shelf, day: Day) {
  claim layout.planned_width(plan.slots, shelf.id) <= shelf.width.units

  // Only this shelf's rows change.
  claim plan.is_furnished_like(old plan) and plan.slots.size == old plan.slots.size
  claim every i, slot in old plan.slots {
    plan.slots[i] == Slot { ..slot, rows: plan.slots[i].rows }
      and (slot.shelf_id == shelf.id or plan.slots[i] == slot)
  }

  // No other rows that fit, and give toddlers no more to break, would miss less profit.
  spec allowed = Goal.change_over(shelf.elevation <= (old plan).shop.toddler_reach)
  claim every other: List<Share> {
    if is_option(other, (old plan).slots_on(shelf.id), allowed, shelf) {
      missed_now(plan, shelf, day) <= missed_with(other, shelf, plan.trading(day))
    }
  }

  goal = Goal.change_over(checks.is_in_reach(plan, shelf))
  shares = best_shares(plan.slots_on(shelf.id), goal, shelf, plan.trading(day))
    else panic("one row of each product fits")
  give_all(edit plan, shelf.id, shares)
  spec trading = plan.trading(day)
  proof rows_as_given(shares, (old plan).slots, plan.slots, shelf, trading)
  prove every other: List<Share> {
    if is_option(other, (old plan).slots_on(shelf.id), goal, shelf) {
      missed_with(shares, shelf, trading) <= missed_with(other, shelf, trading)
    }
  } by {
    all_stay_on_sale(shares, shelf, trading)
    all_stay_on_sale(other, shelf, trading)
  }
}

// The slot as the suggestion's card describes it.
spec fn Share.outcome(self) -> Slot {
  if 1 <= @rows <= max_rows {
    Slot { ..@slot, rows: @rows }
  } else {
    Slot { ..@slot, shelf_id: none, is_kept: false }
  }
}

// The sets that are together now, and that following this suggestion would separate.
pub fn would_separate(plan: Plan, shares: [Share]) -> List<ProductSet> {
  checks.sets_divided_by(plan, shares.filter(it => it.rows == 0).map(it => it.slot))
}

// Makes the suggested change, and returns false if it's no longer what would be suggested, as when
// another tab has changed the plan since it was shown.
pub fn follow(edit plan: Plan, shelf_id: Int, day: Day, shares: [Share]) -> Bool {
  // Every required product stays on its shelf, where a slot always has at least one row.
  claim plan.slots.size == old plan.slots.size
  claim every i, slot in old plan.slots {
    plan.slots[i].product == slot.product
      and (plan.slots[i].shelf_id == slot.shelf_id or not slot.product.is_required)
  }

  // No breakable that toddlers can reach gains a row.
  claim every i, slot in old plan.slots {
    if checks.is_hazard(old plan, slot) { plan.slots[i].rows <= slot.rows }
  }

  // The sets that its card names are just those that were together, and no longer are.
  claim if result and would_separate(old plan, shares) returns named {
    every slot in old plan.slots {
      key = checks.set_key(slot.product)
      (any set in named { set.members.has(slot) })
        == (not key.is_empty()
          and not checks.is_scattered(key, old plan)
          and checks.is_scattered(key, plan))
    }
  }

  // It's refused just when it isn't the present advice, and then nothing changes.
  claim result == any it in old plan.shelves {
    it.id == shelf_id and advise(old plan, it, day) is :rearrange(present) and present == shares
  }

  claim result or identical(plan, old plan)

  // Each product ends up as it was shown, and the shelf then fits.
  claim if result {
    every share in shares { plan.slots.has(share.outcome()) }
  }

  claim every it in plan.shelves {
    if result and it.id == shelf_id { layout.planned_width(plan.slots, shelf_id) <= it.width.units }
  }

  // The other shelves and the stockroom are left alone.
  claim every i, slot in old plan.slots { slot.shelf_id == shelf_id or plan.slots[i] == slot }
  claim plan.is_furnished_like(old plan)

  shelf = plan.shelf(shelf_id) else return false
  :rearrange(advised) = advise(plan, shelf, day) else return false
  if advised != shares { return false }
  give_all(edit plan, shelf_id, shares)
  spec leaving = shares.filter(it => it.rows == 0).map(it => it.slot)
  prove checks.are_taken_off(leaving, old plan, plan)
  prove every key: Text {
    if not checks.is_scattered(key, old plan) {
      checks.is_scattered(key, plan) == checks.is_divided(key, (old plan).slots, leaving)
    }
  } by {
    checks.only_dividing_separates(key, leaving, old plan, plan)
  }

  true
}

fn give_all(edit plan: Plan, shelf_id: Int, shares: [Share]) {
  proved require shares.map(it => it.slot) == plan.slots_on(shelf_id)
  proved require every it in shares { it.rows <= max_rows }
  claim is_given(shares, plan, old plan)
  claim layout.planned_width(plan.slots, shelf_id) == width_of(shares)

  prove present_width(shares) == plan.slots_on(shelf_id).sum(it => it.rows * it.product.width.units)
  prove every it in shares { plan.slots.has(it.slot) and it.slot.shelf_id == shelf_id }
  prove shares.all_distinct(it => it.slot.id)

  for at, share in shares {
    invariant is_given(shares[..at], plan, old plan)
    invariant layout.planned_width(plan.slots, shelf_id)
      == width_of(shares[..at]) + present_width(shares[at..])

    give(edit plan, shelf_id, share)
  }
}

spec fn present_width(shares: [Share]) -> Int {
  shares.sum(it => it.slot.rows * it.slot.product.width.units)
}

// Whether these shares, and nothing else, have turned `was` into `plan`.
spec fn is_given(shares: [Share], plan: Plan, was: Plan) -> Bool {
  plan.is_furnished_like(was) and plan.slots.size == was.slots.size and every i, slot in was.slots {
    (every it in shares {
      if it.slot == slot { plan.slots[i] == it.outcome() }
    }) and (plan.slots[i] == slot or any it in shares { it.slot == slot })
  }
}

fn give(edit plan: Plan, shelf_id: Int, share: Share) {
  proved require plan.slots.has(share.slot)
    and share.slot.shelf_id == shelf_id
    and share.rows <= max_rows
  claim plan.is_furnished_like(old plan) and plan.slots.size == old plan.slots.size
  claim every i, slot in old plan.slots {
    plan.slots[i] == if slot == share.slot { share.outcome() } else { slot }
  }

  claim layout.planned_width(plan.slots, shelf_id)
    == layout.planned_width(old plan.slots, shelf_id)
      + (share.rows - share.slot.rows) * share.slot.product.width.units

  if share.rows == 0 {
    plan.take_off_shelf(share.slot.id)
  } else {
    plan.set_rows(share.slot.id, share.rows)
  }
}
