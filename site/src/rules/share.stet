// A product's share of its shelf: what some rows would hold and miss, and giving it those rows.
import ./forecast { Trading }
import ./layout
import ./plan { Plan, Slot }
import ./product { Day, Product }
import ./shelf { Shelf, max_rows }

// The rows that a product should have. With none, it goes back to the stockroom.
pub data Share { slot: Slot, rows: Size }

pub fn Share.is_change(self) -> Bool { @rows != @slot.rows }

// What the product would hold if all these rows fitted.
pub fn Share.capacity(self, shelf: Shelf) -> Size { @rows * shelf.block(@slot.product, 1).units() }

internal fn Share.loss(self, shelf: Shelf, trading: Trading) -> Int {
  claim result == missed(@slot.product, @rows, shelf, trading)

  trading.loss(@slot.product, @capacity(shelf))
}

// How much less profit is missed than with all of the present rows. It's negative for a sacrifice.
pub fn Share.gain(self, shelf: Shelf, trading: Trading) -> Int {
  claim result
    == missed(@slot.product, @slot.rows, shelf, trading)
      - missed(@slot.product, @rows, shelf, trading)

  Share { slot: @slot, rows: @slot.rows }.loss(shelf, trading) - @loss(shelf, trading)
}

internal fn give_all(edit plan: Plan, shelf_id: Int, shares: [Share]) {
  proved require shares.map(it => it.slot) == plan.slots_on(shelf_id)
  proved require every it in shares { it.rows <= max_rows }
  claim is_given(shares, plan, old plan)
  claim layout.planned_width(plan.slots, shelf_id) == width_of(shares)

  prove present_width(shares) == plan.slots_on(shelf_id).sum(it => it.rows * it.product.width.units)
  prove every it in shares { plan.slots.has(it.slot) and it.slot.shelf_id == shelf_id }
  prove shares.all_distinct(it => it.slot.id)

  for at, share in shares {
    invariant is_given(shares[..at], plan, old plan)
    invariant layout.planned_width(plan.slots, shelf_id)
      == width_of(shares[..at]) + present_width(shares[at..])

    give(edit plan, shelf_id, share)
  }
}

fn give(edit plan: Plan, shelf_id: Int, share: Share) {
  proved require plan.slots.has(share.slot)
    and share.slot.shelf_id == shelf_id
    and share.rows <= max_rows
  claim plan.is_furnished_like(old plan) and plan.slots.size == old plan.slots.size
  claim every i, slot in old plan.slots {
    plan.slots[i] == if slot == share.slot { share.outcome() } else { slot }
  }

  claim layout.planned_width(plan.slots, shelf_id)
    == layout.planned_width(old plan.slots, shelf_id)
      + (share.rows - share.slot.rows) * share.slot.product.width.units

  if share.rows == 0 {
    plan.take_off_shelf(share.slot.id)
  } else {
    plan.set_rows(share.slot.id, share.rows)
  }
}

// The rest is for the claims, and never runs.

// The profit that a product misses with this many rows, all of which are on the shelf.
internal spec fn missed(product: Product, rows: Int, shelf: Shelf, trading: Trading) -> Int {
  max(trading.tenths_short(product, rows * shelf.block(product, 1).units()), 0)
    * product.profit.units
}

internal spec fn missed_with(shares: [Share], shelf: Shelf, trading: Trading) -> Int {
  shares.sum(it => missed(it.slot.product, it.rows, shelf, trading))
}

internal spec fn missed_now(plan: Plan, shelf: Shelf, day: Day) -> Int {
  plan.slots_on(shelf.id).sum(it => missed(it.product, it.rows, shelf, plan.trading(day)))
}

internal spec fn width_of(shares: [Share]) -> Int {
  shares.sum(share => share.rows * share.slot.product.width.units)
}

spec fn present_width(shares: [Share]) -> Int {
  shares.sum(it => it.slot.rows * it.slot.product.width.units)
}

// The slot as the suggestion's card describes it.
internal spec fn Share.outcome(self) -> Slot {
  if 1 <= @rows <= max_rows {
    Slot { ..@slot, rows: @rows }
  } else {
    Slot { ..@slot, shelf_id: none, is_kept: false }
  }
}

// Whether these shares, and nothing else, have turned `was` into `plan`.
spec fn is_given(shares: [Share], plan: Plan, was: Plan) -> Bool {
  plan.is_furnished_like(was) and plan.slots.size == was.slots.size and every i, slot in was.slots {
    (every it in shares {
      if it.slot == slot { plan.slots[i] == it.outcome() }
    }) and (plan.slots[i] == slot or any it in shares { it.slot == slot })
  }
}

// On a shelf that fits, the losses that suggestions weigh are the very ones that the page shows.
pub proof fn agrees_with_the_forecast(plan: Plan, shelf: Shelf, day: Day) {
  require plan.slots_on(shelf.id).sum(it => it.width()) <= shelf.width.units
  claim every it in layout.displays_on(plan, shelf, day) {
    it.capacity() == Share { slot: it.slot, rows: it.slot.rows }.capacity(shelf)
      and it.loss == missed(it.slot.product, it.slot.rows, shelf, plan.trading(day))
  }
}
