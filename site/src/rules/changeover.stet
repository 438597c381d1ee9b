// Proposes shelves and rows for the whole shop.
import ./checks
import ./layout
import ./offer { Offer }
import ./placings { MoveCost }
import ./plan { Plan, Slot }
import ./product { Day }
import ./refitting
import ./search
import ./shelf { Shelf }

pub type Changeover {
  pub readonly offer: Offer,
  // The ticked products that stay in the stockroom.
  pub readonly left_out: List<Slot>,
}
  // Every shelf fits.
  claim @offer.after.is_furnished_like(@offer.before) and every shelf in @offer.after.shelves {
    layout.planned_width(@offer.after.slots, shelf.id) <= shelf.width.units
  }
  claim harms_no_product(@offer.before, @offer.after)
  claim separates_no_set(@offer.before, @offer.after)

spec fn harms_no_product(before: Plan, after: Plan) -> Bool {
  after.slots.size == before.slots.size and every was in before.slots {
    any now in after.slots {
      now.id == was.id
        and now.product == was.product
        // One that was shelved still is, and a slot always has a row.
        and (was.shelf_id is none or now.shelf_id is not none)
        // One that's kept is on its shelf, and still has its mark.
        and (not was.is_kept
          or was.shelf_id is none
          or (now.shelf_id == was.shelf_id and now.is_kept))
        // Any row of a breakable that toddlers can reach was there before.
        and (not checks.is_hazard(after, now)
          or (now.shelf_id == was.shelf_id and now.rows <= was.rows))
    }
  }
}

spec fn separates_no_set(before: Plan, after: Plan) -> Bool {
  every slot in after.slots {
    key = checks.set_key(slot.product)
    key.is_empty() or checks.is_scattered(key, before) or not checks.is_scattered(key, after)
  }
}

// One that's `blocked` has the shelves that can't now hold one row of each of their products.
pub type Proposal = offered(Changeover) | blocked(List<Shelf>)

pub fn propose(plan: Plan, day: Day, ticked: [Int], move_cost: MoveCost) -> Proposal {
  claim if result is :offered(it) { it.offer.before == plan and it.offer.day == day }
  claim every shelf in plan.shelves {
    if result is :blocked(named) { named.has(shelf) == has_overhang(plan, shelf) }
  }

  var after = rearranged(plan, day, ticked, move_cost)
  if after.shelves.any(shelf => has_overhang(after, shelf)) {
    return :blocked(layout.walking_order(plan).filter(shelf => has_overhang(plan, shelf)))
  }

  refit_all(edit after, day)
  if not is_safe(plan, after) { panic("the search broke a rule of changeovers") }
  left_out = placings.ticked_slots(plan, ticked).filter(it => after.slot(it.id)?.shelf_id is none)
  :offered(Changeover { offer: Offer { before: plan, after, day }, left_out })
}

fn has_overhang(plan: Plan, shelf: Shelf) -> Bool {
  plan.slots_on(shelf.id).sum(it => it.product.width.units) > shelf.width.units
}

fn refit_all(edit plan: Plan, day: Day) {
  claim plan.is_furnished_like(old plan)
  claim every shelf in plan.shelves {
    layout.planned_width(plan.slots, shelf.id) <= shelf.width.units
  }

  for shelf in copy plan.shelves { refitting.refit(edit plan, shelf, day) }
}

// The search isn't proved, so its answer is checked before anyone sees it.
fn is_safe(before: Plan, after: Plan) -> Bool {
  claim if result {
    after.is_furnished_like(before) and harms_no_product(before, after)
  }

  claim if result { separates_no_set(before, after) }

  if (after.shop, after.shelves, after.slots.size)
      != (before.shop, before.shelves, before.slots.size) {
    return false
  }

  for was in before.slots {
    now = after.slot(was.id) else return false
    if now.product != was.product { return false }
    has_stayed = now.shelf_id == was.shelf_id
    if was.shelf_id is not none and now.shelf_id is none { return false }
    if was.shelf_id is not none and was.is_kept and not (has_stayed and now.is_kept) {
      return false
    }

    if checks.is_hazard(after, now) and not (has_stayed and now.rows <= was.rows) { return false }
  }

  already = checks.separated_keys(before)
  checks.separated_keys(after).all(key => already.has(key))
}

// The plan with each product where the search puts it, before the rows are chosen.
fn rearranged(plan: Plan, day: Day, ticked: [Int], move_cost: MoveCost) -> Plan {
  shelves = layout.walking_order(plan)
  pieces = placings.pieces(plan, plan.trading(day), ticked, move_cost)
  var moved = plan
  for i, chosen in search.choose(pieces, shelves.map(it => it.width.units)) {
    placing = pieces[i].placings[chosen]
    if not placing.is_as_it_stands and placing.shelf is some(at) {
      gather(edit moved, pieces[i].members, shelves[at].id)
    }
  }

  moved
}

// Stands products side by side, from the leftmost that's already on the shelf or else at its end.
fn gather(edit plan: Plan, members: [Slot], shelf_id: Int) {
  line = plan.slots_on(shelf_id)
  start = line.find_where(it => members.has(it)) else line.size
  next = line[start..].first_where(it => not members.has(it))?.id
  for member in members.sorted_by(it => it.shelf_id != shelf_id) {
    plan.move(member.id, shelf_id, before: next)

    // The rows that were set in the stockroom aren't any to keep.
    if member.shelf_id is none { plan.set_rows(member.id, 1) }
  }
}

// The shelves whose products, order or rows change, in walking order.
pub fn Changeover.changed_shelves(self) -> List<Shelf> {
  claim every shelf in @offer.after.shelves {
    result.has(shelf) == (@offer.after.slots_on(shelf.id) != @offer.before.slots_on(shelf.id))
  }

  Offer { before, after, .. } = @offer
  layout.walking_order(before).filter(it => after.slots_on(it.id) != before.slots_on(it.id))
}
