// Finds the shelved products that earn too little, and offers to take them off.
import ./checks { ProductSet }
import ./earnings
import ./forecast { tenths_sold_on }
import ./layout
import ./offer { Offer }
import ./plan { Plan, Slot }
import ./product { Day, Money, Product }

// What a product has to earn in a day to stay off the list.
pub type Threshold = Money where 0 <= it <= 1000, "Enter 0 to 1,000."

// The products to take off, and the offer to do that.
pub type SlowSellers {
  pub readonly offer: Offer,
  pub readonly threshold: Threshold,
  pub readonly listed: List<Slot>,
}
  // Just the slow sellers are listed, once each, with the lowest earner first.
  claim every it in @listed { @offer.before.slots.has(it) }
  claim every slot in @offer.before.slots {
    @listed.count(it => it.id == slot.id)
      == if is_slow(slot, @offer.day, @threshold) { 1 } else { 0 }
  }
  claim every i in 1..@listed.size {
    earned_on(@offer.day, @listed[i - 1].product) <= earned_on(@offer.day, @listed[i].product)
  }
  claim are_the_only_change(@listed, @offer.before, @offer.after)

// This is written apart from `earnings.exact`, so that one slip can't change both.
spec fn earned_on(day: Day, product: Product) -> Int {
  tenths_sold_on(day, product) * product.profit.units
}

spec fn is_slow(slot: Slot, day: Day, threshold: Threshold) -> Bool {
  slot.shelf_id is not none
    and not slot.is_kept
    and not slot.product.is_required
    and earned_on(day, slot.product) < 10 * threshold.units
}

// Whether these have gone to the stockroom, and all else has its shelf, order, rows and mark.
spec fn are_the_only_change(leaving: [Slot], was: Plan, now: Plan) -> Bool {
  now.is_furnished_like(was) and now.slots.size == was.slots.size and every i, slot in was.slots {
    now.slots[i] == if leaving.has(slot) { Slot { ..slot, shelf_id: none } } else { slot }
  }
}

// What a product's line says that it earns in a day.
pub fn rounded_earnings(product: Product, day: Day) -> Money {
  claim -5 < 10 * result.units - earned_on(day, product) <= 5

  earnings.to_nearest_cent(earnings.exact(product, day))
}

pub fn find(plan: Plan, day: Day, threshold: Threshold) -> SlowSellers {
  claim result.offer.before == plan and result.offer.day == day and result.threshold == threshold

  // The displays are in walking order and from left to right, which the sort keeps for ties.
  shelved = layout.all_displays(plan, day).map(it => it.slot)
  listed = shelved
    .filter(it => {
      not it.is_kept
        and not it.product.is_required
        and earnings.exact(it.product, day) < 10 * threshold.units
    })
    .sorted_by(it => earnings.exact(it.product, day))

  prove every slot in plan.slots {
    shelved.count(it => it.id == slot.id) == if slot.shelf_id is none { 0 } else { 1 }
  }

  prove every slot in plan.slots {
    listed.count(it => it.id == slot.id) == if is_slow(slot, day, threshold) { 1 } else { 0 }
  }

  var after = plan
  for at, slot in listed {
    invariant are_the_only_change(listed[..at], plan, after)

    after.take_off_shelf(slot.id)
  }

  SlowSellers { offer: Offer { before: plan, after, day }, threshold, listed }
}

// The sets that are together now, and that taking these off would separate.
pub fn SlowSellers.would_separate(self) -> List<ProductSet> {
  claim every slot in @offer.before.slots {
    key = checks.set_key(slot.product)
    (any set in result { set.members.has(slot) })
      == (not key.is_empty()
        and not checks.is_scattered(key, @offer.before)
        and checks.is_scattered(key, @offer.after))
  }

  prove every key: Text {
    if not checks.is_scattered(key, @offer.before) {
      checks.is_scattered(key, @offer.after) == checks.is_divided(key, @offer.before.slots, @listed)
    }
  } by {
    checks.only_dividing_separates(key, @listed, @offer.before, @offer.after)
  }

  checks.sets_divided_by(@offer.before, @listed)
}

// Whatever was listed, no product is lost, and one that's kept, required or earns enough on the day
// that's chosen now is untouched.
pub proof fn taking_off_spares_the_rest(found: SlowSellers, was: Plan, day: Day) {
  spec now = after_trying(found.offer, was, day)
  claim now.slots.size == was.slots.size and every i, slot in was.slots {
    earns_enough = earned_on(day, slot.product) >= 10 * found.threshold.units
    if slot.is_kept or slot.product.is_required or earns_enough { now.slots[i] == slot }
  }
}

spec fn after_trying(offer: Offer, was: Plan, day: Day) -> Plan {
  var plan = was
  _ = offer.make(edit plan, day)
  plan
}
