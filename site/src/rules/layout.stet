// Stands the products on their shelves, and works out what comes of it.
import ./earnings
import ./forecast { Outlook, tenths_sold_on }
import ./names { shelf_or_fixture_key }
import ./plan { Plan, Slot }
import ./product { Day, Money }
import ./shelf { Block, Shelf }

// A piece of furniture, with its shelves from top to bottom.
pub data Fixture { key name: Text, shelves: List<Shelf> }

pub spec fn times_listed(furniture: [Fixture], shelf: Shelf) -> Int {
  furniture.sum(it => it.shelves.count_of(shelf))
}

pub fn fixtures(plan: Plan) -> List<Fixture> {
  claim every shelf: Shelf { times_listed(result, shelf) == plan.shelves.count_of(shelf) }

  var found = Map<Text, Fixture>()
  for at, shelf in plan.shelves {
    invariant every it: Shelf {
      times_listed(found.values(), it) == plan.shelves[..at].count_of(it)
    }

    empty = Fixture { name: shelf.fixture.trim(), shelves: [] }
    found.get_or_insert(shelf_or_fixture_key(shelf.fixture), empty).shelves.push(shelf)
  }

  found.map((_, it) => Fixture {
    ..it,
    shelves: it.shelves.sorted_by(shelf => -shelf.elevation.units),
  })
}

// The shelves in the order that staff pass them.
pub fn walking_order(plan: Plan) -> List<Shelf> {
  claim is_permutation(result, plan.shelves)

  furniture = fixtures(plan)
  prove every shelf: Shelf {
    furniture.flat_map(it => it.shelves).count_of(shelf) == times_listed(furniture, shelf)
  } by {
    joining_keeps_counts(furniture, shelf)
  }

  furniture.flat_map(it => it.shelves)
}

proof fn joining_keeps_counts(furniture: [Fixture], shelf: Shelf) {
  claim furniture.flat_map(it => it.shelves).count_of(shelf) == times_listed(furniture, shelf)
}

// The millimeters that all the rows on a shelf take up.
pub spec fn planned_width(slots: [Slot], shelf_id: Int) -> Int {
  slots.sum(it => if it.shelf_id == shelf_id { it.rows * it.product.width.units } else { 0 })
}

// The millimeters that are left on a shelf, which are negative if it's too full.
pub fn spare_width(plan: Plan, shelf: Shelf) -> Int {
  claim result == shelf.width.units - planned_width(plan.slots, shelf.id)

  shelf.width.units - plan.slots_on(shelf.id).sum(slot => slot.width())
}

pub fn too_full(plan: Plan) -> List<Shelf> {
  claim every shelf in result { plan.shelves.has(shelf) }
  claim every shelf in plan.shelves {
    result.has(shelf) == (planned_width(plan.slots, shelf.id) > shelf.width.units)
  }

  walking_order(plan).filter(shelf => spare_width(plan, shelf) < 0)
}

// A product as it stands on its shelf, `start` millimeters from the left end.
pub data Display {
  slot: Slot,
  shelf: Shelf,
  start: Size,
  block: Block,
  outlook: Outlook,
  loss: Int,
}

// The total that the page shows and prints.
pub fn Display.capacity(self) -> Size {
  claim result == @block.across * @block.deep * @block.high

  @block.units()
}

pub fn Display.sells_out(self) -> Bool { @outlook is :sells_out(_) }

pub fn Display.minutes_to_sell_out(self) -> Int? {
  if @outlook is :sells_out(minutes) { minutes } else { none }
}

pub fn displays_on(plan: Plan, shelf: Shelf, day: Day) -> List<Display> {
  spec standing = plan.slots_on(shelf.id)
  claim result.size == standing.size
  claim every i, it in result {
    it.slot == standing[i] and it.start == standing[..i].sum(slot => slot.width())
  }

  claim every it in result {
    it.shelf == shelf and it.block == shelf.block(it.slot.product, it.slot.rows, start: it.start)
  }

  // The forecast uses the very total that the manager sees.
  claim every it in result {
    it.outlook == plan.trading(day).outlook(it.slot.product, it.capacity())
      and it.loss == plan.trading(day).loss(it.slot.product, it.capacity())
  }

  trading = plan.trading(day)
  var displays = List<Display>(), start: Size = 0
  for slot in plan.slots_on(shelf.id) {
    block = shelf.block(slot.product, slot.rows, start: start)
    outlook = trading.outlook(slot.product, block.units())
    loss = trading.loss(slot.product, block.units())
    displays.push(Display { slot, shelf, start, block, outlook, loss })
    start += slot.width()
  }

  displays
}

// The totals, the warnings and the printouts all start from this list.
pub fn all_displays(plan: Plan, day: Day) -> List<Display> {
  // A product that's on a shelf is listed once, and one that's in the stockroom isn't listed.
  claim every slot in plan.slots {
    result.count(it => it.slot.id == slot.id) == if slot.shelf_id is none { 0 } else { 1 }
  }

  // Nothing else is listed, and each has its own shelf and that day's figures.
  claim every it in result {
    plan.slots.has(it.slot) and plan.shelves.has(it.shelf) and it.slot.shelf_id == it.shelf.id
  }

  claim every it in result { displays_on(plan, it.shelf, day).has(it) }

  shelves = walking_order(plan)
  var displays = List<Display>()
  for at, shelf in shelves {
    invariant every slot in plan.slots {
      displays.count(it => it.slot.id == slot.id)
        == shelves[..at].count(it => it.id == slot.shelf_id)
    }

    here = displays_on(plan, shelf, day)
    prove every slot in plan.slots {
      here.count(it => it.slot.id == slot.id) == if slot.shelf_id == shelf.id { 1 } else { 0 }
    } by {
      standing_once(plan.slots, shelf.id, slot)
      prove here.map(it => it.slot) == plan.slots_on(shelf.id)
      prove here.count(it => it.slot.id == slot.id)
        == here.map(it => it.slot).count(it => it.id == slot.id)
    }

    displays.append(here)
  }

  prove every slot in plan.slots {
    plan.shelves.count(it => it.id == slot.shelf_id) == if slot.shelf_id is none { 0 } else { 1 }
  }

  displays
}

proof fn standing_once(slots: [Slot], shelf_id: Int, slot: Slot) {
  require slots.has(slot) and slots.all_distinct(it => it.id)
  claim slots.filter(it => it.shelf_id == shelf_id).count(it => it.id == slot.id)
    == if slot.shelf_id == shelf_id { 1 } else { 0 }
}

// The displays that sell out, with the soonest first.
pub fn sell_outs(displays: [Display]) -> List<Display> {
  claim is_permutation(result, displays.filter(it => it.outlook is :sells_out(_)))
  claim every i in 1..result.size {
    result[i - 1].outlook is :sells_out(sooner)
      and result[i].outlook is :sells_out(later)
      and sooner <= later
  }

  displays.filter(it => it.sells_out()).sorted_by(it => it.minutes_to_sell_out() else 0)
}

// What the shelved products miss in a day by selling out.
pub fn profit_missed(plan: Plan, day: Day) -> Money {
  plan.trading(day).per_day(all_displays(plan, day).sum(it => it.loss))
}

// What the stockroom's products would earn in a day, if they were on sale and never ran out.
pub fn profit_off_sale(plan: Plan, day: Day) -> Money {
  // It's added up exactly, and then rounded to the nearest cent.
  spec tenths_of_a_cent = plan.slots.sum(it => {
    if it.shelf_id is none { tenths_sold_on(day, it.product) * it.product.profit.units } else { 0 }
  })

  claim -5 < 10 * result.units - tenths_of_a_cent <= 5

  earnings.to_nearest_cent(plan.slots_on(none).sum(it => earnings.exact(it.product, day)))
}
