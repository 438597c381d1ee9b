// Stands the products on their shelves, and works out what comes of it.
import unicode
import ./forecast { Outlook }
import ./plan { Plan, Slot }
import ./product { Day }
import ./shelf { Block, Shelf }

// A piece of furniture, with its shelves from top to bottom.
pub data Fixture { key name: Text, shelves: List<Shelf> }

pub fn fixtures(plan: Plan) -> List<Fixture> {
  var found = Map<Text, Fixture>()
  for shelf in plan.shelves {
    empty = Fixture { name: shelf.fixture.trim(), shelves: [] }
    found.get_or_insert(unicode.name_key(shelf.fixture), empty).shelves.push(shelf)
  }

  found.map((_, it) => Fixture {
    ..it,
    shelves: it.shelves.sorted_by(shelf => -shelf.elevation.units),
  })
}

// The shelves in the order that staff pass them.
pub fn walking_order(plan: Plan) -> List<Shelf> { fixtures(plan).flat_map(it => it.shelves) }

// The millimeters that are left on a shelf, which are negative if it's too full.
pub fn spare_width(plan: Plan, shelf: Shelf) -> Int {
  shelf.width.units - plan.slots_on(shelf.id).sum(slot => slot.width())
}

pub fn too_full(plan: Plan) -> List<Shelf> {
  walking_order(plan).filter(shelf => spare_width(plan, shelf) < 0)
}

// A product as it stands on its shelf, `start` millimeters from the left end.
pub data Display {
  slot: Slot,
  shelf: Shelf,
  start: Size,
  block: Block,
  outlook: Outlook,
  loss: Int,
}

// The total that the page shows and prints.
pub fn Display.capacity(self) -> Size {
  claim result == @block.across * @block.deep * @block.high

  @block.units()
}

pub fn Display.sells_out(self) -> Bool { @outlook is :sells_out(_) }

pub fn Display.minutes_to_sell_out(self) -> Int? {
  if @outlook is :sells_out(minutes) { minutes } else { none }
}

pub fn displays_on(plan: Plan, shelf: Shelf, day: Day) -> List<Display> {
  spec standing = plan.slots_on(shelf.id)
  claim result.size == standing.size
  claim every i, it in result {
    it.slot == standing[i] and it.start == standing[..i].sum(slot => slot.width())
  }

  claim every it in result {
    it.shelf == shelf and it.block == shelf.block(it.slot.product, it.slot.rows, start: it.start)
  }

  // The forecast uses the very total that the manager sees.
  claim every it in result {
    it.outlook == plan.trading(day).outlook(it.slot.product, it.capacity())
      and it.loss == plan.trading(day).loss(it.slot.product, it.capacity())
  }

  trading = plan.trading(day)
  var displays = List<Display>(), start: Size = 0
  for slot in plan.slots_on(shelf.id) {
    block = shelf.block(slot.product, slot.rows, start: start)
    outlook = trading.outlook(slot.product, block.units())
    loss = trading.loss(slot.product, block.units())
    displays.push(Display { slot, shelf, start, block, outlook, loss })
    start += slot.width()
  }

  displays
}

pub fn all_displays(plan: Plan, day: Day) -> List<Display> {
  walking_order(plan).flat_map(shelf => displays_on(plan, shelf, day))
}

// The displays that sell out, with the soonest first.
pub fn sell_outs(displays: [Display]) -> List<Display> {
  displays.filter(it => it.sells_out()).sorted_by(it => it.minutes_to_sell_out() else 0)
}
