// The whole plan: the shelves, the products, and where each product stands.
import json { Json }
import ./forecast { Hours, Restocking, Trading, o_clock }
import ./names { product_or_set_key, shelf_or_fixture_key }
import ./product { Day, Name, Product }
import ./shelf { Elevation, Rows, Shelf }

pub table Currency | code: Str | label: Str {
  gbp              | "GBP"     | "Pounds"
  eur              | "EUR"     | "Euros"
  usd              | "USD"     | "US dollars"
  cad              | "CAD"     | "Canadian dollars"
  aud              | "AUD"     | "Australian dollars"
}

pub data Shop {
  name: Name = "Museum shop",
  hours: Hours = Hours { opens: o_clock(10), closes: o_clock(18) },
  restocking: Restocking = :daily,
  toddler_reach: Elevation = 110,
  currency: Currency = :gbp,
}

// A product and its place. One with no shelf is in the stockroom, and `rows` is what it will get.
pub data Slot {
  key id: Int,
  product: Product,
  shelf_id: Int? = none,
  rows: Rows = 1,
  // Marked "Keep here", so no changeover moves it, and it's never listed as a slow seller.
  is_kept: Bool = false,
}

// The slot once it's on that shelf, or in the stockroom.
pub fn Slot.sent_to(self, shelf_id: Int?) -> Slot {
  claim result == Slot { ..self, shelf_id, is_kept: result.is_kept }

  // The mark ends just when the product leaves its shelf.
  claim result.is_kept == (@is_kept and shelf_id is not none and shelf_id == @shelf_id)

  Slot { ..self, shelf_id, is_kept: @is_kept and shelf_id is not none and shelf_id == @shelf_id }
}

// In millimeters.
pub fn Slot.width(self) -> Size { @rows * @product.width.units }

// The slots of one shelf stand from left to right in the order that `slots` has them.
pub type Plan {
  pub shop: Shop,
  pub readonly shelves: List<Shelf>,
  pub readonly slots: List<Slot>,
  next_id: Int,
}
  claim every slot in @slots { slot.id < @next_id }
  // The id 0 is left for a shelf that hasn't been added yet.
  claim @next_id > 0 and every shelf in @shelves { 0 < shelf.id < @next_id }
  // No id is used twice.
  // allow(slow-guard): A gift shop has a few hundred products at most.
  claim every i in 0..@slots.size {
    every j in 0..i { @slots[i].id != @slots[j].id }
  }
  // allow(slow-guard): It has fewer shelves than that.
  claim every i in 0..@shelves.size {
    every j in 0..i { @shelves[i].id != @shelves[j].id }
  }
  // A product is never lost on a shelf that isn't there.
  // allow(slow-guard): Both lists are short.
  claim every slot in @slots { is_a_place(slot.shelf_id, @shelves) }

pub Plan is Json

fn is_a_place(shelf_id: Int?, shelves: [Shelf]) -> Bool {
  shelf_id is none or shelves.any(shelf => shelf.id == shelf_id)
}

pub fn Plan.new(take shop: Shop = Shop {}) -> Plan {
  Plan { shop, shelves: [], slots: [], next_id: 1 }
}

pub fn Plan.from_backup(text: Str) -> Plan? {
  // Whatever is opened can be added to.
  claim if result is some(it) { it.next_id + 1_000_000_000 <= Int.max_value() }

  opened = try json.try_decode<Plan>(text)
  if opened.next_id > Int.max_value() / 2 { none } else { opened }
}

pub fn Plan.trading(self, day: Day) -> Trading {
  claim result.day == day and result.hours == @shop.hours and result.restocking == @shop.restocking

  Trading { day, restocking: @shop.restocking, hours: @shop.hours }
}

pub fn Plan.slot(self, id: Int?) -> read Slot? { @slots.first_where(slot => slot.id == id) }

pub fn Plan.slot_named(self, name: Str) -> read Slot? {
  claim if result is some(found) {
    @slots.has(found) and product_or_set_key(found.product.name) == product_or_set_key(name)
  } else {
    every it in @slots {
      product_or_set_key(it.product.name) != product_or_set_key(name)
    }
  }

  key = product_or_set_key(name)
  @slots.first_where(slot => product_or_set_key(slot.product.name) == key)
}

// Where in `slots` each name is, by its `product_or_set_key`. This is for looking up many names,
// since `slot_named` goes through them all each time.
pub fn Plan.positions_by_name(self) -> Map<Text, Size> {
  claim every key, at in result {
    at < @slots.size and product_or_set_key(@slots[at].product.name) == key
  }

  claim every slot in @slots { result.has(product_or_set_key(slot.product.name)) }

  var positions = Map<Text, Size>()
  for at, slot in @slots {
    _ = positions.get_or_insert(product_or_set_key(slot.product.name), at)
  }

  positions
}

pub fn Plan.shelf(self, id: Int?) -> read Shelf? { @shelves.first_where(shelf => shelf.id == id) }

pub fn Plan.shelf_named(self, name: Str) -> read Shelf? {
  key = shelf_or_fixture_key(name)
  @shelves.first_where(shelf => shelf_or_fixture_key(shelf.name) == key)
}

pub fn Plan.slots_on(self, shelf_id: Int?) -> List<Slot> {
  @slots.filter(slot => slot.shelf_id == shelf_id)
}

// Whether the shop's settings and its shelves are as they were.
pub spec fn Plan.is_furnished_like(self, was: Plan) -> Bool {
  @shop == was.shop and @shelves == was.shelves
}

// Puts a new product in the stockroom, and returns its slot's id.
pub fn Plan.add_product(edit self, take product: Product) -> ignorable Int {
  claim @slots == old @slots + [Slot { id: result, product, shelf_id: none, rows: 1 }]
  claim @is_furnished_like(old self)

  @slots.push(Slot { id: @next_id, product })
  @next_id += 1
  @next_id - 1
}

pub fn Plan.change_product(edit self, id: Int, take product: Product) {
  claim @slots == (old @slots).map(it => if it.id == id { Slot { ..it, product } } else { it })
  claim @is_furnished_like(old self)

  at = @slots.find_where(slot => slot.id == id) else return
  @change_product_at(at, product)
}

pub fn Plan.change_product_at(edit self, at: Size, take product: Product) {
  require at < @slots.size
  claim @slots.size == old @slots.size and @is_furnished_like(old self)
  claim every i, it in old @slots {
    @slots[i] == if i == at { Slot { ..it, product } } else { it }
  }

  @slots[at].product = product
}

// Changes the product that has this id, or adds it if there's none. Returns its id.
pub fn Plan.save_product(edit self, id: Int?, take product: Product) -> ignorable Int {
  claim if (old @slots).any(it => it.id == id) {
    result == id
      and @slots == (old @slots).map(it => if it.id == id { Slot { ..it, product } } else { it })
  } else {
    @slots == old @slots + [Slot { id: result, product }]
  }

  claim @is_furnished_like(old self)

  known = @slot(id)?.id else return @add_product(product)
  @change_product(known, product)
  known
}

pub fn Plan.delete_product(edit self, id: Int) {
  claim @slots == (old @slots).filter(it => it.id != id)
  claim @is_furnished_like(old self)

  at = @slots.find_where(slot => slot.id == id) else return
  _ = @slots.remove(at)
}

pub fn Plan.set_rows(edit self, id: Int, rows: Rows) {
  claim @slots == (old @slots).map(it => if it.id == id { Slot { ..it, rows } } else { it })
  claim @is_furnished_like(old self)

  at = @slots.find_where(slot => slot.id == id) else return
  @slots[at].rows = rows
}

// Only a product that's on a shelf can be kept there.
pub fn Plan.set_kept(edit self, id: Int, is_kept: Bool) {
  claim @slots == (old @slots).map(it => {
    if it.id == id and it.shelf_id is not none { Slot { ..it, is_kept } } else { it }
  })

  claim @is_furnished_like(old self)

  at = @slots.find_where(slot => slot.id == id) else return
  if @slots[at].shelf_id is not none { @slots[at].is_kept = is_kept }
}

pub fn Plan.take_off_shelf(edit self, id: Int) {
  claim @slots == (old @slots).map(it => if it.id == id { it.sent_to(none) } else { it })
  claim @is_furnished_like(old self)

  at = @slots.find_where(slot => slot.id == id) else return
  @slots[at] = @slots[at].sent_to(none)
}

// Moves a product to a shelf or the stockroom. It stands to the left of `before`, or else last.
pub fn Plan.move(edit self, id: Int, shelf_id: Int?, before: Int? = none) {
  spec can_move = is_a_place(shelf_id, old @shelves) and (old @slots).any(it => it.id == id)
  claim can_move or identical(self, old self)
  claim @slots.size == old @slots.size and @is_furnished_like(old self)

  // It gets there with its details and its rows.
  claim every it in old @slots {
    if can_move and it.id == id { @slots.has(it.sent_to(shelf_id)) }
  }

  // Every other product is just as it was, and in the same order.
  claim @slots.filter(it => it.id != id) == (old @slots).filter(it => it.id != id)

  // It stands where it was put.
  spec has_neighbor = before != id and (old @slots).any(it => it.id == before)
  claim every i, it in @slots {
    if can_move and it.id == id {
      @slots.get(i + 1)?.id == if has_neighbor { before } else { none }
    }
  }

  if not is_a_place(shelf_id, @shelves) { return }
  from = @slots.find_where(slot => slot.id == id) else return
  proof all_but_one(@slots, from, id)
  moved = @slots.remove(from).sent_to(shelf_id)
  to = @slots.find_where(slot => slot.id == before) else @slots.size
  @slots.insert(to, moved)
  proof all_but_one(@slots, to, id)
}

proof fn all_but_one(slots: [Slot], at: Int, id: Int) {
  require 0 <= at < slots.size and every i, it in slots { (it.id == id) == (i == at) }
  claim slots.filter(it => it.id != id) == slots.without(at)
}

// Returns the id that the shelf is given.
pub fn Plan.add_shelf(edit self, take shelf: Shelf) -> ignorable Int {
  claim @shelves == old @shelves + [Shelf { ..shelf, id: result }]
  claim @slots == old @slots and @shop == old @shop

  @shelves.push(Shelf { ..shelf, id: @next_id })
  @next_id += 1
  @next_id - 1
}

// Replaces the shelf that has the same id, or adds this one if there's none.
pub fn Plan.save_shelf(edit self, take shelf: Shelf) {
  claim if (old @shelves).any(it => it.id == shelf.id) {
    @shelves == (old @shelves).map(it => if it.id == shelf.id { shelf } else { it })
  } else {
    @shelves == old @shelves + [Shelf { ..shelf, id: old @next_id }]
  }

  claim @slots == old @slots and @shop == old @shop

  if @shelves.find_where(it => it.id == shelf.id) is some(at) {
    @shelves[at] = shelf
  } else {
    @add_shelf(shelf)
  }
}

// The shelf's products go back to the stockroom.
pub fn Plan.delete_shelf(edit self, id: Int) {
  claim @slots.map(slot => slot.product) == (old @slots).map(slot => slot.product)
  claim every i, it in old @slots {
    @slots[i] == if it.shelf_id == id { it.sent_to(none) } else { it }
  }

  claim @shelves == (old @shelves).filter(it => it.id != id) and @shop == old @shop

  at = @shelves.find_where(shelf => shelf.id == id) else return
  @slots = @slots.map(slot => if slot.shelf_id == id { slot.sent_to(none) } else { slot })
  _ = @shelves.remove(at)
}
