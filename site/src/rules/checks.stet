// Finds breakables that a toddler could reach, and sets that have been separated.
import unicode
import ./plan { Plan, Slot }
import ./product { Product }
import ./shelf { Shelf }

pub fn is_in_reach(plan: Plan, shelf: Shelf) -> Bool { shelf.elevation <= plan.shop.toddler_reach }

pub fn is_hazard(plan: Plan, slot: Slot) -> Bool {
  spec stands_low = any shelf in plan.shelves {
    shelf.id == slot.shelf_id and shelf.elevation <= plan.shop.toddler_reach
  }

  claim result == (slot.product.is_breakable and stands_low)

  shelf = plan.shelf(slot.shelf_id) else return false
  slot.product.is_breakable and is_in_reach(plan, shelf)
}

// It's the same however a set's name is spaced or capitalized, and empty if there's no set.
pub fn set_key(product: Product) -> Text { unicode.name_key(product.set_name) }

pub data ProductSet { key name: Text, members: List<Slot> }

pub fn sets(plan: Plan) -> List<ProductSet> {
  var found = Map<Text, ProductSet>()
  for slot in plan.slots {
    key = set_key(slot.product)
    if key.is_empty() { continue }
    empty = ProductSet { name: slot.product.set_name.trim(), members: [] }
    found.get_or_insert(key, empty).members.push(slot)
  }

  found.values()
}

// A set is together if it's all in the stockroom, or all on one shelf with nothing in between.
fn ProductSet.is_together(self, plan: Plan) -> Bool {
  place = @members[0].shelf_id
  if @members.any(slot => slot.shelf_id != place) { return false }
  if place is none { return true }

  neighbors = plan.slots_on(place)
  first = neighbors.find(@members[0]) else panic("a slot is on its own shelf")
  neighbors[first..first + @members.size] == @members
}

// The member that has the least company where it is, and so is the one to move.
pub fn ProductSet.stray(self) -> read Slot {
  @members.min_by(slot => @members.count(other => other.shelf_id == slot.shelf_id))
    else panic("a set has a member")
}

pub fn separated_sets(plan: Plan) -> List<ProductSet> {
  sets(plan).filter(set => not set.is_together(plan))
}

// The id of the leftmost other member of a product's set on a shelf.
pub fn set_mate_on(plan: Plan, slot: Slot, shelf: Shelf) -> Int? {
  key = set_key(slot.product)
  if key.is_empty() { return none }
  plan.slots_on(shelf.id).first_where(it => it.id != slot.id and set_key(it.product) == key)?.id
}
