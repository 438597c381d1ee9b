// Finds breakables that a toddler could reach, and sets that have been separated.
import ./names { product_or_set_key }
import ./plan { Plan, Slot }
import ./product { Product }
import ./shelf { Shelf }

part proofs/checks

pub fn is_in_reach(plan: Plan, shelf: Shelf) -> Bool { shelf.elevation <= plan.shop.toddler_reach }

pub fn is_hazard(plan: Plan, slot: Slot) -> Bool {
  spec stands_low = any shelf in plan.shelves {
    shelf.id == slot.shelf_id and shelf.elevation <= plan.shop.toddler_reach
  }

  claim result == (slot.product.is_breakable and stands_low)

  shelf = plan.shelf(slot.shelf_id) else return false
  slot.product.is_breakable and is_in_reach(plan, shelf)
}

// It's the same however a set's name is spaced or capitalized, and empty if there's no set.
pub fn set_key(product: Product) -> Text { product_or_set_key(product.set_name) }

// The claims below all go by `set_key`, so this says which products it puts in one set.
pub proof fn sets_go_by_their_names(one: Product, other: Product) {
  spec name = product_or_set_key(one.set_name)
  claim (set_key(one) == set_key(other)) == (name == product_or_set_key(other.set_name))
  claim set_key(one).is_empty() == name.is_empty()
}

pub data ProductSet { key name: Text, members: List<Slot> }

spec fn members_of(key: Str, slots: [Slot]) -> [Slot] {
  slots.filter(it => set_key(it.product) == key)
}

// Whether it has all the products that name one set, and no others.
spec fn is_whole(set: ProductSet, slots: [Slot]) -> Bool {
  first = set.members.first() else return false
  not set_key(first.product).is_empty() and set.members == members_of(set_key(first.product), slots)
}

// Whether two of a set's products are in different places, or have a stranger between them on a
// shelf.
pub spec fn is_scattered(key: Str, plan: Plan) -> Bool {
  opaque

  members = members_of(key, plan.slots)
  (any one in members {
    any other in members { one.shelf_id != other.shelf_id }
  })
    or any one in members {
      one.shelf_id is not none
        and is_interrupted(key, plan.slots.filter(it => it.shelf_id == one.shelf_id))
    }
}

spec fn is_interrupted(key: Str, line: [Slot]) -> Bool {
  opaque

  any at in 0..line.size { is_in_the_midst(key, line, at) }
}

spec fn is_in_the_midst(key: Str, line: [Slot], at: Int) -> Bool {
  opaque

  require 0 <= at < line.size

  set_key(line[at].product) != key
    and members_of(key, line[..at]).size > 0
    and members_of(key, line[at..]).size > 0
}

pub fn sets(plan: Plan) -> List<ProductSet> {
  claim every set in result { is_whole(set, plan.slots) }
  claim every slot in plan.slots {
    set_key(slot.product).is_empty() or any set in result { set.members.has(slot) }
  }

  claim every i, set in result {
    every j in 0..i { set.members[0] != result[j].members[0] }
  }

  var found = Map<Text, ProductSet>()
  for at, slot in plan.slots {
    invariant every key, set in found {
      not key.is_empty()
        and set.members.size > 0
        and set.members == members_of(key, plan.slots[..at])
    }

    invariant every it in plan.slots[..at] {
      set_key(it.product).is_empty() or found.has(set_key(it.product))
    }

    key = set_key(slot.product)
    if key.is_empty() { continue }
    empty = ProductSet { name: slot.product.set_name.trim(), members: [] }
    found.get_or_insert(key, empty).members.push(slot)
  }

  found.values()
}

// A set is together if it's all in the stockroom, or all on one shelf with nothing in between.
fn ProductSet.is_together(self, plan: Plan) -> Bool {
  proved require is_whole(self, plan.slots)
  claim result == not is_scattered(set_key(@members[0].product), plan)

  place = @members[0].shelf_id
  if @members.any(slot => slot.shelf_id != place) { return false }
  if place is none { return true }

  neighbors = plan.slots_on(place)
  first = neighbors.find(@members[0]) else panic("a slot is on its own shelf")
  spec key = set_key(@members[0].product)
  proof all_on_one_shelf(key, plan.slots, place)
  prove members_of(key, neighbors) == @members
  proof none_before_the_first(key, neighbors, first)
  proof side_by_side(key, neighbors, first)
  neighbors[first..first + @members.size] == @members
}

// The member that has the least company where it is, and so is the one to move.
pub fn ProductSet.stray(self) -> read Slot {
  @members.min_by(slot => @members.count(other => other.shelf_id == slot.shelf_id))
    else panic("a set has a member")
}

pub fn separated_sets(plan: Plan) -> List<ProductSet> {
  // A product is flagged just when it has a set, and that set is scattered.
  claim every slot in plan.slots {
    key = set_key(slot.product)
    (any set in result { set.members.has(slot) })
      == (not key.is_empty() and is_scattered(key, plan))
  }

  // Each set is listed whole, and only once.
  claim every set in result { is_whole(set, plan.slots) }
  claim every i, set in result {
    every j in 0..i { set.members[0] != result[j].members[0] }
  }

  all = sets(plan)
  prove every set in all {
    every slot in set.members { set_key(slot.product) == set_key(set.members[0].product) }
  }

  separated = all.filter(set => not set.is_together(plan))
  prove every set in all {
    if is_scattered(set_key(set.members[0].product), plan) { separated.has(set) }
  }

  separated
}

// The `set_key` of each set that's separated.
pub fn separated_keys(plan: Plan) -> List<Text> {
  claim every key in result { is_scattered(key, plan) }
  claim every slot in plan.slots {
    key = set_key(slot.product)
    key.is_empty() or not is_scattered(key, plan) or result.has(key)
  }

  separated_sets(plan).map(set => set_key(set.members[0].product))
}

// Whether some of a set's products are leaving, and some aren't.
pub spec fn is_divided(key: Str, slots: [Slot], leaving: [Slot]) -> Bool {
  opaque

  members = members_of(key, slots)
  (any it in members { leaving.has(it) }) and any it in members { not leaving.has(it) }
}

fn ProductSet.is_divided_by(self, leaving: [Slot], plan: Plan) -> Bool {
  proved require is_whole(self, plan.slots)
  spec key = set_key(@members[0].product)
  claim result == (not is_scattered(key, plan) and is_divided(key, plan.slots, leaving))

  @members.any(it => leaving.has(it))
    and @members.any(it => not leaving.has(it))
    and @is_together(plan)
}

// The sets that are together now, and wouldn't be if these products left their shelves.
pub fn sets_divided_by(plan: Plan, leaving: [Slot]) -> List<ProductSet> {
  claim every slot in plan.slots {
    key = set_key(slot.product)
    (any set in result { set.members.has(slot) })
      == (not key.is_empty()
        and not is_scattered(key, plan)
        and is_divided(key, plan.slots, leaving))
  }

  claim every set in result { is_whole(set, plan.slots) }
  claim every i, set in result {
    every j in 0..i { set.members[0] != result[j].members[0] }
  }

  // Every card asks, and few take off one of a set.
  if leaving.all(it => set_key(it.product).is_empty()) { return [] }

  all = sets(plan)
  prove every set in all {
    every slot in set.members { set_key(slot.product) == set_key(set.members[0].product) }
  }

  divided = all.filter(set => set.is_divided_by(leaving, plan))
  prove every set in all {
    key = set_key(set.members[0].product)
    divided.has(set) == (not is_scattered(key, plan) and is_divided(key, plan.slots, leaving))
  }

  divided
}

// The id of the leftmost other member of a product's set on a shelf.
pub fn set_mate_on(plan: Plan, slot: Slot, shelf: Shelf) -> Int? {
  key = set_key(slot.product)
  if key.is_empty() { return none }
  plan.slots_on(shelf.id).first_where(it => it.id != slot.id and set_key(it.product) == key)?.id
}
