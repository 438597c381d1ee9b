// Shows that a set with no stranger in its midst is one unbroken run of its shelf.
part of checks

proof fn all_on_one_shelf(key: Str, slots: [Slot], place: Int?) {
  require every it in members_of(key, slots) { it.shelf_id == place }
  claim members_of(key, slots.filter(it => it.shelf_id == place)) == members_of(key, slots)
}

proof fn none_before_the_first(key: Str, line: [Slot], first: Int) {
  require 0 <= first < line.size and members_of(key, line).size > 0
  require not line[..first].has(members_of(key, line)[0])
  claim members_of(key, line[..first]).size == 0
}

proof fn split_at(key: Str, line: [Slot], at: Int) {
  require 0 <= at <= line.size
  claim members_of(key, line) == members_of(key, line[..at]) + members_of(key, line[at..])
}

proof fn side_by_side(key: Str, line: [Slot], first: Int) {
  require 0 <= first < line.size and set_key(line[first].product) == key
  require members_of(key, line[..first]).size == 0

  spec members = members_of(key, line)
  spec end = first + members.size
  claim end <= line.size and (line[first..end] == members) == not is_interrupted(key, line)

  split_at(key, line, end)
  if line[first..end].find_where(it => set_key(it.product) != key) is some(gap) {
    // The stranger takes up a place in the run, so a member has to come after it.
    prove members_of(key, line[first + gap..]).size > 0
    prove is_in_the_midst(key, line, first + gap)
  } else {
    prove members_of(key, line[first..end]) == line[first..end]
    prove line[first..end] == members

    // The run has them all, so none is left to come after a stranger.
    prove members_of(key, line[end..]).size == 0
  }
}

// Whether these products have left their shelves for the stockroom, and nothing else has moved.
pub spec fn are_taken_off(leaving: [Slot], was: Plan, now: Plan) -> Bool {
  (every it in leaving { it.shelf_id is not none })
    and now.slots.size == was.slots.size
    and every i, slot in was.slots {
      now.slots[i].product == slot.product
        and now.slots[i].shelf_id == if leaving.has(slot) { none } else { slot.shelf_id }
    }
}

// Whether the product at `at` is a stranger there, with one of the set on each side.
spec fn is_between(key: Str, slots: [Slot], place: Int?, at: Int) -> Bool {
  require 0 <= at < slots.size

  slots[at].shelf_id == place
    and set_key(slots[at].product) != key
    and (any i in 0..at {
      slots[i].shelf_id == place and set_key(slots[i].product) == key
    })
    and any i in at..slots.size {
      slots[i].shelf_id == place and set_key(slots[i].product) == key
    }
}

// Where in `slots` the product is that has this many to its left.
spec fn position_of(slots: [Slot], place: Int?, to_the_left: Int) -> Int {
  require 0 <= to_the_left < slots.filter(it => it.shelf_id == place).size
  claim 0 <= result < slots.size and slots[result].shelf_id == place
  claim slots[..result].filter(it => it.shelf_id == place).size == to_the_left

  rest = slots[..slots.size - 1]
  if to_the_left >= rest.filter(it => it.shelf_id == place).size { return rest.size }
  position_of(rest, place, to_the_left)
}

proof fn stranger_by_position(key: Str, slots: [Slot], place: Int?, spot: Int) {
  spec line = slots.filter(it => it.shelf_id == place)

  require 0 <= spot < line.size and is_in_the_midst(key, line, spot)

  spec at = position_of(slots, place, spot)
  claim is_between(key, slots, place, at)

  prove line[..spot] == slots[..at].filter(it => it.shelf_id == place)
  prove line[spot..] == slots[at..].filter(it => it.shelf_id == place)
  prove line[spot] == slots[at]
  spec left = members_of(key, line[..spot])[0]
  spec right = members_of(key, line[spot..])[0]
  prove slots[..at].has(left) and left.shelf_id == place and set_key(left.product) == key
  prove slots[at..].has(right) and right.shelf_id == place and set_key(right.product) == key
}

proof fn interrupted_by_position(key: Str, slots: [Slot], place: Int?) {
  claim is_interrupted(key, slots.filter(it => it.shelf_id == place))
    == any at in 0..slots.size { is_between(key, slots, place, at) }

  spec line = slots.filter(it => it.shelf_id == place)
  prove every spot in 0..line.size {
    if is_in_the_midst(key, line, spot) {
      any at in 0..slots.size { is_between(key, slots, place, at) }
    }
  } by {
    stranger_by_position(key, slots, place, spot)
  }
}

// Taking strangers off a shelf can't put one in a set's midst.
proof fn no_new_stranger(key: Str, leaving: [Slot], was: Plan, now: Plan, place: Int?) {
  require are_taken_off(leaving, was, now) and place is not none
  claim if is_interrupted(key, now.slots.filter(it => it.shelf_id == place)) {
    is_interrupted(key, was.slots.filter(it => it.shelf_id == place))
  }

  interrupted_by_position(key, now.slots, place)
}

pub proof fn only_dividing_separates(key: Str, leaving: [Slot], was: Plan, now: Plan) {
  require are_taken_off(leaving, was, now)
  claim if not is_scattered(key, was) {
    is_scattered(key, now) == is_divided(key, was.slots, leaving)
  }

  spec members = members_of(key, was.slots)
  prove every it in members_of(key, now.slots) {
    any one in members {
      it.shelf_id == if leaving.has(one) { none } else { one.shelf_id }
    }
  }

  if not is_scattered(key, was) and members.first() is some(first) {
    prove every it in members { it.shelf_id == first.shelf_id }
    if not is_divided(key, was.slots, leaving) {
      spec place = if leaving.has(first) { none } else { first.shelf_id }
      if place is not none { no_new_stranger(key, leaving, was, now, place) }
    } else {
      prove is_scattered(key, now)
    }
  }
}
