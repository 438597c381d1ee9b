// Shows that a set with no stranger in its midst is one unbroken run of its shelf.
part of checks

proof fn all_on_one_shelf(key: Str, slots: [Slot], place: Int?) {
  require every it in members_of(key, slots) { it.shelf_id == place }
  claim members_of(key, slots.filter(it => it.shelf_id == place)) == members_of(key, slots)
}

proof fn none_before_the_first(key: Str, line: [Slot], first: Int) {
  require 0 <= first < line.size and members_of(key, line).size > 0
  require not line[..first].has(members_of(key, line)[0])
  claim members_of(key, line[..first]).size == 0

  split_at(key, line, first)
}

proof fn split_at(key: Str, line: [Slot], at: Int) {
  require 0 <= at <= line.size
  claim members_of(key, line) == members_of(key, line[..at]) + members_of(key, line[at..])
}

proof fn side_by_side(key: Str, line: [Slot], first: Int) {
  require 0 <= first < line.size and set_key(line[first].product) == key
  require members_of(key, line[..first]).size == 0

  spec members = members_of(key, line)
  spec end = first + members.size
  claim end <= line.size and (line[first..end] == members) == not is_interrupted(key, line)

  split_at(key, line, first)
  prove end <= line.size
  split_at(key, line, end)
  split_at(key, line[..end], first)
  if line[first..end].find_where(it => set_key(it.product) != key) is some(gap) {
    split_at(key, line, first + gap)
    split_at(key, line[..first + gap], first)
    prove members_of(key, line[..first + gap]).size > 0
    prove members_of(key, line[first + gap..]).size > 0
    prove is_interrupted(key, line)
    prove line[first..end] != members
  } else {
    prove members_of(key, line[first..end]) == line[first..end]
    prove members_of(key, line[end..]).size == 0
    prove line[first..end] == members
    prove every at in 0..first { members_of(key, line[..at]).size == 0 } by {
      split_at(key, line[..first], at)
    }

    prove every at in end..line.size { members_of(key, line[at..]).size == 0 } by {
      split_at(key, line[end..], at - end)
    }

    prove not is_interrupted(key, line)
  }
}
