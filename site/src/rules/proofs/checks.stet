// Shows that a set with no stranger in its midst is one unbroken run of its shelf.
part of checks

proof fn all_on_one_shelf(key: Str, slots: [Slot], place: Int?) {
  require every it in members_of(key, slots) { it.shelf_id == place }
  claim members_of(key, slots.filter(it => it.shelf_id == place)) == members_of(key, slots)
}

proof fn none_before_the_first(key: Str, line: [Slot], first: Int) {
  require 0 <= first < line.size and members_of(key, line).size > 0
  require not line[..first].has(members_of(key, line)[0])
  claim members_of(key, line[..first]).size == 0
}

proof fn split_at(key: Str, line: [Slot], at: Int) {
  require 0 <= at <= line.size
  claim members_of(key, line) == members_of(key, line[..at]) + members_of(key, line[at..])
}

proof fn side_by_side(key: Str, line: [Slot], first: Int) {
  require 0 <= first < line.size and set_key(line[first].product) == key
  require members_of(key, line[..first]).size == 0

  spec members = members_of(key, line)
  spec end = first + members.size
  claim end <= line.size and (line[first..end] == members) == not is_interrupted(key, line)

  split_at(key, line, end)
  if line[first..end].find_where(it => set_key(it.product) != key) is some(gap) {
    split_at(key, line, first + gap)

    // The stranger takes up a place in the run, so a member has to come after it.
    prove members_of(key, line[first + gap..]).size > 0
  } else {
    prove members_of(key, line[first..end]) == line[first..end]
    prove line[first..end] == members

    // The run has them all, so none is left to come after a stranger.
    prove members_of(key, line[end..]).size == 0
  }
}
