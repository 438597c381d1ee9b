// Every rule that compares one kind of name has to agree on which are the same.
import ./checks
import ./layout
import ./plan { Plan }
import ./product { Name, Product }
import ./samples { mug, shelf_a, shelf_b, shop_of }
import ./shelf { Shelf }
import ./spreadsheet/importing
import ./spreadsheet/writing

table Gap  | text: Str {
  joined   | ""
  space    | " "
  two      | "  "
  five     | "     "
  tab      | "\t"
  no_break | "\u{a0}"
  mixed    | " \n\u{a0}"
}

data Spelling { gaps: [Gap; 2], is_shouted: Bool }

fn Spelling.name(self) -> Name {
  name = "Fern{@gaps[0].text}tea{@gaps[1].text}mug"
  if @is_shouted { name.upper_ascii() } else { name }
}

fn Spelling.word_breaks(self) -> List<Bool> { @gaps.map(it => it != :joined) }

test "two names are one product's, or one set's, just when they have the same words" (
  one: Spelling,
  other: Spelling,
) {
  are_same = one.word_breaks() == other.word_breaks()
  first = Product { ..mug, name: one.name(), set_name: one.name() }
  second = Product { ..mug, name: other.name(), set_name: other.name() }

  var plan = shop_of([], stockroom: [first])
  expect (plan.slot_named(second.name) is not none) == are_same
  expect (importing.read_into(edit plan, writing.write([second])).updated == 1) == are_same

  var empty = Plan()
  both = writing.write([first, second])
  is_refused = (importing.read_into(edit empty, both).added == 0) catch _ { true }
  expect is_refused == are_same

  apart = shop_of([(shelf_a(10), [first]), (shelf_b(10), [second])])
  expect checks.separated_sets(apart).size == if are_same { 1 } else { 0 }
}

test "two names are one shelf's, or one fixture's, just when they have the same spaces too" (
  one: Spelling,
  other: Spelling,
) {
  are_same = one.gaps == other.gaps
  first = Shelf { ..shelf_a(10), name: one.name(), fixture: one.name() }
  second = Shelf { ..first, fixture: other.name() }
  expect (shop_of([(first, [])]).shelf_named(other.name()) is not none) == are_same
  expect layout.fixtures(shop_of([(first, []), (second, [])])).size == if are_same { 1 } else { 2 }
}
