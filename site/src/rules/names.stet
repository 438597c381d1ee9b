// Which spellings count as one name. Capitals and the spaces around a name never matter. There are
// two rules for the spaces inside it, and the difference is meant.
import text_search
import unicode

// A run of spaces counts as one. These names also come from a till's files, and the page shows a
// run as one, so nobody could see why an import had missed a product or a set was split in two.
pub fn product_or_set_key(name: Str) -> Text { single_spaced(unicode.name_key(name)) }

// Every space inside the name counts. These names never come from a till, and counting a run as one
// would now join fixtures that a saved plan has apart.
pub fn shelf_or_fixture_key(name: Str) -> Text { unicode.name_key(name) }

// In a search, a run of spaces counts as one, whatever kind of name it is.
pub fn is_found_by(name: Str, search: Str) -> Bool {
  text_search.contains(single_spaced(name), single_spaced(search))
}

fn single_spaced(name: Str) -> Text { unicode.words(name).join(" ") }
