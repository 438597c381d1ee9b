// Files for the tests of reading and importing.
import ../plan { Plan }
import ../samples { csv_header }
import ./importing { read_into }

// The page tests have these in lower case, so here they try that capitals make no difference.
pub const columns = csv_header.upper_ascii()

pub fn listing(names: [Str]) -> Text {
  "{columns}\n"
    + names.map(it => if it.is_empty() { "" } else { "{it},1,1,1,1,1,1,1,1" }).join("\n")
}

pub fn refusal(text: Str) -> Text {
  var plan = Plan()
  _ = read_into(edit plan, text) catch e { return e.reason }
  "accepted"
}
