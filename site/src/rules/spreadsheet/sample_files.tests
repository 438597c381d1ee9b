// Files for the tests of reading and importing.
import ../plan { Plan }
import ./importing { read_into }

pub const columns = "Name,Width,Height,Depth,Profit,Weekday,Weekend,Holiday,Opening"

pub fn listing(names: [Str]) -> Text {
  "{columns}\n"
    + names.map(it => if it.is_empty() { "" } else { "{it},1,1,1,1,1,1,1,1" }).join("\n")
}

pub fn refusal(text: Str) -> Text {
  var plan = Plan()
  _ = read_into(edit plan, text) catch e { return e.reason }
  "accepted"
}
