// What the manager knows about a product. The upper limits are far beyond any gift shop's needs,
// and are there to catch a slip of the finger.
import json { Json }

pub type Tenths = Decimal(1)
pub type Money = Decimal(2)

pub type Name = Text where not it.is_blank(), "Enter a name."

// In centimeters, so its `units` are millimeters.
pub type Length = Tenths where 0.1 <= it <= 1000, "Enter 0.1 to 1,000 cm."

// Units sold in a day.
pub type Rate = Tenths where 0 <= it <= 10_000, "Enter 0 to 10,000 a day."
pub type Profit = Money where 0 <= it <= 10_000, "Enter 0 to 10,000."

pub table Day | label: Str           | phrase: Str {
  weekday     | "Weekday"            | "a weekday"
  weekend     | "Weekend"            | "a weekend day"
  holiday     | "School holiday"     | "a school holiday"
  opening     | "Exhibition opening" | "an opening day"
}

pub Day is Json

pub data Sales { weekday: Rate, weekend: Rate, holiday: Rate, opening: Rate }

pub fn Sales.on(self, day: Day) -> Rate {
  match day {
    :weekday => @weekday
    :weekend => @weekend
    :holiday => @holiday
    :opening => @opening
  }
}

// A product's shape and color only decide how it's drawn.
pub type Shape =
  | box
  | book
  | card
  | mug
  | teapot
  | vase
  | globe
  | jar
  | tube
  | bag
  | bear
  | dinosaur
  | cat

pub type Color = blue | teal | green | gold | orange | red | pink | purple | brown | slate

pub data Product {
  name: Name,
  width: Length,
  height: Length,
  depth: Length,
  profit: Profit,
  sales: Sales,
  is_stackable: Bool = false,
  is_breakable: Bool = false,
  is_required: Bool = false,
  // Products that name the same set belong side by side. It's blank for one that stands alone.
  set_name: Text = "",
  shape: Shape = :box,
  color: Color = :blue,
}
