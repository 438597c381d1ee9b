import ./samples { mug, plan_of }

const columns = "Name,Width,Height,Depth,Profit,Weekday,Weekend,Holiday,Opening"

test "any product reads back as it was written" (drawn: Product) {
  written = Product { ..drawn, name: `=Mug, "large"`, set_name: "Thé" }
  var plan = Plan()
  expect read_into(edit plan, write([written])) == Imported { added: 1 }
  expect plan.slots[0].product == written
}

test "new figures keep a product's place and its marks" {
  var plan = plan_of([(Product { ..mug, is_required: true, set_name: "Tea" }, 3)])
  imported = read_into(edit plan, "{columns}\nMUG,1,2,3,4,5,6,7,8\n,,,,,,,,\nPen,1,1,1,1,1,1,1,1")
  expect imported == Imported { added: 1, updated: 1 }
  slot = plan.slots[0]
  expect slot.product.sales == Sales { weekday: 5, weekend: 6, holiday: 7, opening: 8 }
  expect slot.product.is_required and slot.product.set_name == "Tea"
  expect slot.shelf_id == 1 and slot.rows == 3
}

test "a file with semicolons and decimal commas is read" {
  var plan = Plan()
  _ = read_into(edit plan, "{columns.replace(",", ";")}\nPen;1,5;1;1;0,75;1;1;1;1")
  expect plan.slots[0].product.width == 1.5 and plan.slots[0].product.profit == 0.75
}

fn refusal(text: Str) -> Text {
  var plan = Plan()
  _ = read_into(edit plan, text) catch e { return e.reason }
  "accepted"
}

expect refusal("{columns}\nPen,1,1,1,1,1,1,1,1\nMug,0,1,1,1,1,1,1,1")
  == "Line 3, width: Enter 0.1 to 1,000 cm."

expect refusal("name\nPen") == "Line 2, width: there's no column with this name"

expect refusal("{columns},Breakable\nPen,1,1,1,1,1,1,1,1,very")
  == "Line 2, breakable: Enter yes or no."
