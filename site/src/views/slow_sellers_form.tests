// Slow sellers as the page shows them, from the form to the list.
import test_tabs { BrowserTab, css, open_tab }
import ../page_helpers {
  fill, names_on, open_with, profits, select, stockroom, stored_text, tickets_on, top_profits,
}
import ../rules/plan { Plan }
import ../rules/product { Name, Product, Profit, Rate, Sales }
import ../rules/samples { cup, mug, pen, selling, shelf_a, shelf_b, shop_of, tea }

with test_tabs

const field = "Earning less than"

fn ask(tab: BrowserTab, figure: Str? = none) {
  tab.click("Find slow sellers")
  if figure is some(typed) { fill(tab, [(field, typed)]) }
  tab.click("Show the list")
}

fn listed(tab: BrowserTab) -> List<Text> { tab.texts(css(".slow-sellers li")) }

fn separations(tab: BrowserTab) -> List<Text> { tab.texts(css(".slow-sellers .separates")) }

fn offers_nothing(tab: BrowserTab) -> Bool {
  tab.is_visible("No slow sellers to take off") and not tab.is_visible("Take these off")
}

fn ware(name: Name, sells: Rate = 6, profit: Profit = 4) -> Product {
  selling(Product { ..mug, name, profit }, sells)
}

// B is added first, though staff pass A first.
fn first_shop() -> Plan {
  shop_of(
    [
      (shelf_b(60), [ware("Kite", sells: 1), ware("Map", profit: 0)]),
      (shelf_a(60), [ware("Pen", sells: 1), mug, ware("Cup", sells: 2, profit: 2)]),
    ],
    rows: [1, 1, 2, 2, 1],
    stockroom: [ware("Bell", sells: 1)],
  )
}

const first_list: List<Text> = [
  "Map, from B, earns £0.00 a day",
  "Pen, from A, earns £4.00 a day",
  "Cup, from A, earns £4.00 a day",
  "Kite, from B, earns £4.00 a day",
]

test "what's listed comes off, in one step for Undo" {
  tab = open_with(first_shop())
  saved = stored_text(tab)
  ask(tab)
  expect listed(tab) == first_list and separations(tab).is_empty()
  expect profits(tab) == ["£0.00 before, £0.00 after", "£4.00 before, £16.00 after"]
  tab.click("Close")
  expect stored_text(tab) == saved and tab.is_disabled("Undo")

  ask(tab)
  tab.click("Take these off")
  expect tab.count(css("dialog[open]")) == 0 and tab.is_visible("Sent 4 products to the stockroom.")
  expect names_on(tab, "A") == ["Mug"] and tickets_on(tab, "A") == ["holds 6"]
  expect names_on(tab, "B").is_empty() and top_profits(tab) == ["£0.00", "£16.00"]
  expect stockroom(tab).sorted() == ["Bell", "Cup", "Kite", "Map", "Pen"]

  ask(tab)
  expect offers_nothing(tab)
  tab.click("Close")
  tab.click("Undo")
  expect stored_text(tab) == saved and tab.is_disabled("Undo")
}

test "earnings are compared with the figure before they're rounded" {
  wares: List<Product> = [
    ware("Pen", sells: 1, profit: 5),
    ware("Cup", sells: 1.4, profit: 3.57),
    ware("Jar", sells: 0),
  ]
  tab = open_with(shop_of([(shelf_a(60), wares)]))
  under_five: List<Text> = ["Jar, from A, earns £0.00 a day", "Cup, from A, earns £5.00 a day"]
  ask(tab)
  expect listed(tab) == under_five
  tab.click("Close")
  ask(tab, figure: "5.01")
  expect listed(tab) == under_five + ["Pen, from A, earns £5.00 a day"]
  expect profits(tab)[1] == "£0.00 before, £10.00 after"
  tab.click("Close")
  ask(tab, figure: "0")
  expect offers_nothing(tab)
}

test "a figure that isn't from 0 to 1,000 is refused under its field" {
  tab = open_with(first_shop())
  typed = each("-1", "1000.01", "abc", "")
  ask(tab, figure: typed)
  messages = tab.texts(css(".field .field-error"))
  expect tab.count(css(".slow-sellers")) == 0 and messages.size == 1
  expect typed.to_float() is none or messages == ["Enter 0 to 1,000."]

  fill(tab, [(field, "1000")])
  tab.click("Show the list")
  expect listed(tab) == first_list + ["Mug, from A, earns £24.00 a day"]
}

test "only the chosen day's sales count, and not what fits or how often it's restocked" {
  weekend_pen = Product { ..pen, sales: Sales { ..pen.sales, weekday: 1, weekend: 6 } }
  weekday_cup = Product { ..cup, sales: Sales { ..cup.sales, weekday: 6, weekend: 1 } }
  kite = Product { ..mug, name: "Kite", height: 40, sales: Sales { ..mug.sales, weekday: 6 } }
  tab = open_with(
    shop_of([(shelf_b(60), [kite]), (shelf_a(60), [weekend_pen, weekday_cup])], rows: [1, 2, 2])
  )

  tab.type("Staff restock", each("once a day", "every 7 days"))
  ask(tab)
  expect listed(tab) == ["Cup, from A, earns £4.00 a day"]
  tab.click("Close")
  tab.click("Weekday")
  ask(tab)
  expect listed(tab) == ["Pen, from A, earns £4.00 a day"]
}

fn keep(tab: BrowserTab, name: Str) {
  select(tab, name)
  tab.click("Keep here")
}

test "a product that's marked Keep here stays, with its mark" {
  tab = open_with(first_shop())
  for name in ["Pen", "Map"] { keep(tab, name) }
  ask(tab)
  expect listed(tab) == ["Cup, from A, earns £4.00 a day", "Kite, from B, earns £4.00 a day"]
  expect profits(tab)[1] == "£4.00 before, £12.00 after"
  tab.click("Take these off")
  expect names_on(tab, "A") == ["Pen", "Mug"] and names_on(tab, "B") == ["Map"]
  for name in ["Pen", "Map"] {
    select(tab, name)
    expect tab.is_checked("Keep here")
  }
}

test "a list says that it separates a set, unless all of the set comes off" {
  tab = open_with(shop_of([(shelf_a(60), [selling(tea("Cup"), 1), selling(tea("Pot"), 3)])]))
  ask(tab)
  expect listed(tab) == ["Cup, from A, earns £4.00 a day"]
  expect separations(tab) == ["Separates Tea"]
  tab.click("Close")
  ask(tab, figure: "13")
  expect listed(tab) == ["Cup, from A, earns £4.00 a day", "Pot, from A, earns £12.00 a day"]
  expect separations(tab).is_empty()
}

test "the totals count the rows that no longer hang over the end" {
  tab = open_with(shop_of([(shelf_a(20), [ware("Pen", sells: 1), mug])], rows: [2, 2]))
  expect tab.count(css(".spare.over")) == 1
  ask(tab)
  expect listed(tab) == ["Pen, from A, earns £4.00 a day"]
  expect profits(tab) == ["£24.00 before, £0.00 after", "£0.00 before, £4.00 after"]
  tab.click("Take these off")
  expect tickets_on(tab, "A") == ["holds 6"] and tab.count(css(".spare.over")) == 0
  expect top_profits(tab) == ["£0.00", "£4.00"]
}

test "a list can't be taken off once another tab has changed the plan or the day" {
  tab = open_with(first_shop())
  ask(tab)
  expect not tab.is_visible(refusal) and not tab.is_disabled("Take these off")

  other = open_tab("/")
  each(keep(other, "Cup"), other.click("Weekday"))
  expect tab.is_visible(refusal) and tab.is_disabled("Take these off")
  expect listed(tab) == first_list
  expect names_on(other, "A") == ["Pen", "Mug", "Cup"] and names_on(other, "B") == ["Kite", "Map"]

  tab.click("Back")
  tab.click("Show the list")
  expect listed(tab) != first_list and not tab.is_disabled("Take these off")
}

test "at its opening, the example shop has no slow seller under 5, and three under 16" {
  tab = open_tab("/")
  tab.click("Exhibition opening")
  ask(tab)
  expect offers_nothing(tab)
  tab.click("Close")
  ask(tab, figure: "16")
  expect listed(tab) == [
    "Bird spotter, from Books, earns £11.20 a day",
    "Jigsaw, from Toys, earns £15.00 a day",
    "Glass vase, from China, earns £15.00 a day",
  ]
  expect profits(tab) == ["£287.05 before, £287.05 after", "£267.20 before, £308.40 after"]
  tab.click("Take these off")
  expect top_profits(tab) == ["£287.05", "£308.40"]
}

test "a required product isn't suggested, however little it earns" {
  guide = Product { ..ware("Guide", profit: 0), is_required: true }
  tab = open_with(shop_of([(shelf_a(60), [guide, ware("Pen", sells: 1)])]))
  ask(tab)
  expect listed(tab) == ["Pen, from A, earns £4.00 a day"]
  tab.click("Take these off")
  expect names_on(tab, "A") == ["Guide"]
}

test "the figure lasts until a reload, and is apart from the cost of a move" {
  tab = open_with(first_shop())
  ask(tab, figure: "8")
  tab.click("Close")
  tab.click("Plan a changeover")
  expect tab.value("Cost of moving a product") == "5.00"
  tab.click("Cancel")
  tab.click("Find slow sellers")
  expect tab.value(field) == "8.00"
  tab.reload()
  tab.click("Find slow sellers")
  expect tab.value(field) == "5.00"
}

test "of two tabs that each have a list, only the first to take it off can" {
  (first, second) = (open_with(first_shop()), open_tab("/"))
  ask(first)
  ask(second, figure: "1")
  second.click("Take these off")
  expect first.is_visible(refusal) and first.is_disabled("Take these off")
  expect stockroom(first) == ["Map", "Bell"] and stockroom(second) == ["Map", "Bell"]
}

test "a long list fits a phone, with its buttons in sight" {
  tab = open_tab("/")
  tab.resize(360, 740)
  ask(tab, figure: "1000")
  button = tab.bounding_box("Take these off")
  expect not tab.overflows_horizontally(css("dialog")) and button.y + button.height <= 740.0
}
