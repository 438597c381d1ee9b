// A changeover as the page shows it, from its form to its proposal.
import test_tabs { BrowserTab, css, open_tab, role, wait }
import ../page_helpers {
  fill, names_on, open_with, profits, select, stockroom, stored_text, tickets_on, top_profits,
}
import ../rules/plan { Plan }
import ../rules/product { Length, Product, Sales }
import ../rules/samples { cup, mug, pen, shelf_a, shelf_b, shop_of, tea, vase, with_kept }
import ../rules/shelf { Shelf }

with test_tabs

const figure = "Cost of moving a product"
const stale = "The plan or the day has changed since this was proposed, so it can’t be made."

fn tick(tab: BrowserTab, name: Str) { tab.click(css("[role=option] b", text: name)) }

fn ticked(tab: BrowserTab) -> List<Text> { tab.texts(css("[aria-checked=true] b")) }

// Each of `ticks` is ticked, or unticked if it started ticked.
fn propose(tab: BrowserTab, ticks: [Str] = [], move_cost: Str? = none) {
  tab.click("Plan a changeover")
  for name in ticks { tick(tab, name) }
  if move_cost is some(typed) { fill(tab, [(figure, typed)]) }
  tab.click("Propose changes")
  wait(1s)
}

// Each shelf's name, and then its lines.
fn listed(tab: BrowserTab) -> List<Text> { tab.texts(css(".proposal section :is(h3, li, p)")) }

fn left_out(tab: BrowserTab) -> List<Text> { tab.texts(css(".left-out")) }

fn pens_and_cups() -> Plan {
  shop_of(
    [(shelf_a(40), [pen]), (Shelf { ..shelf_b(20), headroom: 15 }, [cup])],
    rows: [3, 2],
    stockroom: [Product { ..mug, height: 20 }, Product { ..mug, name: "Bell" }],
  )
}

test "what a proposal lists is made, in one step for Undo" {
  tab = open_with(pens_and_cups())
  saved = stored_text(tab)
  propose(tab, ticks: ["Mug"])
  lines: List<Text> = ["A", "Pen, 2 rows, was 3", "Mug, 2 rows, from the stockroom"]
  expect listed(tab) == lines and left_out(tab).is_empty()
  expect profits(tab) == ["£0.00 before, £0.00 after", "£48.00 before, £24.00 after"]
  expect stored_text(tab) == saved

  tab.click("Make these changes")
  expect tab.is_visible("These changes have been made.") and listed(tab) == lines
  expect not tab.is_visible("Make these changes") and not tab.is_visible(stale)
  tab.click("Close")
  expect top_profits(tab) == ["£0.00", "£24.00"] and stockroom(tab) == ["Bell"]
  expect names_on(tab, "A") == ["Pen", "Mug"] and tickets_on(tab, "A") == ["holds 6", "holds 6"]

  propose(tab)
  expect tab.is_visible("Nothing to change") and not tab.is_visible("Make these changes")
  tab.click("Close")
  tab.click("Undo")
  expect stored_text(tab) == saved and tab.is_disabled("Undo")
}

test "the proposal alone is printed, before the changes are made or after" {
  tab = open_with(pens_and_cups())
  propose(tab, ticks: ["Mug"])
  if each(false, true) { tab.click("Make these changes") }
  controls = ["Print this", "Close", "Watch it sell"]
  expect controls.all(it => tab.is_visible(it)) and not tab.is_disabled("Print this")
  tab.set_printing(true)
  expect not controls.any(it => tab.is_visible(it))
  expect tab.is_visible("Pen, 2 rows, was 3") and tab.is_visible("£48.00 before, £24.00 after")
}

test "a proposal can't be made once another tab has changed the plan or the day" {
  tab = open_with(pens_and_cups())
  propose(tab, ticks: ["Mug"])
  expect not tab.is_visible(stale) and not tab.is_disabled("Make these changes")

  other = open_tab("/")
  select(other, "Cup")
  other.click(each("One row fewer", "Weekday"))
  expect tab.is_visible(stale) and tab.is_disabled("Make these changes")
  expect profits(tab) == ["£0.00 before, £0.00 after", "£48.00 before, £24.00 after"]
  expect stockroom(other) == ["Mug", "Bell"]
}

test "a hazard is mended at any cost, unless a kept product is in the way" {
  low = Shelf { ..shelf_b(10), elevation: 110 }
  tab = open_with(shop_of([(shelf_a(10), [pen]), (low, [vase])]))
  propose(tab, move_cost: "1000")
  expect listed(tab) == ["A", "Vase, 1 row, from B", "B", "Pen, 1 row, from A"]
  tab.click("Close")

  wider = shop_of([(shelf_a(10), [pen]), (Shelf { ..low, width: 20 }, [vase])])
  again = open_with(with_kept(wider, ["Pen"]))
  propose(again)
  expect again.is_visible("Nothing to change")
  expect again.texts(css(".finding b")).has("Toddlers can reach Vase")
}

test "a product moves for a penny, and not for a tie" {
  slow_cup = Product { ..cup, sales: Sales { ..cup.sales, weekend: 3 } }
  tab = open_with(with_kept(shop_of([(shelf_a(20), [pen, slow_cup]), (shelf_b(20), [])]), ["Cup"]))
  propose(tab, move_cost: "11.99")
  expect listed(tab) == ["A", "Cup, 1 row", "B", "Pen, 2 rows, from A"]
  expect profits(tab)[0] == "£12.00 before, £0.00 after"
  tab.click("Close")
  propose(tab, move_cost: "12")
  expect tab.is_visible("Nothing to change")
}

fn open_tea_shop(width: Length) -> BrowserTab {
  plan = shop_of(
    [(shelf_a(width), [tea("Cup"), Product { ..pen, profit: 5 }]), (shelf_b(10), [tea("Saucer")])],
    stockroom: [tea("Pot")],
  )

  open_with(with_kept(plan, ["Pen"]))
}

test "a set is brought together, though more profit is missed" {
  tab = open_tea_shop(40)
  propose(tab, ticks: ["Pot"])
  expect listed(tab) == [
    "A", "Cup, 1 row", "Saucer, 1 row, from B", "Pot, 1 row, from the stockroom", "Pen, 1 row",
    "B", "Empty",
  ]
  expect profits(tab) == ["£39.00 before, £51.00 after", "£24.00 before, £0.00 after"]
}

test "a set that can't all stand together stays as it is" {
  tab = open_tea_shop(30)
  propose(tab, ticks: ["Pot"])
  expect listed(tab) == ["A", "Cup, 1 row", "Pen, 2 rows, was 1"]
  expect left_out(tab) == ["Left in the stockroom: Pot."]
  tab.click("Make these changes")
  expect tab.texts(css(".finding b")).has("Tea is separated")
}

test "a required product comes in before one that earns more" {
  plan = shop_of([(shelf_a(20), [pen])], rows: [2], stockroom: [
    Product { ..mug, profit: 10 },
    Product { ..mug, name: "Guide", profit: 1, is_required: true },
    Product { ..mug, name: "Kite", height: 40 },
  ])

  tab = open_with(plan)
  propose(tab, ticks: ["Mug", "Kite"])
  expect listed(tab) == ["A", "Pen, 1 row, was 2", "Guide, 1 row, from the stockroom"]
  expect left_out(tab) == ["Left in the stockroom: Mug and Kite."]
  expect profits(tab) == ["£0.00 before, £15.00 after", "£90.00 before, £84.00 after"]

  tab.click("Back")
  expect ticked(tab) == ["Mug", "Guide", "Kite"]
  tick(tab, "Guide")
  tab.click("Propose changes")
  wait(1s)
  expect listed(tab) == ["A", "Pen, 1 row, was 2", "Mug, 1 row, from the stockroom"]
  expect left_out(tab) == ["Left in the stockroom: Kite."]
  expect profits(tab) == ["£0.00 before, £42.00 after", "£90.00 before, £30.00 after"]
}

fn three_on_a() -> Plan {
  shop_of([(shelf_a(20), [pen, cup, Product { ..mug, name: "Jar" }]), (shelf_b(10), [])])
}

test "overhang is cleared at any cost" {
  tab = open_with(with_kept(three_on_a(), ["Pen", "Cup"]))
  propose(tab, move_cost: "1000")
  expect listed(tab) == ["A", "Pen, 1 row", "Cup, 1 row", "B", "Jar, 1 row, from A"]
  expect profits(tab)[0] == "£48.00 before, £36.00 after"
}

test "overhang that can't be cleared blocks a changeover, and the shelf's card is the same" {
  tab = open_with(three_on_a())
  card = tab.texts(css(".suggestion"))
  marked = open_with(with_kept(three_on_a(), ["Pen", "Cup", "Jar"]))
  expect card.size == 1 and marked.texts(css(".suggestion")) == card
  propose(marked)
  expect marked.texts(css(".blocked li")) == ["A can’t hold one row of each of its products."]
  expect listed(marked).is_empty() and not marked.is_visible("Make these changes")
}

test "the example shop is ready for its opening" {
  tab = open_tab("/")
  tab.click("Exhibition opening")
  propose(tab, ticks: ["Giants mug", "Amber globe"])
  expect profits(tab) == ["£287.05 before, £155.00 after", "£267.20 before, £0.00 after"]
  tab.click("Make these changes")
  tab.click("Close")
  expect top_profits(tab) == ["£155.00", "£0.00"] and tab.count(css(".standing")) == 21
  expect tab.count(css(".suggestion, .stuck, .spare.over, .unit.hollow")) == 0
  expect tab.count(css(".finding:not([data-kind=sell_out])")) == 0
}

test "required products start ticked, a set is ticked as one, and a search loses no tick" {
  guide = Product { ..mug, name: "Guide", is_required: true }
  tab = open_with(shop_of([(shelf_a(90), [tea("Cup")])], stockroom: [
    tea("Pot"),
    guide,
    pen,
    tea("Jug"),
  ]))
  tab.click("Plan a changeover")
  expect ticked(tab) == ["Guide"]
  tab.type("Products to bring in", "JU")
  expect tab.texts(css("[role=option] b")) == ["Jug"]
  tab.press("enter")
  tab.type("Products to bring in", "tea")
  expect ticked(tab) == ["Pot", "Jug"] and tab.is_visible("3 of 4 ticked")
  tab.type("Products to bring in", "")
  tick(tab, "Pot")
  expect ticked(tab) == ["Guide"]
}

test "a set starts ticked if one of it that's in the stockroom is required" {
  required = Product { ..tea("Pot"), is_required: true }
  tab = open_with(shop_of([], stockroom: [tea("Jug"), pen, required]))
  tab.click("Plan a changeover")
  expect ticked(tab) == ["Jug", "Pot"]
  tick(tab, "Jug")
  expect ticked(tab).is_empty()
}

test "the cost of a move starts at 5, and has to be from 0 to 1,000" {
  tab = open_with(pens_and_cups())
  tab.click("Plan a changeover")
  expect tab.value(figure) == "5.00"
  typed = each("1000.01", "-1", "", "five")
  fill(tab, [(figure, typed)])
  tab.click("Propose changes")
  wait(1s)
  messages = tab.texts(css(".field .field-error"))
  expect tab.count(css(".proposal")) == 0 and messages.size == 1
  expect typed.to_float() is none or messages == ["Enter 0 to 1,000."]

  fill(tab, [(figure, "0")])
  tab.click("Propose changes")
  wait(1s)
  expect tab.count(css(".proposal")) == 1
}

test "the next changeover starts with the last cost that was used, and not one that was canceled" {
  tab = open_with(pens_and_cups())
  propose(tab, move_cost: "8")
  tab.click("Close")
  tab.click("Plan a changeover")
  fill(tab, [(figure, each("", "9"))])
  tab.click("Cancel")
  tab.click("Plan a changeover")
  expect tab.value(figure) == "8.00"
}

test "of two tabs that each have a proposal, only the first to make it can" {
  (first, second) = (open_with(pens_and_cups()), open_tab("/"))
  propose(first, ticks: ["Mug"])
  propose(second, ticks: ["Bell"])
  second.click("Make these changes")
  expect first.is_visible(stale) and first.is_disabled("Make these changes")
  expect stockroom(first) == ["Mug"] and stockroom(second) == ["Mug"]
}

test "Escape asks before it loses the ticks or the cost" {
  tab = open_with(pens_and_cups())
  tab.click("Plan a changeover")
  each(tick(tab, "Mug"), fill(tab, [(figure, "7")]))
  entered = (ticked(tab), tab.value(figure))
  tab.press("escape")
  tab.click("Keep editing")
  expect (ticked(tab), tab.value(figure)) == entered
}

test "the form and the proposal fit a phone" {
  tab = open_tab("/")
  tab.resize(360, 740)
  tab.click("Plan a changeover")
  expect not tab.overflows_horizontally(css("dialog"))
  tab.click("Propose changes")
  wait(1s)
  button = tab.bounding_box("Make these changes")
  expect not tab.overflows_horizontally(css("dialog")) and button.y + button.height <= 740.0
}
