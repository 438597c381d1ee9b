import test_tabs { BrowserTab, css, open_tab }
import ../page_helpers { names_on, open_with, select, stockroom, store_unheard, tickets_on }
import ../rules/product { Product, Sales }
import ../rules/samples { ledge, mug, pen, shelf_a, shelf_b, shop_of, tea, vase }

with test_tabs

const atlas = Product { ..mug, name: "Atlas", width: 30, profit: 1 }
const bust = Product { ..mug, name: "Bust", width: 30, profit: 20 }
const tea_cup = tea("Cup")
const tea_saucer = tea("Saucer")

fn suggestions(tab: BrowserTab) -> List<Text> { tab.texts(css(".suggestion :is(h3, p, small, b)")) }

test "each of the example's troubles is listed, and pressing one selects its product" {
  tab = open_tab("/")
  expect tab.texts(css(".finding span > *")) == [
    "Toddlers can reach Snow globe",
    "It’s breakable, and Toys is 55 cm up.",
    "Plush diplodocus needs a shelf",
    "It’s required, but is in the stockroom.",
    "Fern tea set is separated",
    "It’s split between China and Gifts.",
    "Cave bear won’t last",
    "Sells out at 16:00, missing £14.50 a day.",
    "Pocket dinosaur won’t last",
    "Sells out at 16:00, missing £9.60 a day.",
  ]
  tab.click(css(".finding[data-kind=separated]"))
  expect tab.texts(css(".inspector h2")) == ["Fern tea tin"]
}

test "the soonest sell-out is listed first" {
  tab = open_tab("/")
  tab.click("School holiday")
  expect tab.texts(css(".finding[data-kind=sell_out] small")) == [
    "Sells out at 13:12, missing £43.20 a day.",
    "Sells out at 13:41, missing £50.75 a day.",
    "Sells out at 14:48, missing £52.00 a day.",
  ]
}

test "a suggestion does what it says, once, and can be undone" {
  tab = open_tab("/")
  expect suggestions(tab)[..4] == [
    "Exhibition is 7 cm too full",
    "Give up 1 row of Poster",
    "Holds 8 · Lasts",
    "Costs no profit",
  ]
  tab.double_click("Make this change on Exhibition")
  expect tab.texts(css(".spare"))[0] == "Full"
  tab.click("Undo")
  expect tab.texts(css(".spare"))[0] == "7 cm too full" and tab.is_disabled("Undo")
}

test "a trade of rows gains what it promised" {
  tab = open_tab("/")
  expect suggestions(tab)[4..10] == [
    "Toys could earn more",
    "Give up 1 row of Snow globe", "Holds 3 · Sells out at 16:00",
    "Add 1 row of Cave bear", "Holds 9 · Only just lasts",
    "Gains £9.60 a day",  // That's two bears at 7.25, less one globe at 4.90.
  ]
  tab.click("Make this change on Toys")
  expect tickets_on(tab, "Toys") == ["holds 9", "3 · out 16:00", "holds 6"]
  expect tab.texts(css(".totals dd"))[2] == "£14.50"
}

test "a required product keeps its last row, even at a cost" {
  tab = open_with(shop_of([(ledge, [bust, Product { ..atlas, is_required: true }])]))
  expect suggestions(tab)[1..] == [
    "Take off Bust",
    "It goes back to the stockroom",
    "Earns £60.00 a day less than if every row fitted",
  ]
  tab.click("Make this change on Ledge")
  expect names_on(tab, "Ledge") == ["Atlas"] and stockroom(tab) == ["Bust"]
}

test "it keeps it even if another tab has only just made it required" {
  tab = open_with(shop_of([(ledge, [bust, atlas])]))
  expect tab.is_visible("Take off Atlas")
  newer = shop_of([(ledge, [bust, Product { ..atlas, is_required: true }])])
  store_unheard(tab, newer)
  tab.click("Make this change on Ledge")
  expect tab.is_visible("The plan has changed since that was suggested.")
  expect names_on(tab, "Ledge") == ["Bust", "Atlas"]
}

test "nothing is suggested if the required products alone don't fit" {
  tab = open_with(shop_of([(ledge, [bust, atlas].map(it => Product { ..it, is_required: true }))]))
  expect suggestions(tab).is_empty() and tab.count(css(".stuck")) == 1
}

test "a product that's too tall is reported, and a sound plan is called ready" {
  tab = open_with(shop_of([(ledge, [Product { ..mug, height: 26 }])], rows: [2]))
  expect tab.is_visible("It’s too tall for Ledge.") and tickets_on(tab, "Ledge") == ["too tall"]
  expect tab.is_visible("Empty from opening, missing £24.00 a day.")
  expect not tab.is_visible("Ready for a weekend day")
  expect open_with(shop_of([(ledge, [mug])], rows: [2])).is_visible("Ready for a weekend day")
}

test "a plan isn't ready while a shelf is too full, even if nothing sells out" {
  tab = open_with(shop_of([(ledge, [mug])], rows: [6]))
  expect not tab.is_visible("Ready for a weekend day")
  tab.click("Make this change on Ledge")
  expect tab.is_visible("Ready for a weekend day")
}

test "a row that's given up costs the same, even if its product alone overfills the shelf" {
  hit = Product { ..mug, sales: Sales { ..mug.sales, weekend: 99 } }
  for plan in [
    shop_of([(ledge, [hit, Product { ..hit, name: "Jug" }])], rows: [3, 3]),
    shop_of([(ledge, [hit])], rows: [6]),
  ] {
    // The sixth row would hold three mugs at 4.00.
    expect suggestions(open_with(plan)).last() == "Earns £12.00 a day less than if every row fitted"
  }

  beside_jug = open_with(shop_of([(ledge, [hit, Product { ..mug, name: "Jug" }])], rows: [6, 1]))
  expect suggestions(beside_jug).last() == "Earns £24.00 a day less than if every row fitted"
}

test "a suggestion is worked out, described and followed for the chosen day" {
  tab = open_with(shop_of([(ledge, [Product { ..mug, profit: 1 }])]))
  tab.click("Weekday")
  expect suggestions(tab).is_empty()
  tab.click("School holiday")
  expect suggestions(tab)[1..]
    == ["Add 2 rows of Mug", "Holds 9 · Only just lasts", "Gains £5.00 a day"]
  tab.click("Exhibition opening")
  expect suggestions(tab)[1..]
    == ["Add 3 rows of Mug", "Holds 12 · Only just lasts", "Gains £9.00 a day"]
  tab.click("Make this change on Ledge")
  expect tickets_on(tab, "Ledge") == ["holds 12"] and suggestions(tab).is_empty()
}

test "a card lists every change that it makes, however many and large" {
  pin = Product { ..mug, width: 1, depth: 30 }
  tab = open_with(shop_of([(ledge, List.filled_by(6, n => Product { ..pin, name: "Pin {n}" }))]))
  expect tab.texts(css(".step p")) == List.filled_by(6, n => "Add 5 rows of Pin {n}")
  tab.click("Make this change on Ledge")
  expect tickets_on(tab, "Ledge") == List.filled(6, "holds 6")
}

test "each separated set is listed and marked, and keeps a plan from being ready" {
  names = ["Tea", "Chess", "Tea", "Chess"]
  tab = open_with(shop_of([(ledge, names.map(set_name => Product { ..mug, set_name, depth: 1 }))]))
  expect tab.texts(css(".finding b")) == ["Tea is separated", "Chess is separated"]
  expect tab.texts(css(".finding small"))
    == List.filled(2, "Another product stands in its midst on Ledge.")
  expect tab.count(css(".standing .apart")) == 4
  expect not tab.is_visible("Ready for a weekend day")
}

test "a hazard alone, or a required product with no shelf, keeps a plan from being ready" {
  var plan = shop_of([(ledge, [Product { ..mug, is_breakable: true }])], rows: [2])
  expect open_with(plan).is_visible("Ready for a weekend day")
  if each(false, true) {
    plan.shop.toddler_reach = 140
  } else {
    plan.add_product(Product { ..atlas, is_required: true })
  }

  expect not open_with(plan).is_visible("Ready for a weekend day")
}

test "a plan is only ready for the days on which nothing sells out" {
  tab = open_with(shop_of([(ledge, [mug])]))
  expect not tab.is_visible("Ready for a weekend day")
  tab.click("Weekday")
  expect tab.is_visible("Ready for a weekday")
}

test "a card adds rows of a breakable only above toddlers' reach" {
  dear = Product { ..vase, profit: 10 }
  expect suggestions(open_with(shop_of([(shelf_a(30, elevation: 110), [dear, pen])])))[1..]
    == ["Add 1 row of Pen", "Holds 6 · Only just lasts", "Gains £12.00 a day"]
  expect suggestions(open_with(shop_of([(shelf_a(30, elevation: 110.1), [dear, pen])])))[1..]
    == ["Add 1 row of Vase", "Holds 6 · Only just lasts", "Gains £30.00 a day"]
}

test "a low shelf with only a breakable gets no card, though rows can be added by hand" {
  var plan = shop_of([(shelf_a(30, elevation: 110), [Product { ..vase, profit: 10 }])])
  plan.add_product(pen)
  tab = open_with(plan)
  expect suggestions(tab).is_empty() and tab.is_visible("Vase won’t last")
  select(tab, "Vase")
  tab.press("=")
  expect tickets_on(tab, "A") == ["holds 6"]
}

test "where it costs no more, a stranger is taken off and a set is left alone" {
  products = each([pen, tea_cup, tea_saucer], [tea_cup, tea_saucer, pen])
  tab = open_with(shop_of([(shelf_a(25), products)]))
  expect suggestions(tab)[1..] == [
    "Take off Pen",
    "It goes back to the stockroom",
    "Earns £12.00 a day less than if every row fitted",
  ]
}

const cheap_saucer = Product { ..tea_saucer, profit: 3 }

test "a card that separates a set says so" {
  tab = open_with(shop_of([(shelf_a(25), [pen, tea_cup, cheap_saucer])]))
  expect suggestions(tab)[1..] == [
    "Take off Saucer",
    "It goes back to the stockroom",
    "Separates Tea",
    "Earns £9.00 a day less than if every row fitted",
  ]
  tab.click("Make this change on A")
  expect tab.is_visible("Tea is separated")
  expect tab.texts(css(".totals dd")) == ["6", "2 of 2", "£24.00", "£18.00"]
}

test "a card says nothing of a set that's separated already, or that it takes off whole" {
  apart = open_with(shop_of([(shelf_a(25), [tea_cup, pen, cheap_saucer])]))
  expect apart.texts(css(".suggestion p")) == ["Take off Saucer"]
  required = Product { ..pen, is_required: true }
  whole = open_with(shop_of([(shelf_a(10), [required, tea_cup, tea_saucer])]))
  expect whole.texts(css(".suggestion p")) == ["Take off Cup", "Take off Saucer"]
}

test "a card names each set that it separates once, however its name was typed" {
  (jug, king) = (
    Product { ..cheap_saucer, name: "Jug", set_name: " TEA" },
    Product { ..tea_cup, name: "King", set_name: "Chess" },
  )
  pawn = Product { ..king, name: "Pawn", profit: 1 }
  tab = open_with(shop_of([(shelf_a(20), [tea_cup, cheap_saucer, jug, king, pawn])]))
  expect tab.texts(css(".separates")) == ["Separates Tea", "Separates Chess"]
}

test "a card isn't followed if it has come to separate a set, unknown to this tab" {
  newer = shop_of([(shelf_a(25), [pen, tea_cup, cheap_saucer])])
  var older = copy newer
  older.add_product(Product { ..tea_cup, name: "Jug" })
  tab = open_with(older)
  expect tab.texts(css(".suggestion p")) == ["Take off Saucer"]
  store_unheard(tab, newer)
  tab.click("Make this change on A")
  expect tab.is_visible("The plan has changed since that was suggested.")
  expect tab.texts(css(".suggestion p")) == ["Take off Saucer", "Separates Tea"]
}

test "a set is split though one of its products spells it with two spaces" {
  one_space = Product { ..mug, name: "Cup", set_name: "Tea set" }
  two_spaces = Product { ..mug, name: "Pot", set_name: "Tea  set" }
  tab = open_with(shop_of([(shelf_a(10), [one_space]), (shelf_b(10), [two_spaces])]))
  expect tab.texts(css(".finding[data-kind=separated] :is(b, small)"))
    == ["Tea set is separated", "It’s split between A and B."]
}
