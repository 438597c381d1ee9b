// What a changeover's proposal and the list of slow sellers have in common, and where they differ.
import test_tabs { BrowserTab, css, open_tab, wait }
import ../page_helpers { fill, open_with, profits, store_unheard, top_profits }
import ../rules/plan { Plan }
import ../rules/samples { cup, mug, pen, selling, shelf_a, shop_of }

with test_tabs

table Kind     | opener: Str         | field: Str                 | submit: Str       | make: Str {
  changeover   | "Plan a changeover" | "Cost of moving a product" | "Propose changes" | "Make these changes"
  slow_sellers | "Find slow sellers" | "Earning less than"        | "Show the list"   | "Take these off"
}

table refusal_of(kind: Kind) -> Str {
  :changeover   => "The plan or the day has changed since this was proposed, so it can’t be made."
  :slow_sellers => "The plan or the day has changed since this list was made. Go back for a new one."
}

fn ask_for(tab: BrowserTab, kind: Kind, figure: Str = "5") {
  tab.click(kind.opener)
  fill(tab, [(kind.field, figure)])
  tab.click(kind.submit)
  wait(1s)
}

fn small_shop() -> Plan { shop_of([(shelf_a(30), [mug, selling(pen, 1)])]) }

fn totals(tab: BrowserTab) -> List<Text> { tab.texts(css(".totals dd")) }

// Returns the tab that did it.
fn change_to_euros_elsewhere() -> BrowserTab {
  other = open_tab("/")
  other.click("Shop settings")
  other.type("Currency", "Euros")
  other.click("Save")
  other
}

test "an offer's totals are rounded once, as those at the top of the page are" {
  tab = open_with(shop_of([(shelf_a(20), [mug, cup])]))
  tab.type("Staff restock", "every 7 days")
  expect tab.texts(css(".finding small"))
    == List.filled(2, "Sells out at 14:00, missing £22.29 a day.")
  expect top_profits(tab)[0] == "£44.57"
  ask_for(tab, :slow_sellers, figure: "25")
  expect tab.count(css(".slow-sellers li")) == 2
  expect profits(tab) == ["£44.57 before, £0.00 after", "£0.00 before, £48.00 after"]
}

test "a proposal keeps its currency, can be made once the plan is changed back, and stays open" {
  tab = open_with(small_shop())
  ask_for(tab, :changeover)
  expect tab.texts(css(".proposal li")) == ["Mug, 2 rows, was 1", "Pen, 1 row"]
  expect profits(tab)[0] == "£12.00 before, £0.00 after"

  other = change_to_euros_elsewhere()
  expect top_profits(tab)[0] == "€12.00" and profits(tab)[0] == "£12.00 before, £0.00 after"
  expect tab.is_visible(refusal_of(:changeover)) and tab.is_disabled("Make these changes")

  other.click("Undo")
  expect not tab.is_visible(refusal_of(:changeover))
  tab.click("Make these changes")
  expect tab.is_visible("These changes have been made.") and tab.is_visible("Mug, 2 rows, was 1")
  expect totals(tab)[..3] == ["9", "0 of 2", "£0.00"]
}

test "a list keeps its currency, can be taken off once the plan is changed back, and then closes" {
  tab = open_with(small_shop())
  ask_for(tab, :slow_sellers)
  expect tab.texts(css(".slow-sellers li")) == ["Pen, from A, earns £4.00 a day"]

  other = change_to_euros_elsewhere()
  expect tab.texts(css(".slow-sellers li")) == ["Pen, from A, earns £4.00 a day"]
  expect profits(tab) == ["£12.00 before, £12.00 after", "£0.00 before, £4.00 after"]
  expect tab.is_disabled("Take these off")

  other.click("Undo")
  tab.click("Take these off")
  expect tab.count(css("dialog[open]")) == 0
  expect totals(tab) == ["3", "1 of 1", "£12.00", "£4.00"]
}

test "an offer is refused if another tab has saved, though this one missed the news" {
  kind = each(Kind.all)
  tab = open_with(small_shop())
  ask_for(tab, kind)
  var renamed = small_shop()
  renamed.shop.name = "Annex"
  store_unheard(tab, renamed)
  expect not tab.is_visible(refusal_of(kind))

  tab.click(kind.make)
  expect tab.has_text(css(".toast"), refusal_of(kind))
  expect tab.texts(css("dialog footer [role=alert]")) == [refusal_of(kind)]
  expect tab.texts(css(".masthead hgroup p")) == ["Annex"]
  expect totals(tab)[0] == "6" and tab.is_disabled("Undo")
}

test "Escape closes an offer without asking, and each form remembers its own figure" {
  tab = open_with(small_shop())
  for (kind, figure) in [(Kind.changeover, "7"), (Kind.slow_sellers, "9")] {
    ask_for(tab, kind, figure: figure)
    expect tab.is_visible(kind.make)
    tab.press("escape")
    expect tab.count(css("dialog[open]")) == 0 and tab.is_disabled("Undo")
  }

  for (kind, figure) in [(Kind.changeover, "7.00"), (Kind.slow_sellers, "9.00")] {
    tab.click(kind.opener)
    expect tab.value(kind.field) == figure
    tab.click("Cancel")
  }
}
