import test_tabs { BrowserTab, css, open_tab, role }
import ../page_helpers { open_with }
import ../rules/samples { ledge, mug, shop_of }

with test_tabs

fn line(tab: BrowserTab, number: Int) -> List<Text> {
  tab.texts(css("tbody tr:nth-child({number}) > *"))
}

test "the forecast begins with what sells out soonest on the chosen day" {
  tab = open_tab("/")
  tab.click(role(:tab, "Forecast"))
  expect line(tab, 1) == ["Cave bear", "Toys", "6", "8", "Sells out at 16:00", "£14.50"]
  expect line(tab, 3) == ["Fossil dig kit", "Exhibition", "12", "11", "Only just lasts", "–"]
  tab.click("School holiday")
  tab.type("Staff restock", "twice a day")
  expect tab.is_visible("In stock, 10:00 to 14:00")
  expect line(tab, 1)
    == ["Pocket dinosaur", "Pocket money", "18", "23", "Sells out at 13:12", "£14.40"]
}

test "a bar ends where the stock does" {
  tab = open_tab("/")
  tab.click(role(:tab, "Forecast"))
  track = tab.bounding_box(css("tbody tr:first-child .track"))
  bar = tab.bounding_box(css("tbody tr:first-child .in-stock"))
  expect (100.0 * bar.width / track.width).round() == 75.0
}

test "every shelved product has a line, even one that has no room" {
  tab = open_with(shop_of([(ledge, [mug, Product { ..mug, name: "Jug" }])], rows: [5, 1]))
  tab.click(role(:tab, "Forecast"))
  expect line(tab, 1) == ["Jug", "Ledge", "0", "6", "Empty from opening", "£24.00"]
  expect line(tab, 2) == ["Mug", "Ledge", "15", "6", "Lasts", "–"]
}
