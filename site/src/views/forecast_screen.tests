import test_tabs { BrowserTab, css, open_tab, role }

with test_tabs

fn line(tab: BrowserTab, number: Int) -> List<Text> {
  tab.texts(css("tbody tr:nth-child({number}) > *"))
}

test "the forecast begins with what sells out soonest on the chosen day" {
  tab = open_tab("/")
  tab.click(role(:tab, "Forecast"))
  expect line(tab, 1) == ["Cave bear", "Toys", "6", "8", "Sells out at 16:00", "£14.50"]
  expect line(tab, 3) == ["Fossil dig kit", "Exhibition", "12", "11", "Only just lasts", "–"]
  tab.click("School holiday")
  tab.type("Staff restock", "twice a day")
  expect tab.is_visible("In stock, 10:00 to 14:00")
  expect line(tab, 1)
    == ["Pocket dinosaur", "Pocket money", "18", "23", "Sells out at 13:12", "£14.40"]
}

test "a bar ends where the stock does" {
  tab = open_tab("/")
  tab.click(role(:tab, "Forecast"))
  track = tab.bounding_box(css("tbody tr:first-child .track"))
  bar = tab.bounding_box(css("tbody tr:first-child .in-stock"))
  expect (100.0 * bar.width / track.width).round() == 75.0
}
