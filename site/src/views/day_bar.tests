import test_tabs { css, open_tab }
import ../page_helpers { tickets_on }

with test_tabs

test "the warnings and the totals follow the kind of day" {
  tab = open_tab("/")

  // The shelves hold 44 + 98 + 18 + 15 + 45 + 258. Two bears at 7.25 are missed, and six
  // dinosaurs at 1.60.
  expect tab.texts(css(".totals dd")) == ["478", "2 of 18", "£24.10", "£128.80"]
  tab.click("Weekday")
  expect tab.texts(css(".totals dd")) == ["478", "0 of 18", "£0.00", "£60.40"]
  expect tickets_on(tab, "Toys")[0] == "holds 6"

  // That's 8 dig kits at 6.50, 7 bears and 27 dinosaurs.
  tab.click("School holiday")
  expect tab.texts(css(".totals dd")) == ["478", "3 of 18", "£145.95", "£200.10"]
  expect tickets_on(tab, "Toys")[0] == "6 · out 13:41"
  tab.click("Exhibition opening")
  expect tickets_on(tab, "Exhibition") == ["24 · out 14:48", "12 · out 15:20", "8 · out 14:16"]
}

test "they follow how often staff restock, too" {
  tab = open_tab("/")
  tab.type("Staff restock", "twice a day")
  expect tab.texts(css(".totals dd")) == ["478", "0 of 18", "£0.00", "£128.80"]
  tab.type("Staff restock", "every 2 days")
  expect tickets_on(tab, "Toys") == ["6 · out 16:00", "6 · out day 2", "holds 6"]
}

test "the profit off sale follows the kind of day, however often staff restock" {
  tab = open_tab("/")
  tab.type("Staff restock", each("4 times a day", "once a day", "every 7 days"))
  expect tab.texts(css(".totals dt"))[3] == "Profit off sale a day"
  for (day, profit) in [
    ("Weekday", "£60.40"),
    ("Weekend", "£128.80"),
    ("School holiday", "£200.10"),
    ("Exhibition opening", "£267.20"),
  ] {
    tab.click(day)
    expect tab.texts(css(".totals dd"))[3] == profit
  }
}
