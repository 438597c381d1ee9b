// Follows "A first plan" in README.md, so a figure that changes here has to change there too.
import test_tabs { BrowserTab, css, open_tab, role, wait }
import ./page_helpers { fill, pick_shelf, profits, stockroom }

with test_tabs

fn totals(tab: BrowserTab) -> List<Text> { tab.texts(css(".totals dd")) }

test "the walk through the example shop runs as README.md shows" {
  tab = open_tab("/")
  tab.click("Exhibition opening")
  expect tab.value("Staff restock") == "daily"
  expect totals(tab) == ["478", "6 of 18", "£287.05", "£267.20"]

  tab.click("New product")
  fill(tab, [("Name", "Dinosaur egg"), ("Profit on each", "3")])
  fill(tab, [("Width (cm)", "8"), ("Height (cm)", "10"), ("Depth (cm)", "6")])
  fill(tab, [
    ("Weekday", "2"), ("Weekend", "4"), ("School holiday", "6"), ("Exhibition opening", "8"),
  ])
  tab.click("Save")
  expect stockroom(tab).has("Dinosaur egg") and totals(tab)[3] == "£291.20"

  tab.click("Choose a shelf")
  expect tab.texts(css(".place > *")).join(", ").contains("Gifts, fits")
  pick_shelf(tab, "Gifts")
  expect tab.texts(css(".figures dd")) == ["5 units", "8", "Sells out at 15:00"]
  tab.click("One row more")
  expect tab.texts(css(".figures dd")) == ["10 units", "8", "Lasts"]

  expect tab.texts(css(".suggestion :is(h3, p)"))[..2]
    == ["Exhibition is 7 cm too full", "Give up 1 row of Poster"]
  tab.click("Make this change on Exhibition")
  expect tab.texts(css(".spare"))[0] == "Full"

  tab.click("Plan a changeover")
  expect tab.texts(css("[aria-checked=true] b")) == ["Plush diplodocus"]
  for name in ["Giants mug", "Amber globe"] { tab.click(css("[role=option] b", text: name)) }
  tab.click("Propose changes")
  wait(1s)
  expect profits(tab) == ["£287.05 before, £162.60 after", "£267.20 before, £0.00 after"]
  tab.click("Make these changes")
  tab.click("Close")
  expect tab.count(css(".finding:not([data-kind=sell_out])")) == 0
  expect totals(tab)[1] == "8 of 22"

  tab.click(role(:tab, "Print"))
  expect tab.count(css(".strip")) == 6 and not tab.is_disabled("Print this")
  expect tab.texts(css(".strip li > *"))[..4]
    == ["Exhibition · 0 cm to 88 cm", "Giants catalogue", "Fill to 48", "4 rows × 12 deep"]
  tab.click("Restocking list")
  expect tab.has_text(css(".summary"), "Bring 319 units on each round.")
}
