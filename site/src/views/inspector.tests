import test_tabs { css, open_tab, role }
import ../page_helpers { names_on, pick_shelf, select, stockroom, tickets_on }

with test_tabs

test "another row changes the capacity and the forecast" {
  tab = open_tab("/")
  select(tab, "Cave bear")
  expect tab.texts(css(".figures dd")) == ["6 units", "8", "Sells out at 16:00"]
  tab.click("One row more")
  expect tab.texts(css(".figures dt")) == ["3 rows × 3 deep", "Sales on a weekend day", "Forecast"]
  expect tab.texts(css(".figures dd")) == ["9 units", "8", "Only just lasts"]
  expect tickets_on(tab, "Toys") == ["holds 9", "holds 6", "off the end"]
}

test "the keys change the rows, down to one" {
  tab = open_tab("/")
  select(tab, "Fossil dig kit")
  tab.press("-")
  tab.press("-")
  expect tab.is_visible("1 row × 2 deep × 3 high") and tab.is_disabled("One row fewer")
  tab.press("=")
  expect tab.is_visible("12 units")
  tab.press("escape")
  tab.press("-")
  expect tickets_on(tab, "Exhibition")[1] == "holds 12"
}

test "the + key adds a row, though it takes Shift to type" {
  tab = open_tab("/")
  select(tab, "Cave bear")
  tab.press("+")
  expect tickets_on(tab, "Toys")[0] == "holds 9"
}

test "every key that a tooltip names does what its button does" {
  tab = open_tab("/")
  select(tab, "Cave bear")
  labels = ["One row fewer", "One row more"]
  expect tab.count(css("[data-tip-keys]")) == labels.size
  for label in labels {
    tab.click(label)
    clicked = tickets_on(tab, "Toys")
    tab.click("Undo")
    expect tickets_on(tab, "Toys") != clicked
    tab.press(tab.attribute(label, "data-tip-keys") else panic("the button names no key"))
    expect tickets_on(tab, "Toys") == clicked
  }
}

test "the menu of shelves says what would come of each" {
  tab = open_tab("/")
  select(tab, "Giants mug")
  tab.click("Choose a shelf")
  expect tab.texts(css(".place > *")).join(", ")
    == "Exhibition, needs 19 cm, Books, toddlers, needs 8 cm, Toys, toddlers, fits, "
      + "China, needs 4 cm, Gifts, fits, Pocket money, toddlers, needs 12 cm"
  pick_shelf(tab, "Gifts")
  expect names_on(tab, "Gifts").last() == "Giants mug"
  tab.click("Move to")
  tab.click("Back to the stockroom")
  expect stockroom(tab).has("Giants mug")
}

test "the menu counts all of a product's rows" {
  tab = open_tab("/")
  select(tab, "Bronze cat")
  tab.click("Move to")

  // Two rows of 11 cm need 10 more than the 12 that are free.
  expect tab.texts(css(".place > *")).join(", ").contains("Toys, needs 10 cm")
}

test "a product that's moved to its set's shelf stands beside the set" {
  tab = open_tab("/")
  select(tab, "Fern tea tin")
  tab.click("Move to")
  pick_shelf(tab, "China")
  expect names_on(tab, "China") == ["Glass vase", "Fern tea tin", "Fern teapot", "Fern mug"]
  expect tab.count(css(".standing .apart")) == 0
}

test "the menu doesn't say that a product fits where it's too tall" {
  tab = open_tab("/")
  select(tab, "Poster")
  tab.click("Move to")
  expect tab.texts(css(".place:has(.danger) > *"))
    == ["Toys", "too tall", "Pocket money", "too tall"]
}

test "the keys leave the selected product alone while another screen is showing" {
  tab = open_tab("/")
  select(tab, "Cave bear")
  tab.click(role(:tab, "Print"))
  tab.press("=")
  expect tab.is_disabled("Undo")
}
