import test_tabs { css, open_tab }
import ../page_helpers { fill, names_on, open_with, stockroom, tickets_on }
import ../rules/samples { ledge, shop_of }

with test_tabs

test "a new shelf takes after its fixture, and can be dropped on while it's empty" {
  tab = open_tab("/")
  tab.click("Add a shelf to Entrance bay")
  fill(tab, [("Name", "toys"), ("Height above the floor (cm)", "170")])
  tab.click("Save")
  expect tab.is_visible("There’s already a shelf called Toys.")
  fill(tab, [("Name", "Top")])
  tab.click("Save")
  expect tab.texts(css(".shelf h3"))[..2] == ["Top", "Exhibition"]
  tab.drag("Amber globe", css("ul[aria-label=Top]"))
  expect names_on(tab, "Top") == ["Amber globe"] and tab.texts(css(".spare"))[0] == "81 cm free"
}

test "a new shelf starts with each measurement of its fixture's top shelf" {
  tab = open_tab("/")
  tab.click("Add a shelf to Entrance bay")
  expect ["Width (cm)", "Headroom (cm)", "Depth (cm)"].map(it => tab.value(it))
    == ["90.0", "32.0", "30.0"]
}

test "a shelf that's measured again holds what now fits" {
  tab = open_tab("/")
  tab.click("Edit the shelf Toys")
  fill(tab, [("Headroom (cm)", "21.9"), ("Depth (cm)", "50")])
  tab.click("Save")
  expect tickets_on(tab, "Toys") == ["too tall", "holds 10", "holds 4"]
}

test "deleting a shelf keeps its products" {
  tab = open_tab("/")
  tab.click("Edit the shelf Toys")
  tab.click("Delete")
  expect tab.count(css(".shelf")) == 5
  expect stockroom(tab)[3..] == ["Cave bear", "Snow globe", "Jigsaw"]
}

test "capitals don't tell shelves or fixtures apart, but a second space does" {
  tab = open_with(shop_of([(Shelf { ..ledge, name: "Top shelf", fixture: "Oak case" }, [])]))
  tab.click("Add a shelf to Oak case")
  fill(tab, [("Name", "TOP SHELF"), ("Height above the floor (cm)", "120")])
  tab.click("Save")
  expect tab.is_visible("There’s already a shelf called Top shelf.")
  fill(tab, [("Fixture", "Oak  case"), ("Name", "Top  shelf")])
  tab.click("Save")
  expect tab.count(css(".shelf")) == 2 and tab.count(css(".fixture")) == 2
}
