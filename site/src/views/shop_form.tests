import test_tabs { css, open_tab }
import ../page_helpers { tickets_on }

with test_tabs

test "the hours, the currency and toddlers' reach are the shop's own" {
  tab = open_tab("/")
  tab.click("Shop settings")
  tab.type("Opens", "09:30")
  tab.type("Closes", "13:30")
  tab.type("Currency", "Euros")
  tab.type("Toddlers’ reach (cm)", "120")
  tab.click("Save")
  expect tickets_on(tab, "Toys")[0] == "6 · out 12:30"
  expect tab.texts(css(".totals dd"))[2] == "€24.10"
  expect tab.is_visible("Toddlers can reach Rooftop honey")
}

test "a shop can't close before it opens" {
  tab = open_tab("/")
  tab.click("Shop settings")
  tab.type("Closes", "10:00")
  tab.click("Save")
  expect tab.has_text(css("dialog"), "The shop has to open before it closes.")
  tab.press("escape")
  tab.click("Discard")
  expect tickets_on(tab, "Toys")[0] == "6 · out 16:00"
}

test "a day that isn't a whole number of hours gives its own sell-out times" {
  tab = open_tab("/")
  tab.click("Shop settings")
  tab.type("Opens", "09:30")
  tab.type("Closes", "17:00")
  tab.click("Save")

  // Six of the day's eight bears last for three quarters of 450 minutes.
  expect tickets_on(tab, "Toys")[0] == "6 · out 15:07"
  expect tab.is_visible("Restocked at 17:00")
}
