// Ways for the page tests to read the page.
import json
import test_tabs { BrowserTab, css, open_tab, role }
import ./rules/plan { Plan }

pub fn within(place: Str, selector: Str) -> Text { css("ul[aria-label='{place}'] {selector}") }

pub fn names_on(tab: BrowserTab, shelf: Str) -> List<Text> { tab.texts(within(shelf, ".ticket b")) }

pub fn tickets_on(tab: BrowserTab, shelf: Str) -> List<Text> {
  tab.texts(within(shelf, ".ticket small"))
}

pub fn stockroom(tab: BrowserTab) -> List<Text> { tab.texts(within("Stockroom", ".waiting")) }

// The profit missed and the profit off sale, before and after the change that's offered.
pub fn profits(tab: BrowserTab) -> List<Text> { tab.texts(css(".profits dd")) }

pub fn top_profits(tab: BrowserTab) -> List<Text> {
  tab.texts(css(".totals div:nth-child(n+3) dd"))
}

pub fn part_of(product: Str, selector: Str) -> Text {
  css(".standing[aria-label='{product}'] {selector}")
}

pub fn select(tab: BrowserTab, product: Str) {
  tab.click(css(".wall button[aria-label='{product}']"))
}

// Picks a shelf in the open menu.
pub fn pick_shelf(tab: BrowserTab, shelf: Str) { tab.click(css(".place b", text: shelf)) }

pub fn open_with(plan: Plan) -> BrowserTab {
  tab = open_tab("/")
  tab.store(:unsent, "shelf-plan", json.encode(plan))
  tab
}

// Types into the fields of the open form, by their labels.
pub fn fill(tab: BrowserTab, entries: [(Str, Str)]) {
  for (label, text) in entries { tab.type(role(:field, label), text) }
}

pub fn open_backup(tab: BrowserTab, text: Str) {
  tab.click(role(:button, "Plan"))
  tab.add_file("plan.json", "application/json", text.bytes)
  tab.type(css("input[type=file]"), "plan.json")
}

pub fn import_sheet(tab: BrowserTab, text: Str) {
  tab.add_file("sheet.csv", "text/csv", text.bytes)
  tab.type(css("main input[type=file]"), "sheet.csv")
}
