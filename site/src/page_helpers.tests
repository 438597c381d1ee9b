// What the page tests share: ways to read the page, to work it, and to reach what it has saved.
import json
import test_tabs { BrowserTab, TabStorageArea, css, open_tab, role }
import ./rules/plan { Plan }

// Reading the page.

fn within(place: Str, selector: Str) -> Text { css("ul[aria-label='{place}'] {selector}") }

pub fn names_on(tab: BrowserTab, shelf: Str) -> List<Text> { tab.texts(within(shelf, ".ticket b")) }

pub fn tickets_on(tab: BrowserTab, shelf: Str) -> List<Text> {
  tab.texts(within(shelf, ".ticket small"))
}

pub fn stockroom(tab: BrowserTab) -> List<Text> { tab.texts(within("Stockroom", ".waiting")) }

// The profit missed and the profit off sale, before and after the change that's offered.
pub fn profits(tab: BrowserTab) -> List<Text> { tab.texts(css(".profits dd")) }

pub fn top_profits(tab: BrowserTab) -> List<Text> {
  tab.texts(css(".totals div:nth-child(n+3) dd"))
}

pub fn part_of(product: Str, selector: Str) -> Text {
  css(".standing[aria-label='{product}'] {selector}")
}

// Clicking and typing.

pub fn select(tab: BrowserTab, product: Str) {
  tab.click(css(".wall button[aria-label='{product}']"))
}

// Picks a shelf in the open menu.
pub fn pick_shelf(tab: BrowserTab, shelf: Str) { tab.click(css(".place b", text: shelf)) }

// Types into the fields of the open form, by their labels.
pub fn fill(tab: BrowserTab, entries: [(Str, Str)]) {
  for (label, text) in entries { tab.type(role(:field, label), text) }
}

pub fn open_backup(tab: BrowserTab, text: Str) {
  tab.click(role(:button, "Plan"))
  tab.add_file("plan.json", "application/json", text.bytes)
  tab.type(css("input[type=file]"), "plan.json")
}

pub fn import_sheet(tab: BrowserTab, text: Str) {
  tab.add_file("sheet.csv", "text/csv", text.bytes)
  tab.type(css("main input[type=file]"), "sheet.csv")
}

// The browser's storage. The page saves in the area :unsent, and its earlier versions used :local.

// This isn't taken from the page's code, where changing it would lose people's plans.
const plan_key = "shelf-plan"

pub fn stored_text(tab: BrowserTab, area: TabStorageArea = :unsent) -> Text? {
  tab.stored(area, plan_key)
}

pub fn stored_plan(tab: BrowserTab) -> Plan { json.decode<Plan>(stored_text(tab) else "") }

// The page hears of it as it would of another tab's save.
pub fn store_text(tab: BrowserTab, text: Str, area: TabStorageArea = :unsent) {
  tab.store(area, plan_key, text)
}

// Another tab's save that this one misses, as it would if it were frozen.
pub fn store_unheard(tab: BrowserTab, plan: Plan) {
  tab.store(:unsent, plan_key, json.encode(plan), is_heard: false)
}

pub fn open_with(plan: Plan) -> BrowserTab {
  tab = open_tab("/")
  store_text(tab, json.encode(plan))
  tab
}
