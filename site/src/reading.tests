// Ways for the page tests to read the page.
import test_tabs { BrowserTab, css }

pub fn within(place: Str, selector: Str) -> Text { css("ul[aria-label='{place}'] {selector}") }

pub fn names_on(tab: BrowserTab, shelf: Str) -> List<Text> { tab.texts(within(shelf, ".ticket b")) }

pub fn tickets_on(tab: BrowserTab, shelf: Str) -> List<Text> {
  tab.texts(within(shelf, ".ticket small"))
}

pub fn stockroom(tab: BrowserTab) -> List<Text> { tab.texts(within("Stockroom", ".waiting")) }

pub fn part_of(product: Str, selector: Str) -> Text {
  css(".standing[aria-label='{product}'] {selector}")
}
