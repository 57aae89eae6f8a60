// What a librarian does at the desk, for the page's tests.
import test_tabs { BrowserTab, css, open_tab }

pub const loved = "A book they loved"
pub const also_loved = "Another they loved"
pub const gave_up = "A book they gave up on"

pub fn open_empty_desk() -> BrowserTab {
  tab = open_tab("/")
  tab.click("Next patron")
  tab
}

pub fn name_book(tab: BrowserTab, field: Str, typed: Str) {
  tab.type(field, typed)
  tab.press("enter")
}

pub fn slip_titles(tab: BrowserTab) -> List<Text> { tab.texts(css(".slip h3")) }
