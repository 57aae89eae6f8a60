// What a librarian does at the desk, for the page's tests.
import test_tabs { BrowserTab, css, open_tab }
import ./rules/book { Book }
import ./rules/visit { Slot }
import ./sample/borrowers { made_up_histories }
import ./sample/catalog { titled }

pub const loved = "A book they loved"
pub const also_loved = "Another they loved"
pub const gave_up = "A book they gave up on"

// The numbered books that the page opens with, at Central.
pub const opening_slip: List<Text> = [
  "A Thousand Ships", "The Code of the Woosters", "The Man Who Died Twice",
  "The Bear and the Nightingale", "Spinning Silver",
]

pub fn open_empty_desk() -> BrowserTab {
  tab = open_tab("/")
  tab.click("Next patron")
  tab
}

// Sends the opening example away, and then presses each of these.
pub fn serve(tab: BrowserTab, controls: List<Text>) {
  tab.click("Next patron")
  for control in controls { tab.click(control) }
}

pub fn choose_branch(tab: BrowserTab, label: Str) { tab.type("This branch", "{label} Library") }

pub fn name_book(tab: BrowserTab, field: Str, typed: Str) {
  tab.type(field, typed)
  tab.press("enter")
}

pub fn search_catalog(tab: BrowserTab, words: Str) {
  tab.type(css("dialog input[type=search]"), words)
}

pub fn press_in_catalog(tab: BrowserTab, button: Str, title: Str) {
  tab.click("Catalog")
  search_catalog(tab, title)
  tab.click("{button} {title}")
}

// This goes by the catalog, since the shelf hasn't room for every read-alike.
pub fn put_on_slip(tab: BrowserTab, title: Str) {
  press_in_catalog(tab, "Card for", title)
  tab.click("Put it on the slip")
}

// Presses Copy, and returns what that copied.
pub fn copy_slip_text(tab: BrowserTab) -> Text {
  tab.click("Copy")
  tab.copied() else panic("the slip was copied")
}

// The same, cut at its blank lines.
pub fn copy_slip_blocks(tab: BrowserTab) -> List<Text> {
  text = copy_slip_text(tab)
  text.split_text("\n\n").list().map(block => "{block}")
}

pub fn books_at(tab: BrowserTab, selector: Str) -> List<Book> {
  tab.texts(css(selector)).map(title => titled(title))
}

// The numbered books.
pub fn slip_titles(tab: BrowserTab) -> List<Text> { tab.texts(css(".parts h3")) }

pub fn slip_books(tab: BrowserTab) -> List<Book> { books_at(tab, ".parts h3") }

pub fn spare_titles(tab: BrowserTab) -> List<Text> { tab.texts(css(".spares h3")) }

// The numbered books' headings and titles, from top to bottom.
pub fn slip_outline(tab: BrowserTab) -> List<Text> { tab.texts(css(".parts :is(.part, h3)")) }

pub data Changes { left: List<Text> = [], came: List<Text> = [] }

// How the numbered books differ from those in `before`.
pub fn changes_since(tab: BrowserTab, before: [Text]) -> Changes {
  now = slip_titles(tab)
  Changes {
    left: before.filter(title => not now.has(title)),
    came: now.filter(title => not before.has(title)),
  }
}

pub fn hand_picked_line(tab: BrowserTab) -> List<Text> { tab.texts(css(".hand-picked button")) }

pub fn missing_line(tab: BrowserTab) -> List<Text> { tab.texts(css(".missing button")) }

// What an empty slot says under its field.
pub fn notice_in(tab: BrowserTab, slot: Slot) -> Text {
  tab.texts(css(".slot-{slot.name} [role=status]")).join("")
}

// The titles that are pulled out on the drawn shelf, in the order of their numbers.
pub fn pulled_out(tab: BrowserTab) -> List<Text> {
  (titles, numbers) =
    (tab.texts(css(".spine.chosen .title")), tab.texts(css(".spine .pick-number")))
  List.filled_by(
    titles.size,
    at => titles[numbers.find("{at + 1}") else panic("no number is skipped")],
  )
}

// How many of the card's bars and the chart's dots give a count of fewer borrowers than `least`.
pub fn count_figures_under(tab: BrowserTab, least: Int) -> Int {
  tips = List.filled_by(least, people => ".dot[data-tip*=\": {people} borrowed both\"]")
  bars = tab.texts(css(".bar.actual"))
    .map(label => label.cut(' ').0.to_int() else panic("a bar has a count"))
  tab.count(css(tips.join(", "))) + bars.count(people => people < least)
}

// The tests count borrowers for themselves, straight from the histories.
const histories: List<List<Int>> = made_up_histories().map(history => history.keys())

pub fn borrowers_of(titles: List<Text>) -> Int {
  ids = titles.map(title => titled(title).id)
  histories.count(history => ids.all(id => history.has(id)))
}

pub fn predicted(first: Str, second: Str) -> F64 {
  F64(borrowers_of([first]) * borrowers_of([second])) / 12_000.0
}
