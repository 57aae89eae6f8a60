import test_tabs { BrowserTab, css, open_tab }
import ../rules/book { Book, Branch }
import ../sample/catalog { titled }
import ../steps {
  changes_since, choose_branch, gave_up, loved, name_book, notice_in, open_empty_desk, put_on_slip,
  serve, slip_books, slip_titles,
}

with test_tabs

fn is_in(book: Book, branch: Branch, is_large_print: Bool) -> Bool {
  book.holdings.any(it => {
    it.branch == branch and it.is_on_shelf and it.is_large_print == is_large_print
  })
}

test "each length gives only books of that length" {
  tab = open_tab("/")
  for (label, least, most) in [
    ("Under 300", 1, 299), ("300 to 449", 300, 449), ("450 and up", 450, 9999),
  ] {
    tab.click(label)
    expect tab.attribute(label, "aria-pressed") == "true"
    expect slip_books(tab).size >= 3 and slip_books(tab).all(book => least <= book.pages <= most)
  }
}

test "every shelf mark leads to a copy that's on the shelf at the chosen branch" {
  (tab, branch) = (open_tab("/"), Branch.all[each(0..3)])
  tab.click("Here only")
  choose_branch(tab, branch.label)
  expect tab.texts(css(".slip .branch")) == ["{branch.label} Library"]
  marks = tab.texts(css(".parts .shelf-mark"))
  expect marks.size == 5 and marks.is_sorted()
  for at, book in slip_books(tab) {
    expect marks[at]
      == if is_in(book, branch, false) { book.call_number } else { "LP {book.call_number}" }
    expect is_in(book, branch, marks[at].starts_with("LP "))
  }
}

test "large print gives large print copies, on a slip that's in large print too" {
  tab = open_tab("/")
  expect not tab.is_visible(css(".slip.large"))
  tab.click("Large print")
  expect tab.is_visible(css(".slip.large")) and slip_books(tab).size == 5
  expect slip_books(tab).all(book => is_in(book, :central, true))
  expect tab.texts(css(".parts .shelf-mark"))
    == slip_books(tab).map(book => "LP {book.call_number}")
}

test "a book that isn't here today says so, and only that book" {
  tab = open_tab("/")
  tab.click("Large print")
  tab.click("Any branch")
  away = slip_books(tab).filter(book => not is_in(book, :central, true))
  expect not away.is_empty()
  expect tab.texts(css(".slip li:has(.where) h3")) == away.map(book => book.title)
  expect tab.texts(css(".where")) == ["On loan from Central: place a hold"]

  serve(tab, ["A night-bus commuter", "Large print", "Any branch"])
  expect tab.texts(css(".slip ol:last-child li:first-child :is(h3, .where)"))
    == ["A Woman of No Importance", "At Harbor Street: ask us to fetch it"]
  expect is_in(titled("A Woman of No Importance"), :harbor, true)
}

test "the next patron starts with no filters, at the same branch" {
  tab = open_tab("/")
  choose_branch(tab, "Harbor Street")
  for control in ["Under 300", "Large print", "Any branch", "Next patron"] { tab.click(control) }

  expect tab.attribute("Any", "aria-pressed") == "true"
  expect not tab.is_checked("Large print") and tab.attribute("Here first", "aria-pressed") == "true"
  expect tab.is_visible(css(".slip .branch", text: "Harbor Street Library"))
}

test "the branch is remembered, and nothing about the patron is" {
  tab = open_tab("/")
  choose_branch(tab, "Orchard Hill")
  tab.click("Next patron")
  name_book(tab, loved, "rebecca")
  expect tab.stored_keys(:local) == ["branch"] and tab.stored(:local, "branch") == `"orchard"`
  expect tab.stored_keys(:session) == [] and tab.address() == "/"
  tab.reload()
  expect tab.texts(css(".slip .branch")) == ["Orchard Hill Library"]
  expect not tab.texts(css(".named b")).has("Rebecca")
}

test "changing a filter has the slip chosen afresh, around any book that was hand-picked" {
  tab = open_tab("/")
  before = slip_titles(tab)
  tab.click("Under 300")
  tab.click("Pass: Piranesi")
  tab.click("Any")
  expect slip_titles(tab) == before

  tab.click("Under 300")
  put_on_slip(tab, "Cold Comfort Farm")
  tab.click("Any")
  expect slip_titles(tab).size == 5
  expect changes_since(tab, before).came == ["Cold Comfort Farm"]
}

test "pressing the length that's already chosen changes nothing, but clearing a mark does" {
  tab = open_tab("/")
  tab.click("Not there: A Thousand Ships")
  serve(tab, ["A secret romantic"])
  choose_branch(tab, "Orchard Hill")
  tab.click("Pass: The Duke and I")
  after_pass: List<Text> = [
    "The Woman in White",
    "Their Eyes Were Watching God",
    "Mexican Gothic",
    "Fingersmith",
    "Jane Eyre",
  ]
  expect slip_titles(tab) == after_pass
  tab.click("Any")
  expect slip_titles(tab) == after_pass

  tab.click("Clear the mark on A Thousand Ships, Central, regular print")
  expect slip_titles(tab) == [
    "Their Eyes Were Watching God", "We Have Always Lived in the Castle", "Mexican Gothic",
    "Fingersmith", "Jane Eyre",
  ]
}

test "an example patron starts with no filters, and with nothing typed" {
  tab = open_empty_desk()
  tab.type(gave_up, "Rebecca")
  tab.press("escape")
  for control in ["Large print", "Under 300", "A secret romantic"] { tab.click(control) }
  expect tab.texts(css(".narrowing [aria-pressed=true]")) == ["Any", "Here first"]
  expect not tab.is_checked("Large print")
  expect slip_titles(tab)
    == ["Jane Eyre", "North and South", "Mexican Gothic", "Fingersmith", "The Duke and I"]

  tab.click("Remove Outlander")
  expect tab.value(gave_up) == "" and notice_in(tab, :dropped) == ""
}
