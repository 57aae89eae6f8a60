import test_tabs { BrowserTab, css, open_tab }
import text_search
import ../rules/lookup { look_up }
import ../sample/catalog { books }
import ../steps { loved, open_empty_desk, search_catalog, slip_titles }

with test_tabs

test "all three books can be named from the catalog" {
  tab = open_empty_desk()
  tab.click("Catalog")
  expect tab.is_visible("Loved: nothing yet · Gave up on: nothing yet")
  search_catalog(tab, "ishiguro")
  expect tab.texts(css(".book b"))
    == ["Klara and the Sun", "Never Let Me Go", "The Remains of the Day"]
  tab.click("Loved Never Let Me Go")
  tab.click("Loved The Remains of the Day")
  tab.click("Gave up on Klara and the Sun")
  expect tab.is_visible(
    "Loved: Never Let Me Go and The Remains of the Day · Gave up on: Klara and the Sun"
  )
  tab.click("Done")
  expect tab.texts(css(".named b"))
    == ["Never Let Me Go", "The Remains of the Day", "Klara and the Sun"]
  expect slip_titles(tab).size == 5
}

test "a second press takes an opinion back, and the opposite one replaces it" {
  tab = open_tab("/")
  tab.click("Catalog")
  search_catalog(tab, "circe")
  expect tab.attribute("Loved Circe", "aria-pressed") == "true"
  tab.click("Gave up on Circe")
  expect tab.is_visible("Loved: The Thursday Murder Club · Gave up on: Circe")
  tab.click("Gave up on Circe")
  expect tab.is_visible("Loved: The Thursday Murder Club · Gave up on: nothing yet")
}

test "any book's card says why it isn't on the slip" {
  (title, why) = each(
    ("Circe", "Left off, because they've mentioned it."),
    ("The Girl in the Tower", "Left off, because they have an earlier volume to read first."),
    ("The Song of Achilles", "A read-alike, but not on the shelf at Central."),
    ("Educated", "Not a read-alike of any favorite so far."),
  )
  tab = open_tab("/")
  tab.click("Here only")
  tab.click("Catalog")
  search_catalog(tab, title)
  tab.click("Card for {title}")
  expect not tab.is_visible(css("dialog"))
  expect tab.texts(css("#card h2")) == [title] and tab.texts(css(".verdict")) == [why]
}

test "a favorite that makes way for a third doesn't come back as a suggestion" {
  tab = open_empty_desk()
  tab.click("Catalog")
  for title in ["A Thousand Ships", "The Penelopiad", "The Silence of the Girls"] {
    search_catalog(tab, title)
    tab.click("Loved {title}")
  }

  tab.click("Done")
  expect tab.texts(css(".has_read button")) == ["A Thousand Ships"]
  expect not tab.texts(css(".spine .title")).has("A Thousand Ships")
  tab.click("Take back A Thousand Ships")
  expect tab.texts(css(".spine .title")).has("A Thousand Ships")
}

test "a series stays closed when she names another book that she gave up on" {
  tab = open_tab("/")
  expect slip_titles(tab).has("The Bear and the Nightingale")
  tab.click("Catalog")
  for title in ["The Girl in the Tower", "Dune"] {
    search_catalog(tab, title)
    tab.click("Gave up on {title}")
  }

  tab.click("Done")
  expect not tab.texts(css(".spine .title")).has("The Bear and the Nightingale")
  expect tab.texts(css(".abandoned button")) == ["Gone Girl", "The Girl in the Tower"]
  tab.click("Take back The Girl in the Tower")
  expect slip_titles(tab).has("The Bear and the Nightingale")
}

fn found_for(tab: BrowserTab, words: Str) -> List<Text> {
  search_catalog(tab, words)
  tab.texts(css(".book b"))
}

test "a book is found as it would be in a slot, and also by its call number or part of a word" {
  tab = open_tab("/")
  tab.click("Catalog")
  expect found_for(tab, "handmaids tale") == ["The Handmaid's Tale", "The Testaments"]
  expect found_for(tab, "daisy jones and the six") == ["Daisy Jones & The Six"]
  expect found_for(tab, "murderbot")
    == ["All Systems Red", "Artificial Condition", "Rogue Protocol"]
  expect found_for(tab, "JK Rowling") == [
    "Harry Potter and the Chamber of Secrets",
    "Harry Potter and the Prisoner of Azkaban",
    "Harry Potter and the Sorcerer's Stone",
  ]
  expect found_for(tab, "FIC HAY") == ["A Thousand Ships"]
  expect found_for(tab, "shiguro")
    == ["Klara and the Sun", "Never Let Me Go", "The Remains of the Day"]
}

test "a slot and the catalog both find initials and surnames however they're spaced" {
  set_time_limit(120s)
  tab = open_empty_desk()
  cases: List<(Text, List<Text>)> = [
    ("T.J. Klune", ["The House in the Cerulean Sea"]),
    ("T. J. Klune", ["The House in the Cerulean Sea"]),
    ("TJ Klune", ["The House in the Cerulean Sea"]),
    ("AJ Fikry", ["The Storied Life of A. J. Fikry"]),
    ("The Storied Life of AJ Fikry", ["The Storied Life of A. J. Fikry"]),
    (
      "LeGuin",
      [
        "A Wizard of Earthsea",
        "The Farthest Shore",
        "The Left Hand of Darkness",
        "The Tombs of Atuan",
      ],
    ),
    ("lecarre", ["The Honourable Schoolboy", "Tinker Tailor Soldier Spy"]),
    ("dumaurier", ["Rebecca"]),
  ]
  for (typed, wanted) in cases {
    tab.type(loved, typed)
    expect tab.texts(css(".option b")).sorted() == wanted
  }

  tab.click("Catalog")
  for (typed, wanted) in cases { expect found_for(tab, typed) == wanted }
}

// Each word is somewhere in what the book's row shows, apart from its pages.
fn row_has(book: Book, typed: Str) -> Bool {
  shown = "{book.title} {book.byline} {book.genre.label} {book.call_number}"
  typed.words().list().all(word => text_search.contains(shown, word))
}

test "whatever is typed, the catalog finds just what a slot would, and the rows that have it" {
  set_time_limit(5m)
  tab = open_tab("/")
  tab.click("Catalog")
  for at in each(0..8) * 3..books.size by 24 {
    book = books[at]
    ways: List<Text> = [
      book.title.replace("'", "").replace("&", "and"),
      "“{book.title}”, by {book.byline.replace(". ", "")}",
      " {(book.volume?.series else book.byline).upper_ascii()}  ",
      book.call_number,
      "{book.genre.label} {book.authors[0].words().list().last() else ""}",
      "{book.title.first_bytes(7).strip_prefix(book.title.first_bytes(2)) else ""}",
    ]

    for typed in ways {
      in_slot = look_up(books, typed)
      wanted = books.filter(it => in_slot.has(it) or row_has(it, typed)).map(it => it.title)
      found = found_for(tab, typed)
      expect found.size == min(wanted.size, 25) and found.all(title => wanted.has(title))
      if wanted.size > 25 { expect tab.is_visible("1–25 of {wanted.size}") }
    }
  }
}

test "a book that only a slot's search finds still goes by the genre filter, the order and Reset" {
  tab = open_tab("/")
  tab.click("Catalog")
  search_catalog(tab, "murderbot")
  tab.click("Title")
  expect tab.texts(css(".book b")) == ["Rogue Protocol", "Artificial Condition", "All Systems Red"]
  tab.click("Reset")
  expect tab.is_visible("1–25 of 291")
  tab.click("Filter by Genre")
  tab.click(css("label", text: "Fantasy 44"))
  expect found_for(tab, "JK Rowling").size == 3 and found_for(tab, "murderbot") == []
}

const list_box = "dialog div:has(> table)"

// How far the row is below the top of the part of the list that shows, and above its bottom.
fn room_around(tab: BrowserTab, row: Str) -> (F64, F64) {
  (box, list, dialog) =
    (tab.bounding_box(row), tab.bounding_box(css(list_box)), tab.bounding_box(css("dialog")))
  bottom = min(list.y + list.height, dialog.y + dialog.height)
  (box.y - max(list.y, dialog.y), bottom - box.y - box.height)
}

// Turns the wheel to bring the row to the middle, and says whether nothing then cuts it off.
fn can_show_whole(tab: BrowserTab, row: Str) -> Bool {
  for _ in 0..3 {
    (above, below) = room_around(tab, row)
    tab.scroll_by(css(list_box), 0.0, (above - below) / 2.0)
  }

  (above, below) = room_around(tab, row)
  above >= -1.0 and below >= -1.0
}

test "in a short window, a book's whole row can be seen, and it can be made a favorite" {
  tab = open_tab("/")
  (width, height) = each((800, 280), (844, 340), (683, 325))
  tab.resize(width, height)
  tab.click("Catalog")
  search_catalog(tab, "piranesi")
  expect can_show_whole(tab, css("tbody tr"))
  tab.click("Loved Piranesi")
  tab.click("Done")
  expect tab.texts(css(".slot-second .named b")) == ["Piranesi"]
}

test "in a laptop's window, the list scrolls between the search and the paging" {
  tab = open_tab("/")
  tab.click("Catalog")
  expect tab.bounding_box(css(list_box)).height == 528.0
}

test "in any window down to 280 pixels high, whole rows fit and each control can be reached" {
  set_time_limit(3m)
  tab = open_tab("/")
  tab.click("Catalog")
  width = each(340, 683, 800, 1280)
  for height in [280, 400, 512, 513] {
    tab.resize(width, height)
    for row in ["first-child", "last-child"] { expect can_show_whole(tab, css("tbody tr:{row}")) }
    tab.click("Next page")
    expect tab.is_visible("26–50 of 291")

    // No title is longer, so no row is taller.
    search_catalog(tab, "guernsey")
    expect can_show_whole(tab, css("tbody tr"))
    for _ in 0..2 {
      tab.click("Gave up on The Guernsey Literary and Potato Peel Pie Society")
    }

    tab.click("Reset")

    tab.click("Filter by Genre")
    tab.click(css("label", showing: "Thriller"))
    tab.press("escape")
    expect not tab.is_visible("1–25 of 291")
    tab.click("Reset")
  }

  tab.click("Done")
  expect not tab.is_visible(css("dialog"))
}
