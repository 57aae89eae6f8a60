import random
import test_tabs { BrowserTab, css, wait }
import ../sample/catalog { books }
import ../steps { also_loved, gave_up, loved, name_book, open_empty_desk, slip_titles }

with test_tabs

fn named_in(tab: BrowserTab, slot: Slot) -> Text? {
  tab.texts(css(".slot-{slot.name} .named b")).first()
}

fn notice_in(tab: BrowserTab, slot: Slot) -> Text {
  tab.texts(css(".slot-{slot.name} [role=status]")).join("")
}

const refusal = "A book under “Also loved” isn't recorded yet. Pick it or clear it first."

fn copied_titles(tab: BrowserTab) -> List<Text> {
  numbered = (tab.copied() else "").lines().filter(line => line.size > 0 and line[0].is_digit())
  numbered.map(line => "{line[3..].cut_text(", by ").0}")
}

test "Tab records each book, and goes on to the next slot" {
  tab = open_empty_desk()
  for (field, title) in [(loved, "Circe"), (also_loved, "Ariadne"), (gave_up, "Spinning Silver")] {
    expect tab.is_focused(field)
    tab.type(field, title)
    tab.press("tab")
  }

  expect tab.texts(css(".named b")) == ["Circe", "Ariadne", "Spinning Silver"]
  expect slip_titles(tab) == [
    "The Penelopiad", "A Thousand Ships", "The Snow Child", "The Goblin Emperor",
    "Till We Have Faces",
  ]
}

test "Copy and Print slip refuse until a book that's typed is recorded" {
  tab = open_empty_desk()
  name_book(tab, loved, "Circe")
  tab.type(also_loved, "Ariadne")
  for button in ["Copy", "Print slip"] {
    tab.click(button)
    expect tab.copied() is none and tab.is_visible(refusal)
    expect tab.is_focused(also_loved) and tab.value(also_loved) == "Ariadne"
    wait(10s)
    expect not tab.is_visible(refusal)
  }

  tab.click(css(".masthead h1"))
  expect notice_in(tab, :second) == "Not recorded yet."
  tab.click(also_loved)
  tab.click(css("[role=option]", showing: "Ariadne"))
  tab.click("Copy")
  expect copied_titles(tab)
    == ["The Penelopiad", "A Thousand Ships", "Piranesi", "Till We Have Faces", "Spinning Silver"]
}

test "text that matches nothing is left by Tab, and blocks nothing" {
  tab = open_empty_desk()
  name_book(tab, loved, "Circe")
  tab.type(also_loved, "zzz")
  tab.press("tab")
  expect tab.texts(css(".named b")) == ["Circe"] and tab.is_focused(gave_up)
  expect notice_in(tab, :second) == "Nothing matches. Try fewer words."
  tab.click("Copy")
  expect copied_titles(tab)[3..] == ["Spinning Silver", "Ariadne"]
}

test "a title that's already named doesn't record its sequel" {
  tab = open_empty_desk()
  name_book(tab, loved, "Dune")
  name_book(tab, gave_up, "Dune")
  expect tab.texts(css(".named b")) == ["Dune"]
  expect notice_in(tab, :dropped) == "They've named that one already."
  tab.press("tab")
  tab.type(gave_up, "Dune")
  tab.press("tab")
  tab.click("Copy")
  expect tab.texts(css(".named b")) == ["Dune"]
  expect slip_titles(tab)[3] == "Dune Messiah" and copied_titles(tab) == slip_titles(tab)
  name_book(tab, gave_up, "Dune M")
  expect named_in(tab, :dropped) == "Dune Messiah"

  tab.click("Next patron")
  name_book(tab, loved, "Dune Messiah")
  name_book(tab, also_loved, "Dune")
  expect named_in(tab, :second) == "Dune"
}

test "the books below one that's already named can be picked by a click or by the arrows" {
  tab = open_empty_desk()
  for field in [loved, also_loved] { name_book(tab, field, "The Thursday Murder Club") }
  expect named_in(tab, :second) is none
  if each(true, false) {
    tab.click(also_loved)
    tab.click(css("[role=option]", showing: "The Man Who Died Twice"))
  } else {
    tab.press("down")
    tab.press("enter")
  }

  expect named_in(tab, :second) == "The Man Who Died Twice"
}

test "the same words never name a second book, whichever slots they're typed in" {
  set_time_limit(2m)
  var rng = random.new(each(0..3))
  tab = open_empty_desk()
  in_series = books.filter(book => book.volume is not none)
  for _ in 0..6 {
    book = in_series[rng.below(in_series.size)]
    ways: List<Text> = [
      book.title,
      book.byline,
      book.volume?.series else "",
      book.title.first_bytes(3),
    ]
    typed = ways[rng.below(ways.size)]
    var slots = copy Slot.all.list()
    rng.shuffle(edit slots)
    for slot in slots { name_book(tab, slot.question, typed) }
    expect named_in(tab, slots[0]) is not none and tab.count(css(".named")) == 1
    for slot in slots[1..] {
      expect notice_in(tab, slot) == "They've named that one already."
    }

    tab.click("Next patron")
  }
}
