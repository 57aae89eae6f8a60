import random { Rng }
import test_tabs { BrowserTab, css, open_tab, wait }
import ../rules/lookup { look_up }
import ../sample/catalog { books }
import ../steps {
  also_loved, gave_up, loved, name_book, notice_in, open_empty_desk, press_in_catalog, slip_titles,
}

with test_tabs

fn named_in(tab: BrowserTab, slot: Slot) -> Text? {
  tab.texts(css(".slot-{slot.name} .named b")).first()
}

const refusal = "A book under “Also loved” isn't recorded yet. Pick it or clear it first."

fn copied_titles(tab: BrowserTab) -> List<Text> {
  numbered = (tab.copied() else "").lines().filter(line => line.size > 0 and line[0].is_digit())
  numbered.map(line => "{line[3..].cut_text(", by ").0}")
}

test "three books can be named from the keyboard alone, and one favorite is enough to start" {
  tab = open_empty_desk()
  expect tab.is_visible("Five suggestions will be printed here.") and slip_titles(tab) == []
  expect tab.is_focused(loved)
  name_book(tab, loved, "pachinko")
  expect slip_titles(tab).size == 5 and tab.is_focused(also_loved)
  name_book(tab, also_loved, "gentleman moscow")
  expect tab.is_focused(gave_up)
  name_book(tab, gave_up, "wolf hall")
  expect tab.texts(css(".named b")) == ["Pachinko", "A Gentleman in Moscow", "Wolf Hall"]
}

test "a book that was given up on gives no suggestions by itself" {
  tab = open_empty_desk()
  name_book(tab, gave_up, "circe")
  expect tab.is_visible("Five suggestions will be printed here.")
}

test "a title that isn't held matches nothing, and a book can't be named twice" {
  tab = open_empty_desk()
  name_book(tab, loved, "finnegans wake")
  expect tab.is_visible("Nothing matches. Try fewer words.")
  name_book(tab, loved, "circe")
  name_book(tab, gave_up, "circe")
  expect tab.is_visible("They've named that one already.")
  expect tab.texts(css(".named b")) == ["Circe"] and tab.texts(css(".slot-first b")) == ["Circe"]
}

test "removing a favorite removes what it led to, and leaves an empty field ready" {
  tab = open_tab("/")
  expect tab.count(css(".because"), showing: "Circe") > 0
  tab.click("Remove Circe")
  expect tab.count(css(".because"), showing: "Circe") == 0
  expect tab.is_focused(loved) and tab.value(loved) == ""
}

test "the next patron sees nothing of the last, not even what was half typed" {
  tab = open_empty_desk()
  name_book(tab, loved, "rebecca")
  tab.type(also_loved, "the woman in")
  tab.click("Next patron")
  expect tab.value(loved) == "" and tab.value(also_loved) == "" and slip_titles(tab) == []
}

test "Tab records each book, and goes on to the next slot" {
  tab = open_empty_desk()
  for (field, title) in [(loved, "Circe"), (also_loved, "Ariadne"), (gave_up, "Spinning Silver")] {
    expect tab.is_focused(field)
    tab.type(field, title)
    tab.press("tab")
  }

  expect tab.texts(css(".named b")) == ["Circe", "Ariadne", "Spinning Silver"]
  expect slip_titles(tab) == [
    "The Penelopiad", "A Thousand Ships", "The Snow Child", "The Goblin Emperor",
    "Till We Have Faces",
  ]
}

test "Tab records the book that the arrows moved to, and finds an empty slot or else moves on" {
  tab = open_empty_desk()
  tab.type(also_loved, "Dune")
  tab.press("down")
  tab.press("tab")
  expect named_in(tab, :second) == "Dune Messiah" and tab.is_focused(gave_up)
  tab.type(gave_up, "Circe")
  tab.press("tab")
  expect tab.is_focused(loved)
  name_book(tab, loved, "Piranesi")
  tab.click("Remove Circe")
  tab.type(gave_up, "Rebecca")
  tab.press("tab")
  expect named_in(tab, :dropped) == "Rebecca" and tab.is_focused("Dune?")
}

test "Enter goes to the first empty slot, and Tab to the next" {
  (tab, (key, field)) = (open_empty_desk(), each(("enter", loved), ("tab", gave_up)))
  tab.type(also_loved, "Circe")
  tab.press(key)
  expect named_in(tab, :second) == "Circe" and tab.is_focused(field)
}

test "a slot lists up to eight books, best first, and marks one that's already named" {
  tab = open_empty_desk()
  tab.type(loved, "kl")
  expect tab.texts(css(".option b")) == [
    "Klara and the Sun", "The House in the Cerulean Sea", "A Wizard of Earthsea",
    "The Left Hand of Darkness", "The Tombs of Atuan", "The Farthest Shore",
  ]

  tab.type(loved, "the")
  options = tab.texts(css(".option b"))
  expect options.size == 8
  expect options[0] == "The Midnight Library" and options[7] == "The Handmaid's Tale"

  name_book(tab, loved, "Dune")
  tab.type(also_loved, "dune")
  expect tab.texts(css(".option :is(b, small)"))
    == ["Dune", "Already named", "Dune Messiah", "Frank Herbert"]
}

test "Copy and Print slip refuse until a book that's typed is recorded" {
  tab = open_empty_desk()
  name_book(tab, loved, "Circe")
  tab.type(also_loved, "Ariadne")
  for button in ["Copy", "Print slip"] {
    tab.click(button)
    expect tab.copied() is none and tab.is_visible(refusal)
    expect tab.is_focused(also_loved) and tab.value(also_loved) == "Ariadne"
    wait(10s)
    expect not tab.is_visible(refusal)
  }

  tab.click(css(".masthead h1"))
  expect notice_in(tab, :second) == "Not recorded yet."
  tab.click(also_loved)
  tab.click(css("[role=option]", showing: "Ariadne"))
  tab.click("Copy")
  expect copied_titles(tab)
    == ["The Penelopiad", "A Thousand Ships", "Piranesi", "Till We Have Faces", "Spinning Silver"]
}

test "a refusal leaves the book ready for Enter, even if the slip is still empty" {
  tab = open_empty_desk()
  tab.type(also_loved, "Ariadne")
  tab.click(each("Copy", "Print slip"))
  expect tab.is_visible(refusal)
  tab.press("enter")
  expect named_in(tab, :second) == "Ariadne"
}

test "what was typed is dropped when the catalog fills its slot, and doesn't come back" {
  tab = open_empty_desk()
  tab.type(loved, "Ariadne")
  press_in_catalog(tab, "Loved", "Circe")
  tab.click("Done")
  tab.click("Remove Circe")
  expect tab.value(loved) == "" and notice_in(tab, :first) == ""
}

test "saying that a book isn't recorded doesn't move the buttons" {
  tab = open_empty_desk()
  tab.resize(each(390, 800), 900)
  tab.type(loved, "Ariadne")
  before = tab.bounding_box("Copy")
  tab.press("shift+tab")
  expect notice_in(tab, :first) == "Not recorded yet." and tab.bounding_box("Copy") == before
}

test "text that matches nothing is left by Tab, and blocks nothing" {
  tab = open_empty_desk()
  name_book(tab, loved, "Circe")
  tab.type(also_loved, "zzz")
  tab.press("tab")
  expect tab.texts(css(".named b")) == ["Circe"] and tab.is_focused(gave_up)
  expect notice_in(tab, :second) == "Nothing matches. Try fewer words."
  tab.click("Copy")
  expect copied_titles(tab)[3..] == ["Spinning Silver", "Ariadne"]
}

test "a title that's already named doesn't record its sequel" {
  tab = open_empty_desk()
  name_book(tab, loved, "Dune")
  name_book(tab, gave_up, "Dune")
  expect tab.texts(css(".named b")) == ["Dune"]
  expect notice_in(tab, :dropped) == "They've named that one already."
  tab.press("tab")
  tab.type(gave_up, "Dune")
  tab.press("tab")
  tab.click("Copy")
  expect tab.texts(css(".named b")) == ["Dune"]
  expect slip_titles(tab)[3] == "Dune Messiah" and copied_titles(tab) == slip_titles(tab)
  name_book(tab, gave_up, "Dune M")
  expect named_in(tab, :dropped) == "Dune Messiah"

  tab.click("Next patron")
  name_book(tab, loved, "Dune Messiah")
  name_book(tab, also_loved, "Dune")
  expect named_in(tab, :second) == "Dune"
}

test "the books below one that's already named can be picked by a click or by the arrows" {
  tab = open_empty_desk()
  for field in [loved, also_loved] { name_book(tab, field, "The Thursday Murder Club") }
  expect named_in(tab, :second) is none
  if each(true, false) {
    tab.click(also_loved)
    tab.click(css("[role=option]", showing: "The Man Who Died Twice"))
  } else {
    tab.press("down")
    tab.press("enter")
  }

  expect named_in(tab, :second) == "The Man Who Died Twice"
}

test "the same words never name a second book, whichever slots they're typed in" {
  set_time_limit(2m)
  var rng = random.new(each(0..3))
  tab = open_empty_desk()
  in_series = books.filter(book => book.volume is not none)
  for _ in 0..6 {
    book = in_series[rng.below(in_series.size)]
    ways: List<Text> = [
      book.title,
      book.byline,
      book.volume?.series else "",
      book.title.first_bytes(3),
    ]
    typed = ways[rng.below(ways.size)]
    var slots = copy Slot.all.list()
    rng.shuffle(edit slots)
    for slot in slots { name_book(tab, slot.question, typed) }
    expect named_in(tab, slots[0]) is not none and tab.count(css(".named")) == 1
    for slot in slots[1..] {
      expect notice_in(tab, slot) == "They've named that one already."
    }

    tab.click("Next patron")
  }
}

// The book at the top of the list for what the field shows, unless some slot shows that book.
fn waiting_in(tab: BrowserTab, slot: Slot) -> Text? {
  if named_in(tab, slot) is not none { return none }
  first = try look_up(books, tab.value(slot.question)).first()
  if tab.texts(css(".named b")).has(first.title) { none } else { first.title }
}

// They're few, so that one is often typed in a slot while it's named or removed in another.
const few_titles: List<Text> = ["Circe", "Dune", "Dune Messiah", "Ariadne"]

type Move = tab_out | enter | shift_tab | escape | click_away | stay | remove | catalog

fn make_move(move: Move, tab: BrowserTab, edit rng: Rng) {
  (slot, title) = (Slot.all[rng.below(3)], few_titles[rng.below(few_titles.size)])
  if move == :catalog {
    press_in_catalog(tab, if rng.below(2) == 0 { "Loved" } else { "Gave up on" }, title)
    tab.click("Done")
    return
  }

  if named_in(tab, slot) is some(named) { tab.click("Remove {named}") }
  if move == :remove { return }

  ways: List<Text> = [title, title, title.first_bytes(3), "{title} zzz", " "]
  tab.type(slot.question, ways[rng.below(ways.size)])
  waiting = waiting_in(tab, slot)
  match move {
    :tab_out => tab.press("tab")
    :enter => tab.press("enter")
    :shift_tab => tab.press("shift+tab")
    :escape => tab.press("escape")
    :click_away => tab.click(css(".masthead h1"))
    else => {}
  }

  expect named_in(tab, slot) == if move is :tab_out | :enter { waiting } else { none }
}

test "however the slots are filled and left, Copy works just when none holds an unrecorded book" {
  set_time_limit(5m)
  var rng = random.new(each(0..4))
  tab = open_empty_desk()
  name_book(tab, loved, "Piranesi")
  var moves = Move.all[..] + Move.all
  rng.shuffle(edit moves)
  for move in moves {
    make_move(move, tab, edit rng)
    waiting = Slot.all.filter(slot => waiting_in(tab, slot) is not none)
    tab.set_clipboard("")
    if tab.is_enabled("Copy") { tab.click("Copy") }
    expect copied_titles(tab) == if waiting.is_empty() { slip_titles(tab) } else { [] }
    if waiting.first() is some(slot) { expect tab.is_focused(slot.question) }

    tab.click(css(".masthead h1"))
    expect Slot.all.filter(slot => notice_in(tab, slot) == "Not recorded yet.") == waiting
    wait(10s)
  }
}

test "a sequel isn't recorded for having been pointed at, or highlighted on an earlier try" {
  tab = open_empty_desk()
  tab.type(gave_up, "Dune")
  tab.press("down")
  name_book(tab, loved, "Dune")
  tab.click(gave_up)
  tab.hover(css("[role=option]", showing: "Dune Messiah"))
  tab.press(each("enter", "tab"))
  expect named_in(tab, :dropped) is none
}
