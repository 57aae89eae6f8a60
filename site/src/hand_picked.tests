import test_tabs { BrowserTab, css, open_tab }
import ./steps {
  changes_since, choose_branch, gave_up, hand_picked_line, name_book, open_empty_desk, opening_slip,
  press_in_catalog, put_on_slip, slip_titles,
}

with test_tabs

test "a hand-picked book outlasts a change of filter, until it's pressed in its line" {
  tab = open_tab("/")
  expect not tab.is_visible("Hand-picked")
  put_on_slip(tab, "Kaikeyi")
  for reach in ["Any branch", "Here only", "Here first"] {
    tab.click(reach)
    expect slip_titles(tab).has("Kaikeyi") and hand_picked_line(tab) == ["Kaikeyi"]
  }

  expect tab.is_visible("Hand-picked")
  tab.click("Take back Kaikeyi")
  expect not tab.is_visible("Hand-picked") and slip_titles(tab) == opening_slip
}

test "it's off the slip and marked while it doesn't fit, and comes back when it does" {
  tab = open_tab("/")
  tab.click("Here only")
  for title in ["Kaikeyi", "Cold Comfort Farm"] { put_on_slip(tab, title) }
  tab.click("Under 300")
  expect slip_titles(tab).size == 5 and slip_titles(tab).has("Cold Comfort Farm")
  expect hand_picked_line(tab) == ["Kaikeyi not on the slip now", "Cold Comfort Farm"]

  tab.click("Any")
  expect slip_titles(tab).has("Kaikeyi") and slip_titles(tab).has("Cold Comfort Farm")
  expect hand_picked_line(tab) == ["Kaikeyi", "Cold Comfort Farm"]

  choose_branch(tab, "Harbor Street")
  expect slip_titles(tab).has("Kaikeyi") and not slip_titles(tab).has("Cold Comfort Farm")
  expect hand_picked_line(tab) == ["Kaikeyi", "Cold Comfort Farm not on the slip now"]
}

test "it outlasts a change of named book, but not giving up on its series" {
  tab = open_tab("/")
  put_on_slip(tab, "Rivers of London")
  tab.click("Remove Gone Girl")
  expect slip_titles(tab).has("Rivers of London")
  name_book(tab, gave_up, "moon over soho")
  expect slip_titles(tab).size == 5 and not slip_titles(tab).has("Rivers of London")
  expect hand_picked_line(tab) == ["Rivers of London not on the slip now"]
}

test "it stops being hand-picked for good at a Pass, and at the next patron" {
  tab = open_tab("/")
  put_on_slip(tab, "Kaikeyi")
  before = slip_titles(tab)
  tab.click("Pass: Kaikeyi")
  expect changes_since(tab, before).left == ["Kaikeyi"]
  expect tab.texts(css(".passed button")) == ["Kaikeyi"] and hand_picked_line(tab) == []
  tab.click("Take back Kaikeyi")
  expect hand_picked_line(tab) == []

  put_on_slip(tab, "Piranesi")
  tab.click("Next patron")
  tab.click("A book club regular")
  expect not tab.is_visible("Hand-picked") and slip_titles(tab) == opening_slip
}

test "it stops being hand-picked when she names it in a slot" {
  tab = open_tab("/")
  put_on_slip(tab, "Kaikeyi")
  press_in_catalog(tab, each("Loved", "Gave up on"), "Kaikeyi")
  tab.click("Done")
  expect hand_picked_line(tab) == [] and not slip_titles(tab).has("Kaikeyi")
}

test "of two by one author the newer goes first, and the older has its place after a Pass" {
  tab = open_tab("/")
  put_on_slip(tab, "Good Omens")
  tab.click("Under 300")
  put_on_slip(tab, "The Ocean at the End of the Lane")
  tab.click("Any")
  expect hand_picked_line(tab)
    == ["Good Omens not on the slip now", "The Ocean at the End of the Lane"]
  tab.click("Pass: The Ocean at the End of the Lane")
  expect hand_picked_line(tab) == ["Good Omens"]
}

test "if six fit, the oldest waits" {
  tab = open_tab("/")
  put_on_slip(tab, "Kaikeyi")
  tab.click("300 to 449")
  newer: List<Text> = [
    "Good Omens", "Case Histories", "The Eyre Affair", "The Goblin Emperor", "Till We Have Faces",
  ]
  for title in newer { put_on_slip(tab, title) }
  tab.click("Any")
  expect hand_picked_line(tab) == ["Kaikeyi not on the slip now"] + newer
  tab.click("Read it: Good Omens")
  expect hand_picked_line(tab) == ["Kaikeyi"] + newer[1..]
}

test "a hand-picked book outlasts a tick, and each favorite still has a suggestion" {
  tab = open_empty_desk()
  tab.click("A night-bus commuter")
  put_on_slip(tab, "Conclave")
  tab.click("Slow Horses?")
  expect slip_titles(tab).has("Conclave") and not slip_titles(tab).has("Slow Horses")
  expect Set.of(tab.texts(css(".parts .because b"))).keys().sorted()
    == ["Dead Lions", "Project Hail Mary"]
}

test "one that comes back when a remark is taken back costs no favorite its only suggestion" {
  tab = open_tab("/")
  tab.click("Any branch")
  put_on_slip(tab, "The Bear and the Nightingale")
  tab.click("Remove Gone Girl")
  name_book(tab, gave_up, "girl in the tower")
  tab.click("Remove The Girl in the Tower")
  for title in ["Kaikeyi", "Piranesi", "The Penelopiad"] { put_on_slip(tab, title) }
  tab.click("Pass: The Man Who Died Twice")
  expect not slip_titles(tab).has("The Bear and the Nightingale")
  expect tab.count(css(".parts .because"), showing: "Murder Club") == 1

  tab.click("Take back The Girl in the Tower")
  for title in ["The Bear and the Nightingale", "Kaikeyi", "Piranesi", "The Penelopiad"] {
    expect slip_titles(tab).has(title)
  }

  expect tab.count(css(".parts .because"), showing: "Murder Club") == 1
}

// Puts a book on the slip, and returns those that gave way.
fn displaced_by(tab: BrowserTab, title: Str) -> List<Text> {
  before = slip_titles(tab)
  put_on_slip(tab, title)
  changes_since(tab, before).left
}

test "the last chosen gives way, a favorite's only suggestion later, and then the oldest by hand" {
  tab = open_tab("/")
  for title in ["The Code of the Woosters", "The Man Who Died Twice"] { tab.click("Pass: {title}") }
  expect changes_since(tab, opening_slip).came == ["Excellent Women", "Case Histories"]

  expect displaced_by(tab, "Kaikeyi") == ["Case Histories"]
  expect displaced_by(tab, "Piranesi") == ["The Bear and the Nightingale"]
  expect slip_titles(tab)
    == ["A Thousand Ships", "Excellent Women", "Piranesi", "Spinning Silver", "Kaikeyi"]

  expect displaced_by(tab, "Ariadne") == ["A Thousand Ships"]
  expect displaced_by(tab, "The Penelopiad") == ["Spinning Silver"]
  expect displaced_by(tab, "Till We Have Faces") == ["Excellent Women"]
  expect tab.texts(css(".parts .because b")) == List.filled(5, "Circe")
  expect displaced_by(tab, "The Witch's Heart") == ["Kaikeyi"]
  expect hand_picked_line(tab)
    == ["Piranesi", "Ariadne", "The Penelopiad", "Till We Have Faces", "The Witch's Heart"]
}

test "the new book counts as its favorite's suggestion, so the one before may give way" {
  tab = open_tab("/")
  for title in ["The Code of the Woosters", "The Man Who Died Twice"] { tab.click("Pass: {title}") }
  put_on_slip(tab, "Kaikeyi")
  expect displaced_by(tab, "Cold Comfort Farm") == ["Excellent Women"]
}

test "a book by the same author gives way first, and one that it kept waiting gets a place too" {
  tab = open_tab("/")
  put_on_slip(tab, "The Ocean at the End of the Lane")
  tab.click("300 to 449")
  put_on_slip(tab, "Good Omens")
  tab.click("Any")
  expect hand_picked_line(tab)
    == ["The Ocean at the End of the Lane not on the slip now", "Good Omens"]
  gone = displaced_by(tab, "Guards! Guards!")
  expect gone.size == 2 and gone.has("Good Omens")
  expect hand_picked_line(tab) == ["The Ocean at the End of the Lane", "Guards! Guards!"]
}
