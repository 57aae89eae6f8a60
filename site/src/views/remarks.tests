import test_tabs { css, open_tab }
import ../steps {
  also_loved, changes_since, gave_up, loved, name_book, open_empty_desk, slip_titles,
}

with test_tabs

test "striking a book replaces it and leaves the other four, and taking that back restores it" {
  tab = open_tab("/")
  before = slip_titles(tab)
  (button, line) = each(("Read it", ".has_read"), ("Pass", ".passed"))
  for struck in before {
    tab.click("{button}: {struck}")
    expect slip_titles(tab).size == 5 and changes_since(tab, before).left == [struck]
    expect tab.texts(css("{line} button")) == [struck]
    tab.click("Take back {struck}")
    expect slip_titles(tab) == before
  }
}

test "having read a volume moves the series on, and passing on it closes the series" {
  tab = open_tab("/")
  tab.click("Any branch")
  tab.click("Read it: The Man Who Died Twice")
  expect slip_titles(tab).has("The Bullet That Missed")
  expect tab.is_visible("Next for you: Thursday Murder Club, book 3")

  tab.click("Take back The Man Who Died Twice")
  tab.click("Pass: The Man Who Died Twice")
  expect tab.count(css(".slip .byline"), showing: "Osman") == 0
}

test "someone who began in the middle is sent to the start, until she says that she has read it" {
  tab = open_empty_desk()
  tab.click("Any branch")
  name_book(tab, loved, "dead lions")
  expect tab.has_text(css(".earlier"), "Dead Lions is book 2 of Slough House.")
  expect slip_titles(tab).has("Slow Horses") and not slip_titles(tab).has("Real Tigers")

  tab.click("Slow Horses?")
  expect slip_titles(tab).has("Real Tigers") and not slip_titles(tab).has("Slow Horses")
  tab.click("Slow Horses?")
  expect slip_titles(tab).has("Slow Horses") and not slip_titles(tab).has("Real Tigers")
}

test "she isn't asked about an earlier volume that she has named" {
  tab = open_empty_desk()
  name_book(tab, loved, "real tigers")
  expect tab.texts(css(".earlier label")) == ["Slow Horses?", "Dead Lions?"]
  name_book(tab, gave_up, "slow horses")
  expect tab.texts(css(".earlier label")) == ["Dead Lions?"]
  name_book(tab, also_loved, "dead lions")
  expect not tab.is_visible(css(".earlier"))
}

test "a double click strikes one book" {
  tab = open_tab("/")
  tab.double_click("Pass: {slip_titles(tab)[0]}")
  expect tab.count(css(".passed button")) == 1
}

test "a struck book stays off under other filters, and the next patron starts clean" {
  tab = open_tab("/")
  tab.click("Pass: A Thousand Ships")
  tab.click("Under 300")
  expect not slip_titles(tab).has("A Thousand Ships")
  tab.click("Next patron")
  expect not tab.is_visible(css(".passed"))
  tab.click("A book club regular")
  expect slip_titles(tab).has("A Thousand Ships")
}

test "a slip that runs short says so, down to the last book" {
  tab = open_empty_desk()
  name_book(tab, loved, "summer book")
  while slip_titles(tab).size > 2 { tab.click("Pass: {slip_titles(tab)[0]}") }
  for words in ["Only 2 books fit this time.", "Only one book fits this time."] {
    expect tab.is_visible(words)
    tab.click("Pass: {slip_titles(tab)[0]}")
  }

  expect tab.is_visible("Nothing fits this time.")
}

test "however many books she passes on, the other four stay each time" {
  tab = open_empty_desk()
  tab.click(each("A weekend walker", "A secret romantic"))
  for round in 0..8 {
    before = slip_titles(tab)
    struck = before[round * 2 % 5]
    tab.click("Pass: {struck}")
    expect changes_since(tab, before).left == [struck]
  }
}

test "a favorite that's swapped for another doesn't come back as a suggestion" {
  tab = open_empty_desk()
  name_book(tab, loved, "thousand ships")
  name_book(tab, also_loved, "circe")
  tab.click("Remove A Thousand Ships")
  name_book(tab, loved, "ariadne")
  expect not slip_titles(tab).has("A Thousand Ships")

  // If it was named by mistake, that can be said.
  tab.click("Take back A Thousand Ships")
  expect slip_titles(tab).has("A Thousand Ships")
}

test "a favorite that's removed no longer counts as read, so a wrong pick can't skip a volume" {
  tab = open_tab("/")
  tab.click("Remove Circe")
  name_book(tab, loved, "vera wong")
  expect slip_titles(tab).has("The Man Who Died Twice")
  tab.click("Remove The Thursday Murder Club")
  expect tab.texts(css(".set_aside button")) == ["Circe", "The Thursday Murder Club"]
  expect tab.count(css(".spine[data-tip*=Osman]")) == 0
  tab.click("Take back The Thursday Murder Club")
  expect tab.texts(css(".spine[data-tip*=Osman] .title")) == ["The Thursday Murder Club"]
}

test "a series stays closed when the book that she gave up on is swapped for another" {
  tab = open_empty_desk()
  name_book(tab, loved, "circe")
  expect slip_titles(tab).has("The Bear and the Nightingale")
  name_book(tab, gave_up, "girl in the tower")
  tab.click("Remove The Girl in the Tower")
  name_book(tab, gave_up, "gone girl")
  expect not slip_titles(tab).has("The Bear and the Nightingale")
}

test "ticking and unticking the earlier volumes doesn't bring back one that she passed on" {
  tab = open_empty_desk()
  tab.click("Any branch")
  name_book(tab, loved, "real tigers")
  tab.click("Pass: Slow Horses")
  for question in tab.texts(css(".earlier label")) {
    for _ in 0..2 { tab.click(question) }
  }

  expect not slip_titles(tab).has("Slow Horses")
}
