import test_tabs { css, open_tab }
import ../steps { also_loved, changes_since, loved, name_book, open_empty_desk, slip_titles }

with test_tabs

test "the books that are pulled out are the slip's, under the same numbers" {
  tab = open_tab("/")
  tab.click(each("Any", "Under 300", "Large print"))
  expect tab.texts(css(".spine.chosen .title")) == slip_titles(tab)
  expect tab.texts(css(".spine .pick-number")) == ["1", "2", "3", "4", "5"]
}

test "the legend counts the books on the shelf" {
  tab = open_tab("/")
  tab.click("300 to 449")
  (reach, kind, words) = each(
    ("Here only", ".spine.away", "no suitable copy here"),
    ("Here first", ".spine.to_request", "to request"),
  )
  tab.click(reach)
  expect tab.count(css(".spine")) == 30
  expect tab.texts(css(".legend li")) == [
    "5 on the slip",
    "{tab.count(css(".spine.ready"))} also here",
    "{tab.count(css(kind))} {words}",
    "{tab.count(css(".spine.ruled_out"))} ruled out",
  ]
}

test "a spine opens the card that says why it was left off" {
  tab = open_tab("/")
  tab.click("Under 300")
  tab.click("Spinning Silver, ruled out")
  expect tab.texts(css("#card h2")) == ["Spinning Silver"]
  expect tab.is_visible("A read-alike, but not the length they asked for.")
  expect not tab.is_visible("Put it on the slip")
}

test "a book that's also here can be put on the slip, in place of just one other" {
  tab = open_tab("/")
  before = slip_titles(tab)
  tab.click("Kaikeyi, also here")
  tab.click("Put it on the slip")
  expect slip_titles(tab).size == 5 and changes_since(tab, before).came == ["Kaikeyi"]
}

test "putting an author's second book on the slip takes the first off" {
  tab = open_tab("/")
  tab.click("Good Omens, also here")
  tab.click("Put it on the slip")
  tab.click("Guards! Guards!, also here")
  expect tab.is_visible("A read-alike, but its author is already on the slip with Good Omens.")
  tab.click("Put it on the slip")
  expect slip_titles(tab).has("Guards! Guards!") and not slip_titles(tab).has("Good Omens")
}

test "a favorite with too few borrowers is said to be unusable, and the other carries on" {
  tab = open_empty_desk()
  name_book(tab, loved, "lolly willowes")
  expect tab.is_visible("0 read-alikes") and tab.is_visible("Nothing fits this time.")
  name_book(tab, also_loved, "persuasion")
  expect tab.texts(css(".shelf .withheld"))
    == ["Lolly Willowes has no connection with 10 or more borrowers, so it can't be used."]
  expect tab.texts(css(".parts .because")) == List.filled(5, "Because you loved Persuasion")
}

test "the heading counts the read-alikes, and with none the shelf and the slip say what to try" {
  tab = open_tab("/")
  expect tab.texts(css("#shelf-heading")) == ["30 of 46 read-alikes"]
  tab.click("Next patron")
  name_book(tab, loved, "Lolly Willowes")
  expect tab.texts(css(".bare")) == ["The shelf is bare. Ask for another favorite."]
  expect tab.texts(css(".shortfall span"))
    == ["Nothing fits this time.", "Try fewer filters, or another favorite."]
}
