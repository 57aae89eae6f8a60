import test_tabs { css, open_tab }
import ../steps {
  copy_slip_blocks, copy_slip_text, loved, name_book, open_empty_desk, put_on_slip, slip_outline,
  slip_titles,
}

with test_tabs

test "the copied slip says what the drawn one does" {
  tab = open_tab("/")
  parts = copy_slip_blocks(tab)
  expect tab.is_visible("Copied, ready to paste into a message.")
  expect parts.size == 9 and parts[0] == "Your next reads, from Central Library"
  expect parts[3] == """
    3. The Man Who Died Twice, by Richard Osman
       LP MYS OSM · On the shelf
       Next for you: Thursday Murder Club, book 2
       Because you loved The Thursday Murder Club
    """
  for at, title in slip_titles(tab) {
    expect parts[at + 1].starts_with("{at + 1}. {title}, by ")
    expect parts[at + 1].ends_with(tab.texts(css(".because"))[at])
  }
}

test "only the slip is printed, without its buttons" {
  tab = open_tab("/")
  others = [
    ".masthead", ".ask", ".shelf", ".chart", "#card", ".machine", ".strike", "main > footer",
  ]
  for part in others { expect tab.is_visible(css(part)) }
  tab.set_printing(true)
  for part in others { expect not tab.is_visible(css(part)) }
  expect slip_titles(tab).size == 5
}

test "an empty slip can't be printed or copied" {
  tab = open_empty_desk()
  expect tab.is_disabled("Print slip") and tab.is_disabled("Copy")
  tab.click("A secret romantic")
  expect tab.is_enabled("Print slip") and tab.is_visible("5 books on the slip")
}

test "a short slip says so when it's copied" {
  tab = open_empty_desk()
  name_book(tab, loved, "summer book")
  while slip_titles(tab).size > 2 { tab.click("Pass: {slip_titles(tab)[0]}") }
  expect copy_slip_text(tab).ends_with("\n\nOnly 2 books fit this time.")
}

test "a copied slip of any length has each title, mark and notice that the drawn one has" {
  tab = open_empty_desk()
  name_book(tab, loved, "summer book")
  tab.click(each("Here only", "Here first", "Any branch"))
  while not slip_titles(tab).is_empty() {
    copied = copy_slip_text(tab)
    for words in tab.texts(
      css(".slip :is(.part, h3, .shelf-mark, .note, .shortfall > :first-child)")
    ) {
      expect copied.contains(words)
    }

    expect copied.contains("this time") == (slip_titles(tab).size < 5)
    expect copied.contains("Or try") == tab.is_visible(css(".spares"))
    expect copied.contains("Ask at the desk") == tab.is_visible(css(".where"))
    tab.click("Pass: {slip_titles(tab)[0]}")
  }
}

test "a slip with a request has the same two parts when it's drawn, copied and printed" {
  tab = open_tab("/")
  expect slip_outline(tab) == slip_titles(tab)
  tab.click("Any branch")
  outline: List<Text> = [
    "On the shelf today", "A Thousand Ships", "The Code of the Woosters", "The Man Who Died Twice",
    "Spinning Silver", "Ask at the desk", "Killers of a Certain Age",
  ]
  expect slip_outline(tab) == outline
  expect tab.texts(css(".slip .pick-number")) == ["1", "2", "3", "4", "5"]
  expect tab.texts(css(".where")) == ["At Orchard Hill: ask us to fetch it"]

  blocks = copy_slip_blocks(tab)
  expect blocks[1..].map(block => "{block.cut(',').0}") == [
    "On the shelf today", "1. A Thousand Ships", "2. The Code of the Woosters",
    "3. The Man Who Died Twice", "4. Spinning Silver", "Ask at the desk",
    "5. Killers of a Certain Age", "Or try", "The Bear and the Nightingale", "The Witch's Heart",
  ]

  tab.set_printing(true)
  expect slip_outline(tab) == outline
}

test "the line of hand-picked books isn't printed or copied" {
  tab = open_tab("/")
  put_on_slip(tab, "Kaikeyi")
  tab.click("Under 300")
  copied = copy_slip_text(tab)
  for words in ["Hand-picked", "Kaikeyi", "not on the slip"] { expect not copied.contains(words) }
  expect tab.is_visible("Hand-picked")
  tab.set_printing(true)
  expect not tab.is_visible("Hand-picked")
}
