import test_tabs { BrowserTab, css }
import ../steps { also_loved, gave_up, loved, name_book, open_empty_desk, slip_titles }

with test_tabs

fn named_in(tab: BrowserTab, slot: Slot) -> Text? {
  tab.texts(css(".slot-{slot.name} .named b")).first()
}

fn notice_in(tab: BrowserTab, slot: Slot) -> Text {
  tab.texts(css(".slot-{slot.name} [role=status]")).join("")
}

test "a title that's already named doesn't record its sequel" {
  tab = open_empty_desk()
  name_book(tab, loved, "Dune")
  name_book(tab, gave_up, "Dune")
  expect tab.texts(css(".named b")) == ["Dune"]
  expect notice_in(tab, :dropped) == "They've named that one already."
  expect slip_titles(tab)[3] == "Dune Messiah"
  name_book(tab, gave_up, "Dune M")
  expect named_in(tab, :dropped) == "Dune Messiah"

  tab.click("Next patron")
  name_book(tab, loved, "Dune Messiah")
  name_book(tab, also_loved, "Dune")
  expect named_in(tab, :second) == "Dune"
}

test "the books below one that's already named can be picked by a click or by the arrows" {
  tab = open_empty_desk()
  for field in [loved, also_loved] { name_book(tab, field, "The Thursday Murder Club") }
  expect named_in(tab, :second) is none
  if each(true, false) {
    tab.click(also_loved)
    tab.click(css("[role=option]", showing: "The Man Who Died Twice"))
  } else {
    tab.press("down")
    tab.press("enter")
  }

  expect named_in(tab, :second) == "The Man Who Died Twice"
}
