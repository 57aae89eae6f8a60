import test_tabs { css, open_tab }
import ./steps { gave_up, name_book, open_empty_desk, put_on_slip, slip_titles }

with test_tabs

test "a hand-picked book outlasts a change of filter" {
  tab = open_tab("/")
  put_on_slip(tab, "Kaikeyi")
  for _ in 0..2 {
    tab.click("On the shelf here")
    expect slip_titles(tab).has("Kaikeyi")
  }
}

test "it outlasts a tick, and each favorite still has a suggestion" {
  tab = open_empty_desk()
  tab.click("A night-bus commuter")
  put_on_slip(tab, "Conclave")
  tab.click("Slow Horses?")
  expect slip_titles(tab).has("Conclave") and not slip_titles(tab).has("Slow Horses")
  expect Set.of(tab.texts(css(".because b"))).keys().sorted() == ["Dead Lions", "Project Hail Mary"]
}

test "one that comes back when a remark is taken back costs no favorite its only suggestion" {
  tab = open_tab("/")
  tab.click("On the shelf here")
  put_on_slip(tab, "The Bear and the Nightingale")
  tab.click("Remove Gone Girl")
  name_book(tab, gave_up, "girl in the tower")
  tab.click("Remove The Girl in the Tower")
  for title in ["Kaikeyi", "Piranesi", "The Penelopiad"] { put_on_slip(tab, title) }
  tab.click("Pass: The Man Who Died Twice")
  expect not slip_titles(tab).has("The Bear and the Nightingale")
  expect tab.count(css(".because"), showing: "Murder Club") == 1

  tab.click("Take back The Girl in the Tower")
  for title in ["The Bear and the Nightingale", "Kaikeyi", "Piranesi", "The Penelopiad"] {
    expect slip_titles(tab).has(title)
  }

  expect tab.count(css(".because"), showing: "Murder Club") == 1
}
