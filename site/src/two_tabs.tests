// The branch is shared by all of a browser's tabs, and each tab has a patron of its own.
import test_tabs { css, open_tab }
import ./steps { put_on_slip, slip_outline }

with test_tabs

test "a branch that's chosen in another tab has the slip chosen afresh" {
  tab = open_tab("/")
  tab.click("Pass: A Thousand Ships")
  open_tab("/").type("This branch", "Orchard Hill Library")
  expect slip_outline(tab) == [
    "On the shelf today", "The Code of the Woosters", "Killers of a Certain Age",
    "The Witch's Heart", "Ariadne", "Ask at the desk", "The Man Who Died Twice",
  ]
  expect tab.texts(css(".passed button")) == ["A Thousand Ships"]
}

test "a hand-picked book outlasts a branch that's chosen in another tab" {
  tab = open_tab("/")
  put_on_slip(tab, "Kaikeyi")
  tab.click("Read it: A Thousand Ships")
  open_tab("/").type("This branch", "Orchard Hill Library")
  expect slip_outline(tab) == [
    "On the shelf today", "The Code of the Woosters", "Killers of a Certain Age",
    "The Witch's Heart", "Ask at the desk", "The Man Who Died Twice", "Kaikeyi",
  ]
  expect tab.texts(css(".hand-picked button")) == ["Kaikeyi"]
}
