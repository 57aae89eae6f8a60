// The branch is shared by all of a browser's tabs, and each tab has a patron of its own.
import random
import test_tabs { css, open_tab, wait }
import ./rules/book { Branch }
import ./steps { choose_branch, hand_picked_line, put_on_slip, slip_outline, slip_titles }

with test_tabs

test "a branch that's chosen in another tab has the slip chosen afresh" {
  tab = open_tab("/")
  tab.click("Pass: A Thousand Ships")
  choose_branch(open_tab("/"), "Orchard Hill")
  expect slip_outline(tab) == [
    "On the shelf today", "The Code of the Woosters", "Killers of a Certain Age",
    "The Witch's Heart", "Ariadne", "Ask at the desk", "The Man Who Died Twice",
  ]
  expect tab.texts(css(".passed button")) == ["A Thousand Ships"]
}

test "a hand-picked book outlasts a branch that's chosen in another tab" {
  tab = open_tab("/")
  put_on_slip(tab, "Kaikeyi")
  tab.click("Read it: A Thousand Ships")
  choose_branch(open_tab("/"), "Orchard Hill")
  expect slip_outline(tab) == [
    "On the shelf today", "The Code of the Woosters", "Killers of a Certain Age",
    "The Witch's Heart", "Ask at the desk", "The Man Who Died Twice", "Kaikeyi",
  ]
  expect hand_picked_line(tab) == ["Kaikeyi"]
}

test "the same patron, presses and branch give the same slip, whichever tab chose the branch" {
  set_time_limit(5m)
  var rng = random.new(each(0..3))
  (alone, paired) = (open_tab("/", browser: "alone"), open_tab("/"))
  other = open_tab("/")
  for _ in 0..6 {
    here = paired.texts(css(".parts li:not(:has(.where)) h3"))
    (slip, spines) = (slip_titles(paired), paired.texts(css(".spine.ready .title")))
    presses: List<Text> = match rng.below(4) {
      0 => ["Pass: {slip[rng.below(slip.size)]}"]
      1 => ["Read it: {slip[rng.below(slip.size)]}"]
      2 => ["Not there: {here[rng.below(here.size)]}"]
      else => ["{spines[rng.below(spines.size)]}, also here", "Put it on the slip"]
    }

    for control in presses {
      for tab in [alone, paired] { tab.click(control) }
    }

    // It may be the same branch, or go to another and come back.
    for _ in 0..rng.between(1, 2) {
      branch = Branch.all[rng.below(3)].label
      for tab in [alone, other] { choose_branch(tab, branch) }
    }

    wait(1s)
    expect paired.texts(css(".slip, .remarks")) == alone.texts(css(".slip, .remarks"))
  }
}
