import test_tabs { BrowserTab, css, open_tab }
import ./steps {
  choose_branch, copy_slip_blocks, hand_picked_line, opening_slip, put_on_slip, serve, slip_outline,
  slip_titles,
}

with test_tabs

const walkers_slip: List<Text> = [
  "On the shelf today", "Being Mortal", "Ask at the desk", "The Soul of an Octopus",
  "A Walk in the Woods", "84, Charing Cross Road", "The Storied Life of A. J. Fikry",
]

fn open_for_walker() -> BrowserTab {
  tab = open_tab("/")
  serve(tab, ["A weekend walker", "Large print", "Under 300"])
  tab
}

fn pressed(tab: BrowserTab) -> List<Text> { tab.texts(css(".switches [aria-pressed=true]")) }

test "each patron starts with Here first" {
  tab = open_tab("/")
  expect pressed(tab) == ["Here first"]
  expect slip_outline(tab) == opening_slip

  tab.click("Any branch")
  expect pressed(tab) == ["Any branch"]
  tab.click("Next patron")
  expect pressed(tab) == ["Here first"]
}

test "fetches fill a slip that this shelf would leave short" {
  tab = open_for_walker()
  expect slip_outline(tab) == walkers_slip
  expect tab.texts(css(".where"))
    == ["Harbor Street", "Harbor Street", "Orchard Hill", "Harbor Street"].map(
      it => "At {it}: ask us to fetch it"
    )
  expect tab.texts(css(".parts .shelf-mark")).count(mark => mark.starts_with("LP ")) == 5

  blocks = copy_slip_blocks(tab)
  expect blocks.size == 8
  for at, words in walkers_slip { expect blocks[at + 1].contains(words) }

  tab.click("Here only")
  expect slip_outline(tab) == ["Being Mortal"]
}

test "a hold comes only when the fetches run out, and an empty part isn't shown" {
  tab = open_for_walker()
  tab.click("Pass: Being Mortal")
  expect slip_outline(tab) == walkers_slip[2..6].list() + ["Crying in H Mart", walkers_slip[6]]
  expect tab.texts(css(".slip li:nth-child(4) :is(.pick-number, .where)"))
    == ["4", "On loan from Harbor Street: place a hold"]

  tab.click("Take back Being Mortal")
  expect slip_outline(tab) == walkers_slip
}

test "a next volume competes as though it were here" {
  tab = open_tab("/")
  choose_branch(tab, "Orchard Hill")
  here: List<Text> = [
    "The Code of the Woosters",
    "Killers of a Certain Age",
    "The Witch's Heart",
    "Ariadne",
  ]
  expect slip_outline(tab)
    == ["On the shelf today"] + here + ["Ask at the desk", "The Man Who Died Twice"]
  expect tab.texts(css(".where")) == ["At Harbor Street: ask us to fetch it"]

  tab.click("Here only")
  expect slip_outline(tab).size == 5
  expect slip_outline(tab).filter(title => not here.has(title))
    == ["Vera Wong's Unsolicited Advice for Murderers"]
}

test "a fetch gives way to a hand-picked book first, even as a favorite's only suggestion" {
  tab = open_tab("/")
  choose_branch(tab, "Harbor Street")
  serve(tab, ["A night-bus commuter", "Large print"])
  expect slip_outline(tab) == [
    "A Woman of No Importance",
    "The Song of Achilles",
    "Conclave",
    "Slow Horses",
    "Tinker Tailor Soldier Spy",
  ]
  expect tab.texts(css(".parts .because b")) == List.filled(5, "Dead Lions")

  tab.click("300 to 449")
  here: List<Text> = [
    "A Woman of No Importance",
    "The Song of Achilles",
    "Slow Horses",
    "Tinker Tailor Soldier Spy",
  ]
  headed = ["On the shelf today"] + here + ["Ask at the desk"]
  expect slip_outline(tab) == headed + ["The Left Hand of Darkness"]
  expect tab.texts(css(".where")) == ["At Central: ask us to fetch it"]
  expect tab.texts(css(".parts .because b"))
    == List<Text>.filled(4, "Dead Lions") + ["Project Hail Mary"]

  put_on_slip(tab, "The Day of the Jackal")
  expect slip_outline(tab) == headed + ["The Day of the Jackal"]
  tab.click("Here only")
  expect slip_outline(tab) == here
  expect hand_picked_line(tab) == ["The Day of the Jackal not on the slip now"]
}

test "taking back a remark has the slip chosen afresh if a kept request would be in the way" {
  tab = open_for_walker()
  for title in ["Being Mortal", "A Walk in the Woods"] { tab.click("Pass: {title}") }
  tab.click("Pass: The Soul of an Octopus")
  expect slip_titles(tab).has("Crying in H Mart")
  for title in ["A Walk in the Woods", "The Soul of an Octopus", "Being Mortal"] {
    tab.click("Take back {title}")
  }

  expect slip_outline(tab) == walkers_slip
}

test "a hold that's left off is to request, and its card says why" {
  tab = open_for_walker()
  tab.click("Crying in H Mart, to request")
  expect tab.is_visible("A read-alike, but left off for books that they can have sooner.")
  tab.click("Put it on the slip")
  expect slip_titles(tab).has("Crying in H Mart") and slip_titles(tab).has("Being Mortal")
}
