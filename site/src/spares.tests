import test_tabs { BrowserTab, css, open_tab }
import ./steps {
  choose_branch, copy_slip_text, hand_picked_line, loved, opening_slip, put_on_slip, serve,
  slip_outline, slip_titles, spare_titles,
}

with test_tabs

const heading = "Or try, on the shelf today"

// The slip's headings and titles from top to bottom, spares included.
fn whole_outline(tab: BrowserTab) -> List<Text> { tab.texts(css(".slip :is(.part, h3)")) }

// All that each spare says.
fn spares(tab: BrowserTab) -> List<Text> { tab.texts(css(".spares li")) }

test "two spares follow the five, whether the slip is drawn, copied or printed" {
  tab = open_tab("/")
  outline = opening_slip + [heading, "The Witch's Heart", "Ariadne"]
  drawn: List<Text> = [
    "SFF GOR The Witch's Heart Genevieve Gornichec Because you loved Circe",
    "SFF SAI Ariadne Jennifer Saint Because you loved Circe",
  ]
  expect whole_outline(tab) == outline and spares(tab) == drawn
  expect tab.is_visible("5 books on the slip")

  expect copy_slip_text(tab).ends_with("""
       Because you loved Circe

    Or try, on the shelf today

    The Witch's Heart, by Genevieve Gornichec
       SFF GOR · On the shelf
       Because you loved Circe

    Ariadne, by Jennifer Saint
       SFF SAI · On the shelf
       Because you loved Circe
    """)

  tab.set_printing(true)
  expect whole_outline(tab) == outline and spares(tab) == drawn
}

test "in large print, the spares are large print copies, and are enlarged" {
  tab = open_tab("/")
  small = tab.bounding_boxes(css(".spares .shelf-mark"))[0].height
  tab.click("Large print")
  expect spares(tab) == [
    "LP FIC PYM Excellent Women Barbara Pym Because you loved The Thursday Murder Club",
    "LP SFF PRA Good Omens Terry Pratchett and Neil Gaiman Because you loved The Thursday Murder Club",
  ]
  expect tab.bounding_boxes(css(".spares .shelf-mark"))[0].height > 1.2 * small
}

test "the spares come after the requests, have their series notes, and fit a phone" {
  tab = open_tab("/")
  choose_branch(tab, "Orchard Hill")
  expect whole_outline(tab)[5..] == [
    "Ask at the desk",
    "The Man Who Died Twice",
    heading,
    "The Sweetness at the Bottom of the Pie",
    "Vera Wong's Unsolicited Advice for Murderers",
  ]
  expect slip_titles(tab)[4] == "The Man Who Died Twice"
  expect tab.texts(css(".spares :is(.shelf-mark, .series)"))
    == ["MYS BRA", "Start here: Flavia de Luce, book 1", "MYS SUT"]

  tab.resize(340, 800)
  for _ in 0..2 {
    expect spare_titles(tab).size == 2
    for part in ["html", ".slip", ".spares"] { expect not tab.overflows_horizontally(css(part)) }
    tab.click("Large print")
  }
}

test "under Any branch, the spares are still from this shelf" {
  tab = open_tab("/")
  tab.click("Any branch")
  expect slip_titles(tab)[4] == "Killers of a Certain Age"
  expect tab.texts(css(".where")) == ["At Orchard Hill: ask us to fetch it"]
  expect spare_titles(tab) == ["The Bear and the Nightingale", "The Witch's Heart"]
}

test "a spare is also here, and its card offers to put it on the slip" {
  tab = open_tab("/")
  tab.click("Ariadne")
  expect tab.texts(css("#card h2")) == ["Ariadne"] and tab.is_visible("A spare on the slip.")
  expect tab.is_visible("Ariadne, also here")

  tab.click("Put it on the slip")
  expect tab.is_visible("Number 5 on the slip.")
  expect slip_titles(tab) == opening_slip[..3].list() + ["Spinning Silver", "Ariadne"]
  expect hand_picked_line(tab) == ["Ariadne"]
  expect spare_titles(tab) == ["The Bear and the Nightingale", "The Witch's Heart"]
}

test "a hand-picked book that's waiting for a number is a spare only by its score" {
  set_time_limit(120s)
  tab = open_tab("/")
  for waiting in ["The Witch's Heart", "Spinning Silver"] {
    put_on_slip(tab, waiting)
    tab.click("Under 300")
    for _ in 0..5 { put_on_slip(tab, tab.texts(css(".spine.ready .title"))[0]) }
    tab.click("Any")
    expect hand_picked_line(tab).has("{waiting} not on the slip now")
    expect spare_titles(tab) == ["The Man Who Died Twice", "Spinning Silver"]
  }
}

test "the spares are worked out again after each change, and pass over a missing copy" {
  tab = open_tab("/")
  tab.click("Pass: Spinning Silver")
  expect slip_titles(tab)[4] == "The Witch's Heart"
  expect spare_titles(tab) == ["Ariadne", "The Golem and the Jinni"]
  tab.click("Not there: The Witch's Heart")
  expect slip_titles(tab)[4] == "Ariadne"
  expect spare_titles(tab) == ["Till We Have Faces", "The Golem and the Jinni"]

  tab.click("Next patron")
  expect whole_outline(tab) == []
  tab.click("A book club regular")
  expect whole_outline(tab) == opening_slip + [heading, "Ariadne", "The Golem and the Jinni"]
}

test "there may be one spare, or none and no heading" {
  tab = open_tab("/")
  serve(tab, ["A weekend walker", "Under 300"])
  choose_branch(tab, "Orchard Hill")
  expect tab.texts(css(".spares :is(.part, .shelf-mark, h3)"))
    == [heading, "362.17 GAW", "Being Mortal"]

  choose_branch(tab, "Central")
  tab.click("Large print")
  expect tab.count(css(".spine.ready")) == 0 and whole_outline(tab) == slip_outline(tab)
  expect not copy_slip_text(tab).contains(heading)
}
