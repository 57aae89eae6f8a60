import test_tabs { BrowserTab, css, open_tab }
import ./steps {
  Changes, changes_since, choose_branch, copy_slip_text, hand_picked_line, missing_line,
  opening_slip, press_in_catalog, put_on_slip, serve, slip_outline, slip_titles,
}

with test_tabs

// A suggestion's number and shelf mark, and where it is if it's a request.
fn directions(tab: BrowserTab, title: Str) -> List<Text> {
  tab.texts(
    css(".slip li:has([aria-label=\"Pass: {title}\"]) :is(.pick-number, .shelf-mark, .where)")
  )
}

test "a book stays while it has another copy here, and marks last until they're cleared or a reload" {
  tab = open_tab("/")
  expect not tab.is_visible("Missing copies")
  tab.click("Not there: Spinning Silver")
  expect changes_since(tab, opening_slip) == Changes {}
    and directions(tab, "Spinning Silver") == ["4", "LP SFF NOV"]

  tab.click("Not there: Spinning Silver")
  expect changes_since(tab, opening_slip)
    == Changes { left: ["Spinning Silver"], came: ["The Witch's Heart"] }
  both: List<Text> = [
    "Spinning Silver Central, regular print",
    "Spinning Silver Central, large print",
  ]
  expect tab.is_visible("Missing copies") and missing_line(tab) == both

  slip = slip_titles(tab)
  serve(tab, ["A book club regular"])
  expect slip_titles(tab) == slip and missing_line(tab) == both

  tab.click("Clear the mark on Spinning Silver, Central, large print")
  expect changes_since(tab, opening_slip) == Changes {}
    and directions(tab, "Spinning Silver") == ["4", "LP SFF NOV"]
  expect missing_line(tab) == both[..1]

  expect tab.stored_keys(:local) == [] and tab.stored_keys(:session) == []
  tab.reload()
  expect not tab.is_visible("Missing copies")
    and directions(tab, "Spinning Silver") == ["5", "SFF NOV"]
}

test "a book whose last copy here is missing may return as a request" {
  (tab, title) = (open_tab("/"), "The Man Who Died Twice")
  tab.click("Not there: {title}")
  expect changes_since(tab, opening_slip) == Changes {}
  expect directions(tab, title) == ["5", "MYS OSM", "At Harbor Street: ask us to fetch it"]
  expect not tab.is_visible("Not there: {title}") and not tab.is_visible("Passed on")

  tab.click(title)
  expect tab.texts(css(".copies dd"))[0] == "Regular out · Large print missing"
  tab.click("Large print")
  expect directions(tab, title)[1..] == ["LP MYS OSM", "At Harbor Street: ask us to fetch it"]
}

test "a missing copy isn't fetched for another branch until its mark is cleared" {
  tab = open_tab("/")
  tab.click("Not there: A Thousand Ships")
  expect changes_since(tab, opening_slip)
    == Changes { left: ["A Thousand Ships"], came: ["Case Histories"] }

  choose_branch(tab, "Harbor Street")
  tab.click("Any branch")
  slip = slip_titles(tab)
  expect slip == [
    "The Code of the Woosters", "The Man Who Died Twice", "The Bear and the Nightingale",
    "Spinning Silver", "Killers of a Certain Age",
  ]
  press_in_catalog(tab, "Card for", "A Thousand Ships")
  expect tab.is_visible("A read-alike, but each copy that would do is marked missing.")
  expect not tab.is_visible("Put it on the slip")

  tab.click("Clear the mark on A Thousand Ships, Central, regular print")
  expect changes_since(tab, slip)
    == Changes { left: ["The Bear and the Nightingale"], came: ["A Thousand Ships"] }
  expect directions(tab, "A Thousand Ships") == ["4", "FIC HAY", "At Central: ask us to fetch it"]
}

test "a hand-picked book stays as a request, if that fits" {
  (tab, reach) = (open_tab("/"), each("Here first", "Here only"))
  tab.click(reach)
  put_on_slip(tab, "Kaikeyi")
  before = slip_titles(tab)
  while tab.is_visible("Not there: Kaikeyi") { tab.click("Not there: Kaikeyi") }
  if reach == "Here first" {
    expect changes_since(tab, before) == Changes {}
      and slip_outline(tab)[5..] == ["Ask at the desk", "Kaikeyi"]
  } else {
    expect changes_since(tab, before).left == ["Kaikeyi"] and slip_titles(tab).size == 5
    expect hand_picked_line(tab) == ["Kaikeyi not on the slip now"]
  }
}

test "a double click marks one copy" {
  tab = open_tab("/")
  tab.double_click("Not there: {slip_titles(tab)[each(0..5)]}")
  expect missing_line(tab).size == 1
}

test "neither the missing copies nor Not there is printed or copied" {
  tab = open_tab("/")
  tab.click("Not there: A Thousand Ships")
  copied = copy_slip_text(tab)
  for words in ["Missing", "A Thousand Ships", "Not there"] { expect not copied.contains(words) }
  for is_printing in [false, true] {
    tab.set_printing(is_printing)
    for words in ["Missing copies", "Not there: Spinning Silver"] {
      expect tab.is_visible(words) != is_printing
    }
  }
}
