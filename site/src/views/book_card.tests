import test_tabs { BrowserTab, css, open_tab }
import ../sample/catalog { titled }
import ../steps {
  borrowers_of, choose_branch, loved, name_book, open_empty_desk, predicted, press_in_catalog,
  serve, slip_titles,
}

with test_tabs

test "the card starts at the first suggestion, and follows a click on another" {
  tab = open_tab("/")
  expect tab.texts(css("#card h2")) == [slip_titles(tab)[0]]
  tab.click("Spinning Silver")
  expect tab.texts(css("#card h2")) == ["Spinning Silver"]
  expect slip_titles(tab)[4] == "Spinning Silver" and tab.is_visible("Number 5 on the slip.")
  tab.click("Next patron")
  expect not tab.is_visible(css("#card"))
}

test "the card's figures are those of the histories" {
  tab = open_tab("/")
  tab.click("Spinning Silver")
  named: List<Text> = ["Circe", "The Thursday Murder Club", "Gone Girl"]
  expect tab.texts(css("#card h3 span")) == named
  expect tab.texts(css("#card .against h3 span")) == ["Gone Girl"]
  for at, title in named {
    (both, expected) =
      (borrowers_of([title, "Spinning Silver"]), predicted(title, "Spinning Silver"))
    expect tab.texts(css(".bar.actual"))[at] == "{both} borrowed both"
    expect tab.texts(css(".bar.expected"))[at] == "{expected.to_fixed(1)} predicted"
    expect tab.texts(css(".lift"))[at]
      == "{((F64(both) / expected * 10.0).floor() / 10.0).to_fixed(1)}×"
  }

  expect tab.count(css(".lift.weak")) == 2
}

test "the bars are as long as their figures" {
  tab = open_tab("/")
  tab.click("Spinning Silver")
  drawn = tab.bounding_boxes(css(".bar.actual i"))[0].width
    / tab.bounding_boxes(css(".bar.expected i"))[0].width
  expect (
    drawn - F64(borrowers_of(["Circe", "Spinning Silver"])) / predicted("Circe", "Spinning Silver")
  ).abs() < 0.05
}

test "a count that's under the threshold is nowhere on the card" {
  expect borrowers_of(["Circe", "The Man Who Died Twice"]) == 9
  tab = open_tab("/")
  tab.click("The Man Who Died Twice")
  expect tab.texts(css("#card .link"))[0] == "Circe No connection with 10 or more borrowers."
}

test "the card lists each branch's own copies" {
  tab = open_tab("/")
  expect titled("A Thousand Ships").holdings.map(it => (it.branch, it.is_on_shelf))
    == [(Branch.central, true)]
  expect tab.texts(css(".copies dt")) == ["Central", "Harbor Street", "Orchard Hill"]
  expect tab.texts(css(".copies dd")) == ["Regular in", "No copy", "No copy"]
}

test "a count that belongs to a later volume says so" {
  tab = open_empty_desk()
  name_book(tab, loved, "piranesi")
  tab.click(css(".parts li:last-child h3 button"))
  expect not tab.is_visible(css(".via"))
  tab.click("Angels & Demons")
  expect tab.texts(css(".via")) == ["Counted for The Da Vinci Code, in the same series."]
  expect tab.texts(css(".bar.actual"))
    == ["{borrowers_of(["Piranesi", "The Da Vinci Code"])} borrowed both"]
}

// The card's title and its verdict.
fn card(tab: BrowserTab) -> List<Text> { tab.texts(css("#card h2, .verdict p")) }

test "the card outlasts a filter and a branch, but not a change of named book" {
  tab = open_tab("/")
  for control in ["Spinning Silver", "Under 300"] { tab.click(control) }
  choose_branch(tab, "Harbor Street")
  expect card(tab) == ["Spinning Silver", "A read-alike, but not the length they asked for."]
  tab.click("Remove Gone Girl")
  expect card(tab) == ["The Silence of the Girls", "Number 1 on the slip."]
}

test "the card says whether large print was never bought, or just isn't here" {
  tab = open_tab("/")
  press_in_catalog(tab, "Card for", "Kaikeyi")
  expect card(tab) == ["Kaikeyi", "A good runner-up."]
  tab.click("Large print")
  expect card(tab) == ["Kaikeyi", "A read-alike, but no branch has it in large print."]
  tab.click("Here only")
  press_in_catalog(tab, "Card for", "The Song of Achilles")
  expect card(tab)
    == ["The Song of Achilles", "A read-alike, but not on the large print shelf at Central."]
}

test "the card outlasts a tick, and a book that's no longer in Gave up on only closes its series" {
  tab = open_tab("/")
  serve(tab, ["A night-bus commuter"])
  press_in_catalog(tab, "Card for", "The Martian")
  expect card(tab) == [
    "The Martian",
    "Left off, because it's tied at least as firmly to the book they gave up on.",
  ]
  tab.click("Slow Horses?")
  expect card(tab)[0] == "The Martian"

  tab.click("Remove Dune")
  press_in_catalog(tab, "Card for", "The Martian")
  expect card(tab) == ["The Martian", "A good runner-up."]
  press_in_catalog(tab, "Card for", "Dune Messiah")
  expect card(tab) == ["Dune Messiah", "Left off, because they gave up on this series."]
}
