import test_tabs { css, open_tab, role }
import ../sample/catalog { books }
import ../steps {
  borrowers_of, count_figures_under, loved, name_book, open_empty_desk, predicted, slip_titles,
}

with test_tabs

fn circe_counts() -> List<(Text, Int)> {
  others = books.filter(book => book.title != "Circe")
  others.map(book => (book.title, borrowers_of(["Circe", book.title])))
}

fn dot_of(title: Str) -> Text { css(".dot[data-tip^=\"{title}:\"]") }

test "there's a dot for each book with ten shared borrowers, and for no other" {
  tab = open_tab("/")
  expect tab.count(css(".dot")) == circe_counts().count(((_, both)) => both >= 10)
  expect count_figures_under(tab, 10) == 0 and count_figures_under(tab, 11) > 0
  for (title, both) in circe_counts() {
    if both is 9 | 10 {
      expect tab.count(dot_of(title)) == if both == 10 { 1 } else { 0 }
    }
  }
}

test "a dot is placed by its two counts, and opens its book's card" {
  tab = open_tab("/")
  (overall, both) = (borrowers_of(["Ariadne"]), borrowers_of(["Circe", "Ariadne"]))
  (x, y) = (across.at(F64(overall)), up.at(F64(both)))
  expect tab.attribute(dot_of("Ariadne"), "transform")
    == "translate({x.to_fixed(1)} {y.to_fixed(1)})"
  tab.click(dot_of("Ariadne"))
  expect tab.texts(css("#card h2")) == ["Ariadne"]
}

test "each favorite's chart numbers the suggestions that it led to" {
  tab = open_tab("/")
  for favorite in ["Circe", "The Thursday Murder Club"] {
    tab.click(role(:tab, favorite))
    reasons = tab.texts(css(".parts .because b"))
    numbers = [1, 2, 3, 4, 5].filter(number => reasons[number - 1] == favorite)
    expect tab.texts(css(".dot.numbered")).sorted() == numbers.map(number => "{number}")
  }
}

test "the caption names the most shared book that popularity explains" {
  explained = circe_counts().filter(((title, both)) => F64(both) < 1.5 * predicted("Circe", title))
  (title, both) = explained.max_by(it => it.1) else panic("some are only popular")
  expect open_tab("/").texts(css(".caption")) == [
    "◆ {title} shares {both} borrowers with this favorite, but popularity alone predicts "
      + "{predicted("Circe", title).to_fixed(0)}. That's no read-alike.",
  ]
}

test "removing the charted favorite falls back to the other" {
  tab = open_tab("/")
  tab.click(role(:tab, "The Thursday Murder Club"))
  tab.click("Remove The Thursday Murder Club")
  expect tab.count(css(".dot")) == circe_counts().count(((_, both)) => both >= 10)
}

test "a forgotten book's chart is empty" {
  tab = open_empty_desk()
  name_book(tab, loved, "lolly willowes")
  expect tab.is_visible("There's nothing that may be shown.") and tab.count(css(".dot")) == 0
}

test "the lines are drawn at the prediction, and at one and a half times it" {
  tab = open_tab("/")
  share = F64(borrowers_of(["Circe"])) / 12_000.0
  for (line, times) in [(css(".prediction:not(.dashed)"), 1.0), (css(".prediction.dashed"), 1.5)] {
    for (end, borrowers) in [("y1", across.low), ("y2", across.high)] {
      drawn = tab.attribute(line, end)?.to_float() else panic("a line has both ends")
      expect (drawn - up.at(borrowers * share * times)).abs() < 0.01
    }
  }
}

test "the caption doesn't say that a book on the slip is no read-alike" {
  tab = open_empty_desk()
  name_book(tab, loved, "piranesi")
  expect slip_titles(tab).has("Angels & Demons")
  expect tab.count(css(".caption cite")) == 1
  expect tab.texts(css(".caption cite")) != ["Angels & Demons"]
}
