import test_tabs { BrowserTab, css, open_tab }
import ./rules/book { Volume }
import ./sample/borrowers { made_up_histories }
import ./sample/catalog { titled }
import ./steps {
  choose_branch, count_figures_under, open_empty_desk, pulled_out, slip_titles, spare_titles,
}

with test_tabs

test "the page opens with an example patron's slip" {
  tab = open_tab("/")
  expect tab.texts(css(".named b")) == ["Circe", "The Thursday Murder Club", "Gone Girl"]
  expect slip_titles(tab).size == 5 and tab.is_visible(css(".example"))
  tab.click("Remove Gone Girl")
  expect not tab.is_visible(css(".example"))
}

test "the masthead doesn't promise that all five can go home today" {
  expect open_tab("/").texts(css(".masthead p"))
    == ["Two books they loved, one they gave up on, and five to read next."]
}

// A tab can't see the page's head.
const index_html: Str = embed "../index.html"

test "the page's description promises what the masthead does" {
  expect index_html.contains("one you gave up on, and get five to read next.")
}

test "each example patron gets a full slip" {
  tab = open_empty_desk()
  tab.click(
    each("A book club regular", "A weekend walker", "A night-bus commuter", "A secret romantic")
  )
  expect slip_titles(tab).size == 5
}

test "the page fits a phone, a tablet and a laptop, even with a large print slip" {
  tab = open_empty_desk()
  tab.click("A night-bus commuter")
  tab.click("Large print")
  choose_branch(tab, "Harbor Street")
  for title in ["A Woman of No Importance", "Tinker Tailor Soldier Spy"] {
    tab.click("Not there: {title}")
  }

  expect tab.is_visible("On the shelf today") and tab.is_visible("Missing copies")
  for width in [340, 390, 768, 1024, 1440] {
    tab.resize(width, 800)
    for part in ["html", ".slip", ".ask", "#card", ".chart"] {
      expect not tab.overflows_horizontally(css(part))
    }
  }
}

// This goes by what the page shows that she said. desk.tests keeps notes of its own.
fn starts_series_right(tab: BrowserTab) -> Bool {
  finished = volumes_at(tab, ":is(.slot-first, .slot-second) .named b, .has_read button")
  abandoned = volumes_at(tab, ".slot-dropped .named b, .abandoned button")
  volumes_at(tab, ".slip h3").all(offered => {
    var next = 1
    while finished.has(Volume { ..offered, number: next }) { next += 1 }
    offered.number == next and not abandoned.any(it => it.series == offered.series)
  })
}

fn volumes_at(tab: BrowserTab, selector: Str) -> List<Volume> {
  tab.texts(css(selector)).filter_map(title => titled(title).volume)
}

fn keeps_the_rules(tab: BrowserTab) -> Bool {
  (slip, spares) = (slip_titles(tab), spare_titles(tab))
  mentioned = tab.texts(css(".named b, .remarks .line:not(.hand-picked, .missing) button"))
  authors = (slip + spares).flat_map(title => titled(title).authors)
  slip.size <= 5
    and spares.size <= 2
    and not (slip + spares).any(title => mentioned.has(title))
    and tab.texts(css(".hand-picked button:not(:has(small))")).all(title => slip.has(title))
    and Set.of(authors).size == authors.size
    and pulled_out(tab) == slip
    and starts_series_right(tab)
    and count_figures_under(tab, 10) == 0
}

test "no run of clicks and keys breaks the page, or the slip's rules" {
  set_time_limit(5m)
  tab = open_tab("/")
  always(() => keeps_the_rules(tab), () => tab.run_random_steps(120))
}

test "a suggestion has its mark, its facts, its place in a series and its favorite" {
  expect open_tab("/").texts(css(".slip li:nth-child(4) :is(.shelf-mark, h3, p)")) == [
    "SFF ARD",
    "The Bear and the Nightingale",
    "Katherine Arden · 323 pages",
    "A Russian girl sees the spirits her village has stopped feeding.",
    "Start here: Winternight, book 1",
    "Because you loved Circe",
  ]
}

test "the page says how large the made-up library is" {
  loans = made_up_histories().sum(history => history.size).with_commas()
  expect open_tab("/")
    .has_text(css("main > footer"), "the 12,000 borrowers and their {loans} loans")
}
