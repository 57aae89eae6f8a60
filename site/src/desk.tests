// Plays random visits. After each step the page is held to the librarian's notes and to the slow
// model, and never to what it says itself that the patron named.
import test_tabs { BrowserTab, css }
import ./librarian { Librarian, Notes, Said, Step }
import ./rules/model { Model, copies_for, expect_fair_slip, is_here, owed_a_place, spares_after }
import ./rules/needs { Length, Needs }
import ./rules/patron { Patron }
import ./sample/catalog { books, titled }
import ./steps {
  books_at, choose_branch, count_figures_under, hand_picked_line, missing_line, name_book,
  open_empty_desk, press_in_catalog, slip_books, slip_outline, slip_titles, spare_titles,
}

with test_tabs

fn expect_her_words(tab: BrowserTab, notes: Notes) {
  for slot in Slot.all {
    expect books_at(tab, ".slot-{slot.name} .named b") == notes.books_said(:asked(slot))
  }

  for remark in Remark.all {
    expect books_at(tab, ".line.{remark.name} button").sorted_by(book => book.id)
      == notes.books_said(:remarked(remark))
  }

  slip = slip_titles(tab)
  expect hand_picked_line(tab) == notes.hand_picked.reversed().map(book => {
    if slip.has(book.title) { book.title } else { "{book.title} not on the slip now" }
  })
}

// Each suggestion sends her to the soonest copy that isn't missing, and is in the right part.
fn expect_directions(tab: BrowserTab, wanted: Needs) {
  (slip, marks) = (slip_books(tab), tab.texts(css(".parts .shelf-mark")))
  (here, notices) = (slip.count(book => is_here(book, wanted)), tab.texts(css(".where")))
  expect marks[..here].is_sorted()
    and marks[here..].is_sorted()
    and notices.size == slip.size - here
  expect tab.count(css("[aria-label^='Not there']")) == here
  var outline = List<Text>()
  for at, book in slip {
    if at == 0 and 0 < here < slip.size { outline.push("On the shelf today") }
    if at == here { outline.push("Ask at the desk") }
    outline.push(book.title)

    copies = copies_for(book, wanted)
    expect copies.any(it => {
      is_meant = if at < here {
        it.is_on_shelf and it.branch == wanted.branch
      } else if copies.any(other => other.is_on_shelf) {
        it.is_on_shelf and notices[at - here] == "At {it.branch.label}: ask us to fetch it"
      } else {
        notices[at - here] == "On loan from {it.branch.label}: place a hold"
      }

      is_meant and it.is_large_print == marks[at].starts_with("LP ")
    })
  }

  expect slip_outline(tab) == outline
  expect missing_line(tab) == wanted.missing.map(mark => {
    print = if mark.holding.is_large_print { "large" } else { "regular" }
    "{books[mark.book].title} {mark.holding.branch.label}, {print} print"
  })
}

fn expect_spares(tab: BrowserTab, expected: [(Text, Book, Book)]) {
  expect tab.texts(css(".spares :is(.shelf-mark, h3, .because b)"))
    == expected.flat_map(((mark, book, favorite)) => [mark, book.title, favorite.title])
  expect tab.is_visible("Or try, on the shelf today") != expected.is_empty()
  expect spare_titles(tab).all(title => tab.is_visible("{title}, also here"))
}

fn expect_slip_and_shelf(tab: BrowserTab, notes: Notes, model: Model) {
  found = model.read_alikes(notes.patron())
  (slip, reasons) = (slip_books(tab), books_at(tab, ".parts .because b"))
  expect not slip.any(book => notes.said.has(book.id))
  expect_fair_slip(
    List.filled_by(slip.size, i => (slip[i], reasons[i])),
    found,
    notes.needs,
    notes.kept + notes.hand_picked,
    beside: notes.beside,
  )

  line = if notes.has_just_struck { notes.kept + notes.hand_picked } else { notes.hand_picked }
  for book in owed_a_place(line, found, notes.needs) { expect slip_titles(tab).has(book.title) }

  expect_directions(tab, notes.needs)
  expect_spares(tab, spares_after(slip, found, notes.needs))
  shelf = books_at(tab, ".spine .title")
  expect shelf.size == min(found.size, 30) and shelf.all(book => found.any(it => it.book == book))
}

// Each row has the true count for the volume that was counted, or else no figure at all.
fn expect_card(tab: BrowserTab, patron: Patron, model: Model) {
  book = books_at(tab, "#card h2").first() else return
  var counted = model.counted_for(book, patron)
  if counted.is_empty() { counted = [book] }
  var asked = copy patron.loved
  if patron.gave_up is some(dropped) { asked.push(dropped) }
  asked.retain(named => named != book)

  rows = tab.texts(css("#card .link"))
  expect rows.size == asked.size
  for at, named in asked {
    cited =
      model.tie(named, counted) else counted.first_where(volume => model.both(named, volume) >= 10)
    if cited is some(via) {
      expect rows[at].starts_with(named.title)
        and rows[at].contains("× {model.both(named, via)} borrowed both")
      expect rows[at].contains("Counted for {via.title},") == (via != book)
    } else {
      expect rows[at] == "{named.title} No connection with 10 or more borrowers."
    }
  }
}

fn expect_chart(tab: BrowserTab, model: Model) {
  favorite = books_at(tab, ".chart [aria-selected=true]").first() else return
  connected = books.count(other => other != favorite and model.both(favorite, other) >= 10)
  expect tab.count(css(".dot")) == connected and count_figures_under(tab, 10) == 0
}

test "whatever is said at the desk, the page keeps to it and to the rules" {
  set_time_limit(5m)
  var librarian = Librarian(each(0..8))
  tab = librarian.tab

  // Every kind of step comes up in each round, in a new order.
  for _ in 0..3 {
    var steps: List<Step> =
      [:fill, :fill, :read_it, :pass, :tick] + Step.all.filter(it => it != :next_patron)
    librarian.rng.shuffle(edit steps)
    for step in [Step.fill, :fill]
        + steps
        + if librarian.rng.below(2) == 0 { [Step.next_patron] } else { [] } {
      slip = slip_titles(tab)
      has_changed = librarian.play(step)
      expect has_changed or slip_titles(tab) == slip
      expect_her_words(tab, librarian.notes)
      expect_slip_and_shelf(tab, librarian.notes, librarian.model)
      expect_card(tab, librarian.notes.patron(), librarian.model)
      expect_chart(tab, librarian.model)
    }
  }
}

test "however many books are hand-picked, each is on the slip whenever it's owed a place" {
  set_time_limit(5m)
  var librarian = Librarian(each(0..4))
  tab = librarian.tab
  for _ in 0..3 {
    var steps = List.filled(7, Step.put_on_slip) + List.filled(3, Step.narrow)
    steps += [Step.read_it, :pass, :take_back, :take_back, :tick, :give_up, :remove, :release]
    librarian.rng.shuffle(edit steps)
    for step in [Step.fill, :fill] + steps {
      _ = librarian.play(step)
      expect_her_words(tab, librarian.notes)
      expect_slip_and_shelf(tab, librarian.notes, librarian.model)
    }
  }
}

test "on a thin shelf, requests wait their turn whatever is struck, marked or taken back" {
  set_time_limit(5m)
  var librarian = Librarian(each(0..4))
  tab = librarian.tab
  for _ in 0..2 {
    for step in [Step.next_patron, :fill, :fill] { _ = librarian.play(step) }

    librarian.notes.needs.needs_large_print = true
    librarian.notes.needs.length = Length.all[librarian.rng.between(1, 2)]
    for control in ["Large print", librarian.notes.needs.length.label] { tab.click(control) }

    var steps = [Step.not_there, :pass, :take_back].flat_map(step => List.filled(4, step))
    steps += [Step.read_it, :put_on_slip, :put_on_slip, :release, :clear_mark]
    librarian.rng.shuffle(edit steps)
    for step in steps {
      _ = librarian.play(step)
      expect_slip_and_shelf(tab, librarian.notes, librarian.model)
    }
  }
}

// Has her say this of Slow Horses, which comes before her favorite.
fn say_of_first_volume(tab: BrowserTab, word: Said) {
  match word {
    :asked(slot) => name_book(tab, slot.question, "slow horses")
    :remarked(:has_read) => tab.click("Read it: Slow Horses")
    :remarked(:passed) => tab.click("Pass: Slow Horses")
    :remarked(:set_aside) => {
      name_book(tab, Slot.second.question, "slow horses")
      tab.click("Remove Slow Horses")
    }
    :remarked(:abandoned) => {
      for title in ["Slow Horses", "Dune"] {
        press_in_catalog(tab, "Gave up on", title)
        tab.click("Done")
      }
    }
  }
}

test "whatever she said of a book, switching a control on and off again doesn't forget it" {
  set_time_limit(120s)
  tab = open_empty_desk()
  tab.click("Any branch")
  name_book(tab, Slot.first.question, "real tigers")
  words = [Said.asked(:second), :asked(:dropped)] + Remark.all.map(remark => Said.remarked(remark))
  say_of_first_volume(tab, words[each(0..words.size)])

  book = titled("Slow Horses")
  for _ in 0..2 {
    if tab.is_visible("Slow Horses?") { tab.click("Slow Horses?") }
  }

  expect books_at(tab, ".named b, .line button").has(book)
  button = each("Loved", "Gave up on")
  for _ in 0..2 {
    press_in_catalog(tab, button, book.title)
    tab.click("Done")
    expect books_at(tab, ".named b, .line button").has(book)
  }
}

test "a slip that was arranged by hand outlasts every press that leaves the question as it is" {
  set_time_limit(120s)
  tab = open_empty_desk()
  tab.click("A book club regular")
  length = Length.all[each(0..3)].label
  tab.click(length)
  picked = tab.texts(css(".spine.ready .title"))[0]
  tab.click("{picked}, also here")
  tab.click("Put it on the slip")
  arranged = slip_titles(tab)
  expect arranged.has(picked)

  always(
    () => slip_titles(tab) == arranged,
    () => {
      for control in [length, "Copy", arranged[0], "{picked}, on the slip", "Catalog", "Done"] {
        tab.click(control)
      }

      tab.click(css(".chart [aria-selected=false]"))
      choose_branch(tab, "Central")
      press_in_catalog(tab, "Card for", "Dune")
    },
  )
}
