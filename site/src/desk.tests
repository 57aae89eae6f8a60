// Plays a librarian who keeps notes of all that the patron says. After each step the page is held
// to those notes and to the slow model, and never to what it says itself that she named.
import random { Rng }
import test_tabs { BrowserTab, css }
import ./rules/book { Holding }
import ./rules/model {
  Model, ReadAlike, copies_for, expect_fair_slip, is_here, owed_a_place, share_an_author,
  spares_after, usable_of,
}
import ./rules/needs { Length, MissingCopy, Reach }
import ./rules/patron { Patron }
import ./sample/borrowers { made_up_histories }
import ./sample/catalog { books, titled }
import ./steps {
  choose_branch, count_figures_under, hand_picked_line, missing_line, name_book, open_empty_desk,
  press_in_catalog, slip_outline, slip_titles, spare_titles,
}

with test_tabs

type Said = asked(Slot) | remarked(Remark)

// `said` has the latest word on each book, by its id.
type Notes {
  said: Map<Int, Said> = Map(),
  needs: Needs = Needs {},
  // Newest first.
  hand_picked: List<Book> = [],
  // By Read it, Pass or Not there.
  kept: List<Book> = [],
  // What was on the slip when a book was last put there, unless there has been a Pass or the like.
  beside: List<Book> = [],
  // The last change was Read it, Pass or Not there.
  has_just_struck: Bool = false,
}

fn Notes.books_said(self, word: Said) -> List<Book> {
  books.filter(book => @said.get(book.id) == word)
}

fn Notes.book_in(self, slot: Slot) -> Book? { @books_said(:asked(slot)).first() }

fn Notes.patron(self) -> Patron {
  Patron {
    loved: @books_said(:asked(:first)) + @books_said(:asked(:second)),
    gave_up: @book_in(:dropped),
    also_read: @books_said(:remarked(:has_read)),
    also_gave_up: @books_said(:remarked(:abandoned)),
    declined: @books_said(:remarked(:passed)) + @books_said(:remarked(:set_aside)),
  }
}

fn Notes.usable(self, model: Model) -> List<ReadAlike> {
  usable_of(model.read_alikes(@patron()), @needs)
}

fn Notes.keep(edit self, others: [Book]) {
  @kept = others.list()
  @beside = []
}

// What a press on Loved in the catalog means.
fn Notes.love(edit self, book: Book) {
  if @said.swap_remove(book.id) is some(:asked(:first | :second)) {
    @said[book.id] = :remarked(:set_aside)
    return
  }

  if (@book_in(:first), @book_in(:second)) is (some(older), some(newer)) {
    @said[older.id] = :remarked(:has_read)
    @said[newer.id] = :asked(:first)
  }

  @said[book.id] = :asked(if @book_in(:first) is none { :first } else { :second })
}

// What a press on Gave up means.
fn Notes.give_up(edit self, book: Book) {
  earlier = @book_in(:dropped)
  @said[book.id] = :asked(:dropped)
  if earlier is some(dropped) { @said[dropped.id] = :remarked(:abandoned) }
}

// What a press on Put it on the slip means for the books that are hand-picked.
fn Notes.hand_pick(edit self, book: Book, slip: [Book]) {
  on_slip = @hand_picked.filter(other => slip.has(other))
  var going = slip.filter(other => share_an_author(other, book))
  if going.is_empty() and on_slip.size == 5 { going = [on_slip[4]] }
  @hand_picked = [book] + @hand_picked.filter(other => other != book and not going.has(other))
}

fn one_of(choices: [Book], edit rng: Rng) -> Book? {
  if choices.is_empty() { none } else { choices[rng.below(choices.size)] }
}

fn books_at(tab: BrowserTab, selector: Str) -> List<Book> {
  tab.texts(css(selector)).map(title => titled(title))
}

// Mostly a book that's already in play or another volume of its series, since those test the rules.
fn some_book(tab: BrowserTab, notes: Notes, edit rng: Rng) -> Book {
  in_play = books_at(tab, ".slip h3") + notes.said.keys().map(id => books[id])
  choices = match rng.below(5) {
    0 => books
    1 => books.filter(book => book.place_in_series() > 1)
    2 => in_play
    else => books.filter(book => in_play.any(other => other.shares_series(book)))
  }

  one_of(choices, edit rng) else books[rng.below(books.size)]
}

type Step =
  | fill
  | remove
  | love
  | give_up
  | look_up
  | read_it
  | pass
  | not_there
  | clear_mark
  | take_back
  | tick
  | narrow
  | put_on_slip
  | release
  | next_patron

// A step that the page doesn't offer just now is skipped.
fn take_step(step: Step, tab: BrowserTab, edit notes: Notes, model: Model, edit rng: Rng) {
  before = books_at(tab, ".parts h3")
  match step {
    :fill => {
      slot = Slot.all.first_where(it => notes.book_in(it) is none) else return
      book = some_book(tab, notes, edit rng)
      if notes.said.get(book.id) is some(:asked(_)) { return }
      name_book(tab, slot.question, book.title)
      notes.said[book.id] = :asked(slot)
      notes.keep([])
    }
    :remove => {
      slot = Slot.all[rng.below(3)]
      book = notes.book_in(slot) else return
      tab.click("Remove {book.title}")
      notes.said[book.id] = :remarked(if slot == :dropped { :abandoned } else { :set_aside })
      notes.keep([])
    }
    :love | :give_up => {
      book = some_book(tab, notes, edit rng)
      press_in_catalog(tab, if step == :love { "Loved" } else { "Gave up on" }, book.title)
      tab.click("Done")
      if step == :love { notes.love(book) } else { notes.give_up(book) }
      notes.keep([])
    }
    :look_up => press_in_catalog(tab, "Card for", some_book(tab, notes, edit rng).title)
    :read_it | :pass => {
      book = one_of(before, edit rng) else return
      tab.click("{if step == :pass { "Pass" } else { "Read it" }}: {book.title}")
      notes.said[book.id] = :remarked(if step == :pass { :passed } else { :has_read })
      notes.keep(before.filter(other => other != book))
      expect notes.kept.all(other => slip_titles(tab).has(other.title))
    }
    :not_there => {
      book = one_of(before.filter(it => is_here(it, notes.needs)), edit rng) else return
      is_large_print = tab.texts(css(".parts .shelf-mark"))[
        before.find(book) else panic("it's on the slip")
      ].starts_with("LP ")
      tab.click("Not there: {book.title}")
      holding = Holding { branch: notes.needs.branch, is_large_print, is_on_shelf: true }
      notes.needs.missing.push(MissingCopy { book: book.id, holding })
      stays = is_here(book, notes.needs)
        or (notes.hand_picked.has(book) and notes.usable(model).any(it => it.book == book))
      notes.keep(before.filter(other => stays or other != book))
      expect notes.kept.all(other => slip_titles(tab).has(other.title))
    }
    :clear_mark => {
      if notes.needs.missing.is_empty() { return }
      at = rng.below(notes.needs.missing.size)
      tab.click(css(".missing button:nth-of-type({at + 1})"))
      _ = notes.needs.missing.remove(at)
      notes.keep([])
    }
    :take_back => {
      remarked = Remark.all.flat_map(remark => notes.books_said(:remarked(remark)))
      book = one_of(remarked, edit rng) else return
      fitted = notes.usable(model)
      tab.click("Take back {book.title}")
      _ = notes.said.swap_remove(book.id)
      came_back = books_at(tab, ".parts h3").filter(other => not before.has(other))
      ordinary = fitted.filter(it => before.has(it.book) and not notes.hand_picked.has(it.book))
      is_ahead = notes.usable(model).any(it => {
        not fitted.any(other => other.book == it.book)
          and ordinary.any(other => it.step(notes.needs) < other.step(notes.needs))
      })

      if is_ahead or came_back.any(other => notes.hand_picked.has(other)) { notes.keep([]) }
    }
    :tick => {
      favorite = one_of(notes.patron().loved, edit rng) else return
      earlier = books.filter(
        it => it.shares_series(favorite) and it.place_in_series() < favorite.place_in_series()
      )
      book = one_of(earlier, edit rng) else return
      if notes.said.get(book.id) is some(word) and word != :remarked(:has_read) {
        expect not tab.is_visible("{book.title}?")
        return
      }

      if tab.count("{book.title}?") > 1 { return }  // Both favorites come after it.
      tab.click("{book.title}?")
      if notes.said.swap_remove(book.id) != :remarked(:has_read) {
        notes.said[book.id] = :remarked(:has_read)
      }

      notes.keep([])
    }
    :narrow => {
      wanted = copy notes.needs
      narrow_at_random(tab, edit notes.needs, edit rng)
      if notes.needs != wanted { notes.keep([]) }
    }
    :put_on_slip => {
      book = one_of(books_at(tab, ".spine:is(.ready, .to_request) .title"), edit rng) else return
      tab.click(
        "{book.title}, {if is_here(book, notes.needs) { "also here" } else { "to request" }}"
      )
      tab.click("Put it on the slip")
      notes.hand_pick(book, before)
      notes.keep([])
      notes.beside = before
      expect slip_titles(tab).has(book.title)
    }
    :release => {
      book = one_of(notes.hand_picked, edit rng) else return
      tab.click("Take back {book.title}")
      notes.hand_picked.retain(other => other != book)
      notes.keep([])
    }
    :next_patron => {
      tab.click("Next patron")
      notes = Notes { needs: Needs { branch: notes.needs.branch, missing: notes.needs.missing } }
    }
  }
}

// Takes a step, and returns whether it changed anything in the notes.
fn play(step: Step, tab: BrowserTab, edit notes: Notes, model: Model, edit rng: Rng) -> Bool {
  before = copy notes
  take_step(step, tab, edit notes, model, edit rng)
  if notes == before { return false }
  notes.hand_picked = notes.hand_picked.filter(book => not notes.said.has(book.id))
  notes.has_just_struck = step is :read_it | :pass | :not_there
  true
}

fn narrow_at_random(tab: BrowserTab, edit wanted: Needs, edit rng: Rng) {
  match rng.below(4) {
    0 => {
      wanted.length = Length.all[rng.below(4)]
      tab.click(wanted.length.label)
    }
    1 => {
      wanted.needs_large_print = not wanted.needs_large_print
      tab.click("Large print")
    }
    2 => {
      wanted.reach = Reach.all[(Int(wanted.reach) + rng.between(1, 2)) % 3]
      tab.click(wanted.reach.label)
    }
    else => {
      wanted.branch = Branch.all[(Int(wanted.branch) + rng.between(1, 2)) % 3]
      choose_branch(tab, wanted.branch.label)
    }
  }
}

fn expect_her_words(tab: BrowserTab, notes: Notes) {
  for slot in Slot.all {
    expect books_at(tab, ".slot-{slot.name} .named b") == notes.books_said(:asked(slot))
  }

  for remark in Remark.all {
    expect books_at(tab, ".line.{remark.name} button").sorted_by(book => book.id)
      == notes.books_said(:remarked(remark))
  }

  slip = slip_titles(tab)
  expect hand_picked_line(tab) == notes.hand_picked.reversed().map(book => {
    if slip.has(book.title) { book.title } else { "{book.title} not on the slip now" }
  })
}

// Each suggestion sends her to the soonest copy that isn't missing, and is in the right part.
fn expect_directions(tab: BrowserTab, wanted: Needs) {
  (slip, marks) = (books_at(tab, ".parts h3"), tab.texts(css(".parts .shelf-mark")))
  (here, notices) = (slip.count(book => is_here(book, wanted)), tab.texts(css(".where")))
  expect marks[..here].is_sorted()
    and marks[here..].is_sorted()
    and notices.size == slip.size - here
  expect tab.count(css("[aria-label^='Not there']")) == here
  var outline = List<Text>()
  for at, book in slip {
    if at == 0 and 0 < here < slip.size { outline.push("On the shelf today") }
    if at == here { outline.push("Ask at the desk") }
    outline.push(book.title)

    copies = copies_for(book, wanted)
    expect copies.any(it => {
      is_meant = if at < here {
        it.is_on_shelf and it.branch == wanted.branch
      } else if copies.any(other => other.is_on_shelf) {
        it.is_on_shelf and notices[at - here] == "At {it.branch.label}: ask us to fetch it"
      } else {
        notices[at - here] == "On loan from {it.branch.label}: place a hold"
      }

      is_meant and it.is_large_print == marks[at].starts_with("LP ")
    })
  }

  expect slip_outline(tab) == outline
  expect missing_line(tab) == wanted.missing.map(mark => {
    print = if mark.holding.is_large_print { "large" } else { "regular" }
    "{books[mark.book].title} {mark.holding.branch.label}, {print} print"
  })
}

fn expect_spares(tab: BrowserTab, expected: [(Text, Book, Book)]) {
  expect tab.texts(css(".spares :is(.shelf-mark, h3, .because b)"))
    == expected.flat_map(((mark, book, favorite)) => [mark, book.title, favorite.title])
  expect tab.is_visible("Or try, on the shelf today") != expected.is_empty()
  expect spare_titles(tab).all(title => tab.is_visible("{title}, also here"))
}

fn expect_slip_and_shelf(tab: BrowserTab, notes: Notes, model: Model) {
  found = model.read_alikes(notes.patron())
  (slip, reasons) = (books_at(tab, ".parts h3"), books_at(tab, ".parts .because b"))
  expect not slip.any(book => notes.said.has(book.id))
  expect_fair_slip(
    List.filled_by(slip.size, i => (slip[i], reasons[i])),
    found,
    notes.needs,
    notes.kept + notes.hand_picked,
    beside: notes.beside,
  )

  line = if notes.has_just_struck { notes.kept + notes.hand_picked } else { notes.hand_picked }
  for book in owed_a_place(line, found, notes.needs) { expect slip_titles(tab).has(book.title) }

  expect_directions(tab, notes.needs)
  expect_spares(tab, spares_after(slip, found, notes.needs))
  shelf = books_at(tab, ".spine .title")
  expect shelf.size == min(found.size, 30) and shelf.all(book => found.any(it => it.book == book))
}

// Each row has the true count for the volume that was counted, or else no figure at all.
fn expect_card(tab: BrowserTab, patron: Patron, model: Model) {
  book = books_at(tab, "#card h2").first() else return
  var counted = model.counted_for(book, patron)
  if counted.is_empty() { counted = [book] }
  var asked = copy patron.loved
  if patron.gave_up is some(dropped) { asked.push(dropped) }
  asked.retain(named => named != book)

  rows = tab.texts(css("#card .link"))
  expect rows.size == asked.size
  for at, named in asked {
    cited =
      model.tie(named, counted) else counted.first_where(volume => model.both(named, volume) >= 10)
    if cited is some(via) {
      expect rows[at].starts_with(named.title)
        and rows[at].contains("× {model.both(named, via)} borrowed both")
      expect rows[at].contains("Counted for {via.title},") == (via != book)
    } else {
      expect rows[at] == "{named.title} No connection with 10 or more borrowers."
    }
  }
}

fn expect_chart(tab: BrowserTab, model: Model) {
  favorite = books_at(tab, ".chart [aria-selected=true]").first() else return
  connected = books.count(other => other != favorite and model.both(favorite, other) >= 10)
  expect tab.count(css(".dot")) == connected and count_figures_under(tab, 10) == 0
}

test "whatever is said at the desk, the page keeps to it and to the rules" {
  set_time_limit(5m)
  var rng = random.new(each(0..8)), notes = Notes {}
  (tab, model) = (open_empty_desk(), Model(books, made_up_histories()))

  // Every kind of step comes up in each round, in a new order.
  for _ in 0..3 {
    var steps: List<Step> =
      [:fill, :fill, :read_it, :pass, :tick] + Step.all.filter(it => it != :next_patron)
    rng.shuffle(edit steps)
    for step in [Step.fill, :fill]
        + steps
        + if rng.below(2) == 0 { [Step.next_patron] } else { [] } {
      slip = slip_titles(tab)
      has_changed = play(step, tab, edit notes, model, edit rng)
      expect has_changed or slip_titles(tab) == slip
      expect_her_words(tab, notes)
      expect_slip_and_shelf(tab, notes, model)
      expect_card(tab, notes.patron(), model)
      expect_chart(tab, model)
    }
  }
}

test "however many books are hand-picked, each is on the slip whenever it's owed a place" {
  set_time_limit(5m)
  var rng = random.new(each(0..4)), notes = Notes {}
  (tab, model) = (open_empty_desk(), Model(books, made_up_histories()))
  for _ in 0..3 {
    var steps = List.filled(7, Step.put_on_slip) + List.filled(3, Step.narrow)
    steps += [Step.read_it, :pass, :take_back, :take_back, :tick, :give_up, :remove, :release]
    rng.shuffle(edit steps)
    for step in [Step.fill, :fill] + steps {
      _ = play(step, tab, edit notes, model, edit rng)
      expect_her_words(tab, notes)
      expect_slip_and_shelf(tab, notes, model)
    }
  }
}

test "on a thin shelf, requests wait their turn whatever is struck, marked or taken back" {
  set_time_limit(5m)
  var rng = random.new(each(0..4)), notes = Notes {}
  (tab, model) = (open_empty_desk(), Model(books, made_up_histories()))
  for _ in 0..2 {
    for step in [Step.next_patron, :fill, :fill] {
      _ = play(step, tab, edit notes, model, edit rng)
    }

    notes.needs.needs_large_print = true
    notes.needs.length = Length.all[rng.between(1, 2)]
    for control in ["Large print", notes.needs.length.label] { tab.click(control) }

    var steps = [Step.not_there, :pass, :take_back].flat_map(step => List.filled(4, step))
    steps += [Step.read_it, :put_on_slip, :put_on_slip, :release, :clear_mark]
    rng.shuffle(edit steps)
    for step in steps {
      _ = play(step, tab, edit notes, model, edit rng)
      expect_slip_and_shelf(tab, notes, model)
    }
  }
}

// Has her say this of Slow Horses, which comes before her favorite.
fn say_of_first_volume(tab: BrowserTab, word: Said) {
  match word {
    :asked(slot) => name_book(tab, slot.question, "slow horses")
    :remarked(:has_read) => tab.click("Read it: Slow Horses")
    :remarked(:passed) => tab.click("Pass: Slow Horses")
    :remarked(:set_aside) => {
      name_book(tab, Slot.second.question, "slow horses")
      tab.click("Remove Slow Horses")
    }
    :remarked(:abandoned) => {
      for title in ["Slow Horses", "Dune"] {
        press_in_catalog(tab, "Gave up on", title)
        tab.click("Done")
      }
    }
  }
}

test "whatever she said of a book, switching a control on and off again doesn't forget it" {
  set_time_limit(120s)
  tab = open_empty_desk()
  tab.click("Any branch")
  name_book(tab, Slot.first.question, "real tigers")
  words = [Said.asked(:second), :asked(:dropped)] + Remark.all.map(remark => Said.remarked(remark))
  say_of_first_volume(tab, words[each(0..words.size)])

  book = titled("Slow Horses")
  for _ in 0..2 {
    if tab.is_visible("Slow Horses?") { tab.click("Slow Horses?") }
  }

  expect books_at(tab, ".named b, .line button").has(book)
  button = each("Loved", "Gave up on")
  for _ in 0..2 {
    press_in_catalog(tab, button, book.title)
    tab.click("Done")
    expect books_at(tab, ".named b, .line button").has(book)
  }
}

test "a slip that was arranged by hand outlasts every press that leaves the question as it is" {
  set_time_limit(120s)
  tab = open_empty_desk()
  tab.click("A book club regular")
  length = Length.all[each(0..3)].label
  tab.click(length)
  reserve = tab.texts(css(".spine.ready .title"))[0]
  tab.click("{reserve}, also here")
  tab.click("Put it on the slip")
  arranged = slip_titles(tab)
  expect arranged.has(reserve)

  always(
    () => slip_titles(tab) == arranged,
    () => {
      for control in [length, "Copy", arranged[0], "{reserve}, on the slip", "Catalog", "Done"] {
        tab.click(control)
      }

      tab.click(css(".chart [aria-selected=false]"))
      choose_branch(tab, "Central")
      press_in_catalog(tab, "Card for", "Dune")
    },
  )
}
