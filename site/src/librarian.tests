// A librarian who presses the page's controls at random, and keeps her own notes of what each press
// should mean. desk.tests holds the page to those notes.
import random { Rng }
import test_tabs { BrowserTab, css }
import ./rules/book { Book, Branch, Holding }
import ./rules/model { Model, ReadAlike, is_here, share_an_author, usable_of }
import ./rules/needs { Length, MissingCopy, Needs, Reach }
import ./rules/patron { Patron }
import ./rules/visit { Remark, Slot }
import ./sample/borrowers { made_up_histories }
import ./sample/catalog { books }
import ./steps {
  books_at, choose_branch, name_book, open_empty_desk, press_in_catalog, slip_books, slip_titles,
}

pub type Said = asked(Slot) | remarked(Remark)

// `said` has the latest word on each book, by its id.
pub data Notes {
  said: Map<Int, Said> = Map(),
  needs: Needs = Needs {},
  // Newest first.
  hand_picked: List<Book> = [],
  // By Read it, Pass or Not there.
  kept: List<Book> = [],
  // What was on the slip when a book was last put there, unless there has been a Pass or the like.
  beside: List<Book> = [],
  // The last change was Read it, Pass or Not there.
  has_just_struck: Bool = false,
}

pub fn Notes.books_said(self, word: Said) -> List<Book> {
  books.filter(book => @said.get(book.id) == word)
}

fn Notes.book_in(self, slot: Slot) -> Book? { @books_said(:asked(slot)).first() }

pub fn Notes.patron(self) -> Patron {
  Patron {
    loved: @books_said(:asked(:first)) + @books_said(:asked(:second)),
    gave_up: @book_in(:dropped),
    also_read: @books_said(:remarked(:has_read)),
    also_gave_up: @books_said(:remarked(:abandoned)),
    declined: @books_said(:remarked(:passed)) + @books_said(:remarked(:set_aside)),
  }
}

fn Notes.usable(self, model: Model) -> List<ReadAlike> {
  usable_of(model.read_alikes(@patron()), @needs)
}

fn Notes.keep(edit self, others: [Book]) {
  @kept = others.list()
  @beside = []
}

// What a press on Loved in the catalog means.
fn Notes.love(edit self, book: Book) {
  if @said.swap_remove(book.id) is some(:asked(:first | :second)) {
    @said[book.id] = :remarked(:set_aside)
    return
  }

  if (@book_in(:first), @book_in(:second)) is (some(older), some(newer)) {
    @said[older.id] = :remarked(:has_read)
    @said[newer.id] = :asked(:first)
  }

  @said[book.id] = :asked(if @book_in(:first) is none { :first } else { :second })
}

// What a press on Gave up means.
fn Notes.give_up(edit self, book: Book) {
  earlier = @book_in(:dropped)
  @said[book.id] = :asked(:dropped)
  if earlier is some(dropped) { @said[dropped.id] = :remarked(:abandoned) }
}

// What a press on Put it on the slip means for the books that are hand-picked.
fn Notes.hand_pick(edit self, book: Book, slip: [Book]) {
  on_slip = @hand_picked.filter(other => slip.has(other))
  var going = slip.filter(other => share_an_author(other, book))
  if going.is_empty() and on_slip.size == 5 { going = [on_slip[4]] }
  @hand_picked = [book] + @hand_picked.filter(other => other != book and not going.has(other))
}

pub data Librarian { tab: BrowserTab, model: Model, notes: Notes, rng: Rng }

pub fn Librarian.new(seed: Int) -> Librarian {
  Librarian {
    tab: open_empty_desk(),
    model: Model(books, made_up_histories()),
    notes: Notes {},
    rng: random.new(seed),
  }
}

pub type Step =
  | fill
  | remove
  | love
  | give_up
  | look_up
  | read_it
  | pass
  | not_there
  | clear_mark
  | take_back
  | tick
  | narrow
  | put_on_slip
  | release
  | next_patron

// Takes a step, and returns whether it changed anything in the notes. A step that the page doesn't
// offer just now is skipped.
pub fn Librarian.play(edit self, step: Step) -> Bool {
  before = copy @notes
  match step {
    :fill => @fill_slot()
    :remove => @remove_from_slot()
    :love => @love()
    :give_up => @give_up()
    :look_up => @open_some_card()
    :read_it => @strike("Read it", :has_read)
    :pass => @strike("Pass", :passed)
    :not_there => @mark_missing()
    :clear_mark => @clear_mark()
    :take_back => @take_back()
    :tick => @tick_earlier_volume()
    :narrow => @narrow()
    :put_on_slip => @put_on_slip()
    :release => @release()
    :next_patron => @next_patron()
  }

  if @notes == before { return false }
  @notes.hand_picked = @notes.hand_picked.filter(book => not @notes.said.has(book.id))
  @notes.has_just_struck = step is :read_it | :pass | :not_there
  true
}

fn one_of(choices: [Book], edit rng: Rng) -> Book? {
  if choices.is_empty() { none } else { choices[rng.below(choices.size)] }
}

// Mostly a book that's already in play or another volume of its series, since those test the rules.
fn Librarian.some_book(edit self) -> Book {
  in_play = books_at(@tab, ".slip h3") + @notes.said.keys().map(id => books[id])
  choices = match @rng.below(5) {
    0 => books
    1 => books.filter(book => book.place_in_series() > 1)
    2 => in_play
    else => books.filter(book => in_play.any(other => other.shares_series(book)))
  }

  one_of(choices, edit @rng) else books[@rng.below(books.size)]
}

fn Librarian.fill_slot(edit self) {
  slot = Slot.all.first_where(it => @notes.book_in(it) is none) else return
  book = @some_book()
  if @notes.said.get(book.id) is some(:asked(_)) { return }
  name_book(@tab, slot.question, book.title)
  @notes.said[book.id] = :asked(slot)
  @notes.keep([])
}

fn Librarian.remove_from_slot(edit self) {
  slot = Slot.all[@rng.below(3)]
  book = @notes.book_in(slot) else return
  @tab.click("Remove {book.title}")
  @notes.said[book.id] = :remarked(if slot == :dropped { :abandoned } else { :set_aside })
  @notes.keep([])
}

fn Librarian.love(edit self) {
  book = @some_book()
  press_in_catalog(@tab, "Loved", book.title)
  @tab.click("Done")
  @notes.love(book)
  @notes.keep([])
}

fn Librarian.give_up(edit self) {
  book = @some_book()
  press_in_catalog(@tab, "Gave up on", book.title)
  @tab.click("Done")
  @notes.give_up(book)
  @notes.keep([])
}

fn Librarian.open_some_card(edit self) {
  book = @some_book()
  press_in_catalog(@tab, "Card for", book.title)
}

fn Librarian.strike(edit self, button: Str, remark: Remark) {
  before = slip_books(@tab)
  book = one_of(before, edit @rng) else return
  @tab.click("{button}: {book.title}")
  @notes.said[book.id] = :remarked(remark)
  @notes.keep(before.filter(other => other != book))
  expect @notes.kept.all(other => slip_titles(@tab).has(other.title))
}

fn Librarian.mark_missing(edit self) {
  before = slip_books(@tab)
  book = one_of(before.filter(it => is_here(it, @notes.needs)), edit @rng) else return
  at = before.find(book) else panic("it's on the slip")
  is_large_print = @tab.texts(css(".parts .shelf-mark"))[at].starts_with("LP ")
  @tab.click("Not there: {book.title}")
  holding = Holding { branch: @notes.needs.branch, is_large_print, is_on_shelf: true }
  @notes.needs.missing.push(MissingCopy { book: book.id, holding })
  stays = is_here(book, @notes.needs)
    or (@notes.hand_picked.has(book) and @notes.usable(@model).any(it => it.book == book))
  @notes.keep(before.filter(other => stays or other != book))
  expect @notes.kept.all(other => slip_titles(@tab).has(other.title))
}

fn Librarian.clear_mark(edit self) {
  if @notes.needs.missing.is_empty() { return }
  at = @rng.below(@notes.needs.missing.size)
  @tab.click(css(".missing button:nth-of-type({at + 1})"))
  _ = @notes.needs.missing.remove(at)
  @notes.keep([])
}

fn Librarian.take_back(edit self) {
  remarked = Remark.all.flat_map(remark => @notes.books_said(:remarked(remark)))
  book = one_of(remarked, edit @rng) else return
  (before, fitted) = (slip_books(@tab), @notes.usable(@model))
  @tab.click("Take back {book.title}")
  _ = @notes.said.swap_remove(book.id)
  came_back = slip_books(@tab).filter(other => not before.has(other))
  ordinary = fitted.filter(it => before.has(it.book) and not @notes.hand_picked.has(it.book))
  is_ahead = @notes.usable(@model).any(it => {
    not fitted.any(other => other.book == it.book)
      and ordinary.any(other => it.step(@notes.needs) < other.step(@notes.needs))
  })

  if is_ahead or came_back.any(other => @notes.hand_picked.has(other)) { @notes.keep([]) }
}

fn Librarian.tick_earlier_volume(edit self) {
  favorite = one_of(@notes.patron().loved, edit @rng) else return
  earlier = books.filter(
    it => it.shares_series(favorite) and it.place_in_series() < favorite.place_in_series()
  )
  book = one_of(earlier, edit @rng) else return
  if @notes.said.get(book.id) is some(word) and word != :remarked(:has_read) {
    expect not @tab.is_visible("{book.title}?")
    return
  }

  if @tab.count("{book.title}?") > 1 { return }  // Both favorites come after it.
  @tab.click("{book.title}?")
  if @notes.said.swap_remove(book.id) != :remarked(:has_read) {
    @notes.said[book.id] = :remarked(:has_read)
  }

  @notes.keep([])
}

// Presses a filter or chooses another branch.
fn Librarian.narrow(edit self) {
  var wanted = copy @notes.needs
  match @rng.below(4) {
    0 => {
      wanted.length = Length.all[@rng.below(4)]
      @tab.click(wanted.length.label)
    }
    1 => {
      wanted.needs_large_print = not wanted.needs_large_print
      @tab.click("Large print")
    }
    2 => {
      wanted.reach = Reach.all[(Int(wanted.reach) + @rng.between(1, 2)) % 3]
      @tab.click(wanted.reach.label)
    }
    else => {
      wanted.branch = Branch.all[(Int(wanted.branch) + @rng.between(1, 2)) % 3]
      choose_branch(@tab, wanted.branch.label)
    }
  }

  if wanted != @notes.needs { @notes.keep([]) }
  @notes.needs = wanted
}

fn Librarian.put_on_slip(edit self) {
  before = slip_books(@tab)
  book = one_of(books_at(@tab, ".spine:is(.ready, .to_request) .title"), edit @rng) else return
  standing = if is_here(book, @notes.needs) { "also here" } else { "to request" }
  @tab.click("{book.title}, {standing}")
  @tab.click("Put it on the slip")
  @notes.hand_pick(book, before)
  @notes.keep([])
  @notes.beside = before
  expect slip_titles(@tab).has(book.title)
}

fn Librarian.release(edit self) {
  book = one_of(@notes.hand_picked, edit @rng) else return
  @tab.click("Take back {book.title}")
  @notes.hand_picked.retain(other => other != book)
  @notes.keep([])
}

fn Librarian.next_patron(edit self) {
  @tab.click("Next patron")
  @notes = Notes { needs: Needs { branch: @notes.needs.branch, missing: @notes.needs.missing } }
}
