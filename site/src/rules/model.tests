// A slow version of the search, for other tests to compare with. It's written from README.md, and
// shares none of the real one's code or numbers, so that one slip can't change both.
import ./book { Book, Holding }
import ./needs { Length, Needs }
import ./patron { Patron }

// `readers` has, for each book, the people who borrowed it.
pub type Model { books: List<Book>, readers: List<Set<Int>>, people: Int }

pub data ReadAlike {
  book: Book,
  favorite: Book,
  via: Book,
  score: Int,
  is_ruled_out: Bool,
  is_next_volume: Bool,
}

pub fn Model.new(catalog: List<Book>, histories: [Set<Int>]) -> Model {
  var readers = List.filled(catalog.size, Set<Int>())
  for person, history in histories {
    for id in history { _ = readers[id].add(person) }
  }

  Model { books: catalog, readers, people: histories.size }
}

pub fn Model.both(self, first: Book, second: Book) -> Int {
  @readers[first.id].keys().count(person => @readers[second.id].has(person))
}

fn Model.goes_with(self, named: Book, other: Book) -> Bool {
  both = @both(named, other)
  both >= 10 and 2 * both * @people >= 3 * @readers[named.id].size * @readers[other.id].size
}

fn Model.firmness(self, named: Book, other: Book) -> F64 {
  F64((@both(named, other) + 6) * @people)
    / F64(@readers[named.id].size * @readers[other.id].size + 6 * @people)
}

// A tie's firmness, in thousandths of a doubling.
fn Model.points(self, named: Book, other: Book) -> Int {
  (1000.0 * @firmness(named, other).log2()).round().to_int() else panic("a firmness is positive")
}

fn Model.with_its_series(self, book: Book) -> List<Book> {
  volume = book.volume else return [book]
  series = @books.filter(other => other.volume?.series == volume.series)
  series.sorted_by(other => other.volume?.number else 0)
}

// The volumes that speak for a book, in order. There are none if it mustn't be offered.
pub fn Model.counted_for(self, book: Book, patron: Patron) -> List<Book> {
  series = @with_its_series(book)
  unread = series.filter(volume => not (patron.loved + patron.also_read).has(volume))
  if unread.first() != book or patron.declined.has(book) { return [] }
  if series.any(volume => patron.gave_up == volume or patron.also_gave_up.has(volume)) { return [] }
  unread.filter(volume => not patron.declined.has(volume))
}

pub fn Model.tie(self, named: Book, counted: [Book]) -> Book? {
  counted.first_where(volume => @goes_with(named, volume))
}

pub fn Model.read_alikes(self, patron: Patron) -> List<ReadAlike> {
  @books.filter_map(book => {
    counted = @counted_for(book, patron)
    ties = patron.loved.filter_map(favorite => (favorite, try @tie(favorite, counted)))
    firmest = try ties.map(((named, via)) => @firmness(named, via)).max()
    against =
      patron.gave_up.map(named => @tie(named, counted).map(via => @firmness(named, via)) else 0.0)

    // The credit goes by points, and to the first favorite if those are equal.
    (favorite, via) = try ties.max_by(((named, via)) => @points(named, via))
    doubt = patron.gave_up.map(named => @tie(named, counted).map(it => @points(named, it)) else 0)
    score = ties.sum(((named, it)) => @points(named, it)) - (doubt else 0) / 2
    is_next_volume = patron.loved.any(loved => @with_its_series(loved).has(book))
    ReadAlike {
      book,
      favorite,
      via,
      score,
      is_ruled_out: (against else 0.0) >= firmest,
      is_next_volume,
    }
  })
}

pub fn copies_for(book: Book, needs: Needs) -> List<Holding> {
  lost = needs.missing.filter(mark => mark.book == book.id).map(mark => mark.holding)
  book.holdings.filter(
    it => not lost.has(it) and (it.is_large_print or not needs.needs_large_print)
  )
}

pub fn is_here(book: Book, needs: Needs) -> Bool {
  copies_for(book, needs).any(it => it.is_on_shelf and it.branch == needs.branch)
}

// The step in which a book that isn't hand-picked gets its place.
pub fn ReadAlike.step(self, needs: Needs) -> Int {
  if needs.reach != :here_first or @is_next_volume or is_here(@book, needs) { return 1 }
  if copies_for(@book, needs).any(it => it.is_on_shelf) { 2 } else { 3 }
}

fn fits(book: Book, needs: Needs) -> Bool {
  length: Length = if book.pages < 300 {
    :short
  } else if book.pages < 450 {
    :medium
  } else {
    :long
  }

  (needs.length == :unlimited or needs.length == length)
    and not copies_for(book, needs).is_empty()
    and (is_here(book, needs) or needs.reach != :here_only)
}

pub fn share_an_author(first: Book, second: Book) -> Bool {
  first.authors.any(author => second.authors.has(author))
}

pub fn usable_of(found: [ReadAlike], needs: Needs) -> List<ReadAlike> {
  found.filter(it => not it.is_ruled_out and fits(it.book, needs))
}

// The books of `line` that are owed a place, when each that fits is given one in turn.
pub fn owed_a_place(line: [Book], found: [ReadAlike], needs: Needs) -> List<Book> {
  usable = usable_of(found, needs).map(it => it.book)
  var placed = List<Book>()
  for book in line {
    is_free = placed.size < 5 and not placed.any(other => share_an_author(book, other))
    if usable.has(book) and is_free { placed.push(book) }
  }

  placed
}

// `slip` has each suggestion and the favorite that it's credited to, and `front` the books that
// were to go first. Those in `beside` were only to stay beside a hand-picked book, and outrank no
// step.
pub fn expect_fair_slip(
  slip: [(Book, Book)],
  found: [ReadAlike],
  needs: Needs,
  front: [Book],
  beside: [Book] = [],
) {
  usable = usable_of(found, needs)
  for at, (book, favorite) in slip {
    expect usable.any(it => it.book == book and it.favorite == favorite)
    expect not slip[..at].any(((other, _)) => share_an_author(book, other))
  }

  left_over = usable.filter(it => not slip.any(((book, _)) => share_an_author(book, it.book)))
  expect slip.size == 5 or (slip.size < 5 and left_over.is_empty())

  // No book is left off for one of a later step, unless that was to go first.
  placed = usable.filter(it => slip.has((it.book, it.favorite)))
  for left in usable {
    ahead = placed.filter(it => front.has(it.book) or it.step(needs) <= left.step(needs))
    expect ahead.size == 5 or ahead.any(it => share_an_author(it.book, left.book))
  }

  // Any two favorites could have had a suggestion each, if one was on offer beside those that
  // stayed, in the earliest step that had any.
  staying = placed.filter(it => front.has(it.book) or beside.has(it.book))
  open = usable.filter(it => not staying.any(other => share_an_author(it.book, other.book)))
  free = open.filter(it => open.all(other => it.step(needs) <= other.step(needs)))
  could_mix = staying.size < 5 and (staying + free).any(first => {
    free.any(
      second => first.favorite != second.favorite and not share_an_author(first.book, second.book)
    )
  })

  if could_mix {
    expect Set.of(slip.map(((_, favorite)) => favorite.id)).size == 2
  }
}

// The spares that belong after these numbered books, each with its shelf mark and its favorite.
pub fn spares_after(
  numbered: [Book],
  found: [ReadAlike],
  needs: Needs,
) -> List<(Text, Book, Book)> {
  var named = numbered.list(), spares = List<(Text, Book, Book)>()
  for next in usable_of(found, needs).sorted_by(it => -it.score) {
    book = next.book
    here = copies_for(book, needs).filter(it => it.is_on_shelf and it.branch == needs.branch)
    if here.is_empty() or named.any(other => share_an_author(book, other)) { continue }
    prefix = if here.all(it => it.is_large_print) { "LP " } else { "" }
    spares.push(("{prefix}{book.call_number}", book, next.favorite))
    named.push(book)
  }

  spares.truncate(2)
  spares.sorted_by(spare => spare.0[..])
}
