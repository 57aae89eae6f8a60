// Small made-up books for the tests of the rules.
import random { Rng }
import ./book { Book, BookId, Branch, Holding, Volume }
import ./genre { Genre }
import ./histories { Histories }
import ./leads { Lead, Library, Link }
import ./needs { Length, MissingCopy, Needs, Reach }
import ./patron { Patron }
import ./pick { Pick }
import ./slip { Slip }

pub const on_central_shelf = Holding { branch: :central, is_large_print: false, is_on_shelf: true }
pub const on_loan = Holding { ..on_central_shelf, is_on_shelf: false }
pub const at_harbor = Holding { ..on_central_shelf, branch: :harbor }
pub const large_here = Holding { ..on_central_shelf, is_large_print: true }

// A book of 300 pages that's on the shelf at Central, by an author who wrote nothing else.
pub fn novel(id: BookId, genre: Genre = :literary) -> Book {
  Book {
    id,
    title: "Book {id}",
    byline: "Author {id}",
    surnames: ["{id}"],
    authors: ["Author {id}"],
    genre,
    pages: 300,
    volume: none,
    call_number: "FIC {id}",
    pitch: "",
    holdings: [on_central_shelf],
  }
}

pub fn written_by(id: BookId, authors: List<Text>) -> Book { Book { ..novel(id), authors } }

pub fn in_series(id: BookId, series: Str, number: Int) -> Book {
  Book { ..novel(id), volume: Volume { series, number } }
}

pub fn held_as(book: Book, holdings: List<Holding>) -> Book { Book { ..book, holdings } }

// The numbered books, from first to last.
pub fn ids_on(slip: Slip) -> List<BookId> { slip.picks.map(pick => pick.lead.book.id) }

// A book that's here, and that ten people borrowed with the favorite whose id is `loved`.
pub fn candidate(book: Book, score: Int, loved: BookId = 100) -> Pick {
  connection = borrowing([(10, [loved, book.id])]).connections(loved).get(book.id)
    else panic("ten people borrowed both")
  reason = Link { named: novel(loved), via: book, connection }
  lead = Lead { book, reason, score, is_doubtful: false }
  Pick { lead, holding: on_central_shelf, wait: :here, step: :first }
}

// Books 1 to 7, which are all alike, and score more the higher they're numbered.
pub fn seven() -> List<Pick> {
  List.filled_by(7, i => candidate(novel(i + 1), 1000 + 10 * i))
}

// Each group is a number of people, and the books that every one of them borrowed.
pub fn borrowing(groups: List<(Int, List<BookId>)>) -> Histories {
  Histories(groups.flat_map(((people, books)) => List.filled(people, Set.of(books))))
}

pub const favorite = novel(0)

// Each book is a read-alike of `favorite`, and the earlier it is in the list, the firmer its tie.
pub fn library_of(books: List<Book>) -> Library {
  var groups: List<(Int, List<BookId>)> = [(20_000, [])]
  for at, book in books {
    groups.push((20 + 2 * (books.size - at), [favorite.id, book.id]))
  }

  Library { books: [favorite] + books, histories: borrowing(groups) }
}

const crowded_size = 16

// Books by a few authors, some of them jointly. Six make up two series, which are listed last
// volume first.
pub fn crowded_books(edit rng: Rng) -> List<Book> {
  authors = rng.between(2, 12)
  List.filled_by(crowded_size, id => Book {
    ..novel(id, genre: Genre.all[rng.below(3)]),
    authors: List.filled_by(1 + rng.below(5) / 4, _ => "Author {rng.below(authors)}"),
    pages: [40, 299, 300, 449, 450, 1200][rng.below(6)],
    volume: if id < 6 { Volume { series: "Series {id % 2}", number: 3 - id / 2 } } else { none },
    holdings: List.filled_by(rng.below(6), _ => Holding {
      branch: Branch.all[rng.below(2)],
      is_large_print: rng.below(2) == 0,
      is_on_shelf: rng.below(4) > 0,
    }),
  })
}

// Many pairs of those books have about ten borrowers, and about the lift that a read-alike needs.
pub fn crowded_histories(edit rng: Rng) -> List<Set<BookId>> {
  var histories = List.filled(rng.below(3000), Set<BookId>())
  for first in 0..crowded_size {
    for second in 0..first {
      histories += List.filled([0, 1, 9, 10, 10, 11, 25][rng.below(7)], Set.of([first, second]))
    }
  }

  histories
}

pub fn some_patron(books: List<Book>, edit rng: Rng) -> Patron {
  var named = copy books
  rng.shuffle(edit named)
  Patron {
    loved: named[..1 + min(rng.below(6), 1)].list(),
    gave_up: if rng.below(3) > 0 { named[2] } else { none },
    also_read: named[3..3 + rng.below(3)].list(),
    also_gave_up: named[6..6 + rng.below(2)].list(),
    declined: named[5..5 + rng.below(2)].list(),
  }
}

pub fn some_needs(books: [Book], edit rng: Rng) -> Needs {
  copies =
    books.flat_map(book => book.holdings.map(holding => MissingCopy { book: book.id, holding }))
  Needs {
    branch: Branch.all[rng.below(2)],
    length: if rng.below(2) == 0 { :unlimited } else { Length.all[rng.below(4)] },
    needs_large_print: rng.below(4) == 0,
    reach: Reach.all[rng.below(3)],
    missing: if rng.below(2) == 0 { [] } else { copies.filter(_ => rng.below(5) == 0) },
  }
}
