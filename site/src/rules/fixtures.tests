// Small made-up books for the tests of the rules.
import ./book { Book, BookId, Holding, Volume }
import ./genre { Genre }
import ./histories { Histories }

pub const on_central_shelf = Holding { branch: :central, is_large_print: false, is_on_shelf: true }

// A book of 300 pages that's on the shelf at Central, by an author who wrote nothing else.
pub fn novel(id: BookId, genre: Genre = :literary) -> Book {
  Book {
    id,
    title: "Book {id}",
    byline: "Author {id}",
    authors: ["Author {id}"],
    genre,
    pages: 300,
    volume: none,
    call_number: "FIC {id}",
    pitch: "",
    holdings: [on_central_shelf],
  }
}

pub fn written_by(id: BookId, authors: List<Text>) -> Book { Book { ..novel(id), authors } }

pub fn in_series(id: BookId, series: Str, number: Int) -> Book {
  Book { ..novel(id), volume: Volume { series, number } }
}

// Each group is a number of people, and the books that every one of them borrowed.
pub fn borrowing(groups: List<(Int, List<BookId>)>) -> Histories {
  Histories(groups.flat_map(((people, books)) => List.filled(people, Set.of(books))))
}
