// Runs the real search on the sample library, beside a slow version that's written from the brief
// and shares none of its code.
import ../sample/borrowers { made_up_histories, sample_library }
import ../sample/catalog { books }
import ./book { Book }
import ./finder { search }
import ./needs { Needs }
import ./patron { Patron }

type Position = Int where 0 <= it <= 290
type FewPositions = List<Position> where it.size <= 4

// For each book, the people who borrowed it.
fn readers_by_book() -> List<Set<Int>> {
  var readers = List.filled(books.size, Set<Int>())
  for person, history in made_up_histories() {
    for id in history { _ = readers[id].add(person) }
  }

  readers
}

fn goes_with(readers: [Set<Int>], favorite: Book, other: Book) -> Bool {
  both = readers[favorite.id].keys().count(person => readers[other.id].has(person))
  both >= 10 and 2 * both * 12_000 >= 3 * readers[favorite.id].size * readers[other.id].size
}

fn with_its_series(book: Book) -> List<Book> {
  volume = book.volume else return [book]
  series = books.filter(other => other.volume?.series == volume.series)
  series.sorted_by(other => other.volume?.number else 0)
}

fn model_leads(patron: Patron) -> List<Int> {
  readers = readers_by_book()
  finished = patron.loved + patron.also_read
  var leads = List<Int>()
  for book in books {
    unread = with_its_series(book).filter(volume => not finished.has(volume))
    if unread.first() != book or patron.declined.has(book) { continue }
    if with_its_series(book).any(volume => patron.gave_up == volume) { continue }
    counted = unread.filter(volume => not patron.declined.has(volume))
    if patron.loved.any(favorite => counted.any(volume => goes_with(readers, favorite, volume))) {
      leads.push(book.id)
    }
  }

  leads
}

test "the leads are just those that the brief describes, and the slip keeps its rules" (
  first: Position,
  second: Position,
  dropped: Position,
  struck: FewPositions,
  needs: Needs,
) {
  set_time_limit(120s)
  library = sample_library()
  var patron = Patron { loved: [books[first], books[second]], gave_up: books[dropped] }

  // She strikes books that she's really offered, which moves their series along.
  for choice in struck {
    offered = library.leads_for(patron)
    if offered.is_empty() { break }
    book = offered[choice % offered.size].book
    if choice % 3 == 0 { patron.declined.push(book) } else { patron.also_read.push(book) }
  }

  findings = search(library, patron, needs, [])
  expected = model_leads(patron)
  expect findings.leads.map(lead => lead.book.id).sorted() == expected

  slip = findings.slip.picks.map(pick => pick.lead.book)
  authors = slip.flat_map(book => book.authors)
  expect slip.all(book => expected.has(book.id)) and Set.of(authors).size == authors.size
  expect slip.size == 5 or not books.any(book => findings.verdict(book) == :runner_up)
}
