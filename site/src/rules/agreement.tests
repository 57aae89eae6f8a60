// Runs the real search beside the slow model, on the sample library and on small crowded ones.
import random
import ../sample/borrowers { made_up_histories, sample_library }
import ../sample/catalog { books }
import ./book { Book }
import ./finder { Findings, search }
import ./fixtures { crowded_books, crowded_histories, some_needs, some_patron }
import ./histories { Histories }
import ./leads { Library }
import ./line { Line }
import ./model { Model, ReadAlike, copies_for, expect_fair_slip, is_here, spares_after }
import ./needs { Needs }
import ./patron { Patron }
import ./verdict { verdict_on }

fn expect_agreement(findings: Findings, expected: [ReadAlike], needs: Needs, front: [Book]) {
  expect findings.leads.sorted_by(lead => lead.book.id).map(lead => {
    (lead.book.id, lead.reason.named.id, lead.reason.via.id, lead.is_doubtful)
  }) == expected.map(it => (it.book.id, it.favorite.id, it.via.id, it.is_ruled_out))

  slip = findings.slip.picks.map(pick => (pick.lead.book, pick.lead.reason.named))
  expect_fair_slip(slip, expected, needs, front)
  for pick in findings.slip.picks {
    expect copies_for(pick.lead.book, needs).has(pick.holding)
    expect pick.is_request() != is_here(pick.lead.book, needs)
  }

  expect findings.spares.map(pick => (pick.shelf_mark(), pick.lead.book, pick.lead.reason.named))
    == spares_after(slip.map(((book, _)) => book), expected, needs)
}

type Position = Int where 0 <= it <= 290
type FewPositions = List<Position> where it.size <= 4

test "the leads are just those that the brief describes, and the slip keeps its rules" (
  first: Position,
  second: Position,
  dropped: Position,
  struck: FewPositions,
  needs: Needs,
) {
  set_time_limit(120s)
  library = sample_library()
  var patron = Patron { loved: [books[first], books[second]], gave_up: books[dropped] }

  // She strikes books that she's really offered, which moves their series along.
  for choice in struck {
    offered = library.leads_for(patron)
    if offered.is_empty() { break }
    book = offered[choice % offered.size].book
    if choice % 3 == 0 { patron.declined.push(book) } else { patron.also_read.push(book) }
  }

  findings = search(library, patron, needs, Line {})
  expect_agreement(findings, Model(books, made_up_histories()).read_alikes(patron), needs, [])
  expect findings.slip.picks.size == 5
    or not books.any(book => verdict_on(book, findings) is :spare | :runner_up | :too_slow(none))
}

test "they agree in small libraries too, where authors, series and thin connections crowd together" (
  seed: u32,
) {
  var rng = random.new(seed)
  for _ in 0..10 {
    (catalog, histories) = (crowded_books(edit rng), crowded_histories(edit rng))
    (patron, needs) = (some_patron(catalog, edit rng), some_needs(catalog, edit rng))
    library = Library { books: catalog, histories: Histories(histories) }
    expected = Model(catalog, histories).read_alikes(patron)
    expect_agreement(search(library, patron, needs, Line {}), expected, needs, [])

    front = catalog.filter(_ => rng.below(4) == 0)
    expect_agreement(
      search(library, patron, needs, Line { front: front.map(book => book.id) }),
      expected,
      needs,
      front,
    )
  }
}
