import ./fixtures { borrowing, ids_on, novel, on_central_shelf, written_by }
import ./leads { Link }
import ./needs { Wait }

fn candidate(book: Book, score: Int, favorite: BookId = 100) -> Pick {
  connection = borrowing([(10, [favorite, book.id])]).connections(favorite).get(book.id)
    else panic("ten people borrowed both")
  reason = Link { named: novel(favorite), via: book, connection }
  lead = Lead { book, reason, score, is_doubtful: false }
  Pick { lead, holding: on_central_shelf, wait: :here, step: :first }
}

// Books 1 to 7, which are all alike, and score more the higher they're numbered.
fn seven() -> List<Pick> {
  List.filled_by(7, i => candidate(novel(i + 1), 1000 + 10 * i))
}

test "the best five go on the slip, in order of shelf mark" {
  slip = Slip.choose(seven(), Line {})
  expect ids_on(slip) == [3, 4, 5, 6, 7]
  expect slip.order_chosen == [7, 6, 5, 4, 3]
  expect slip.number_of(3) == 1 and slip.number_of(7) == 5 and slip.number_of(1) is none
}

test "requests follow the books that are here, with fetches and holds in one order of shelf mark" {
  waits: List<Wait> = [:hold, :here, :fetch, :here, :hold]
  slip = Slip.choose(List.filled_by(5, i => Pick { ..seven()[i], wait: waits[i] }), Line {})
  expect ids_on(slip) == [2, 4, 1, 3, 5] and slip.number_of(1) == 3
}

test "an author gets one place, even if that leaves the slip short" {
  (alone, joint) = (written_by(1, ["Gaiman"]), written_by(2, ["Pratchett", "Gaiman"]))
  slip =
    Slip.choose([candidate(alone, 900), candidate(joint, 800), candidate(novel(3), 5)], Line {})
  expect ids_on(slip) == [1, 3]
  expect slip.rival_of(joint) == alone
}

test "another genre gets a place from a fifth of the same, unless it's far weaker" {
  expect ids_on(Slip.choose(seven() + [candidate(novel(8, genre: :crime), 700)], Line {}))
    == [4, 5, 6, 7, 8]
  expect ids_on(Slip.choose(seven() + [candidate(novel(8, genre: :crime), 300)], Line {}))
    == [3, 4, 5, 6, 7]
}

test "each favorite gets a suggestion, however weak" {
  expect ids_on(Slip.choose(seven() + [candidate(novel(8), 1, favorite: 200)], Line {}))
    == [4, 5, 6, 7, 8]
}

test "the books at the front of the line have their places first, and the last of them gives way" {
  expect ids_on(Slip.choose(seven(), Line { front: [1, 2] })) == [1, 2, 5, 6, 7]
  expect ids_on(Slip.choose(seven(), Line { front: [1, 7, 6, 5, 3, 4] })) == [1, 3, 5, 6, 7]
}

test "a book that isn't a candidate gets no place, even at the front of the line" {
  expect ids_on(Slip.choose(seven(), Line { front: [42] })) == [3, 4, 5, 6, 7]
  expect ids_on(Slip.choose([], Line { front: [42] })) == []
}

test "the best book gives way if its author wrote all that the other favorite has" {
  (best, only) = (written_by(8, ["Tey"]), written_by(9, ["Tey"]))
  both = [candidate(best, 5000), candidate(only, 1, favorite: 200)]
  expect ids_on(Slip.choose(seven() + both, Line {})) == [4, 5, 6, 7, 9]

  // It stays if only one favorite can have a suggestion anyway, or if it's at the front of the
  // line.
  expect ids_on(Slip.choose(both, Line {})) == [8]
  expect ids_on(Slip.choose(seven() + both, Line { front: [8] })) == [4, 5, 6, 7, 8]
}

fn Pick.as_fetch(self) -> Pick { Pick { ..self, wait: :fetch, step: :fetches } }

test "variety lifts no book over an earlier step, even if its favorite goes without" {
  only = candidate(novel(8, genre: :crime), 5000, favorite: 200).as_fetch()
  expect ids_on(Slip.choose(seven() + [only], Line {})) == [3, 4, 5, 6, 7]
  expect ids_on(Slip.choose(seven() + [only], Line { front: [8] })) == [4, 5, 6, 7, 8]
}

test "the best book gives way for the other favorite's sake only within its own step" {
  best = candidate(written_by(8, ["Tey"]), 5000)
  (only, away) = (
    candidate(written_by(9, ["Tey"]), 1, favorite: 200),
    candidate(novel(10), 1, favorite: 200).as_fetch(),
  )
  expect Slip.choose(seven() + [best, only, away], Line {}).order_chosen == [7, 9, 6, 5, 4]
  expect Slip.choose(seven() + [best, only.as_fetch()], Line {}).order_chosen == [8, 7, 6, 5, 4]
}

test "when two hand-picked books need a place, a favorite's only suggestion is spared both times" {
  (only, by_hand) = (candidate(novel(8), 1, favorite: 200), Slip.choose(seven()[..2], Line {}))
  slip = Slip.choose(seven() + [only], Line { front: [7, 6, 5, 8, 4] })
  expect slip.staying_beside(by_hand).map(pick => pick.lead.book.id) == [7, 6, 8]
}

// The spares for a slip that has books 1 to 5, when these are on offer too.
fn spares_among(others: List<Pick>) -> List<BookId> {
  five = seven()[..5].list()
  Slip.choose(five, Line {}).spares_from(five + others).map(pick => pick.lead.book.id)
}

test "the spares are the best two of the rest, in order of shelf mark" {
  (six, seventh, eight) = (novel(6), novel(7), novel(8))
  expect spares_among([candidate(six, 10), candidate(seventh, 20), candidate(eight, 30)]) == [7, 8]
  expect spares_among([candidate(six, 30), candidate(seventh, 10), candidate(eight, 20)]) == [6, 8]
  expect spares_among([candidate(eight, 10), candidate(seventh, 10), candidate(six, 10)]) == [7, 8]
  expect spares_among([candidate(six, -10)]) == [6]
  expect spares_among([]) == []
}

test "another genre or favorite doesn't help a book to be a spare" {
  different = candidate(novel(8, genre: :crime), 1049, favorite: 200)
  expect spares_among(seven()[5..].list() + [different]) == [6, 7]
}

test "a request is never a spare, even if it competed as though it were here" {
  request = Pick { ..candidate(novel(8), 5000), wait: each(Wait.fetch, :hold) }
  expect spares_among([request, candidate(novel(9), 1)]) == [9]
}

test "a spare shares no author with a numbered book or with the other spare" {
  (taken, weak) = (candidate(written_by(6, ["Author 1"]), 900), candidate(novel(9), 1))
  (best, next) = (candidate(written_by(7, ["Tey"]), 800), candidate(written_by(8, ["Tey"]), 700))
  expect spares_among([taken, best, next, weak]) == [7, 9]

  // A joint book doesn't give way to make two.
  joint = candidate(written_by(6, ["Tey", "Author 9"]), 900)
  expect spares_among([joint, best, weak]) == [6]
}
