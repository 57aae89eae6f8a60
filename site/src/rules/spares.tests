import ./book { BookId }
import ./fixtures { candidate, novel, seven, written_by }
import ./line { Line }
import ./needs { Wait }

// The spares for a slip that has books 1 to 5, when these are on offer too.
fn spares_among(others: List<Pick>) -> List<BookId> {
  five = seven()[..5].list()
  spares_for(Slip.choose(five, Line {}), five + others).map(pick => pick.lead.book.id)
}

test "the spares are the best two of the rest, in order of shelf mark" {
  (six, seventh, eight) = (novel(6), novel(7), novel(8))
  expect spares_among([candidate(six, 10), candidate(seventh, 20), candidate(eight, 30)]) == [7, 8]
  expect spares_among([candidate(six, 30), candidate(seventh, 10), candidate(eight, 20)]) == [6, 8]
  expect spares_among([candidate(eight, 10), candidate(seventh, 10), candidate(six, 10)]) == [7, 8]
  expect spares_among([candidate(six, -10)]) == [6]
  expect spares_among([]) == []
}

test "another genre or favorite doesn't help a book to be a spare" {
  different = candidate(novel(8, genre: :crime), 1049, loved: 200)
  expect spares_among(seven()[5..].list() + [different]) == [6, 7]
}

test "a request is never a spare, even if it competed as though it were here" {
  request = Pick { ..candidate(novel(8), 5000), wait: each(Wait.fetch, :hold) }
  expect spares_among([request, candidate(novel(9), 1)]) == [9]
}

test "a spare shares no author with a numbered book or with the other spare" {
  (taken, weak) = (candidate(written_by(6, ["Author 1"]), 900), candidate(novel(9), 1))
  (best, next) = (candidate(written_by(7, ["Tey"]), 800), candidate(written_by(8, ["Tey"]), 700))
  expect spares_among([taken, best, next, weak]) == [7, 9]

  // A joint book doesn't give way to make two.
  joint = candidate(written_by(6, ["Tey", "Author 9"]), 900)
  expect spares_among([joint, best, weak]) == [6]
}
