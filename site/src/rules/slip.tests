import ./fixtures { candidate, ids_on, novel, seven, written_by }
import ./needs { Wait }

test "the best five go on the slip, in order of shelf mark" {
  slip = Slip.choose(seven(), Line {})
  expect ids_on(slip) == [3, 4, 5, 6, 7]
  expect slip.order_chosen == [7, 6, 5, 4, 3]
  expect slip.number_of(3) == 1 and slip.number_of(7) == 5 and slip.number_of(1) is none
}

test "requests follow the books that are here, with fetches and holds in one order of shelf mark" {
  waits: List<Wait> = [:hold, :here, :fetch, :here, :hold]
  slip = Slip.choose(List.filled_by(5, i => Pick { ..seven()[i], wait: waits[i] }), Line {})
  expect ids_on(slip) == [2, 4, 1, 3, 5] and slip.number_of(1) == 3
}

test "an author gets one place, even if that leaves the slip short" {
  (alone, joint) = (written_by(1, ["Gaiman"]), written_by(2, ["Pratchett", "Gaiman"]))
  slip =
    Slip.choose([candidate(alone, 900), candidate(joint, 800), candidate(novel(3), 5)], Line {})
  expect ids_on(slip) == [1, 3]
  expect slip.rival_of(joint) == alone
}

test "another genre gets a place from a fifth of the same, unless it's far weaker" {
  expect ids_on(Slip.choose(seven() + [candidate(novel(8, genre: :crime), 700)], Line {}))
    == [4, 5, 6, 7, 8]
  expect ids_on(Slip.choose(seven() + [candidate(novel(8, genre: :crime), 300)], Line {}))
    == [3, 4, 5, 6, 7]
}

test "each favorite gets a suggestion, however weak" {
  expect ids_on(Slip.choose(seven() + [candidate(novel(8), 1, loved: 200)], Line {}))
    == [4, 5, 6, 7, 8]
}

test "the books at the front of the line have their places first, and the last of them gives way" {
  expect ids_on(Slip.choose(seven(), Line { front: [1, 2] })) == [1, 2, 5, 6, 7]
  expect ids_on(Slip.choose(seven(), Line { front: [1, 7, 6, 5, 3, 4] })) == [1, 3, 5, 6, 7]
}

test "a book that isn't a candidate gets no place, even at the front of the line" {
  expect ids_on(Slip.choose(seven(), Line { front: [42] })) == [3, 4, 5, 6, 7]
  expect ids_on(Slip.choose([], Line { front: [42] })) == []
}

test "the best book gives way if its author wrote all that the other favorite has" {
  (best, only) = (written_by(8, ["Tey"]), written_by(9, ["Tey"]))
  both = [candidate(best, 5000), candidate(only, 1, loved: 200)]
  expect ids_on(Slip.choose(seven() + both, Line {})) == [4, 5, 6, 7, 9]

  // It stays if only one favorite can have a suggestion anyway, or if it's at the front of the
  // line.
  expect ids_on(Slip.choose(both, Line {})) == [8]
  expect ids_on(Slip.choose(seven() + both, Line { front: [8] })) == [4, 5, 6, 7, 8]
}

fn Pick.as_fetch(self) -> Pick { Pick { ..self, wait: :fetch, step: :fetches } }

test "variety lifts no book over an earlier step, even if its favorite goes without" {
  only = candidate(novel(8, genre: :crime), 5000, loved: 200).as_fetch()
  expect ids_on(Slip.choose(seven() + [only], Line {})) == [3, 4, 5, 6, 7]
  expect ids_on(Slip.choose(seven() + [only], Line { front: [8] })) == [4, 5, 6, 7, 8]
}

test "the best book gives way for the other favorite's sake only within its own step" {
  best = candidate(written_by(8, ["Tey"]), 5000)
  (only, away) = (
    candidate(written_by(9, ["Tey"]), 1, loved: 200),
    candidate(novel(10), 1, loved: 200).as_fetch(),
  )
  expect Slip.choose(seven() + [best, only, away], Line {}).order_chosen == [7, 9, 6, 5, 4]
  expect Slip.choose(seven() + [best, only.as_fetch()], Line {}).order_chosen == [8, 7, 6, 5, 4]
}
