import ./book { Holding }
import ./fixtures {
  at_harbor, borrowing, favorite, held_as, ids_on, in_series, large_here, library_of, novel,
  on_central_shelf, on_loan, written_by,
}
import ./needs { MissingCopy }

test "a series whose first volume is out isn't offered at its second" {
  (first, second) = (held_as(in_series(1, "Saga", 1), [on_loan]), in_series(2, "Saga", 2))
  (library, patron) = (library_of([first, second]), Patron { loved: [favorite] })
  findings = search(library, patron, Needs { reach: :here_only }, Line { front: [second.id] })
  expect ids_on(findings.slip) == []
  expect findings.verdict(first) == :not_on_shelf
  expect findings.verdict(second) == :barred(:later_volume)
  expect ids_on(search(library, patron, Needs { reach: :any_branch }, Line {}).slip) == [1]
}

test "a book that the filters drop doesn't use up its author's place" {
  library = library_of([Book { ..written_by(1, ["Tey"]), pages: 900 }, written_by(2, ["Tey"])])
  patron = Patron { loved: [favorite] }
  expect ids_on(search(library, patron, Needs {}, Line {}).slip) == [1]
  expect ids_on(search(library, patron, Needs { length: :medium }, Line {}).slip) == [2]
}

test "every book that's left off the slip has its reason" {
  books = [
    novel(1), written_by(2, ["Author 1"]), Book { ..novel(3), pages: 900 }, novel(4), novel(5),
    novel(6), novel(7), novel(8), written_by(9, ["Author 8"]), novel(10), novel(11),
  ]
  findings =
    search(library_of(books), Patron { loved: [favorite] }, Needs { length: :medium }, Line {})
  expect books.map(book => findings.verdict(book)) == [
    Verdict.on_slip(1), :same_author(books[0]), :wrong_length, :on_slip(2), :on_slip(3),
    :on_slip(4), :on_slip(5), :spare, :runner_up, :spare, :runner_up,
  ]
  expect findings.verdict(favorite) == :barred(:named)
  expect findings.verdict(novel(50)) == :no_lead
}

test "large print that's out is told apart from large print that was never bought" {
  books = [
    novel(1),
    held_as(novel(2), [on_central_shelf, Holding { ..large_here, is_on_shelf: false }]),
    held_as(novel(3), [on_central_shelf, large_here]),
  ]
  needs = Needs { needs_large_print: true, reach: :here_only }
  findings = search(library_of(books), Patron { loved: [favorite] }, needs, Line {})
  expect books.map(book => findings.verdict(book))
    == [Verdict.no_large_print, :not_on_shelf, :on_slip(1)]
  expect findings.slip.picks[0].shelf_mark() == "LP FIC 3"
}

test "a book that's closer to the one she gave up on stays off, even at the front of the line" {
  books = [novel(0), novel(1), novel(2)]
  library = Library { books, histories: borrowing([(10, [0, 1]), (40, [2, 1]), (2000, [])]) }
  findings =
    search(library, Patron { loved: [books[0]], gave_up: books[2] }, Needs {}, Line { front: [1] })
  expect ids_on(findings.slip) == [] and findings.verdict(books[1]) == :doubtful
}

test "Here first takes books that are here and next volumes, then fetches, then holds" {
  loved = Book { ..favorite, volume: in_series(0, "Saga", 1).volume }
  library = library_of([
    held_as(novel(1), [on_loan]),
    held_as(novel(2), [on_loan]),
    held_as(novel(3), [at_harbor]),
    held_as(in_series(4, "Cycle", 1), [at_harbor]),
    held_as(in_series(5, "Saga", 2), [on_loan]),
    novel(6),
  ])
  patron = Patron { loved: [loved] }
  expect search(library, patron, Needs {}, Line {}).slip.order_chosen == [5, 6, 3, 4, 1]
  expect search(library, patron, Needs { reach: :any_branch }, Line {}).slip.order_chosen
    == [1, 2, 3, 4, 5]
  expect search(library, patron, Needs { reach: :here_only }, Line {}).slip.order_chosen == [6]
}

test "a book is said to be left off for sooner ones only if they are what kept it off" {
  here = List.filled_by(4, at => novel(at + 1))
  away = [
    held_as(novel(5), [at_harbor]),
    held_as(novel(6), [at_harbor]),
    held_as(novel(7), [on_loan]),
    held_as(written_by(8, ["Author 1"]), [at_harbor]),
  ]
  (library, patron) = (library_of(here + away), Patron { loved: [favorite] })
  findings = search(library, patron, Needs {}, Line {})
  expect away.map(book => findings.verdict(book))
    == [Verdict.on_slip(5), :runner_up, :too_slow(none), :too_slow(here[0])]

  // A hand-picked fetch had no need to beat the other, and nor had its author's other book.
  expect findings.verdict(away[1], hand_picked: [away[0]]) == :too_slow(none)
  expect findings.verdict(away[3], hand_picked: [here[0]]) == :same_author(here[0])
  expect findings.verdict(away[2], hand_picked: here + [away[0]]) == :runner_up
  expect search(library, patron, Needs { reach: :any_branch }, Line {}).verdict(away[2])
    == :runner_up
}

test "a missing copy is given as the reason only if it would have done" {
  books = [novel(1), held_as(novel(2), [at_harbor])]
  missing = books.map(book => MissingCopy { book: book.id, holding: book.holdings[0] })
  findings = search(
    library_of(books),
    Patron { loved: [favorite] },
    Needs { missing, reach: :here_only },
    Line {},
  )
  expect books.map(book => findings.verdict(book)) == [Verdict.missing, :not_on_shelf]
}
