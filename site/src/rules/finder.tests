import ./fixtures {
  at_harbor, borrowing, favorite, held_as, ids_on, in_series, library_of, novel, on_loan,
  written_by,
}
import ./verdict { verdict_on }

test "a series whose first volume is out isn't offered at its second" {
  (first, second) = (held_as(in_series(1, "Saga", 1), [on_loan]), in_series(2, "Saga", 2))
  (library, patron) = (library_of([first, second]), Patron { loved: [favorite] })
  findings = search(library, patron, Needs { reach: :here_only }, Line { front: [second.id] })
  expect ids_on(findings.slip) == []
  expect verdict_on(first, findings) == :not_on_shelf
  expect verdict_on(second, findings) == :barred(:later_volume)
  expect ids_on(search(library, patron, Needs { reach: :any_branch }, Line {}).slip) == [1]
}

test "a book that the filters drop doesn't use up its author's place" {
  library = library_of([Book { ..written_by(1, ["Tey"]), pages: 900 }, written_by(2, ["Tey"])])
  patron = Patron { loved: [favorite] }
  expect ids_on(search(library, patron, Needs {}, Line {}).slip) == [1]
  expect ids_on(search(library, patron, Needs { length: :medium }, Line {}).slip) == [2]
}

test "a book that's closer to the one she gave up on stays off, even at the front of the line" {
  books = [novel(0), novel(1), novel(2)]
  library = Library { books, histories: borrowing([(10, [0, 1]), (40, [2, 1]), (2000, [])]) }
  findings =
    search(library, Patron { loved: [books[0]], gave_up: books[2] }, Needs {}, Line { front: [1] })
  expect ids_on(findings.slip) == [] and verdict_on(books[1], findings) == :doubtful
}

test "Here first takes books that are here and next volumes, then fetches, then holds" {
  loved = Book { ..favorite, volume: in_series(0, "Saga", 1).volume }
  library = library_of([
    held_as(novel(1), [on_loan]),
    held_as(novel(2), [on_loan]),
    held_as(novel(3), [at_harbor]),
    held_as(in_series(4, "Cycle", 1), [at_harbor]),
    held_as(in_series(5, "Saga", 2), [on_loan]),
    novel(6),
  ])
  patron = Patron { loved: [loved] }
  expect search(library, patron, Needs {}, Line {}).slip.order_chosen == [5, 6, 3, 4, 1]
  expect search(library, patron, Needs { reach: :any_branch }, Line {}).slip.order_chosen
    == [1, 2, 3, 4, 5]
  expect search(library, patron, Needs { reach: :here_only }, Line {}).slip.order_chosen == [6]
}
