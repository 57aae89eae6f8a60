import ./book { Holding }
import ./finder { search }
import ./fixtures {
  at_harbor, favorite, held_as, large_here, library_of, novel, on_central_shelf, on_loan,
  written_by,
}
import ./line { Line }
import ./needs { MissingCopy }
import ./patron { Patron }

test "every book that's left off the slip has its reason" {
  books = [
    novel(1), written_by(2, ["Author 1"]), Book { ..novel(3), pages: 900 }, novel(4), novel(5),
    novel(6), novel(7), novel(8), written_by(9, ["Author 8"]), novel(10), novel(11),
  ]
  findings =
    search(library_of(books), Patron { loved: [favorite] }, Needs { length: :medium }, Line {})
  expect books.map(book => verdict_on(book, findings)) == [
    Verdict.on_slip(1), :same_author(books[0]), :wrong_length, :on_slip(2), :on_slip(3),
    :on_slip(4), :on_slip(5), :spare, :runner_up, :spare, :runner_up,
  ]
  expect verdict_on(favorite, findings) == :barred(:named)
  expect verdict_on(novel(50), findings) == :no_lead
}

test "large print that's out is told apart from large print that was never bought" {
  books = [
    novel(1),
    held_as(novel(2), [on_central_shelf, Holding { ..large_here, is_on_shelf: false }]),
    held_as(novel(3), [on_central_shelf, large_here]),
  ]
  needs = Needs { needs_large_print: true, reach: :here_only }
  findings = search(library_of(books), Patron { loved: [favorite] }, needs, Line {})
  expect books.map(book => verdict_on(book, findings))
    == [Verdict.no_large_print, :not_on_shelf, :on_slip(1)]
  expect findings.slip.picks[0].shelf_mark() == "LP FIC 3"
}

test "a book is said to be left off for sooner ones only if they are what kept it off" {
  here = List.filled_by(4, at => novel(at + 1))
  away = [
    held_as(novel(5), [at_harbor]),
    held_as(novel(6), [at_harbor]),
    held_as(novel(7), [on_loan]),
    held_as(written_by(8, ["Author 1"]), [at_harbor]),
  ]
  (library, patron) = (library_of(here + away), Patron { loved: [favorite] })
  findings = search(library, patron, Needs {}, Line {})
  expect away.map(book => verdict_on(book, findings))
    == [Verdict.on_slip(5), :runner_up, :too_slow(none), :too_slow(here[0])]

  // A hand-picked fetch had no need to beat the other, and nor had its author's other book.
  expect verdict_on(away[1], findings, hand_picked: [away[0]]) == :too_slow(none)
  expect verdict_on(away[3], findings, hand_picked: [here[0]]) == :same_author(here[0])
  expect verdict_on(away[2], findings, hand_picked: here + [away[0]]) == :runner_up
  anywhere = search(library, patron, Needs { reach: :any_branch }, Line {})
  expect verdict_on(away[2], anywhere) == :runner_up
}

test "a missing copy is given as the reason only if it would have done" {
  books = [novel(1), held_as(novel(2), [at_harbor])]
  missing = books.map(book => MissingCopy { book: book.id, holding: book.holdings[0] })
  findings = search(
    library_of(books),
    Patron { loved: [favorite] },
    Needs { missing, reach: :here_only },
    Line {},
  )
  expect books.map(book => verdict_on(book, findings)) == [Verdict.missing, :not_on_shelf]
}
