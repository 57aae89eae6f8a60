// Picks books by hand in small crowded libraries, and holds what gives way to README.md's words.
import random { Rng }
import ./fixtures {
  at_harbor, borrowing, candidate, crowded_books, held_as, library_of, novel, seven, some_needs,
  written_by,
}
import ./histories { Histories }
import ./leads { Library }
import ./model { Model, ReadAlike, expect_fair_slip, owed_a_place, share_an_author }
import ./needs { Needs, Reach }
import ./verdict { verdict_on }
import ./visit { Remark, Visit }

// Each of books 0 to 13 goes with book 14 or, less often, with book 15.
fn lopsided_histories(edit rng: Rng) -> List<Set<Int>> {
  var histories = List.filled(1000, Set<Int>())
  for id in 0..14 {
    histories += List.filled(rng.between(10, 30), Set.of([id, 14 + rng.below(4) / 3]))
  }

  histories
}

fn in_order_chosen(findings: Findings) -> List<Book> {
  books = findings.slip.picks.map(pick => pick.lead.book)
  findings.slip.order_chosen.flat_map(id => books.filter(book => book.id == id))
}

fn step_of(book: Book, found: [ReadAlike], needs: Needs) -> Int {
  found.first_where(it => it.book == book)?.step(needs) else panic("it's a read-alike")
}

// What's left of `slip` once `book` has joined it.
fn after_joining(
  book: Book,
  slip: [Book],
  by_hand: [Book],
  found: [ReadAlike],
  needs: Needs,
) -> List<Book> {
  others = slip.filter(other => not share_an_author(other, book))
  if others.size < 5 { return others }

  ordinary = others.filter(other => not by_hand.has(other))

  // Their favorites would still have a suggestion without them.
  with_another = ordinary.filter(candidate => {
    favorite = found.first_where(it => it.book == candidate)?.favorite
    found.any(
      it => it.favorite == favorite and it.book != candidate and (others + [book]).has(it.book)
    )
  })

  (holds, fetches) = (
    ordinary.filter(other => step_of(other, found, needs) == 3),
    ordinary.filter(other => step_of(other, found, needs) == 2),
  )
  going = holds.last()
    else fetches.last()
    else with_another.last()
    else ordinary.last()
    else by_hand.last_where(other => others.has(other))
  others.filter(other => other != going)
}

test "the book that gives way is the one that the rule names" (seed: u32) {
  var rng = random.new(seed)
  for round in 0..20 {
    reach: Reach = if round % 2 == 0 { :any_branch } else { :here_first }
    (catalog, histories) = (crowded_books(edit rng), lopsided_histories(edit rng))
    library = Library { books: catalog, histories: Histories(histories) }
    model = Model(catalog, histories)
    var visit = Visit(), needs = Needs { reach }
    for favorite in catalog[14..] { visit.love(favorite) }

    for _ in 0..12 {
      findings = visit.findings(library, needs)
      (slip, by_hand) = (in_order_chosen(findings), copy visit.hand_picked)
      left_off = catalog.filter(
        book => verdict_on(book, findings) is :spare | :runner_up | :same_author(_) | :too_slow(_)
      )
      if left_off.is_empty() or rng.below(6) == 0 {
        needs = if rng.below(2) == 0 { some_needs(catalog, edit rng) } else { Needs { reach } }
        visit.choose_afresh()
        continue
      }

      if rng.below(6) == 0 {
        struck = slip[rng.below(slip.size)]
        visit.strike(struck, [Remark.has_read, :passed][rng.below(2)], findings.slip)
        after = in_order_chosen(visit.findings(library, needs))
        expect slip.filter(other => not after.has(other)) == [struck]
        continue
      }

      (book, found) = (left_off[rng.below(left_off.size)], model.read_alikes(visit.patron()))
      visit.put_on_slip(book, findings)
      staying = after_joining(book, slip, by_hand, found, needs)
      expect visit.hand_picked
        == [book] + by_hand.filter(it => it != book and (staying.has(it) or not slip.has(it)))

      // Now and then that lets in a hand-picked book that was waiting, which needs a place too.
      next = visit.findings(library, needs)
      (now, owed) = (in_order_chosen(next), owed_a_place(visit.hand_picked, found, needs))
      expect owed.has(book) and owed.all(other => now.has(other))
      credited = next.slip.picks.map(pick => (pick.lead.book, pick.lead.reason.named))
      expect_fair_slip(credited, found, needs, visit.hand_picked, beside: staying)

      // Otherwise a book only goes as well if one of an earlier step was let in.
      if owed.all(other => other == book or slip.has(other)) {
        ordinary = staying
          .filter(other => not owed.has(other))
          .sorted_by(other => step_of(other, found, needs))
        let_in = now.filter(other => other != book and not slip.has(other))
        firm = ordinary.filter(other => {
          let_in.all(it => step_of(other, found, needs) <= step_of(it, found, needs))
        })

        expect staying.all(other => now.has(other) or (ordinary.has(other) and not firm.has(other)))
        expect now.filter(other => firm.has(other)) == firm
      }
    }
  }
}

test "a Pass keeps the other four even against a hand-picked book, until the next change" {
  (joint, short) =
    (written_by(1, ["First", "Second"]), Book { ..written_by(2, ["First"]), pages: 200 })
  library = Library {
    books: [novel(0), joint, short, written_by(3, ["Second"])],
    histories: borrowing([(10, [0, 1]), (10, [0, 2]), (10, [0, 3]), (1000, [])]),
  }

  var visit = Visit()
  visit.love(novel(0))
  visit.put_on_slip(joint, visit.findings(library, Needs {}))
  visit.put_on_slip(short, visit.findings(library, Needs { length: :short }))
  findings = visit.findings(library, Needs {})
  expect findings.slip.order_chosen == [2, 3]

  visit.strike(short, :passed, findings.slip)
  expect visit.findings(library, Needs {}).slip.order_chosen == [3] and visit.hand_picked == [joint]
  visit.erase(short, :passed)
  expect visit.findings(library, Needs {}).slip.order_chosen == [1]
}

// Books 2 and 3 are here, but the joint book 1 keeps them off the slip. Books 4 to 7 are fetches.
fn behind_a_joint_book() -> Library {
  here: List<Book> = [
    written_by(1, ["First", "Second"]),
    written_by(2, ["First"]),
    written_by(3, ["Second"]),
  ]
  library_of(here + List.filled_by(4, at => held_as(novel(4 + at), [at_harbor])))
}

test "a Pass keeps a request ahead of a book that's here, but making room doesn't" {
  library = behind_a_joint_book()
  var visit = Visit()
  visit.love(novel(0))
  visit.note(novel(50), :passed)
  findings = visit.findings(library, Needs {})
  expect findings.slip.order_chosen == [1, 4, 5, 6, 7]

  if each(true, false) {
    visit.put_on_slip(library.books[2], findings)
    expect visit.findings(library, Needs {}).slip.order_chosen == [2, 3, 4, 5, 6]
  } else {
    visit.strike(library.books[1], :passed, findings.slip)
    expect visit.findings(library, Needs {}).slip.order_chosen == [4, 5, 6, 7, 2]
    visit.erase(novel(50), :passed)
    expect visit.findings(library, Needs {}).slip.order_chosen == [4, 5, 6, 7, 2]
  }
}

test "when two hand-picked books need a place, a favorite's only suggestion stays both times" {
  (only, by_hand) = (candidate(novel(8), 1, loved: 200), Slip.choose(seven()[..2], Line {}))
  slip = Slip.choose(seven() + [only], Line { front: [7, 6, 5, 8, 4] })
  expect kept_beside(by_hand, slip).map(pick => pick.lead.book.id) == [7, 6, 8]
}
