import random
import ./finder { search }
import ./fixtures {
  crowded_books, crowded_histories, favorite, held_as, library_of, novel, on_loan, some_needs,
  some_patron,
}
import ./histories { Histories }
import ./leads { Library }
import ./line { Line }
import ./needs { Needs }
import ./patron { Patron }

// The libraries list them backwards, so the higher the number, the stronger the lead.
const ids: List<Int> = List.filled_by(40, i => 10 + i)

test "a full shelf drops the weakest leads, but never one that's on the slip" {
  library = library_of(ids.reversed().map(id => novel(id)))
  shelf = shelve(search(library, Patron { loved: [favorite] }, Needs {}, Line { front: [10] }))
  expect shelf.map(it => it.book.id) == [10] + ids[11..]
  expect shelf.filter_map(it => it.number) == [1, 2, 3, 4, 5]
  expect shelf.filter(it => it.standing == :chosen).map(it => it.book.id) == [10, 46, 47, 48, 49]
}

test "nor does it drop a spare, however many stronger leads are out" {
  books = ids.map(id => if id < 18 { novel(id) } else { held_as(novel(id), [on_loan]) })
  shelf =
    shelve(search(library_of(books.reversed()), Patron { loved: [favorite] }, Needs {}, Line {}))
  expect shelf.map(it => it.book.id) == ids[1..8].list() + ids[17..]
  expect shelf.filter(it => it.standing == :ready).map(it => it.book.id) == [11, 12]
}

test "a book stands the same on the shelf whichever books are hand-picked" (seed: u32) {
  var rng = random.new(seed)
  (books, histories) = (crowded_books(edit rng), crowded_histories(edit rng))
  (patron, needs) = (some_patron(books, edit rng), some_needs(books, edit rng))
  hand_picked = books.filter(_ => rng.below(2) == 0)
  line = Line { front: hand_picked.map(book => book.id) }
  findings = search(Library { books, histories: Histories(histories) }, patron, needs, line)
  for it in shelve(findings) {
    on_card = verdict_on(it.book, findings, hand_picked: hand_picked)
    expect it.standing == standing_of(on_card, needs.has_copy_here(it.book))
  }
}
