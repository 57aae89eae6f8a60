import ./rules/book { Holding }
import ./rules/fixtures { borrowing, in_series, novel, on_central_shelf }
import ./rules/needs { MissingCopy }

test "a lift of 1.49 isn't shown as 1.5" {
  // Popularity predicts 100 of the 1,000 people.
  histories = borrowing([(149, [1, 2]), (51, [1]), (351, [2]), (449, [])])
  expect histories.connections(1).get(2).map(connection => times(connection)) == "1.4×"
}

test about {
  0.44  => "0.4"
  9.0   => "9.0"
  22.6  => "22.6"
  122.6 => "123"
}

test "a book's facts end with its place in a series" {
  expect facts(novel(1)) == "Author 1 · Literary fiction · 300 pages"
  expect facts(in_series(1, "Saga", 2)) == "Author 1 · Literary fiction · 300 pages · Saga, book 2"
}

test "each branch lists its own copies" {
  large_and_out = Holding { branch: :central, is_large_print: true, is_on_shelf: false }
  book = Book { ..novel(1), holdings: [on_central_shelf, large_and_out] }
  expect copies_at(book, :central, Needs {}) == "Regular in · Large print out"
  expect copies_at(book, :harbor, Needs {}) == "No copy"

  needs = Needs { missing: [MissingCopy { book: 1, holding: on_central_shelf }] }
  expect copies_at(book, :central, needs) == "Regular missing · Large print out"
  expect copies_at(novel(2), :central, needs) == "Regular in"
}

test "a card names the book by the same author that she can have sooner" {
  expect verdict(:too_slow(novel(1)), Needs {})
    == "A read-alike, but its author is already on the slip with Book 1. They can have that one sooner."
}
