import ./book { Holding }
import ./finder { search }
import ./fixtures { borrowing, novel, on_central_shelf }
import ./leads { Library }
import ./needs { Needs }
import ./patron { Patron }

const ids: List<Int> = List.filled_by(40, i => 10 + i)

// The books all lead from book 0, and the higher the number, the stronger the lead.
fn library_of(books: List<Book>) -> Library {
  var groups: List<(Int, List<Int>)> = [(20_000, [])]
  for book in books { groups.push((2 * book.id, [0, book.id])) }
  Library { books, histories: borrowing(groups) }
}

test "a full shelf drops the weakest leads, but never one that's on the slip" {
  library = library_of(ids.map(id => novel(id)))
  shelf = shelve(search(library, Patron { loved: [novel(0)] }, Needs {}, [10]))
  expect shelf.map(it => it.book.id) == [10] + ids[11..]
  expect shelf.filter_map(it => it.number) == [1, 2, 3, 4, 5]
  expect shelf.filter(it => it.standing == :chosen).map(it => it.book.id) == [10, 46, 47, 48, 49]
}

test "nor does it drop a spare, however many stronger leads are out" {
  on_loan = Holding { ..on_central_shelf, is_on_shelf: false }
  books = ids.map(id => if id < 18 { novel(id) } else { Book { ..novel(id), holdings: [on_loan] } })
  shelf = shelve(search(library_of(books), Patron { loved: [novel(0)] }, Needs {}, []))
  expect shelf.map(it => it.book.id) == ids[1..8].list() + ids[17..]
  expect shelf.filter(it => it.standing == :ready).map(it => it.book.id) == [11, 12]
}
