import ./finder { search }
import ./fixtures { borrowing, novel }
import ./leads { Library }
import ./needs { Needs }
import ./patron { Patron }

test "a full shelf drops the weakest leads, but never one that's on the slip" {
  // Books 10 to 49 all lead from book 0, and the higher the number, the stronger the lead.
  ids = List.filled_by(40, i => 10 + i)
  var groups: List<(Int, List<Int>)> = [(20_000, [])]
  for id in ids { groups.push((2 * id, [0, id])) }
  library = Library { books: ids.map(id => novel(id)), histories: borrowing(groups) }

  shelf = shelve(search(library, Patron { loved: [novel(0)] }, Needs {}, [10]))
  expect shelf.map(it => it.book.id) == [10] + ids[11..]
  expect shelf.filter_map(it => it.number) == [1, 2, 3, 4, 5]
  expect shelf.filter(it => it.standing == :chosen).map(it => it.book.id) == [10, 46, 47, 48, 49]
}
