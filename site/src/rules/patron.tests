import ./fixtures { in_series, novel }

const saga = [
  in_series(1, "Saga", 1), in_series(2, "Saga", 2), in_series(3, "Saga", 3),
  in_series(4, "Saga", 4),
]

fn open_volumes(patron: Patron) -> List<Int> {
  saga.filter(book => patron.bar_to(book) is none).map(book => book.id)
}

test "a book that she named in any way is barred" {
  patron = Patron {
    loved: [novel(1)],
    gave_up: novel(2),
    also_read: [novel(3)],
    declined: [novel(4)],
  }

  for id in 1..=4 { expect patron.bar_to(novel(id)) == :named }
  expect patron.bar_to(novel(5)) is none
}

test "a series that's new to her opens at its first volume" {
  expect open_volumes(Patron {}) == [1]
  expect Patron {}.bar_to(saga[2]) == :later_volume
}

test "a series goes on from the first gap in what she has read" {
  expect open_volumes(Patron { loved: [saga[0]] }) == [2]
  expect open_volumes(Patron { loved: [saga[1]], also_read: [saga[0]] }) == [3]
  expect open_volumes(Patron { loved: [saga[0]], also_read: [saga[2]] }) == [2]
  expect open_volumes(Patron { also_read: saga }) == []
}

test "loving the third volume doesn't skip the first" {
  expect open_volumes(Patron { loved: [saga[2]] }) == [1]
}

test "a volume of another series doesn't count" {
  expect open_volumes(Patron { loved: [in_series(9, "Cycle", 1)] }) == [1]
}

test "turning a volume down doesn't open the next" {
  expect open_volumes(Patron { declined: [saga[0]] }) == []
}

test "giving up on any volume closes the series" {
  expect open_volumes(Patron { gave_up: saga[each(0..4)] }) == []
  expect open_volumes(Patron { gave_up: novel(9), also_gave_up: [saga[each(0..4)]] }) == []
}
