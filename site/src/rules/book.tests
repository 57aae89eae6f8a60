import ./fixtures { in_series, large_here, novel, on_central_shelf, written_by }

test "a joint book shares an author with each of its writers' own" {
  joint = written_by(1, ["Pratchett", "Gaiman"])
  expect joint.shares_author(written_by(2, ["Gaiman"]))
  expect written_by(3, ["Pratchett"]).shares_author(joint)
  expect not joint.shares_author(novel(4))
}

test "two books that stand alone aren't a series" {
  expect in_series(1, "Saga", 1).shares_series(in_series(2, "Saga", 2))
  expect not in_series(1, "Saga", 1).shares_series(in_series(2, "Cycle", 1))
  expect not novel(1).shares_series(novel(2))
}

test "a large print copy has its own shelf mark" {
  expect novel(7).shelf_mark(on_central_shelf) == "FIC 7"
  expect novel(7).shelf_mark(large_here) == "LP FIC 7"
}
