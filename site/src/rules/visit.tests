import ./fixtures { novel }

test "the three slots become her favorites and the book that she gave up on" {
  var visit = Visit()
  visit.name(:dropped, novel(3))
  visit.name(:second, novel(2))
  expect visit.first_empty_slot() == :first
  visit.name(:first, novel(1))
  expect visit.patron() == Patron { loved: [novel(1), novel(2)], gave_up: novel(3) }
  expect visit.first_empty_slot() is none

  visit.clear(:first)
  expect visit.patron() == Patron { loved: [novel(2)], gave_up: novel(3) }
}

test "a book can't be both loved and given up on" {
  var visit = Visit()
  visit.name(:first, novel(1))
  visit.name(:dropped, novel(1))
  expect visit.patron() == Patron { gave_up: novel(1) }
}
