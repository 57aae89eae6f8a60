import ./fixtures { novel }

test "the three slots become her favorites and the book that she gave up on" {
  var visit = Visit()
  visit.name(:dropped, novel(3))
  visit.name(:second, novel(2))
  expect visit.first_empty_slot() == :first
  visit.name(:first, novel(1))
  expect visit.patron() == Patron { loved: [novel(1), novel(2)], gave_up: novel(3) }
  expect visit.first_empty_slot() is none

  visit.forget(novel(1))
  expect visit.patron() == Patron { loved: [novel(2)], gave_up: novel(3) }
}

test "a book can't be both loved and given up on" {
  var visit = Visit()
  visit.name(:first, novel(1))
  visit.name(:dropped, novel(1))
  expect visit.patron() == Patron { gave_up: novel(1) }
}

test "the latest remark on a book replaces the one before, and can be taken back" {
  var visit = Visit()
  visit.note(novel(1), :passed)
  visit.note(novel(2), :passed)
  visit.note(novel(1), :has_read)
  visit.note(novel(1), :has_read)
  expect visit.patron() == Patron { also_read: [novel(1)], declined: [novel(2)] }

  visit.name(:dropped, novel(1))
  visit.forget(novel(2))
  expect visit.patron() == Patron { gave_up: novel(1) }
}

test "a third favorite pushes out the first" {
  var visit = Visit()
  for id in [1, 2, 3] { visit.love(novel(id)) }
  expect visit.patron().loved == [novel(2), novel(3)]
  visit.love(novel(2))
  expect visit.patron().loved == [novel(2), novel(3)]
}
