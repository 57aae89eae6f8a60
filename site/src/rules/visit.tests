import ./fixtures { novel }

test "the three slots become her favorites and the book that she gave up on" {
  var visit = Visit()
  visit.name(:dropped, novel(3))
  visit.name(:second, novel(2))
  expect visit.first_empty_slot() == :first
  visit.name(:first, novel(1))
  expect visit.patron() == Patron { loved: [novel(1), novel(2)], gave_up: novel(3) }
  expect visit.first_empty_slot() is none

  visit.vacate(:first)
  expect visit.patron() == Patron { loved: [novel(2)], gave_up: novel(3), declined: [novel(1)] }
  visit.erase(novel(1), :set_aside)
  visit.vacate(:dropped)
  expect visit.patron() == Patron { loved: [novel(2)], also_gave_up: [novel(3)] }
}

test "a book can't be both loved and given up on" {
  var visit = Visit()
  visit.name(:first, novel(1))
  visit.name(:dropped, novel(1))
  expect visit.patron() == Patron { gave_up: novel(1) }
}

test "the latest remark on a book replaces the one before, and can be taken back" {
  var visit = Visit()
  visit.note(novel(1), :passed)
  visit.note(novel(2), :passed)
  visit.note(novel(1), :has_read)
  visit.note(novel(1), :has_read)
  expect visit.patron() == Patron { also_read: [novel(1)], declined: [novel(2)] }

  visit.name(:dropped, novel(1))
  visit.erase(novel(2), :passed)
  expect visit.patron() == Patron { gave_up: novel(1) }
}

test "a third favorite moves the first to the books that she has read" {
  var visit = Visit()
  for id in [1, 2, 3] { visit.love(novel(id)) }
  expect visit.patron().loved == [novel(2), novel(3)]
  expect visit.patron().also_read == [novel(1)]
  visit.love(novel(2))
  expect visit.patron().loved == [novel(2), novel(3)]
}

type SmallId = Int where 1 <= it <= 5

type Step =
  | name(Slot, SmallId)
  | love(SmallId)
  | vacate(Slot)
  | note(SmallId, Remark)
  | erase(SmallId, Remark)

test "a book stays named, in just one way, until it's taken back" (steps: List<Step>) {
  var visit = Visit(), mentioned = Set<Int>()
  for step in steps {
    match step {
      :name(slot, id) => visit.name(slot, novel(id))
      :love(id) => visit.love(novel(id))
      :note(id, remark) => visit.note(novel(id), remark)
      :vacate(slot) => visit.vacate(slot)
      :erase(id, remark) => {
        if visit.books_with(remark).has(novel(id)) { _ = mentioned.swap_remove(id) }
        visit.erase(novel(id), remark)
      }
    }

    if step is :name(_, id) | :love(id) | :note(id, _) { _ = mentioned.add(id) }

    patron = visit.patron()
    var books = patron.loved + patron.also_read + patron.also_gave_up + patron.declined
    if patron.gave_up is some(book) { books.push(book) }
    expect books.map(book => book.id).sorted() == mentioned.keys().sorted()
  }
}
