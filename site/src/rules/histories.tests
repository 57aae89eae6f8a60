import ./fixtures { borrowing }

test "ten borrowers make a connection, and nine don't" {
  histories = borrowing([(10, [1, 2]), (9, [1, 3]), (500, [3])])
  expect histories.connections(1).keys() == [2]
  expect histories.connections(3).is_empty()
}

test "one person who borrows a pair again and again is still one person" {
  expect borrowing([(9, [1, 2, 1, 2, 1, 2])]).connections(1).is_empty()
}

test "a connection has the counts that it was made from" {
  histories = borrowing([(12, [1, 2]), (8, [1]), (18, [2, 3]), (62, [4])])
  expect histories.connections(1).get(2) == Connection {
    from: 1,
    to: 2,
    together: 12,
    from_borrowers: 20,
    to_borrowers: 30,
    all_borrowers: 100,
  }

  expect histories.borrower_count() == 100 and histories.loan_count() == 130
}

test "a book that nobody borrowed has no connections" {
  expect borrowing([(50, [1, 2])]).connections(7).is_empty()
  expect borrowing([]).connections(1).is_empty()
}

test "the order of the connections says nothing about who borrowed what" {
  histories = borrowing([(1, [1, 9, 4]), (10, [1, 2, 4, 7, 9])])
  expect histories.connections(1).keys() == [2, 4, 7, 9]
}
