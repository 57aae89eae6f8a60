import ./fixtures { borrowing, in_series, novel }

const books = [
  novel(1), novel(2), novel(3), novel(4), novel(5), novel(6),
  in_series(11, "Saga", 1), in_series(12, "Saga", 2), in_series(13, "Saga", 3),
]

// A thousand more people borrowed none of these books, which keeps the predictions low.
fn library_with(groups: List<(Int, List<BookId>)>) -> Library {
  Library { books, histories: borrowing(groups + [(1000, [99])]) }
}

fn ids(leads: [Lead]) -> List<BookId> { leads.map(lead => lead.book.id) }

test "a small devoted following beats a bestseller that more of her favorite's readers took" {
  histories = borrowing([(12, [1, 2, 3]), (28, [1, 3]), (860, [3]), (100, [4])])
  expect ids(Library { books, histories }.leads_for(Patron { loved: [novel(1)] })) == [2]
}

test "a lead credits the favorite that points to it most strongly" {
  library = library_with([(10, [1, 3]), (40, [2, 3]), (30, [1, 4])])
  leads = library.leads_for(Patron { loved: [novel(1), novel(2)] })
  expect leads.map(lead => (lead.book.id, lead.reason.named.id)) == [(3, 2), (4, 1)]
}

test "two favorites that agree outrank one that's a little stronger" {
  library = library_with([(20, [1, 3]), (20, [2, 3]), (25, [1, 4])])
  expect ids(library.leads_for(Patron { loved: [novel(1), novel(2)] })) == [3, 4]
  expect ids(library.leads_for(Patron { loved: [novel(1)] })) == [4, 3]
}

test "the book that she gave up on pushes its companions down, and casts doubt on its closest" {
  library = library_with([(40, [1, 2]), (12, [6, 2]), (30, [1, 3]), (12, [1, 4]), (40, [6, 4])])
  expect ids(library.leads_for(Patron { loved: [novel(1)] })) == [2, 3, 4]

  leads = library.leads_for(Patron { loved: [novel(1)], gave_up: novel(6) })
  expect leads.map(lead => (lead.book.id, lead.is_doubtful)) == [(3, false), (2, false), (4, true)]
}

test "a connection to the third volume leads to the first that she hasn't read" {
  library = library_with([(20, [1, 13])])
  leads = library.leads_for(Patron { loved: [novel(1)] })
  expect leads.map(lead => (lead.book.id, lead.reason.via.id)) == [(11, 13)]
  expect ids(library.leads_for(Patron { loved: [novel(1)], also_read: [books[6]] })) == [12]
}

test "a volume's own connection is the one that's cited, if it has one" {
  leads = library_with([(12, [1, 11]), (40, [1, 13])]).leads_for(Patron { loved: [novel(1)] })
  expect leads.map(lead => (lead.book.id, lead.reason.via.id)) == [(11, 11)]
}

test "thin connections aren't pooled, across volumes or across favorites" {
  library = library_with([(9, [1, 11]), (9, [1, 12]), (9, [1, 13]), (9, [1, 3]), (9, [2, 3])])
  expect library.leads_for(Patron { loved: [novel(1), novel(2)] }) == []
}

test "a thin connection has no effect at all, for a book or against it" {
  patron = Patron { loved: [novel(1), novel(2)], gave_up: novel(6) }
  (named, people) = (each(2, 6), each(1, 9))

  // Every book has as many borrowers in both libraries, and only the thin pairing differs.
  paired = library_with([(20, [1, 5]), (people, [named, 5]), (people, [])])
  apart = library_with([(20, [1, 5]), (people, [named]), (people, [5])])
  expect ids(paired.leads_for(patron)) == [5]
  expect paired.leads_for(patron) == apart.leads_for(patron)
}

test "with no favorite there are no leads" {
  expect library_with([(20, [1, 2])]).leads_for(Patron { gave_up: novel(1) }) == []
}

test "the evidence on a book has a row for each other book that she named" {
  library = library_with([(20, [1, 13]), (9, [2, 11]), (15, [6, 11])])
  patron = Patron { loved: [novel(1), novel(2)], gave_up: novel(6) }
  rows = library.evidence_on(books[6], patron)
  expect rows.map(row => (row.named.id, row.is_loved, row.link?.via.id))
    == [(1, true, some(13)), (2, true, none), (6, false, some(11))]
  expect library.evidence_on(novel(1), patron).map(row => row.named.id) == [2, 6]
}

test "a tie goes to the book that she gave up on, but a near miss doesn't" {
  patron = Patron { loved: [novel(1)], gave_up: novel(6) }
  groups: List<(Int, List<BookId>)> = [
    (40, [1, 2]),
    (40, [6, 2]),
    (5000, [1]),
    (5000, [6]),
    (40_000, []),
  ]
  expect library_with(groups).leads_for(patron).map(lead => lead.is_doubtful) == [true]

  // One more borrower makes its tie the weaker, by too little to change its rounded strength.
  library = library_with(groups + [(1, [6])])
  rows = library.evidence_on(novel(2), patron).filter_map(row => row.link)
  expect strength(rows[0].connection) == strength(rows[1].connection)
  expect library.leads_for(patron).map(lead => lead.is_doubtful) == [false]
}

test "the book that she gave up on rules out only its own read-alikes" {
  // Of 10,000 people, the favorite shares 10 where 6.6 are predicted. The other book shares 480
  // where 330 are, which is the firmer connection, but under 1.5 times.
  library =
    library_with([(10, [1, 2]), (90, [1]), (480, [6, 2]), (4520, [6]), (170, [2]), (3730, [])])
  leads = library.leads_for(Patron { loved: [novel(1)], gave_up: novel(6) })
  expect leads.map(lead => (lead.book.id, lead.is_doubtful)) == [(2, false)]
}
