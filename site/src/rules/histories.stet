// The anonymous borrowing histories. They're private to this file, and all that ever leaves it is
// two totals and the connections that enough borrowers support.
import ./book { BookId }

// The fewest different borrowers that a connection may rest on.
pub const privacy_threshold = 10

// That `together` people borrowed both of two books. Only this file can make one.
pub type Connection {
  pub readonly from: BookId,
  pub readonly to: BookId,
  pub readonly together: Int,
  pub readonly from_borrowers: Int,
  pub readonly to_borrowers: Int,
  pub readonly all_borrowers: Int,
}
  claim @together >= privacy_threshold

// A history is the set of books that one person borrowed, so borrowing a book twice counts once.
pub type Histories { borrowers: List<Set<BookId>>, popularity: Map<BookId, Int> }
  claim every book: BookId {
    (@popularity.get(book) else 0) == @borrowers.count(it => it.has(book))
  }

pub fn Histories.new(take borrowers: List<Set<BookId>>) -> Histories {
  // Every other claim counts these, so nobody may be left out or put in twice.
  claim identical(result.borrowers, old borrowers)

  Histories { popularity: tally(borrowers), borrowers }
}

pub fn Histories.borrower_count(self) -> Int { @borrowers.size }

pub fn Histories.loan_count(self) -> Int { @borrowers.sum(history => history.size) }

// The book's connections, by the book that each leads to. A pair with too few borrowers is absent,
// just as if nobody had borrowed both.
pub fn Histories.connections(self, from: BookId) -> Map<BookId, Connection> {
  claim every to: BookId { result.has(to) == @are_connected(from, to) }

  claim every to, connection in result {
    connection.from == from and connection.to == to and @bear_out(connection)
  }

  // They're in order of id. In the order that they were met, they'd spell out one reader's history.
  claim result.keys().strictly_sorted((a, b) => a < b)

  readers = @borrowers.filter(history => history.has(from))
  var found = Map<BookId, Connection>()
  shared = tally(readers)
  others = shared.keys().sorted()
  for at, to in others {
    invariant every other: BookId {
      found.has(other) == (others[..at].has(other) and @are_connected(from, other))
    }

    invariant every other, connection in found {
      connection.from == from and connection.to == other and @bear_out(connection)
    }

    invariant found.keys().strictly_sorted((a, b) => a < b)

    together = shared[to]
    if to == from or together < privacy_threshold { continue }
    connection = Connection {
      from,
      to,
      together,
      from_borrowers: readers.size,
      to_borrowers: @popularity.get(to) else panic("a book that was borrowed has been counted"),
      all_borrowers: @borrowers.size,
    }

    prove together == @borrowers_of_both(from, to)
    prove @bear_out(connection)
    found[to] = connection
  }

  found
}

// How many of the histories have each book.
fn tally(histories: [Set<BookId>]) -> Map<BookId, Int> {
  claim every book: BookId {
    (result.get(book) else 0) == histories.count(it => it.has(book))
  }

  var counts = Map<BookId, Int>()
  for history in histories {
    for book in history { counts.get_or_insert(book, 0) += 1 }
  }

  counts
}

// The threshold is written out again, so that a slip in the constant can't carry the claims with
// it.
pub spec fn Histories.are_connected(self, first: BookId, second: BookId) -> Bool {
  first != second and @borrowers_of_both(first, second) >= 10
}

pub spec fn Histories.all_borrowers(self) -> Int { @borrowers.size }

pub spec fn Histories.borrowers_of(self, book: BookId) -> Int {
  @borrowers.count(history => history.has(book))
}

pub spec fn Histories.borrowers_of_both(self, first: BookId, second: BookId) -> Int {
  @borrowers.count(history => history.has(first) and history.has(second))
}

// Each of the connection's figures is what a count of the histories gives.
pub spec fn Histories.bear_out(self, connection: Connection) -> Bool {
  connection.together == @borrowers_of_both(connection.from, connection.to)
    and connection.from_borrowers == @borrowers_of(connection.from)
    and connection.to_borrowers == @borrowers_of(connection.to)
    and connection.all_borrowers == @all_borrowers()
}

// The two have as many borrowers in all, of each book, and of each pair that has ten or more in
// either. They may differ in any other way, such as in whether nine people borrowed a pair or
// nobody did.
pub spec fn Histories.differ_only_thinly(self, other: Histories) -> Bool {
  @all_borrowers() == other.all_borrowers()
    and (every book: BookId { @borrowers_of(book) == other.borrowers_of(book) })
    and every first: BookId {
      every second: BookId {
        if @are_connected(first, second) or other.are_connected(first, second) {
          @borrowers_of_both(first, second) == other.borrowers_of_both(first, second)
        }
      }
    }
}

pub proof fn connections_hide_thin_ones(one: Histories, other: Histories, from: BookId) {
  require one.differ_only_thinly(other)
  claim if one.connections(from) returns first and other.connections(from) returns second {
    identical(first, second)
  }

  maps_go_by_entries()
  if one.connections(from) returns first and other.connections(from) returns second {
    same_members_sorted(first.keys(), second.keys(), (a, b) => a < b)
  }
}
