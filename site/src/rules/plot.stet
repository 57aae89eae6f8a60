// Lays out the chart of one favorite's connections. Both scales are logarithmic, so what popularity
// predicts is a straight line, and equal lifts are equally far above it.
import ./affinity { beats_popularity, expected }
import ./book { Book }
import ./histories { Connection, connections_hide_thin_ones }
import ./leads { Lead, Library }
import ./slip { Slip }

pub data Scale { low: F64, high: F64, start: F64, end: F64 }

pub fn Scale.at(self, count: F64) -> F64 {
  @start + (@end - @start) * (count / @low).ln() / (@high / @low).ln()
}

// A book's borrowers in all, and those that it shares with the favorite.
pub const across = Scale { low: 20.0, high: 4000.0, start: 44.0, end: 452.0 }
pub const up = Scale { low: 6.0, high: 800.0, start: 252.0, end: 0.0 }

pub data Point { x: F64, y: F64 }

pub data Dot {
  book: Book,
  connection: Connection,
  at: Point,
  beats_popularity: Bool,
  // The number on the slip of the suggestion that this connection led to.
  number: Int?,
}

// The numbered dots come last, so that they're drawn on top.
pub fn dots_for(favorite: Book, library: Library, slip: Slip) -> List<Dot> {
  claim every dot in result {
    library.histories.are_connected(favorite.id, dot.book.id)
      and dot.connection.from == favorite.id
      and dot.connection.to == dot.book.id
      and library.histories.bear_out(dot.connection)
  }

  connections = library.histories.connections(favorite.id)
  dots = library.books.filter_map(book => dot_for(book, try connections.get(book.id), slip))
  dots.sorted_by(dot => (dot.number is not none, dot.beats_popularity))
}

// A thin connection has no effect on the chart's dots.
pub proof fn dots_hide_thin_connections(favorite: Book, one: Library, other: Library, slip: Slip) {
  require one.books == other.books, one.histories.differ_only_thinly(other.histories)
  claim if dots_for(favorite, one, slip) returns first
      and dots_for(favorite, other, slip) returns second {
    identical(first, second)
  }

  connections_hide_thin_ones(one.histories, other.histories, favorite.id)
}

fn dot_for(book: Book, connection: Connection, slip: Slip) -> Dot {
  position = slip.picks.find_where(pick => pick.lead.reason.connection == connection)
  Dot {
    book,
    connection,
    at: Point { x: across.at(F64(connection.to_borrowers)), y: up.at(F64(connection.together)) },
    beats_popularity: beats_popularity(connection),
    number: position.map(it => it + 1),
  }
}

// The ends of the line on which a book shares `lift` times the borrowers that popularity predicts.
// Any of the favorite's connections gives the same line.
pub fn line_of_lift(connection: Connection, lift: F64) -> (Point, Point) {
  share = lift * expected(connection) / F64(connection.to_borrowers)
  (
    Point { x: across.start, y: up.at(across.low * share) },
    Point { x: across.end, y: up.at(across.high * share) },
  )
}

// The book that a plain count of shared borrowers would most wrongly recommend. `leads` are
// all the read-alikes, including those by way of another volume or the other favorite.
pub fn decoy(dots: [Dot], leads: [Lead]) -> Dot? {
  claim if result is some(named) {
    is_only_popular(named, leads) and any dot in dots { identical(dot, named) }
  }

  claim every dot in dots {
    if is_only_popular(dot, leads) {
      result is some(named) and named.connection.together >= dot.connection.together
    }
  }

  popular = dots.filter(dot => {
    not dot.beats_popularity and not leads.any(lead => lead.book.id == dot.book.id)
  })

  popular.max_by(dot => dot.connection.together)
}

spec fn is_only_popular(dot: Dot, leads: [Lead]) -> Bool {
  not dot.beats_popularity and every lead in leads { lead.book.id != dot.book.id }
}
