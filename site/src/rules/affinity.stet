// The correction for bestsellers. A book that everyone borrows turns up beside every other book, so
// what counts is how far a connection exceeds what the two books' popularity would predict.
import ./histories { Connection }

// A connection has to reach this share of the prediction, since smaller excesses are mostly luck.
pub const least_lift_percent = 150

// Imaginary borrowers who are added to both sides when connections are ranked, so that a large
// ratio between two small numbers doesn't outrank a solid one.
const caution = 6

// How many people would have borrowed both books if neither had anything to do with the other.
pub fn expected(connection: Connection) -> F64 {
  F64(connection.from_borrowers) * F64(connection.to_borrowers) / F64(connection.all_borrowers)
}

// This compares whole numbers, so that rounding can't decide a close case.
pub fn beats_popularity(connection: Connection) -> Bool {
  claim result == counts_of(connection).is_half_again()

  100 * connection.together * connection.all_borrowers
    >= least_lift_percent * connection.from_borrowers * connection.to_borrowers
}

// Points for ranking. They're 0 for what popularity predicts, and 1,000 more for each doubling.
pub fn strength(connection: Connection) -> Int {
  ratio = F64(connection.together + caution) / (expected(connection) + F64(caution))
  (1000.0 * ratio.log2()).round().to_int() else panic("both sides of the ratio are positive")
}

// Compares the ratios that `strength` rounds, for two connections from the same histories.
pub fn is_as_firm(connection: Connection, other: Connection) -> Bool {
  claim result == counts_of(connection).is_as_firm_as(counts_of(other))

  padding = caution * connection.all_borrowers
  (connection.together + caution) * (other.from_borrowers * other.to_borrowers + padding)
    >= (other.together + caution) * (connection.from_borrowers * connection.to_borrowers + padding)
}

// The rest of this file words those two tests for the claims.

// Popularity predicts that `first * second / everyone` people borrowed both books.
pub spec data Counts { both: Int, first: Int, second: Int, everyone: Int }

pub spec fn counts_of(connection: Connection) -> Counts {
  Counts {
    both: connection.together,
    first: connection.from_borrowers,
    second: connection.to_borrowers,
    everyone: connection.all_borrowers,
  }
}

pub spec fn Counts.is_half_again(self) -> Bool {
  opaque
  2 * @both * @everyone >= 3 * @first * @second
}

// (both + 6) / (predicted + 6) is at least as high for these counts as for the others.
pub spec fn Counts.is_as_firm_as(self, other: Counts) -> Bool {
  opaque
  (@both + 6) * (other.first * other.second + 6 * @everyone)
    >= (other.both + 6) * (@first * @second + 6 * @everyone)
}
