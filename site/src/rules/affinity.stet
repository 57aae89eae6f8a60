// The correction for bestsellers. A book that everyone borrows turns up beside every other book, so
// what counts is how far a connection exceeds what the two books' popularity would predict.
import ./histories { Connection }

// A connection has to reach this share of the prediction, since smaller excesses are mostly luck.
pub const least_lift_percent = 150

// Imaginary borrowers who are added to both sides when connections are ranked, so that a large
// ratio between two small numbers doesn't outrank a solid one.
const caution = 6.0

// How many people would have borrowed both books if neither had anything to do with the other.
pub fn expected(connection: Connection) -> F64 {
  F64(connection.from_borrowers) * F64(connection.to_borrowers) / F64(connection.all_borrowers)
}

// This compares whole numbers, so that rounding can't decide a close case.
pub fn beats_popularity(connection: Connection) -> Bool {
  claim result == is_half_again(
    connection.together, connection.from_borrowers, connection.to_borrowers,
    connection.all_borrowers,
  )

  100 * connection.together * connection.all_borrowers
    >= least_lift_percent * connection.from_borrowers * connection.to_borrowers
}

// Points for ranking. They're 0 for what popularity predicts, and 1,000 more for each doubling.
pub fn strength(connection: Connection) -> Int {
  ratio = (F64(connection.together) + caution) / (expected(connection) + caution)
  (1000.0 * ratio.log2()).round().to_int() else panic("both sides of the ratio are positive")
}

// Popularity predicts that `first * second / everyone` people borrowed both books.
pub spec fn is_half_again(both: Int, first: Int, second: Int, everyone: Int) -> Bool {
  opaque
  2 * both * everyone >= 3 * first * second
}
