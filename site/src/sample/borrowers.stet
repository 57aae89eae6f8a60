// Makes up the anonymous borrowing histories, the same way every time. Each borrower has a taste or
// two, and also takes some of whatever everyone else is reading. That's what gives the search both
// real affinities to find and bestsellers to see past.
import random { Rng }
import ../rules/book { BookId }
import ../rules/histories { Histories }
import ../rules/leads { Library }
import ./catalog { books, entries, has_luck }

const borrower_count = 12_000

// The share of loans that follow the crowd and not the borrower's own taste.
const crowd_percent = 27

// The share of the time that someone checks where a series starts before borrowing from it.
const in_order_percent = 85

// How likely each level of demand is to be someone's taste, and to be picked up with the crowd.
const taste_weights = [1, 10, 14, 19, 28, 60]
const crowd_weights = [0, 0, 1, 4, 22, 100]

pub fn sample_library() -> Library { Library { books, histories: Histories(made_up_histories()) } }

pub fn made_up_histories() -> List<Set<BookId>> {
  var rng = random.new(1876)
  tastes = Lottery(entries.map(entry => taste_weights[entry.demand]))
  crowd = Lottery(entries.map(entry => crowd_weights[entry.demand]))
  themes = entries.map(entry => entry.themes.words().list())
  kindred = books.map(book => kindred_lottery(book.id, themes))

  List.filled_by(borrower_count, _ => {
    touchstones = List.filled_by(rng.between(1, 2), _ => tastes.draw(edit rng))
    var history = Set<BookId>()
    for loan in 0..rng.between(8, 18) {
      taste = kindred[touchstones[loan % touchstones.size]]
      wanted = if has_luck(edit rng, crowd_percent) {
        crowd.draw(edit rng)
      } else {
        taste.draw(edit rng)
      }

      history.add(
        if has_luck(edit rng, in_order_percent) { next_in_series(wanted, history) } else { wanted }
      )
    }

    history
  })
}

// What someone who's fond of the touchstone is likely to borrow. A book's first theme is its main
// one.
fn kindred_lottery(touchstone: BookId, themes: [List<Str>]) -> Lottery {
  Lottery(books.map(book => {
    var likeness = 2 * themes[book.id].count(theme => themes[touchstone].has(theme))
    if themes[book.id][0] == themes[touchstone][0] { likeness += 2 }
    if book.genre == books[touchstone].genre { likeness += 2 }
    if book.shares_author(books[touchstone]) { likeness += 2 }
    if book.id == touchstone or book.shares_series(books[touchstone]) { likeness = 8 }
    likeness.pow(4) * taste_weights[entries[book.id].demand]
  }))
}

// For each book, the earlier volumes of its series in order.
const earlier_volumes: List<List<BookId>> = books.map(book => {
  series = books.filter(other => other.shares_series(book)).sorted_by(it => it.place_in_series())
  series.first_items(book.place_in_series() - 1).map(other => other.id)
})

fn next_in_series(wanted: BookId, history: Set<BookId>) -> BookId {
  earlier_volumes[wanted].first_where(id => not history.has(id)) else wanted
}

// Draws a position at random, in proportion to its weight.
type Lottery { running_totals: List<Int> }

fn Lottery.new(weights: [Int]) -> Lottery {
  var total = 0
  Lottery {
    running_totals: weights.map(weight => {
      total += weight
      total
    }),
  }
}

fn Lottery.draw(self, edit rng: Rng) -> Int {
  ticket = rng.below(@running_totals.last() else panic("the catalog isn't empty"))
  @running_totals.partition_point(total => total <= ticket)
}
