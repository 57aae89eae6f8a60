// What a patron has told the librarian, and which books that leaves open to her.
import ./book { Book }

pub data Patron {
  loved: List<Book> = [],
  gave_up: Book? = none,
  also_read: List<Book> = [],
  // Books that she gave up on before she named `gave_up`. They only close their own series.
  also_gave_up: List<Book> = [],
  // Books that only have to stay off the slip, such as suggestions that she didn't fancy.
  declined: List<Book> = [],
}

// Why a book mustn't be offered to her.
pub type Bar = named | abandoned_series | later_volume

pub fn Patron.has_read(self, book: Book) -> Bool {
  @loved.any(other => other.id == book.id) or @also_read.any(other => other.id == book.id)
}

pub fn Patron.has_named(self, book: Book) -> Bool {
  @has_read(book)
    or @gave_up?.id == book.id
    or @also_gave_up.any(other => other.id == book.id)
    or @declined.any(other => other.id == book.id)
}

// Only what she has said counts. Loving the third volume doesn't mean that she has read the first,
// since people do start in the middle.
fn Patron.has_read_volume(self, series: Str, number: Int) -> Bool {
  (@loved + @also_read).any(book => is_volume(book, series, number))
}

fn is_volume(book: Book, series: Str, number: Int) -> Bool {
  book.volume is some(volume) and volume.series == series and volume.number == number
}

// A book that's open to her is then that series' next volume.
pub fn Patron.loves_series_of(self, book: Book) -> Bool {
  @loved.any(favorite => favorite.shares_series(book))
}

pub fn Patron.bar_to(self, book: Book) -> Bar? {
  claim (result is none) == is_open_to(self, book)

  if @has_named(book) { return :named }
  volume = book.volume else return none
  if @gave_up is some(dropped) and dropped.shares_series(book) { return :abandoned_series }
  if @also_gave_up.any(dropped => dropped.shares_series(book)) { return :abandoned_series }
  if @has_read_volume(volume.series, volume.number) { return :named }
  for earlier in 1..volume.number {
    if not @has_read_volume(volume.series, earlier) { return :later_volume }
  }

  none
}

// The rest of this file words the brief's rules for the claims, apart from the code above.

pub spec fn is_open_to(patron: Patron, book: Book) -> Bool {
  is_new_to(patron, book) and is_right_volume_for(patron, book) and not was_abandoned(patron, book)
}

// She hasn't mentioned it, in any way.
pub spec fn is_new_to(patron: Patron, book: Book) -> Bool {
  mentioned = patron.loved + patron.also_read + patron.also_gave_up + patron.declined
  patron.gave_up?.id != book.id and every other in mentioned { other.id != book.id }
}

// It stands alone, or it's the first volume of its series that she hasn't read.
pub spec fn is_right_volume_for(patron: Patron, book: Book) -> Bool {
  volume = book.volume else return true
  not is_finished(patron, volume.series, volume.number)
    and every earlier in 1..volume.number { is_finished(patron, volume.series, earlier) }
}

pub spec fn is_finished(patron: Patron, series: Str, number: Int) -> Bool {
  any book in patron.loved + patron.also_read {
    book.volume?.series == series and book.volume?.number == number
  }
}

spec fn was_abandoned(patron: Patron, book: Book) -> Bool {
  volume = book.volume else return false
  patron.gave_up?.volume?.series == volume.series
    or any other in patron.also_gave_up { other.volume?.series == volume.series }
}
