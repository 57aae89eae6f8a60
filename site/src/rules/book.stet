// What the catalog knows about a book and its copies.
import ./genre { Genre }

pub type BookId = Int

pub table Branch | label: Str {
  central        | "Central"
  harbor         | "Harbor Street"
  orchard        | "Orchard Hill"
}

// One physical copy of a book.
pub data Holding { branch: Branch, is_large_print: Bool, is_on_shelf: Bool }

// A book's place in a series, counting from 1.
pub data Volume { series: Text, number: Int }

pub data Book {
  key id: BookId,
  title: Text,
  // What the cover says, which may be a pen name or several names.
  byline: Text,
  // Those of the byline, whose words alone don't say where a surname starts.
  surnames: List<Text>,
  // The people behind the byline, each under one name throughout the catalog.
  authors: List<Text>,
  genre: Genre,
  pages: Int,
  volume: Volume?,
  call_number: Text,
  pitch: Text,
  holdings: List<Holding>,
}

pub fn Book.shares_author(self, other: Book) -> Bool {
  claim result == any author in @authors { other.authors.has(author) }

  @authors.any(author => other.authors.has(author))
}

pub fn Book.shares_series(self, other: Book) -> Bool {
  claim result == (@volume is not none and @volume?.series == other.volume?.series)

  own = @volume else return false
  theirs = other.volume else return false
  own.series == theirs.series
}

// A book that stands alone counts as the first of one.
pub fn Book.place_in_series(self) -> Int { @volume?.number else 1 }

// Large print has shelves of its own, so the mark depends on which copy is meant.
pub fn Book.shelf_mark(self, holding: Holding) -> Text {
  if holding.is_large_print { "LP {@call_number}" } else { @call_number }
}
