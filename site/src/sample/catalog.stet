// The sample catalog. Its books are real, with approximate page counts, and their copies are made
// up.
import csv
import random { Rng }
import text_search
import ../rules/book { Book, Branch, Holding, Volume }
import ../rules/genre { Genre }

// A row of catalog.csv. Only the making up of copies and histories looks at `demand`, which runs
// from 0 for a forgotten book to 5 for a bestseller, and at `themes`. The search sees neither.
pub data Entry {
  title: Text,
  authors: Text,
  genre: Genre,
  dewey: Text?,
  pages: Int,
  demand: Int,
  series: Text?,
  volume: Int?,
  themes: Text,
  pitch: Text,
}

Entry is csv.Csv

const source: Str = embed "catalog.csv"

pub const entries: List<Entry> = read_entries()

// A book's id is its position, both here and in `entries`.
pub const books: List<Book> = List.filled_by(entries.size, id => book_from(id, entries[id]))

pub fn titled(title: Str) -> Book {
  books.first_where(book => book.title == title) else panic("the catalog has no such title")
}

fn read_entries() -> List<Entry> {
  csv.decode<Entry>(source, '|') catch _ { panic("catalog.csv has a bad row") }
}

fn book_from(id: Int, entry: Entry) -> Book {
  listed = entry.authors.split_text(" & ").list()
  names = listed.map(name => in_reading_order(name))
  Book {
    id,
    title: entry.title,
    byline: names.join(" and "),
    surnames: listed.map(name => "{name.cut(',').0}"),
    authors: names.map(name => person_behind(name)),
    genre: entry.genre,
    pages: entry.pages,
    volume: volume_of(entry),
    call_number: "{class_mark(entry)} {author_mark(entry.authors)}",
    pitch: entry.pitch,
    holdings: made_up_holdings(id, entry.demand),
  }
}

fn volume_of(entry: Entry) -> Volume? {
  Volume { series: try entry.series, number: try entry.volume }
}

// Turns "Austen, Jane" into "Jane Austen".
fn in_reading_order(name: Str) -> Text {
  (surname, some(given)) = name.cut_text(", ") else return name
  "{given} {surname}"
}

// A pen name is the same author, as far as the slip is concerned.
fn person_behind(name: Str) -> Text {
  match name {
    "Robert Galbraith" => "J. K. Rowling"
    "Richard Bachman" => "Stephen King"
    else => name
  }
}

fn class_mark(entry: Entry) -> Text {
  if entry.genre.prefix is some(prefix) { return prefix }
  entry.dewey else panic("nonfiction needs a Dewey number")
}

// The first three letters of the surname, as in OBR for O'Brian.
fn author_mark(authors: Str) -> Text {
  surname = text_search.fold(authors.cut(',').0)
  surname.replace(" ", "").replace("'", "").upper_ascii().first_bytes(3)
}

// A popular book is held at more branches and more often in large print, but it's more often out.
fn made_up_holdings(id: Int, demand: Int) -> List<Holding> {
  var rng = random.new(id)
  var holdings = List<Holding>()
  has_large_print = has_luck(edit rng, 35 + 13 * demand)
  for branch in Branch.all {
    if branch == :central or has_luck(edit rng, 50 + 10 * demand) {
      is_on_shelf = has_luck(edit rng, 92 - 9 * demand)
      holdings.push(Holding { branch, is_large_print: false, is_on_shelf })
    }

    if has_large_print and has_luck(edit rng, 70) {
      holdings.push(Holding { branch, is_large_print: true, is_on_shelf: has_luck(edit rng, 75) })
    }
  }

  holdings
}

pub fn has_luck(edit rng: Rng, percent: Int) -> Bool { rng.below(100) < percent }
