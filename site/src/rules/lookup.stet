// Finds a book from the part of its title, author or series that a patron remembers.
import text_search
import ./book { Book }

// Every typed word has to begin some word of the book's. Titles that start that way come first.
pub fn look_up(books: [Book], typed: Str) -> List<Book> {
  wanted = words_of(typed)
  if wanted.is_empty() { return [] }

  found = books.filter(book => {
    known = words_of("{book.title} {book.byline} {book.volume?.series else ""}")
    wanted.all(start => known.any(word => word.starts_with(start)))
  })

  found.sorted_by(book => (not starts_like(book.title, wanted), book.place_in_series()))
}

fn starts_like(title: Str, wanted: [Text]) -> Bool {
  (plain, start) = (words_of(title).join(" "), wanted.join(" "))
  ["", "the ", "a "].any(article => plain.starts_with("{article}{start}"))
}

// Case, accents and punctuation are all left out, since nobody says them aloud.
fn words_of(text: Str) -> List<Text> {
  var plain = text_search.fold(text).replace("&", " and ")
  for mark in ["'", "’"] { plain = plain.replace(mark, "") }
  for mark in [".", ",", "-", "!", "?", ":"] { plain = plain.replace(mark, " ") }
  plain.words().list().map(word => "{word}")
}
