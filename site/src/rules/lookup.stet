// Finds a book from the part of its title, author or series that a patron remembers.
import text_search
import unicode
import ./book { Book }

// Every typed word but "by" has to begin some word of the book's. Titles that start that way come
// first.
pub fn look_up(books: [Book], typed: Str) -> List<Book> {
  wanted = words_of(typed).filter(word => word != "by")
  if wanted.is_empty() { return [] }

  found = books.filter(book => {
    // This is so that JK finds J. K. Rowling.
    unspaced = book.byline.replace(". ", "")
    known = words_of("{book.title} {book.byline} {unspaced} {book.volume?.series else ""}")
    wanted.all(start => known.any(word => word.starts_with(start)))
  })

  found.sorted_by(book => (not starts_like(book.title, wanted), book.place_in_series()))
}

fn starts_like(title: Str, wanted: [Text]) -> Bool {
  (plain, start) = (words_of(title).join(" "), wanted.join(" "))
  ["", "the ", "a "].any(article => plain.starts_with("{article}{start}"))
}

// Case, accents and punctuation are all left out, since nobody says them aloud.
fn words_of(text: Str) -> List<Text> {
  var plain = ""
  for letter in text_search.fold(text).replace("&", " and ").chars {
    if letter is '\'' | '’' { continue }
    plain.push_char(if unicode.is_punctuation_or_symbol(letter) { ' ' } else { letter })
  }

  plain.words().list().map(word => "{word}")
}
