// Finds a book from the part of its title, author or series that a patron remembers.
import text_search
import unicode
import ./book { Book }

// Every typed word but "by" has to begin some word of the book's. Its plain words are tried first,
// and then its respaced ones too. Which it needed decides its place, so that a respacing never
// changes the book that Enter takes: all the plain matches are listed before any respaced one.
pub fn look_up(books: [Book], typed: Str) -> List<Book> {
  wanted = words_of(typed).filter(word => word != "by")
  if wanted.is_empty() { return [] }

  var plain = List<Book>(), respaced = List<Book>()
  for book in books {
    known = plain_words(book)
    if begin_words(wanted, known) {
      plain.push(book)
    } else if begin_words(wanted, known + respaced_words(book)) {
      respaced.push(book)
    }
  }

  best_first(plain, wanted) + best_first(respaced, wanted)
}

// Titles that start with what was typed come first, and a series is in order.
fn best_first(found: [Book], wanted: [Text]) -> List<Book> {
  found.sorted_by(book => (not starts_like(book.title, wanted), book.place_in_series()))
}

fn begin_words(wanted: [Text], known: [Text]) -> Bool {
  wanted.all(start => known.any(word => word.starts_with(start)))
}

// The words of its title, byline and series. The byline also counts with its dots closed up, as in
// JKRowling. `respaced_words` has most of those forms too, but can't stand in for this: they'd move
// down the list, and it doesn't have StJohn for "St. John".
fn plain_words(book: Book) -> List<Text> {
  closed_up = book.byline.replace(". ", "")
  words_of("{book.title} {book.byline} {closed_up} {book.volume?.series else ""}")
}

// All the ways to run its initials together, dotted or not, and its surnames of two words.
fn respaced_words(book: Book) -> List<Text> {
  joined = book.surnames.filter(name => name.has(' ') or name.has('-'))
  (initials_in(book.title) + initials_in(book.byline) + joined).map(form => words_of(form).join(""))
}

// Each initial, run together with what follows. "TJ Klune" gives TJKlune and JKlune. A name that
// comes before initials may be cut to one too, as in GRRMartin.
fn initials_in(text: Str) -> List<Text> {
  words = text.words().list()
  var forms = List<Text>()
  for at, word in words {
    if is_initials(word) {
      (letters, rest) = (word.replace(".", ""), run_together(words[at + 1..]))
      for start in 0..letters.size { forms.push("{letters[start..]}{rest}") }
    } else if words.get(at + 1) is some(next) and is_initials(next) and word[0] is 'A'..='Z' {
      forms.push("{Char(word[0])}{run_together(words[at + 1..])}")
    }
  }

  forms
}

// Joins any initials at the start of `words` and the word that comes after them.
fn run_together(words: [Str]) -> Text {
  initials = words.find_where(word => not is_initials(word)) else words.size
  words.first_items(initials + 1).join("")
}

// With no dot, A and I are ordinary words.
fn is_initials(word: Str) -> Bool {
  word is not "A" | "I" and word.bytes.all(letter => letter is 'A'..='Z' | '.')
}

fn starts_like(title: Str, wanted: [Text]) -> Bool {
  (plain, start) = (words_of(title).join(" "), wanted.join(" "))
  ["", "the ", "a "].any(article => plain.starts_with("{article}{start}"))
}

// Case, accents and punctuation are all left out, since nobody says them aloud.
fn words_of(text: Str) -> List<Text> {
  var plain = ""
  for letter in text_search.fold(text).replace("&", " and ").chars {
    if letter is '\'' | '’' { continue }
    plain.push_char(if unicode.is_punctuation_or_symbol(letter) { ' ' } else { letter })
  }

  plain.words().list().map(word => "{word}")
}
