// Finds a book from the part of its title, author or series that a patron remembers.
import text_search
import unicode
import ./book { Book }

// Every typed word but "by" has to begin some word of the book's. Titles that start that way come
// first, and books that only match when they're respaced come last.
pub fn look_up(books: [Book], typed: Str) -> List<Book> {
  wanted = words_of(typed).filter(word => word != "by")
  if wanted.is_empty() { return [] }

  var plain = List<Book>(), respaced = List<Book>()
  for book in books {
    // This is so that JK finds J. K. Rowling.
    unspaced = book.byline.replace(". ", "")
    known = words_of("{book.title} {book.byline} {unspaced} {book.volume?.series else ""}")
    if begin_words(wanted, known) {
      plain.push(book)
    } else if begin_words(wanted, known + respacings(book)) {
      respaced.push(book)
    }
  }

  [plain, respaced].flat_map(found => {
    found.sorted_by(book => (not starts_like(book.title, wanted), book.place_in_series()))
  })
}

fn begin_words(wanted: [Text], known: [Text]) -> Bool {
  wanted.all(start => known.any(word => word.starts_with(start)))
}

// The other words that its initials and its authors' surnames may be typed as.
fn respacings(book: Book) -> List<Text> {
  joined = book.surnames.filter(name => name.has(' ') or name.has('-'))
  (initials_in(book.title) + initials_in(book.byline) + joined).map(form => words_of(form).join(""))
}

// Each initial, run together with what follows. "TJ Klune" gives JKlune and TJKlune. A name that
// comes before initials may be cut to one too, as in GRRMartin.
fn initials_in(text: Str) -> List<Text> {
  var forms = List<Text>(), rest = "", is_before_initials = false
  for word in reverse text.words().list() {
    if is_initials(word) {
      for letter in reverse word.replace(".", "").bytes {
        rest = "{Char(letter)}{rest}"
        forms.push(rest)
      }
    } else {
      if is_before_initials and word[0] is 'A'..='Z' { forms.push("{Char(word[0])}{rest}") }
      rest = word
    }

    is_before_initials = is_initials(word)
  }

  forms
}

// With no dot, A and I are ordinary words.
fn is_initials(word: Str) -> Bool {
  word is not "A" | "I" and word.bytes.all(letter => letter is 'A'..='Z' | '.')
}

fn starts_like(title: Str, wanted: [Text]) -> Bool {
  (plain, start) = (words_of(title).join(" "), wanted.join(" "))
  ["", "the ", "a "].any(article => plain.starts_with("{article}{start}"))
}

// Case, accents and punctuation are all left out, since nobody says them aloud.
fn words_of(text: Str) -> List<Text> {
  var plain = ""
  for letter in text_search.fold(text).replace("&", " and ").chars {
    if letter is '\'' | '’' { continue }
    plain.push_char(if unicode.is_punctuation_or_symbol(letter) { ' ' } else { letter })
  }

  plain.words().list().map(word => "{word}")
}
