// What's been typed in an empty slot. The search knows nothing of it until a book is picked.
import ./book { Book }
import ./lookup { look_up }
import ./visit { Visit }

const most_options = 8

pub type Draft { pub readonly text: Text, pub readonly options: List<Book> }

pub table DraftStatus | notice: Str {
  blank               | ""
  no_match            | "Nothing matches. Try fewer words."
  already_named       | "They've named that one already."
  unrecorded          | "Not recorded yet."
}

pub fn Draft.blank() -> Draft { Draft { text: "", options: [] } }

pub fn Draft.new(books: [Book], text: Str) -> Draft {
  Draft { text, options: look_up(books, text).first_items(most_options).list() }
}

// The text stands for the first book in its list. The next may be a sequel she never mentioned.
pub fn Draft.status(self, visit: Visit) -> DraftStatus {
  if @text.is_blank() { return :blank }
  book = @options.first() else return :no_match
  if visit.slot_of(book) is none { :unrecorded } else { :already_named }
}
