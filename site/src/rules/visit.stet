// One patron's turn at the desk: what has been said so far, and how each remark changes that.
import ./book { Book, BookId }
import ./patron { Patron }

// The three books that the librarian asks for.
pub table Slot | label: Str   | question: Str {
  first        | "Loved"      | "A book they loved"
  second       | "Also loved" | "Another they loved"
  dropped      | "Gave up on" | "A book they gave up on"
}

// What she can say of any other book.
pub table Remark | label: Str {
  has_read       | "Already read"
  passed         | "Passed on"
  abandoned      | "Also gave up on"
}

pub type Visit {
  named: Map<Slot, Book> = Map(),
  remarks: List<(Book, Remark)> = [],
  // Suggestions that stay on the slip while another is being replaced.
  pub kept: List<BookId> = [],
}

pub fn Visit.new() -> Visit { Visit {} }

pub fn Visit.book_in(self, slot: Slot) -> Book? { @named.get(slot) }

pub fn Visit.slot_of(self, book: Book) -> Slot? {
  Slot.all.first_where(slot => @named.get(slot)?.id == book.id)
}

pub fn Visit.first_empty_slot(self) -> Slot? { Slot.all.first_where(slot => not @named.has(slot)) }

pub fn Visit.books_with(self, remark: Remark) -> List<Book> {
  @remarks.filter(((_, said)) => said == remark).map(((book, _)) => book)
}

pub fn Visit.patron(self) -> Patron {
  Patron {
    loved: [Slot.first, :second].filter_map(slot => @book_in(slot)),
    gave_up: @book_in(:dropped),
    also_read: @books_with(:has_read),
    also_gave_up: @books_with(:abandoned),
    declined: @books_with(:passed),
  }
}

// The latest word on a book stands, so naming it here takes it from wherever it was. A book that it
// displaces is still one that she named, and mustn't come back as a suggestion.
pub fn Visit.name(edit self, slot: Slot, book: Book) {
  if @book_in(slot) is some(displaced) {
    @note(displaced, if slot == :dropped { :abandoned } else { :has_read })
  }

  @forget(book)
  @named[slot] = book
}

// If she has two favorites already, the older one makes way.
pub fn Visit.love(edit self, book: Book) {
  @forget(book)
  if @book_in(:first) is not none and @book_in(:second) is some(newer) { @name(:first, newer) }
  @name(if @named.has(:first) { :second } else { :first }, book)
}

pub fn Visit.note(edit self, book: Book, remark: Remark) {
  @forget(book)
  @remarks.push((book, remark))
}

pub fn Visit.forget(edit self, book: Book) {
  @named.retain((_, other) => other.id != book.id)
  @remarks.retain(((other, _)) => other.id != book.id)
}
