// One patron's turn at the desk: what has been said so far, and how each remark changes that.
import ./book { Book }
import ./patron { Patron }

// The three books that the librarian asks for.
pub table Slot | label: Str   | question: Str {
  first        | "Loved"      | "A book they loved"
  second       | "Also loved" | "Another they loved"
  dropped      | "Gave up on" | "A book they gave up on"
}

pub type Visit { named: Map<Slot, Book> = Map() }

pub fn Visit.new() -> Visit { Visit {} }

pub fn Visit.book_in(self, slot: Slot) -> Book? { @named.get(slot) }

pub fn Visit.slot_of(self, book: Book) -> Slot? {
  Slot.all.first_where(slot => @named.get(slot)?.id == book.id)
}

pub fn Visit.first_empty_slot(self) -> Slot? { Slot.all.first_where(slot => not @named.has(slot)) }

pub fn Visit.patron(self) -> Patron {
  Patron {
    loved: [Slot.first, :second].filter_map(slot => @book_in(slot)),
    gave_up: @book_in(:dropped),
  }
}

// The latest word on a book stands, so naming it here takes it from wherever it was.
pub fn Visit.name(edit self, slot: Slot, book: Book) {
  @named.retain((_, other) => other.id != book.id)
  @named[slot] = book
}

pub fn Visit.clear(edit self, slot: Slot) { _ = @named.swap_remove(slot) }
