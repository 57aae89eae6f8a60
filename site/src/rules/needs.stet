// How the librarian narrows the search, and which copy of a book that leads to.
import ./book { Book, BookId, Branch, Holding }

pub table Length | label: Str   | least_pages: Int | most_pages: Int? {
  unlimited      | "Any"        | 0                | none
  short          | "Under 300"  | 0                | 299
  medium         | "300 to 449" | 300              | 449
  long           | "450 and up" | 450              | none
}

pub table Reach | label: Str {
  here_only     | "Here only"
  here_first    | "Here first"
  any_branch    | "Any branch"
}

// How she'd get a copy, soonest first. Anything but `here` is a request.
pub type Wait = here | fetch | hold

// A copy that the record has on the shelf, but that the librarian couldn't find.
pub data MissingCopy { book: BookId, holding: Holding }

// What the librarian sets for one patron, and what each patron starts with.
pub data Filters {
  length: Length = :unlimited,
  needs_large_print: Bool = false,
  reach: Reach = :here_first,
}

// The filters, together with what belongs to the desk.
pub data Needs {
  branch: Branch = :central,
  length: Length = :unlimited,
  needs_large_print: Bool = false,
  reach: Reach = :here_first,
  missing: List<MissingCopy> = [],
}

pub fn Filters.at_desk(self, branch: Branch, missing: List<MissingCopy>) -> Needs {
  Needs { branch, length: @length, needs_large_print: @needs_large_print, reach: @reach, missing }
}

pub fn Needs.allows_length(self, book: Book) -> Bool {
  @length.least_pages <= book.pages <= (@length.most_pages else book.pages)
}

pub fn Needs.is_at_hand(self, holding: Holding) -> Bool {
  holding.branch == @branch and holding.is_on_shelf
}

pub fn Needs.is_missing(self, book: Book, holding: Holding) -> Bool {
  @missing.has(MissingCopy { book: book.id, holding })
}

// One copy has to meet both needs. Large print across town and small print on this shelf don't add
// up to large print on this shelf.
pub fn Needs.allows_copy(self, book: Book, holding: Holding) -> Bool {
  if @is_missing(book, holding) { return false }
  if @needs_large_print and not holding.is_large_print { return false }
  @is_at_hand(holding) or @reach != :here_only
}

// The copy to send her to: one that she can have soonest, and in ordinary print if that will do.
pub fn Needs.best_copy(self, book: Book) -> Holding? {
  claim (result is none) == not book.holdings.any(holding => @allows_copy(book, holding))
  claim if result is some(best) { book.holdings.has(best) and @allows_copy(book, best) }
  claim if result is some(best) {
    every holding in book.holdings {
      if @allows_copy(book, holding) { Int(@wait_for(best)) <= Int(@wait_for(holding)) }
    }
  }

  usable = book.holdings.filter(holding => @allows_copy(book, holding))
  usable.min_by(holding => (Int(@wait_for(holding)), holding.is_large_print))
}

pub fn Needs.has_copy_here(self, book: Book) -> Bool {
  book.holdings.any(holding => @allows_copy(book, holding) and @is_at_hand(holding))
}

pub fn Needs.wait_for(self, holding: Holding) -> Wait {
  if @is_at_hand(holding) { :here } else if holding.is_on_shelf { :fetch } else { :hold }
}
