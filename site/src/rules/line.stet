// The order in which books get their places on the slip.
import ./book { Book, BookId }
import ./leads { Lead }
import ./pick { Pick, exclude_each_other, share_favorite }

// The books at the `front` go first, in that order, and then the rest a step at a time. Within a
// step, the `kept` books go first. A book that doesn't fit gets no place, wherever it stands.
pub data Line { front: List<BookId> = [], kept: List<BookId> = [] }

// The rest of this file words that order for the claims, apart from the code in slip.stet.

pub spec fn Line.place_of(self, book: Book, step: Int) -> (Int, Int, Int) {
  (@front.find(book.id) else @front.size, step, @kept.find(book.id) else @kept.size)
}

pub spec fn Line.has_no_later(self, pick: Pick, book: Book, step: Int) -> Bool {
  @place_of(pick.lead.book, pick.step.number) <= @place_of(book, step)
}

// It gets its place before the books of this step begin to compete.
pub spec fn Line.has_ahead(self, pick: Pick, step: Int) -> Bool {
  id = pick.lead.book.id
  @front.has(id) or pick.step.number < step or (pick.step.number == step and @kept.has(id))
}

pub spec fn has_none_ahead(picks: [Pick], step: Int, line: Line) -> Bool {
  every pick in picks { not line.has_ahead(pick, step) }
}

pub spec fn is_placed_or_beaten(book: Book, step: Int, picks: [Pick], line: Line) -> Bool {
  any pick in picks {
    exclude_each_other(pick.lead.book, book) and line.has_no_later(pick, book, step)
  }
}

// It's on the slip, unless books that are no later in line have its author's place, or all five.
pub spec fn has_its_turn(book: Book, step: Int, picks: [Pick], line: Line) -> Bool {
  is_placed_or_beaten(book, step, picks, line)
    or (picks.size == 5 and every pick in picks { line.has_no_later(pick, book, step) })
}

// Its favorite has a suggestion, or a book that's ahead of its step has its author's place.
pub spec fn is_served_or_blocked(lead: Lead, step: Int, picks: [Pick], line: Line) -> Bool {
  any pick in picks {
    share_favorite(pick.lead, lead)
      or (line.has_ahead(pick, step) and exclude_each_other(pick.lead.book, lead.book))
  }
}

// Some of the slip's places are held by books that are ahead of this step, but not all five.
pub spec fn is_partly_ahead(picks: [Pick], step: Int, line: Line) -> Bool {
  (any pick in picks { line.has_ahead(pick, step) })
    and (picks.size < 5 or any pick in picks { not line.has_ahead(pick, step) })
}
