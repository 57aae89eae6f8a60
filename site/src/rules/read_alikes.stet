// What a read-alike is, in the words of README.md, for the claims. It's all worked out from the
// histories themselves, and calls none of the code that it judges.
import ./affinity { Counts }
import ./book { Book }
import ./histories { Histories }
import ./leads { Library }
import ./patron { Patron, is_new_to, is_open_to }

pub spec fn counts_for(histories: Histories, first: Book, second: Book) -> Counts {
  Counts {
    both: histories.borrowers_of_both(first.id, second.id),
    first: histories.borrowers_of(first.id),
    second: histories.borrowers_of(second.id),
    everyone: histories.all_borrowers(),
  }
}

// Enough people borrowed both books, and at least 1.5 times as many as popularity predicts.
pub spec fn go_together(histories: Histories, first: Book, second: Book) -> Bool {
  histories.are_connected(first.id, second.id)
    and counts_for(histories, first, second).is_half_again()
}

// A connection to `via` counts toward `book` if they're the same, or if it's a volume of the same
// series that she hasn't named.
pub spec fn counts_toward(via: Book, book: Book, patron: Patron) -> Bool {
  if book.volume is none { return via == book }
  via.volume?.series == book.volume?.series and is_new_to(patron, via)
}

pub spec fn leads_through(
  named: Book,
  via: Book,
  book: Book,
  library: Library,
  patron: Patron,
) -> Bool {
  library.books.has(via)
    and counts_toward(via, book, patron)
    and go_together(library.histories, named, via)
}

// It's open to her, and one of her favorites leads to it.
pub spec fn is_read_alike(book: Book, library: Library, patron: Patron) -> Bool {
  is_open_to(patron, book) and any favorite in patron.loved {
    any via in library.books { leads_through(favorite, via, book, library, patron) }
  }
}

// Of the volumes through which a book that she named leads to `book`, the earliest is the tie.
pub spec fn is_tie(named: Book, via: Book, book: Book, library: Library, patron: Patron) -> Bool {
  leads_through(named, via, book, library, patron) and every other in library.books {
    if leads_through(named, other, book, library, patron) { is_no_later(via, other) }
  }
}

// The id settles which of two editions of a volume is the earlier.
pub spec fn is_no_later(first: Book, second: Book) -> Bool {
  (own, theirs) = (first.volume?.number else 1, second.volume?.number else 1)
  own < theirs or (own == theirs and first.id <= second.id)
}

// The book that she gave up on is tied to it, and no favorite is tied to it more firmly.
pub spec fn is_ruled_out(book: Book, library: Library, patron: Patron) -> Bool {
  dropped = patron.gave_up else return false
  any via in library.books {
    is_tie(dropped, via, book, library, patron)
      and outweighs_favorites(counts_for(library.histories, dropped, via), book, library, patron)
  }
}

pub spec fn outweighs_favorites(
  counts: Counts,
  book: Book,
  library: Library,
  patron: Patron,
) -> Bool {
  every favorite in patron.loved {
    every via in library.books {
      if is_tie(favorite, via, book, library, patron) {
        counts.is_as_firm_as(counts_for(library.histories, favorite, via))
      }
    }
  }
}
