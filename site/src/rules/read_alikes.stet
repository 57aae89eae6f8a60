// What a read-alike is, in the words of README.md, for the claims. It's all worked out from the
// histories themselves, and calls none of the code that it judges.
import ./affinity { is_half_again }
import ./book { Book }
import ./histories { Histories }
import ./leads { Library }
import ./patron { Patron, is_new_to, is_open_to }

// Enough people borrowed both books, and at least 1.5 times as many as popularity predicts.
pub spec fn go_together(histories: Histories, first: Book, second: Book) -> Bool {
  histories.are_connected(first.id, second.id)
    and is_half_again(
      histories.borrowers_of_both(first.id, second.id),
      histories.borrowers_of(first.id),
      histories.borrowers_of(second.id),
      histories.all_borrowers(),
    )
}

// A connection to `via` counts toward `book` if they're the same, or if it's a volume of the same
// series that she hasn't named.
pub spec fn counts_toward(via: Book, book: Book, patron: Patron) -> Bool {
  if book.volume is none { return via == book }
  via.volume?.series == book.volume?.series and is_new_to(patron, via)
}

pub spec fn points_to(named: Book, book: Book, library: Library, patron: Patron) -> Bool {
  any via in library.books {
    counts_toward(via, book, patron) and go_together(library.histories, named, via)
  }
}

// It's open to her, and one of her favorites points to it.
pub spec fn is_read_alike(book: Book, library: Library, patron: Patron) -> Bool {
  is_open_to(patron, book)
    and any favorite in patron.loved { points_to(favorite, book, library, patron) }
}
