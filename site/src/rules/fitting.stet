// Whether a book fits, how soon she can have it and in which step, in the words of README.md, for
// the claims. It has its own numbers, and calls none of the code that it judges.
import ./book { Book, Branch, Holding }
import ./leads { Lead }
import ./needs { Length, Needs, Wait }
import ./patron { Patron }

pub spec fn would_do(lead: Lead, needs: Needs) -> Bool {
  not lead.is_doubtful
    and any holding in lead.book.holdings { is_practical(lead.book, holding, needs) }
}

pub spec fn is_practical(book: Book, holding: Holding, needs: Needs) -> Bool {
  book.holdings.has(holding)
    and (every mark in needs.missing { mark.book != book.id or mark.holding != holding })
    and is_of_length(book, needs.length)
    and (if needs.needs_large_print { holding.is_large_print })
    and (if needs.reach == :here_only { holding.is_on_shelf and holding.branch == needs.branch })
}

pub spec fn wait_at(holding: Holding, branch: Branch) -> Wait {
  if not holding.is_on_shelf { :hold } else if holding.branch == branch { :here } else { :fetch }
}

pub spec fn can_have(book: Book, wait: Wait, needs: Needs) -> Bool {
  any holding in book.holdings {
    is_practical(book, holding, needs) and wait_at(holding, needs.branch) == wait
  }
}

pub spec fn soonest(book: Book, needs: Needs) -> Wait {
  if can_have(book, :here, needs) {
    :here
  } else if can_have(book, :fetch, needs) {
    :fetch
  } else {
    :hold
  }
}

// A suggestion is always the first volume that she hasn't read, so only its series matters.
pub spec fn is_next_volume(book: Book, patron: Patron) -> Bool {
  volume = book.volume else return false
  any favorite in patron.loved { favorite.volume?.series == volume.series }
}

pub spec fn step_of(book: Book, patron: Patron, needs: Needs) -> Int {
  if needs.reach != :here_first or is_next_volume(book, patron) { return 1 }
  match soonest(book, needs) {
    :here => 1
    :fetch => 2
    :hold => 3
  }
}

// These are the numbers on the buttons, and aren't taken from the table that the code reads.
spec fn is_of_length(book: Book, length: Length) -> Bool {
  match length {
    :unlimited => book.pages >= 0
    :short => 0 <= book.pages < 300
    :medium => 300 <= book.pages < 450
    :long => book.pages >= 450
  }
}
