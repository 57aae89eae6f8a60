// The whole search, from what the patron said to the slip that she's handed. The claims on `search`
// are the brief's rules.
import ./book { Book, BookId }
import ./histories { privacy_threshold }
import ./leads { Lead, Library, is_sound }
import ./needs { Needs }
import ./patron { Bar, Patron, is_new_to, is_right_volume_for }
import ./slip { Pick, Slip, slip_size }

pub data Findings { patron: Patron, needs: Needs, leads: List<Lead>, slip: Slip }

pub fn search(library: Library, patron: Patron, needs: Needs, kept: [BookId]) -> Findings {
  spec picks = result.slip.picks

  // No suggestion rests on fewer real borrowers than the privacy threshold.
  claim every pick in picks {
    reason = pick.lead.reason
    library.histories.borrowers_of_both(reason.named.id, reason.via.id) >= privacy_threshold
  }

  // A series is offered only at the first volume that she hasn't read.
  claim every pick in picks { is_right_volume_for(patron, pick.lead.book) }

  // The slip has no book that she named, and no two by one author.
  claim every pick in picks { is_new_to(patron, pick.lead.book) }
  claim every i in 0..picks.size {
    every j in 0..i {
      every author in picks[i].lead.book.authors { not picks[j].lead.book.authors.has(author) }
    }
  }

  // Each suggestion comes from one of her favorites, by more than popularity would predict.
  claim every pick in picks { is_sound(pick.lead, library, patron) }

  // She's never sent to an empty shelf, to print that she can't read, or to a book of the wrong
  // size.
  claim every pick in picks { is_practical(pick, needs) }

  // The slip is short only if each lead that would do is on it, or shares an author with one that
  // is.
  claim picks.size == slip_size or every lead in result.leads {
    if as_pick(lead, needs) is not none { result.slip.rival_of(lead.book) is not none }
  }

  leads = library.leads_for(patron)
  slip = Slip.choose(leads.filter_map(lead => as_pick(lead, needs)), kept)
  Findings { patron, needs, leads, slip }
}

fn as_pick(lead: Lead, needs: Needs) -> Pick? {
  if lead.is_doubtful or not needs.allows_length(lead.book) { return none }
  Pick { lead, holding: try needs.best_copy(lead.book) }
}

spec fn is_practical(pick: Pick, needs: Needs) -> Bool {
  (book, holding) = (pick.lead.book, pick.holding)
  book.holdings.has(holding)
    and book.pages >= needs.length.least_pages
    and (if needs.length.most_pages is some(most) { book.pages <= most })
    and (if needs.needs_large_print { holding.is_large_print })
    and (if needs.needs_it_today { holding.is_on_shelf and holding.branch == needs.branch })
}

// Why a book is or isn't on the slip.
pub type Verdict =
  | on_slip(number: Int)
  | barred(Bar)
  | no_lead
  | doubtful
  | wrong_length
  | no_large_print
  | not_on_shelf
  | same_author(rival: Book)
  | runner_up

pub fn Findings.verdict(self, book: Book) -> Verdict {
  if @slip.number_of(book.id) is some(number) { return :on_slip(number) }
  if @patron.bar_to(book) is some(bar) { return :barred(bar) }
  lead = @leads.first_where(it => it.book.id == book.id) else return :no_lead
  if lead.is_doubtful { return :doubtful }
  if not @needs.allows_length(book) { return :wrong_length }
  if @needs.needs_large_print and not book.holdings.any(it => it.is_large_print) {
    return :no_large_print
  }

  if @needs.best_copy(book) is none { return :not_on_shelf }
  if @slip.rival_of(book) is some(rival) { return :same_author(rival) }
  :runner_up
}
