// The whole search, from what the patron said to the slip that she's handed. The claims on `search`
// are the brief's rules.
import ./book { Book }
import ./fitting { can_have, is_practical, soonest, step_of, wait_at, would_do }
import ./leads { Lead, Library, is_sound, leads_hide_thin_connections }
import ./line { Line, has_its_turn, has_none_ahead, is_partly_ahead, is_served_or_blocked }
import ./needs { Needs }
import ./patron { Patron, is_new_to, is_right_volume_for }
import ./pick { Pick, as_pick, exclude_each_other }
import ./read_alikes { is_read_alike, is_ruled_out }
import ./slip { Slip, are_mixed, is_one_sided }
import ./spares { is_spare_or_outscored, spares_for }

// `slip` has just the numbered books, so nothing that keeps or counts those can see a spare.
pub data Findings {
  patron: Patron,
  needs: Needs,
  leads: List<Lead>,
  slip: Slip,
  spares: List<Pick>,
}

pub fn search(library: Library, patron: Patron, needs: Needs, line: Line) -> Findings {
  spec picks = result.slip.picks

  // No suggestion rests on fewer real borrowers than the privacy threshold.
  claim every pick in picks {
    reason = pick.lead.reason
    library.histories.are_connected(reason.named.id, reason.via.id)
  }

  // A series is offered only at the first volume that she hasn't read.
  claim every pick in picks { is_right_volume_for(patron, pick.lead.book) }

  // The slip has no book that she named, and no two by one author.
  claim every pick in picks { is_new_to(patron, pick.lead.book) }
  claim every i in 0..picks.size {
    every j in 0..i {
      every author in picks[i].lead.book.authors { not picks[j].lead.book.authors.has(author) }
    }
  }

  // Each lead comes from one of her favorites, by more than popularity would predict, and each
  // suggestion is a lead.
  claim every lead in result.leads { is_sound(lead, library, patron) }
  claim every pick in picks { result.leads.has(pick.lead) }

  // No read-alike is missed, even if only a later volume of its series has the connection.
  claim every book in library.books {
    if is_read_alike(book, library, patron) {
      any lead in result.leads { lead.book == book }
    }
  }

  // She's never sent to an empty shelf, to a copy that's marked missing, to print that she can't
  // read, or to a book of the wrong size.
  claim every pick in picks { is_practical(pick.lead.book, pick.holding, needs) }

  // The book that she gave up on rules out just the leads that are tied to it at least as firmly as
  // to any favorite.
  claim every lead in result.leads { lead.is_doubtful == is_ruled_out(lead.book, library, patron) }
  claim every pick in picks { not pick.lead.is_doubtful }

  // The slip has five books, unless each lead that would do is on it, or shares an author with one
  // that is.
  claim picks.size == 5 or every lead in result.leads {
    if would_do(lead, needs) {
      any pick in picks { exclude_each_other(pick.lead.book, lead.book) }
    }
  }

  // A book is only a request if it has no copy here that would do, and only a hold if it has none
  // on any shelf.
  claim every pick in picks {
    pick.wait == wait_at(pick.holding, needs.branch) and pick.wait == soonest(pick.lead.book, needs)
  }

  // The books that would do get their places in the order of `line`.
  claim every pick in picks { pick.step.number == step_of(pick.lead.book, patron, needs) }
  claim every lead in result.leads {
    if would_do(lead, needs) {
      has_its_turn(lead.book, step_of(lead.book, patron, needs), picks, line)
    }
  }

  // A slip with no book ahead of a step is all from one favorite only if no two of that step's
  // leads from different favorites could share it.
  claim if is_one_sided(picks) {
    every first in result.leads {
      every second in result.leads {
        step = step_of(first.book, patron, needs)
        if would_do(first, needs)
            and would_do(second, needs)
            and has_none_ahead(picks, step, line) {
          step_of(second.book, patron, needs) != step or not are_mixed(first, second)
        }
      }
    }
  }

  // When a place is refilled, or left to a later step, only the books that are ahead can stand in
  // the other favorite's way.
  claim if is_one_sided(picks) {
    every lead in result.leads {
      step = step_of(lead.book, patron, needs)
      if would_do(lead, needs) and is_partly_ahead(picks, step, line) {
        is_served_or_blocked(lead, step, picks, line)
      }
    }
  }

  // The numbered books and their order are chosen with no regard to spares.
  claim result.slip == Slip.choose(result.candidates(), line)

  // There are at most two spares, and none while a numbered place is empty.
  spec spares = result.spares
  claim spares.size <= 2 and (picks.size == 5 or spares.is_empty())

  // She can take a spare off this shelf, whichever branches the numbered books may come from.
  claim every spare in spares {
    is_practical(spare.lead.book, spare.holding, needs)
      and wait_at(spare.holding, needs.branch) == :here
  }

  // A spare is no way around the brief's rules.
  claim every spare in spares {
    (book, reason) = (spare.lead.book, spare.lead.reason)
    result.leads.has(spare.lead)
      and not spare.lead.is_doubtful
      and library.histories.are_connected(reason.named.id, reason.via.id)
      and is_right_volume_for(patron, book)
      and is_new_to(patron, book)
      and every pick in picks { not exclude_each_other(pick.lead.book, book) }
  }

  claim if spares.size == 2 {
    not exclude_each_other(spares[0].lead.book, spares[1].lead.book)
  }

  // Of the books that are here, and whose authors have no number, the spares score best.
  claim every lead in result.leads {
    if would_do(lead, needs) and can_have(lead.book, :here, needs) {
      (any pick in picks { exclude_each_other(pick.lead.book, lead.book) })
        or is_spare_or_outscored(lead, spares)
    }
  }

  // The page explains the slip by these.
  claim result.patron == patron and result.needs == needs

  leads = library.leads_for(patron)
  candidates = leads.filter_map(lead => as_pick(lead, patron, needs))
  slip = Slip.choose(candidates, line)
  Findings { patron, needs, leads, slip, spares: spares_for(slip, candidates) }
}

// A thin connection has no effect on anything that the search finds: the slip, its spares, the
// leads or their order.
pub proof fn search_hides_thin_connections(
  one: Library,
  other: Library,
  patron: Patron,
  needs: Needs,
  line: Line,
) {
  require one.books == other.books, one.histories.differ_only_thinly(other.histories)
  claim if search(one, patron, needs, line) returns first
      and search(other, patron, needs, line) returns second {
    identical(first, second)
  }

  leads_hide_thin_connections(one, other, patron)
}

pub fn Findings.has_spare(self, book: Book) -> Bool {
  @spares.any(pick => pick.lead.book.id == book.id)
}

// The books that fit, each with its copy.
pub fn Findings.candidates(self) -> List<Pick> {
  @leads.filter_map(lead => as_pick(lead, @patron, @needs))
}
