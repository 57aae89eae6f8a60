// Turns a lead that fits into a candidate for the slip.
import ./book { Book, Holding }
import ./fitting { is_practical, soonest, step_of, wait_at, would_do }
import ./leads { Lead }
import ./needs { Needs, Reach, Wait }
import ./patron { Patron }

// After the front of the line, where the hand-picked books are, the places go in these steps.
pub table Step | number: Int {
  first        | 1
  fetches      | 2
  holds        | 3
}

// A lead, the copy to send her to, and the step in which it competes for a place.
pub data Pick { lead: Lead, holding: Holding, wait: Wait, step: Step }

pub fn Pick.shelf_mark(self) -> Text { @lead.book.shelf_mark(@holding) }

pub fn Pick.is_request(self) -> Bool { @wait != :here }

// It's none if the book doesn't fit.
pub fn as_pick(lead: Lead, patron: Patron, needs: Needs) -> Pick? {
  claim (result is not none) == would_do(lead, needs)
  claim if result is some(pick) {
    pick.lead == lead
      and is_practical(lead.book, pick.holding, needs)
      and pick.wait == wait_at(pick.holding, needs.branch)
      and pick.wait == soonest(lead.book, needs)
      and pick.step.number == step_of(lead.book, patron, needs)
  }

  if lead.is_doubtful or not needs.allows_length(lead.book) { return none }
  holding = try needs.best_copy(lead.book)
  wait = needs.wait_for(holding)
  Pick { lead, holding, wait, step: step_for(needs.reach, wait, patron.loves_series_of(lead.book)) }
}

// Only Here first makes a request wait its turn. Otherwise it competes as though it were here.
table step_for(reach: Reach, wait: Wait, is_next_volume: Bool) -> Step {
  :here_first | :fetch | false => :fetches
  :here_first | :hold  | false => :holds
  else                         => :first
}

pub fn count_from_favorite(picks: [Pick], lead: Lead) -> Int {
  picks.count(pick => pick.lead.reason.named.id == lead.reason.named.id)
}

// They can't both be on one slip.
pub fn do_clash(first: Book, second: Book) -> Bool {
  first.id == second.id or first.shares_author(second)
}

// The rest of this file words those last two for the claims, apart from the code above.

pub spec fn exclude_each_other(first: Book, second: Book) -> Bool {
  first.id == second.id or any author in first.authors { second.authors.has(author) }
}

pub spec fn share_favorite(first: Lead, second: Lead) -> Bool {
  first.reason.named.id == second.reason.named.id
}
