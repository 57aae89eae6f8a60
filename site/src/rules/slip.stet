// Chooses five varied suggestions from those that would do.
import ./book { Book, BookId }
import ./leads { Lead }
import ./line {
  Line, has_its_turn, has_none_ahead, is_partly_ahead, is_placed_or_beaten, is_served_or_blocked,
}
import ./pick { Pick, count_from_favorite, do_clash, exclude_each_other, share_favorite }

part proofs/turns

pub const slip_size = 5

// The picks that are here are in order of shelf mark, so that one walk collects them all. The
// requests follow, in the same order.
pub type Slip { pub readonly picks: List<Pick>, pub readonly order_chosen: List<BookId> }
  claim @picks.size <= slip_size
  claim every i in 0..@picks.size {
    every j in 0..@picks.size {
      i == j or not do_clash(@picks[i].lead.book, @picks[j].lead.book)
    }
  }

  claim every i in 0..@picks.size {
    every j in 0..i { @picks[j].wait == :here or @picks[i].wait != :here }
  }

// Fills the slip one place at a time, in the order of `line`.
pub fn Slip.choose(candidates: [Pick], line: Line) -> Slip {
  claim every pick in result.picks { candidates.has(pick) }

  // A place is only left empty if nothing could fill it.
  claim if result.picks.size < slip_size {
    every candidate in candidates { result.rival_of(candidate.lead.book) is not none }
  }

  claim every candidate in candidates {
    has_its_turn(candidate.lead.book, candidate.step.number, result.picks, line)
  }

  // With no book ahead of a step, it's all from one favorite only if no two of that step's books
  // from different favorites could share it.
  claim if is_one_sided(result.picks) {
    every candidate in candidates {
      if has_none_ahead(result.picks, candidate.step.number, line) {
        not can_mix(candidate, candidates)
      }
    }
  }

  // Once there are books ahead of a step, only they can stand in another favorite's way.
  claim if is_one_sided(result.picks) {
    every candidate in candidates {
      if is_partly_ahead(result.picks, candidate.step.number, line) {
        is_served_or_blocked(candidate.lead, candidate.step.number, result.picks, line)
      }
    }
  }

  var slip = Slip { picks: [], order_chosen: [] }
  while slip.picks.size < slip_size {
    invariant every candidate in candidates { slip.is_fair_to(candidate, candidates, line) }

    best = slip.next_pick(candidates, line) else break
    spec before = slip
    slip.add(best)
    prove every candidate in candidates { slip.is_fair_to(candidate, candidates, line) } by {
      adding_is_fair(before, best, slip, candidate, candidates, line)
    }
  }

  prove every candidate in candidates {
    has_its_turn(candidate.lead.book, candidate.step.number, slip.picks, line)
  }

  prove every candidate in candidates {
    if has_none_ahead(slip.picks, candidate.step.number, line) {
      has_none_ahead(candidates, candidate.step.number, line)
    }
  } by {
    none_is_ahead(slip.picks, candidate.step.number, candidates, line)
  }

  slip
}

fn Slip.next_pick(self, candidates: [Pick], line: Line) -> Pick? {
  claim (result is none) == every other in candidates { @rival_of(other.lead.book) is not none }
  claim if result is some(best) { candidates.has(best) and @is_open_to(best) }
  claim if result is some(best) {
    every other in candidates { @prefers(best, other, candidates, line) }
  }

  open = candidates.filter(candidate => @rival_of(candidate.lead.book) is none)
  open.max_by(candidate => @priority(candidate, candidates, line))
}

fn Slip.add(edit self, pick: Pick) {
  proved require @picks.size < slip_size and @rival_of(pick.lead.book) is none
  claim @adds_just(pick, old self)

  place = (pick.is_request(), pick.shelf_mark())
  next = @picks.find_where(other => (other.is_request(), other.shelf_mark()) > place)
  @picks.insert(next else @picks.size, pick)
  @order_chosen.push(pick.lead.book.id)
}

// Within a step, a favorite that has no suggestion yet goes ahead of any score. So does a first
// choice that leaves another favorite something to offer.
fn Slip.priority(
  self,
  candidate: Pick,
  candidates: [Pick],
  line: Line,
) -> (Int, Int, Int, Bool, Int) {
  spec id = candidate.lead.book.id
  claim (result.0 > -line.front.size) == line.front.has(id) and result.0 >= -line.front.size
  claim result.0 == -(line.front.find(id) else line.front.size)
    and result.1 == -candidate.step.number
  claim (result.2 > -line.kept.size) == line.kept.has(id) and result.2 >= -line.kept.size
  claim result.2 == -(line.kept.find(id) else line.kept.size)
  claim result.3 == @helps_balance(candidate, candidates)

  lead = candidate.lead
  place_in_front = line.front.find(lead.book.id) else line.front.size
  place_in_step = line.kept.find(lead.book.id) else line.kept.size
  same_genre = @picks.count(pick => pick.lead.book.genre == lead.book.genre)
  same_favorite = count_from_favorite(@picks, lead)
  varied_score = lead.score * 100 / (100 + 50 * same_genre + 20 * same_favorite)
  helps_balance = if @picks.is_empty() {
    has_partner(candidate, candidates)
  } else {
    same_favorite == 0
  }

  (-place_in_front, -candidate.step.number, -place_in_step, helps_balance, varied_score)
}

// A book of the same step, from another favorite, could go on the slip beside this one.
fn has_partner(pick: Pick, candidates: [Pick]) -> Bool {
  candidates.any(other => {
    other.step == pick.step
      and other.lead.reason.named.id != pick.lead.reason.named.id
      and not do_clash(pick.lead.book, other.lead.book)
  })
}

// The book on the slip that keeps this one off it.
pub fn Slip.rival_of(self, book: Book) -> Book? {
  @picks.first_where(pick => do_clash(pick.lead.book, book))?.lead.book
}

pub fn Slip.has(self, book: Book) -> Bool { @picks.any(pick => pick.lead.book.id == book.id) }

// The number that's printed beside a book.
pub fn Slip.number_of(self, id: BookId) -> Int? {
  @picks.find_where(pick => pick.lead.book.id == id).map(position => position + 1)
}

// The rest of this file words the slip's rules for the claims, apart from the code above.

pub spec fn Slip.is_open_to(self, candidate: Pick) -> Bool {
  every pick in @picks { not exclude_each_other(pick.lead.book, candidate.lead.book) }
}

// They're from different favorites, and could be on one slip.
pub spec fn are_mixed(first: Lead, second: Lead) -> Bool {
  not share_favorite(first, second) and not exclude_each_other(first.book, second.book)
}

spec fn can_mix(pick: Pick, candidates: [Pick]) -> Bool {
  any other in candidates { other.step == pick.step and are_mixed(pick.lead, other.lead) }
}

pub spec fn is_one_sided(picks: [Pick]) -> Bool {
  every first in picks {
    every second in picks { share_favorite(first.lead, second.lead) }
  }
}
