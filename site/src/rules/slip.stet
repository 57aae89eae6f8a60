// Chooses five varied suggestions from those that would do.
import ./book { Book, BookId }
import ./leads { Lead }
import ./line {
  Line, has_its_turn, has_none_ahead, is_partly_ahead, is_placed_or_beaten, is_served_or_blocked,
}
import ./pick { Pick, count_from_favorite, do_clash, exclude_each_other, share_favorite }

part proofs/turns

pub const slip_size = 5

// The picks that are here are in order of shelf mark, so that one walk collects them all. The
// requests follow, in the same order.
pub type Slip { pub readonly picks: List<Pick>, pub readonly order_chosen: List<BookId> }
  claim @picks.size <= slip_size
  claim every i in 0..@picks.size {
    every j in 0..@picks.size {
      i == j or not do_clash(@picks[i].lead.book, @picks[j].lead.book)
    }
  }

  claim every i in 0..@picks.size {
    every j in 0..i { @picks[j].wait == :here or @picks[i].wait != :here }
  }

// Fills the slip one place at a time, in the order of `line`.
pub fn Slip.choose(candidates: [Pick], line: Line) -> Slip {
  claim every pick in result.picks { candidates.has(pick) }

  // A place is only left empty if nothing could fill it.
  claim if result.picks.size < slip_size {
    every candidate in candidates { result.rival_of(candidate.lead.book) is not none }
  }

  claim every candidate in candidates {
    has_its_turn(candidate.lead.book, candidate.step.number, result.picks, line)
  }

  // With no book ahead of a step, it's all from one favorite only if no two of that step's books
  // from different favorites could share it.
  claim if is_one_sided(result.picks) {
    every candidate in candidates {
      if has_none_ahead(result.picks, candidate.step.number, line) {
        not can_mix(candidate, candidates)
      }
    }
  }

  // Once there are books ahead of a step, only they can stand in another favorite's way.
  claim if is_one_sided(result.picks) {
    every candidate in candidates {
      if is_partly_ahead(result.picks, candidate.step.number, line) {
        is_served_or_blocked(candidate.lead, candidate.step.number, result.picks, line)
      }
    }
  }

  var slip = Slip { picks: [], order_chosen: [] }
  while slip.picks.size < slip_size {
    invariant every candidate in candidates { slip.is_fair_to(candidate, candidates, line) }

    best = slip.next_pick(candidates, line) else break
    spec before = slip
    slip.add(best)
    prove every candidate in candidates { slip.is_fair_to(candidate, candidates, line) } by {
      adding_is_fair(before, best, slip, candidate, candidates, line)
    }
  }

  prove every candidate in candidates {
    has_its_turn(candidate.lead.book, candidate.step.number, slip.picks, line)
  }

  prove every candidate in candidates {
    if has_none_ahead(slip.picks, candidate.step.number, line) {
      has_none_ahead(candidates, candidate.step.number, line)
    }
  } by {
    none_is_ahead(slip.picks, candidate.step.number, candidates, line)
  }

  slip
}

fn Slip.next_pick(self, candidates: [Pick], line: Line) -> Pick? {
  claim (result is none) == every other in candidates { @rival_of(other.lead.book) is not none }
  claim if result is some(best) { candidates.has(best) and @is_open_to(best) }
  claim if result is some(best) {
    every other in candidates { @prefers(best, other, candidates, line) }
  }

  open = candidates.filter(candidate => @rival_of(candidate.lead.book) is none)
  open.max_by(candidate => @priority(candidate, candidates, line))
}

fn Slip.add(edit self, pick: Pick) {
  proved require @picks.size < slip_size and @rival_of(pick.lead.book) is none
  claim @adds_just(pick, old self)

  place = (pick.is_request(), pick.shelf_mark())
  next = @picks.find_where(other => (other.is_request(), other.shelf_mark()) > place)
  @picks.insert(next else @picks.size, pick)
  @order_chosen.push(pick.lead.book.id)
}

// Within a step, a favorite that has no suggestion yet goes ahead of any score. So does a first
// choice that leaves another favorite something to offer.
fn Slip.priority(
  self,
  candidate: Pick,
  candidates: [Pick],
  line: Line,
) -> (Int, Int, Int, Bool, Int) {
  spec id = candidate.lead.book.id
  claim (result.0 > -line.front.size) == line.front.has(id) and result.0 >= -line.front.size
  claim result.0 == -(line.front.find(id) else line.front.size)
    and result.1 == -candidate.step.number
  claim (result.2 > -line.kept.size) == line.kept.has(id) and result.2 >= -line.kept.size
  claim result.2 == -(line.kept.find(id) else line.kept.size)
  claim result.3 == @helps_balance(candidate, candidates)

  lead = candidate.lead
  place_in_front = line.front.find(lead.book.id) else line.front.size
  place_in_step = line.kept.find(lead.book.id) else line.kept.size
  same_genre = @picks.count(pick => pick.lead.book.genre == lead.book.genre)
  same_favorite = count_from_favorite(@picks, lead)
  varied_score = lead.score * 100 / (100 + 50 * same_genre + 20 * same_favorite)
  helps_balance = if @picks.is_empty() {
    has_partner(candidate, candidates)
  } else {
    same_favorite == 0
  }

  (-place_in_front, -candidate.step.number, -place_in_step, helps_balance, varied_score)
}

// A book of the same step, from another favorite, could go on the slip beside this one.
fn has_partner(pick: Pick, candidates: [Pick]) -> Bool {
  candidates.any(other => {
    other.step == pick.step
      and other.lead.reason.named.id != pick.lead.reason.named.id
      and not do_clash(pick.lead.book, other.lead.book)
  })
}

// The book on the slip that keeps this one off it.
pub fn Slip.rival_of(self, book: Book) -> Book? {
  @picks.first_where(pick => do_clash(pick.lead.book, book))?.lead.book
}

// Hand-picked books aside, all that keeps `left` off is from an earlier step. That may be a next
// volume that's just as far away, so one of them also has to come sooner.
pub fn Slip.is_sooner_than(self, left: Pick, hand_picked: [Book]) -> Bool {
  rival = @rival_of(left.lead.book)
  in_the_way = @picks.filter(pick => {
    (rival is none or rival == pick.lead.book) and not hand_picked.has(pick.lead.book)
  })

  in_the_way.all(pick => pick.step.number < left.step.number)
    and in_the_way.any(pick => Int(pick.wait) < Int(left.wait))
}

// The hand-picked books that give way when `book` is put on the slip. `hand_picked` is newest
// first.
pub fn Slip.displaced_by(self, book: Book, hand_picked: [Book]) -> List<Book> {
  claim every other in result { @has(other) }
  claim every other in result {
    exclude_each_other(other, book) or hand_picked.count(it => @has(it)) == 5
  }

  placed = hand_picked.filter(other => @has(other))
  if placed.size == slip_size and @rival_of(book) is none { return [placed[slip_size - 1]] }
  placed.filter(other => do_clash(other, book))
}

// The suggestions that can stay beside the hand-picked books in `by_hand`, in the order that they
// were chosen. The last hold or else fetch of a later step gives way first. Otherwise the last of
// them does, unless it's a favorite's only one and another could go.
pub fn Slip.staying_beside(self, by_hand: Slip) -> List<Pick> {
  claim every pick in result {
    @picks.has(pick) and by_hand.rival_of(pick.lead.book) is none
  }

  // No more books go than have to.
  claim result.size
    == min(5 - by_hand.picks.size, @picks.count(pick => by_hand.rival_of(pick.lead.book) is none))

  // The author rule aside, no book goes while a fetch or a hold of a later step stays.
  claim every pick in @picks {
    by_hand.rival_of(pick.lead.book) is not none
      or result.has(pick)
      or every other in result { other.step.number <= pick.step.number }
  }

  // A favorite is left with nothing only by the author rule, or if it just had fetches and holds,
  // or if each book that stays is another favorite's only one.
  claim every pick in @picks {
    by_hand.rival_of(pick.lead.book) is not none
      or pick.step.number > 1
      or count_sharing_favorite(pick, by_hand.picks, result) > 0
      or every other in result { count_sharing_favorite(other, by_hand.picks, result) == 1 }
  }

  var staying = @picks.filter(pick => by_hand.rival_of(pick.lead.book) is none)
  staying.sort_by(pick => @order_chosen.find(pick.lead.book.id) else panic("each pick was chosen"))
  prove every pick in @picks {
    by_hand.rival_of(pick.lead.book) is not none or staying.has(pick)
  }

  while by_hand.picks.size + staying.size > slip_size {
    invariant every pick in @picks {
      by_hand.rival_of(pick.lead.book) is not none
        or staying.has(pick)
        or every other in staying { other.step.number <= pick.step.number }
    }

    invariant every pick in @picks {
      by_hand.rival_of(pick.lead.book) is not none
        or pick.step.number > 1
        or count_sharing_favorite(pick, by_hand.picks, staying) > 0
        or every other in staying { count_sharing_favorite(other, by_hand.picks, staying) == 1 }
    }

    last_request = staying.find_last_where(pick => pick.step == :holds)
      else staying.find_last_where(pick => pick.step == :fetches)
    if last_request is some(request) {
      _ = staying.remove(request)

      prove every pick in staying { count_sharing_favorite(pick, by_hand.picks, staying) > 0 }
      continue
    }

    prove every pick in staying {
      count_sharing_favorite(pick, by_hand.picks, staying)
        == count_from_favorite(by_hand.picks, pick.lead) + count_from_favorite(staying, pick.lead)
    }

    spare = staying.find_last_where(pick => {
      count_from_favorite(by_hand.picks, pick.lead) + count_from_favorite(staying, pick.lead) > 1
    })

    spec before = staying
    gone = staying.remove(spare else staying.size - 1)

    // Either the one that went leaves its favorite another, or none of them could have.
    prove if spare is none {
      every pick in before { count_sharing_favorite(pick, by_hand.picks, before) <= 1 }
    } else {
      count_sharing_favorite(gone, by_hand.picks, before) > 1
    }

    prove every pick in @picks {
      if share_favorite(gone.lead, pick.lead) {
        count_sharing_favorite(pick, by_hand.picks, before)
          == count_sharing_favorite(gone, by_hand.picks, before)
      }
    }

    prove every pick in @picks {
      count_sharing_favorite(pick, by_hand.picks, staying)
        == count_sharing_favorite(pick, by_hand.picks, before)
          - if share_favorite(gone.lead, pick.lead) { 1 } else { 0 }
    }

    prove if spare is none {
      every other in staying { count_sharing_favorite(other, by_hand.picks, staying) == 1 }
    }
  }

  staying
}

pub fn Slip.has(self, book: Book) -> Bool { @picks.any(pick => pick.lead.book.id == book.id) }

// The number that's printed beside a book.
pub fn Slip.number_of(self, id: BookId) -> Int? {
  @picks.find_where(pick => pick.lead.book.id == id).map(position => position + 1)
}

// The rest of this file words the slip's rules for the claims, apart from the code above.

pub spec fn Slip.is_open_to(self, candidate: Pick) -> Bool {
  every pick in @picks { not exclude_each_other(pick.lead.book, candidate.lead.book) }
}

// They're from different favorites, and could be on one slip.
pub spec fn are_mixed(first: Lead, second: Lead) -> Bool {
  not share_favorite(first, second) and not exclude_each_other(first.book, second.book)
}

spec fn can_mix(pick: Pick, candidates: [Pick]) -> Bool {
  any other in candidates { other.step == pick.step and are_mixed(pick.lead, other.lead) }
}

pub spec fn is_one_sided(picks: [Pick]) -> Bool {
  every first in picks {
    every second in picks { share_favorite(first.lead, second.lead) }
  }
}

// How many books in the two lists are from this one's favorite.
spec fn count_sharing_favorite(pick: Pick, first: [Pick], second: [Pick]) -> Int {
  first.count(other => share_favorite(other.lead, pick.lead))
    + second.count(other => share_favorite(other.lead, pick.lead))
}
