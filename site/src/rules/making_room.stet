// Which books give way when one is put on the slip by hand.
import ./book { Book }
import ./finder { Findings }
import ./line { Line }
import ./pick { Pick, count_from_favorite, do_clash, exclude_each_other, share_favorite }
import ./slip { Slip, slip_size }

part proofs/room

// The hand-picked books that give way when `book` is put on the slip. `hand_picked` is newest
// first.
pub fn displaced_by(book: Book, slip: Slip, hand_picked: [Book]) -> List<Book> {
  claim every other in result { slip.has(other) }
  claim every other in result {
    exclude_each_other(other, book) or hand_picked.count(it => slip.has(it)) == 5
  }

  placed = hand_picked.filter(other => slip.has(other))
  if placed.size == slip_size and slip.rival_of(book) is none { return [placed[slip_size - 1]] }
  placed.filter(other => do_clash(other, book))
}

// The slip that the hand-picked books would make with no others.
pub fn slip_of_only(hand_picked: [Book], findings: Findings) -> Slip {
  ids = hand_picked.map(book => book.id)
  Slip.choose(findings.candidates().filter(pick => ids.has(pick.lead.book.id)), Line { front: ids })
}

// The suggestions on `slip` that can be kept beside the hand-picked books in `by_hand`, in the
// order that they were chosen.
pub fn kept_beside(by_hand: Slip, slip: Slip) -> List<Pick> {
  spec free = slip.picks.filter(pick => by_hand.rival_of(pick.lead.book) is none)
  claim every pick in result { free.has(pick) }

  // Of the books that the author rule leaves, no more go than have to.
  claim result.size == min(5 - by_hand.picks.size, free.size)
  claim every pick in free { goes_in_turn(pick, result) }
  claim every pick in free { leaves_favorite_served(pick, by_hand.picks, result) }

  var kept = slip.picks.filter(pick => by_hand.rival_of(pick.lead.book) is none)
  kept.sort_by(pick => slip.order_chosen.find(pick.lead.book.id) else panic("each pick was chosen"))
  while by_hand.picks.size + kept.size > slip_size {
    invariant every pick in free { is_fair_to(pick, by_hand.picks, kept) }

    drop_one(edit kept, by_hand.picks)
  }

  kept
}

// The last hold gives way first, or else the last fetch. Otherwise the last book does, unless it's
// a favorite's only one and another could go.
fn drop_one(edit kept: List<Pick>, by_hand: [Pick]) {
  proved require not kept.is_empty()
  claim kept.size == old kept.size - 1 and every pick in kept { (old kept).has(pick) }
  claim every pick: Pick {
    if is_fair_to(pick, by_hand, old kept) { is_fair_to(pick, by_hand, kept) }
  }

  at = kept.find_last_where(pick => pick.step == :holds)
    else kept.find_last_where(pick => pick.step == :fetches)
    else kept.find_last_where(pick => favorite_has_another(pick, by_hand, kept))
    else kept.size - 1
  spec before = kept
  gone = kept.remove(at)
  proof dropping_is_fair(gone, by_hand, before, kept)
}

fn favorite_has_another(pick: Pick, by_hand: [Pick], kept: [Pick]) -> Bool {
  claim result == (count_sharing_favorite(pick, by_hand, kept) > 1)

  count_from_favorite(by_hand, pick.lead) + count_from_favorite(kept, pick.lead) > 1
}

// The rest of this file words those rules for the claims, apart from the code above.

// It doesn't go while a book of a later step stays.
spec fn goes_in_turn(pick: Pick, kept: [Pick]) -> Bool {
  kept.has(pick) or every other in kept { other.step.number <= pick.step.number }
}

// Its favorite is left with nothing only if it was a fetch or a hold of a later step, or if each
// book that stays is another favorite's only one.
spec fn leaves_favorite_served(pick: Pick, by_hand: [Pick], kept: [Pick]) -> Bool {
  pick.step.number > 1
    or count_sharing_favorite(pick, by_hand, kept) > 0
    or every other in kept { count_sharing_favorite(other, by_hand, kept) == 1 }
}

// How many books in the two lists are from this one's favorite.
spec fn count_sharing_favorite(pick: Pick, first: [Pick], second: [Pick]) -> Int {
  first.count(other => share_favorite(other.lead, pick.lead))
    + second.count(other => share_favorite(other.lead, pick.lead))
}
