// Shows that each book that gives way keeps the rules for making room.
part of making_room

// What holds for each book that was on the slip, however many have given way.
spec fn is_fair_to(pick: Pick, by_hand: [Pick], kept: [Pick]) -> Bool {
  goes_in_turn(pick, kept) and leaves_favorite_served(pick, by_hand, kept)
}

// `after` is `before` with `gone` taken out.
spec fn lacks_just(gone: Pick, before: [Pick], after: [Pick]) -> Bool {
  before.has(gone)
    and (every pick in after { before.has(pick) })
    and (every pick in before { pick == gone or after.has(pick) })
    and every pick: Pick {
      count_sharing_favorite(pick, [], after)
        == count_sharing_favorite(pick, [], before)
          - if share_favorite(gone.lead, pick.lead) { 1 } else { 0 }
    }
}

// No book is of a later step. Of the first step's, it leaves its favorite another if any would.
spec fn is_next_to_go(gone: Pick, by_hand: [Pick], kept: [Pick]) -> Bool {
  (every other in kept { other.step.number <= gone.step.number })
    and (gone.step.number > 1
      or count_sharing_favorite(gone, by_hand, kept) > 1
      or every other in kept { count_sharing_favorite(other, by_hand, kept) <= 1 })
}

proof fn dropping_is_fair(gone: Pick, by_hand: [Pick], before: [Pick], after: [Pick]) {
  require is_next_to_go(gone, by_hand, before), lacks_just(gone, before, after)
  claim every pick: Pick {
    if is_fair_to(pick, by_hand, before) { is_fair_to(pick, by_hand, after) }
  }

  prove every pick in after { count_sharing_favorite(pick, by_hand, after) > 0 }
  prove every pick: Pick {
    if share_favorite(gone.lead, pick.lead) {
      count_sharing_favorite(pick, by_hand, before) == count_sharing_favorite(gone, by_hand, before)
    }
  }
}
