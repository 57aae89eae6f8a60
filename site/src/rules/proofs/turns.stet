// Shows that each place that `Slip.choose` fills keeps the slip in turn, and varied.
part of slip

spec fn Slip.helps_balance(self, candidate: Pick, candidates: [Pick]) -> Bool {
  if @picks.is_empty() { return can_mix(candidate, candidates) }
  every pick in @picks { not share_favorite(pick.lead, candidate.lead) }
}

// `best` is no later in line. If they compete in one step, it helps the balance if `other` would.
spec fn Slip.prefers(self, best: Pick, other: Pick, candidates: [Pick], line: Line) -> Bool {
  if not @is_open_to(other) { return true }
  line.has_no_later(best, other.lead.book, other.step.number)
    and if not line.has_ahead(best, other.step.number) {
      best.step == other.step
        and (@helps_balance(best, candidates) or not @helps_balance(other, candidates))
    }
}

spec fn Slip.adds_just(self, added: Pick, before: Slip) -> Bool {
  @picks.size == before.picks.size + 1
    and @picks.has(added)
    and (every pick in before.picks { @picks.has(pick) })
    and every pick in @picks { pick == added or before.picks.has(pick) }
}

// What holds for each candidate, however many places have been filled.
spec fn Slip.is_fair_to(self, candidate: Pick, candidates: [Pick], line: Line) -> Bool {
  @is_in_turn(candidate, line)
    and @opens_mixed(candidate, candidates, line)
    and @refills_mixed(candidate, line)
}

spec fn Slip.is_in_turn(self, candidate: Pick, line: Line) -> Bool {
  (book, step) = (candidate.lead.book, candidate.step.number)
  is_placed_or_beaten(book, step, @picks, line)
    or every pick in @picks { line.has_no_later(pick, book, step) }
}

spec fn Slip.opens_mixed(self, candidate: Pick, candidates: [Pick], line: Line) -> Bool {
  if is_one_sided(@picks)
      and has_none_ahead(candidates, candidate.step.number, line)
      and can_mix(candidate, candidates) {
    @picks.size <= 1
      and every pick in @picks { pick.step == candidate.step and can_mix(pick, candidates) }
  }
}

spec fn Slip.refills_mixed(self, candidate: Pick, line: Line) -> Bool {
  if is_one_sided(@picks)
      and (any pick in @picks { line.has_ahead(pick, candidate.step.number) })
      and (any pick in @picks { not line.has_ahead(pick, candidate.step.number) }) {
    is_served_or_blocked(candidate.lead, candidate.step.number, @picks, line)
  }
}

proof fn adding_is_fair(
  before: Slip,
  best: Pick,
  after: Slip,
  candidate: Pick,
  candidates: [Pick],
  line: Line,
) {
  require candidates.has(best),
    candidates.has(candidate),
    before.is_open_to(best),
    after.adds_just(best, before)
  require every other in candidates { before.prefers(best, other, candidates, line) }
  require before.is_fair_to(candidate, candidates, line), before.is_in_turn(best, line)
  claim after.is_fair_to(candidate, candidates, line)

  adding_keeps_turns(before, best, after, candidate, candidates, line)
  opening_mixes(before, best, after, candidate, candidates, line)
  refilling_mixes(before, best, after, candidate, candidates, line)
}

proof fn adding_keeps_turns(
  before: Slip,
  best: Pick,
  after: Slip,
  candidate: Pick,
  candidates: [Pick],
  line: Line,
) {
  require after.adds_just(best, before), before.prefers(best, candidate, candidates, line)
  require before.is_in_turn(candidate, line)
  claim after.is_in_turn(candidate, line)
}

proof fn opening_mixes(
  before: Slip,
  best: Pick,
  after: Slip,
  candidate: Pick,
  candidates: [Pick],
  line: Line,
) {
  require candidates.has(best), candidates.has(candidate), after.adds_just(best, before)
  require every other in candidates { before.prefers(best, other, candidates, line) }
  require before.opens_mixed(candidate, candidates, line)
  claim after.opens_mixed(candidate, candidates, line)

  // The first pick's partner is still open, so the second is from another favorite too.
  if before.picks.size == 1 {
    first = before.picks[0]
    prove every other in candidates {
      if other.step == first.step and are_mixed(first.lead, other.lead) {
        before.is_open_to(other) and before.helps_balance(other, candidates)
      }
    }
  }
}

proof fn refilling_mixes(
  before: Slip,
  best: Pick,
  after: Slip,
  candidate: Pick,
  candidates: [Pick],
  line: Line,
) {
  require before.is_open_to(best), before.is_in_turn(best, line), after.adds_just(best, before)
  require before.prefers(best, candidate, candidates, line), before.refills_mixed(candidate, line)
  claim after.refills_mixed(candidate, line)

  prove every pick in before.picks { line.has_no_later(pick, best.lead.book, best.step.number) }
  prove if is_one_sided(after.picks) { is_one_sided(before.picks) }
}

// A candidate that was ahead of the step would have put some book that's ahead of it on the slip.
proof fn none_is_ahead(picks: [Pick], step: Int, candidates: [Pick], line: Line) {
  require every other in candidates {
    has_its_turn(other.lead.book, other.step.number, picks, line)
  }

  claim if has_none_ahead(picks, step, line) { has_none_ahead(candidates, step, line) }
}
