// Chooses the spare or two that follow the numbered books.
import ./leads { Lead }
import ./pick { Pick, do_clash, exclude_each_other }
import ./slip { Slip }

// The best two books that are here and could be added to the slip, in order of shelf mark. Variety
// plays no part, but the rule about authors does.
pub fn spares_for(slip: Slip, candidates: [Pick]) -> List<Pick> {
  claim result.size <= 2 and every spare in result { candidates.has(spare) and spare.wait == :here }
  claim every spare in result { slip.is_open_to(spare) }
  claim if result.size == 2 {
    not exclude_each_other(result[0].lead.book, result[1].lead.book)
  }

  claim every candidate in candidates {
    if candidate.wait == :here and slip.is_open_to(candidate) {
      is_spare_or_outscored(candidate.lead, result)
    }
  }

  open = candidates.filter(pick => not pick.is_request() and slip.rival_of(pick.lead.book) is none)
  best = open.max_by(pick => pick.lead.score) else return []
  others = open.filter(pick => not do_clash(pick.lead.book, best.lead.book))
  second = others.max_by(pick => pick.lead.score) else return [best]
  if second.shelf_mark() < best.shelf_mark() { [second, best] } else { [best, second] }
}

// The rest of this file words that rule for the claims, apart from the code above.

// It's a spare, unless spares that score at least as well have its author's place, or both places.
pub spec fn is_spare_or_outscored(lead: Lead, spares: [Pick]) -> Bool {
  (any spare in spares {
    exclude_each_other(spare.lead.book, lead.book) and spare.lead.score >= lead.score
  }) or (spares.size == 2 and every spare in spares { spare.lead.score >= lead.score })
}
