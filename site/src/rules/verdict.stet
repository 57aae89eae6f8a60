// Why a book is or isn't on the slip.
import ./book { Book }
import ./finder { Findings }
import ./needs { Needs }
import ./patron { Bar }
import ./pick { Pick, as_pick }
import ./slip { Slip }

pub type Verdict =
  | on_slip(number: Int)
  | spare
  | barred(Bar)
  | no_lead
  | doubtful
  | wrong_length
  | no_large_print
  | not_on_shelf
  | missing
  | same_author(rival: Book)
  // It's left off for books that she can have sooner, or for the one that has its author's place.
  | too_slow(rival: Book?)
  | runner_up

// `hand_picked` only decides whether a request is `too_slow`, or else `same_author` or `runner_up`.
// The card words those differently, so it passes the list. On the shelf they're all "to request",
// so `shelve` has no need to.
pub fn verdict_on(book: Book, findings: Findings, hand_picked: [Book] = []) -> Verdict {
  slip = findings.slip
  needs = findings.needs
  if slip.number_of(book.id) is some(number) { return :on_slip(number) }
  if findings.has_spare(book) { return :spare }
  if findings.patron.bar_to(book) is some(bar) { return :barred(bar) }
  lead = findings.leads.first_where(it => it.book.id == book.id) else return :no_lead
  if lead.is_doubtful { return :doubtful }
  if not needs.allows_length(book) { return :wrong_length }
  if needs.needs_large_print and not book.holdings.any(it => it.is_large_print) {
    return :no_large_print
  }

  if Needs { ..needs, missing: [] }.best_copy(book) is none { return :not_on_shelf }
  pick = as_pick(lead, findings.patron, needs) else return :missing
  if is_too_slow(pick, slip, hand_picked) { return :too_slow(slip.rival_of(book)) }
  if slip.rival_of(book) is some(rival) { return :same_author(rival) }
  :runner_up
}

// Hand-picked books aside, all that keeps `left` off is from an earlier step. That may be a next
// volume that's just as far away, so one of them also has to come sooner.
fn is_too_slow(left: Pick, slip: Slip, hand_picked: [Book]) -> Bool {
  rival = slip.rival_of(left.lead.book)
  in_the_way = slip.picks.filter(pick => {
    (rival is none or rival == pick.lead.book) and not hand_picked.has(pick.lead.book)
  })

  in_the_way.all(pick => pick.step.number < left.step.number)
    and in_the_way.any(pick => Int(pick.wait) < Int(left.wait))
}
