// Arranges the leads as they'd stand on one shelf.
import ./book { Book }
import ./finder { Findings }
import ./verdict { Verdict, verdict_on }

// More than this wouldn't fit with their titles still legible.
const most_books = 30

// The verdicts, in the few groups that a picture can tell apart.
pub table Standing | label: Str {
  chosen           | "on the slip"
  ready            | "also here"
  to_request       | "to request"
  away             | "no suitable copy here"
  ruled_out        | "ruled out"
}

pub table standing_of(verdict: Verdict, is_here: Bool) -> Standing {
  :on_slip(_)                                   | _ => :chosen
  :spare                                        | _ => :ready
  :runner_up or :same_author(_)                 | true => :ready
  :runner_up or :same_author(_) or :too_slow(_) | _ => :to_request
  :not_on_shelf or :no_large_print or :missing  | _ => :away
  else => :ruled_out
}

pub data Shelved { book: Book, shelf_mark: Text, standing: Standing, number: Int? }

// The leads in order of shelf mark. If there are too many, those that are ruled out go first, and
// then the weakest of those that are neither numbered nor spares.
pub fn shelve(findings: Findings) -> List<Shelved> {
  var shelved = findings.leads.map(lead => {
    (book, holding) = (lead.book, findings.needs.best_copy(lead.book))
    Shelved {
      book,
      shelf_mark: holding.map(it => book.shelf_mark(it)) else book.call_number,
      standing: standing_of(verdict_on(book, findings), findings.needs.has_copy_here(book)),
      number: findings.slip.number_of(book.id),
    }
  })

  shelved.sort_by(it => (it.standing != :chosen, it.standing == :ruled_out))
  while shelved.size > most_books {
    last = shelved.find_last_where(it => not findings.has_spare(it.book))
    _ = shelved.remove(last else panic("at most two are spares"))
  }

  shelved.sorted_by(it => (it.shelf_mark[..], it.number else 0))
}
