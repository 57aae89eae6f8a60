// Chooses five varied suggestions from those that would do.
import ./book { Book, BookId, Holding }
import ./leads { Lead }

pub const slip_size = 5

// A lead, and the copy to send her to.
pub data Pick { lead: Lead, holding: Holding }

pub fn Pick.shelf_mark(self) -> Text { @lead.book.shelf_mark(@holding) }

// The picks are in order of shelf mark, so that one walk collects them all.
pub type Slip { pub readonly picks: List<Pick>, pub readonly order_chosen: List<BookId> }
  claim @picks.size <= slip_size
  claim every i in 0..@picks.size {
    every j in 0..@picks.size {
      i == j or not do_clash(@picks[i].lead.book, @picks[j].lead.book)
    }
  }

// Fills the slip one place at a time. The books in `kept` get theirs first, in that order.
pub fn Slip.choose(candidates: [Pick], kept: [BookId]) -> Slip {
  claim every pick in result.picks { candidates.has(pick) }

  // A place is only left empty if nothing could fill it.
  claim if result.picks.size < slip_size {
    every candidate in candidates { result.rival_of(candidate.lead.book) is not none }
  }

  var slip = Slip { picks: [], order_chosen: [] }
  while slip.picks.size < slip_size {
    open = candidates.filter(candidate => slip.rival_of(candidate.lead.book) is none)
    best = open.max_by(candidate => slip.priority(candidate.lead, kept)) else break
    slip.add(best)
  }

  slip
}

fn Slip.add(edit self, pick: Pick) {
  proved require @picks.size < slip_size and @rival_of(pick.lead.book) is none

  @picks.insert(@picks.count(other => other.shelf_mark() <= pick.shelf_mark()), pick)
  @order_chosen.push(pick.lead.book.id)
}

// A favorite that has no suggestion yet goes ahead of any score.
fn Slip.priority(self, lead: Lead, kept: [BookId]) -> (Int, Bool, Int) {
  place_in_line = kept.find(lead.book.id) else kept.size
  same_genre = @picks.count(pick => pick.lead.book.genre == lead.book.genre)
  same_favorite = @picks.count(pick => pick.lead.reason.named.id == lead.reason.named.id)
  varied_score = lead.score * 100 / (100 + 50 * same_genre + 20 * same_favorite)
  (-place_in_line, same_favorite == 0, varied_score)
}

// The book on the slip that keeps this one off it.
pub fn Slip.rival_of(self, book: Book) -> Book? {
  @picks.first_where(pick => do_clash(pick.lead.book, book))?.lead.book
}

fn do_clash(first: Book, second: Book) -> Bool {
  first.id == second.id or first.shares_author(second)
}

// The number that's printed beside a book.
pub fn Slip.number_of(self, id: BookId) -> Int? {
  @picks.find_where(pick => pick.lead.book.id == id).map(position => position + 1)
}
