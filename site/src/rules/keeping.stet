// Which books hold their places on the slip. The hand-picked ones do whenever they fit. The kept
// ones do from a press that replaces one suggestion, until the slip is chosen afresh.
part of visit

// What the kept books go ahead of, which depends on how they came to be kept.
type AheadOf =
  // Only the other books of their own step. They stayed when a book was put on the slip.
  | own_step
  // The books of every step. Read it, Pass or Not there kept them, but something has changed since.
  | every_step
  // Even the hand-picked books. Read it, Pass or Not there has just kept them.
  | hand_picked

// A change that doesn't end the keeping still lets the hand-picked books go first again.
fn after_a_change(ahead_of: AheadOf) -> AheadOf {
  if ahead_of == :hand_picked { :every_step } else { ahead_of }
}

fn Visit.line(self) -> Line {
  spec front = result.front
  claim every at in 0..@hand_picked.size {
    every id: BookId {
      if (front.find(id) else front.size) <= (front.find(@hand_picked[at].id) else front.size) {
        id == @hand_picked[at].id or @goes_first(id, at)
      }
    }
  }

  claim every id in front { @holds_place_for(id) }
  claim result.kept == @kept

  by_hand = @hand_picked.map(book => book.id)
  in_order = match @kept_ahead_of {
    :own_step => by_hand
    :every_step => by_hand + @kept
    :hand_picked => @kept + by_hand
  }

  Line { front: in_order, kept: @kept }
}

// No book is kept, so the slip is chosen afresh around the hand-picked ones.
pub fn Visit.choose_afresh(edit self) {
  claim identical(self, Visit { ..old self, kept: [], kept_ahead_of: :own_step })

  @keep([], :own_step)
}

fn Visit.keep(edit self, take books: List<BookId>, ahead_of: AheadOf) {
  claim identical(self, Visit { ..old self, kept: books, kept_ahead_of: ahead_of })

  @kept = books
  @kept_ahead_of = ahead_of
}

// She has read a book that's on `slip`, or passes on it, and the others stay.
pub fn Visit.strike(edit self, book: Book, remark: Remark, slip: Slip) {
  claim @kept == slip.order_chosen.filter(id => id != book.id)

  @note(book, remark)
  @keep(slip.order_chosen.filter(id => id != book.id), :hand_picked)
}

// The copy that `slip` gave for this book isn't there, as `needs` now knows. The others stay, and
// the book keeps its place if it has another copy here, or is hand-picked.
pub fn Visit.strike_copy(edit self, book: Book, needs: Needs, slip: Slip) {
  claim @named == old @named and @remarks == old @remarks
  claim every id in @kept { slip.order_chosen.has(id) }
  claim every id in slip.order_chosen { id == book.id or @kept.has(id) }

  stays = needs.has_copy_here(book) or @hand_picked.has(book)
  @keep(slip.order_chosen.filter(id => stays or id != book.id), :hand_picked)
}

// A hand-picked book that gives way to this one is an ordinary read-alike again.
pub fn Visit.put_on_slip(edit self, book: Book, findings: Findings) {
  require not @patron().has_named(book)
  claim @hand_picked.first() == book
  claim every other in old @hand_picked {
    other.id == book.id
      or @hand_picked.has(other)
      or (findings.slip.has(other)
        and (exclude_each_other(other, book)
          or (old @hand_picked).count(it => findings.slip.has(it)) == 5))
  }

  displaced = displaced_by(book, findings.slip, @hand_picked)
  @hand_picked.retain(other => other.id != book.id and not displaced.has(other))
  @hand_picked.insert(0, book)

  // Besides the new book, these can include one that a displaced book was keeping off the slip.
  by_hand = slip_of_only(@hand_picked, findings)
  @keep(kept_beside(by_hand, findings.slip).map(pick => pick.lead.book.id), :own_step)
}

// The book is an ordinary read-alike again, and the slip is chosen afresh around the others.
pub fn Visit.release(edit self, book: Book) {
  claim @releases_only(book, old self) and @kept == []

  @hand_picked.retain(other => other.id != book.id)
  @choose_afresh()
}

// The rule for taking back a remark, given what was found `before` and `after` it was erased. The
// kept books stay, unless it brings back a hand-picked book, which could push off a favorite's only
// suggestion, or a book of an earlier step than a request, which could be kept in its way.
pub fn Visit.settle_take_back(edit self, before: Findings, after: Findings) {
  if @hand_picked.any(book => after.slip.has(book) and not before.slip.has(book)) {
    return @choose_afresh()
  }

  fitted = before.candidates().map(pick => pick.lead.book.id)
  brought_back = after.candidates().filter(pick => not fitted.has(pick.lead.book.id))
  ordinary = before.slip.picks.filter(pick => not @hand_picked.has(pick.lead.book))
  if brought_back.any(pick => ordinary.any(other => pick.step.number < other.step.number)) {
    @choose_afresh()
  }
}

// The rest of this file words those places for the claims.

// It's newer than the hand-picked book at `at`, or Read it, Pass or Not there has just kept it.
pub spec fn Visit.goes_first(self, id: BookId, at: Int) -> Bool {
  (any newer in 0..@hand_picked.size { newer < at and @hand_picked[newer].id == id })
    or (@kept_ahead_of == :hand_picked and @kept.has(id))
}

// It's hand-picked, or was kept by Read it, Pass or Not there.
pub spec fn Visit.holds_place_for(self, id: BookId) -> Bool {
  (any book in @hand_picked { book.id == id }) or (@kept_ahead_of != :own_step and @kept.has(id))
}

// It may have a place that a book that's here goes without.
pub spec fn Visit.excuses(self, pick: Pick, needs: Needs) -> Bool {
  wait_at(pick.holding, needs.branch) == :here
    or is_next_volume(pick.lead.book, @patron())
    or @holds_place_for(pick.lead.book.id)
}

// Books that go first have the place of its author, or all five.
pub spec fn Visit.must_wait(self, book: Book, at: Int, picks: [Pick]) -> Bool {
  (any pick in picks {
    @goes_first(pick.lead.book.id, at) and exclude_each_other(pick.lead.book, book)
  }) or (picks.size == 5 and every pick in picks { @goes_first(pick.lead.book.id, at) })
}
