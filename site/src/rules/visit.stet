// One patron's turn at the desk: what has been said so far, and how each remark changes that. Which
// books hold their places on the slip meanwhile is in keeping.stet.
import ./book { Book, BookId }
import ./finder { Findings, search }
import ./fitting { can_have, is_next_volume, step_of, wait_at, would_do }
import ./leads { Library }
import ./line { Line }
import ./making_room { displaced_by, kept_beside, slip_of_only }
import ./needs { Needs }
import ./patron { Patron, is_finished, is_new_to }
import ./pick { Pick, exclude_each_other }
import ./slip { Slip }

part keeping

// The three books that the librarian asks for.
pub table Slot | label: Str   | question: Str {
  first        | "Loved"      | "A book they loved"
  second       | "Also loved" | "Another they loved"
  dropped      | "Gave up on" | "A book they gave up on"
}

// What she can say of any other book.
pub table Remark | label: Str {
  has_read       | "Already read"
  passed         | "Passed on"
  abandoned      | "Also gave up on"
  set_aside      | "Also named"
}

pub type Visit {
  named: Map<Slot, Book> = Map(),
  remarks: List<(Book, Remark)> = [],
  // The books that were put on the slip by hand, newest first, whether or not they fit just now.
  pub readonly hand_picked: List<Book> = [],
  // Suggestions that stay on the slip while another is being replaced, and what they go ahead of.
  pub readonly kept: List<BookId> = [],
  kept_ahead_of: AheadOf = :own_step,
}
  // A book is named in just one way at a time.
  claim every slot, book in @named {
    (every other_slot, other in @named { other_slot == slot or other.id != book.id })
      and every noted in @remarks { noted.0.id != book.id }
  }

  claim every i in 0..@remarks.size {
    every j in 0..i { @remarks[i].0.id != @remarks[j].0.id }
  }

  // A book that she has named isn't hand-picked.
  claim every book in @hand_picked {
    (every _, other in @named { other.id != book.id })
      and every noted in @remarks { noted.0.id != book.id }
  }

  // Otherwise the hand-picked books stay as they are, until one is put on the slip or released.
  claim every pub method except [put_on_slip, release] {
    @hand_picked == (old @hand_picked).filter(book => not @mentions(book.id))
  }

  // Kept books are only ahead of them from Read it, Pass or Not there until the next change.
  claim every pub method except [strike, strike_copy] {
    if @kept_ahead_of == :hand_picked { identical(self, old self) }
  }

  // No other change lets a book be kept ahead of an earlier step.
  claim every pub method except [strike, strike_copy] {
    if @kept_ahead_of != :own_step { old @kept_ahead_of != :own_step and @kept == old @kept }
  }

  // Only erasing a remark makes the desk forget that she mentioned a book.
  claim every pub method except [erase] {
    every id: BookId {
      if (old self).mentions(id) { @mentions(id) }
    }
  }

pub fn Visit.new() -> Visit {
  claim every id: BookId { not result.mentions(id) }

  Visit {}
}

pub fn Visit.book_in(self, slot: Slot) -> Book? { @named.get(slot) }

pub fn Visit.slot_of(self, book: Book) -> Slot? {
  Slot.all.first_where(slot => @named.get(slot)?.id == book.id)
}

pub fn Visit.first_empty_slot(self) -> Slot? { Slot.all.first_where(slot => not @named.has(slot)) }

// After the last slot comes the first.
pub fn Visit.next_empty_slot(self, after: Slot) -> Slot? {
  Slot.all.first_where(slot => Int(slot) > Int(after) and not @named.has(slot))
    else @first_empty_slot()
}

pub fn Visit.books_with(self, remark: Remark) -> List<Book> {
  @remarks.filter(((_, said)) => said == remark).map(((book, _)) => book)
}

// She has said nothing of the book that an answer to "Have they read it?" would overwrite.
pub fn Visit.can_ask_about(self, book: Book) -> Bool {
  claim result
    == (not @mentions(book.id)
      or any noted in @remarks { noted.0.id == book.id and noted.1 == :has_read })

  @slot_of(book) is none
    and @remarks.all(((other, said)) => other.id != book.id or said == :has_read)
}

// The search is told all that she has said, and nothing else.
pub fn Visit.patron(self) -> Patron {
  claim @is_told_by(result)

  Patron {
    loved: [Slot.first, :second].filter_map(slot => @book_in(slot)),
    gave_up: @book_in(:dropped),
    also_read: @books_with(:has_read),
    also_gave_up: @books_with(:abandoned),
    declined: @books_with(:passed) + @books_with(:set_aside),
  }
}

// The slip for this visit. These claims are the search's, in terms of what was said at the desk.
pub fn Visit.findings(self, library: Library, needs: Needs) -> Findings {
  claim result == search(library, @patron(), needs, @line())
  spec offered = result.slip.picks + result.spares
  claim every pick in offered {
    not @mentions(pick.lead.book.id) and @is_favorite(pick.lead.reason.named)
  }

  // A series is offered only at the first volume that she hasn't said she has read, and not at all
  // if she gave up on any.
  claim every pick in offered {
    if pick.lead.book.volume is some(volume) {
      not @has_finished(volume.series, volume.number)
        and (every earlier in 1..volume.number { @has_finished(volume.series, earlier) })
        and every book: Book {
          if @says(book, :abandoned) { book.volume?.series != volume.series }
        }
    }
  }

  // A hand-picked book is on the slip whenever it fits, and can get a place.
  claim every at in 0..@hand_picked.size {
    every lead in result.leads {
      if lead.book.id == @hand_picked[at].id and would_do(lead, needs) {
        result.slip.has(lead.book) or @must_wait(lead.book, at, result.slip.picks)
      }
    }
  }

  // Under Here first, a book that's here and fits is never left off for an ordinary request.
  claim every lead in result.leads {
    picks = result.slip.picks
    if needs.reach == :here_first and would_do(lead, needs) and can_have(lead.book, :here, needs) {
      (any pick in picks {
        exclude_each_other(pick.lead.book, lead.book) and @excuses(pick, needs)
      }) or (picks.size == 5 and every pick in picks { @excuses(pick, needs) })
    }
  }

  patron = @patron()
  found = search(library, patron, needs, @line())
  prove every pick in found.slip.picks + found.spares { not @mentions(pick.lead.book.id) } by {
    mentioned_is_not_new(self, patron, pick.lead.book)
  }

  // Only a book at the front of the line, or one of the earliest step, can be ahead of one that's
  // here.
  prove every pick in found.slip.picks {
    if @line().front.has(pick.lead.book.id)
        or (needs.reach == :here_first and pick.step.number == 1) {
      @excuses(pick, needs)
    }
  }

  // A book that's here is of the first step, so those are the only ones no later in line than it.
  prove every lead in found.leads {
    if needs.reach == :here_first and can_have(lead.book, :here, needs) {
      step_of(lead.book, patron, needs) == 1 and every pick in found.slip.picks {
        if @line().has_no_later(pick, lead.book, 1) { @excuses(pick, needs) }
      }
    }
  }

  prove every series: Text {
    every number: Int {
      @has_finished(series, number) == is_finished(patron, series, number)
    }
  }

  found
}

// The latest word on a book stands, so naming it here takes it from wherever it was. A book that it
// displaces is still one that she named, and mustn't come back as a suggestion.
pub fn Visit.name(edit self, slot: Slot, book: Book) {
  claim @named.get(slot) == book and @releases_only(book, old self)
  claim @differs_only_on(book, old self)
  claim every other: Slot {
    if other != slot and (old @named).get(other)?.id != book.id {
      @named.get(other) == (old @named).get(other)
    }
  }

  if @book_in(slot) is some(displaced) {
    @note(displaced, if slot == :dropped { :abandoned } else { :has_read })
  }

  @forget(book)
  @named[slot] = book
}

// If she has two favorites already, the older one makes way.
pub fn Visit.love(edit self, book: Book) {
  claim @is_favorite(book) and @differs_only_on(book, old self) and @releases_only(book, old self)

  @forget(book)
  if @book_in(:first) is not none and @book_in(:second) is some(newer) { @name(:first, newer) }
  @name(if @named.has(:first) { :second } else { :first }, book)
}

// A book that's removed from its slot may have been swapped out, or picked by mistake. To be safe
// either way, it stays off the slip but no longer counts as read.
pub fn Visit.vacate(edit self, slot: Slot) {
  claim not @named.has(slot)
  claim if (old @named).get(slot) is some(book) {
    @differs_only_on(book, old self)
      and @keeps_slots_except(book, old self)
      and not @says(book, :has_read)
      and @says(book, :abandoned) == (old self).says(book, :abandoned)
  } else {
    identical(self, old self)
  }

  book = @book_in(slot) else return
  @note(book, if slot == :dropped { :abandoned } else { :set_aside })
}

pub fn Visit.note(edit self, book: Book, remark: Remark) {
  claim @remarks.has((book, remark)) and @differs_only_on(book, old self)
  claim @keeps_slots_except(book, old self) and @releases_only(book, old self)

  @forget(book)
  @remarks.push((book, remark))
}

// The opposite of `note`, for just the one remark. A book that's in a slot, or that she has since
// said something else of, stays as it is.
pub fn Visit.erase(edit self, book: Book, remark: Remark) {
  claim if (old @remarks).has((book, remark)) {
    not @mentions(book.id) and @differs_only_on(book, old self) and @named == old @named
  } else {
    identical(self, old self)
  }

  if @remarks.any(((other, said)) => other == book and said == remark) { @forget(book) }
}

fn Visit.forget(edit self, book: Book) {
  claim not @mentions(book.id) and @differs_only_on(book, old self)
  claim @keeps_slots_except(book, old self) and @releases_only(book, old self)

  @named.retain((_, other) => other.id != book.id)
  @remarks.retain(((other, _)) => other.id != book.id)
  @hand_picked.retain(other => other.id != book.id)
  @kept_ahead_of = after_a_change(@kept_ahead_of)
}

// The rest of this file words what she has said for the claims.

pub spec fn Visit.is_favorite(self, book: Book) -> Bool {
  @named.get(:first) == book or @named.get(:second) == book
}

// She has read a favorite, and has abandoned the book that she gave up on.
pub spec fn Visit.says(self, book: Book, remark: Remark) -> Bool {
  @remarks.has((book, remark))
    or (remark == :has_read and @is_favorite(book))
    or (remark == :abandoned and @named.get(:dropped) == book)
}

pub spec fn Visit.mentions(self, id: BookId) -> Bool {
  (any _, book in @named { book.id == id }) or any noted in @remarks { noted.0.id == id }
}

pub spec fn Visit.has_finished(self, series: Str, number: Int) -> Bool {
  any book: Book {
    @says(book, :has_read) and book.volume?.series == series and book.volume?.number == number
  }
}

// Whether she has read, passed on or abandoned any other book is just as it was.
pub spec fn Visit.differs_only_on(self, book: Book, before: Visit) -> Bool {
  every other: Book {
    every remark: Remark {
      other.id == book.id or @says(other, remark) == before.says(other, remark)
    }
  }
}

pub spec fn Visit.keeps_slots_except(self, book: Book, before: Visit) -> Bool {
  every slot: Slot {
    @named.get(slot)
      == if before.named.get(slot)?.id == book.id { none } else { before.named.get(slot) }
  }
}

pub spec fn Visit.releases_only(self, book: Book, before: Visit) -> Bool {
  @hand_picked == before.hand_picked.filter(other => other.id != book.id)
}

pub spec fn Visit.is_told_by(self, patron: Patron) -> Bool {
  patron.gave_up == @named.get(:dropped) and every book: Book {
    patron.loved.has(book) == @is_favorite(book)
      and patron.also_read.has(book) == @remarks.has((book, :has_read))
      and patron.also_gave_up.has(book) == @remarks.has((book, :abandoned))
      and patron.declined.has(book)
        == (@remarks.has((book, :passed)) or @remarks.has((book, :set_aside)))
  }
}

proof fn mentioned_is_not_new(visit: Visit, patron: Patron, book: Book) {
  require visit.is_told_by(patron), is_new_to(patron, book)
  claim not visit.mentions(book.id)
}
