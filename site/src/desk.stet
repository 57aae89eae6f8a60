// The state of the desk. Nothing that a patron says is saved, or put in the address.
import storage
import ./rules/book { Book, Branch }
import ./rules/draft { Draft }
import ./rules/needs { Filters, MissingCopy }
import ./rules/pick { Pick }
import ./rules/visit { Remark, Slot, Visit }
import ./sample/borrowers { sample_library }
import ./sample/patrons { Example }

pub live library = sample_library()

pub var visit = Example.club.visit()

// Only an empty slot has one.
var drafts = Map<Slot, Draft>()

// The branch belongs to the desk and not to a patron, so it's the one thing that's saved. When
// another tab changes it, the slip is chosen afresh, as in `move_to`.
live saved_branch = storage.slot("branch", "central", on.outside_change: @visit.choose_afresh())

// These belong to the desk too, and last until the page is reloaded.
var missing: List<MissingCopy> = []

pub var filters = Filters {}

pub live needs = @filters.at_desk(Branch.from_name(@saved_branch.value) else :central, @missing)

// Counts the patrons, so that a view can start over for each.
pub var turn = 0

pub live findings = @visit.findings(@library, @needs)
pub live is_opening_example = @turn == 0 and @visit == Example.club.visit()
pub live has_favorite = not @findings.patron.loved.is_empty()

// The book whose card is showing. Until one is chosen, that's the first on the slip.
var chosen: Book? = none
pub live shown: Book? = @chosen else @findings.slip.picks.first()?.lead.book

pub fn show(book: Book) { @chosen = book }

pub fn draft_in(slot: Slot) -> Draft { @drafts.get(slot) else Draft.blank() }

pub fn type_in(slot: Slot, text: Str) { @drafts[slot] = Draft(@library.books, text) }

pub fn first_unrecorded_slot() -> Slot? {
  Slot.all.first_where(slot => draft_in(slot).status(@visit) == :unrecorded)
}

// These change the question, so each has the slip chosen afresh around the hand-picked books.

pub fn name(slot: Slot, book: Book) {
  @visit.name(slot, book)
  after_slot_change()
}

pub fn love(book: Book) {
  @visit.love(book)
  after_slot_change()
}

pub fn vacate(slot: Slot) {
  @visit.vacate(slot)
  after_slot_change()
}

// What was typed in a slot that's now filled is dropped, and the card goes back to the first book.
fn after_slot_change() {
  @visit.choose_afresh()
  @drafts.retain((slot, _) => @visit.book_in(slot) is none)
  @chosen = none
}

pub fn set_has_read(book: Book, has_read: Bool) {
  if has_read { @visit.note(book, :has_read) } else { @visit.erase(book, :has_read) }
  @visit.choose_afresh()
}

pub fn narrow(next: Filters) {
  if next == @filters { return }
  @filters = next
  @visit.choose_afresh()
}

pub fn move_to(branch: Branch) {
  @saved_branch.set(branch.name)
  @visit.choose_afresh()
}

pub fn release(book: Book) { @visit.release(book) }

pub fn clear_mark(mark: MissingCopy) {
  @missing.retain(other => other != mark)
  @visit.choose_afresh()
}

pub fn begin(next: Visit) {
  @visit = next
  @drafts = Map()
  @filters = Filters {}
  @chosen = none
  @turn += 1
}

// These are about one suggestion, and leave the others where they are.

pub fn strike(book: Book, remark: Remark) { @visit.strike(book, remark, @findings.slip) }

pub fn mark_missing(pick: Pick) {
  before = @findings.slip
  @missing.push(MissingCopy { book: pick.lead.book.id, holding: pick.holding })
  @visit.strike_copy(pick.lead.book, @needs, before)
}

pub fn put_on_slip(book: Book) { @visit.put_on_slip(book, @findings) }

pub fn take_back(book: Book, remark: Remark) {
  before = @findings
  @visit.erase(book, remark)
  @visit.settle_take_back(before, @findings)
}
