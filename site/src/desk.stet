// The state of the desk. Nothing that a patron says is saved, or put in the address.
import ./rules/book { Book }
import ./rules/finder
import ./rules/needs { Needs }
import ./rules/visit { Slot, Visit }
import ./sample/borrowers { sample_library }
import ./sample/patrons { Example }

pub live library = sample_library()

pub var visit = Example.club.visit()

// Counts the patrons, so that a view can drop what was half typed for the last one.
pub var turn = 0

pub live findings = finder.search(@library, @visit.patron(), Needs {}, [])
pub live has_favorite = not @findings.patron.loved.is_empty()

pub fn name(slot: Slot, book: Book) { @visit.name(slot, book) }

pub fn clear(slot: Slot) { @visit.clear(slot) }

pub fn begin(next: Visit) {
  @visit = next
  @turn += 1
}
