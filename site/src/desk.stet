// The state of the desk. Nothing that a patron says is saved, or put in the address.
import storage
import ./rules/book { Book, Branch }
import ./rules/finder
import ./rules/needs { Needs }
import ./rules/visit { Slot, Visit }
import ./sample/borrowers { sample_library }
import ./sample/patrons { Example }

pub live library = sample_library()

pub var visit = Example.club.visit()

// The branch belongs to the desk and not to a patron, so it's the one thing that's saved.
live saved_branch = storage.slot("branch", "central")
var wishes = Needs {}
pub live needs = Needs { ..@wishes, branch: Branch.from_name(@saved_branch.value) else :central }

// Counts the patrons, so that a view can drop what was half typed for the last one.
pub var turn = 0

pub live findings = finder.search(@library, @visit.patron(), @needs, [])
pub live has_favorite = not @findings.patron.loved.is_empty()

pub fn name(slot: Slot, book: Book) { @visit.name(slot, book) }

pub fn clear(slot: Slot) { @visit.clear(slot) }

pub fn narrow(next: Needs) { @wishes = next }

pub fn move_to(branch: Branch) { @saved_branch.set(branch.name) }

pub fn begin(next: Visit) {
  @visit = next
  @wishes = Needs {}
  @turn += 1
}
