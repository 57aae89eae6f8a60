// The words with which the page explains itself to the librarian.
import ./rules/book { Book, Branch, Holding }
import ./rules/histories { Connection }
import ./rules/needs { Needs }
import ./rules/verdict { Verdict }

pub fn verdict(given: Verdict, needs: Needs) -> Text {
  match given {
    :on_slip(number) => "Number {number} on the slip."
    :spare => "A spare on the slip."
    :barred(:named) => "Left off, because they've mentioned it."
    :barred(:abandoned_series) => "Left off, because they gave up on this series."
    :barred(:later_volume) => "Left off, because they have an earlier volume to read first."
    :no_lead => "Not a read-alike of any favorite so far."
    :doubtful => "Left off, because it's tied at least as firmly to the book they gave up on."
    :wrong_length => "A read-alike, but not the length they asked for."
    :no_large_print => "A read-alike, but no branch has it in large print."
    :not_on_shelf if needs.needs_large_print => {
      "A read-alike, but not on the large print shelf at {needs.branch.label}."
    }
    :not_on_shelf => "A read-alike, but not on the shelf at {needs.branch.label}."
    :missing => "A read-alike, but each copy that would do is marked missing."
    :same_author(rival) => author_is_taken(rival)
    :too_slow(none) => "A read-alike, but left off for books that they can have sooner."
    :too_slow(some(rival)) => "{author_is_taken(rival)} They can have that one sooner."
    :runner_up => "A good runner-up."
  }
}

fn author_is_taken(rival: Book) -> Text {
  "A read-alike, but its author is already on the slip with {rival.title}."
}

pub fn facts(book: Book) -> Text {
  var parts = [book.byline, book.genre.label, "{book.pages.with_commas()} pages"].map(it => "{it}")
  if book.volume is some(volume) { parts.push("{volume.series}, book {volume.number}") }
  parts.join(" · ")
}

pub fn copies_at(book: Book, branch: Branch, needs: Needs) -> Text {
  held = book.holdings.filter(holding => holding.branch == branch)
  if held.is_empty() { return "No copy" }

  states = held.map(holding => {
    state = if needs.is_missing(book, holding) {
      "missing"
    } else if holding.is_on_shelf {
      "in"
    } else {
      "out"
    }

    if holding.is_large_print { "Large print {state}" } else { "Regular {state}" }
  })

  states.join(" · ")
}

pub fn which_copy(holding: Holding) -> Text {
  "{holding.branch.label}, {if holding.is_large_print { "large print" } else { "regular print" }}"
}

// The lift is rounded down, so that a connection which just misses the mark never seems to meet it.
pub fn times(connection: Connection) -> Text {
  tenths = 10 * connection.together * connection.all_borrowers
    / (connection.from_borrowers * connection.to_borrowers)
  "{tenths / 10}.{tenths % 10}×"
}

pub fn about(people: F64) -> Text {
  people.to_fixed(if people < 100.0 { 1 } else { 0 })
}
