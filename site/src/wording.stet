// The sentences that are printed on the slip.
import ./rules/book { Book, Branch, Holding }
import ./rules/finder { Findings }
import ./rules/slip { Pick, slip_size }

// Where a copy is, for someone who's standing in `here`.
pub fn whereabouts(holding: Holding, here: Branch) -> Text {
  if not holding.is_on_shelf { return "On loan from {holding.branch.label}: place a hold" }
  if holding.branch == here {
    "On the shelf"
  } else {
    "At {holding.branch.label}: ask us to fetch it"
  }
}

pub fn series_advice(book: Book) -> Text? {
  volume = try book.volume
  opening = if volume.number == 1 { "Start here" } else { "Next for you" }
  "{opening}: {volume.series}, book {volume.number}"
}

// What to tell her when the slip isn't full.
pub fn shortfall(count: Int) -> Text {
  match count {
    0 => "Nothing fits this time."
    1 => "Only one book fits this time."
    else => "Only {count} books fit this time."
  }
}

// The slip as plain text.
pub fn slip_text(findings: Findings) -> Text {
  here = findings.needs.branch
  var parts: List<Text> = ["Your next reads, from {here.label} Library"]
  for at, pick in findings.slip.picks { parts.push("{at + 1}. {pick_text(pick, here)}") }
  if findings.slip.picks.size < slip_size { parts.push(shortfall(findings.slip.picks.size)) }
  parts.join("\n\n")
}

fn pick_text(pick: Pick, here: Branch) -> Text {
  book = pick.lead.book
  var lines: List<Text> = [
    "{book.title}, by {book.byline}",
    "{pick.shelf_mark()} · {whereabouts(pick.holding, here)}",
  ]
  if series_advice(book) is some(advice) { lines.push(advice) }
  lines.push("Because you loved {pick.lead.reason.named.title}")
  lines.join("\n   ")
}
