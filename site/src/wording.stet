// The sentences that are printed on the slip.
import ./rules/book { Book, Branch, Holding }
import ./rules/finder { Findings }
import ./rules/pick { Pick }
import ./rules/slip { Slip, slip_size }

pub const spares_heading = "Or try, on the shelf today"

pub data Part { key has_requests: Bool, heading: Text?, first_number: Int, picks: List<Pick> }

// A slip with no request is one part, with no heading.
pub fn parts_of(slip: Slip) -> List<Part> {
  here = slip.picks.filter(pick => not pick.is_request())
  requests = slip.picks.filter(pick => pick.is_request())
  heading: Text? = if requests.is_empty() { none } else { "On the shelf today" }
  parts = [
    Part { has_requests: false, heading, first_number: 1, picks: here },
    Part {
      has_requests: true,
      heading: "Ask at the desk",
      first_number: here.size + 1,
      picks: requests,
    },
  ]
  parts.filter(part => not part.picks.is_empty())
}

// Where a copy is, for someone who's standing in `here`.
pub fn whereabouts(holding: Holding, here: Branch) -> Text {
  if not holding.is_on_shelf { return "On loan from {holding.branch.label}: place a hold" }
  if holding.branch == here {
    "On the shelf"
  } else {
    "At {holding.branch.label}: ask us to fetch it"
  }
}

pub fn series_advice(book: Book) -> Text? {
  volume = try book.volume
  opening = if volume.number == 1 { "Start here" } else { "Next for you" }
  "{opening}: {volume.series}, book {volume.number}"
}

// What to tell her when the slip isn't full.
pub fn shortfall(count: Int) -> Text {
  match count {
    0 => "Nothing fits this time."
    1 => "Only one book fits this time."
    else => "Only {count} books fit this time."
  }
}

// The slip as plain text.
pub fn slip_text(findings: Findings) -> Text {
  here = findings.needs.branch
  var blocks: List<Text> = ["Your next reads, from {here.label} Library"]
  for part in parts_of(findings.slip) {
    if part.heading is some(heading) { blocks.push(heading) }
    for at, pick in part.picks {
      blocks.push("{part.first_number + at}. {pick_text(pick, here)}")
    }
  }

  if not findings.spares.is_empty() { blocks.push(spares_heading) }
  for spare in findings.spares { blocks.push(pick_text(spare, here)) }
  if findings.slip.picks.size < slip_size { blocks.push(shortfall(findings.slip.picks.size)) }
  blocks.join("\n\n")
}

fn pick_text(pick: Pick, here: Branch) -> Text {
  book = pick.lead.book
  var lines: List<Text> = [
    "{book.title}, by {book.byline}",
    "{pick.shelf_mark()} · {whereabouts(pick.holding, here)}",
  ]
  if series_advice(book) is some(advice) { lines.push(advice) }
  lines.push("Because you loved {pick.lead.reason.named.title}")
  lines.join("\n   ")
}
