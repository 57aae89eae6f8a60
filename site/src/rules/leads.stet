// Follows the connections from a patron's favorites to the books that could be offered to her.
import ./affinity { Counts, beats_popularity, counts_of, is_as_firm, strength }
import ./book { Book, BookId }
import ./histories { Connection, Histories, connections_hide_thin_ones }
import ./patron { Patron, is_open_to }
import ./read_alikes {
  counts_for, counts_toward, go_together, is_no_later, is_read_alike, is_ruled_out, is_tie,
  leads_through, outweighs_favorites,
}

part proofs/trails

pub data Library { books: List<Book>, histories: Histories }

// The evidence that ties a book that she named to a suggestion. `via` is the suggestion itself, or
// another volume of its series.
pub data Link { named: Book, via: Book, connection: Connection }

pub data Lead {
  book: Book,
  // The link from the favorite that points here most strongly.
  reason: Link,
  score: Int,
  // The book that she gave up on points here at least as firmly as any favorite does.
  is_doubtful: Bool,
}

// What the histories say about one book that she named and another book, if they may say anything.
pub data Evidence { named: Book, is_loved: Bool, link: Link? }

// A book that she named, and its connections.
type Trail { named: Book, connections: Map<BookId, Connection> }

fn Trail.new(histories: Histories, named: Book) -> Trail {
  claim result.named == named and result.is_true_to(histories)

  Trail { named, connections: histories.connections(named.id) }
}

// The connection to the earliest of `volumes` that beats popularity, or else to the earliest at
// all.
fn Trail.link_to(self, volumes: [Book]) -> Link? {
  claim if result is some(link) { volumes.has(link.via) and @has_link(link) }
  claim (result is none) == every via in volumes { not @connections.has(via.id) }
  claim every via in volumes {
    if @is_strong(via) {
      result is some(link) and @is_strong(link.via) and is_no_later(link.via, via)
    }
  }

  links = volumes.filter_map(via => {
    Link { named: @named, via, connection: try @connections.get(via.id) }
  })

  links.min_by(
    link => (not beats_popularity(link.connection), link.via.place_in_series(), link.via.id)
  )
}

fn Trail.strong_link_to(self, volumes: [Book]) -> Link? {
  claim if result is some(link) { @has_link(link) and @is_first_strong(link.via, volumes) }
  claim (result is none) == every via in volumes { not @is_strong(via) }
  claim every via in volumes {
    if @is_first_strong(via, volumes) { result?.connection == @connections[via.id] }
  }

  link = try @link_to(volumes)
  if beats_popularity(link.connection) { link } else { none }
}

pub fn Library.volumes_before(self, book: Book) -> List<Book> {
  series = @books.filter(other => other.shares_series(book))
  earlier = series.filter(other => other.place_in_series() < book.place_in_series())
  earlier.sorted_by(other => other.place_in_series())
}

// The books whose connections count toward `book`. A series is judged by all that she has left of
// it, so a connection to its third volume can bring her to its first.
fn volumes_behind(book: Book, books: [Book], patron: Patron) -> List<Book> {
  claim every via in result {
    counts_toward(via, book, patron) and (via == book or books.has(via))
  }

  claim every via in books {
    if counts_toward(via, book, patron) { result.has(via) }
  }

  if book.volume is none { return [book] }
  books.filter(other => other.shares_series(book) and not patron.has_named(other))
}

// Every book that's open to her and that a favorite points to, best first.
pub fn Library.leads_for(self, patron: Patron) -> List<Lead> {
  claim every lead in result { is_sound(lead, self, patron) }
  claim every lead in result { lead.is_doubtful == is_ruled_out(lead.book, self, patron) }
  claim every book in @books {
    if is_read_alike(book, self, patron) {
      any lead in result { lead.book == book }
    }
  }

  // The histories have no say, except through the trails of the books that she named.
  claim trails_of(patron, @histories) returns _
  claim if trails_of(patron, @histories) returns trails {
    identical(result, follow(trails.0, trails.1, @books, patron))
  }

  (favorites, dropped) = trails_of(patron, @histories)
  leads = follow(favorites, dropped, @books, patron)
  prove every lead in leads { lead.is_doubtful == is_ruled_out(lead.book, self, patron) } by {
    trails_rule_out(
      lead.book,
      volumes_behind(lead.book, @books, patron),
      favorites,
      dropped,
      self,
      patron,
    )
  }

  leads
}

fn trails_of(patron: Patron, histories: Histories) -> (List<Trail>, Trail?) {
  (
    patron.loved.map(book => Trail(histories, book)),
    patron.gave_up.map(book => Trail(histories, book)),
  )
}

// This is given the trails and not the histories, so nothing else can sway it.
fn follow(favorites: [Trail], dropped: Trail?, books: [Book], patron: Patron) -> List<Lead> {
  claim every lead in result {
    volumes = volumes_behind(lead.book, books, patron)
    books.has(lead.book)
      and is_open_to(patron, lead.book)
      and lead_to(lead.book, volumes, favorites, dropped) == lead
  }

  claim every book in books {
    if is_open_to(patron, book) {
      if lead_to(book, volumes_behind(book, books, patron), favorites, dropped) is some(lead) {
        result.has(lead)
      }
    }
  }

  leads = books.filter_map(book => {
    if patron.bar_to(book) is not none { return none }
    lead_to(book, volumes_behind(book, books, patron), favorites, dropped)
  })

  leads.sorted_by(lead => -lead.score)
}

// Each favorite adds its strength, and the book that she gave up on takes away half of its own.
fn lead_to(book: Book, volumes: [Book], favorites: [Trail], dropped: Trail?) -> Lead? {
  claim (result is none) == every trail in favorites {
    every via in volumes { not trail.is_strong(via) }
  }

  claim if result is some(lead) {
    lead.book == book and any trail in favorites {
      trail.has_link(lead.reason) and trail.is_first_strong(lead.reason.via, volumes)
    }
  }

  claim if result is some(lead) {
    lead.is_doubtful == is_outweighed(favorites, dropped, volumes)
  }

  reasons = strong_links(favorites, volumes)
  reason = try reasons.max_by(link => strength(link.connection))
  warning = dropped?.strong_link_to(volumes)
  prove if warning is some(against) {
    reasons.all(link => counts_of(against.connection).is_as_firm_as(counts_of(link.connection)))
      == outweighs(counts_of(against.connection), favorites, volumes)
  }

  doubt = warning.map(link => strength(link.connection)) else 0
  Lead {
    book,
    reason,
    score: reasons.sum(link => strength(link.connection)) - doubt / 2,
    is_doubtful: warning is some(against)
      and reasons.all(link => is_as_firm(against.connection, link.connection)),
  }
}

fn strong_links(trails: [Trail], volumes: [Book]) -> List<Link> {
  claim result.is_empty() == every trail in trails {
    every via in volumes { not trail.is_strong(via) }
  }

  claim every link in result {
    any trail in trails {
      trail.has_link(link) and trail.is_first_strong(link.via, volumes)
    }
  }

  claim every trail in trails {
    every via in volumes {
      if trail.is_first_strong(via, volumes) {
        any link in result { link.connection == trail.connections[via.id] }
      }
    }
  }

  trails.filter_map(trail => trail.strong_link_to(volumes))
}

// The links that `book` was judged by, weak ones included, for the librarian to look at.
pub fn Library.evidence_on(self, book: Book, patron: Patron) -> List<Evidence> {
  // No row rests on a thin connection. Its figures are the true ones, for this book or its series.
  claim every row in result {
    if row.link is some(link) {
      link.named == row.named
        and is_borne_out(link, @histories)
        and (link.via == book or counts_toward(link.via, book, patron))
    }
  }

  // A row is withheld only if the two books have too few borrowers to show.
  claim every row in result {
    if row.link is none and @books.has(book) { not @histories.are_connected(row.named.id, book.id) }
  }

  // A read-alike's row is for the volume that the search counted.
  claim if is_open_to(patron, book) and @books.has(book) {
    every row in result {
      every via in @books {
        if is_tie(row.named, via, book, self, patron) { row.link?.via.id == via.id }
      }
    }
  }

  // The rows are for her favorites and the book that she gave up on, and say which is which.
  claim every row in result {
    if row.is_loved { patron.loved.has(row.named) } else { patron.gave_up == row.named }
  }

  volumes: List<Book> = if patron.bar_to(book) is none {
    volumes_behind(book, @books, patron)
  } else {
    [book]
  }

  var asked = patron.loved.map(named => (named, true))
  if patron.gave_up is some(named) { asked.push((named, false)) }
  asked.retain(((named, _)) => named.id != book.id)
  asked.map(((named, is_loved)) => {
    Evidence { named, is_loved, link: Trail(@histories, named).link_to(volumes) }
  })
}

// The book is open to her, and its reason ties one of her favorites to it or to its series.
pub spec fn is_sound(lead: Lead, library: Library, patron: Patron) -> Bool {
  reason = lead.reason
  library.books.has(lead.book)
    and is_open_to(patron, lead.book)
    and patron.loved.has(reason.named)
    and is_tie(reason.named, reason.via, lead.book, library, patron)
    and is_borne_out(reason, library.histories)
}

// Enough people really did borrow both books, and the link's figures are the true ones.
spec fn is_borne_out(link: Link, histories: Histories) -> Bool {
  histories.are_connected(link.named.id, link.via.id)
    and link.connection.from == link.named.id
    and link.connection.to == link.via.id
    and histories.bear_out(link.connection)
}
