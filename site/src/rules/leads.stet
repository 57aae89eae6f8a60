// Follows the connections from a patron's favorites to the books that could be offered to her.
import ./affinity { beats_popularity, strength }
import ./book { Book, BookId }
import ./histories { Connection, Histories, privacy_threshold }
import ./patron { Patron, is_open_to }

pub data Library { books: List<Book>, histories: Histories }

// The evidence that ties a book that she named to a suggestion. `via` is the suggestion itself, or
// another volume of its series.
pub data Link { named: Book, via: Book, connection: Connection }

pub data Lead {
  book: Book,
  // The link from the favorite that points here most strongly.
  reason: Link,
  score: Int,
  // The book that she gave up on points here at least as strongly as that favorite does.
  is_doubtful: Bool,
}

// What the histories say about one book that she named and another book, if they may say anything.
pub data Evidence { named: Book, is_loved: Bool, link: Link? }

// A book that she named, and its connections.
type Trail { named: Book, connections: Map<BookId, Connection> }

fn Trail.new(histories: Histories, named: Book) -> Trail {
  Trail { named, connections: histories.connections(named.id) }
}

// The connection to the earliest of `volumes` that beats popularity, or else to the earliest at
// all.
fn Trail.link_to(self, volumes: [Book]) -> Link? {
  claim if result is some(link) {
    link.named == @named
      and volumes.has(link.via)
      and @connections.get(link.via.id) == link.connection
  }

  links = volumes.filter_map(via => {
    Link { named: @named, via, connection: try @connections.get(via.id) }
  })

  links.max_by(link => (beats_popularity(link.connection), -link.via.place_in_series()))
}

fn Trail.strong_link_to(self, volumes: [Book]) -> Link? {
  link = try @link_to(volumes)
  if beats_popularity(link.connection) { link } else { none }
}

pub fn Library.volumes_before(self, book: Book) -> List<Book> {
  series = @books.filter(other => other.shares_series(book))
  earlier = series.filter(other => other.place_in_series() < book.place_in_series())
  earlier.sorted_by(other => other.place_in_series())
}

// The books whose connections count toward `book`. A series is judged by all that she has left of
// it, so a connection to its third volume can bring her to its first.
fn Library.volumes_behind(self, book: Book, patron: Patron) -> List<Book> {
  if book.volume is none { return [book] }
  @books.filter(other => other.shares_series(book) and not patron.has_named(other))
}

// Every book that's open to her and that a favorite points to, best first.
pub fn Library.leads_for(self, patron: Patron) -> List<Lead> {
  claim every lead in result { is_sound(lead, self, patron) }
  claim every book in @books {
    if deserves_lead(book, self, patron) {
      any lead in result { lead.book == book }
    }
  }

  favorites = patron.loved.map(book => Trail(@histories, book))
  dropped = patron.gave_up.map(book => Trail(@histories, book))
  var leads = List<Lead>()
  for at, book in @books {
    invariant every seen in @books[..at] {
      if deserves_lead(seen, self, patron) {
        any lead in leads { lead.book == seen }
      }
    }

    invariant every lead in leads { is_sound(lead, self, patron) }

    if patron.bar_to(book) is not none { continue }
    lead = lead_to(book, @volumes_behind(book, patron), favorites, dropped) else continue
    leads.push(lead)
  }

  leads.sorted_by(lead => -lead.score)
}

// Each favorite adds its strength, and the book that she gave up on takes away half of its own.
fn lead_to(book: Book, volumes: [Book], favorites: [Trail], dropped: Trail?) -> Lead? {
  reasons = favorites.filter_map(trail => trail.strong_link_to(volumes))
  reason = try reasons.max_by(link => strength(link.connection))
  warning = dropped?.strong_link_to(volumes)
  doubt = warning.map(link => strength(link.connection)) else 0
  Lead {
    book,
    reason,
    score: reasons.sum(link => strength(link.connection)) - doubt / 2,
    is_doubtful: doubt >= strength(reason.connection),
  }
}

// The links that `book` was judged by, weak ones included, for the librarian to look at.
pub fn Library.evidence_on(self, book: Book, patron: Patron) -> List<Evidence> {
  volumes: List<Book> = if patron.bar_to(book) is none {
    @volumes_behind(book, patron)
  } else {
    [book]
  }

  var asked = patron.loved.map(named => (named, true))
  if patron.gave_up is some(named) { asked.push((named, false)) }
  asked.retain(((named, _)) => named.id != book.id)
  asked.map(((named, is_loved)) => {
    Evidence { named, is_loved, link: Trail(@histories, named).link_to(volumes) }
  })
}

// The book is open to her, and its reason ties one of her favorites to it or to its series.
pub spec fn is_sound(lead: Lead, library: Library, patron: Patron) -> Bool {
  library.books.has(lead.book)
    and is_open_to(patron, lead.book)
    and patron.loved.has(lead.reason.named)
    and (lead.reason.via == lead.book or lead.reason.via.shares_series(lead.book))
    and is_borne_out(lead.reason, library.histories)
}

// It's open to her, and a favorite has a connection of its own to it that beats popularity.
spec fn deserves_lead(book: Book, library: Library, patron: Patron) -> Bool {
  is_open_to(patron, book) and any favorite in patron.loved {
    library.histories.connections(favorite.id).get(book.id) is some(connection)
      and beats_popularity(connection)
  }
}

// Enough people really did borrow both books, and more of them than popularity would predict.
spec fn is_borne_out(link: Link, histories: Histories) -> Bool {
  connection = link.connection
  connection.from == link.named.id
    and connection.to == link.via.id
    and histories.bear_out(connection)
    and connection.together >= privacy_threshold
    and 2 * connection.together * connection.all_borrowers
      >= 3 * connection.from_borrowers * connection.to_borrowers
}
