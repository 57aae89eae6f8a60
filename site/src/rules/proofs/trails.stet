// The search only sees trails, and the claims speak of the histories. This joins the two.
part of leads

// The trail says of each book just what a count of the histories does.
spec fn Trail.is_true_to(self, histories: Histories) -> Bool {
  every via: Book {
    @connections.has(via.id) == histories.are_connected(@named.id, via.id)
      and @is_strong(via) == go_together(histories, @named, via)
      and if @connections.get(via.id) is some(connection) {
        connection.from == @named.id and connection.to == via.id and histories.bear_out(connection)
      }
  }
}

spec fn Trail.has_link(self, link: Link) -> Bool {
  link.named == @named and @connections.get(link.via.id) == link.connection
}

spec fn Trail.is_strong(self, via: Book) -> Bool {
  @connections.get(via.id) is some(connection) and counts_of(connection).is_half_again()
}

spec fn Trail.is_first_strong(self, via: Book, volumes: [Book]) -> Bool {
  volumes.has(via) and @is_strong(via) and every other in volumes {
    if @is_strong(other) { is_no_later(via, other) }
  }
}

spec fn is_outweighed(favorites: [Trail], dropped: Trail?, volumes: [Book]) -> Bool {
  trail = dropped else return false
  any via in volumes {
    trail.is_first_strong(via, volumes)
      and outweighs(counts_of(trail.connections[via.id]), favorites, volumes)
  }
}

spec fn outweighs(counts: Counts, favorites: [Trail], volumes: [Book]) -> Bool {
  every trail in favorites {
    every via in volumes {
      if trail.is_first_strong(via, volumes) {
        counts.is_as_firm_as(counts_of(trail.connections[via.id]))
      }
    }
  }
}

spec fn are_behind(volumes: [Book], book: Book, library: Library, patron: Patron) -> Bool {
  (every via in volumes { library.books.has(via) and counts_toward(via, book, patron) })
    and every via in library.books {
      if counts_toward(via, book, patron) { volumes.has(via) }
    }
}

spec fn are_trails_of(trails: [Trail], books: [Book], histories: Histories) -> Bool {
  (every trail in trails { books.has(trail.named) and trail.is_true_to(histories) })
    and every book in books {
      any trail in trails { trail.named == book }
    }
}

// Weighing the trails comes to the same as weighing the counts in the histories.
proof fn trails_rule_out(
  book: Book,
  volumes: [Book],
  favorites: [Trail],
  dropped: Trail?,
  library: Library,
  patron: Patron,
) {
  require are_behind(volumes, book, library, patron),
    are_trails_of(favorites, patron.loved, library.histories)
  require dropped?.named == patron.gave_up
  require if dropped is some(trail) { trail.is_true_to(library.histories) }
  claim is_outweighed(favorites, dropped, volumes) == is_ruled_out(book, library, patron)

  trail = dropped else return
  prove every via in library.books {
    trail.is_first_strong(via, volumes) == is_tie(trail.named, via, book, library, patron)
  }

  prove every via in volumes {
    if trail.is_strong(via) {
      outweighs(counts_of(trail.connections[via.id]), favorites, volumes) == outweighs_favorites(
        counts_for(library.histories, trail.named, via),
        book,
        library,
        patron,
      )
    }
  } by {
    trails_outweighed(
      counts_of(trail.connections[via.id]),
      book,
      volumes,
      favorites,
      library,
      patron,
    )
  }
}

proof fn trails_outweighed(
  counts: Counts,
  book: Book,
  volumes: [Book],
  favorites: [Trail],
  library: Library,
  patron: Patron,
) {
  require are_behind(volumes, book, library, patron),
    are_trails_of(favorites, patron.loved, library.histories)
  claim outweighs(counts, favorites, volumes) == outweighs_favorites(counts, book, library, patron)

  prove every trail in favorites {
    every via in library.books {
      trail.is_first_strong(via, volumes) == is_tie(trail.named, via, book, library, patron)
    }
  } by {
    first_strong_is_tie(trail, via, book, volumes, library, patron)
  }
}

proof fn first_strong_is_tie(
  trail: Trail,
  via: Book,
  book: Book,
  volumes: [Book],
  library: Library,
  patron: Patron,
) {
  require are_behind(volumes, book, library, patron), trail.is_true_to(library.histories)
  claim trail.is_first_strong(via, volumes) == is_tie(trail.named, via, book, library, patron)
}

// A thin connection has no effect on the leads, or on their scores.
pub proof fn leads_hide_thin_connections(one: Library, other: Library, patron: Patron) {
  require one.books == other.books, one.histories.differ_only_thinly(other.histories)
  claim if one.leads_for(patron) returns first and other.leads_for(patron) returns second {
    identical(first, second)
  }

  prove every named: Book {
    if Trail(one.histories, named) returns first and Trail(other.histories, named) returns second {
      identical(first, second)
    }
  } by {
    connections_hide_thin_ones(one.histories, other.histories, named.id)
  }
}

// A card reads the same whether nine people borrowed a pair or nobody did.
pub proof fn evidence_hides_thin_connections(
  one: Library,
  other: Library,
  book: Book,
  patron: Patron,
) {
  require one.books == other.books, one.histories.differ_only_thinly(other.histories)
  claim if one.evidence_on(book, patron) returns first
      and other.evidence_on(book, patron) returns second {
    identical(first, second)
  }

  prove every named: Book {
    if Trail(one.histories, named) returns first and Trail(other.histories, named) returns second {
      identical(first, second)
    }
  } by {
    connections_hide_thin_ones(one.histories, other.histories, named.id)
  }
}
