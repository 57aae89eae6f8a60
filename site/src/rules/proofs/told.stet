// Carries the search's rules, which are about a Patron, back to what was said at the desk.
part of visit

proof fn mentioned_is_not_new(visit: Visit, patron: Patron, book: Book) {
  require visit.is_told_by(patron), is_new_to(patron, book)
  claim not visit.mentions(book.id)

  prove every slot, other in visit.named { other.id != book.id } by {
    prove patron.loved.has(other) or patron.gave_up == other by { cases slot }
  }

  prove every noted in visit.remarks { noted.0.id != book.id } by {
    prove patron.also_read.has(noted.0)
        or patron.also_gave_up.has(noted.0)
        or patron.declined.has(noted.0) by {
      cases noted.1
    }
  }
}

proof fn finished_volumes_agree(visit: Visit, patron: Patron, series: Str, number: Int) {
  require visit.is_told_by(patron)
  claim visit.has_finished(series, number) == is_finished(patron, series, number)

  prove every book in patron.loved + patron.also_read { visit.says(book, :has_read) }
  prove every book: Book {
    if visit.says(book, :has_read) { (patron.loved + patron.also_read).has(book) }
  }
}
