test "every book has a title of its own, an author and a copy" {
  expect books.size == 291
  expect Set.of(books.map(book => book.title)).size == books.size
  expect books.all(book => not book.authors.is_empty() and not book.holdings.is_empty())
}

test "every series has each of its volumes once, from the first" {
  for book in books {
    volume = book.volume else continue
    numbers = books.filter(other => other.shares_series(book)).filter_map(it => it.volume?.number)
    expect numbers.sorted() == List.filled_by(numbers.size, i => i + 1)
    expect numbers.has(volume.number)
  }

  expect entries.all(entry => (entry.series is none) == (entry.volume is none))
}

test "a call number has the section or the Dewey number, and three letters of the surname" {
  expect titled("Persuasion").call_number == "FIC AUS"
  expect titled("Brooklyn").call_number == "FIC TOI"
  expect titled("Post Captain").call_number == "FIC OBR"
  expect titled("A Wizard of Earthsea").call_number == "SFF LEG"
  expect titled("The Library Book").call_number == "027.4 ORL"
}

test "a joint book is by both of its authors" {
  joint = titled("Good Omens")
  expect joint.byline == "Terry Pratchett and Neil Gaiman"
  expect joint.shares_author(titled("Guards! Guards!"))
  expect joint.shares_author(titled("The Ocean at the End of the Lane"))
}

test "a pen name stays on the cover, but counts as the person behind it" {
  expect titled("The Silkworm").byline == "Robert Galbraith"
  expect titled("The Silkworm").shares_author(titled("Harry Potter and the Sorcerer's Stone"))
  expect titled("The Long Walk").shares_author(titled("The Shining"))
}
