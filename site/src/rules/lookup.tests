import ../sample/catalog { books, entries }

fn titles(typed: Str) -> List<Text> { look_up(books, typed).map(book => book.title) }

test "words may come in any order, from the title or the author" {
  expect titles("miller song") == ["The Song of Achilles"]
  expect titles("  MILLER ") == ["Circe", "The Song of Achilles"]
}

test "accents and punctuation don't have to be typed" {
  expect titles("toibin") == ["Brooklyn"]
  expect titles("handmaid’s tale") == ["The Handmaid's Tale", "The Testaments"]
  expect titles("moby dick") == ["Moby-Dick"]
  expect titles("angels and demons") == ["Angels & Demons"]
}

test "a title that starts that way comes first, and a series is in order" {
  expect titles("nightingale") == ["The Nightingale", "The Bear and the Nightingale"]
  expect titles("langdon") == ["Angels & Demons", "The Da Vinci Code"]
}

test "every book is found by its own title" {
  for book in books { expect titles(book.title).first_items(3).has(book.title) }
}

test "nothing is found for nothing" {
  expect titles("") == [] and titles(" ?") == [] and titles("zzz") == []
}

test "a book is found as people write it" {
  expect titles("Circe by Madeline Miller") == ["Circe"]
  expect titles("CS Lewis") == ["Till We Have Faces"]
  expect titles("“Rebecca” (du Maurier)") == ["Rebecca"]
}

test "every book is found by its title and author, however they're joined or the initials are spaced" {
  set_time_limit(120s)
  book = books[each(0..books.size)]
  title = book.title
  initials = book.byline.words().list().filter(word => word.size == 2 and word.ends_with("."))
  names = book.byline.words().list().filter(word => not initials.has(word))
  unspaced = "{initials.join("").replace(".", "")} {names.join(" ")}"
  for author in [book.byline, unspaced] {
    for typed in ["{title}, by {author}", "“{title}” ({author})", "{author}—\"{title}\""] {
      expect titles(typed).has(title)
    }
  }
}

test "initials match with or without their dots and spaces, and a surname run together" {
  for typed in ["T.J. Klune", "T. J. Klune", "TJ Klune"] {
    expect titles(typed) == ["The House in the Cerulean Sea"]
  }

  for typed in ["AJ Fikry", "The Storied Life of AJ Fikry"] {
    expect titles(typed) == ["The Storied Life of A. J. Fikry"]
  }

  expect titles("le guin").size == 4
  expect titles("leguin") == titles("le guin") and titles("LeGuin") == titles("le guin")
  expect titles("lecarre") == ["Tinker Tailor Soldier Spy", "The Honourable Schoolboy"]
  expect titles("dumaurier") == ["Rebecca"] and titles("HMart") == ["Crying in H Mart"]
}

// Writes each run of initials again, with `between` among its letters and `after` at its end.
fn respaced(text: Str, between: Str, after: Str) -> Text {
  var written = "", letters = List<Text>()
  for word in text.words() {
    if word.size == 2 and word.bytes.all(letter => letter is 'A'..='Z' | '.') {
      for letter in word.replace(".", "").chars { letters.push("{letter}") }
    } else {
      written.add("{letters.join(between)}{if letters.is_empty() { "" } else { after }}{word} ")
      letters.clear()
    }
  }

  written
}

test "every book is found however the initials in its title and its authors' names are written" {
  set_time_limit(120s)
  (between, after) = (each("", " ", ".", ". "), each("", " ", ".", ". "))
  for book in books {
    cover = "{book.title} {book.byline}"
    if respaced(cover, "|", "|").has('|') {
      expect titles(respaced(cover, between, after)).has(book.title)
    }
  }
}

test "every book is found by each surname that's two words, run together" {
  for entry in entries {
    for name in entry.authors.split_text(" & ") {
      surname = name.cut(',').0
      joined = surname.replace(" ", "").replace("-", "")
      if joined != surname { expect titles(joined) == titles(surname) }
    }
  }
}

test "a first name's initial may be run together with the middle ones" {
  expect titles("GRR Martin") == ["A Game of Thrones", "A Clash of Kings"]
  expect titles("G.R.R. Martin") == titles("GRR Martin")
    and titles("UK LeGuin") == titles("le guin")
}

test "a book that only matches when it's respaced never displaces one that matches as it is" {
  expect titles("dum") == ["The Count of Monte Cristo", "Rebecca"]
  expect titles("leg") == ["Legends & Lattes"] + titles("le guin")
}

test "a byline with its dots closed up is a plain match, and isn't listed last" {
  found = titles("sa")
  expect found.find("Leviathan Wakes") is some(corey)
    and found.find("Whose Body?") is some(sayers)
    and corey < sayers
  expect titles("stjohn") == titles("mandel") and titles("mandel").has("Station Eleven")
}

test "other words aren't run together, and misspellings and extra words aren't forgiven" {
  for typed in ["madelinemiller", "gonegirl", "athousand", "Station 11", "The Gone Girl", "Cerce"] {
    expect titles(typed) == []
  }
}
