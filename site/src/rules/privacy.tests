// Takes every thin connection out of a library, and looks for any trace of that in what the page is
// given to draw.
import random
import ./finder { search }
import ./fixtures { crowded_books, crowded_histories, some_needs, some_patron }
import ./histories { Histories }
import ./leads { Library }
import ./line { Line }
import ./plot { dots_for }
import ./shelving { shelve }

test "nothing changes if each thinly shared pair is borrowed by two people instead" (seed: u32) {
  var rng = random.new(seed)
  (books, histories) = (crowded_books(edit rng), crowded_histories(edit rng))
  var people = Map<List<Int>, Int>()
  for history in histories { people.get_or_insert(history.keys(), 0) += 1 }

  var paired = List<Set<Int>>(), apart = List<Set<Int>>()
  for history in histories {
    paired += [history, Set<Int>()]
    if history.keys() is [first, second] and people[history.keys()] < 10 {
      apart += [Set.of([first]), Set.of([second])]
    } else {
      apart += [history, Set<Int>()]
    }
  }

  expect paired != apart
  rng.shuffle(edit apart)
  (one, other) = (
    Library { books, histories: Histories(paired) },
    Library { books, histories: Histories(apart) },
  )
  (patron, needs) = (some_patron(books, edit rng), some_needs(books, edit rng))
  (seen, twin) = (search(one, patron, needs, Line {}), search(other, patron, needs, Line {}))
  expect seen == twin and shelve(seen) == shelve(twin)
  expect one.histories.loan_count() == other.histories.loan_count()
  for book in books {
    expect one.evidence_on(book, patron) == other.evidence_on(book, patron)
    expect dots_for(book, one, seen.slip) == dots_for(book, other, twin.slip)
  }
}
