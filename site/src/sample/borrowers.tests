import ../rules/affinity { beats_popularity }
import ../rules/finder { search }
import ../rules/line { Line }
import ../rules/needs { Needs }
import ../rules/patron { Patron }
import ./catalog { titled }

test "a lottery draws each position in proportion to its weight" {
  var rng = random.new(1)
  lottery = Lottery([0, 1, 0, 3])
  draws = List.filled_by(4000, _ => lottery.draw(edit rng))
  expect not draws.has(0) and not draws.has(2)
  expect 900 < draws.count(it => it == 1) < 1100
}

test "the histories are the same every time, and have only the catalog's books" {
  histories = made_up_histories()
  expect histories.size == 12_000 and histories == made_up_histories()
  expect histories.all(history => history.all(id => 0 <= id < books.size))
}

test "a bestseller shares many borrowers with an unrelated book, and still isn't a read-alike" {
  connections = sample_library().histories.connections(titled("Pachinko").id)
  bestseller = connections.get(titled("Harry Potter and the Sorcerer's Stone").id)
    else panic("they're connected")
  kindred = connections.get(titled("The Mountains Sing").id) else panic("they're connected")
  expect bestseller.together > 2 * kindred.together
  expect beats_popularity(kindred) and not beats_popularity(bestseller)
}

test "a forgotten book has too few borrowers to lead anywhere" {
  patron = Patron { loved: [titled("Lolly Willowes")] }
  expect search(sample_library(), patron, Needs {}, Line {}).leads == []
}
