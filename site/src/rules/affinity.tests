import ./fixtures { borrowing }

// The connection between two books among 1,000 people.
fn pair(both: Int, first: Int, second: Int) -> Connection {
  neither = 1000 - first - second + both
  histories = borrowing([(both, [1, 2]), (first - both, [1]), (second - both, [2]), (neither, [])])
  histories.connections(1).get(2) else panic("the pair has enough borrowers")
}

fn lift(connection: Connection) -> F64 { F64(connection.together) / expected(connection) }

test "the prediction is what two unrelated books would share" {
  connection = pair(30, 100, 50)
  expect expected(connection) == 5.0 and lift(connection) == 6.0
}

test "half again as many as predicted is enough, and one fewer isn't" {
  expect beats_popularity(pair(30, 100, 200))
  expect not beats_popularity(pair(29, 100, 200))
}

test "a bestseller's many shared borrowers are worth nothing" {
  expect not beats_popularity(pair(80, 100, 800))
  expect strength(pair(80, 100, 800)) == 0
}

test "a doubling, after the caution is added, is worth 1,000 points" {
  expect strength(pair(26, 100, 100)) == 1000
}

test "a solid connection outranks a thin one with a higher ratio" {
  (solid, thin) = (pair(60, 100, 100), pair(10, 100, 12))
  expect lift(thin) > lift(solid) and strength(solid) > strength(thin)
}
