import ./rules/fixtures { in_series, novel, on_central_shelf, on_loan }

test "a copy is here, elsewhere or out" {
  expect whereabouts(on_central_shelf, :central) == "On the shelf"
  expect whereabouts(on_central_shelf, :harbor) == "At Central: ask us to fetch it"
  expect whereabouts(on_loan, :central) == "On loan from Central: place a hold"
}

test "a series says whether she's starting it or going on with it" {
  expect series_advice(in_series(1, "Saga", 1)) == "Start here: Saga, book 1"
  expect series_advice(in_series(2, "Saga", 2)) == "Next for you: Saga, book 2"
  expect series_advice(novel(3)) is none
}
