import ./fixtures { held_as, large_here, novel, on_central_shelf, on_loan }

const large_at_harbor = Holding { ..large_here, branch: :harbor }

fn lengths_allowing(pages: Int) -> List<Length> {
  Length.all.filter(length => Needs { length }.allows_length(Book { ..novel(1), pages }))
}

test "each book has just one length, and both ends of a range are allowed" {
  expect lengths_allowing(each(1, 299)) == [Length.unlimited, :short]
  expect lengths_allowing(each(300, 449)) == [Length.unlimited, :medium]
  expect lengths_allowing(each(450, 5000)) == [Length.unlimited, :long]
}

test "large print on this shelf has to be one and the same copy" {
  book = held_as(novel(1), [on_central_shelf, large_at_harbor])
  needs = Needs { needs_large_print: true, reach: :here_only }
  expect needs.best_copy(book) is none
  expect Needs { ..needs, branch: :harbor }.best_copy(book) == large_at_harbor
  expect Needs { ..needs, reach: each(Reach.here_first, :any_branch) }.best_copy(book)
    == large_at_harbor
}

test "large print is left for those who need it, unless it's the only copy in" {
  expect Needs {}.best_copy(held_as(novel(1), [large_here, on_central_shelf])) == on_central_shelf
  expect Needs {}.best_copy(held_as(novel(1), [on_loan, large_here])) == large_here
}

test "someone who can wait still gets the copy that's soonest to hand" {
  patient = Needs { reach: each(Reach.here_first, :any_branch) }
  expect patient.best_copy(held_as(novel(1), [on_loan, large_at_harbor, large_here])) == large_here
  expect patient.best_copy(held_as(novel(1), [on_loan, large_at_harbor])) == large_at_harbor
  expect patient.best_copy(held_as(novel(1), [on_loan])) == on_loan
  expect patient.best_copy(held_as(novel(1), [])) is none
}

test "a missing copy isn't offered at any branch, though the book's other copies are" {
  needs = Needs {
    branch: Branch.all[each(0..3)],
    reach: each(Reach.here_first, :any_branch),
    missing: [MissingCopy { book: 1, holding: on_central_shelf }],
  }

  expect needs.best_copy(novel(1)) is none and needs.best_copy(novel(2)) == on_central_shelf
  expect needs.best_copy(held_as(novel(1), [on_central_shelf, large_here])) == large_here
  expect needs.best_copy(held_as(novel(1), [on_central_shelf, on_loan])) == on_loan
}
