import ./samples { ballot_of, tree_of }

test "a volunteer's latest ballot is kept, whatever order they come in" {
  (before, after) = (ballot_of(7, "a.x", 400, 1), ballot_of(7, "a.y", 600, 2))
  other = ballot_of(8, "a.x")
  expect latest_of_each([before, other, after]) == [after, other]
  expect latest_of_each([after, other, before]) == [after, other]
}

test "of a volunteer's ballots under one questionnaire, the first by date and then by order is kept" {
  (first, tied) = (ballot_of(7, "a.x", 400), ballot_of(7, "a.y", 500))
  later = Ballot { ..ballot_of(7, "a.y", 600), cast_at: Moment.epoch() + 1s }
  expect latest_of_each([first, later, tied]) == [first]
  expect latest_of_each([later, first, tied]) == [first]
}

test "ambiguous votes are counted apart from every answer" {
  ballots = [
    ballot_of(1, "a.x", 900),
    ballot_of(2, "a.x b.y", 100),
    ballot_of(3, "a?x|y", 700),
    ballot_of(4, "b.x"),
  ]

  tally = count(tree_of(["a: x y"]).questions[0], ballots)
  expect tally.answers.values() == [Count { votes: 2, weight: 1000 }, Count {}]
  expect tally.ambiguous == Count { votes: 1, weight: 700 }
}
