fn pending(volunteer_id: Int, galaxy_id: Int, second: Int, path: Str = "") -> Pending {
  Pending {
    volunteer_id,
    galaxy_id,
    questionnaire_id: second / 10,
    cast_at: Moment.epoch() + 1s * second,
    path,
    is_classified: false,
    is_tested: false,
  }
}

fn grade_by_path(row: Pending) -> Bool? {
  if row.path == "" { none } else { row.path == "right" }
}

test "a repeat has the volunteer, galaxy and questionnaire of an earlier row or a stored vote" {
  firsts: List<Pending> = [pending(1, 1, 0), pending(1, 2, 0), pending(2, 1, 0), pending(2, 1, 10)]
  stored = Pending { ..pending(3, 1, 0), is_classified: true }
  expect without_repeats(firsts + [pending(2, 1, 11), stored]) == firsts
}

test "a galaxy tests a volunteer once, with the first row that can be graded" {
  rows = [
    pending(1, 1, 0),
    pending(1, 1, 10, "wrong"),
    pending(1, 1, 20, "right"),
    pending(2, 1, 20, "right"),
    Pending { ..pending(2, 2, 20, "right"), is_tested: true },
  ]

  expect tests_among(rows, grade_by_path) == [
    Test { volunteer_id: 1, galaxy_id: 1, taken_at: rows[1].cast_at, passed: false },
    Test { volunteer_id: 2, galaxy_id: 1, taken_at: rows[3].cast_at, passed: true },
  ]
}

test "a vote is weighed by its volunteer's last twenty tests before it, in any order given" {
  seconds_apart = each(0, 1)
  rows = List.filled_by(
    23,
    i => pending(2, i, i * seconds_apart, if i == 0 { "wrong" } else { "right" }),
  )
  others = [pending(1, 0, 0, "wrong"), pending(3, 0, 0, "wrong")]
  history = History(tests_among(rows + others, grade_by_path).reversed())
  expect [0, 1, 2, 20, 21].map(i => history.weight_of(rows[i])) == [500, 333, 500, 909, 954]
  expect history.weight_of(pending(2, 99, -1)) == 500
  expect history.weight_of(pending(4, 99, 99)) == 500
}
