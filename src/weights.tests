import ./samples { key, path_of }

expect weight_after([true]) == 666
expect weight_after([false]) == 333
expect weight_after([true, false, true]) == 600
expect weight_after([true; 20]) == 954
expect weight_after([false; 20]) == 45

test "a failure is forgotten after twenty more tests" {
  expect weight_after([false] + List.filled(19, true)) == 909
  expect weight_after([false] + List.filled(20, true)) == 954
}

test "a path is graded on the known answers that it meets" {
  known = Map<Key, Vote>.of_pairs([
    (key("shape"), :supports(key("disk"))),
    (key("bar"), :supports(key("yes"))),
    (key("arms"), :ambiguous(Set.of([key("two"), key("three")]))),
  ])

  expect grade(known, path_of("shape.disk bar.yes arms.four")) == true
  expect grade(known, path_of("shape.disk bar.no")) == false
  expect grade(known, path_of("shape.smooth")) == false
  expect grade(known, path_of("arms.two color.red")) is none
}
