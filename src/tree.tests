import ./samples { path_of, tree_of }

// Two branches meet again at the last question.
fn galaxy_tree() -> Tree {
  tree_of(["shape: smooth>odd disk>bar star", "bar: yes>odd no>odd", "odd: yes no"])
}

test "branches may meet again" { galaxy_tree().check() }

test "a tree that can't be answered is refused" {
  expect tree_of([]).check() fails :no_questions
  expect tree_of(["a: x>a y", "a: x y"]).check() fails :repeated_question("a")
  expect tree_of(["a: x"]).check() fails :too_few_answers("a")
  expect tree_of(["a: x x"]).check() fails :repeated_answer("a")
  expect tree_of(["a: x>nowhere y"]).check() fails :next_is_not_later("a")
  expect tree_of(["a: x>a y"]).check() fails :next_is_not_later("a")
  expect tree_of(["a: x>b y", "b: x>a y"]).check() fails :next_is_not_later("b")
  expect tree_of(["a: x y", "b: x y"]).check() fails :unreachable("b")
}

test "a path may stop early, and says what's next" {
  expect galaxy_tree().follow(path_of("")) == "shape"
  expect galaxy_tree().follow(path_of("shape.disk")) == "bar"
  expect galaxy_tree().follow(path_of("shape.star")) is none
}

test "a path off the branches is refused" {
  tree = galaxy_tree()
  expect tree.follow_to_end(path_of("shape.disk bar.no")) fails :unanswered("odd")
  expect tree.follow_to_end(path_of("shape.square")) fails :unknown_answer("shape")
  expect tree.follow_to_end(path_of("shape.star bar.no")) fails :not_asked("bar")
  expect tree.follow_to_end(path_of("shape.star color.red")) fails :not_asked("color")
}

test "of all the ways to answer, just the whole paths are accepted" {
  words = [
    each("", "shape.smooth", "shape.disk", "shape.star"),
    each("", "bar.yes", "bar.no"),
    each("", "odd.yes"),
  ].join(" ")
    .words()
    .list()
    .join(" ")

  var is_accepted = true
  galaxy_tree().follow_to_end(path_of(words)) catch _ { is_accepted = false }
  expect is_accepted
    == [
      "shape.star",
      "shape.smooth odd.yes",
      "shape.disk bar.yes odd.yes",
      "shape.disk bar.no odd.yes",
    ].has(words)
}
