import ./samples { links_of, path_of }
import ./chains { Correspondence }

expect weight_after([true]) == 666
expect weight_after([false]) == 333
expect weight_after([true, false, true]) == 600
expect weight_after([true; 20]) == 954
expect weight_after([false; 20]) == 45

test "a failure is forgotten after twenty more tests" {
  expect weight_after([false] + List.filled(19, true)) == 909
  expect weight_after([false] + List.filled(20, true)) == 954
}

// The known answers are under questionnaire 1, and the path is under 2.
fn graded(known: Str, links: [Str], words: Str) -> Bool? {
  chains = Chains(2, [Correspondence { earlier: 1, later: 2, answers: links_of(links) }])
  grade(chains, 1, path_of(known), path_of(words))
}

test "a path is graded on the known answers that it meets" {
  known = "shape.disk bar.yes arms.some"
  links = ["shape.disk: shape.disk", "bar.yes: bar.yes", "arms.some: arms.two arms.three"]
  expect graded(known, links, "shape.disk bar.yes arms.three") == true
  expect graded(known, links, "shape.disk bar.yes arms.four") == false
  expect graded(known, links, "shape.disk bar.no") == false
  expect graded(known, links, "shape.smooth") == false
  expect graded(known, links, "arms.two color.red") == true
  expect graded(known, links, "color.red") is none
}

test "a known answer that could mean answers to two questions tests nobody, but the others do" {
  links = ["a.x: c.p d.p", "b.x: c.q c.r"]
  expect graded("a.x", links, each("c.p", "c.q", "c.q d.q")) is none
  expect graded("a.x b.x", links, "c.q d.q") == true
  expect graded("a.x b.x", links, "c.p d.p") == false
}

test "a dropped known answer tests nobody, though it would cast a vote" {
  links = ["a.x:", "a.y: c.p", "b.x: c.q c.r"]
  expect graded("a.x", links, each("c.p", "c.q")) is none
  expect graded("a.x b.x", links, "c.q") == true
}

test "known answers that disagree about one question still test the others" {
  (known, links) = ("a.x b.x e.x", ["a.x: c.p", "b.x: c.q c.r", "e.x: d.p d.q"])
  expect graded(known, links, each("c.p", "c.q", "c.s")) is none
  expect graded(known, links, "c.s d.p") == true
  expect graded(known, links, "c.p d.r") == false
}

const some_answers: List<Text> = [
  "c.p", "c.q", "c.r", "c.p c.q", "c.p c.r", "c.q c.r", "c.p c.q c.r",
]

test "however a known answer is split, and split again, its parts pass and all else fails" {
  parts = each(some_answers)
  onward = Map.of(parts.words().list(), part => (Text(part), each(some_answers)))
  lines = onward.map((part, next) => "{part}: {next}")
  chains = Chains(3, [
    Correspondence { earlier: 1, later: 2, answers: links_of(["a.x: {parts}"]) },
    Correspondence { earlier: 2, later: 3, answers: links_of(lines.map(line => line[..])) },
  ])

  for said in ["c.p", "c.q", "c.r", "c.s"] {
    is_part = onward.any((_, next) => next.words().has(said))
    expect grade(chains, 1, path_of("a.x"), path_of(said)) == is_part
  }
}
