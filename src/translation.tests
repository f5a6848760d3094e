import ./chains { Correspondence }
import ./samples { key, links_of, path_of, tree_of }

fn linking(earlier: Int, later: Int, lines: [Str]) -> Correspondence {
  Correspondence { earlier, later, answers: links_of(lines) }
}

// Translates from questionnaire 1. An ambiguous vote is shown as "shape?disk|irregular", or as
// "shape?" if it leaves no answer open.
fn translated(
  words: Str,
  target: Int,
  correspondences: [Correspondence],
  old_questions: [Str] = ["a: x y z", "b: x y z", "e: x y", "bar: weak strong"],
) -> Text {
  offered = tree_of(["a: x y", "b: x y", "c: p q r s", "d: p q"])
  trees = Map.of_pairs([(1, tree_of(old_questions))])
  var translator = Translator(Chains(target, correspondences), trees)
  votes = translator.translate(1, path_of(words))
  shown = votes.map((question, vote) => match vote {
    :supports(answer) => "{question}.{answer}"
    :ambiguous(:only(answers)) => "{question}?{answers.keys().sorted().join("|")}"
    :ambiguous(open) => {
      answers =
        (offered.question(question) else panic("it's offered")).answers.map(each => each.key)
      "{question}?{answers.filter(answer => open.has(answer)).join("|")}"
    }
  })

  shown.sorted().join(" ")
}

test "a vote under the target is taken as it is" {
  expect translated("a.x b.y", 1, [linking(1, 2, ["a.x: c.z"])]) == "a.x b.y"
}

test "an answer is carried by a correspondence, and never by its key" {
  expect translated("a.x b.y", 2, [linking(1, 2, ["a.x: c.z"])]) == "c.z"
}

test "an answer that could mean several supports none" {
  expect translated("a.x", 2, [linking(1, 2, ["a.x: a.p a.q"])]) == "a?p|q"
  expect translated("a.x", 2, [linking(1, 2, ["a.x: a.p b.q"])]) == "a?p b?q"
  expect translated("a.x", 2, [linking(1, 2, ["a.x: a.p a.p"])]) == "a.p"
}

test "a split that's merged again is no longer ambiguous" {
  split = linking(1, 2, ["a.x: a.p a.q"])
  expect translated("a.x", 3, [split, linking(2, 3, ["a.p: a.z", "a.q: a.z"])]) == "a.z"
}

test "a split stays ambiguous when one of its halves is dropped" {
  split = linking(1, 2, ["a.x: a.p a.q"])
  expect translated("a.x", 3, [split, linking(2, 3, ["a.p: a.z", "a.q:"])]) == "a?z"
}

test "a direct correspondence carries a distinction past a revision that lacked it" {
  direct = linking(1, 3, ["bar.weak: bar.weak"])
  steps = [linking(1, 2, ["bar.weak: bar.yes"]), linking(2, 3, ["bar.yes: bar.weak bar.strong"])]
  expect translated("bar.weak", 3, steps) == "bar?strong|weak"
  expect translated("bar.weak", 3, [direct, steps[0], steps[1]]) == "bar.weak"
  expect translated("bar.weak", 2, [direct, steps[0], steps[1]]) == "bar.yes"
}

test "a dead end is skipped, but an answer that has no counterpart stays left out" {
  steps = [linking(1, 2, ["a.x: a.x"]), linking(2, 4, ["a.x: a.x"])]
  expect translated("a.x", 4, [steps[0], steps[1], linking(1, 3, ["a.x: a.y"])]) == "a.x"
  expect translated("a.x", 4, [steps[0], steps[1], linking(1, 3, ["a.x:"])]) == ""
}

test "a dropped answer votes against all the answers of each question that its rivals could reach" {
  expect translated("a.x", 2, [linking(1, 2, ["a.x:", "a.y: c.p", "b.x: e.p"])]) == "c?"
  expect translated("a.x", 2, [linking(1, 2, ["a.x:", "a.y: c.p d.p", "a.z: e.p"])]) == "c? d? e?"
  expect translated("a.x", 2, [linking(1, 2, ["a.x:", "a.y:", "b.x: e.p"])]) == ""
}

test "an answer is dropped by a dead end too, and its rivals are those that it was offered with" {
  steps = [linking(1, 2, ["a.x: b.x", "a.y: e.y"]), linking(2, 3, ["e.y: c.p", "a.y: d.p"])]
  expect translated("a.x", 3, steps) == "c?"
}

test "a dropped answer narrows an ambiguous vote but no other, and two cast just one" {
  merged = [linking(1, 2, ["a.x:", "a.y: c.p d.p", "b.x: c.p", "b.y: c.p c.q", "b.z:"])]
  expect translated("a.x b.x", 2, merged) == "c.p d?"
  expect translated("a.x b.y", 2, merged) == "c?q d?"
  expect translated("a.x b.z", 2, merged) == "c? d?"
}

test "each dropped answer rules out all that its rivals could mean, however vaguely" {
  merged = [linking(1, 2, ["a.x: c.p c.q c.r c.s", "b.x:", "b.y: c.p c.q", "e.x:", "e.y: c.r"])]
  expect translated("a.x b.x", 2, merged) == "c?r|s"
  expect translated(each("a.x b.x e.x", "e.x b.x a.x"), 2, merged) == "c?s"
}

test "an answer rules out what its rivals could mean on a question that it says nothing of" {
  moved = [linking(1, 2, ["a.x: d.p", "a.y: c.p", "a.z: c.q d.q", "b.x:", "b.y:"])]
  expect translated(each("a.x", "a.x b.x"), 2, moved) == "c?r|s d.p"
  expect translated("a.y", 2, moved) == "c.p d?"
  expect translated("a.z", 2, moved) == "c?q d?q"
}

test "a moved answer narrows an ambiguous vote but no other" {
  moved = ["a.x: d.p", "a.y: c.p", "b.x: c.p", "b.y: c.p c.q", "e.x: d.p", "e.y: c.r"]
  expect translated("a.x b.x", 2, [linking(1, 2, moved)]) == "c.p d.p"
  expect translated("a.x b.y", 2, [linking(1, 2, moved)]) == "c?q d.p"
  expect translated("a.x e.x", 2, [linking(1, 2, moved)]) == "c?q|s d.p"
}

test "a dropped answer still counts against all of a question's answers, beside a moved one" {
  links = [linking(1, 2, ["a.x: d.p", "a.y: c.p", "b.x:", "b.y: c.q"])]
  expect translated(each("a.x b.x", "b.x a.x"), 2, links) == "c? d.p"
}

test "a dropped rival stands for the answers that it led to, and so on through dropped ones" {
  asked = ["a: x y>b", "b: x>e y>f z", "e: x y", "f: x y"]
  links = [linking(1, 2, ["b.x:", "b.y: c.p", "b.z:", "e.x: d.p", "e.y:", "f.x: a.x", "f.y: a.y"])]
  expect translated("a.x", 2, links, asked) == "c? d?"
  expect translated("a.y b.z", 2, links, asked) == "c? d?"
  expect translated("a.y b.y f.x", 2, links, asked) == "a.x c.p d?q"
}

test "a rival stands for nothing if it carries over, or the volunteer answered what it led to" {
  (asked, onward) = (["a: x y>b z>e", "b: x>e y", "e: x y"], ["e.x: c.p c.q", "e.y: c.q"])
  expect translated("a.x", 2, [linking(1, 2, ["a.y: d.p", "a.z: d.q"] + onward)], asked) == "d?"
  expect translated(each("a.z e.x", "a.y b.x e.x"), 2, [linking(1, 2, onward)], asked) == "c?p|q"
}

test "answers that stand for a dropped rival narrow an ambiguous vote but no other" {
  asked = ["a: x>b y>b", "b: x y>e", "e: x y"]
  links = [linking(1, 2, ["a.x: c.p c.q", "a.y: c.p", "e.x: c.p", "e.y:"])]
  expect translated("a.x b.x", 2, links, asked) == "c?q"
  expect translated("a.y b.x", 2, links, asked) == "c.p"
}

test "merged questions make one vote" {
  merged = [linking(1, 2, ["a.x: c.p", "a.y: c.p c.q", "b.x: c.p", "b.y: c.q"])]
  expect translated("a.x b.x", 2, merged) == "c.p"
  expect translated("a.y b.y", 2, merged) == "c.q"
  expect translated("a.x b.y", 2, merged) == "c?"
}

test "an old answer isn't a vote if another could only mean other answers to its question" {
  merged = [linking(1, 2, ["a.x: c.p", "b.x: c.q c.r", "b.y: c.p c.q", "b.z: c.q d.q"])]
  expect translated("a.x b.x", 2, merged) == "c? d?p"
  expect translated("a.x b.y", 2, merged) == "c.p d?p"
  expect translated("a.x b.z", 2, merged) == "c.p d?q"
}

test "a vague answer doesn't reopen what another ruled out" {
  merged = [linking(1, 2, ["a.x: c.p c.q c.r", "b.x: c.q c.r", "b.y: c.r c.s", "b.z: c.q d.q"])]
  expect translated("a.x b.x", 2, merged) == "c?q|r d?p"
  expect translated("a.x b.y", 2, merged) == "c?r d?p"
  expect translated("a.x b.z", 2, merged) == "c?q d?q"
}

test "a long history of splits is translated quickly" {
  history = List.filled_by(200, i => linking(i + 1, i + 2, ["a.x: a.x a.y", "a.y: a.x a.y"]))
  expect translated("a.x", 201, history) == "a?x|y"
}

// ## A plain model
// Four questionnaires each have the questions a and b, with the answers x and y.

type Small = Int where 0 <= it <= 3
const names: List<Text> = ["a.x", "a.y", "b.x", "b.y"]
data Link { one: Small, other: Small, answer: Small, onward: List<Small> }

// Every chain's end, with "" for one that stops short of questionnaire 4. It's none for a dead end.
fn model_ends(recorded: Map<(Int, Int, Int), List<Small>>, at: Int, answer: Int) -> List<Text>? {
  if at == 4 { return [names[answer]] }
  for later in reverse at + 1..5 {
    onward = recorded.get((at, later, answer)) else continue
    if onward.is_empty() { return [""] }
    chains = onward.map(next => model_ends(recorded, later, next))
    if chains.any(ends => ends is not none) { return chains.flat_map(ends => ends else [""]) }
  }

  none
}

test "translation agrees with following every chain" (links: List<Link>, a: Bool, b: Bool?) {
  var recorded = Map<(Int, Int, Int), List<Small>>()
  for link in links {
    (earlier, later) = (min(link.one, link.other) + 1, max(link.one, link.other) + 1)
    if earlier < later {
      recorded[(earlier, later, link.answer)] = copy link.onward.first_items(2)
    }
  }

  correspondences = recorded.map(((earlier, later, answer), onward) => {
    linking(earlier, later, ["{names[answer]}: {onward.map(next => names[next]).join(" ")}"])
  })

  // If the volunteer didn't answer b, only the rival of their answer to a led to it.
  var given: List<Int> = [if a { 0 } else { 1 }]
  if b is some(is_x) {
    given.push(if is_x { 2 } else { 3 })
  }

  asked = if b is not none { "a: x>b y>b" } else if a { "a: x y>b" } else { "a: x>b y" }
  ends = given.map(answer => model_ends(recorded, 1, answer) else [""])

  // Each question has two answers, so an answer's rival is its neighbor in `names`.
  var rivals = given.map(answer => model_ends(recorded, 1, answer ^ 1) else [])
  if b is none and rivals[0].all(end => end == "") {
    rivals[0] = [2, 3].flat_map(answer => model_ends(recorded, 1, answer) else [])
  }

  var expected = List<Text>()
  for question in ["a", "b"] {
    against = [0, 1][..given.size].filter(at => {
      not ends[at].any(end => end.starts_with(question))
        and rivals[at].any(end => end.starts_with(question))
    })

    ruled_out = against.flat_map(at => rivals[at])
    possible = names.filter(name => name.starts_with(question) and ends.any(all => all.has(name)))
    certain = possible.filter(name => ends.any(all => all.all(end => end == name)))
    if certain.size == 1 {
      expected.push(certain[0])
    } else if not possible.is_empty() {
      about_it = ends.filter(all => all.any(end => end.starts_with(question)))
      open = possible.filter(name => about_it.all(all => all.has(name)) and not ruled_out.has(name))
      expected.push("{question}?{open.map(name => name[2..]).join("|")}")
    } else if against.any(at => ends[at].all(end => end == "")) {
      expected.push("{question}?")
    } else if not against.is_empty() {
      open = names.filter(name => name.starts_with(question) and not ruled_out.has(name))
      expected.push("{question}?{open.map(name => name[2..]).join("|")}")
    }
  }

  words = given.map(answer => names[answer]).join(" ")
  expect translated(words, 4, correspondences, [asked, "b: x y"]) == expected.join(" ")
}

// ## Every history of four questionnaires

// This doesn't say which chain is followed, so it can't share that rule's mistakes. No link says
// that an answer has no counterpart.
test "an answer gets a vote just when some chain takes it or its rival to the target" {
  var correspondences = List<Correspondence>()
  var chains = ["a.x", "a.y"].map(start => Set.of([(1, Text(start))]))
  for (earlier, later) in [(1, 2), (1, 3), (1, 4), (2, 3), (2, 4), (3, 4)] {
    (from, onward) = each(("b.x", "b.x"), ("a.x", "a.x"), ("a.x", "a.x a.y"), ("a.y", "a.x"))
    correspondences.push(linking(earlier, later, ["{from}: {onward}"]))
    for edit reached in chains {
      if not reached.has((earlier, from)) { continue }
      for next in onward.words() { reached.add((later, next)) }
    }
  }

  arrives = chains.map(reached => reached.any(((at, _)) => at == 4))
  vote = translated("a.x", 4, correspondences)
  expect (vote != "") == (arrives[0] or arrives[1])
  expect (vote == "a?") == (arrives[1] and not arrives[0])
}
