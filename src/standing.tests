import ./chains { Chains, Correspondence }
import ./samples { ballot_of, choices_of, key, links_of, path_of, tree_of }
import ./translation { Translator }
import ./tree { Choice, Path }
import ./weights { Weight }

fn galaxy_tree() -> Tree { tree_of(["shape: smooth disk>bar irregular", "bar: yes no"]) }

// Shows the labels and the need, given groups of volunteers who each have a number, votes and a
// weight.
fn outcome(groups: [(Int, Str, Weight)], quorum: Quorum = 3) -> Text {
  var ballots = List<Ballot>()
  for (volunteers, words, weight) in groups {
    for _ in 0..volunteers { ballots.push(ballot_of(ballots.size, words, weight)) }
  }

  standing = of(galaxy_tree(), ballots, quorum)
  var shown = standing.labels.map((question, answer) => "{question}.{answer}")
  if standing.needs_votes is some(need) { shown.push("{need.question}:{need.reason.name}") }
  shown.join(" ")
}

test "a question needs its quorum of usable votes" {
  expect outcome([]) == "shape:too_few_votes"
  expect outcome([(2, "shape.smooth", 900), (1, "shape?smooth|disk", 500)]) == "shape:too_few_votes"
  expect outcome([(3, "shape.smooth", 100)]) == "shape.smooth"
}

test "weight decides, and a tie decides nothing" {
  expect outcome([(2, "shape.smooth", 300), (1, "shape.irregular", 601)]) == "shape.irregular"
  expect outcome([(2, "shape.smooth", 300), (1, "shape.irregular", 600)]) == "shape:no_clear_leader"
}

test "only the branch that the labels take is labeled, or needs votes" {
  expect outcome([(3, "shape.disk", 500)]) == "shape.disk bar:too_few_votes"
  expect outcome([(3, "shape.disk bar.no", 500)]) == "shape.disk bar.no"
  expect outcome([(3, "shape.disk bar.no", 500), (4, "shape.smooth", 500)]) == "shape.smooth"
  expect outcome([(3, "bar.no", 500)]) == "shape:too_few_votes"
}

test "a minority doesn't win because the majority's answer was split" {
  minority = (3, "shape.smooth", Weight(500))
  split = (30, "shape?disk|irregular", Weight(500))
  expect outcome([minority, split]) == "shape:no_clear_leader"
  expect outcome([minority, split, (4, "shape.irregular", 500)]) == "shape.irregular"
}

// ## Generated votes

type Small = Int where 0 <= it <= 5
data Cast { volunteer: Small, shape: Small, has_bar: Bool?, weight: Weight }

const shapes: List<Text> = [
  "shape.smooth",
  "shape.disk",
  "shape.disk",
  "shape.irregular",
  "shape?disk|irregular",
  "",
]

test "labels follow the branches as far as the need, and nobody counts twice" (casts: List<Cast>) {
  var ballots = List<Ballot>()
  for at, cast in casts {
    bar = match cast.has_bar {
      some(true) => "bar.yes"
      some(false) => "bar.no"
      none => ""
    }

    ballots.push(ballot_of(cast.volunteer, "{shapes[cast.shape]} {bar}", cast.weight, at))
  }

  standing = of(galaxy_tree(), ballots, 2)
  expect galaxy_tree().follow(Path { answers: standing.labels }) == standing.needs_votes?.question
  expect standing.volunteers == Set.of(casts.map(cast => cast.volunteer)).size
  for _, counted in standing.counts {
    expect 0 < counted.usable_votes() + counted.ambiguous.votes <= standing.volunteers
  }

  expect of(galaxy_tree(), ballots.reversed(), 2) == standing
}

// ## Old votes
// The questions a and b are merged into c, and their answers could each mean any of these.

const new_answers: List<Text> = ["c.p", "c.q", "c.r", "d.p"]

fn new_tree() -> Tree { tree_of(["c: p>d q r", "d: p q"]) }

fn two_questions() -> Tree { tree_of(["a: x>b y>b z", "b: x y"]) }

fn translator_of(links: Map<Choice, List<Choice>>, old_tree: Tree = two_questions()) -> Translator {
  trees = Map.of_pairs([(1, old_tree)])
  Translator(Chains(2, [Correspondence { earlier: 1, later: 2, answers: links }]), trees)
}

// Adds a ballot for each of some more newcomers, who all gave these answers under questionnaire 1.
fn add_ballots(
  edit ballots: List<Ballot>,
  edit translator: Translator,
  newcomers: Int,
  words: Str,
) {
  votes = Frozen.of(translator.translate(1, path_of(words)))
  for _ in 0..newcomers {
    ballots.push(Ballot { ..ballot_of(ballots.size, ""), votes })
  }
}

type NewAnswer = Int where 0 <= it <= 3
data OldAnswer { means: NewAnswer, or_else: List<NewAnswer> }

test "no label is given over a larger group who ruled it out" (
  old_answers: [OldAnswer; 4],
  sizes: [Small; 4],
) {
  var could_mean = Map<Text, List<Text>>()
  for at, name in ["a.x", "a.y", "b.x", "b.y"] {
    others = old_answers[at].or_else.first_items(2).map(other => new_answers[other])
    could_mean[name] = others + [new_answers[old_answers[at].means]]
  }

  lines = could_mean.map((name, onward) => "{name}: {onward.join(" ")}")
  links = links_of(lines.map(line => line[..]))
  var translator = translator_of(links)
  groups = ["a.x b.x", "a.x b.y", "a.y b.x", "a.y b.y"]
  var ballots = List<Ballot>()
  for at, words in groups { add_ballots(edit ballots, edit translator, sizes[at], words) }

  standing = of(new_tree(), ballots, 1)
  label = standing.labels.get("c") else return
  for at, words in groups {
    said = words.words().map(word => could_mean[word])
    is_for = said.any(onward => onward.all(new => new == "c.{label}"))
    is_against =
      said.any(onward => onward.any(new => new.starts_with("c.")) and not onward.has("c.{label}"))
    if is_against and not is_for { expect sizes[at] < standing.counts["c"].answers[label].votes }
  }
}

test "no label is given over a larger group who chose a dropped answer instead" {
  vague = each("c.p c.q", "c.p c.q c.r", "c.q c.r", "c.p d.p", "d.p", "")
  rival = each("c.p", "c.q", "c.p c.q", "c.p d.p")
  links = links_of(["a.x: {vague}", "b.x:", "b.y: {rival}"])
  var translator = translator_of(links)
  var most = List<Ballot>()
  add_ballots(edit most, edit translator, 2, "a.x b.x")
  for fresh in rival.words() {
    expect of(new_tree(), most + [ballot_of(2, fresh)], 1).labels.is_empty()
  }
}

// ## Dropped answers
// The question c is revised twice. Each time, an answer could mean any of these, or isn't listed.

const revisable: List<Text> = ["c.p", "c.q", "c.r"]
const revised_to: List<Text> = ["", "c.p", "c.q", "c.r", "c.p c.q"]

fn revision(earlier: Int, drawn: [Small; 3]) -> Correspondence {
  var lines = List<Text>()
  for at, name in revisable {
    if revised_to.get(drawn[at]) is some(onward) { lines.push("{name}: {onward}") }
  }

  Correspondence { earlier, later: earlier + 1, answers: links_of(lines.map(line => line[..])) }
}

test "a label outnumbers all whose answers were lost, and none of them vanishes" (
  drawn: [[Small; 3]; 2],
  sizes: [Small; 3],
) {
  (first, second) = (revision(1, drawn[0]), revision(2, drawn[1]))
  var translator =
    Translator(Chains(3, [first, second]), Map.of_pairs([(1, tree_of(["c: p q r"]))]))
  var ballots = List<Ballot>(), lost = 0
  for at, name in revisable {
    add_ballots(edit ballots, edit translator, sizes[at], name)
    onward = first.answers.get(choices_of(name)[0]) else []
    if onward.all(next => (second.answers.get(next) else []).is_empty()) { lost += sizes[at] }
  }

  standing = of(tree_of(["c: p q r"]), ballots, 1)
  label = standing.labels.get("c") else return
  counted = standing.counts["c"]
  expect counted.answers[label].votes > lost
  expect counted.usable_votes() + counted.ambiguous.votes == ballots.size
  expect counted.ambiguous.votes >= lost
}

// ## Moved answers
// Each old answer is dropped, or could mean up to two of `new_answers`.

fn drawn_links(names: Str, drawn: [List<NewAnswer>]) -> Map<Text, List<Text>> {
  var could_mean = Map<Text, List<Text>>()
  for at, name in names.words().list() {
    could_mean[name] = drawn[at].first_items(2).map(new => new_answers[new])
  }

  could_mean
}

// The labels that a galaxy gets over the heads of three volunteers who gave the old answers `most`,
// when two gave `few`. That leaves out any which the three support unambiguously.
fn labels_of_the_few(
  old_tree: Tree,
  could_mean: Map<Text, List<Text>>,
  most: Str,
  few: Str,
) -> List<Text> {
  lines = could_mean.map((name, onward) => "{name}: {onward.join(" ")}")
  links = links_of(lines.map(line => line[..]))
  var translator = translator_of(links, old_tree)
  var ballots = List<Ballot>()
  add_ballots(edit ballots, edit translator, 3, most)
  add_ballots(edit ballots, edit translator, 2, few)

  standing = of(new_tree(), ballots, 1)
  standing.labels
    .filter((question, answer) => standing.counts[question].answers[answer].votes < 3)
    .map((question, answer) => "{question}.{answer}")
}

test "no label is given over a larger group who chose its rival, wherever it went" (
  drawn: [List<NewAnswer>; 5],
) {
  could_mean = drawn_links("a.x a.y a.z b.x b.y", drawn)
  paths = ["a.x b.x", "a.x b.y", "a.y b.x", "a.y b.y", "a.z"]
  for most in paths {
    for few in paths {
      for label in labels_of_the_few(two_questions(), could_mean, most, few) {
        for chosen in most.words() {
          was_offered = could_mean.any((name, onward) => name[0] == chosen[0] and onward.has(label))
          if was_offered { expect could_mean[chosen].has(label) }
        }
      }
    }
  }
}

// ## Dropped questions
// The old questions are a, b, e and f. Each answer ends the path, or leads to any later one.

const old_questions: List<Text> = ["a", "b", "e", "f"]

fn drawn_tree(skips: [Small; 8]) -> Tree {
  lines = List.filled_by(4, at => {
    next = [0, 1].map(i => match old_questions.get(at + 1 + skips[2 * at + i] % 4) {
      some(question) => ">{question}"
      none => ""
    })

    "{old_questions[at]}: x{next[0]} y{next[1]}"
  })

  tree_of(lines.map(line => line[..]))
}

// Every way to go on from a question to the end, as a list of answers such as "a.x".
fn paths_from(tree: Tree, due: Key?) -> List<List<Text>> {
  question = tree.question(due else return [[]]) else panic("it's in the tree")
  question.answers.flat_map(answer => {
    paths_from(tree, answer.next).map(rest => ["{question.key}.{answer.key}"] + rest)
  })
}

test "no label is given over a larger group who turned away from it at a dropped answer" (
  skips: [Small; 8],
  drawn: [List<NewAnswer>; 8],
  is_dropped: [Bool; 8],
) {
  old_tree = drawn_tree(skips)
  onward = List.filled_by(8, at => if is_dropped[at] { [] } else { copy drawn[at] })
  could_mean = drawn_links("a.x a.y b.x b.y e.x e.y f.x f.y", onward)
  paths = paths_from(old_tree, key("a"))
  for most in paths {
    for few in paths {
      parting = few.find_where(said => not most.has(said)) else continue

      // The first answer that carries over on the way that only the few took.
      apart = few[parting..].find_where(said => not could_mean[said].is_empty()) else continue
      way = few[parting + 1..parting + apart + 1]
      if way.any(said => most.any(other => other[0] == said[0])) { continue }
      for label in labels_of_the_few(old_tree, could_mean, most.join(" "), few.join(" ")) {
        if could_mean[few[parting + apart]].has(label) {
          expect could_mean[most[parting]].has(label)
        }
      }
    }
  }
}
