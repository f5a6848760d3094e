// Known answers, the tests that they give volunteers, and the weights that those earn.
import keys
import sql
import tasks
import server/db { Schema }
import server/scenarios
import server/test_db
import ../database
import ../main
import ../samples { path_of }
import ./helpers/archives { OldVote, finish, import_of, old_vote, outcome }
import ./helpers/postgres { stored_weights }
import ./helpers/project {
  add_account, add_galaxy, add_known, add_questionnaire, add_votes, admin, classify,
  first_questions, first_to_second, post_account, post_questionnaire, put_known, put_links,
  questions_with_arms, questions_with_kind, revise, second_questions, server_keys, tests_of,
  unchanged, with_server, year,
}

with scenarios

with Keys, keys.KeyChecks = server_keys()

test "known answers follow the branches, may stop early, and are only for scientists" {
  with_server(() => {
    (galaxy, second) = (add_galaxy("M51"), add_questionnaire(second_questions))
    expect put_known(galaxy, second, "").status() == 400
    expect put_known(galaxy, second, "bar.yes").status() == 400
    expect put_known(galaxy, second, "shape.smooth").status() == 204
    expect put_known(galaxy, second, "shape.disk").status() == 204
    expect admin().get("/known-answers").text_at("items.0.path.answers.shape") == "disk"
    expect add_account("ann").get("/known-answers").status() == 403
    expect admin().delete("/known-answers/{galaxy}/{second}").status() == 204
    expect admin().get("/known-answers").int_at("items.size") == 0
  })
}

test "answers that are known under a future questionnaire test nobody, and are withdrawn with it" {
  with_server(() => {
    first = add_questionnaire(["shape: smooth featured"])
    future = post_questionnaire(["shape: smooth featured"], year(2100)).int_at("id")
    galaxy = add_known("M51", future, "shape.smooth")
    expect classify(add_account("ann"), galaxy, first, "shape.featured").status() == 201
    expect tests_of(2).is_empty()
    expect admin().delete("/questionnaires/{future}").status() == 204
    expect admin().get("/known-answers").int_at("items.size") == 0
  })
}

// ## Weights

test "each vote keeps the weight that earlier tests had earned" {
  with_server(() => {
    (ann, first) = (add_account("ann"), add_questionnaire(first_questions))
    _ = classify(ann, add_galaxy("a"), first, "shape.smooth")
    _ = classify(ann, add_known("b", first, "shape.smooth"), first, "shape.smooth")
    _ = classify(ann, add_known("c", first, "shape.star"), first, "shape.star")
    _ = classify(ann, add_known("d", first, "shape.star"), first, "shape.smooth")
    _ = classify(ann, add_galaxy("e"), first, "shape.smooth")
    _ = classify(add_account("bo"), add_galaxy("f"), first, "shape.smooth")
    expect stored_weights() == "500 500 666 750 600 500"

    tests = admin().get("/accounts/2/tests")
    expect tests.int_at("items.size") == 3 and tests.int_at("items.0.weight_after") == 600
    expect ann.get("/accounts/2/tests").status() == 403
    expect admin().get("/accounts/9/tests").status() == 404
  })
}

test "a weight rests on the latest twenty tests" {
  with_server(() => {
    (ann, first) = (add_account("ann"), add_questionnaire(first_questions))
    for i in 0..22 {
      words = if i == 0 { "shape.smooth" } else { "shape.star" }
      _ = classify(ann, add_known("known {i}", first, "shape.star"), first, words)
    }

    expect stored_weights().ends_with(" 909 954")
  })
}

test "a test's weight takes in the earlier ones, whichever page they're on" {
  with_server(() => {
    (ann, first) = (add_account("ann"), add_questionnaire(first_questions))
    for i in 0..23 {
      words = if i < 2 { "shape.smooth" } else { "shape.star" }
      _ = classify(ann, add_known("known {i}", first, "shape.star"), first, words)
    }

    newest = admin().get("/accounts/2/tests?limit=2")
    expect [0, 1].map(i => newest.int_at("items.{i}.weight_after")) == [954, 954]
    older = admin().get("/accounts/2/tests?limit=2&after={newest.text_at("next")}")
    expect [0, 1].map(i => older.int_at("items.{i}.weight_after")) == [909, 863]
  })
}

// The migrations of the build that listed tests by id, and stored a weight with each.
const steps_before_dated_tests = 24

test "tests that an older build stored are listed by date, and then by galaxy" {
  steps = database.Migrations.steps[..steps_before_dated_tests]
  old_rows: Sql = """
    insert into galaxy (name, image_url) values ('a', ''), ('b', ''), ('c', '');
    insert into accuracy_test (volunteer_id, galaxy_id, taken_at, passed, weight_after) values
      (1, 2, '2021-01-01Z', true, 666), (1, 1, '2021-01-01Z', true, 750), (1, 3, '2020-01-01Z', false, 600)
    """
  test_db.run(main.main, steps, inserts: [old_rows], () => {
    tests = admin().get("/accounts/1/tests")
    expect [0, 1, 2].map(i => tests.int_at("items.{i}.galaxy_id")) == [2, 1, 3]
    expect [0, 1, 2].map(i => tests.int_at("items.{i}.weight_after")) == [600, 500, 333]
  })
}

test "known answers are translated, and a galaxy tests each volunteer once" {
  with_server(() => {
    (ann, first) = (add_account("ann"), add_questionnaire(first_questions))
    (seen, fresh) = (add_known("a", first, "shape.smooth"), add_known("b", first, "shape.smooth"))
    (dropped, split) =
      (add_known("c", first, "shape.star"), add_known("d", first, "shape.featured"))
    _ = classify(ann, seen, first, "shape.smooth")

    second = add_questionnaire(second_questions)
    _ = put_links(first, second, first_to_second)
    for galaxy in [seen, dropped, fresh, split, add_galaxy("e")] {
      _ = classify(ann, galaxy, second, "shape.smooth")
    }

    expect stored_weights() == "500 666 666 666 750 600"
  })
}

test "tests that are taken at once each build on the one before" {
  with_server(() => {
    (ann, first) = (add_account("ann"), add_questionnaire(first_questions))
    known = ["a", "b", "c"].map(name => add_known(name, first, "shape.star"))
    statuses = simulate(only: [], () => {
      tasks.map_index(3, i => classify(ann, known[i], first, "shape.star").status())
    })

    expect statuses == [201, 201, 201] and stored_weights() == "500 666 750"
  })
}

// ## Known answers after a revision
// Each project has one galaxy.

// Each answer is given by a newcomer, and they're the project's first volunteers.
fn grades(questionnaire: Int, shapes: Str) -> List<Text> {
  for shape in shapes.words() { add_votes(1, questionnaire, "shape.{shape}") }
  List.filled_by(shapes.words().count(), i => tests_of(2 + i).first() else "not graded")
}

fn split_known_answer() -> Int {
  _ = add_known("M51", add_questionnaire(["shape: smooth featured"]), "shape.featured")
  revise(
    ["shape: smooth disk irregular"],
    ["shape.smooth: shape.smooth", "shape.featured: shape.disk shape.irregular"],
  )
}

test "a split known answer fails whoever contradicts it, and passes each of its parts" {
  with_server(() => {
    expect grades(split_known_answer(), "smooth disk irregular")
      == ["M51 failed 2027 333", "M51 passed 2027 666", "M51 passed 2027 666"]
  })
}

test "a split known answer tests nobody once one of its parts is dropped" {
  with_server(() => {
    _ = split_known_answer()
    third =
      revise(["shape: smooth disk"], unchanged("shape.smooth shape.disk") + ["shape.irregular:"])
    expect grades(third, "smooth disk") == ["not graded", "not graded"]
  })
}

fn merge_known_answers(featured_means: Str) -> Int {
  _ = add_known("M51", add_questionnaire(questions_with_arms), "shape.featured arms.no")
  revise(
    ["shape: smooth spiral ring lens"],
    [
      "shape.smooth: shape.smooth",
      "shape.featured: {featured_means}",
      "arms.yes: shape.spiral",
      "arms.no: shape.ring shape.lens",
    ],
  )
}

test "a path has to be right by each split known answer" {
  with_server(() => {
    second = merge_known_answers("shape.spiral shape.ring shape.lens")
    expect grades(second, "smooth spiral ring lens") == [
      "M51 failed 2027 333",
      "M51 failed 2027 333",
      "M51 passed 2027 666",
      "M51 passed 2027 666",
    ]
  })
}

test "nobody is tested where a split known answer and another leave no answer right" {
  with_server(() => {
    second = merge_known_answers("shape.spiral")
    for grade in grades(second, "smooth spiral ring lens") { expect grade == "not graded" }
  })
}

test "a galaxy's latest known answers grade, and an earlier pass stands" {
  with_server(() => {
    questions: List<Text> = ["shape: smooth featured"]
    galaxy = add_known("M51", add_questionnaire(questions), "shape.smooth")
    _ = revise(questions, unchanged("shape.smooth shape.featured"))
    third = revise(questions, unchanged("shape.smooth shape.featured"))
    add_votes(1, third, "shape.smooth")
    expect tests_of(2) == ["M51 passed 2027 666"]

    expect put_known(galaxy, third, "shape.featured").status() == 204
    add_votes(1, third, "shape.smooth")
    expect tests_of(3) == ["M51 failed 2027 333"]
    expect tests_of(2) == ["M51 passed 2027 666"]
  })
}

test "a path that ends at a new first question isn't tested, whether it's live or imported" {
  with_server(() => {
    first = post_questionnaire(first_questions, year(2010)).int_at("id")
    galaxy = add_known("M51", first, "shape.smooth")
    second = post_questionnaire(questions_with_kind, year(2015)).int_at("id")
    links = unchanged("shape.smooth shape.featured") + ["shape.star: kind.star"]
    expect put_links(first, second, links).status() == 204

    paths = ["kind.star", "kind.galaxy shape.featured", "kind.galaxy shape.smooth"]
    for words in paths { add_votes(1, second, words) }
    expect [2, 3, 4].map(id => tests_of(id))
      == [[], ["M51 failed 2027 333"], ["M51 passed 2027 666"]]

    rows = paths.map(words => OldVote {
      ..old_vote("smooth", galaxy, 2016, post_account("archived").int_at("id")),
      answers: path_of(words).answers,
    })

    expect outcome(finish(import_of(rows))) == (3, 0)
    expect [5, 6, 7].map(id => tests_of(id))
      == [[], ["M51 failed 2016 333"], ["M51 passed 2016 666"]]
  })
}
