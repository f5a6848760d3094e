// Runs the real server beside an empty database, on a simulated network and clock, and calls its
// routes. The clock starts just after 09:00 on 2027-03-01.
import json
import keys { FakeKeys }
import server/db { Schema }
import server/scenarios { Reply, TestClient, anonymous, as_user, wait }
import server/test_db
import /src/database
import /src/main
import /src/samples { links_of, path_of, tree_of }

pub const admin_token: Str = "the admin's token for tests"

// The test database accepts any client, so its password is empty.
pub fn server_keys() -> FakeKeys {
  FakeKeys.with_keys([("DATABASE_URL", "".bytes), ("ADMIN_TOKEN", admin_token.bytes)])
}

pub fn with_server(scene: fn()) { test_db.run(main.main, database.Migrations.steps, scene) }

// ## Accounts

pub fn with_token(name: Str, token: Str) -> TestClient {
  as_user(name).with_header("authorization", "Bearer {token}")
}

pub fn admin() -> TestClient { with_token("admin", admin_token) }

pub fn post_account(name: Str, role: Str = "volunteer") -> Reply {
  admin().post("/accounts", json.object().text("name", name).text("role", role).finish())
}

// The admin is account 1, so the first that a test adds is account 2.
pub fn add_account(name: Str, role: Str = "volunteer") -> TestClient {
  id = post_account(name, role).int_at("id")
  with_token(name, admin().post("/accounts/{id}/token", "").text_at("token"))
}

pub fn post_merge(id: Int, into: Int) -> Reply {
  admin().post("/accounts/{id}/merge", json.object().int("into", into).finish())
}

pub fn merge(id: Int, into: Int) {
  reply = post_merge(id, into)
  expect reply.status() == 200 and reply.body == "\{\"id\":{id},\"merged_into\":{into}}"
}

// ## Galaxies

pub fn post_galaxy(name: Str, image_url: Str = "https://sky.example/a.png") -> Reply {
  admin().post("/galaxies", json.object().text("name", name).text("image_url", image_url).finish())
}

pub fn add_galaxy(name: Str) -> Int { post_galaxy(name).int_at("id") }

pub fn galaxy_name(id: Int) -> Text { admin().get("/galaxies/{id}").text_at("name") }

// ## Questionnaires

// The second splits "featured" in two, and asks about a disk's bar.
pub const first_questions: List<Text> = ["shape: smooth featured star"]
pub const second_questions: List<Text> = ["shape: smooth disk>bar irregular", "bar: yes no"]
pub const questions_with_arms: List<Text> = ["shape: smooth featured>arms", "arms: yes no"]
pub const questions_with_kind: List<Text> = ["kind: galaxy>shape star", "shape: smooth featured"]

pub fn year(number: Int) -> Text { "{number}-01-01T00:00:00Z" }

pub fn post_questionnaire(lines: [Text], applies_from: Str? = none) -> Reply {
  var body = json.object().put("questions", tree_of(lines.map(line => line[..])).questions)
  if applies_from is some(start) { body = body.text("applies_from", start) }
  admin().post("/questionnaires", body.finish())
}

// It applies at once.
pub fn add_questionnaire(lines: [Text]) -> Int {
  wait(1s)
  post_questionnaire(lines).int_at("id")
}

// ## Correspondences

pub const first_to_second: List<Text> = [
  "shape.smooth: shape.smooth",
  "shape.featured: shape.disk shape.irregular",
  "shape.star:",
]

// Links each of these answers to itself.
pub fn unchanged(words: Str) -> List<Text> { words.words().map(word => "{word}: {word}") }

pub fn put_links(earlier: Int, later: Int, lines: [Text]) -> Reply {
  body = json.object().put("answers", links_of(lines.map(line => line[..])))
  admin().put("/correspondences/{earlier}/{later}", body.finish())
}

// Adds a questionnaire, and links the one before to it.
pub fn revise(questions: [Text], links: [Text]) -> Int {
  later = add_questionnaire(questions)
  expect put_links(later - 1, later, links).status() == 204
  later
}

// ## Known answers

pub fn put_known(galaxy: Int, questionnaire: Int, words: Str) -> Reply {
  admin().put("/known-answers/{galaxy}/{questionnaire}", json.encode(path_of(words)))
}

pub fn put_both_known(one: Int, other: Int, questionnaire: Int, words: Str) -> Reply {
  expect put_known(one, questionnaire, words).status() == 204
  put_known(other, questionnaire, words)
}

pub fn add_known(name: Str, questionnaire: Int, words: Str) -> Int {
  galaxy = add_galaxy(name)
  expect put_known(galaxy, questionnaire, words).status() == 204
  galaxy
}

// ## Votes

// The galaxy that's offered in each try.
pub fn offers(volunteer: TestClient, tries: Size = 150) -> List<Int> {
  List.filled_by(tries, _ => volunteer.get("/next-galaxy").int_at("galaxy.id"))
}

// `words` are as in "shape.disk bar.yes".
pub fn classify(volunteer: TestClient, galaxy: Int, questionnaire: Int, words: Str) -> Reply {
  body = json.object().int("galaxy_id", galaxy).int("questionnaire_id", questionnaire)
  volunteer.post("/classifications", body.put("answers", path_of(words).answers).finish())
}

pub fn add_votes(newcomers: Int, questionnaire: Int, words: Str) {
  for i in 0..newcomers {
    expect classify(add_account("v{i}"), 1, questionnaire, words).status() == 201
  }
}

// ## Tests

// An account's tests, newest first, as in "T passed 2011 666". The last number is its weight after.
pub fn tests_of(account: Int) -> List<Text> {
  tests = admin().get("/accounts/{account}/tests")
  List.filled_by(Size(tests.int_at("items.size")), i => {
    galaxy = galaxy_name(tests.int_at("items.{i}.galaxy_id"))
    verdict = if tests.json_at("items.{i}.passed") == "true" { "passed" } else { "failed" }
    taken_at = tests.text_at("items.{i}.taken_at")
    "{galaxy} {verdict} {taken_at[..4]} {tests.int_at("items.{i}.weight_after")}"
  })
}

// ## Standings and catalogs

// With no quorum, it's the server's usual one.
pub fn standing_of(galaxy: Int, quorum: Int? = none) -> Reply {
  query = if quorum is some(votes) { "?quorum={votes}" } else { "" }
  admin().get("/galaxies/{galaxy}/standing{query}")
}

// An answer's votes and weight, as in "2 1166". `standing` is where the reply has the standing.
pub fn support(reply: Reply, question: Str, answer: Str, standing: Str = "standing") -> Text {
  at = "{standing}.counts.{question}.answers.{answer}"
  "{reply.int_at("{at}.votes")} {reply.int_at("{at}.weight")}"
}

pub fn ambiguous_votes(reply: Reply, question: Str) -> Int {
  reply.int_at("standing.counts.{question}.ambiguous.votes")
}

pub fn publish(name: Str, quorum: Int = 1) -> Reply {
  admin().post("/catalogs", json.object().text("name", name).int("quorum", quorum).finish())
}

// All that anyone can read of a catalog.
pub fn contents(catalog: Int) -> List<Text> {
  ["", "/galaxies", "/needs-votes"].map(part => anonymous().get("/catalogs/{catalog}{part}").body)
}
