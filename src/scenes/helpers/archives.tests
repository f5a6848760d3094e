// A project that began in 2010, and imports of its old votes.
import json
import sql
import server/scenarios { Reply, TestClient }
import /src/samples { path_of }
import /src/tree { Key }
import ./project {
  add_account, add_galaxy, add_known, admin, first_to_second, post_questionnaire, put_links,
  standing_of, with_server, year,
}

// The ids in these projects.
pub const galaxy_a = 1
pub const galaxy_t = 2
pub const galaxy_b = 3
pub const galaxy_u = 4
pub const vic_id = 2
pub const wen_id = 3

// Questionnaire 1 applies from 2010. The galaxies are A, T, B and U, and T and U are known to be
// smooth.
pub fn with_old_project(scene: fn()) {
  with_server(() => {
    _ = post_questionnaire(["shape: smooth featured"], year(2010))
    _ = (add_galaxy("A"), add_known("T", 1, "shape.smooth"))
    _ = (add_galaxy("B"), add_known("U", 1, "shape.smooth"))
    scene()
  })
}

// The same, where questionnaire 2 applies from 2015, and the volunteers are Vic and Wen. The scene
// is given Vic.
pub fn with_archive(scene: fn(TestClient)) {
  with_old_project(() => {
    _ = post_questionnaire(["shape: smooth disk irregular"], year(2015))
    expect put_links(1, 2, first_to_second[..2]).status() == 204
    (vic, _) = (add_account("vic"), add_account("wen"))
    scene(vic)
  })
}

// How many volunteers A, T, B and U have.
pub fn turnout() -> List<Int> {
  List.filled_by(4, i => standing_of(i + 1).int_at("standing.volunteers"))
}

// ## Imports

pub data OldVote is json.Json {
  volunteer_id: Int,
  galaxy_id: Int,
  questionnaire_id: Int,
  cast_at: Text,
  answers: Map<Key, Key>,
}

// It names the questionnaire of its date.
pub fn old_vote(shape: Str, galaxy_id: Int, cast_in: Int, volunteer_id: Int = vic_id) -> OldVote {
  OldVote {
    volunteer_id,
    galaxy_id,
    questionnaire_id: if cast_in < 2015 { 1 } else { 2 },
    cast_at: year(cast_in),
    answers: path_of("shape.{shape}").answers,
  }
}

pub fn post_import(name: Str) -> Reply {
  admin().post("/imports", json.object().text("name", name).finish())
}

pub fn open_import(name: Str = "GZ1") -> Int { post_import(name).int_at("id") }

pub fn send_rows(id: Int, rows: List<OldVote>) -> Reply {
  admin().post("/imports/{id}/rows", json.object().put("rows", rows).finish())
}

pub fn import_of(rows: List<OldVote>, name: Str = "GZ1") -> Int {
  send_rows(open_import(name), rows).int_at("id")
}

pub fn import_of_t_and_b() -> Int {
  import_of([old_vote("smooth", galaxy_t, 2011), old_vote("smooth", galaxy_b, 2020)])
}

pub fn finish(id: Int) -> Reply { admin().post("/imports/{id}/finish", "") }

// How many rows were imported, and how many were repeats.
pub fn outcome(finished: Reply) -> (Int, Int) {
  (finished.int_at("imported"), finished.int_at("repeats"))
}

// This holds up any write that refers to B.
pub fn lock_on_b() -> sql.Statement { "select id from galaxy where id = {galaxy_b} for update" }

// ## A volunteer who has come back

// The ids that `with_returner` adds.
pub const galaxy_c = 5
pub const old_id = 2
pub const new_id = 3
pub const third_id = 4

pub data People { old_self: TestClient, new: TestClient, third: TestClient }

// The old project, with a fifth galaxy, C. An import has given Old smooth on T in 2011, and on A in
// 2012.
pub fn with_returner(scene: fn(People)) {
  with_old_project(() => {
    _ = add_galaxy("C")
    people = People {
      old_self: add_account("Old"),
      new: add_account("New"),
      third: add_account("Third"),
    }

    rows = [old_vote("smooth", galaxy_t, 2011, old_id), old_vote("smooth", galaxy_a, 2012, old_id)]
    expect outcome(finish(import_of(rows, "archive"))) == (2, 0)
    scene(people)
  })
}
