// Grades a live vote or an import's row by its galaxy's known answers. A grade is whether it
// passed, and is none if it's no test.
import json
import sql { Row }
import server/db { Tx }
import ./access { Scientist }
import ./chains { Chains }
import ./correspondences
import ./replay { Pending }
import ./tree { Path }
import ./weights

// `path` is left as JSON, since only the one that grades needs its answers.
pub type KnownPath { galaxy_id: Int, questionnaire_id: Int, path: Text }
KnownPath is Row

// Of one galaxy's known paths, which are in order, the latest that isn't after the vote's
// questionnaire grades it.
fn latest_up_to(known: [KnownPath], questionnaire_id: Int) -> read KnownPath? {
  known.last_where(each => each.questionnaire_id <= questionnaire_id)
}

fn KnownPath.grade(self, chains: Chains, path: Path) -> Bool? {
  weights.grade(chains, @questionnaire_id, read_path(@path), path)
}

fn read_path(stored: Str) -> Path {
  json.try_decode<Path>(stored) else panic("a path was checked before it was stored")
}

// The one that would grade a live vote.
pub fn known_path(edit tx: Tx, galaxy_id: Int, questionnaire_id: Int) -> KnownPath? {
  known = tx.all<KnownPath>("""
    select * from {access.known_answers_for_testing()} where galaxy_id = {galaxy_id}
    order by questionnaire_id
    """)
  latest_up_to(known, questionnaire_id)
}

// This reads only the correspondences that the one vote needs.
pub fn KnownPath.grade_vote(self, edit tx: Tx, questionnaire_id: Int, path: Path) -> Bool? {
  @grade(correspondences.chains_to(edit tx, questionnaire_id, oldest: @questionnaire_id), path)
}

// This reads the known answers and correspondences once, so all of an import's rows are graded by
// the same ones.
pub type Grader {
  known: Map<Int, List<KnownPath>>,  // By galaxy.
  chains: Map<Int, Chains>,          // By target.
}

pub fn Grader.new(scientist: Scientist, edit tx: Tx, questionnaire_ids: [Int]) -> Grader {
  known =
    tx.all<KnownPath>("select * from {access.known_answers(scientist)} order by questionnaire_id")
  recorded = correspondences.up_to(edit tx, Int.max_value())
  Grader {
    known: known.group_by(each => each.galaxy_id),
    chains: Map.of(questionnaire_ids, id => (id, Chains(id, recorded))),
  }
}

// Grades a row as if its own questionnaire were current.
pub fn Grader.grade(self, row: Pending) -> Bool? {
  known = try latest_up_to(try @known.get(row.galaxy_id), row.questionnaire_id)
  known.grade(@chains[row.questionnaire_id], read_path(row.path))
}
