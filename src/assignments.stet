// Chooses the galaxy that a volunteer should classify next.
import json { Json }
import sql
import server/db { Tx }
import server/http { SignedIn }
import server/row
import server/verbs { Verbs }
import ./access
import ./galaxies { Galaxy }
import ./questionnaires

pub fn add_routes(edit router: http.Router<Text>) { router.query("GET /next-galaxy", next_galaxy) }

// `galaxy` is none when there's nothing left for this volunteer.
data Assignment { questionnaire_id: Int, galaxy: Galaxy? }
Assignment is Json { writes_null = true }

const galaxies_per_test = 10

fn next_galaxy(volunteer: SignedIn<Text>, edit tx: Tx) -> Assignment {
  questionnaire_id = questionnaires.current(edit tx).id
  var galaxy = pick_wanted(volunteer, edit tx, questionnaire_id)

  // A test only stands in for real work, or it would be plain that it's a test.
  if galaxy is not none and Random.below(galaxies_per_test) == 0 {
    galaxy = pick_test(volunteer, edit tx, questionnaire_id) else galaxy
  }

  Assignment { questionnaire_id, galaxy }
}

// Conditions here look rows up in scalar subqueries, which always go by the key. Postgres turns
// `not exists` into a join, and right after a large catalog is published it plans a quadratic one.
fn unclassified(volunteer: SignedIn<Text>, questionnaire_id: Int) -> sql.Rows<Galaxy> {
  access.galaxies().where("""
    (select own.galaxy_id from {access.own_classifications(volunteer)} own
      where own.galaxy_id = galaxy.id and own.questionnaire_id = {questionnaire_id}) is null
    """)
}

const candidates_drawn = 50

// Any galaxy is wanted unless the latest catalog under this questionnaire settled it. To spread the
// votes without sorting them all, this draws from a run of them that begins at a random id.
fn pick_wanted(volunteer: SignedIn<Text>, edit tx: Tx, questionnaire_id: Int) -> Galaxy? {
  last_id = try row.required(tx.one<Int?>("select max(id) from {access.galaxies()}"))
  catalog_id = row.required(
    tx.one<Int?>(
      "select max(id) from {access.catalogs()} where questionnaire_id = {questionnaire_id}"
    )
  )

  wanted = unclassified(volunteer, questionnaire_id).where("""
    (select entry.is_settled from {access.entries()} entry
      where entry.catalog_id = {catalog_id} and entry.galaxy_id = galaxy.id) is not true
    """)

  start = Random.below(last_id)
  run = tx.all<Galaxy>("""
    (select * from {wanted} where id > {start} order by id limit {candidates_drawn})
    union all (select * from {wanted} where id <= {start} order by id limit {candidates_drawn})
    limit {candidates_drawn}
    """)
  if run.is_empty() { none } else { run[Random.below(run.size)] }
}

// This goes by what the volunteer has classified, and not by their tests. Whether a classification
// could be graded depends on the known answers, so offering it again would give them away.
fn pick_test(volunteer: SignedIn<Text>, edit tx: Tx, questionnaire_id: Int) -> Galaxy? {
  tx.one<Galaxy>("""
    select * from {access.galaxies()}
    where id in (
        select known.galaxy_id from {access.known_answers_for_testing()} known
        where known.questionnaire_id <= {questionnaire_id})
      and (select own.galaxy_id from {access.own_classifications(volunteer)} own
        where own.galaxy_id = galaxy.id limit 1) is null
    order by random() limit 1
    """)
}
