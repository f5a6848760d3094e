// Chooses the galaxy that a volunteer should classify next.
import json { Json }
import sql { Row }
import server/db { Tx }
import server/http { SignedIn }
import server/row
import server/verbs { Verbs }
import ./access
import ./galaxies { Galaxy }
import ./past_work { Asked }
import ./questionnaires
import ./volunteers { Volunteer }

pub fn add_routes(edit router: http.Router<Text>) { router.query("GET /next-galaxy", next_galaxy) }

// `galaxy` is none when there's nothing left for this volunteer.
data Assignment { questionnaire_id: Int, galaxy: Galaxy? }
Assignment is Json { writes_null = true }

const galaxies_per_test = 10

fn next_galaxy(caller: SignedIn<Text>, edit tx: Tx) -> Assignment {
  volunteer = volunteers.signed_in(caller, edit tx)
  questionnaire_id = questionnaires.current(edit tx).id
  var galaxy = pick_wanted(volunteer, edit tx, questionnaire_id)

  // A test only stands in for real work, or it would be plain that it's a test.
  if galaxy is not none and Random.below(galaxies_per_test) == 0 {
    galaxy = pick_test(volunteer, edit tx, questionnaire_id) else galaxy
  }

  Assignment { questionnaire_id, galaxy }
}

const candidates_drawn = 50

data Listed is Row { galaxy_id: Int }
data Placed is Row { galaxy_id: Int, place: Int }

// A galaxy's place is the hash of its id, which Postgres gives as an `integer`. This expression has
// to match the indexes `shuffled_galaxy` and `shuffled_unsettled_entry` in database.stet, or every
// offer would read and sort all the galaxies.
fn in_order_of_place(listed: sql.Rows<Listed>) -> sql.Rows<Placed> {
  "select galaxy_id, hashtext(galaxy_id::text) as place from {listed} listed order by place"
}

const first_place = -(1 << 31)
const places = 1 << 32

data Candidate is Row { asked: Asked, place: Int }

// The wanted galaxies are the unsettled ones that the volunteer hasn't classified.
//
// To spread the votes without sorting them all, this draws from a run of the wanted galaxies that
// begins at a random place, and goes round to the first ones if it's short. Their places are
// scattered however their ids lie, so each is in about as many runs as any other.
fn pick_wanted(volunteer: Volunteer, edit tx: Tx, questionnaire_id: Int) -> Galaxy? {
  // Postgres might otherwise read every wanted galaxy, and then sort them. A statement that has to
  // sort now looks costly, and would be compiled. And since one plan suits every offer, it needn't
  // make a new one each time.
  _ = tx.one<Text>("""
    select set_config('enable_sort', 'off', true) || set_config('jit', 'off', true)
      || set_config('plan_cache_mode', 'force_generic_plan', true)
    """)

  candidates: sql.Rows<Candidate> = """
    select galaxy_id, place, {volunteer.account_ids}::bigint[] as account_ids,
      {questionnaire_id}::bigint as questionnaire_id
    from {unsettled(edit tx, questionnaire_id)} unsettled
    """
  found = past_work.with_is_classified(candidates, access.classifications_to_look_up(volunteer))
  start = first_place + Random.below(places)
  var run = List<Int>()
  for (from, until) in [(start, first_place + places), (first_place, start)] {
    if run.size == candidates_drawn { break }
    run.extend(tx.all<Int>("""
      select galaxy_id from {found} found
      where place >= {from}::bigint and place < {until}::bigint and not is_classified
      order by place limit {candidates_drawn - run.size}
      """))
  }

  if run.is_empty() { none } else { galaxies.find(edit tx, run[Random.below(run.size)]) }
}

// The galaxies that the latest catalog under this questionnaire didn't settle. They're either on
// its list of those that need votes, or were added since. Each part is in order of place, so
// Postgres merges them, and only reads as far as it has to.
fn unsettled(edit tx: Tx, questionnaire_id: Int) -> sql.Rows<Placed> {
  catalog_id = row.required(
    tx.one<Int?>(
      "select max(id) from {access.catalogs()} where questionnaire_id = {questionnaire_id}"
    )
  )

  needing = in_order_of_place(
    "select galaxy_id from {access.entries()} where catalog_id = {catalog_id} and not is_settled"
  )
  added = added_since(edit tx, catalog_id)
  "select * from {needing} needing union all select * from {added} added"
}

const max_added_to_sort = 400

// The galaxies that the catalog doesn't have. If there are only a few, sorting them is quicker than
// looking for them among all the others in the index of places.
fn added_since(edit tx: Tx, catalog_id: Int?) -> sql.Rows<Placed> {
  last_listed = tx.one<Int>("""
    select galaxy_id from {access.entries()} where catalog_id = {catalog_id}
    order by galaxy_id desc limit 1
    """)
    else 0

  ids = tx.all<Int>("""
    select id from {access.galaxies()} where id > {last_listed}
    order by id limit {max_added_to_sort + 1}
    """)
  if ids.size > max_added_to_sort {
    return in_order_of_place(
      "select id as galaxy_id from {access.galaxies()} where id > {last_listed}"
    )
  }

  // The `offset` has them sorted before each is looked up among the volunteer's classifications.
  few = in_order_of_place("select galaxy_id from unnest({ids}::bigint[]) as galaxy_id")
  "select * from {few} added order by place offset 0"
}

// This goes by what the volunteer has classified, and not by their tests. Whether a classification
// could be graded depends on the known answers, so offering it again would give them away.
fn pick_test(volunteer: Volunteer, edit tx: Tx, questionnaire_id: Int) -> Galaxy? {
  known: sql.Rows<Asked> = """
    select galaxy_id, {volunteer.account_ids}::bigint[] as account_ids, null::bigint as questionnaire_id
    from {access.known_answers_for_testing()} where questionnaire_id <= {questionnaire_id}
    group by galaxy_id
    """
  found = past_work.with_is_classified(known, access.classifications_to_look_up(volunteer))
  tx.one<Galaxy>("""
    select * from {access.galaxies()}
    where id = (select found.galaxy_id from {found} found where not found.is_classified
      order by random() limit 1)
    """)
}
