// Chooses the galaxy that a volunteer should classify next.
import json { Json }
import sql { Row }
import server/db { Tx }
import server/http { SignedIn }
import server/row
import server/verbs { Verbs }
import ./access
import ./galaxies { Galaxy }
import ./questionnaires
import ./volunteers { Volunteer }

pub fn add_routes(edit router: http.Router<Text>) { router.query("GET /next-galaxy", next_galaxy) }

// `galaxy` is none when there's nothing left for this volunteer.
data Assignment { questionnaire_id: Int, galaxy: Galaxy? }
Assignment is Json { writes_null = true }

const galaxies_per_test = 10

fn next_galaxy(caller: SignedIn<Text>, edit tx: Tx) -> Assignment {
  volunteer = volunteers.signed_in(caller, edit tx)
  questionnaire_id = questionnaires.current(edit tx).id
  var galaxy = pick_wanted(volunteer, edit tx, questionnaire_id)

  // A test only stands in for real work, or it would be plain that it's a test.
  if galaxy is not none and Random.below(galaxies_per_test) == 0 {
    galaxy = pick_test(volunteer, edit tx, questionnaire_id) else galaxy
  }

  Assignment { questionnaire_id, galaxy }
}

const candidates_drawn = 50

// A galaxy's place is the hash of its id, which Postgres gives as an `integer`.
data Placed is Row { id: Int, place: Int }

const first_place = -(1 << 31)
const places = 1 << 32

// The wanted galaxies are those that the volunteer hasn't classified, and that the latest catalog
// under this questionnaire didn't settle. They're either on its list of those that need votes, or
// were added since.
//
// To spread the votes without sorting them all, this draws from a run of them that begins at a
// random place, and goes round to the first ones if it's short. Their places are scattered however
// their ids lie, so each is in about as many runs as any other.
fn pick_wanted(volunteer: Volunteer, edit tx: Tx, questionnaire_id: Int) -> Galaxy? {
  // Postgres might otherwise read every wanted galaxy, and then sort them. A statement that has to
  // sort now looks costly, and would be compiled.
  _ = tx.one<Text>(
    "select set_config('enable_sort', 'off', true) || set_config('jit', 'off', true)"
  )

  catalog_id = row.required(
    tx.one<Int?>(
      "select max(id) from {access.catalogs()} where questionnaire_id = {questionnaire_id}"
    )
  )

  added = added_since(edit tx, catalog_id)
  start = first_place + Random.below(places)
  var run = List<Int>()
  for within in [(start, first_place + places), (first_place, start)] {
    if run.size == candidates_drawn { break }
    found = wanted_within(volunteer, edit tx, questionnaire_id, catalog_id, added, within)
    run.extend(found.first_items(candidates_drawn - run.size))
  }

  if run.is_empty() { none } else { galaxies.find(edit tx, run[Random.below(run.size)]) }
}

const max_added_to_sort = 400

// The galaxies that the catalog doesn't have. If there are only a few, sorting them is quicker than
// looking for them among all the others in the index of places.
fn added_since(edit tx: Tx, catalog_id: Int?) -> sql.Rows<Placed> {
  last_listed = tx.one<Int>("""
    select galaxy_id from {access.entries()} where catalog_id = {catalog_id}
    order by galaxy_id desc limit 1
    """)
    else 0

  ids = tx.all<Int>("""
    select id from {access.galaxies()} where id > {last_listed}
    order by id limit {max_added_to_sort + 1}
    """)
  if ids.size > max_added_to_sort {
    return "select id, hashtext(id::text) as place from {access.galaxies()} where id > {last_listed}"
  }

  // The `offset` has them sorted before each is looked up among the volunteer's classifications.
  "select id, hashtext(id::text) as place from unnest({ids}::bigint[]) as id order by place offset 0"
}

// The first few wanted galaxies whose places are from `within.0` up to `within.1`.
//
// This has to be quick even when Postgres's statistics are out of date, as they are just after a
// catalog is published. test/work.py checks that. With `not exists` it plans a quadratic join, with
// `is null` it doesn't expect the limit to end a scan early, and without the inner `order by` it
// may go through all of the volunteer's classifications for each galaxy.
fn wanted_within(
  volunteer: Volunteer,
  edit tx: Tx,
  questionnaire_id: Int,
  catalog_id: Int?,
  added: sql.Rows<Placed>,
  within: (Int, Int),
) -> List<Int> {
  own = access.classifications_to_look_up(volunteer)
  tx.all<Placed>("""
    (select entry.galaxy_id as id, hashtext(entry.galaxy_id::text) as place from {access.entries()} entry
      where entry.catalog_id = {catalog_id} and not entry.is_settled
        and hashtext(entry.galaxy_id::text) >= {within.0}::bigint and hashtext(entry.galaxy_id::text) < {within.1}::bigint
        and coalesce((select bool_and((select own.questionnaire_id > {questionnaire_id} from {own} own
            where own.volunteer_id = account.id and own.galaxy_id = entry.galaxy_id
              and own.questionnaire_id >= {questionnaire_id}
            order by own.questionnaire_id limit 1))
          from unnest({volunteer.account_ids}::bigint[]) as account (id)), true)
      order by place limit {candidates_drawn})
    union all (select added.id, added.place from {added} added
      where added.place >= {within.0}::bigint and added.place < {within.1}::bigint
        and coalesce((select bool_and((select own.questionnaire_id > {questionnaire_id} from {own} own
            where own.volunteer_id = account.id and own.galaxy_id = added.id
              and own.questionnaire_id >= {questionnaire_id}
            order by own.questionnaire_id limit 1))
          from unnest({volunteer.account_ids}::bigint[]) as account (id)), true)
      order by added.place limit {candidates_drawn})
    order by place limit {candidates_drawn}
    """)
    .map(found => found.id)
}

// This goes by what the volunteer has classified, and not by their tests. Whether a classification
// could be graded depends on the known answers, so offering it again would give them away.
fn pick_test(volunteer: Volunteer, edit tx: Tx, questionnaire_id: Int) -> Galaxy? {
  tx.one<Galaxy>("""
    select * from {access.galaxies()}
    where id in (
        select known.galaxy_id from {access.known_answers_for_testing()} known
        where known.questionnaire_id <= {questionnaire_id})
      and (select max((select own.galaxy_id from {access.classifications_to_look_up(volunteer)} own
          where own.volunteer_id = account.id and own.galaxy_id = galaxy.id
          order by own.questionnaire_id limit 1))
        from unnest({volunteer.account_ids}::bigint[]) as account (id)) is null
    order by random() limit 1
    """)
}
