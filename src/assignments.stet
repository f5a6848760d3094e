// Chooses the galaxy that a volunteer should classify next.
import json { Json }
import server/db { Tx }
import server/http { SignedIn }
import server/row
import server/verbs { Verbs }
import ./access
import ./galaxies { Galaxy }
import ./questionnaires
import ./volunteers { Volunteer }

pub fn add_routes(edit router: http.Router<Text>) { router.query("GET /next-galaxy", next_galaxy) }

// `galaxy` is none when there's nothing left for this volunteer.
data Assignment { questionnaire_id: Int, galaxy: Galaxy? }
Assignment is Json { writes_null = true }

const galaxies_per_test = 10

fn next_galaxy(caller: SignedIn<Text>, edit tx: Tx) -> Assignment {
  volunteer = volunteers.signed_in(caller, edit tx)
  questionnaire_id = questionnaires.current(edit tx).id
  var galaxy = pick_wanted(volunteer, edit tx, questionnaire_id)

  // A test only stands in for real work, or it would be plain that it's a test.
  if galaxy is not none and Random.below(galaxies_per_test) == 0 {
    galaxy = pick_test(volunteer, edit tx, questionnaire_id) else galaxy
  }

  Assignment { questionnaire_id, galaxy }
}

const candidates_drawn = 50

// To spread the votes without sorting them all, this draws from a run of the wanted galaxies that
// begins at a random id, and goes round to the first ones if it's short.
fn pick_wanted(volunteer: Volunteer, edit tx: Tx, questionnaire_id: Int) -> Galaxy? {
  last_id = try row.required(tx.one<Int?>("select max(id) from {access.galaxies()}"))

  // A bitmap scan would read every wanted galaxy, and then sort them.
  _ = tx.one<Text>("select set_config('enable_bitmapscan', 'off', true)")

  start = Random.below(last_id)
  var run = wanted_after(volunteer, edit tx, questionnaire_id, start)
  if run.size < candidates_drawn {
    from_the_first = wanted_after(volunteer, edit tx, questionnaire_id, 0).filter(id => id <= start)
    run.extend(from_the_first.first_items(candidates_drawn - run.size))
  }

  if run.is_empty() { none } else { galaxies.find(edit tx, run[Random.below(run.size)]) }
}

// The next few galaxies that the volunteer hasn't classified, and that the latest catalog under
// this questionnaire didn't settle. They're either on its list of those that need votes, or were
// added since, so the settled ones are never read.
//
// This has to be quick even when Postgres's statistics are out of date, as they are just after a
// catalog is published. test/work.py checks that. With `not exists` it plans a quadratic join, with
// `is null` it doesn't expect the limit to end a scan early, and without the inner `order by` it
// may go through all of the volunteer's classifications for each galaxy.
fn wanted_after(volunteer: Volunteer, edit tx: Tx, questionnaire_id: Int, after: Int) -> List<Int> {
  catalog_id = row.required(
    tx.one<Int?>(
      "select max(id) from {access.catalogs()} where questionnaire_id = {questionnaire_id}"
    )
  )

  last_listed = tx.one<Int>("""
    select galaxy_id from {access.entries()} where catalog_id = {catalog_id}
    order by galaxy_id desc limit 1
    """)
    else 0

  own = access.classifications_to_look_up(volunteer)
  tx.all<Int>("""
    (select entry.galaxy_id from {access.entries()} entry
      where entry.catalog_id = {catalog_id} and not entry.is_settled and entry.galaxy_id > {after}
        and coalesce((select bool_and((select own.questionnaire_id > {questionnaire_id} from {own} own
            where own.volunteer_id = account.id and own.galaxy_id = entry.galaxy_id
              and own.questionnaire_id >= {questionnaire_id}
            order by own.questionnaire_id limit 1))
          from unnest({volunteer.account_ids}::bigint[]) as account (id)), true)
      order by entry.galaxy_id limit {candidates_drawn})
    union all (select added.id from {access.galaxies()} added
      where added.id > {max(after, last_listed)}
        and coalesce((select bool_and((select own.questionnaire_id > {questionnaire_id} from {own} own
            where own.volunteer_id = account.id and own.galaxy_id = added.id
              and own.questionnaire_id >= {questionnaire_id}
            order by own.questionnaire_id limit 1))
          from unnest({volunteer.account_ids}::bigint[]) as account (id)), true)
      order by added.id limit {candidates_drawn})
    order by 1 limit {candidates_drawn}
    """)
}

// This goes by what the volunteer has classified, and not by their tests. Whether a classification
// could be graded depends on the known answers, so offering it again would give them away.
fn pick_test(volunteer: Volunteer, edit tx: Tx, questionnaire_id: Int) -> Galaxy? {
  tx.one<Galaxy>("""
    select * from {access.galaxies()}
    where id in (
        select known.galaxy_id from {access.known_answers_for_testing()} known
        where known.questionnaire_id <= {questionnaire_id})
      and (select max((select own.galaxy_id from {access.classifications_to_look_up(volunteer)} own
          where own.volunteer_id = account.id and own.galaxy_id = galaxy.id
          order by own.questionnaire_id limit 1))
        from unnest({volunteer.account_ids}::bigint[]) as account (id)) is null
    order by random() limit 1
    """)
}
