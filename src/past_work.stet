// Reads what a volunteer has done so far, under any of their accounts. A merge leaves each vote and
// test under the account that it was stored for, and where that makes a statement slower, this
// module alone has a quicker way for a volunteer with one account.
import sql { Row }
import server/db { Tx }
import server/row
import ./access { Classifications, Scientist, Tests }
import ./replay { Pending, Test }
import ./volunteers { Volunteer, Volunteers }
import ./weights

// ## Whether they have classified a galaxy, or been tested on it

// A volunteer's accounts, and a galaxy. With no questionnaire, a classification under any one
// counts.
pub data Asked is Row { account_ids: List<Int>, galaxy_id: Int, questionnaire_id: Int? }

pub data Classified<Given: Row> is Row { given: Given, is_classified: Bool }
pub data Tested<Given: Row> is Row { given: Given, is_tested: Bool }

// These two add a column to rows that have `Asked`'s, and may have others.
//
// They have to be quick even when Postgres's statistics are out of date, which test/work.py checks.
// With `exists` it may plan a quadratic join, or go through all of an account's rows for each
// galaxy. So they ask each account for its first row at or after the one that's wanted. Only the
// unique key has them in that order, and so each lookup reads one entry of it. They end in
// `coalesce` because, with `is null`, Postgres doesn't expect a caller's limit to end a scan early.
pub fn with_is_classified<Given: Row + sql.Named>(
  asked: sql.Rows<Given>,
  votes: sql.Rows<Classifications>,
) -> sql.Rows<Classified<Given>> {
  """
    select asked.*, coalesce((select bool_or((
        select asked.questionnaire_id is null or vote.questionnaire_id = asked.questionnaire_id
        from {votes} vote
        where vote.volunteer_id = account.id and vote.galaxy_id = asked.galaxy_id
          and vote.questionnaire_id >= coalesce(asked.questionnaire_id, 0)
        order by vote.questionnaire_id limit 1))
      from unnest(asked.account_ids) as account (id)), false) as is_classified
    from {asked} asked
    """
}

pub fn with_is_tested<Given: Row + sql.Named>(
  asked: sql.Rows<Given>,
  tests: sql.Rows<Tests>,
) -> sql.Rows<Tested<Given>> {
  """
    select asked.*, coalesce((select bool_or((
        select test.galaxy_id = asked.galaxy_id from {tests} test
        where test.volunteer_id = account.id and test.galaxy_id >= asked.galaxy_id
        order by test.galaxy_id limit 1))
      from unnest(asked.account_ids) as account (id)), false) as is_tested
    from {asked} asked
    """
}

// ## Whether a live vote is a repeat
// The unique keys stop one account from repeating a vote or a test. So these only have to look if
// there are several, which spares most votes a statement.

pub fn would_repeat_vote(
  volunteer: Volunteer,
  edit tx: Tx,
  galaxy_id: Int,
  questionnaire_id: Int,
) -> Bool {
  if not volunteer.is_merged() { return false }

  // The inner `select` hides how many accounts there are, so that Postgres plans this just once.
  asked: sql.Rows<Asked> = """
    select (select {volunteer.account_ids}::bigint[]) as account_ids, {galaxy_id}::bigint as galaxy_id,
      {questionnaire_id}::bigint as questionnaire_id
    """
  found = with_is_classified(asked, access.classifications_to_look_up(volunteer))
  row.required(tx.one<Bool>("select is_classified from {found} found"))
}

pub fn would_repeat_test(volunteer: Volunteer, edit tx: Tx, galaxy_id: Int) -> Bool {
  if not volunteer.is_merged() { return false }

  tests = counted_tests(volunteer)
  tx.one<Int>("select id from {tests} test where galaxy_id = {galaxy_id}") is not none
}

// ## The tests that count
// A galaxy tests a volunteer once. So if it tested several of their accounts before those were
// merged, only the first counts, and a repeat can't raise their weight.
//
// There are two ways to read them. All of a single account's tests count, and an index has them by
// date, so the latest few before any moment are quick to find. No index has those that count for a
// merged volunteer, so a statement reads them all.

pub data CountedTest is Row { id: Int, galaxy_id: Int, taken_at: Moment, passed: Bool }

pub fn counted_tests(volunteer: Volunteer) -> sql.Rows<CountedTest> {
  if not volunteer.is_merged() {
    return "select id, galaxy_id, taken_at, passed from {access.tests_of_kept_account(volunteer)}"
  }

  """
    select distinct on (galaxy_id) id, galaxy_id, taken_at, passed from {access.tests_of(volunteer)}
    order by galaxy_id, taken_at, id
    """
}

// The results of the volunteer's latest tests, from the oldest on.
pub fn recent_results(volunteer: Volunteer, edit tx: Tx) -> List<Bool> {
  newest_first = tx.all<Bool>("""
    select passed from {counted_tests(volunteer)} test
    order by taken_at desc, galaxy_id desc limit {weights.tests_remembered}
    """)
  newest_first.reversed()
}

// Some of an import's rows, and the stored tests that their weights could rest on.
pub data Group { rows: List<Pending>, tests: List<Test> }

// Each group takes one statement. The first has the rows of all the volunteers with a single
// account, and then each merged volunteer has their own.
pub fn with_tests_before(scientist: Scientist, edit tx: Tx, rows: [Pending]) -> List<Group> {
  named = Volunteers(edit tx, rows.map(row => row.volunteer_id))
  unmerged = rows.filter(row => not named.is_merged(row.volunteer_id))
  var groups: List<Group> = [
    Group { tests: unmerged_tests_before(scientist, edit tx, unmerged), rows: unmerged },
  ]

  for own in rows.chunks_by(row => row.volunteer_id) {
    volunteer = named.of(own[0].volunteer_id)
    if not volunteer.is_merged() { continue }
    groups.push(Group { tests: merged_tests_before(volunteer, edit tx, own), rows: own })
  }

  groups
}

fn unmerged_tests_before(scientist: Scientist, edit tx: Tx, rows: [Pending]) -> List<Test> {
  volunteer_ids = rows.map(row => row.volunteer_id)
  moments = rows.map(row => row.cast_at)
  galaxy_ids = rows.map(row => row.galaxy_id)
  tx.all<Test>("""
    select distinct recent.*
    from unnest({volunteer_ids}::bigint[], {moments}::timestamptz[], {galaxy_ids}::bigint[])
        as vote (volunteer_id, cast_at, galaxy_id),
      lateral (select test.volunteer_id, test.galaxy_id, test.taken_at, test.passed
        from {access.all_tests(scientist)} test
        where test.volunteer_id = vote.volunteer_id
          and (test.taken_at, test.galaxy_id) < (vote.cast_at, vote.galaxy_id)
        order by test.taken_at desc, test.galaxy_id desc limit {weights.tests_remembered}) recent
    """)
}

// The rows are in order.
fn merged_tests_before(volunteer: Volunteer, edit tx: Tx, rows: [Pending]) -> List<Test> {
  (first, last) = (rows[0], rows[rows.size - 1])
  tx.all<Test>("""
    with counted as (select {volunteer.id}::bigint as volunteer_id, galaxy_id, taken_at, passed
      from {counted_tests(volunteer)} test)
    (select * from counted where (taken_at, galaxy_id) < ({first.cast_at}, {first.galaxy_id})
      order by taken_at desc, galaxy_id desc limit {weights.tests_remembered})
    union all select * from counted
      where (taken_at, galaxy_id) >= ({first.cast_at}, {first.galaxy_id})
        and (taken_at, galaxy_id) < ({last.cast_at}, {last.galaxy_id})
    """)
}
