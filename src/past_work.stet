// Reads what a volunteer has done so far, under any of their accounts. A merge leaves each vote and
// test under the account that it was stored for.
import sql { Row }
import server/db { Tx }
import server/row
import ./access { Classifications, Tests }
import ./volunteers { Volunteer }

// ## Whether they have classified a galaxy, or been tested on it

// A volunteer's accounts, and a galaxy. With no questionnaire, a classification under any one
// counts.
pub data Asked is Row { account_ids: List<Int>, galaxy_id: Int, questionnaire_id: Int? }

pub data Classified<Given: Row> is Row { given: Given, is_classified: Bool }
pub data Tested<Given: Row> is Row { given: Given, is_tested: Bool }

// These two add a column to rows that have `Asked`'s, and may have others.
//
// They have to be quick even when Postgres's statistics are out of date, which test/work.py checks.
// With `exists` it may plan a quadratic join, or go through all of an account's rows for each
// galaxy. So they ask each account for its first row at or after the one that's wanted. Only the
// unique key has them in that order, and so each lookup reads one entry of it. They end in
// `coalesce` because, with `is null`, Postgres doesn't expect a caller's limit to end a scan early.
pub fn with_is_classified<Given: Row + sql.Named>(
  asked: sql.Rows<Given>,
  votes: sql.Rows<Classifications>,
) -> sql.Rows<Classified<Given>> {
  """
    select asked.*, coalesce((select bool_or((
        select asked.questionnaire_id is null or vote.questionnaire_id = asked.questionnaire_id
        from {votes} vote
        where vote.volunteer_id = account.id and vote.galaxy_id = asked.galaxy_id
          and vote.questionnaire_id >= coalesce(asked.questionnaire_id, 0)
        order by vote.questionnaire_id limit 1))
      from unnest(asked.account_ids) as account (id)), false) as is_classified
    from {asked} asked
    """
}

pub fn with_is_tested<Given: Row + sql.Named>(
  asked: sql.Rows<Given>,
  tests: sql.Rows<Tests>,
) -> sql.Rows<Tested<Given>> {
  """
    select asked.*, coalesce((select bool_or((
        select test.galaxy_id = asked.galaxy_id from {tests} test
        where test.volunteer_id = account.id and test.galaxy_id >= asked.galaxy_id
        order by test.galaxy_id limit 1))
      from unnest(asked.account_ids) as account (id)), false) as is_tested
    from {asked} asked
    """
}

// A unique key stops one account from repeating a vote. So this only has to look if there are
// several, which spares most votes a statement.
pub fn would_repeat_vote(
  volunteer: Volunteer,
  edit tx: Tx,
  galaxy_id: Int,
  questionnaire_id: Int,
) -> Bool {
  if not volunteer.is_merged() { return false }

  asked: sql.Rows<Asked> = """
    select {volunteer.account_ids}::bigint[] as account_ids, {galaxy_id}::bigint as galaxy_id,
      {questionnaire_id}::bigint as questionnaire_id
    """
  found = with_is_classified(asked, access.classifications_to_look_up(volunteer))
  row.required(tx.one<Bool>("select is_classified from {found} found"))
}
