// Goes behind the server's back, to read or fill its tables, or to hold up its requests.
import sql
import tasks
import server/db
import server/scenarios { wait }
import server/test_db

pub type VoteOrder = as_stored | by_galaxy

// Every vote's weight, as in "500 666". One galaxy's votes go by date.
pub fn stored_weights(order: VoteOrder = :as_stored) -> Text {
  rows = match order {
    :as_stored => test_db.rows("select weight from classification order by id")
    :by_galaxy => test_db.rows("select weight from classification order by galaxy_id, cast_at")
  }

  rows.map(row => row[0] else "null").join(" ")
}

// Twenty volunteers vote on each galaxy up to the 300th, and any that are missing are added. That's
// more votes than a catalog reads at once, and it writes the first entries between its two reads.
pub fn add_two_reads_of_votes(first_volunteer: Int, first_galaxy: Int, questionnaire: Int) {
  last_volunteer = first_volunteer + 19
  with db.Pool = db.new_pool(), db.Db = test_db.of_scene() {
    _ = db.execute("""
      insert into account (name, role)
      select n, 'volunteer' from generate_series((select max(id) + 1 from account), {last_volunteer}) n
      """)
    _ = db.execute("""
      insert into galaxy (name, image_url)
      select n, '' from generate_series((select max(id) + 1 from galaxy), 300) n
      """)
    _ = db.execute("""
      insert into classification (volunteer_id, galaxy_id, questionnaire_id, weight, path)
      select v, g, {questionnaire}, 500, (select path from known_answer limit 1)
      from generate_series({first_volunteer}::bigint, {last_volunteer}) v,
        generate_series({first_galaxy}::bigint, 300) g
      """)
  }
}

// ## Locks

pub fn hold(lock: sql.Statement, time: Duration) {
  with db.Pool = db.new_pool(), db.Db = test_db.of_scene() {
    db.transaction_no_retry(tx => {
      _ = tx.execute_and_count(lock)

      // A transaction that's idle for 3 s is ended.
      for _ in 0..time.seconds() {
        wait(1s)
        _ = tx.one<Int>("select 1")
      }

      tx.rollback()
    })
  }
}

// Runs `first`, and a little later `second`. Meanwhile, whatever needs the rows that `lock` takes
// has to wait, for `time` in all.
pub fn while_locked(
  lock: sql.Statement,
  first: concurrent fn(),
  second: concurrent fn(),
  time: Duration = 1s,
) {
  _ = tasks.map_index(3, i => {
    wait(200ms * i)
    match i {
      0 => hold(lock, time)
      1 => first()
      else => second()
    }
  })
}
