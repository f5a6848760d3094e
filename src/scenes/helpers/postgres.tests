// Goes behind the server's back, to read its tables or hold up its requests.
import sql
import tasks
import server/db
import server/scenarios { TestClient, wait }
import server/test_db
import ./project { classify }

pub fn stored_weights() -> Text {
  rows = test_db.rows("select weight from classification order by id")
  rows.map(row => row[0] else "null").join(" ")
}

// The weights of the votes on A, T, B and U.
pub fn weights_by_galaxy() -> Text {
  rows = test_db.rows("select weight from classification order by galaxy_id, cast_at")
  rows.map(row => row[0] else "null").join(" ")
}

// Casts a vote under questionnaire 1, and returns its weight.
pub fn next_weight(volunteer: TestClient, galaxy: Int) -> Text {
  id = classify(volunteer, galaxy, 1, "shape.smooth").int_at("id")
  rows = test_db.rows("select id, weight from classification")
  (rows.first_where(row => row[0] == some("{id}")) else panic("it was stored"))[1] else "null"
}

// ## Locks

pub fn hold(lock: sql.Statement, time: Duration) {
  with db.Pool = db.new_pool(), db.Db = test_db.of_scene() {
    db.transaction_no_retry(tx => {
      _ = tx.execute_and_count(lock)

      // A transaction that's idle for 3 s is ended.
      for _ in 0..time.seconds() {
        wait(1s)
        _ = tx.one<Int>("select 1")
      }

      tx.rollback()
    })
  }
}

// Runs `first`, and a little later `second`. Meanwhile, whatever needs the rows that `lock` takes
// has to wait, for `time` in all.
pub fn while_locked(
  lock: sql.Statement,
  first: concurrent fn(),
  second: concurrent fn(),
  time: Duration = 1s,
) {
  _ = tasks.map_index(3, i => {
    wait(200ms * i)
    match i {
      0 => hold(lock, time)
      1 => first()
      else => second()
    }
  })
}
