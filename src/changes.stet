// Adds routes that save in one serializable transaction, as `router.change` would, but that never
// wait for a lock inside it. An import or a catalog can hold its locks for an hour. A transaction
// that waited would hold a connection, and could deadlock with an import and have it start over.
// And until it ended, Postgres would keep every later vote's read locks, and soon refuse new votes.
import backoff
import error
import type_parts
import server/db { Tx }
import server/http { Input }
import server/marks
import server/repeats
import server/row_ids
import server/verbs { Caller, Outcome }
import ./access { Scientist }

const lock_not_available: Str = "55P03"

// If the handler meets a lock, it's rolled back and run again later, up to the route's time limit.
pub inline fn add<W: Caller<Text>, A: record of Input, O: row_ids.Searchable + Outcome of db.Recorded>(
  edit router: http.Router<Text>,
  route: Route<W, A>,
  handler: pure fn(W, edit Tx, ..A) -> O fails error.Error allowing marks.InTx,
  key: repeats.Use = :optional,
) {
  from handler

  router.writes(route.planned, call => {
    sent_key = repeats.key_sent(call, key)

    // Ordinary changes hold their locks only briefly, so the first try waits a little.
    var patience = 100ms
    backoff.retry(
      () => {
        timeout = "{replace(edit patience, 5ms).ms()}ms"
        verbs.change_once<http.Router<Text>, W, A, O, error.Error>(
          call,
          sent_key,
          key,
          (caller, tx) => {
            tx.execute("select set_config('lock_timeout', {timeout}, true)")
            handler(caller, edit tx, ..call.inputs<A>())
          },
        )
      },
      should_retry: e => e.code == lock_not_available,
      max_attempts: Int.max_value(),
      max_delay: 2s,
    )
  })
}

// For a handler that may work for many seconds, which would do as much harm as waiting. It isn't
// serializable, so it has to lock what it relies on. The reply is 204.
pub inline fn add_bulk<A: record of Input>(
  edit router: http.Router<Text>,
  route: Route<Scientist, A>,
  handler: pure fn(Scientist, edit Tx, ..A) fails error.Error allowing marks.InTx,
) {
  from handler

  router.writes(route.planned, call => {
    key = repeats.key_sent(call)
    once = db.bulk_transaction(tx => tx.once(key, same => {
      handler(call.verified(), edit same, ..call.inputs<A>())
      true
    }))

    match once {
      :first(_) | :repeat(_) => http.empty(204)
      :running => fail repeats.still_running()
      :different =>
        fail error.conflict("this key was already used for a different request", code: "key_reused")
    }
  })
}

// A method and a path, which are checked against the handler's caller W and its inputs A.
pub type Route<W: Caller<Text>, A> { planned: read http.Planned<http.Writes, W.By> }

pub Route<W: Caller<Text>, A: record of Input> is FromLiteral<()> {
  fn plan(pieces: [Str], _known: [type_parts.Nothing?]) -> http.Planned<http.Writes, W.By>
      fails type_parts.Refused {
    http.plan<http.Writes, Text, W.By>(
      pieces[0],
      W.checks,
      http.taken_by<A>,
      http.taken_by<W.Given>,
      W.role,
    )
  }

  fn fill(plan: http.Planned<http.Writes, W.By>, .._holes: ()) -> Route<W, A> {
    Route { planned: plan }
  }
}
