// The lock by which imports, merges and catalogs take turns. Finishing an import and merging
// accounts change what the stored votes add up to, and none of the three is serializable. So
// without it, one could see just part of another.
//
// Each function waits for those that it names to end, and keeps them from starting until the
// commit. Live votes don't take this lock. Its key can't change while older copies share the
// database.
import sql
import server/db { Tx }

const key: Sql = "hashtext(current_schema() || '.vote_import')"

// Catalogs only read the votes, so several may hold this at once.
pub fn exclude_imports_and_merges(edit tx: Tx) {
  tx.execute("select pg_advisory_xact_lock_shared({key})")
}

pub fn exclude_imports_merges_and_catalogs(edit tx: Tx) {
  tx.execute("select pg_advisory_xact_lock({key})")
}
