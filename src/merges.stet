// Scientists merge a returning volunteer's old account into the one that they use now. No vote or
// test is rewritten, so each stays under the account that it was stored for.
import error
import json { Json }
import sql { Row }
import server/db { Tx }
import server/http
import server/verbs { Verbs }
import ./access { Role, Scientist }
import ./locks

pub fn add_routes(edit router: http.Router<Text>) {
  router.with(
    http.Options { time_limit: 1h },
    group => group.write("POST /accounts/:id/merge", merge),
  )
}

data NewMerge is Json { into: Int }
data Merged is Json { id: Int, merged_into: Int }

// This isn't serializable, so that it sees what others did while it waited for the lock. A repeat
// gets the same reply, so it needs no idempotency key.
fn merge(scientist: Scientist, id: Int, new: NewMerge) -> Merged {
  db.bulk_transaction(tx => {
    locks.exclude_imports_merges_and_catalogs(edit tx)
    old_account = error.found(find_account(scientist, edit tx, id))
    kept = find_account(scientist, edit tx, new.into)
      else fail error.with_field(error.bad_request("isn't an account"), "into")
    if is_new_merge(old_account, kept) { record(scientist, edit tx, id, kept.id) }
    Merged { id, merged_into: kept.id }
  })
}

data Account is Row { id: Int, role: Role, merged_into: Int? }

fn find_account(scientist: Scientist, edit tx: Tx, id: Int) -> Account? {
  tx.one<Account>("""
    select account.id, account.role, merged.into_id as merged_into
    from {access.accounts(scientist)}
      left join {access.all_merges(scientist)} merged on merged.old_id = account.id
    where account.id = {id}
    """)
}

// It's false for a merge that has been made already, and fails for one that can't be.
fn is_new_merge(old_account: Account, kept: Account) -> Bool {
  claim (succeeds and result)
    == (old_account.id != kept.id
      and old_account.role == :volunteer
      and kept.role == :volunteer
      and old_account.merged_into is none
      and kept.merged_into is none)

  // Asking again is never refused, whatever has become of the kept account.
  claim (succeeds and not result)
    == (old_account.id != kept.id and old_account.merged_into == some(kept.id))

  if kept.id == old_account.id {
    fail error.with_field(error.bad_request("has to be another account"), "into")
  }

  if old_account.merged_into == some(kept.id) { return false }
  if old_account.role == :scientist or kept.role == :scientist {
    fail error.conflict("a scientist's account can't be merged", code: "scientist")
  }

  if old_account.merged_into is not none or kept.merged_into is not none {
    fail error.conflict("one of those accounts has been merged away", code: "merged_away")
  }

  true
}

fn record(scientist: Scientist, edit tx: Tx, old_id: Int, kept_id: Int) {
  merges = access.merges_to_edit(scientist)
  tx.must_change("update {access.accounts(scientist)} set token_hash = null where id = {old_id}")
  tx.execute("update {merges} set kept_id = {kept_id} where kept_id = {old_id}")
  tx.execute(
    "insert into {merges} (old_id, into_id, kept_id) values ({old_id}, {kept_id}, {kept_id})"
  )
}
