// Says which accounts are one volunteer's, after the merges so far.
import error
import sql { Row }
import server/db { Tx }
import server/http { SignedIn }
import ./access

// `id` is the account that was kept, where their new votes and tests are stored. `account_ids` has
// that one, and all that were merged into it.
pub type Volunteer { pub readonly id: Int, pub readonly account_ids: List<Int> }

pub fn Volunteer.is_merged(self) -> Bool { @account_ids.size > 1 }

// The volunteers that some accounts belong to.
pub type Volunteers {
  kept_ids: Map<Int, Int>,       // By old account.
  old_ids: Map<Int, List<Int>>,  // By kept account.
}

data Merge is Row { old_id: Int, kept_id: Int }

pub fn Volunteers.new(edit tx: Tx, account_ids: [Int]) -> Volunteers {
  merges = tx.all<Merge>("""
    select old_id, kept_id from {access.merges()}
    where kept_id = any({account_ids}::bigint[] || array(
      select named.kept_id from {access.merges()} named where named.old_id = any({account_ids})))
    """)

  var found = Volunteers { kept_ids: Map(), old_ids: Map() }
  for merge in merges {
    found.kept_ids[merge.old_id] = merge.kept_id
    found.old_ids.get_or_insert(merge.kept_id, []).push(merge.old_id)
  }

  found
}

// These take any account of the volunteers that were read.
pub fn Volunteers.kept_id(self, account_id: Int) -> Int {
  @kept_ids.get(account_id) else account_id
}

pub fn Volunteers.is_merged(self, account_id: Int) -> Bool { @old_ids.has(@kept_id(account_id)) }

pub fn Volunteers.of(self, account_id: Int) -> Volunteer {
  id = @kept_id(account_id)
  var account_ids: List<Int> = [id]
  if @old_ids.get(id) is some(old_ids) { account_ids.extend(old_ids) }
  Volunteer { id, account_ids }
}

// It fails if the caller's account has been merged away since their token was checked.
pub fn signed_in(caller: SignedIn<Text>, edit tx: Tx) -> Volunteer {
  id = caller.id.to_int() else panic("a caller's id is an account's")
  volunteer = Volunteers(edit tx, [id]).of(id)
  if volunteer.id != id {
    fail error.new(401, "that account has been merged into another")
  }

  volunteer
}
