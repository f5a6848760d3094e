// Who is calling, and which rows they may reach. A statement takes each table from one of these
// functions, and the library adds the owner's condition, so a handler can't forget it.

import json { Json }
import keys
import sql { Row }
import server/auth
import server/http { SignedIn, Staff }
import server/row_ids
import server/tables
import ./catalogs { Catalog, Entry }
import ./correspondences { Recorded }
import ./galaxies { Galaxy }
import ./questionnaires { Questionnaire }
import ./volunteers { Volunteer }

// ## Callers

pub type Scientist = Staff<Text>

// In order of rank, since the library knows a role by its number.
pub type Role = volunteer | scientist
pub Role is Json
pub Role is Row

// The first migration adds this account, which is a scientist.
const admin_id: Str = "1"

data TokenOwner is Row { id: Int, role: Role }

// The admin's token is a setting. Every other is stored, as its hash.
pub fn sign_in(request: http.SignInRequest, admin_token: keys.Key) -> auth.SignIn<Text> {
  proof = auth.verify_key("ADMIN_TOKEN", request.bearer(), admin_token) catch e {
    return auth.key_unavailable(e)
  }

  if proof is not none {
    return auth.by_proof_lookup(proof, _ => :found(copy admin_id, Int(Role.scientist)))
  }

  auth.by_hash(request.bearer(), hash => {
    owner = Accounts.whole().find_by_token<TokenOwner>("token_hash", hash) else return :unknown
    :found("{owner.id}", Int(owner.role))
  })
}

// ## Tables

pub type Accounts {}

Accounts is tables.OfMember {
  name = "account"
  member_column = "id"
}

pub fn accounts(scientist: Scientist) -> sql.Writable<Accounts, sql.Everyone> {
  Accounts.whole().for_staff(scientist)
}

pub type Merges {}
Merges is tables.Unowned { name = "account_merge" }

// These are read during a volunteer's request, so package.stet says which modules may call this.
pub fn merges() -> sql.Rows<Merges> { Merges.whole().shared().read_only() }

pub fn all_merges(scientist: Scientist) -> sql.Rows<Merges> {
  Merges.whole().for_staff(scientist).read_only()
}

pub fn merges_to_edit(scientist: Scientist) -> sql.Writable<Merges, sql.Everyone> {
  Merges.whole().for_staff(scientist)
}

pub type Galaxies {}

Galaxies is tables.Unowned {
  name = "galaxy"
  Public = Galaxy
}

pub fn galaxies() -> sql.Rows<Galaxy> { Galaxies.readable() }

pub fn galaxies_to_edit(scientist: Scientist) -> sql.Writable<Galaxies, sql.Everyone> {
  Galaxies.whole().for_staff(scientist)
}

pub type Questionnaires {}

Questionnaires is tables.Unowned {
  name = "questionnaire"
  Public = Questionnaire
}

pub fn questionnaires() -> sql.Rows<Questionnaire> { Questionnaires.readable() }

pub fn questionnaires_to_edit(scientist: Scientist) -> sql.Writable<Questionnaires, sql.Everyone> {
  Questionnaires.whole().for_staff(scientist)
}

pub type Classifications {}

Classifications is tables.OfMember {
  name = "classification"
  member_column = "volunteer_id"
}

pub fn own_classifications(volunteer: SignedIn<Text>) -> sql.Writable<Classifications> {
  Classifications.writable(volunteer.owner())
}

const max_accounts_searched_apart = 16

// Those of all the volunteer's accounts. A page searches each account apart, so that it needn't
// sort all their rows, unless there are so many that the statement would take longer to plan.
pub fn classifications_to_list(volunteer: Volunteer) -> sql.Rows<Classifications> {
  (rows, ids) = (Classifications.whole().shared().read_only(), volunteer.account_ids)
  if ids.size > max_accounts_searched_apart { return rows.where("volunteer_id = any({ids})") }
  rows.where_any(ids.map(id => "volunteer_id = {id}"))
}

// The same rows, for a statement that looks one up in each account. This condition can't use an
// index, or each of those lookups would go through all the accounts again.
pub fn classifications_to_look_up(volunteer: Volunteer) -> sql.Rows<Classifications> {
  Classifications.whole()
    .shared()
    .read_only()
    .where("array_position({volunteer.account_ids}::bigint[], volunteer_id) is not null")
}

pub fn all_classifications(scientist: Scientist) -> sql.Rows<Classifications> {
  Classifications.whole().for_staff(scientist).read_only()
}

pub fn classifications_to_import(
  scientist: Scientist,
) -> sql.Writable<Classifications, sql.Everyone> {
  Classifications.whole().for_staff(scientist)
}

pub type Correspondences {}

Correspondences is tables.Unowned {
  name = "correspondence"
  Public = Recorded
}

pub fn correspondences() -> sql.Rows<Recorded> { Correspondences.readable() }

pub fn correspondences_to_edit(
  scientist: Scientist,
) -> sql.Writable<Correspondences, sql.Everyone> {
  Correspondences.whole().for_staff(scientist)
}

pub type KnownAnswers {}
KnownAnswers is tables.Unowned { name = "known_answer" }

pub fn known_answers(scientist: Scientist) -> sql.Writable<KnownAnswers, sql.Everyone> {
  KnownAnswers.whole().for_staff(scientist)
}

// These are read during a volunteer's request, so package.stet says which modules may call this.
pub fn known_answers_for_testing() -> sql.Rows<KnownAnswers> {
  KnownAnswers.whole().shared().read_only()
}

pub type Tests {}

Tests is tables.OfMember {
  name = "accuracy_test"
  member_column = "volunteer_id"
}

pub fn own_tests(volunteer: SignedIn<Text>) -> sql.Writable<Tests> {
  Tests.writable(volunteer.owner())
}

// Those of all the volunteer's accounts.
pub fn tests_of(volunteer: Volunteer) -> sql.Rows<Tests> {
  Tests.whole().shared().read_only().where("volunteer_id = any({volunteer.account_ids})")
}

pub fn tests_of_kept_account(volunteer: Volunteer) -> sql.Rows<Tests> {
  Tests.whole().shared().read_only().where("volunteer_id = {volunteer.id}")
}

pub fn all_tests(scientist: Scientist) -> sql.Rows<Tests> {
  Tests.whole().for_staff(scientist).read_only()
}

pub fn tests_to_import(scientist: Scientist) -> sql.Writable<Tests, sql.Everyone> {
  Tests.whole().for_staff(scientist)
}

pub type Catalogs {}

Catalogs is tables.Unowned {
  name = "catalog"
  Public = Catalog
}

pub fn catalogs() -> sql.Rows<Catalog> { Catalogs.readable() }

pub fn catalogs_to_edit(scientist: Scientist) -> sql.Writable<Catalogs, sql.Everyone> {
  Catalogs.whole().for_staff(scientist)
}

pub type Entries {}

Entries is tables.Unowned {
  name = "catalog_entry"
  Public = Entry
}

pub fn entries() -> sql.Rows<Entry> { Entries.readable() }

pub fn entries_to_edit(scientist: Scientist) -> sql.Writable<Entries, sql.Everyone> {
  Entries.whole().for_staff(scientist)
}

pub type Imports {}
Imports is tables.Unowned { name = "vote_import" }

pub Imports is row_ids.Table {
  Key = Int
  fn column() -> row_ids.Column { Imports.whole().ids_in("id") }
}

pub fn imports(scientist: Scientist) -> sql.Writable<Imports, sql.Everyone> {
  Imports.whole().for_staff(scientist)
}

pub type ImportRows {}
ImportRows is tables.Unowned { name = "import_row" }

pub fn import_rows(scientist: Scientist) -> sql.Writable<ImportRows, sql.Everyone> {
  ImportRows.whole().for_staff(scientist)
}

pub type LastImport {}
LastImport is tables.Unowned { name = "last_import" }

pub fn last_import(scientist: Scientist) -> sql.Writable<LastImport, sql.Everyone> {
  LastImport.whole().for_staff(scientist)
}
