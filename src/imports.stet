// An import gathers votes that were cast elsewhere, a batch at a time, and then casts them all at
// once. Until then its rows are kept apart, where nothing else reads them.
import error
import json { Json }
import sql { Row }
import server/db { Page, Tx }
import server/http { Created }
import server/owned
import server/row
import server/row_ids { Id }
import server/verbs { Verbs }
import ./access { Imports, Scientist }
import ./casting
import ./changes
import ./import_rows { NewRow }
import ./names { Name }

pub fn add_routes(edit router: http.Router<Text>) {
  changes.add(edit router, "POST /imports", open_import)
  router.read("GET /imports", list_imports)
  router.query("GET /imports/:id", show_import)
  router.with(http.Options { time_limit: 1h, cpu: 2s }, group => {
    group.write("POST /imports/:id/rows", add_rows)
    group.write("POST /imports/:id/finish", finish)
    changes.add_bulk(edit group, "DELETE /imports/:id", discard)
  })
}

// The last three are none while it's open.
data Import is Row {
  id: Id<Imports>,
  name: Text,
  rows: Int,
  imported: Int?,
  repeats: Int?,
  finished_at: Moment?,
}

Import is Json { writes_null = true }

data NewImport is Json { name: Name }

fn open_import(scientist: Scientist, edit tx: Tx, new: NewImport) -> Created<Import> {
  opened = tx.execute_one<Import>("""
    insert into {access.imports(scientist)} (name) values ({new.name})
    on conflict (name) do nothing returning *
    """)
  Created(opened else fail error.conflict("another import has that name", code: "name_taken"))
}

fn list_imports(scientist: Scientist, paging: owned.Wanted<500>) -> Page<Import> {
  db.page<Import>(access.imports(scientist), "id", paging.page())
}

fn show_import(scientist: Scientist, edit tx: Tx, id: Int) -> Import {
  error.found(tx.find<Import>(access.imports(scientist), id))
}

// Whatever changes an import or its rows begins with this, so that they take turns.
fn lock(scientist: Scientist, edit tx: Tx, id: Int) -> Import {
  error.found(tx.find_for_update<Import>(access.imports(scientist), id))
}

fn Import.check_open(self) {
  if @finished_at is not none {
    fail error.conflict("that import is finished", code: "finished")
  }
}

data Batch is Json { rows: List<NewRow> }

// This isn't serializable, or batches that are sent at once would keep conflicting. A retry's rows
// are ignored, so it needs no idempotency key.
fn add_rows(scientist: Scientist, id: Int, batch: Batch) -> Import {
  db.bulk_transaction(tx => {
    lock(scientist, edit tx, id).check_open()
    added = import_rows.add(scientist, edit tx, id, batch.rows)
    row.required(tx.execute_one<Import>("""
      update {access.imports(scientist)} set rows = rows + {added} where id = {id} returning *
      """))
  })
}

// Like publishing, this isn't serializable, because it would keep losing to the volunteers.
fn finish(scientist: Scientist, id: Int) -> Import {
  db.bulk_transaction(tx => {
    found = lock(scientist, edit tx, id)
    if found.finished_at is not none { return found }

    imported = casting.cast_all(scientist, edit tx, id)
    tx.execute("delete from {access.import_rows(scientist)} where import_id = {id}")
    row.required(tx.execute_one<Import>("""
      update {access.imports(scientist)}
      set imported = {imported}, repeats = {found.rows - imported}, finished_at = now()
      where id = {id} returning *
      """))
  })
}

fn discard(scientist: Scientist, edit tx: Tx, id: Int) {
  lock(scientist, edit tx, id).check_open()
  tx.must_change("delete from {access.imports(scientist)} where id = {id}")
}
