// Publishing copies every galaxy's standing into a catalog, which is never worked out again.
import backoff
import error
import json { Json }
import sql { Row }
import server/db { Page, Tx }
import server/http { Anyone, Created }
import server/owned
import server/row
import server/verbs { Verbs }
import ./access { Scientist }
import ./counting { Counter }
import ./database
import ./galaxies { Galaxy }
import ./locks
import ./names { Name }
import ./standing { Quorum, Standing }

pub fn add_routes(edit router: http.Router<Text>) {
  router.with(
    http.Options { time_limit: 1h, cpu: 2s },
    group => group.write("POST /catalogs", publish),
  )
  router.read("GET /catalogs", list_catalogs)
  router.query("GET /catalogs/:id", show_catalog)
  router.query("GET /catalogs/:id/galaxies", list_entries)
  router.query("GET /catalogs/:id/galaxies/:galaxy_id", show_entry)
  router.query("GET /catalogs/:id/needs-votes", list_needing_votes)
}

pub data Catalog is Json, Row {
  id: Int,
  name: Text,
  published_at: Moment,
  questionnaire_id: Int,
  quorum: Int,
  galaxies: Int,
  needing_votes: Int,
}

pub data Entry is Json, Row {
  catalog_id: Int,
  galaxy_id: Int,
  galaxy_name: Text,
  is_settled: Bool,
  standing: json.AsText<Standing>,
}

data NewCatalog is Json { name: Name, quorum: Quorum = standing.usual_quorum }

// This isn't serializable, because a long reader of every vote would keep losing to the volunteers.
// It needn't be: votes never change, and it reads the questionnaire and correspondences just once.
// The name is unique, so a retry can't publish twice.
fn publish(scientist: Scientist, new: NewCatalog) -> Created<Catalog> {
  // It starts over if a questionnaire that's added meanwhile starts before its date.
  Created(
    backoff.retry(
      () => db.bulk_transaction(tx => write_catalog(scientist, edit tx, new)),
      should_retry: e => e.public_message() == "{database.catalog_misdated}",
    )
  )
}

const galaxies_per_write = 200

fn write_catalog(scientist: Scientist, edit tx: Tx, new: NewCatalog) -> Catalog {
  // An import or a merge that was committed between two of the reads would be counted in part.
  locks.exclude_imports_and_merges(edit tx)

  last_id = row.required(tx.one<Int>("select coalesce(max(id), 0) from {access.galaxies()}"))
  var counter = Counter(scientist, edit tx, new.quorum, 0, last_id)
  catalogs = access.catalogs_to_edit(scientist)
  catalog_id = tx.execute_one<Int>("""
    insert into {catalogs} (name, published_at, questionnaire_id, quorum)
    values ({new.name}, {counter.as_of}, {counter.target.id}, {new.quorum})
    on conflict (name) do nothing returning id
    """)
    else fail error.conflict("another catalog has that name", code: "name_taken")

  var after = 0, total = 0, needing_votes = 0
  loop {
    batch = tx.all<Galaxy>("""
      select * from {access.galaxies()} where id > {after} and id <= {last_id}
      order by id limit {galaxies_per_write}
      """)
    after = (batch.last() else break).id

    var entries = List<Entry>()
    for galaxy in batch {
      found = counter.standing_of(scientist, edit tx, galaxy.id)
      entries.push(Entry {
        catalog_id,
        galaxy_id: galaxy.id,
        galaxy_name: galaxy.name,
        is_settled: found.needs_votes is none,
        standing: json.AsText(found),
      })
    }

    total += tx.insert_all(access.entries_to_edit(scientist), entries)
    needing_votes += entries.count(entry => not entry.is_settled)
  }

  row.required(tx.execute_one<Catalog>("""
    update {catalogs} set galaxies = {total}, needing_votes = {needing_votes}
    where id = {catalog_id} returning *
    """))
}

type Paging = owned.Wanted<100>

fn list_catalogs(_: Anyone, paging: Paging) -> Page<Catalog> {
  db.page<Catalog>(access.catalogs(), "id desc", paging.page())
}

fn show_catalog(_: Anyone, edit tx: Tx, id: Int) -> Catalog {
  error.found(tx.find<Catalog>(access.catalogs(), id))
}

fn entries_of(edit tx: Tx, id: Int) -> sql.Rows<Entry> {
  catalog = error.found(tx.find<Catalog>(access.catalogs(), id))
  access.entries().where("catalog_id = {catalog.id}")
}

fn list_entries(_: Anyone, edit tx: Tx, id: Int, paging: Paging) -> Page<Entry> {
  entries = entries_of(edit tx, id)
  tx.page<Entry>(entries, "galaxy_id", paging.page())
}

fn show_entry(_: Anyone, edit tx: Tx, id: Int, galaxy_id: Int) -> Entry {
  entries = entries_of(edit tx, id)
  error.found(tx.one<Entry>("select * from {entries} where galaxy_id = {galaxy_id}"))
}

fn list_needing_votes(_: Anyone, edit tx: Tx, id: Int, paging: Paging) -> Page<Entry> {
  entries = entries_of(edit tx, id).where("not is_settled")
  tx.page<Entry>(entries, "galaxy_id", paging.page())
}
