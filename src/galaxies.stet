// The galaxies that there are to classify.
import error
import json { Json }
import sql { Row }
import server/db { Page, Tx }
import server/http { Created, SignedIn }
import server/owned
import server/verbs { Verbs }
import ./access { Scientist }
import ./changes
import ./names { Name }

pub fn add_routes(edit router: http.Router<Text>) {
  changes.add(edit router, "POST /galaxies", add_galaxy)
  router.read("GET /galaxies", list_galaxies)
  router.query("GET /galaxies/:id", show_galaxy)
}

pub data Galaxy is Json, Row { id: Int, name: Text, image_url: Text }

pub fn find(edit tx: Tx, id: Int) -> Galaxy { error.found(tx.find<Galaxy>(access.galaxies(), id)) }

// Volunteers' browsers open this, so it can't be a script or a local file.
type ImageUrl = Text
  where it.size <= 2000 and (it.starts_with("https://") or it.starts_with("http://")),
    "must be an http or https address of up to 2000 bytes"

data NewGalaxy is Json { name: Name, image_url: ImageUrl }
data Added is Json, Row { id: Int }

fn add_galaxy(scientist: Scientist, edit tx: Tx, new: NewGalaxy) -> Created<Added> {
  // Taking turns commits the ids in order, so a catalog has every galaxy up to its last. Volunteers
  // wouldn't be offered one that it had missed.
  tx.execute("select pg_advisory_xact_lock(hashtext(current_schema() || '.galaxy'))")

  added = tx.execute_one<Added>("""
    insert into {access.galaxies_to_edit(scientist)} (name, image_url)
    values ({new.name}, {new.image_url})
    on conflict (name) do nothing returning id
    """)
  Created(added else fail error.conflict("another galaxy has that name", code: "name_taken"))
}

fn list_galaxies(_: SignedIn<Text>, paging: owned.Wanted<500>) -> Page<Galaxy> {
  db.page<Galaxy>(access.galaxies(), "id", paging.page())
}

fn show_galaxy(_: SignedIn<Text>, edit tx: Tx, id: Int) -> Galaxy { find(edit tx, id) }
