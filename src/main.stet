// A service where volunteers classify galaxies, and scientists publish catalogs of their votes. Any
// number of copies can share the database. NOTES.md lists the rules that must always hold.

import cores
import keys
import settings
import system
import server/config
import server/db { Db, Tx }
import server/http
import server/kept_replies
import ./access { Role }
import ./accounts
import ./accuracy
import ./assignments
import ./catalogs
import ./classifications
import ./correspondences
import ./counting
import ./database
import ./galaxies
import ./imports
import ./known_answers
import ./merges
import ./questionnaires

fn add_routes(edit router: http.Router<Text>) {
  // Only scientists change the project. All that a volunteer may write is a classification.
  claim before http.Router.adds(_, route, _) {
    route.entry is :staff or not route.writes or route.text == "POST /classifications"
  }

  accounts.add_routes(edit router)
  merges.add_routes(edit router)
  galaxies.add_routes(edit router)
  questionnaires.add_routes(edit router)
  classifications.add_routes(edit router)
  correspondences.add_routes(edit router)
  known_answers.add_routes(edit router)
  accuracy.add_routes(edit router)
  counting.add_routes(edit router)
  catalogs.add_routes(edit router)
  assignments.add_routes(edit router)
  imports.add_routes(edit router)
  kept_replies.delete_when_expired(edit router)
  router.health("/healthz", () => true)
}

// HOSTS lists the names that the server answers to, and DATABASE_URL names the database.
fn main() {
  system.private_file_modes()  // so that this machine's other users can't read what it saves
  host = settings.host("HOST") else "127.0.0.1"
  port = settings.port("PORT") else 8080
  admin_token = Keys.get("ADMIN_TOKEN") else fail config.invalid("ADMIN_TOKEN", "it isn't set")
  if not keys.has_min_size(admin_token, 16) {
    fail config.invalid("ADMIN_TOKEN", "it's under 16 bytes, so it could be guessed")
  }

  http_config = http.Config { max_body: 65_536, staff_role: Int(Role.scientist) }

  // Check the settings first, since a migration can't be undone.
  http_config.validate(host)

  // Transactions behave as if they ran one at a time, across all copies of the server. So what a
  // handler has checked is still true when it commits.
  var opened = db.open_from_settings(db.all_serializable())
  opened.migrate<database.Migrations>()

  // Up to four cores serve requests. They share what's created above, and the database's
  // connections. Each has its own copy of anything that's created inside this call.
  cores.each(config.core_count(port), _ => {
    with Db = opened {
      http.serve(
        host,
        port,
        http_config,
        request => access.sign_in(request, admin_token),
        http.json_errors,
        add_routes,
      )
    }
  })
}
