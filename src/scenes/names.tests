// The names of accounts, galaxies and catalogs.
import keys
import server/scenarios { Reply }
import ./helpers/project {
  add_questionnaire, post_account, post_galaxy, publish, server_keys, with_server,
}

with scenarios

with Keys, keys.KeyChecks = server_keys()

fn post_named(kind: Str, name: Str) -> Reply {
  match kind {
    "account" => post_account(name)
    "galaxy" => post_galaxy(name)
    else => publish(name)
  }
}

test "a name has 1 to 100 characters, and only accounts may share one" {
  with_server(() => {
    _ = add_questionnaire(["shape: smooth featured"])
    for (kind, status_again) in [("account", 201), ("galaxy", 409), ("catalog", 409)] {
      for size in [0, 101] {
        refused = post_named(kind, "é".repeat(size))
        expect refused.status() == 400 and refused.text_at("field") == "name"
      }

      expect post_named(kind, "é".repeat(100)).status() == 201
      expect post_named(kind, "é".repeat(100)).status() == status_again
    }
  })
}
