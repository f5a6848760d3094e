// These tests run the real server beside an empty database, on a simulated network and clock.
import json
import keys { FakeKeys }
import server/db { Schema }
import server/scenarios { Reply, TestClient, anonymous, as_user }
import server/test_db

with scenarios

const admin_token: Str = "the admin's token for tests"

// The test database accepts any client, so its password is empty.
with Keys, KeyChecks =
  FakeKeys.with_keys([("DATABASE_URL", "".bytes), ("ADMIN_TOKEN", admin_token.bytes)])

fn with_server(scene: fn()) { test_db.run(main, database.Migrations.steps, scene) }

fn with_token(name: Str, token: Str) -> TestClient {
  as_user(name).with_header("authorization", "Bearer {token}")
}

fn admin() -> TestClient { with_token("admin", admin_token) }

// ## Accounts

// The admin is account 1, so the first that a test adds is account 2.
fn add_account(name: Str, role: Str = "volunteer") -> TestClient {
  body = json.object().text("name", name).text("role", role).finish()
  id = admin().post("/accounts", body).int_at("id")
  with_token(name, admin().post("/accounts/{id}/token", "").text_at("token"))
}

test "only scientists hand out tokens, and a new token ends the last one" {
  with_server(() => {
    (ann, vera) = (add_account("ann"), add_account("vera", "scientist"))
    expect anonymous().post("/accounts/2/token", "").status() == 401
    expect ann.post("/accounts/2/token", "").status() == 403
    expect vera.post("/accounts/2/token", "").status() == 201
    expect ann.post("/accounts/2/token", "").status() == 401
  })
}

// ## Galaxies

fn post_galaxy(name: Str, image_url: Str = "https://sky.example/a.png") -> Reply {
  admin().post("/galaxies", json.object().text("name", name).text("image_url", image_url).finish())
}

fn add_galaxy(name: Str) -> Int { post_galaxy(name).int_at("id") }

test "scientists add galaxies, and volunteers look at them" {
  with_server(() => {
    (ann, id) = (add_account("ann"), add_galaxy("M51"))
    expect ann.get("/galaxies/{id}").text_at("name") == "M51"
    expect ann.get("/galaxies/{id + 1}").status() == 404
    expect post_galaxy("M51").text_at("code") == "name_taken"
    expect post_galaxy("M87", "javascript:alert(1)").status() == 400
    expect ann.post("/galaxies", `{"name":"M87","image_url":"https://a.example"}`).status() == 403
    expect ann.get("/galaxies").int_at("items.size") == 1
  })
}
