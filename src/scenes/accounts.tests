// Adding accounts, and handing out their tokens.
import keys
import server/scenarios { anonymous }
import ./helpers/project { add_account, admin, server_keys, with_server, with_token }

with scenarios

with Keys, keys.KeyChecks = server_keys()

test "only scientists hand out tokens, and a new token ends the last one" {
  with_server(() => {
    (ann, vera) = (add_account("ann"), add_account("vera", "scientist"))
    expect anonymous().post("/accounts/2/token", "").status() == 401
    expect ann.post("/accounts/2/token", "").status() == 403
    expect vera.post("/accounts/2/token", "").status() == 201
    expect ann.post("/accounts/2/token", "").status() == 401
  })
}

test "the admin's token can't be replaced by a request, since it's a setting" {
  with_server(() => { expect admin().post("/accounts/1/token", "").status() == 409 })
}

test "no account ever has two tokens that work" {
  with_server(() => {
    holders = [admin(), add_account("ann"), add_account("vera", "scientist")]
    for at, holder in holders {
      reply = admin().post("/accounts/{at + 1}/token", "")
      is_replaced = reply.status() == 201
      expect holder.get("/galaxies").status() == if is_replaced { 401 } else { 200 }
      if is_replaced {
        expect with_token("new", reply.text_at("token")).get("/galaxies").status() == 200
      }
    }
  })
}
