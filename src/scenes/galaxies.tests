// Adding galaxies, and looking at them.
import keys
import server/scenarios
import ./helpers/project { add_account, add_galaxy, post_galaxy, server_keys, with_server }

with scenarios

with Keys, keys.KeyChecks = server_keys()

test "scientists add galaxies, and volunteers look at them" {
  with_server(() => {
    (ann, id) = (add_account("ann"), add_galaxy("M51"))
    expect ann.get("/galaxies/{id}").text_at("name") == "M51"
    expect ann.get("/galaxies/{id + 1}").status() == 404
    expect post_galaxy("M51").text_at("code") == "name_taken"
    expect post_galaxy("M87", "javascript:alert(1)").status() == 400
    expect ann.post("/galaxies", `{"name":"M87","image_url":"https://a.example"}`).status() == 403
    expect ann.get("/galaxies").int_at("items.size") == 1
  })
}
