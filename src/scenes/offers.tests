// Which galaxies /next-galaxy offers.
import keys
import tasks
import server/scenarios { wait }
import ./helpers/postgres { hold }
import ./helpers/project {
  add_account, add_galaxy, add_known, add_questionnaire, add_votes, admin, classify, offers,
  publish, put_links, server_keys, with_server,
}

with scenarios

with Keys, keys.KeyChecks = server_keys()

test "a volunteer is offered the galaxies that need votes, and now and then a test" {
  with_server(() => {
    (ann, bo, first) = (add_account("ann"), add_account("bo"), add_questionnaire(["a: x y"]))
    expect ann.get("/next-galaxy").json_at("galaxy") == "null"
    (settled, needing, known) = (add_galaxy("a"), add_galaxy("b"), add_known("c", first, "a.x"))
    for galaxy in [settled, known] { _ = classify(bo, galaxy, first, "a.x") }
    _ = publish("DR1")
    added = add_galaxy("d")

    offered = offers(ann)
    expect Set.of(offered) == Set.of([needing, known, added])
    expect offered.count(id => id == known) < 35

    for galaxy in [needing, added] { _ = classify(ann, galaxy, first, "a.x") }
    for _ in 0..50 { expect ann.get("/next-galaxy").json_at("galaxy") == "null" }

    second = add_questionnaire(["a: x y z"])
    expect ann.get("/next-galaxy").int_at("questionnaire_id") == second
    expect Set.of(offers(ann)) == Set.of([settled, needing, known, added])
  })
}

test "the latest catalog decides whether a galaxy is offered" {
  with_server(() => {
    (galaxy, first) = (add_galaxy("M51"), add_questionnaire(["shape: smooth featured"]))
    expect publish("DR1", quorum: 5).int_at("needing_votes") == 1
    add_votes(5, first, "shape.smooth")
    expect publish("DR2", quorum: 5).int_at("needing_votes") == 0
    sixth = add_account("sixth")
    expect sixth.get("/next-galaxy").json_at("galaxy") == "null"

    expect publish("DR3", quorum: 6).int_at("needing_votes") == 1
    expect sixth.get("/next-galaxy").int_at("galaxy.id") == galaxy
  })
}

test "a galaxy that's slow to be added is still offered, though a catalog overtook it" {
  with_server(() => {
    (ann, _) = (add_account("ann"), add_questionnaire(["a: x y"]))
    _ = tasks.map_index(4, i => {
      wait(200ms * i)
      match i {
        0 => hold_name_for_a_second()
        1 => _ = add_galaxy("slow")
        2 => _ = add_galaxy("quick")
        else => _ = publish("DR1")
      }
    })

    expect Set.of(offers(ann, 40)).size == 2
  })
}

// Until this rolls back, a request to add the galaxy "slow" waits.
fn hold_name_for_a_second() {
  hold("insert into galaxy (name, image_url) values ('slow', '')", 1s)
}

test "a test that was taken isn't offered again under a later questionnaire" {
  with_server(() => {
    (ann, first) = (add_account("ann"), add_questionnaire(["a: x y"]))
    (needing, known) = (add_galaxy("a"), add_known("b", first, "a.x"))
    _ = classify(ann, known, first, "a.x")
    _ = put_links(first, add_questionnaire(["a: x y"]), ["a.x: a.x", "a.y: a.y"])
    _ = publish("DR1")
    expect Set.of(offers(ann)) == Set.of([needing])
  })
}

test "a galaxy that couldn't be graded isn't offered as a test again either" {
  with_server(() => {
    (ann, first) = (add_account("ann"), add_questionnaire(["a: x y"]))
    (needing, known) = (add_galaxy("a"), add_known("b", first, "a.x"))
    second = add_questionnaire(["a: x y"])
    _ = classify(ann, known, second, "a.x")
    expect admin().get("/accounts/2/tests").int_at("items.size") == 0

    _ = put_links(second, add_questionnaire(["a: x y"]), ["a.x: a.x", "a.y: a.y"])
    _ = publish("DR1")
    expect Set.of(offers(ann)) == Set.of([needing])
  })
}
