// Publishing catalogs.
import keys
import tasks
import time
import server/scenarios { Reply, anonymous, becomes_true, kill, move_clock, start, wait }
import server/test_db
import ./helpers/archives { finish, galaxy_a, import_of_t_and_b, lock_on_b, outcome, with_archive }
import ./helpers/postgres { hold, while_locked }
import ./helpers/project {
  add_account, add_galaxy, add_known, add_questionnaire, add_votes, admin, ambiguous_votes,
  classify, contents, first_questions, first_to_second, post_questionnaire, publish, put_links,
  second_questions, server_keys, support, unchanged, with_server, year,
}

with scenarios

with Keys, keys.KeyChecks = server_keys()

test "a catalog labels the galaxies that it can, and lists the rest as needing votes" {
  with_server(() => {
    expect publish("too soon").text_at("code") == "no_questionnaire"
    (ann, first) = (add_account("ann"), add_questionnaire(first_questions))
    (unseen, smooth, featured) = (add_galaxy("M31"), add_galaxy("M87"), add_galaxy("M51"))
    _ = classify(ann, featured, first, "shape.featured")
    _ = classify(ann, smooth, first, "shape.smooth")
    _ = put_links(first, add_questionnaire(second_questions), first_to_second)

    published = publish("DR1")
    expect published.int_at("galaxies") == 3 and published.int_at("needing_votes") == 2
    expect published.text_at("published_at").starts_with("2027-03-01T09:00")
    path = "/catalogs/{published.int_at("id")}"
    expect anonymous().get("{path}/galaxies/{smooth}").text_at("standing.labels.shape") == "smooth"
    needing = anonymous().get("{path}/needs-votes")
    expect [0, 1].map(i => needing.int_at("items.{i}.galaxy_id")) == [unseen, featured]

    expect publish("DR1").text_at("code") == "name_taken"
    expect publish("DR2", quorum: 0).status() == 400
    expect ann.post("/catalogs", `{"name":"mine"}`).status() == 403
    expect anonymous().get("/catalogs/99/galaxies").status() == 404
  })
}

test "a galaxy isn't labeled a spiral when most said that it has features, but isn't one" {
  with_server(() => {
    galaxy = add_galaxy("M51")
    first = add_questionnaire(["shape: smooth featured>kind", "kind: spiral other"])
    for i, kind in ["spiral", "other", "other"] {
      _ = classify(add_account("v{i}"), galaxy, first, "shape.featured kind.{kind}")
    }

    _ = put_links(first, add_questionnaire(["form: smooth spiral ring lens"]), [
      "shape.smooth: form.smooth",
      "shape.featured: form.spiral form.ring form.lens",
      "kind.spiral: form.spiral",
      "kind.other: form.ring form.lens",
    ])

    entry = anonymous().get("/catalogs/{publish("DR1").int_at("id")}/galaxies/{galaxy}")
    expect entry.json_at("standing.labels") == `{}`
    expect entry.text_at("standing.needs_votes.reason") == "no_clear_leader"
  })
}

test "a catalog stays the same through later votes, weights, revisions and corrections" {
  with_server(() => {
    (ann, bo, galaxy) = (add_account("ann"), add_account("bo"), add_galaxy("M51"))
    first = add_questionnaire(first_questions)
    for volunteer in [ann, bo] { _ = classify(volunteer, galaxy, first, "shape.smooth") }
    second = add_questionnaire(second_questions)
    _ = put_links(first, second, first_to_second)
    catalog = publish("DR1").int_at("id")
    before = contents(catalog)
    expect admin().delete("/questionnaires/{second}").status() == 409

    wait(1s)
    _ = classify(ann, add_known("M87", second, "shape.smooth"), second, "shape.smooth")
    _ = classify(ann, galaxy, second, "shape.irregular")
    _ = put_links(first, second, [])
    later = anonymous().get("/catalogs/{publish("DR2").int_at("id")}/galaxies/{galaxy}")
    expect support(later, "shape", "irregular") == "1 666"
      and support(later, "shape", "smooth") == "0 0"

    _ = add_questionnaire(["a: x y"])
    kill()
    start([])
    expect contents(catalog) == before
    expect support(anonymous().get("/catalogs/{catalog}/galaxies/{galaxy}"), "shape", "smooth")
      == "2 1000"
  })
}

test "a forgotten correspondence leaves old votes out of a catalog, and only a new one has them" {
  with_server(() => {
    (galaxy, first) = (add_galaxy("M51"), add_questionnaire(["shape: smooth featured"]))
    add_votes(30, first, "shape.featured")
    second = add_questionnaire(["shape: smooth featured"])
    add_votes(5, second, "shape.smooth")
    before = contents(publish("DR1", quorum: 5).int_at("id"))
    unlinked = anonymous().get("/catalogs/1/galaxies/{galaxy}")
    expect unlinked.json_at("standing.labels") == `{"shape":"smooth"}`
    expect unlinked.int_at("standing.volunteers") == 35
    expect support(unlinked, "shape", "smooth") == "5 2500"
    expect support(unlinked, "shape", "featured") == "0 0"
    expect ambiguous_votes(unlinked, "shape") == 0

    expect put_links(first, second, unchanged("shape.smooth shape.featured")).status() == 204
    _ = publish("DR2", quorum: 5)
    linked = anonymous().get("/catalogs/2/galaxies/{galaxy}")
    expect linked.json_at("standing.labels") == `{"shape":"featured"}`
    expect support(linked, "shape", "featured") == "30 15000"
    expect support(linked, "shape", "smooth") == "5 2500"
    expect contents(1) == before
    expect [0, 1].map(i => anonymous().get("/catalogs").int_at("items.{i}.id")) == [2, 1]
  })
}

test "a catalog is published whole or not at all, whatever fails" {
  set_time_limit(120s)
  with_server(() => {
    _ = classify(add_account("ann"), add_galaxy("M51"), add_questionnaire(["a: x y"]), "a.x")
    _ = simulate(() => publish("DR1"))
    expect becomes_true(1m, () => publish("DR1").end is :status(409))
    catalogs = anonymous().get("/catalogs")
    expect catalogs.int_at("items.size") == 1 and catalogs.int_at("items.0.galaxies") == 1
    entries = anonymous().get("/catalogs/{catalogs.int_at("items.0.id")}/galaxies")
    expect support(entries, "a", "x", "items.0.standing") == "1 500"
  })
}

test "a volunteer who votes again during publication is counted once" {
  with_server(() => {
    (ann, galaxy, first) = (add_account("ann"), add_galaxy("M51"), add_questionnaire(["a: x y"]))
    _ = classify(ann, galaxy, first, "a.x")
    second = add_questionnaire(["a: x y"])
    _ = put_links(first, second, ["a.x: a.x", "a.y: a.y"])
    replies = tasks.map_index(3, i => {
      if i == 0 { classify(ann, galaxy, second, "a.x") } else { publish("DR{i}") }
    })

    expect replies.all(reply => reply.status() == 201)
    for catalog in 1..=2 {
      expect support(anonymous().get("/catalogs/{catalog}/galaxies/{galaxy}"), "a", "x") == "1 500"
    }
  })
}

// ## Dates

test "a catalog has every vote so far, even if the clock has been set back" {
  with_server(() => {
    _ = post_questionnaire(first_questions, "2020-01-01T00:00:00Z")
    _ = classify(add_account("ann"), add_galaxy("M51"), add_questionnaire(["a: x y"]), "a.x")
    move_clock(-1h)
    entry = anonymous().get("/catalogs/{publish("DR1").int_at("id")}/galaxies/1")
    expect support(entry, "a", "x") == "1 500"
  })
}

fn moment_at(reply: Reply, field: Str) -> Moment {
  time.parse(reply.text_at(field)) else panic("it's a moment")
}

test "a catalog that waits for an import is dated after the wait" {
  with_archive(vic => {
    id = import_of_t_and_b()
    _ = tasks.map_index(4, i => {
      wait(1s * i)
      match i {
        0 => hold(lock_on_b(), 10s)
        1 => { expect outcome(finish(id)) == (2, 0) }
        2 => { expect publish("DR1").status() == 201 }
        else => {
          expect classify(vic, galaxy_a, add_questionnaire(["a: x y"]), "a.x").status() == 201
        }
      }
    })

    catalog = anonymous().get("/catalogs/1")
    expect catalog.int_at("questionnaire_id") == 3
    expect anonymous().get("/catalogs/1/galaxies/{galaxy_a}").text_at("standing.labels.a") == "x"
    published_at = moment_at(catalog, "published_at")
    expect published_at >= moment_at(anonymous().get("/questionnaires/3"), "applies_from")
    expect published_at >= moment_at(vic.get("/classifications"), "items.2.cast_at")
    expect published_at >= moment_at(admin().get("/imports/{id}"), "finished_at") + 8s
  })
}

test "a questionnaire can't start before a catalog's date" {
  with_archive(_ => {
    dated = publish("DR1").text_at("published_at")
    wait(1s)
    for start in [year(2020), dated] {
      expect post_questionnaire(first_questions, start).text_at("code") == "catalog_since"
    }

    expect post_questionnaire(first_questions).status() == 201
  })
}

test "a backdated questionnaire that overtakes a catalog comes before it" {
  with_archive(_ => {
    while_locked(
      lock_on_b(),
      () => { expect publish("DR1").int_at("questionnaire_id") == 3 },
      () => {
        expect post_questionnaire(first_questions, year(2020)).status() == 201
      },
    )
    expect anonymous().get("/catalogs").int_at("items.size") == 1
  })
}

// The catalogs whose questionnaire didn't apply at their date, or that count a vote from after it.
fn misdated_catalogs() -> Int {
  test_db.rows("""
    select id from catalog
    where (questionnaire_id <> (select max(id) from questionnaire where applies_from <= published_at)
      or (select count(*) from classification where cast_at <= published_at)
        < (select sum((standing::jsonb->>'volunteers')::int) from catalog_entry where catalog_id = catalog.id))
    """).size
}

test "a catalog and a questionnaire that are sent at once are both accepted, and agree" {
  with_archive(_ => {
    statuses = simulate(only: [], () => tasks.map_index(2, i => {
      if i == 0 { publish("DR1").status() } else { post_questionnaire(first_questions).status() }
    }))

    expect statuses == [201, 201] and misdated_catalogs() == 0
  })
}

type Event = vote | revise | backdate | publish | set_clock_back

// The events are a second apart. Meanwhile a catalog waits for an import, or is held while it's
// being written, or isn't held up.
test "whatever happens around a catalog, it fits its date" (
  events: [Event; 4],
  is_importing: Bool,
  is_held: Bool,
) {
  set_time_limit(120s)
  with_archive(_ => {
    id = import_of_t_and_b()
    _ = tasks.map_index(7, i => {
      wait(1s * i)
      if i == 0 {
        if is_held { hold(lock_on_b(), 6s) }
      } else if i == 1 {
        if is_importing { _ = finish(id) }
      } else {
        match if i == 2 { :publish } else { events[i - 3] } {
          :vote => {
            current = anonymous().get("/questionnaires/current").int_at("id")
            _ = classify(add_account("v{i}"), galaxy_a, current, "shape.smooth")
          }
          :revise => _ = post_questionnaire(first_questions)
          :backdate => _ = post_questionnaire(first_questions, year(2020 + i))
          :publish => { expect publish("DR{i}").status() == 201 }
          :set_clock_back => move_clock(-10s)
        }
      }
    })

    expect misdated_catalogs() == 0
  })
}
