// Imports that fail, or that meet other requests while they're finishing.
import keys
import sql
import server/scenarios { anonymous, becomes_true }
import server/test_db
import ./helpers/archives {
  finish, galaxy_a, galaxy_b, galaxy_t, import_of, import_of_t_and_b, lock_on_b, old_vote, outcome,
  send_rows, turnout, vic_id, with_archive,
}
import ./helpers/postgres { add_two_reads_of_votes, stored_weights, while_locked }
import ./helpers/project {
  admin, classify, first_questions, post_questionnaire, publish, server_keys, standing_of, support,
  tests_of, year,
}

with scenarios

with Keys, keys.KeyChecks = server_keys()

// An import deletes its rows once it has cast them all. So this holds it when it has written every
// vote and test, and has checked the questionnaires for the last time.
fn lock_before_the_commit() -> sql.Statement { "select import_id from import_row for update" }

// This holds an import at Vic's row for B under 1, when it has read the next but not written them.
fn lock_on_vics_first_vote() -> sql.Statement {
  """
    insert into classification (volunteer_id, galaxy_id, questionnaire_id, weight, path)
    values ({vic_id}, {galaxy_b}, 1, 500, 'null')
    """
}

test "an import is cast whole or not at all, whatever fails" {
  set_time_limit(120s)
  with_archive(_ => {
    id = import_of_t_and_b()
    _ = simulate(() => finish(id))
    expect becomes_true(1m, () => admin().get("/imports/{id}").end is :status(200))
    stored = test_db.rows("""
      select concat_ws(' ', (select count(finished_at) from vote_import), (select count(*) from import_row),
        (select count(*) from classification), (select count(*) from accuracy_test))
      """)
    expect stored[0][0] is some("0 2 0 0" | "1 0 2 1")

    expect becomes_true(1m, () => finish(id).end is :status(200))
    expect outcome(finish(id)) == (2, 0) and stored_weights(:by_galaxy) == "500 666"
  })
}

test "a catalog doesn't have the part of an import that it hadn't yet got to" {
  with_archive(_ => {
    add_two_reads_of_votes(first_volunteer: 4, first_galaxy: galaxy_a, questionnaire: 2)
    id = import_of([old_vote("smooth", galaxy_a, 2011), old_vote("smooth", 300, 2011)])
    while_locked(
      lock_on_b(),
      () => { expect publish("DR1").status() == 201 },
      () => { expect outcome(finish(id)) == (2, 0) },
    )
    for galaxy in [galaxy_a, 300] {
      expect anonymous().get("/catalogs/1/galaxies/{galaxy}").int_at("standing.volunteers") == 20
      expect standing_of(galaxy).int_at("standing.volunteers") == 21
    }
  })
}

test "an import that's finished during another is weighed by its tests" {
  with_archive(_ => {
    (first, second) = (import_of_t_and_b(), import_of([old_vote("smooth", galaxy_a, 2012)], "GZ2"))
    while_locked(
      lock_on_b(),
      () => { expect outcome(finish(first)) == (2, 0) },
      () => {
        expect turnout() == [0, 0, 0, 0]
        expect outcome(finish(second)) == (1, 0)
      },
    )

    expect stored_weights(:by_galaxy) == "666 500 666"
  })
}

test "an import that's finishing can't be added to, discarded or cast again" {
  with_archive(_ => {
    (id, request) = (import_of_t_and_b(), each("add", "discard", "finish"))
    while_locked(
      lock_on_b(),
      () => { expect outcome(finish(id)) == (2, 0) },
      () => match request {
        "add" => {
          expect send_rows(id, [old_vote("smooth", galaxy_a, 2012)]).status() == 409
        }
        "discard" => { expect admin().delete("/imports/{id}").status() == 409 }
        else => { expect outcome(finish(id)) == (2, 0) }
      },
    )

    expect turnout() == [0, 1, 1, 0]
  })
}

test "a backdated questionnaire that overtakes an import keeps it open" {
  with_archive(_ => {
    id = import_of_t_and_b()
    while_locked(
      lock_on_b(),
      () => { expect finish(id).status() == 409 },
      () => {
        expect post_questionnaire(first_questions, year(2018)).status() == 201
      },
    )
    expect turnout() == [0, 0, 0, 0] and tests_of(vic_id).is_empty()
  })
}

test "a backdated questionnaire that comes just before an import's commit is refused" {
  with_archive(_ => {
    id = import_of_t_and_b()
    while_locked(
      lock_before_the_commit(),
      () => { expect finish(id).status() == 200 },
      () => {
        expect post_questionnaire(first_questions, year(2018)).status() == 409
      },
    )
  })
}

test "withdrawing a questionnaire that an import hasn't got to yet keeps it open" {
  with_archive(_ => {
    id = import_of([old_vote("smooth", galaxy_b, 2011), old_vote("smooth", galaxy_a, 2020)])
    while_locked(
      lock_on_vics_first_vote(),
      () => { expect finish(id).status() == 409 },
      () => { expect admin().delete("/questionnaires/2").status() == 204 },
    )
    expect turnout() == [0, 0, 0, 0] and admin().get("/imports/{id}").json_at("imported") == "null"
  })
}

test "withdrawing a questionnaire that an import is casting under is refused, however long it takes" {
  with_archive(_ => {
    id = import_of_t_and_b()
    while_locked(
      lock_before_the_commit(),
      () => { expect outcome(finish(id)) == (2, 0) },
      () => {
        expect admin().delete("/questionnaires/{each(1, 2)}").status() == 409
      },
      time: 45s,
    )
  })
}

test "a volunteer's token can be replaced while their votes are being imported" {
  with_archive(vic => {
    id = import_of_t_and_b()
    while_locked(
      lock_before_the_commit(),
      () => { expect outcome(finish(id)) == (2, 0) },
      () => {
        expect admin().post("/accounts/{vic_id}/token", "").status() == 201
        expect vic.get("/galaxies").status() == 401 and turnout() == [0, 0, 0, 0]
      },
    )
  })
}

test "a live vote that overtakes an import comes before it" {
  with_archive(vic => {
    cast_in = each(2012, 2016)
    id = import_of([
      old_vote("smooth", galaxy_b, 2011),
      old_vote("smooth", galaxy_t, cast_in),
      old_vote("smooth", galaxy_a, 2020),
    ])

    while_locked(
      lock_on_vics_first_vote(),
      () => {
        expect outcome(finish(id)) == if cast_in == 2012 { (3, 0) } else { (2, 1) }
      },
      () => {
        expect classify(vic, galaxy_t, 2, "shape.disk").status() == 201
      },
    )
    expect tests_of(vic_id) == ["T failed 2027 333"]
    expect support(standing_of(galaxy_a), "shape", "smooth") == "1 500"
  })
}

test "a live vote waits for an import that has written the same vote or test, and comes after it" {
  with_archive(vic => {
    cast_in = each(2012, 2016)
    id = import_of([old_vote("smooth", galaxy_t, cast_in)])
    while_locked(
      lock_before_the_commit(),
      () => { expect outcome(finish(id)) == (1, 0) },
      () => {
        reply = classify(vic.with_header("idempotency-key", "k"), galaxy_t, 2, "shape.smooth")
        expect reply.status() == if cast_in == 2012 { 201 } else { 409 }
      },
    )
    expect tests_of(vic_id) == ["T passed {cast_in} 666"]
    expect stored_weights(:by_galaxy) == if cast_in == 2012 { "500 666" } else { "500" }
  })
}
