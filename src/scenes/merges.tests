// Merging a volunteer's accounts.
import keys
import tasks
import server/scenarios { TestClient, anonymous, becomes_true, kill, move_clock, start, wait }
import server/test_db
import ./helpers/archives {
  OldVote, finish, galaxy_a, galaxy_b, galaxy_c, galaxy_t, galaxy_u, import_of, lock_on_b, new_id,
  old_id, old_vote, open_import, outcome, send_rows, third_id, turnout, with_old_project,
  with_returner,
}
import ./helpers/postgres { add_two_reads_of_votes, stored_weights, while_locked }
import ./helpers/project {
  add_account, add_questionnaire, admin, classify, contents, first_questions, galaxy_name, merge,
  offers, post_merge, post_questionnaire, publish, put_known, put_links, revise, server_keys,
  standing_of, support, tests_of, unchanged, with_server, with_token, year,
}

with scenarios

with Keys, keys.KeyChecks = server_keys()

// The volunteer's classifications, as in "T 2011", read two to a page.
fn listed(volunteer: TestClient) -> List<Text> {
  var found = List<Text>(), after = ""
  loop {
    page = volunteer.get("/classifications?limit=2&after={after}")
    for i in 0..page.int_at("items.size") {
      galaxy = galaxy_name(page.int_at("items.{i}.galaxy_id"))
      found.push("{galaxy} {page.text_at("items.{i}.cast_at")[..4]}")
    }

    if not page.contains(`"next":"`) { return found }
    after = page.text_at("next")
  }
}

test "a merge ends the old account's token for good, and leaves the kept one's" {
  with_returner(people => {
    merge(old_id, new_id)
    for _ in 0..2 {
      expect people.old_self.get("/classifications").status() == 401
      expect admin().post("/accounts/{old_id}/token", "").status() == 409
      expect people.new.get("/classifications").status() == 200
      merge(old_id, new_id)
      kill()
      start([])
    }
  })
}

test "a merge that's refused changes nothing" {
  with_returner(people => {
    expect post_merge(999, new_id).status() == 404 and post_merge(999, 999).status() == 404
    for into in [999, old_id] {
      refused = post_merge(old_id, into)
      expect refused.status() == 400 and refused.text_at("field") == "into"
    }

    _ = add_account("vera", "scientist")
    for scientist in [1, third_id + 1] {
      expect post_merge(old_id, scientist).status() == 409
      expect post_merge(scientist, new_id).status() == 409
    }

    expect people.new.post("/accounts/{old_id}/merge", `{"into":3}`).status() == 403
    expect people.old_self.get("/classifications").int_at("items.size") == 2
    expect people.new.get("/classifications").int_at("items.size") == 0
  })
}

test "an account that was merged away takes part in no other merge" {
  with_returner(_ => {
    merge(old_id, new_id)
    merge(new_id, third_id)
    merge(old_id, new_id)
    expect post_merge(old_id, third_id).status() == 409
    expect post_merge(third_id, old_id).status() == 409
    expect post_merge(third_id, new_id).status() == 409
  })
}

// ## Votes

test "the kept account lists both accounts' classifications, which keep their weights" {
  with_returner(people => {
    _ = classify(people.new, galaxy_b, 1, "shape.featured")
    merge(old_id, new_id)
    expect listed(people.new) == ["T 2011", "A 2012", "B 2027"] and listed(people.third).is_empty()
    (a, b) = (standing_of(galaxy_a, quorum: 1), standing_of(galaxy_b, quorum: 1))
    expect a.text_at("standing.labels.shape") == "smooth"
      and support(a, "shape", "smooth") == "1 666"
    expect b.text_at("standing.labels.shape") == "featured"
      and support(b, "shape", "featured") == "1 500"
    merge(old_id, new_id)
  })
}

test "merged classifications are listed as they were stored, even two of one galaxy" {
  with_returner(people => {
    _ = classify(people.new, galaxy_a, 1, "shape.featured")
    _ = classify(people.third, galaxy_u, 1, "shape.smooth")
    _ = finish(import_of([old_vote("smooth", galaxy_c, 2010, old_id)]))
    _ = classify(people.new, galaxy_b, 1, "shape.smooth")
    merge(old_id, new_id)
    expect listed(people.new) == ["T 2011", "A 2012", "A 2027", "C 2010", "B 2027"]
    merge(new_id, third_id)
    all = listed(people.third)
    expect all == ["T 2011", "A 2012", "A 2027", "U 2027", "C 2010", "B 2027"]

    // That's more accounts than a page searches apart.
    _ = classify(add_account("other"), galaxy_b, 1, "shape.smooth")
    for i in 0..20 {
      _ = add_account("spare")
      merge(third_id + 2 + i, third_id)
    }

    expect listed(people.third) == all
  })
}

test "what a merged account classified isn't offered or accepted again under that questionnaire" {
  with_returner(people => {
    if each(false, true) { _ = publish("DR1", quorum: 5) }
    _ = classify(people.new, galaxy_b, 1, "shape.smooth")
    merge(old_id, new_id)
    merge(new_id, third_id)
    expect Set.of(offers(people.third, 80)) == Set.of([galaxy_u, galaxy_c])
    for galaxy in [galaxy_a, galaxy_b] {
      expect classify(people.third, galaxy, 1, "shape.featured").text_at("code")
        == "already_classified"
    }

    second = add_questionnaire(first_questions)
    expect offers(people.third, 40).has(galaxy_a)
    expect classify(people.third, galaxy_a, second, "shape.star").status() == 201
  })
}

test "a merged volunteer counts once, by their first vote, though an earlier catalog has both" {
  with_returner(people => {
    _ = classify(people.new, galaxy_a, 1, "shape.featured")
    _ = classify(people.new, galaxy_b, 1, "shape.featured")
    _ = finish(import_of([old_vote("smooth", galaxy_b, 2013, old_id)]))
    _ = classify(people.third, galaxy_a, 1, "shape.featured")
    before = contents(publish("DR1").int_at("id"))

    (id, into) = each((old_id, new_id), (new_id, old_id))
    merge(id, into)
    _ = publish("DR2")
    for a in [standing_of(galaxy_a), anonymous().get("/catalogs/2/galaxies/{galaxy_a}")] {
      expect a.int_at("standing.volunteers") == 2
      expect support(a, "shape", "smooth") == "1 666" and support(a, "shape", "featured") == "1 500"
    }

    expect support(standing_of(galaxy_b), "shape", "smooth") == "1 666"
    expect contents(1) == before

    merge(into, third_id)
    expect turnout() == [1, 1, 1, 0]
  })
}

test "a merged volunteer's vote under a later questionnaire replaces the other account's" {
  with_returner(people => {
    second = revise(["shape: smooth featured"], unchanged("shape.smooth shape.featured"))
    _ = classify(people.new, galaxy_a, second, "shape.featured")
    merge(old_id, new_id)
    a = standing_of(galaxy_a)
    expect support(a, "shape", "smooth") == "0 0" and support(a, "shape", "featured") == "1 500"
  })
}

// ## Tests

test "a merged volunteer's tests take in the old account's by date, and weigh their next vote" {
  with_returner(people => {
    _ = classify(people.new, galaxy_u, 1, "shape.smooth")
    merge(old_id, new_id)
    expect tests_of(new_id) == ["U passed 2027 750", "T passed 2011 666"]
    expect admin().get("/accounts/{old_id}/tests").body
      == admin().get("/accounts/{new_id}/tests").body
    expect support(standing_of(galaxy_u), "shape", "smooth") == "1 500"
    _ = classify(people.new, galaxy_c, 1, "shape.smooth")
    expect support(standing_of(galaxy_c), "shape", "smooth") == "1 750"
    _ = classify(people.third, galaxy_b, 1, "shape.smooth")
    expect support(standing_of(galaxy_b), "shape", "smooth") == "1 500"
    expect tests_of(third_id).is_empty()

    newest = admin().get("/accounts/{old_id}/tests?limit=1")
    older = admin().get("/accounts/{old_id}/tests?after={newest.text_at("next")}")
    expect [newest, older].map(page => page.int_at("items.0.weight_after")) == [750, 666]
  })
}

test "a kept account that's merged into a third brings along all that it took in" {
  with_returner(people => {
    merge(old_id, new_id)
    merge(new_id, third_id)
    expect listed(people.third) == ["T 2011", "A 2012"]
    _ = classify(people.third, galaxy_b, 1, "shape.smooth")
    expect support(standing_of(galaxy_b), "shape", "smooth") == "1 666"
    for id in [old_id, new_id, third_id] { expect tests_of(id) == ["T passed 2011 666"] }
  })
}

test "a galaxy that tested both merged accounts counts once, by the first test" {
  with_returner(people => {
    _ = classify(people.new, galaxy_t, 1, each("shape.smooth", "shape.featured"))
    _ = classify(people.new, galaxy_u, 1, "shape.smooth")
    _ = finish(import_of([old_vote("featured", galaxy_u, 2013, old_id)]))
    (id, into, volunteer) = each((old_id, new_id, people.new), (new_id, old_id, people.old_self))
    merge(id, into)
    expect tests_of(into) == ["U failed 2013 500", "T passed 2011 666"]
    _ = classify(volunteer, galaxy_c, 1, "shape.smooth")
    expect support(standing_of(galaxy_c), "shape", "smooth") == "1 500"
  })
}

test "of merged accounts' votes and tests at one moment, the first that was stored counts" {
  with_old_project(() => {
    (ann, bo) = (add_account("ann"), add_account("bo"))
    (ann_id, bo_id) = (2, 3)
    _ = finish(import_of([old_vote("smooth", galaxy_t, 2011, ann_id)], "first"))
    _ = finish(import_of([old_vote("featured", galaxy_t, 2011, bo_id)], "second"))
    (id, into, volunteer) = each((ann_id, bo_id, bo), (bo_id, ann_id, ann))
    merge(id, into)
    expect tests_of(into) == ["T passed 2011 666"]
    t = standing_of(galaxy_t)
    expect t.int_at("standing.volunteers") == 1
    expect support(t, "shape", "smooth") == "1 500" and support(t, "shape", "featured") == "0 0"

    _ = finish(import_of([old_vote("smooth", galaxy_a, 2012, id)], "third"))
    _ = classify(volunteer, galaxy_b, 1, "shape.smooth")
    for galaxy in [galaxy_a, galaxy_b] {
      expect support(standing_of(galaxy), "shape", "smooth") == "1 666"
    }
  })
}

test "a galaxy that tested a merged account doesn't test the kept one, even if the clock goes back" {
  with_returner(people => {
    second = post_questionnaire(first_questions, "2027-03-01T09:10:00Z").int_at("id")
    _ = put_known(galaxy_u, second, "shape.smooth")
    wait(1h)
    _ = classify(people.old_self, galaxy_u, second, "shape.star")
    merge(old_id, new_id)
    move_clock(-1h)
    expect classify(people.new, galaxy_u, 1, "shape.smooth").status() == 201
    expect tests_of(new_id) == ["U failed 2027 500", "T passed 2011 666"]
  })
}

// ## Imports

test "an import's rows for a merged account are the kept one's, even if it was already open" {
  with_returner(people => {
    id = import_of([old_vote("featured", galaxy_b, 2013, old_id)])
    merge(old_id, new_id)
    expect send_rows(id, [old_vote("smooth", galaxy_c, 2014, old_id)]).status() == 200
    expect outcome(finish(id)) == (2, 0)
    expect listed(people.new) == ["T 2011", "A 2012", "B 2013", "C 2014"]
    expect support(standing_of(galaxy_b), "shape", "featured") == "1 666"
    expect support(standing_of(galaxy_c), "shape", "smooth") == "1 666"
  })
}

test "merged accounts' rows are repeated, graded and weighed as one volunteer's" {
  with_returner(people => {
    second = post_questionnaire(["shape: smooth featured"], year(2015)).int_at("id")
    _ = put_links(1, second, unchanged("shape.smooth shape.featured"))
    _ = classify(people.new, galaxy_t, second, "shape.smooth")
    rows: List<OldVote> = [
      old_vote("featured", galaxy_a, 2010, new_id),  // Old has a stored vote on it.
      old_vote("featured", galaxy_u, 2013, third_id),
      old_vote("smooth", galaxy_u, 2014, old_id),
      old_vote("smooth", galaxy_b, 2014, new_id),
      old_vote("smooth", galaxy_u, 2016, old_id),
      OldVote { ..old_vote("smooth", galaxy_c, 2016, old_id), cast_at: "{Clock.now()}" },
    ]

    sent_first = each(0, 3, 6)
    id = import_of(rows[..sent_first])
    merge(old_id, new_id)
    _ = send_rows(id, rows[..max(sent_first, 4)])
    merge(new_id, third_id)
    expect send_rows(id, rows).int_at("rows") == 6
    expect outcome(finish(id)) == (4, 2)
    expect tests_of(third_id) == ["U failed 2013 500", "T passed 2011 666"]
    expect stored_weights() == "500 666 500 666 500 500 500"
  })
}

test "a row on a galaxy that tested a merged account later is no test" {
  with_returner(people => {
    _ = post_questionnaire(first_questions, year(2015))
    _ = put_known(galaxy_u, 2, "shape.smooth")
    _ = classify(people.old_self, galaxy_u, 2, "shape.star")
    merge(old_id, new_id)
    expect outcome(finish(import_of([old_vote("smooth", galaxy_u, 2013, new_id)]))) == (1, 0)
    expect tests_of(new_id) == ["U failed 2027 500", "T passed 2011 666"]
  })
}

test "merged accounts' rows of one galaxy and moment are cast once, whichever was sent first" {
  with_returner(_ => {
    (one, other) = each((old_id, new_id), (new_id, old_id), (old_id, third_id), (third_id, old_id))
    rows: List<OldVote> = [
      old_vote("smooth", galaxy_b, 2013, one),
      old_vote("featured", galaxy_b, 2013, other),
    ]
    id = import_of(rows)
    merge(old_id, new_id)
    merge(third_id, new_id)
    expect send_rows(id, rows).int_at("rows") == 2
    expect outcome(finish(id)) == (1, 1)
    expect support(standing_of(galaxy_b), "shape", "featured") == "1 666"

    later = open_import("GZ2")
    expect send_rows(later, rows).text_at("field") == "rows[1].answers"
    expect send_rows(later, [rows[0], OldVote { ..rows[0], volunteer_id: other }]).int_at("rows")
      == 1
  })
}

// ## Races and failures

test "a catalog doesn't have the part of a merge that it hadn't yet got to" {
  with_returner(_ => {
    add_two_reads_of_votes(first_volunteer: old_id, first_galaxy: galaxy_b, questionnaire: 1)
    while_locked(
      lock_on_b(),
      () => { expect publish("DR1").status() == 201 },
      () => merge(old_id, new_id),
    )
    for galaxy in [galaxy_b, 300] {
      expect anonymous().get("/catalogs/1/galaxies/{galaxy}").int_at("standing.volunteers") == 20
      expect standing_of(galaxy).int_at("standing.volunteers") == 19
    }
  })
}

test "votes on one galaxy from both accounts, sent during their merge, count and test once" {
  with_returner(people => {
    statuses = simulate(only: [], () => tasks.map_index(3, i => match i {
      0 => post_merge(old_id, new_id).status()
      1 => classify(people.old_self, galaxy_u, 1, "shape.smooth").status()
      else => classify(people.new, galaxy_u, 1, "shape.smooth").status()
    }))

    expect statuses[..] is [200, 201 | 401, 201] | [200, 201, 409]
    expect listed(people.new).size == 2 + statuses.count(status => status == 201)
    expect turnout() == [1, 1, 0, 1]
    expect tests_of(new_id) == ["U passed 2027 750", "T passed 2011 666"]
  })
}

test "a merge waits for an import that's finishing, and comes after it" {
  with_returner(people => {
    id = import_of([
      old_vote("smooth", galaxy_b, 2013, new_id),
      old_vote("smooth", galaxy_b, 2014, old_id),
    ])
    while_locked(
      lock_on_b(),
      () => { expect outcome(finish(id)) == (2, 0) },
      () => {
        merge(old_id, new_id)
        expect listed(people.new).size == 4
      },
      time: 45s,
    )
    expect support(standing_of(galaxy_b), "shape", "smooth") == "1 500"
  })
}

test "of two merges that clash and are sent at once, one is made" {
  with_returner(_ => {
    pairs = [(old_id, new_id), each((new_id, old_id), (old_id, third_id))]
    statuses = simulate(only: [], () => {
      tasks.map_index(2, i => post_merge(pairs[i].0, pairs[i].1).status())
    })

    expect statuses.sorted() == [200, 409]
  })
}

test "a token that's handed out during a merge doesn't outlast it" {
  with_returner(_ => {
    replies = simulate(only: [], () => tasks.map_index(2, i => {
      if i == 0 { post_merge(old_id, new_id) } else { admin().post("/accounts/{old_id}/token", "") }
    }))

    expect replies[0].status() == 200
    if replies[1].status() != 409 {
      expect with_token("late", replies[1].text_at("token")).get("/galaxies").status() == 401
    }
  })
}

test "a merge is made whole or not at all, whatever fails" {
  set_time_limit(120s)
  with_server(() => {
    _ = ["Old", "New", "Third"].map(name => add_account(name))
    merge(old_id, new_id)
    _ = simulate(() => post_merge(new_id, third_id))
    expect becomes_true(1m, () => admin().get("/galaxies").end is :status(200))
    stored = test_db.rows("""
      select concat_ws(' ', (select count(token_hash) from account),
        (select string_agg(old_id || '>' || kept_id, ' ' order by old_id) from account_merge))
      """)
    expect stored[0][0] is some("2 2>3" | "1 2>4 3>4")
    expect becomes_true(1m, () => post_merge(new_id, third_id).end is :status(200))
  })
}
