// What old votes count for in a galaxy's standing, once the questionnaire has been revised.
import keys
import server/scenarios { anonymous }
import ./helpers/project {
  add_account, add_galaxy, add_known, add_questionnaire, add_votes, admin, ambiguous_votes,
  classify, first_questions, first_to_second, publish, put_links, questions_with_arms,
  questions_with_kind, revise, second_questions, server_keys, standing_of, support, unchanged,
  with_server,
}

with scenarios

with Keys, keys.KeyChecks = server_keys()

test "old votes are translated, and a fresh vote replaces its volunteer's old one" {
  with_server(() => {
    (ann, bo, cy) = (add_account("ann"), add_account("bo"), add_account("cy"))
    (galaxy, first) = (add_galaxy("M51"), add_questionnaire(first_questions))
    path = "/galaxies/{galaxy}/standing?quorum=2"
    _ = classify(ann, galaxy, first, "shape.smooth")
    _ = classify(ann, add_known("M87", first, "shape.smooth"), first, "shape.smooth")
    for volunteer in [bo, cy] { _ = classify(volunteer, galaxy, first, "shape.featured") }
    expect support(admin().get(path), "shape", "smooth") == "1 500"
    expect admin().get(path).text_at("standing.labels.shape") == "featured"

    second = add_questionnaire(second_questions)
    expect admin().get(path).json_at("standing.counts") == `{}`
    _ = put_links(first, second, first_to_second)
    translated = admin().get(path)
    expect support(translated, "shape", "smooth") == "1 500"
    expect support(translated, "shape", "disk") == "0 0"
    expect translated.int_at("standing.counts.shape.ambiguous.votes") == 2
    expect translated.text_at("standing.needs_votes.reason") == "too_few_votes"

    for volunteer in [ann, bo] {
      _ = classify(volunteer, galaxy, second, "shape.disk bar.yes")
    }

    fresh = admin().get(path)
    expect fresh.int_at("standing.volunteers") == 3
    expect support(fresh, "shape", "smooth") == "0 0"
      and support(fresh, "shape", "disk") == "2 1166"
    expect fresh.json_at("standing.labels") == `{"shape":"disk","bar":"yes"}`
    expect fresh.json_at("standing.needs_votes") == "null"
    expect ann.get(path).status() == 403
  })
}

test "the same keys are translated apart under each questionnaire" {
  with_server(() => {
    (galaxy, first) = (add_galaxy("M51"), add_questionnaire(["a: x y"]))
    _ = classify(add_account("ann"), galaxy, first, "a.x")
    second = add_questionnaire(["a: x y"])
    _ = put_links(first, second, ["a.x: a.y", "a.y: a.x"])
    _ = classify(add_account("bo"), galaxy, second, "a.x")
    reply = standing_of(galaxy)
    expect support(reply, "a", "x") == "1 500" and support(reply, "a", "y") == "1 500"
  })
}

test "an old vote isn't lost by linking it to a revision that led nowhere" {
  with_server(() => {
    (galaxy, first) = (add_galaxy("M51"), add_questionnaire(["a: x y"]))
    _ = classify(add_account("ann"), galaxy, first, "a.x")
    (second, abandoned) = (add_questionnaire(["a: x y"]), add_questionnaire(["a: x y"]))
    current = add_questionnaire(["a: x y"])
    for (earlier, later) in [(first, second), (second, current), (first, abandoned)] {
      expect put_links(earlier, later, ["a.x: a.x", "a.y: a.y"]).status() == 204
    }

    expect support(standing_of(galaxy), "a", "x") == "1 500"
  })
}

// ## Dropped answers
// Each project has one galaxy.

test "a galaxy isn't labeled smooth when most said star, and star was dropped" {
  with_server(() => {
    (galaxy, first) = (add_galaxy("M51"), add_questionnaire(first_questions))
    add_votes(30, first, "shape.star")
    add_votes(5, first, "shape.smooth")
    _ = revise(
      ["shape: smooth featured"],
      unchanged("shape.smooth shape.featured") + ["shape.star:"],
    )

    live = standing_of(galaxy)
    expect live.json_at("standing.labels") == `{}`
    expect live.json_at("standing.needs_votes") == `{"question":"shape","reason":"no_clear_leader"}`
    expect live.int_at("standing.volunteers") == 35
    expect support(live, "shape", "smooth") == "5 2500"
    expect support(live, "shape", "featured") == "0 0"
    expect live.json_at("standing.counts.shape.ambiguous") == `{"votes":30,"weight":15000}`

    needing = anonymous().get("/catalogs/{publish("DR1", quorum: 5).int_at("id")}/needs-votes")
    expect needing.json_at("items.0.standing") == live.json_at("standing")
  })
}

test "fresh votes outweigh an answer that was dropped two revisions after it was given" {
  with_server(() => {
    (galaxy, first) = (add_galaxy("M51"), add_questionnaire(first_questions))
    add_votes(5, first, "shape.star")
    add_votes(5, first, "shape.smooth")
    _ = revise(first_questions, unchanged("shape.smooth shape.featured shape.star"))
    third =
      revise(["shape: smooth featured"], unchanged("shape.smooth shape.featured") + ["shape.star:"])
    tied = standing_of(galaxy)
    expect tied.json_at("standing.labels") == `{}`
    expect tied.text_at("standing.needs_votes.reason") == "no_clear_leader"

    add_votes(1, third, "shape.smooth")
    ahead = standing_of(galaxy)
    expect ahead.json_at("standing.labels") == `{"shape":"smooth"}`
    expect support(ahead, "shape", "smooth") == "6 3000"
    expect ahead.json_at("standing.counts.shape.ambiguous") == `{"votes":5,"weight":2500}`
  })
}

test "a question that was dropped whole holds up nothing" {
  with_server(() => {
    (galaxy, first) = (add_galaxy("M51"), add_questionnaire(questions_with_arms))
    add_votes(5, first, "shape.featured arms.yes")
    links = unchanged("shape.smooth shape.featured") + ["arms.yes:", "arms.no:"]
    _ = revise(["shape: smooth featured"], links)

    live = standing_of(galaxy)
    expect live.json_at("standing.labels") == `{"shape":"featured"}`
    expect support(live, "shape", "featured") == "5 2500"
    expect live.int_at("standing.counts.shape.ambiguous.votes") == 0
  })
}

test "a dropped answer leaves alone the vote that its volunteer's other answers cast" {
  with_server(() => {
    (galaxy, first) = (add_galaxy("M51"), add_questionnaire(questions_with_arms))
    add_votes(5, first, "shape.featured arms.yes")
    _ = revise(
      ["shape: smooth spiral ring lens"],
      [
        "shape.smooth: shape.smooth",
        "shape.featured:",
        "arms.yes: shape.spiral",
        "arms.no: shape.ring shape.lens",
      ],
    )

    live = standing_of(galaxy)
    expect live.json_at("standing.labels") == `{"shape":"spiral"}`
    expect support(live, "shape", "spiral") == "5 2500"
    expect live.int_at("standing.counts.shape.ambiguous.votes") == 0
  })
}

test "a galaxy isn't labeled a spiral when most said no arms, and that answer was dropped" {
  with_server(() => {
    (galaxy, first) = (add_galaxy("M51"), add_questionnaire(questions_with_arms))
    add_votes(30, first, "shape.featured arms.no")
    add_votes(5, first, "shape.featured arms.yes")
    second = revise(
      ["shape: smooth spiral ring"],
      [
        "shape.smooth: shape.smooth",
        "shape.featured: shape.spiral shape.ring",
        "arms.yes: shape.spiral",
        "arms.no:",
      ],
    )

    path = "/galaxies/{galaxy}/standing?quorum=5"
    live = admin().get(path)
    expect support(live, "shape", "spiral") == "5 2500"
    expect live.json_at("standing.counts.shape.ambiguous") == `{"votes":30,"weight":15000}`
    expect live.json_at("standing.labels") == `{}`
    expect live.text_at("standing.needs_votes.reason") == "no_clear_leader"

    add_votes(6, second, "shape.ring")
    expect admin().get(path).json_at("standing.labels") == `{"shape":"ring"}`
  })
}

// ## Moved answers
// Each project has one galaxy.

fn move_star_up(smooth: Int, stars: Int) -> Int {
  (_, first) = (add_galaxy("M51"), add_questionnaire(first_questions))
  add_votes(smooth, first, "shape.smooth")
  add_votes(stars, first, "shape.star")
  revise(questions_with_kind, unchanged("shape.smooth shape.featured") + ["shape.star: kind.star"])
}

test "a galaxy isn't published as a star when most said smooth, and star was moved up" {
  with_server(() => {
    second = move_star_up(smooth: 30, stars: 5)
    catalog = publish("DR1", quorum: 5).int_at("id")
    entry = anonymous().get("/catalogs/{catalog}/galaxies/1")
    expect entry.json_at("standing.labels") == `{}`
    expect entry.json_at("standing.needs_votes") == `{"question":"kind","reason":"no_clear_leader"}`
    expect support(entry, "kind", "star") == "5 2500" and ambiguous_votes(entry, "kind") == 30
    expect support(entry, "shape", "smooth") == "30 15000" and ambiguous_votes(entry, "shape") == 5
    expect anonymous().get("/catalogs/{catalog}/needs-votes").int_at("items.0.galaxy_id") == 1
    expect add_account("ann").get("/next-galaxy").int_at("galaxy.id") == 1

    add_votes(5, second, "kind.galaxy shape.smooth")
    expect standing_of(1).text_at("standing.needs_votes.question") == "kind"
    add_votes(1, second, "kind.galaxy shape.smooth")
    expect standing_of(1).json_at("standing.labels") == `{"kind":"galaxy","shape":"smooth"}`
  })
}

test "an answer that was moved up is still the label if most chose it" {
  with_server(() => {
    _ = move_star_up(smooth: 4, stars: 30)
    expect standing_of(1).json_at("standing.labels") == `{"kind":"star"}`
  })
}

fn move_merger_down(mergers: Int) {
  (_, first) = (add_galaxy("M51"), add_questionnaire(["shape: smooth featured merger"]))
  add_votes(mergers, first, "shape.merger")
  add_votes(5, first, "shape.smooth")
  _ = revise(
    ["shape: smooth featured>odd", "odd: merger none"],
    unchanged("shape.smooth shape.featured") + ["shape.merger: odd.merger"],
  )
}

test "a galaxy isn't labeled smooth when most said merger, and merger was moved down" {
  with_server(() => {
    move_merger_down(30)
    live = standing_of(1)
    expect live.json_at("standing.labels") == `{}`
    expect live.json_at("standing.needs_votes") == `{"question":"shape","reason":"no_clear_leader"}`
    expect support(live, "shape", "smooth") == "5 2500" and ambiguous_votes(live, "shape") == 30
    expect support(live, "odd", "merger") == "30 15000" and ambiguous_votes(live, "odd") == 5
  })
}

test "an answer that was moved down holds up nothing if few chose it" {
  with_server(() => {
    move_merger_down(4)
    expect standing_of(1).json_at("standing.labels") == `{"shape":"smooth"}`
  })
}

test "a later question that's now asked first is decided by the few who answered it" {
  with_server(() => {
    (galaxy, first) = (add_galaxy("M51"), add_questionnaire(questions_with_kind))
    add_votes(30, first, "kind.star")
    add_votes(5, first, "kind.galaxy shape.smooth")
    _ = revise(
      ["shape: smooth featured>kind", "kind: galaxy star"],
      unchanged("kind.galaxy kind.star shape.smooth shape.featured"),
    )

    live = standing_of(galaxy)
    expect live.json_at("standing.labels") == `{"shape":"smooth"}`
    expect live.json_at("standing.needs_votes") == "null"
    expect support(live, "shape", "smooth") == "5 2500"
    expect support(live, "kind", "galaxy") == "5 2500"
    expect support(live, "kind", "star") == "30 15000"
    expect ambiguous_votes(live, "shape") == 0 and ambiguous_votes(live, "kind") == 0
  })
}

// ## Dropped questions
// Each project has one galaxy.

fn drop_kind(stars: Int, kind_links: List<Text> = []) {
  (_, first) = (add_galaxy("M51"), add_questionnaire(questions_with_kind))
  add_votes(stars, first, "kind.star")
  add_votes(5, first, "kind.galaxy shape.smooth")
  _ = revise(["shape: smooth featured"], unchanged("shape.smooth shape.featured") + kind_links)
}

test "a star isn't labeled smooth when its question was dropped whole" {
  with_server(() => {
    drop_kind(30, if each(false, true) { ["kind.galaxy:", "kind.star:"] } else { [] })
    live = standing_of(1)
    expect live.json_at("standing.labels") == `{}`
    expect live.json_at("standing.needs_votes") == `{"question":"shape","reason":"no_clear_leader"}`
    expect support(live, "shape", "smooth") == "5 2500" and ambiguous_votes(live, "shape") == 30
  })
}

test "an answer whose question was dropped whole holds up nothing if few chose it" {
  with_server(() => {
    drop_kind(4)
    expect standing_of(1).json_at("standing.labels") == `{"shape":"smooth"}`
  })
}

test "a question that was dropped whole holds up nothing if all its answers led the same way" {
  with_server(() => {
    _ = add_galaxy("M51")
    first = add_questionnaire(["size: big>shape small>shape", "shape: smooth featured"])
    add_votes(30, first, "size.big shape.featured")
    add_votes(5, first, "size.small shape.featured")
    _ = revise(["shape: smooth featured"], unchanged("shape.smooth shape.featured"))
    live = standing_of(1)
    expect live.json_at("standing.labels") == `{"shape":"featured"}`
    expect support(live, "shape", "featured") == "35 17500" and ambiguous_votes(live, "shape") == 0
  })
}
