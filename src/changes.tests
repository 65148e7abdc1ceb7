import tasks
import server/scenarios { becomes_true, checkpoint, consistently, last_as_reply, wait }
import ./scenes {
  add_planner, amend, ann_and_bo, book, cancel, is_conflict, is_renamed, log_in, mailed, night_of,
  notices_of, skip_to, with_server,
}

with scenarios

test "before the freeze a change is saved at once, and the next notice carries it" {
  with_server(() => {
    (planner, since) = (log_in("admin"), checkpoint())
    id = book(planner, night_of("2027-06-16"))
    amended = amend(planner, id, revision: 1, night_of("2027-06-17", "Down Main"))
    expect amended.status() == 200 and amended.int_at("revision") == 2

    history = planner.get("/changes?possession_id={id}")
    expect history.int_at("items.size") == 2
    expect history.text_at("items.1.change.plan.line") == "Down Main"
    expect history.text_at("items.1.change.author_id")
      == planner.get("/planners").text_at("items.0.id")

    skip_to("2027-03-20T00:00:00Z")
    expect becomes_true(
      5s,
      () => mailed(since) == ["Possession 1: provisional notice, version 1 (Down Main)"],
    )
  })
}

test "each amendment within the week reissues the furthest notice, and the next keeps its day" {
  with_server(() => {
    (ann, _) = ann_and_bo()
    (since, a) = (checkpoint(), book(ann, night_of("2027-02-26")))
    skip_to("2027-01-09T09:00:00Z")
    expect becomes_true(5s, () => mailed(since).size == 2)

    (planner, moved) = (log_in("ann"), night_of("2027-02-20", "Down Goods"))
    expect amend(planner, a, revision: 1, moved).status() == 200
    expect becomes_true(5s, () => mailed(since).size == 3)
    mail = last_as_reply(since.outgoing_calls("MAIL")).body
    expect mail.contains("Sat 2027-02-20 01:00 GMT") and mail.contains("Sat 2027-02-20 06:00 GMT")

    expect amend(planner, a, revision: 2, moved.during("01:00", "07:00")).status() == 200
    expect is_renamed(scenes.rename(log_in("bo"), "Down Goods", "Down Relief"), [a], [])
    skip_to("2027-02-05T23:59:00Z")
    wait(5s)
    expect mailed(since).size == 4

    skip_to("2027-02-06T00:00:00Z")
    expect becomes_true(5s, () => mailed(since).size == 5)
    expect mailed(since)[2..] == [
      "Possession {a}: confirmed notice, version 2 (Down Goods)",
      "Possession {a}: confirmed notice, version 3 (Down Goods)",
      "Possession {a}: final notice, version 1 (Down Relief)",
    ]
  })
}

test "an amendment is reissued only if there's been a notice, and once even if it's repeated" {
  with_server(() => {
    (ann, _) = ann_and_bo()
    (since, a) = (checkpoint(), book(ann, night_of("2027-06-16", "Up Mn")))
    moved = night_of("2027-06-17", "Up Mn")
    expect amend(ann, a, revision: 1, moved).status() == 200
    skip_to("2027-03-19T23:59:00Z")
    expect consistently(5s, () => mailed(since).is_empty())

    skip_to("2027-03-20T00:00:00Z")
    expect becomes_true(5s, () => mailed(since).size == 1)
    expect last_as_reply(since.outgoing_calls("MAIL")).body.contains("Thu 2027-06-17")

    retrying = log_in("ann").with_header("idempotency-key", "one-chain-more")
    longer = moved.between("12m 40ch", "14m 06ch")
    for _ in 0..2 {
      expect amend(retrying, a, revision: 2, longer).status() == 200
    }

    expect becomes_true(5s, () => mailed(since).size == 2)
    skip_to("2027-04-30T22:59:00Z")
    expect consistently(5s, () => mailed(since).size == 2)

    skip_to("2027-04-30T23:00:00Z")
    expect becomes_true(5s, () => mailed(since).size == 3)
    expect mailed(since) == [
      "Possession {a}: provisional notice, version 1 (Up Mn)",
      "Possession {a}: provisional notice, version 2 (Up Mn)",
      "Possession {a}: confirmed notice, version 1 (Up Mn)",
    ]
  })
}

test "a cancellation is mailed to those who've had a notice, and is the end of it" {
  with_server(() => {
    (planner, since) = (log_in("admin"), checkpoint())
    id = book(planner, night_of("2027-05-19"))
    expect cancel(planner, id, revision: 1).json_at("is_canceled") == "true"
    expect becomes_true(
      5s,
      () => mailed(since) == [
        "Possession 1: provisional notice, version 1 (Up Main)",
        "CANCELED Possession 1: provisional notice, version 2 (Up Main)",
      ],
    )

    expect amend(planner, id, revision: 2, night_of("2027-09-01")).contains(`"canceled"`)
    skip_to("2027-05-15T00:00:00Z")
    expect consistently(3s, () => notices_of(id).size == 2)
  })
}

test "a change that changes nothing, or is to no possession, is refused" {
  with_server(() => {
    planner = log_in("admin")
    id = book(planner, night_of("2027-06-16"))
    expect amend(planner, id, revision: 1, night_of("2027-06-16")).contains("unchanged")
    expect amend(planner, id + 1, revision: 1, night_of("2027-06-17")).status() == 404
    expect planner.get("/changes").int_at("items.size") == 1
  })
}

test "the same plan written another way is no change, but a line in other capitals is one" {
  with_server(() => {
    (ann, _) = ann_and_bo()
    march = night_of("2027-03-10", "Up Mn")
    (since, a) = (checkpoint(), book(ann, march))
    rewritten = march.between("12m 40ch", "14m 5ch")
      .starting("2027-03-10T02:00:00+01:00")
      .ending("2027-03-10T07:00:00+01:00")
    expect is_conflict(amend(ann, a, revision: 1, rewritten), "unchanged")

    respelled = amend(ann, a, revision: 1, night_of("2027-03-10", "UP MN"))
    expect respelled.status() == 200 and respelled.int_at("revision") == 2
    wait(1m)
    expect mailed(since) == [
      "Possession {a}: provisional notice, version 1 (Up Mn)",
      "Possession {a}: provisional notice, version 2 (UP MN)",
    ]
  })
}

test "when two planners edit at once, neither overwrites the other" {
  with_server(() => {
    planners = [log_in("admin"), add_planner("ann")]
    id = book(planners[0], night_of("2027-06-16"))
    statuses = simulate(only: [], () => {
      tasks.map_index(
        2,
        i => amend(planners[i], id, revision: 1, night_of("2027-06-16", "Line {i}")).status(),
      )
    })

    expect statuses.sorted() == [200, 409]
    winner = statuses.find(200) else panic("one was saved")
    expect planners[0].get("/possessions/{id}").text_at("plan.line") == "Line {winner}"
  })
}

test "a booking that's repeated under one idempotency key is saved once" {
  with_server(() => {
    planner = log_in("admin").with_header("idempotency-key", "k")
    expect book(planner, night_of("2027-05-19")) == book(planner, night_of("2027-05-19"))
    expect planner.get("/notices").int_at("items.size") == 1
  })
}
