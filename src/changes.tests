import tasks
import server/scenarios { becomes_true, checkpoint, consistently }
import ./scenes {
  add_planner, amend, book, cancel, log_in, mailed, notices_of, plan_on, skip_to, with_server,
}

with scenarios

test "before the freeze a change is saved at once, and the next notice carries it" {
  with_server(() => {
    (planner, since) = (log_in("admin"), checkpoint())
    id = book(planner, "2027-06-16")
    amended = amend(planner, id, revision: 1, plan_on("2027-06-17", "Down Main"))
    expect amended.status() == 200 and amended.int_at("revision") == 2

    history = planner.get("/changes?possession_id={id}")
    expect history.int_at("items.size") == 2
    expect history.text_at("items.1.change.plan.line") == "Down Main"
    expect history.text_at("items.1.change.author_id")
      == planner.get("/planners").text_at("items.0.id")

    skip_to("2027-03-20T00:00:00Z")
    expect becomes_true(
      5s,
      () => mailed(since) == ["Possession 1: provisional notice, version 1 (Down Main)"],
    )
  })
}

test "a cancellation is mailed to those who've had a notice, and is the end of it" {
  with_server(() => {
    (planner, since) = (log_in("admin"), checkpoint())
    id = book(planner, "2027-05-19")
    expect cancel(planner, id, revision: 1).json_at("is_canceled") == "true"
    expect becomes_true(
      5s,
      () => mailed(since) == [
        "Possession 1: provisional notice, version 1 (Up Main)",
        "CANCELED Possession 1: provisional notice, version 2 (Up Main)",
      ],
    )

    expect amend(planner, id, revision: 2, plan_on("2027-09-01")).contains(`"canceled"`)
    skip_to("2027-05-15T00:00:00Z")
    expect consistently(3s, () => notices_of(id).size == 2)
  })
}

test "a change that changes nothing, or is to no possession, is refused" {
  with_server(() => {
    planner = log_in("admin")
    id = book(planner, "2027-06-16")
    expect amend(planner, id, revision: 1, plan_on("2027-06-16")).contains("unchanged")
    expect amend(planner, id + 1, revision: 1, plan_on("2027-06-17")).status() == 404
    expect planner.get("/changes").int_at("items.size") == 1
  })
}

test "when two planners edit at once, neither overwrites the other" {
  with_server(() => {
    planners = [log_in("admin"), add_planner("ann")]
    id = book(planners[0], "2027-06-16")
    statuses = simulate(only: [], () => {
      tasks.map_index(
        2,
        i => amend(planners[i], id, revision: 1, plan_on("2027-06-16", "Line {i}")).status(),
      )
    })

    expect statuses.sorted() == [200, 409]
    winner = statuses.find(200) else panic("one was saved")
    expect planners[0].get("/possessions/{id}").text_at("plan.line") == "Line {winner}"
  })
}

test "a booking that's repeated under one idempotency key is saved once" {
  with_server(() => {
    planner = log_in("admin").with_header("idempotency-key", "k")
    expect book(planner, "2027-05-19") == book(planner, "2027-05-19")
    expect planner.get("/notices").int_at("items.size") == 1
  })
}
