import tasks
import server/scenarios { becomes_true, checkpoint, wait }
import ./scenes {
  add_planner, amend, book, cancel, log_in, mailed, night_of, notices_of, pending, sign_off,
  skip_to, try_booking, with_server,
}

with scenarios

const usual_notices: List<Text> = ["provisional 1", "confirmed 1", "final 1"]

// Books a possession on March 24, and moves on to its freeze, where its notices have all been sent.
fn frozen_possession() -> Int {
  id = book(log_in("admin"), night_of("2027-03-24"))
  skip_to("2027-03-06T00:00:00Z")
  expect becomes_true(10s, () => scenes.statuses() == ["sent", "sent", "sent"])
  id
}

test "the freeze begins with the final notice's due day" {
  with_server(() => {
    ann = add_planner("ann")
    id = book(ann, night_of("2027-03-24"))
    skip_to("2027-03-05T23:59:58Z")
    expect amend(ann, id, revision: 1, night_of("2027-03-25")).status() == 200
    wait(2s)
    expect amend(ann, id, revision: 2, night_of("2027-03-26")).status() == 202
  })
}

test "a change after the freeze waits for a second planner, and is then reissued once" {
  with_server(() => {
    (ann, bo, id) = (add_planner("ann"), add_planner("bo"), frozen_possession())
    since = checkpoint()
    change = pending(amend(ann, id, revision: 1, night_of("2027-03-24", "Down Main")))
    expect bo.get("/changes?status=pending").int_at("items.size") == 1

    own = sign_off(log_in("ann"), change)
    expect own.status() == 403 and own.contains("own_change")
    expect ann.get("/possessions/{id}").text_at("plan.line") == "Up Main"
    expect notices_of(id) == usual_notices

    signed = sign_off(bo, change)
    expect signed.text_at("status") == "signed_off"
    expect signed.text_at("decided_by") == bo.get("/planners").text_at("items.2.id")
    expect ann.get("/possessions/{id}").text_at("plan.line") == "Down Main"
    expect sign_off(bo, change).status() == 409
    wait(10s)
    expect mailed(since) == ["Possession 1: final notice, version 2 (Down Main)"]
    expect since.outgoing_calls("MAIL")[0].contains("It announces change {change}.")
  })
}

test "a signer sees the change that they'd sign off, and can't sign once they're disabled" {
  with_server(() => {
    (ann, bo, id) = (add_planner("ann"), add_planner("bo"), frozen_possession())
    change = pending(amend(ann, id, revision: 1, night_of("2027-03-25", "Down Main")))
    shown = bo.get("/changes/{change}")
    expect bo.get("/changes/{change + 1}").status() == 404

    admin = log_in("admin")
    bo_id = admin.get("/planners").text_at("items.2.id")
    expect admin.post("/planners/{bo_id}/disable", "").status() == 204
    expect sign_off(bo, change).status() == 401 and notices_of(id) == usual_notices

    expect sign_off(admin, change).status() == 200
    expect admin.get("/possessions/{id}").json_at("plan") == shown.json_at("change.plan")
  })
}

test "a change that races the final notice is either in it or held for a sign-off" {
  set_time_limit(5m)

  // A request takes some of the scene's time, so the earlier of these are saved and the later held.
  moment = "2027-03-05T23:59:59.{each(900, 950, 960, 970, 980)}Z"
  with_server(() => {
    planner = log_in("admin")
    id = book(planner, night_of("2027-03-24"))
    wait(5s)
    skip_to(moment)
    status = simulate(
      only: [],
      () => amend(planner, id, revision: 1, night_of("2027-03-24", "Down Main")).status(),
    )
    expect status is 200 | 202

    line = if status == 200 { "Down Main" } else { "Up Main" }
    var notices = copy usual_notices
    if status == 200 { notices.insert(2, "confirmed 2") }
    expect becomes_true(5s, () => notices_of(id) == notices)
    expect planner.get("/notices/{notices.size}").text_at("subject").ends_with("({line})")
    expect planner.get("/possessions/{id}").text_at("plan.line") == line
  })
}

test "a cancellation after the freeze needs a sign-off too" {
  with_server(() => {
    (ann, id) = (add_planner("ann"), frozen_possession())
    (since, change) = (checkpoint(), pending(cancel(ann, id, revision: 1)))
    expect ann.get("/possessions/{id}").json_at("is_canceled") == "false"
    expect sign_off(log_in("admin"), change).status() == 200
    wait(5s)
    expect mailed(since) == ["CANCELED Possession 1: final notice, version 2 (Up Main)"]
  })
}

test "a late booking doesn't exist until it's signed off, and then has all three notices" {
  with_server(() => {
    ann = add_planner("ann")
    change = pending(try_booking(ann, night_of("2027-03-19")))
    expect sign_off(ann, change).status() == 403
    expect ann.get("/possessions").int_at("items.size") == 0

    id = sign_off(log_in("admin"), change).int_at("possession_id")
    expect notices_of(id) == usual_notices
    expect ann.get("/notices").int_at("items.2.change_id") == change
    expect ann.get("/possessions/{id}").json_at("is_frozen") == "true"
  })
}

test "a pending change holds off others until it's rejected, and then can't be signed off" {
  with_server(() => {
    (ann, admin) = (add_planner("ann"), log_in("admin"))
    id = book(ann, night_of("2027-09-01"))
    change = pending(amend(ann, id, revision: 1, night_of("2027-03-03")))
    expect amend(admin, id, revision: 1, night_of("2027-09-02")).contains("change_pending")

    expect ann.post("/changes/{change}/reject", "").text_at("status") == "rejected"
    expect sign_off(admin, change).status() == 409
    expect amend(admin, id, revision: 1, night_of("2027-09-02")).status() == 200
    expect notices_of(id).is_empty()
  })
}

test "when planners decide a change at once, one decision counts" {
  set_time_limit(5m)
  with_server(() => {
    (ann, bo, admin, id) =
      (add_planner("ann"), add_planner("bo"), log_in("admin"), frozen_possession())
    change = pending(amend(ann, id, revision: 1, night_of("2027-03-25")))
    calls = [(bo, "sign-off"), (admin, "sign-off"), (ann, "reject")]
    statuses = simulate(only: [], () => {
      tasks.map_index(3, i => calls[i].0.post("/changes/{change}/{calls[i].1}", "").status())
    })

    expect statuses.sorted() == [200, 409, 409]
    expect notices_of(id)
      == if statuses[2] == 200 { copy usual_notices } else { usual_notices + ["final 2"] }
  })
}

test "whatever fails during a sign-off, the change and its one reissue are saved together" {
  set_time_limit(10m)
  with_server(() => {
    (ann, admin, id) = (add_planner("ann"), log_in("admin"), frozen_possession())
    change = pending(amend(ann, id, revision: 1, night_of("2027-03-25")))
    _ = simulate(() => sign_off(admin, change))

    expect becomes_true(1m, () => sign_off(admin, change).end is :status(409))
    expect notices_of(id) == usual_notices + ["final 2"]
    expect ann.get("/possessions/{id}").int_at("revision") == 2
  })
}
