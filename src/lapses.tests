// What becomes of a pending change whose time runs out before anyone decides it.
import time
import server/scenarios { becomes_true, checkpoint, wait }
import ./scenes {
  add_planner, amend, cancel, column, is_conflict, log_in, mailed, night_of, notices_of, saved_rows,
  sign_off, skip_to, try_booking, with_server,
}

with scenarios

// Ann books possession 1 for this day, in January.
fn begin_with(day: Str) {
  skip_to("2027-01-07T09:00:00Z")
  _ = add_planner("bo")
  expect try_booking(add_planner("ann"), night_of(day)).status() == 201
}

// Change 2 would bring a September possession forward to March 10.
fn propose_march() {
  begin_with("2027-09-15")
  skip_to("2027-03-01T09:00:00Z")
  expect amend(log_in("ann"), 1, revision: 1, night_of("2027-03-10")).status() == 202
}

test "a forgotten change can't be signed off, and the possession keeps its notices" {
  with_server(() => {
    propose_march()
    skip_to("2027-08-02T09:00:00Z")
    expect becomes_true(5s, () => notices_of(1) == ["provisional 1", "confirmed 1"])

    (ann, bo) = (log_in("ann"), log_in("bo"))
    own = sign_off(ann, 2)
    expect own.status() == 403 and own.text_at("code") == "own_change"
    expect is_conflict(sign_off(bo, 2), "lapsed")
    expect bo.get("/changes/2").text_at("status") == "pending"
    expect bo.get("/possessions/1").int_at("revision") == 1
    expect amend(bo, 1, revision: 1, night_of("2027-09-16")).text_at("code") == "change_pending"

    expect bo.post("/changes/2/reject", "").status() == 200
    expect sign_off(bo, 2).text_at("code") == "not_pending"
    expect becomes_true(5s, () => bo.get("/notices?status=sent").int_at("items.size") == 2)

    since = checkpoint()
    skip_to("2027-08-28T00:00:00Z")
    expect becomes_true(
      5s,
      () => mailed(since) == ["Possession 1: final notice, version 1 (Up Main)"],
    )
    expect since.outgoing_calls("MAIL")[0].contains("Wed 2027-09-15 02:00 BST")
  })
}

test "a change can be signed off until its plan ends, and proposed afresh once it has lapsed" {
  is_in_time = each(true, false)
  with_server(() => {
    propose_march()
    since = checkpoint()
    skip_to(if is_in_time { "2027-03-10T05:59:00Z" } else { "2027-03-10T06:00:00Z" })
    (ann, bo) = (log_in("ann"), log_in("bo"))
    if is_in_time {
      expect sign_off(bo, 2).status() == 200
    } else {
      expect is_conflict(sign_off(bo, 2), "lapsed") and notices_of(1).is_empty()
      expect ann.post("/changes/2/reject", "").status() == 200
      expect amend(ann, 1, revision: 1, night_of("2027-03-10")).status() == 202
      expect sign_off(bo, 3).status() == 200
    }

    wait(10s)
    expect mailed(since) == ["provisional", "confirmed", "final"].map(stage => {
      "Possession 1: {stage} notice, version 1 (Up Main)"
    })

    expect since.outgoing_calls("MAIL").all(mail => mail.contains("Wed 2027-03-10 06:00 GMT"))
  })
}

test "a cancellation never lapses, nor a booking that was for the past, though Ann has left" {
  with_server(() => {
    begin_with("2027-03-10")
    skip_to("2027-03-08T09:00:00Z")
    expect cancel(log_in("ann"), 1, revision: 1).int_at("id") == 2
    expect try_booking(log_in("ann"), night_of("2027-03-10", "Down Main")).int_at("id") == 3
    skip_to("2027-03-20T09:00:00Z")
    expect try_booking(log_in("ann"), night_of("2027-03-10", "Up Goods")).int_at("id") == 4
    expect scenes.disable(log_in("admin"), "ann").status() == 204

    skip_to("2027-08-02T09:00:00Z")
    (bo, since) = (log_in("bo"), checkpoint())
    expect sign_off(bo, 2).status() == 200
    wait(5s)
    expect mailed(since) == ["CANCELED Possession 1: final notice, version 2 (Up Main)"]
    expect is_conflict(sign_off(bo, 3), "lapsed")
      and bo.get("/possessions").int_at("items.size") == 1
    expect sign_off(bo, 4).int_at("possession_id") == 2
  })
}

// A change to March 10. A move is judged by the night that it's to, and not the one that it's from.
table Kind     | is_from: Str {
  booking      | "2027-09-15"
  advance      | "2027-09-15"
  postponement | "2027-03-03"
  cancellation | "2027-03-10"
}

// Counted from the end of the work on March 10.
type Hour = Int where -8 <= it <= 8

fn skip_to_hour(hour: Hour) {
  skip_to("{(time.parse("2027-03-10T06:00:00Z") else panic("it's a time")) + 1h * hour}")
}

test "a change is saved just if its time didn't run out while it waited" (
  kind: Kind,
  one: Hour,
  other: Hour,
) {
  set_time_limit(5m)
  (proposed, signed) = (min(one, other), max(one, other))
  with_server(() => {
    begin_with(kind.is_from)
    skip_to_hour(proposed)
    held = match kind {
      :booking => try_booking(log_in("ann"), night_of("2027-03-10"))
      :advance | :postponement => amend(log_in("ann"), 1, revision: 1, night_of("2027-03-10"))
      :cancellation => cancel(log_in("ann"), 1, revision: 1)
    }

    expect held.status() == 202
    wait(3s)
    if signed > proposed { skip_to_hour(signed) }

    before = saved_rows()
    reply = sign_off(log_in("bo"), 2)
    if kind != :cancellation and proposed < 0 <= signed {
      expect saved_rows() == before and is_conflict(reply, "lapsed")
    } else {
      expect reply.status() == 200
      expect column("select stage from notice where change_id = 2") == ["final"]
    }
  })
}
