// A booking, an amendment or a sign-off is refused if it would close track that's already closed.
import tasks
import server/scenarios { TestClient, becomes_true, checkpoint, wait }
import ./scenes {
  Draft, amend, ann_and_bo, book, cancel, column, is_clash, log_in, mailed, night_of, notices_of,
  pending, saved_rows, sign_off, skip_to, try_booking, with_earlier_bookings, with_server,
}

with scenarios

test "a booking is refused if it shares a line, a mileage and a moment with a possession" {
  with_server(() => {
    (ann, bo) = ann_and_bo()
    june = night_of("2027-06-16")
    a = book(ann, june)

    (before, respelled) = (saved_rows(), night_of("2027-06-16", " up  MAIN"))
    expect is_clash(try_booking(bo, respelled.between("14m 05ch", "15m 00ch")), [a])
    expect saved_rows() == before

    b = book(bo, respelled.between("14m 06ch", "15m 00ch"))
    expect bo.get("/possessions/{b}").text_at("plan.line") == " up  MAIN"
    c = book(bo, june.during("06:00", "09:00"))
    for line in ["Down Main", "Up-Main"] { _ = book(bo, night_of("2027-06-16", line)) }

    across = june.between("13m 00ch", "14m 40ch").during("05:59", "06:01")
    expect is_clash(try_booking(bo, across), [a, b, c])
  })
}

test "mileages are compared as distances, and a possession may end just as another starts" {
  with_server(() => {
    (planner, june) = (log_in("admin"), night_of("2027-06-16"))
    a = book(planner, june)
    for (low, high) in [("9m 79ch", "12m 40ch"), ("2m 0ch", "100m 0ch"), ("13m 0ch", "13m 0ch")] {
      expect is_clash(try_booking(planner, june.between(low, high)), [a])
    }

    early = june.during("00:00", "01:00")
    expect is_clash(try_booking(planner, early.ending("2027-06-16T01:00:00.001Z")), [a])
    _ = book(planner, early)
    _ = book(planner, june.between("9m 79ch", "12m 39ch"))
    _ = book(planner, june.between("120m 0ch", "9999m 79ch"))
  })
}

test "names differ unless it's only in the case of A to Z or in spare spaces" {
  with_server(() => {
    planner = log_in("admin")
    a = book(planner, night_of("2027-06-16", "Llŷn Branch Iz"))
    for same in ["LLŷN BRANCH IZ", "llŷn branch iz", "  Llŷn     Branch  Iz   "] {
      expect is_clash(try_booking(planner, night_of("2027-06-16", same)), [a])
    }

    for other in [
      "LlŶn Branch Iz",
      "Lly\u{302}n Branch Iz",
      "Llŷn Branch İz",
      "LlŷnBranch Iz",
      "Llŷn\u{A0}Branch Iz",
      "Llŷn Branch Iz\u{A0}",
      "Llŷn Branch Iz\u{200B}",
      "Llŷn Branch",
      "Llŷn Branch %",
    ] {
      _ = book(planner, night_of("2027-06-16", other))
    }
  })
}

test "an amendment can't move onto another possession until that's canceled" {
  with_server(() => {
    (ann, _) = ann_and_bo()
    june = night_of("2027-06-16")
    (a, b) = (book(ann, june), book(ann, night_of("2027-06-17")))
    expect is_clash(amend(ann, b, revision: 1, june), [a])
    expect ann.get("/possessions/{b}").int_at("revision") == 1
    expect amend(ann, b, revision: 2, june).text_at("code") == "out_of_date"

    expect amend(ann, a, revision: 1, june.during("01:00", "07:00")).status() == 200
    expect cancel(ann, a, revision: 2).status() == 200
    moved = amend(ann, b, revision: 1, june)
    expect moved.status() == 200 and moved.json_at("clashes_with") == "[]"
    for id in [a, b] {
      expect ann.get("/possessions/{id}").json_at("clashes_with") == "[]"
    }
  })
}

test "every other refusal comes before a clash" {
  with_server(() => {
    (planner, june) = (log_in("admin"), night_of("2027-06-16"))
    _ = book(planner, june)
    (gone, held) = (book(planner, night_of("2027-06-17")), book(planner, night_of("2027-06-18")))
    expect cancel(planner, gone, revision: 1).status() == 200
    expect amend(planner, held, revision: 1, night_of("2027-03-10")).status() == 202

    expect amend(planner, gone, revision: 2, june).text_at("code") == "canceled"
    expect amend(planner, held, revision: 1, june).text_at("code") == "change_pending"
    expect amend(planner, held + 1, revision: 1, june).status() == 404
  })
}

test "a booking that was refused can be sent again under its idempotency key" {
  with_server(() => {
    (planner, june) = (log_in("admin"), night_of("2027-06-16"))
    (a, keyed) = (book(planner, june), planner.with_header("idempotency-key", "k"))
    expect is_clash(try_booking(keyed, june), [a])
    expect cancel(planner, a, revision: 1).status() == 200
    expect book(keyed, june) == book(keyed, june)
  })
}

test "when a track is booked and moved onto at once, one possession gets it" {
  set_time_limit(5m)
  with_server(() => {
    planner = log_in("admin")
    moved = book(planner, night_of("2027-09-16"))
    replies = simulate(only: [], () => {
      tasks.map_index(3, i => {
        plan = night_of("2027-09-15", if i == 1 { "UP MAIN" } else { "Up Main" })
        if i == 0 { amend(planner, moved, 1, plan) } else { try_booking(planner, plan) }
      })
    })

    winner = replies.first_where(reply => reply.status() < 300) else panic("one is saved")
    expect replies.count(reply => is_clash(reply, [winner.int_at("id")])) == 2
  })
}

// Every range of three mileages, in every stretch between four times.
fn plans_that_touch() -> List<Draft> {
  mileages = ["9m 79ch", "10m 00ch", "10m 01ch"]
  times = ["01:00", "02:00", "03:00", "04:00"]
  var drafts = List<Draft>()
  for at, low in mileages {
    for high in mileages[at..] {
      track = night_of("2027-06-16").between(low, high)
      for index, start in times {
        drafts.append(times[index + 1..].map(end => track.during(start, end)))
      }
    }
  }

  drafts
}

test "the three definitions of an overlap agree" {
  drafts = plans_that_touch()
  stored = drafts.map(draft => json.decode<Plan>(json.encode(draft)))
  ids = List.filled_by(stored.size, i => i + 1)
  with_earlier_bookings(drafts, () => {
    planner = log_in("admin")
    for at, plan in stored {
      in_memory = ids.filter(id => plan.overlaps(stored[id - 1]))
      expect is_clash(try_booking(planner, drafts[at]), in_memory)

      in_postgres = column("""
        select other.id from possession it, possession other
        where it.id = {ids[at]} and clash(other, it) order by other.id
        """)

      expect in_postgres == in_memory.filter(id => id != ids[at]).map(id => "{id}")
    }
  })
}

// ## Sign-offs

// Ann books possession 1 for March 10, and it's frozen by March 1.
fn with_march_frozen() -> (TestClient, TestClient) {
  _ = book(ann_and_bo().0, night_of("2027-03-10"))
  skip_to("2027-03-01T09:00:00Z")
  expect becomes_true(5s, () => notices_of(1).size == 3)
  (log_in("ann"), log_in("bo"))
}

test "a possession keeps its track until its cancellation or its move is signed off" {
  cancels = each(true, false)
  with_server(() => {
    (ann, bo) = with_march_frozen()
    change =
      pending(if cancels { cancel(ann, 1, 1) } else { amend(ann, 1, 1, night_of("2027-06-16")) })
    expect is_clash(try_booking(bo, night_of("2027-03-10")), [1])
    expect bo.get("/changes?status=pending").int_at("items.size") == 1

    expect sign_off(bo, change).status() == 200
    _ = pending(try_booking(bo, night_of("2027-03-10")))
  })
}

test "a sign-off that would clash is refused, and can be tried again until it lapses" {
  clears_the_way = each(true, false)
  with_server(() => {
    (ann, bo) = ann_and_bo()
    first = pending(try_booking(ann, night_of("2027-01-13")))
    second = pending(try_booking(ann, night_of("2027-01-13")))
    signed = sign_off(bo, first)
    a = signed.int_at("possession_id")
    expect signed.json_at("clashes_with") == "[]"
    expect bo.get("/changes/{second}").json_at("clashes_with") == "[{a}]"
    listed = bo.get("/changes")
    expect listed.json_at("items.0.clashes_with") == "[]"
      and listed.json_at("items.1.clashes_with") == "[{a}]"

    (before, own) = (saved_rows(), sign_off(ann, second))
    expect own.status() == 403 and own.text_at("code") == "own_change"
    expect is_clash(sign_off(bo, second), [a]) and saved_rows() == before
    expect bo.get("/changes/{second}").text_at("status") == "pending"
    expect column("select distinct possession_id from notice") == ["{a}"]

    if clears_the_way {
      expect sign_off(bo, pending(cancel(ann, a, revision: 1))).status() == 200
      wait(10s)
      since = checkpoint()
      b = sign_off(bo, second).int_at("possession_id")
      wait(10s)
      expect mailed(since) == ["provisional", "confirmed", "final"].map(stage => {
        "Possession {b}: {stage} notice, version 1 (Up Main)"
      })
    } else {
      skip_to("2027-01-13T06:00:00Z")
      signer = log_in("bo")
      expect sign_off(signer, second).text_at("code") == "lapsed"
      expect signer.get("/changes/{second}").json_at("clashes_with") == "[{a}]"
      expect signer.post("/changes/{second}/reject", "").json_at("clashes_with") == "[]"
      expect sign_off(signer, second).text_at("code") == "not_pending"
    }
  })
}

test "when a sign-off races a booking for the same track, one of them gets it" {
  set_time_limit(5m)
  (booking_delay, sign_off_delay) = each((0ms, 0ms), (200ms, 0ms), (0ms, 200ms))
  with_server(() => {
    (ann, bo) = with_march_frozen()
    change = pending(amend(ann, 1, revision: 1, night_of("2027-06-16")))
    replies = simulate(only: [], () => {
      tasks.map_index(2, i => {
        wait(if i == 0 { booking_delay } else { sign_off_delay })
        if i == 0 { try_booking(ann, night_of("2027-06-16")) } else { sign_off(bo, change) }
      })
    })

    if replies[1].status() == 200 {
      expect is_clash(replies[0], [1]) and notices_of(1)[3..] == ["final 2"]
    } else {
      expect replies[0].status() == 201 and is_clash(replies[1], [replies[0].int_at("id")])
      expect notices_of(1).size == 3
    }
  })
}
