// What becomes of clashes that an earlier release stored.
import json
import tasks
import server/scenarios { TestClient, becomes_true, checkpoint }
import ./scenes {
  add_planner, amend, cancel, execute, is_clash, is_renamed, listed_ids, log_in, mailed, night_of,
  pending, rename, sign_off, skip_to, try_booking, with_earlier_bookings,
}

with scenarios

fn clashes_of(planner: TestClient, id: Int) -> Text {
  planner.get("/possessions/{id}").json_at("clashes_with")
}

// Possessions 1 and 2 are for June 16, and 3 is for June 17.
fn with_double_booking(scene: fn()) {
  with_earlier_bookings(["16", "16", "17"].map(day => night_of("2027-06-{day}")), scene)
}

test "a stored clash is shown, and may be kept, but not added to or made again" {
  with_double_booking(() => {
    expect [1, 2, 3].map(id => clashes_of(log_in("admin"), id)) == ["[2]", "[1]", "[]"]
    expect listed_ids(log_in("admin"), "is_clashing=true") == [1, 2]
    expect listed_ids(log_in("admin"), "is_clashing=false") == [3]

    since = checkpoint()
    skip_to("2027-03-20T00:00:00Z")
    expect becomes_true(5s, () => {
      mailed(since).sorted()
        == [1, 2, 3].map(id => "Possession {id}: provisional notice, version 1 (Up Main)")
    })

    (ann, june) = (log_in("admin"), night_of("2027-06-16"))
    longer = amend(ann, 1, revision: 1, june.during("01:00", "07:00"))
    expect longer.status() == 200 and longer.json_at("clashes_with") == "[2]"
    expect is_clash(amend(ann, 1, revision: 2, june.ending("2027-06-17T02:00:00Z")), [3])
    expect is_clash(try_booking(ann, june), [1, 2])

    expect amend(ann, 1, revision: 2, night_of("2027-06-18")).status() == 200
    expect [1, 2, 3].all(id => clashes_of(ann, id) == "[]")
    expect listed_ids(ann, "is_clashing=true").is_empty()
    expect is_clash(amend(ann, 1, revision: 3, june), [2])
  })
}

test "a possession that clashes can be canceled, which ends the clash" {
  with_double_booking(() => {
    planner = log_in("admin")
    canceled = cancel(planner, 2, revision: 1)
    expect canceled.status() == 200 and canceled.json_at("clashes_with") == "[]"
    expect clashes_of(planner, 1) == "[]"
    expect listed_ids(planner, "is_clashing=false") == [1, 2, 3]
  })
}

test "an amendment of only the line's name is a move like any other, and may end a clash" {
  june = night_of("2027-06-16", "Up Mn")
  with_earlier_bookings([june, june], () => {
    (ann, bo) = (add_planner("ann"), add_planner("bo"))
    moved = amend(ann, 1, revision: 1, night_of("2027-06-16", "Up Main"))
    expect moved.status() == 200 and moved.json_at("clashes_with") == "[]"
    expect listed_ids(ann, "is_clashing=true").is_empty()

    expect is_clash(amend(ann, 1, revision: 2, june), [2])
    expect is_renamed(rename(bo), [], [2])
  })
}

test "a pending amendment may keep a clash only if that's still there at its sign-off" {
  other_steps_aside = each(false, true)
  with_double_booking(() => {
    ann = add_planner("ann")
    since_january = night_of("2027-06-16").starting("2027-01-13T01:00:00Z")
    change = pending(amend(ann, 1, revision: 1, since_january))

    if other_steps_aside {
      expect amend(ann, 2, revision: 1, night_of("2027-06-15")).status() == 200
      expect is_clash(sign_off(log_in("admin"), change), [2])
    } else {
      expect sign_off(log_in("admin"), change).status() == 200
      expect clashes_of(ann, 1) == "[2]"
    }
  })
}

test "a booking that an earlier release held, though it clashed, can't be signed off" {
  with_double_booking(() => {
    execute("""
      insert into change (status, author_id, revision, is_canceled, line, from_mileage, to_mileage, starts_at, ends_at)
      values ('pending', 'earlier', 1, false, 'up main', '0m 00ch', '12m 40ch', '2027-01-13', '2027-06-17')
      """)

    expect log_in("admin").get("/changes/4").json_at("clashes_with") == "[1,2]"
    expect is_clash(sign_off(log_in("admin"), 4), [1, 2])
  })
}

test "only the lowest 100 clashes are shown, but an amendment may keep them all and adds none" {
  june = night_of("2027-06-16")
  with_earlier_bookings(List.filled(120, copy june) + [june.during("06:00", "09:00")], () => {
    planner = log_in("admin")
    lowest = List.filled_by(101, i => i + 1)
    expect amend(planner, 1, revision: 1, june.during("00:00", "06:00")).status() == 200
    expect clashes_of(planner, 1) == json.encode(lowest[1..])
    expect planner.get("/possessions?limit=2").json_at("items.0.clashes_with")
      == json.encode(lowest[1..])
    expect clashes_of(planner, 120) == json.encode(lowest[..100])

    expect is_clash(try_booking(planner, june), lowest[..100])
    expect is_clash(amend(planner, 1, revision: 2, june.during("01:00", "07:00")), [121])
  })
}

test "when two possessions that clash both move to the same free night, only one gets it" {
  set_time_limit(5m)
  with_double_booking(() => {
    planner = log_in("admin")
    replies = simulate(only: [], () => {
      tasks.map_index(2, i => amend(planner, i + 1, revision: 1, night_of("2027-06-18")))
    })

    winner = replies.find_where(reply => reply.status() == 200) else panic("one is saved")
    expect is_clash(replies[1 - winner], [winner + 1]) and clashes_of(planner, 1) == "[]"
  })
}

test "when possessions that clash are canceled at once, the one that's left no longer clashes" {
  set_time_limit(5m)
  with_earlier_bookings(List.filled(3, night_of("2027-06-16")), () => {
    planner = log_in("admin")
    statuses = simulate(only: [], () => {
      tasks.map_index(2, i => cancel(planner, i + 1, revision: 1).status())
    })

    expect statuses == [200, 200]
    expect listed_ids(planner, "is_clashing=false") == [1, 2, 3]
  })
}

test "a possession is listed as clashing until its last clash has ended" {
  june = night_of("2027-06-16")
  plans = [june, june.during("01:00", "02:00"), june.during("05:00", "06:00")]
  with_earlier_bookings(plans, () => {
    planner = log_in("admin")
    expect cancel(planner, 2, revision: 1).status() == 200
    expect listed_ids(planner, "is_clashing=true") == [1, 3] and clashes_of(planner, 1) == "[3]"

    expect amend(planner, 3, revision: 1, june.during("06:00", "07:00")).status() == 200
    expect listed_ids(planner, "is_clashing=true").is_empty()
  })
}
