// Renaming a line.
import tasks
import time { Date }
import server/scenarios { Reply, TestClient, anonymous, becomes_true, checkpoint, wait }
import ./scenes {
  Draft, add_planner, amend, ann_and_bo, blames, book, cancel, id_of, is_clash, is_renamed,
  listed_ids, log_in, mailed, night_of, notices_of, pending, rename, saved_rows, sign_off, skip_to,
  stall_scheduler, try_booking, with_earlier_bookings, with_server,
}

with scenarios

// Two nights on the line that `rename` renames, unless it's given another.
const june_16: Draft = night_of("2027-06-16", "Up Mn")
const june_17: Draft = night_of("2027-06-17", "Up Mn")

fn book_late(author: TestClient, signer: TestClient, day: Str) -> Int {
  sign_off(signer, pending(try_booking(author, night_of(day, "Up Mn")))).int_at("possession_id")
}

// As in "Up Main 2".
fn line_and_revision(planner: TestClient, id: Int) -> Text {
  shown = planner.get("/possessions/{id}")
  "{shown.text_at("plan.line")} {shown.int_at("revision")}"
}

test "a rename amends each possession on the line, however it's spelled, and no other" {
  with_server(() => {
    (ann, bo) = ann_and_bo()
    (a, b) = (book(ann, june_16), book(ann, night_of("2027-06-17", " up  MN")))
    c = book(ann, night_of("2027-06-16", "Down Mn"))
    expect is_renamed(rename(bo), [a, b], [])

    for (id, day) in [(a, "2027-06-16"), (b, "2027-06-17")] {
      plan = night_of(day, "Up Main").as_shown()
      shown = ann.get("/possessions/{id}")
      expect shown.int_at("revision") == 2 and shown.json_at("plan") == plan

      history = ann.get("/changes?possession_id={id}")
      expect history.int_at("items.size") == 2 and history.text_at("items.1.status") == "saved"
      expect history.text_at("items.1.change.author_id") == id_of("bo")
      expect history.json_at("items.1.change.plan") == plan
    }

    expect line_and_revision(ann, c) == "Down Mn 1"
    expect listed_ids(ann, "line=up%20main") == [a, b]

    stale = amend(ann, a, revision: 1, night_of("2027-06-18"))
    expect stale.status() == 409 and stale.text_at("code") == "out_of_date"
    expect is_renamed(rename(bo), [], [])
  })
}

test "a rename mails nothing, and the next notice has the new name" {
  with_server(() => {
    (ann, bo) = ann_and_bo()
    since = checkpoint()
    a = book(ann, night_of("2027-03-10", "Up Mn"))
    first = "Possession {a}: provisional notice, version 1 (Up Mn)"
    expect becomes_true(5s, () => mailed(since) == [first])

    expect is_renamed(rename(bo), [a], [])
    wait(1m)
    expect mailed(since) == [first]

    skip_to("2027-01-23T00:00:00Z")
    second = "Possession {a}: confirmed notice, version 1 (Up Main)"
    expect becomes_true(5s, () => mailed(since) == [first, second])
    expect log_in("ann").get("/notices").text_at("items.0.body").contains("Line:         Up Mn\n")
  })
}

test "a rename can tidy a line's capitals, and leaves alone what's already right" {
  with_server(() => {
    (ann, bo) = ann_and_bo()
    (a, b) =
      (book(ann, night_of("2027-06-16", "Up Main")), book(ann, night_of("2027-06-17", "UP MAIN")))
    expect is_renamed(rename(bo, "up main", "Up Main"), [b], [])
    expect [a, b].map(id => line_and_revision(ann, id)) == ["Up Main 1", "Up Main 2"]
  })
}

test "a possession with a change pending isn't renamed until that's decided" {
  with_server(() => {
    (ann, bo) = ann_and_bo()
    (a, b) = (book(ann, june_16), book(ann, june_17))
    x = pending(amend(ann, a, revision: 1, night_of("2027-01-13", "Up Mn")))
    expect is_renamed(rename(bo), [b], [a], [x])

    path = "/changes/{x}"
    expect ann.get(path).text_at("status") == "pending"
    expect ann.get(path).text_at("change.plan.line") == "Up Mn"
    expect ann.post("{path}/reject", "").status() == 200
    expect is_renamed(rename(bo), [a], [])
  })
}

test "a possession that's canceled or over keeps its name, and isn't listed" {
  with_server(() => {
    (ann, bo) = ann_and_bo()
    a = book(ann, june_16)
    expect cancel(ann, a, revision: 1).status() == 200
    b = book_late(ann, bo, "2027-01-02")

    expect is_renamed(rename(bo), [], [])
    expect [a, b].map(id => line_and_revision(ann, id)) == ["Up Mn 2", "Up Mn 1"]
  })
}

test "a rename lists every possession, even more than a page" {
  set_time_limit(120s)
  with_server(() => {
    (ann, bo) = ann_and_bo()
    first = Date { year: 2027, month: 6, day: 16 }
    var ids = List<Int>()
    for days in 0..250 {
      ids.push(book(ann, night_of("{Date.from_day_number(first.day_number() + days)}", "Up Mn")))
    }

    expect is_renamed(rename(bo), ids.sorted(), [])
    expect listed_ids(ann, "line=up%20mn").is_empty()
  })
}

test "a rename with a bad name, or without a login, changes nothing" {
  with_server(() => {
    (ann, bo) = ann_and_bo()
    a = book(ann, june_16)
    before = saved_rows()
    for name in ["-", "x".repeat(201), "", "Up\nMain", "Up\u{0}Main"] {
      expect blames(rename(bo, to: name), "to")
    }

    for name in ["  ", "x".repeat(201), "", "Up\nMn", "Up\u{0}Mn"] {
      expect blames(rename(bo, from: name), "from")
    }

    expect blames(bo.post("/lines/rename", `{"from":"Up Mn"}`), "to")
    expect blames(bo.post("/lines/rename", `{"from":null,"to":"Up Main"}`), "from")
    expect rename(anonymous()).status() == 401
    expect saved_rows() == before and line_and_revision(ann, a) == "Up Mn 1"
  })
}

// ## The freeze, and notices

test "a frozen possession isn't renamed, from the moment of its freeze until it has ended" {
  is_scheduler_late = each(false, true)
  with_server(() => {
    _ = ann_and_bo()
    (a, b) = (
      book(log_in("ann"), night_of("2027-03-10", "Up Mn")),
      book(log_in("ann"), night_of("2027-03-13", "Up Mn")),
    )
    skip_to("2027-02-19T23:59:00Z")
    expect is_renamed(rename(log_in("bo"), to: "Up mn"), [a, b], [])

    if is_scheduler_late { stall_scheduler() }
    skip_to("2027-02-20T00:00:00Z")
    wait(3s)
    (bo, notices) = (log_in("bo"), notices_of(a))
    expect is_renamed(rename(bo), [b], [a])
    expect line_and_revision(bo, a) == "Up mn 2" and notices_of(a) == notices
    expect bo.get("/changes?status=pending").int_at("items.size") == 0
    expect is_renamed(rename(bo, to: "Up mn"), [], [])

    skip_to("2027-03-10T05:59:00Z")
    expect is_renamed(rename(log_in("bo")), [], [a])
    skip_to("2027-03-10T06:00:00Z")
    expect is_renamed(rename(log_in("bo")), [], [])
  })
}

test "a possession that was put off after its freeze isn't renamed" {
  with_server(() => {
    (ann, bo) = ann_and_bo()
    a = book_late(ann, bo, "2027-01-13")
    put_off = amend(ann, a, revision: 1, june_16)
    expect sign_off(bo, put_off.int_at("id")).status() == 200

    before = saved_rows()
    expect is_renamed(rename(bo), [], [a]) and saved_rows() == before
  })
}

test "a notice that's overdue goes before a rename, and the next has the new name" {
  with_server(() => {
    (ann, _) = ann_and_bo()
    (since, a) = (checkpoint(), book(ann, june_16))
    stall_scheduler()
    skip_to("2027-03-20T00:00:00Z")
    expect is_renamed(rename(log_in("bo")), [a], [])

    skip_to("2027-05-01T00:00:00Z")
    expect becomes_true(
      5s,
      () => mailed(since) == [
        "Possession {a}: provisional notice, version 1 (Up Mn)",
        "Possession {a}: confirmed notice, version 1 (Up Main)",
      ],
    )
  })
}

test "a pending booking, or a pending move onto the line, is listed, and keeps its name" {
  with_server(() => {
    (ann, bo) = ann_and_bo()
    (a, b) = (book(ann, june_16), book(ann, night_of("2027-06-16", "Down Main")))
    booking = pending(try_booking(ann, night_of("2027-01-13", "Up Mn")))
    move = pending(amend(ann, b, revision: 1, night_of("2027-01-14", "Up Mn")))

    before = ann.get("/changes?status=pending").body
    expect is_renamed(rename(bo), [a], [], [booking, move])
    expect ann.get("/changes?status=pending").body == before
  })
}

// ## Pending changes

test "a rename lists a pending booking on the old name, even once it has lapsed" {
  with_server(() => {
    (ann, bo) = ann_and_bo()
    a = book_late(ann, bo, "2027-01-13")
    _ = pending(cancel(ann, a, revision: 1))
    x = pending(try_booking(ann, night_of("2027-01-14", " up  MN")))
    _ = pending(try_booking(ann, night_of("2027-01-15", "Down Mn")))
    expect is_renamed(rename(bo), [], [a], [x])

    shown = ann.get("/changes/{x}")
    expect shown.text_at("status") == "pending" and shown.text_at("change.plan.line") == " up  MN"

    skip_to("2027-01-14T06:00:00Z")
    expect sign_off(log_in("bo"), x).text_at("code") == "lapsed"
    expect is_renamed(rename(log_in("bo")), [], [], [x])
  })
}

test "a pending move holds its possession back, but is listed by the line that it proposes" {
  with_server(() => {
    (ann, bo) = ann_and_bo()
    a = book(ann, june_16)
    x = pending(amend(ann, a, revision: 1, night_of("2027-01-13", "Down Mn")))
    _ = pending(try_booking(ann, night_of("2027-01-14", "Up Main")))
    expect is_renamed(rename(bo), [], [a], [])
    expect is_renamed(rename(bo, "Down Mn", "Down Main"), [], [], [x])
  })
}

test "a rename lists every pending change, even more than a page" {
  set_time_limit(120s)
  with_server(() => {
    (ann, bo) = ann_and_bo()
    var ids = List<Int>()
    for miles in 0..120 {
      plan = night_of("2027-01-14", "Up Mn").between("{miles}m 00ch", "{miles}m 40ch")
      ids.push(pending(try_booking(ann, plan)))
    }

    expect is_renamed(rename(bo), [], [], ids.sorted())
  })
}

test "a possession that's in a pending move's way isn't renamed until that's decided" {
  with_server(() => {
    (ann, bo) = ann_and_bo()
    a = book_late(ann, bo, "2027-01-13")
    x = pending(amend(ann, a, revision: 1, june_16))
    (b, c) = (book(ann, june_16), book(ann, june_17))
    expect is_clash(sign_off(bo, x), [b])

    expect is_renamed(rename(bo), [c], [a, b], [x])
    expect line_and_revision(ann, b) == "Up Mn 1" and is_clash(sign_off(bo, x), [b])

    expect bo.post("/changes/{x}/reject", "").status() == 200
    expect is_renamed(rename(bo), [b], [a])
  })
}

test "a rename and a sign-off agree on what's in the way, at the edges of a plan" {
  with_server(() => {
    (ann, bo) = ann_and_bo()
    x = pending(try_booking(ann, june_16.starting("2027-01-13T01:00:00Z")))
    ids = [
      june_16.between("12m 40ch", "12m 40ch"),
      june_16.between("14m 05ch", "14m 05ch"),
      june_16.between("9m 00ch", "12m 39ch"),
      june_16.between("14m 06ch", "100m 00ch"),
      june_16.during("06:00", "07:00"),
    ].map(plan => book(ann, plan))

    expect is_clash(sign_off(bo, x), ids[..2])
    expect is_renamed(rename(bo), ids[2..], ids[..2], [x])
  })
}

test "all that's in a pending booking's way stays on its line, though only 100 are shown" {
  set_time_limit(120s)
  with_server(() => {
    (ann, bo) = ann_and_bo()
    since_january = june_16.starting("2027-01-13T01:00:00Z").between("0m 00ch", "119m 00ch")
    x = pending(try_booking(ann, since_january))
    var ids = List<Int>()
    for miles in 0..=120 {
      ids.push(book(ann, june_16.between("{miles}m 00ch", "{miles}m 40ch")))
    }

    expect is_renamed(rename(bo, to: "UP MN"), ids, [], [x])
    expect is_renamed(rename(bo), ids[120..], ids[..120], [x])
  })
}

// ## Clashes

test "a possession that would clash on its new line isn't renamed until the way is clear" {
  with_server(() => {
    (ann, bo) = ann_and_bo()
    (a, b) = (book(ann, june_16), book(ann, june_17))
    in_the_way = book(ann, night_of("2027-06-16", "UP MAIN").between("14m 05ch", "15m 00ch"))
    _ = book(ann, night_of("2027-06-17", "Up Main").between("14m 06ch", "15m 00ch"))
    _ = book(ann, night_of("2027-06-17", "Up Main").during("06:00", "07:00"))
    expect is_renamed(rename(bo), [b], [a])
    expect line_and_revision(ann, a) == "Up Mn 1"
    expect ann.get("/changes?possession_id={a}").int_at("items.size") == 1

    expect cancel(ann, in_the_way, revision: 1).status() == 200
    expect is_renamed(rename(bo), [a], [])
  })
}

test "possessions that were stored with a clash are renamed together, and still show it" {
  to = each("Up Main", "UP MN")
  with_earlier_bookings(List.filled(2, june_16), () => {
    planner = log_in("admin")
    expect is_renamed(rename(planner, to: to), [1, 2], [])
    expect listed_ids(planner, "is_clashing=true") == [1, 2]
    expect planner.get("/possessions/1").json_at("clashes_with") == "[2]"
  })
}

test "a stored clash stays on its line if only one of its possessions could be renamed" {
  plans = [
    june_16,
    june_16.during("05:00", "06:00"),
    night_of("2027-06-16", "Up Main").during("01:00", "02:00"),
  ]
  with_earlier_bookings(plans, () => {
    planner = log_in("admin")
    expect is_renamed(rename(planner), [], [1, 2])
    expect listed_ids(planner, "is_clashing=true") == [1, 2]
  })
}

// On June 16, possession 2 clashes with 1 and with 3. Possession 4 is for June 17.
fn with_chain_of_clashes(scene: fn()) {
  plans = [
    june_16,
    june_16.between("14m 00ch", "15m 00ch"),
    june_16.between("15m 00ch", "16m 00ch"),
    june_17,
  ]

  with_earlier_bookings(plans, scene)
}

test "a chain of clashes stays together while one has a change pending, and then goes together" {
  with_chain_of_clashes(() => {
    (ann, bo) = (add_planner("ann"), add_planner("bo"))
    x = pending(amend(ann, 1, revision: 1, night_of("2027-01-13", "Up Mn")))
    expect is_renamed(rename(bo), [4], [1, 2, 3], [x])
    expect listed_ids(ann, "is_clashing=true") == [1, 2, 3]

    expect ann.post("/changes/{x}/reject", "").status() == 200
    expect is_renamed(rename(bo), [1, 2, 3], [])
    expect listed_ids(ann, "is_clashing=true") == [1, 2, 3]
  })
}

test "a chain of clashes stays together if one would make a new clash, but can be respelled apart" {
  with_chain_of_clashes(() => {
    (ann, bo) = (add_planner("ann"), add_planner("bo"))
    _ = book(ann, night_of("2027-06-16", "Up Main").between("15m 40ch", "17m 00ch"))
    expect is_renamed(rename(bo), [4], [1, 2, 3])

    x = pending(amend(ann, 1, revision: 1, night_of("2027-01-13", "Up Mn")))
    expect is_renamed(rename(bo, "up mn", "UP MN"), [2, 3], [1], [x])
    expect listed_ids(ann, "is_clashing=true") == [1, 2, 3]
  })
}

test "all that clashes with a frozen possession stays on its line, though only 100 are shown" {
  plans = List.filled(120, copy june_16) + [
    june_16.starting("2027-01-13T01:00:00Z"),
    june_16.during("05:00", "07:00"),
    june_16.during("06:00", "08:00"),
    june_16.during("08:00", "09:00"),
  ]

  with_earlier_bookings(plans, () => {
    expect is_renamed(rename(log_in("admin")), [124], List.filled_by(123, i => i + 1))
  })
}

test "a possession that has ended isn't listed, though it clashes with one that's under way" {
  ended = night_of("2027-01-06", "Up Mn")
  with_earlier_bookings([ended, ended.ending("2027-01-08T06:00:00Z")], () => {
    bo = add_planner("bo")
    expect is_renamed(rename(bo), [], [2])
    expect listed_ids(bo, "is_clashing=true") == [1, 2]
  })
}

// ## Names, repeats and races

test "a stored name with no letter or digit can be renamed, to the longest that's allowed" {
  with_earlier_bookings([night_of("2027-06-16", "-")], () => {
    (planner, longest) = (log_in("admin"), " '\"\\%" + "ŷ".repeat(193) + "7 ")
    expect is_renamed(rename(planner, "%", longest), [], [])
    expect is_renamed(rename(planner, " - ", longest), [1], [])
    expect line_and_revision(planner, 1) == "{longest} 2"
  })
}

test "a rename that's repeated with its idempotency key gets its first reply" {
  with_server(() => {
    (ann, bo) = ann_and_bo()
    (a, retrying) = (book(ann, june_16), bo.with_header("idempotency-key", "tidy-up-1"))
    expect is_renamed(rename(retrying), [a], [])

    b = book(ann, june_17)
    expect is_renamed(rename(retrying), [a], [])
    expect [a, b].map(id => line_and_revision(ann, id)) == ["Up Main 2", "Up Mn 1"]
  })
}

type Rival = booking | amendment | proposal | same_rename | other_rename

fn Rival.send(self, planner: TestClient) -> Reply {
  match self {
    :booking => try_booking(planner, night_of("2027-06-16", "Up Main"))
    :amendment => amend(planner, 1, revision: 1, night_of("2027-06-18", "Down Main"))
    :proposal => amend(planner, 1, revision: 1, night_of("2027-01-13", "Up Mn"))
    :same_rename => rename(planner)
    :other_rename => rename(planner, from: "Up M")
  }
}

test "when a rename races another change, one of them comes first" {
  set_time_limit(5m)
  rival = each(Rival.all)
  with_server(() => {
    (ann, bo) = ann_and_bo()
    expect [book(ann, june_16), book(ann, june_17)] == [1, 2]
    expect [book(ann, night_of("2027-06-16", "Up M")), book(ann, night_of("2027-06-19", "Up M"))]
      == [3, 4]
    replies = simulate(only: [], () => {
      tasks.map_index(2, i => if i == 0 { rename(bo) } else { rival.send(ann) })
    })

    (ours, theirs, first) = (replies[0], replies[1], line_and_revision(ann, 1))
    if is_renamed(ours, [1, 2], []) {
      expect first == "Up Main 2"
      expect match rival {
        :booking => is_clash(theirs, [1])
        :amendment | :proposal => theirs.text_at("code") == "out_of_date"
        :same_rename => is_renamed(theirs, [], [])
        :other_rename => is_renamed(theirs, [4], [3])
      }
    } else {
      expect match rival {
        :booking => is_renamed(ours, [2], [1]) and theirs.status() == 201 and first == "Up Mn 1"
        :amendment => is_renamed(ours, [2], []) and first == "Down Main 2"
        :proposal => is_renamed(ours, [2], [1], [theirs.int_at("id")])
          and theirs.status() == 202
          and first == "Up Mn 1"
        :same_rename => is_renamed(ours, [], []) and is_renamed(theirs, [1, 2], [])
        :other_rename => is_renamed(ours, [2], [1]) and is_renamed(theirs, [3, 4], [])
      }
    }
  })
}

test "when a rename races a change that would hold one back, a chain of clashes isn't split" {
  set_time_limit(5m)
  rival = each(Rival.booking, Rival.proposal)
  with_chain_of_clashes(() => {
    planner = log_in("admin")
    replies = simulate(only: [], () => {
      tasks.map_index(2, i => if i == 0 { rename(planner) } else { rival.send(planner) })
    })

    (ours, theirs) = (replies[0], replies[1])
    expect match theirs.status() {
      201 => is_renamed(ours, [4], [1, 2, 3])
      202 => is_renamed(ours, [4], [1, 2, 3], [theirs.int_at("id")])
      else => theirs.status() == 409 and is_renamed(ours, [1, 2, 3, 4], [])
    }

    expect listed_ids(planner, "is_clashing=true") == [1, 2, 3]
  })
}

test "when a rename races a move into a pending booking's way, it comes first or leaves that" {
  set_time_limit(5m)
  with_server(() => {
    planner = log_in("admin")
    x = pending(try_booking(planner, june_16.starting("2027-03-10T01:00:00Z")))
    a = book(planner, june_17)
    replies = simulate(only: [], () => {
      tasks.map_index(2, i => if i == 0 { rename(planner) } else { amend(planner, a, 1, june_16) })
    })

    if replies[1].status() == 200 {
      expect is_renamed(replies[0], [], [a], [x])
      expect planner.get("/changes/{x}").json_at("clashes_with") == "[{a}]"
    } else {
      expect is_renamed(replies[0], [a], [], [x]) and replies[1].text_at("code") == "out_of_date"
    }
  })
}
