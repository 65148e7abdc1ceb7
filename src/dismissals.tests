// Dismissing a notice that hasn't gone.
import tasks
import server/scenarios { TestClient, becomes_true, checkpoint, start, wait }
import ./relay { FakeRelay, Objection, Relay }
import ./scenes {
  book, book_against, cancel, column, execute, log_in, name_admin, night_of, saved_rows, sign_off,
  skip_to, statuses, try_booking, with_own_relay,
}

with scenarios, Relay = FakeRelay.new()

const provisional: Str = "Possession 1: provisional notice, version 1"
const canceled: Str = "CANCELED Possession 1: provisional notice, version 2"
const try_later: Str = "451 4.3.0 Try again later"

// The reply's status, or its code if it's a conflict.
fn dismiss(planner: TestClient, id: Int) -> Text {
  reply = planner.post("/notices/{id}/dismiss", "")
  if reply.status() == 409 { reply.text_at("code") } else { "{reply.status()}" }
}

// What dismissing a notice gives while it's the latest, and once there's a later one.
table Status  | as_latest: Str      | as_earlier: Str {
  queued      | "nothing_to_settle" | "204"
  sending     | "nothing_to_settle" | "nothing_to_settle"
  sent        | "nothing_to_settle" | "nothing_to_settle"
  unconfirmed | "204"               | "204"
  refused     | "must_resend"       | "204"
  dismissed   | "nothing_to_settle" | "nothing_to_settle"
}

// No job mails it, so only the test changes its status.
fn add_idle_notice(version: Int) {
  execute("""
    insert into notice (possession_id, stage, version, due_on, subject, body)
    values (1, 'provisional', {version}, '2027-02-20', '', '')
    """)
}

test "a notice's status, and whether there's a later one, decide if it can be dismissed" {
  (status, is_latest) = (each(Status.all), each(true, false))
  with_own_relay(() => {
    planner = log_in("admin")
    _ = book(planner, night_of("2028-06-14"))
    add_idle_notice(version: 1)
    if not is_latest { add_idle_notice(version: 2) }
    if status == :dismissed {
      execute("update notice set status = 'unconfirmed' where id = 1")
    }

    execute("update notice set status = {status.name} where id = 1")

    answer = if is_latest { status.as_latest } else { status.as_earlier }
    expect dismiss(planner, 1) == answer
    expect statuses()[0] == if answer == "204" { "dismissed" } else { status.name }
  })
}

// The next try is then minutes away.
fn wait_for_another_try() {
  tries = Relay.objections()
  expect becomes_true(11m, () => Relay.objections() > tries)
  wait(1s)
}

test "a notice that's put off can be dismissed once there's a later one, which then goes" {
  with_own_relay(() => {
    planner = book_against(Objection { step: :text, reply: try_later, if_text_has: provisional })
    wait(1s)
    expect dismiss(planner, 1) == "nothing_to_settle"

    wait(24h, jumps: 24)
    expect cancel(planner, 1, revision: 1).status() == 200
    wait_for_another_try()
    expect statuses() == ["queued", "queued"]
    expect planner.post("/notices/1/resend", "").text_at("code") == "nothing_to_settle"
    expect dismiss(planner, 2) == "nothing_to_settle" and dismiss(planner, 1) == "204"
    expect becomes_true(1m, () => relay.headings() == [canceled])

    Relay.put_right()
    start([])
    wait(1h, jumps: 10)
    expect planner.post("/notices/1/resend", "").status() == 409
    expect statuses() == ["dismissed", "sent"] and relay.headings() == [canceled]
  })
}

test "a notice that's dismissed during a try isn't mailed, whatever the relay then answers" {
  reply = each("250 ok", "550 No", try_later)
  with_own_relay(() => {
    since = checkpoint()
    planner = book_against(Objection { step: :recipient, reply, delay: each(2s, 15s) })
    Relay.put_right()
    expect cancel(planner, 1, revision: 1).status() == 200 and dismiss(planner, 1) == "204"
    expect becomes_true(1m, () => relay.headings() == [canceled])

    wait(1h, jumps: 10)
    expect statuses() == ["dismissed", "sent"] and relay.headings() == [canceled]
    expect not since.was_logged("broke the rule") and not since.was_logged("needs a planner")
  })
}

// As when a job reaches the head of its line while its notice is being dismissed.
test "nor is it mailed, or given another status, if that try's job wasn't removed" {
  reply = each("250 ok", "550 No")
  with_own_relay(() => {
    since = checkpoint()
    planner = book_against(Objection { step: :recipient, reply, delay: 15s })
    Relay.put_right()
    expect cancel(planner, 1, revision: 1).status() == 200
    execute("update notice set status = 'dismissed' where id = 1")
    expect becomes_true(1m, () => statuses() == ["dismissed", "sent"])
    expect relay.headings() == [canceled]
    expect not since.was_logged("broke the rule") and not since.was_logged("needs a planner")
  })
}

test "a notice can't be dismissed once the relay has all of it" {
  with_own_relay(() => {
    planner = book_against(Objection { step: :text, reply: "250 taken", delay: 15s })
    Relay.put_right()
    expect cancel(planner, 1, revision: 1).status() == 200
    expect dismiss(planner, 1) == "nothing_to_settle"
    expect becomes_true(1m, () => statuses() == ["sent", "sent"])
    expect relay.headings() == [provisional, canceled]
  })
}

test "when dismissals race a try, the notice is either dismissed once or mailed once" {
  set_time_limit(10m)
  head_start = each(0ms, 1900ms, 1950ms, 1980ms, 2500ms)
  with_own_relay(() => {
    planner = log_in("admin")
    Relay.object(Objection { step: :data, reply: "354 go on", delay: 2s })
    _ = book(planner, night_of("2027-05-19"))
    expect cancel(planner, 1, revision: 1).status() == 200
    wait(head_start)
    replies = simulate(only: [], () => tasks.map_index(2, _ => dismiss(planner, 1)))

    wait(10s)
    if replies.has("204") {
      expect replies.sorted() == ["204", "nothing_to_settle"]
      expect statuses() == ["dismissed", "sent"] and relay.headings() == [canceled]
    } else {
      expect replies == ["nothing_to_settle", "nothing_to_settle"]
      expect statuses() == ["sent", "sent"] and relay.headings() == [provisional, canceled]
    }
  })
}

type Place = Int where 0 <= it <= 3

// The relay puts off all four of one possession's notices, and another's, until it's put right.
test "whichever notices are dismissed, the rest go once and in order, and the latest is kept" (
  places: [Place; 4],
) {
  set_time_limit(10m)
  with_own_relay(() => {
    planner = log_in("admin")
    Relay.object(Objection { step: :text, reply: try_later })
    _ = book(planner, night_of("2027-04-07"))
    expect scenes.amend(planner, 1, revision: 1, scenes.night_of("2027-04-14")).status() == 200
    expect cancel(planner, 1, revision: 2).status() == 200
    _ = book(planner, night_of("2027-05-19"))
    wait(3s)

    ids = column("select id from notice where possession_id = 1 order by id")
    var waiting: List<Int> = [0, 1, 2, 3]
    for place in places {
      id = ids[place].to_int() else panic("an id is a number")
      (tries, is_first) = (Relay.objections(), waiting[0] == place)
      is_allowed = waiting.has(place) and place != 3
      expect dismiss(planner, id) == if is_allowed { "204" } else { "nothing_to_settle" }
      if is_allowed { waiting.retain(other => other != place) }

      // The next one is tried if it's now first, and it never overtakes one that's still waiting.
      wait(5s)
      expect Relay.objections() == if is_allowed and is_first { tries + 1 } else { tries }
    }

    Relay.put_right()
    wait(1h, jumps: 4)
    expect becomes_true(
      10s,
      () => statuses().all(status => status == "sent" or status == "dismissed"),
    )
    headings = column("select split_part(subject, ' (', 1) from notice order by id")
    expect relay.headings().filter(heading => heading.contains("Possession 1"))
      == waiting.map(place => copy headings[place])
    expect relay.headings().size == waiting.size + 1
  })
}

// ## Refused notices

test "a signed-off cancellation that the relay refused can't be dismissed, and can be resent" {
  with_own_relay(() => {
    skip_to("2027-01-07T09:00:00Z")
    name_admin("bo")
    (ann, bo) = (log_in("admin"), log_in("bo"))
    held = try_booking(ann, night_of("2027-01-20", "Up Mn"))
    a = sign_off(bo, held.int_at("id")).int_at("possession_id")
    expect becomes_true(5s, () => statuses() == ["sent", "sent", "sent"])

    Relay.object(Objection { step: :text, reply: "550 5.4.5 Daily sending quota exceeded" })
    expect sign_off(bo, cancel(ann, a, revision: 1).int_at("id")).status() == 200
    expect becomes_true(5s, () => statuses()[3] == "refused")

    (rows, refused) = (saved_rows(), ann.get("/notices?status=refused"))
    heading = "CANCELED Possession {a}: final notice, version 2"
    expect refused.text_at("items.0.subject") == "{heading} (Up Mn)"
    expect dismiss(ann, 4) == "must_resend"
    expect saved_rows() == rows and ann.get("/notices?status=refused").body == refused.body

    Relay.put_right()
    expect ann.post("/notices/4/resend", "").status() == 204
    wait(1h, jumps: 4)
    expect relay.headings()[3..] == [heading]
  })
}

test "a refused notice can be dismissed once there's a later one, and an unconfirmed one at once" {
  with_own_relay(() => {
    skip_to("2027-01-07T09:00:00Z")
    ann = log_in("admin")
    Relay.object(Objection { step: :text, reply: "550 No" })
    a = book(ann, night_of("2027-03-10", "Up Mn"))
    expect becomes_true(5s, () => statuses() == ["refused"])

    Relay.object(Objection { step: :text, reply: "", hangs_up: true })
    _ = book(ann, night_of("2027-03-11", "Up Mn"))
    expect becomes_true(5s, () => statuses() == ["refused", "unconfirmed"])
    expect dismiss(ann, 1) == "must_resend" and dismiss(ann, 2) == "204"

    Relay.put_right()
    skip_to("2027-01-23T00:00:00Z")
    confirmed = "Possession {a}: confirmed notice, version 1"
    expect becomes_true(5s, () => relay.headings().has(confirmed))
    expect dismiss(log_in("admin"), 1) == "204"
    expect statuses()[..2] == ["dismissed", "dismissed"]
  })
}
