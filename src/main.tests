// Tests of the whole service. The model is written from the spec's words, and uses none of its
// code.
import time { Date }
import server/scenarios { anonymous, becomes_true, checkpoint, wait }
import ./scenes {
  add_planner, amend, cancel, column, is_renamed, log_in, mailed, night_of, rename, sign_off,
  skip_to, try_booking, with_server,
}

with scenarios

type DaysAhead = Int where -7 <= it <= 120
type DaysPassing = Int where 1 <= it <= 45

type Step =
  | plan(DaysAhead, is_approved: Bool)
  | cancel(is_approved: Bool)
  | pass(DaysPassing)
  | rename

const lead_weeks: List<(Text, Int)> = [("provisional", 12), ("confirmed", 6), ("final", 2)]

fn later(date: Date, days: Int) -> Date {
  date.plus_days(days) else panic("a test's dates are near")
}

fn weeks_before(date: Date, weeks: Int) -> Date {
  var saturday = date
  while saturday.weekday() != 6 { saturday = later(saturday, -1) }
  later(saturday, -7 * weeks)
}

// One possession, as its planners see it.
type Model {
  today: Date = Date { year: 2027, month: 3, day: 1 },
  id: Int = 0,
  starts_on: Date? = none,
  revision: Int = 0,
  is_frozen: Bool = false,
  is_canceled: Bool = false,
}

fn Model.is_past_freeze(self, date: Date) -> Bool { not weeks_before(date, 2).is_after(@today) }

fn notices() -> List<Text> {
  column("select stage || ' ' || due_on from notice order by id")
}

// The notices that a change sets off, by README.md and NOTES.md. `before` has those that have been
// issued.
fn Model.set_off_by(
  self,
  date: Date,
  cancels: Bool,
  is_signed: Bool,
  before: [Text],
) -> List<Text> {
  var issued = lead_weeks.filter(((_, weeks)) => {
    was_to_come = @starts_on is not some(old_date) or weeks_before(old_date, weeks).is_after(@today)
    was_to_come and not cancels and not weeks_before(date, weeks).is_after(@today)
  })

  furthest = lead_weeks.last_where(((stage, _)) => before.any(notice => notice.starts_with(stage)))
  if is_signed {
    issued.push_unique(("final", 2))
  } else if issued.is_empty() and furthest is some(notice) {
    issued.push(notice)
  }

  issued.map(((stage, weeks)) => "{stage} {weeks_before(date, weeks)}")
}

fn Model.pass(edit self, days: Int) {
  var expected = notices()
  last_day = @today
  @today = later(@today, days)
  if @starts_on is some(date) and not @is_canceled {
    for (stage, weeks) in lead_weeks {
      due = weeks_before(date, weeks)
      if due.is_after(last_day) and not due.is_after(@today) { expected.push("{stage} {due}") }
    }

    if @is_past_freeze(date) { @is_frozen = true }
  }

  skip_to("{@today}T12:00:00Z")
  wait(3s)
  expect notices() == expected
}

fn Model.change(edit self, date: Date, cancels: Bool, is_approved: Bool) {
  (ann, before) = (log_in("ann"), notices())
  plan = night_of("{date}", "Line {@revision}")
  reply = if @revision == 0 {
    try_booking(ann, plan)
  } else if cancels {
    cancel(ann, @id, @revision)
  } else {
    amend(ann, @id, @revision, plan)
  }

  if @is_canceled {
    expect reply.status() == 409 and notices() == before
    return
  }

  is_signed = @is_frozen or @is_past_freeze(date)
  if is_signed {
    expect reply.status() == 202
    id = reply.int_at("id")
    expect sign_off(ann, id).status() == 403 and notices() == before
    if not is_approved {
      expect log_in("admin").post("/changes/{id}/reject", "").status() == 200
        and notices() == before
      return
    }

    @id = sign_off(log_in("admin"), id).int_at("possession_id")
    expect notices()[before.size..].count(notice => notice.starts_with("final")) == 1
    expect column("select stage from notice where change_id = {id}") == ["final"]
    @is_frozen = true
  } else {
    expect reply.status() == if @revision == 0 { 201 } else { 200 }
    @id = reply.int_at("id")
  }

  expect notices() == before + @set_off_by(date, cancels, is_signed, before)
  subjects = column("select subject from notice order by id")
  expect subjects[before.size..].all(subject => {
    if cancels { subject.starts_with("CANCELED") } else { subject.ends_with("(Line {@revision})") }
  })

  (@starts_on, @is_canceled, @revision) = (date, cancels, @revision + 1)
}

// Each change has named its line after the revision that it replaced.
fn Model.rename(edit self) {
  before = notices()
  reply = rename(log_in("ann"), "line {@revision - 1}", "Line {@revision}")
  if @is_canceled or not (@starts_on else panic("it's booked")).is_after(@today) {
    expect is_renamed(reply, [], [])
  } else if @is_frozen {
    expect is_renamed(reply, [], [@id])
  } else {
    expect is_renamed(reply, [@id], [])
    @revision += 1
  }

  expect notices() == before
}

fn Model.check(self) {
  saved = column(
    "select revision || ' ' || (starts_at at time zone 'UTC')::date || ' ' || is_canceled from possession"
  )
  date = @starts_on else {
    expect saved.is_empty()
    return
  }

  expect saved == ["{@revision} {date} {@is_canceled}"]

  // No notice is skipped, or first goes out after a later one.
  firsts = column("select stage from notice where version = 1 order by id")
  expect firsts == lead_weeks.first_items(firsts.size).map(it => copy it.0)
  if not @is_canceled {
    expect firsts.size >= lead_weeks.count(it => not weeks_before(date, it.1).is_after(@today))
  }
}

// Books a possession, takes the steps, and checks the service against the model after each.
fn play(first: DaysAhead, steps: [Step]) {
  with_server(() => {
    (since, _) = (checkpoint(), add_planner("ann"))
    var model = Model {}
    model.change(later(model.today, first), cancels: false, is_approved: true)
    for step in steps {
      match step {
        :plan(days, is_approved) =>
          model.change(later(model.today, days), cancels: false, is_approved)
        :cancel(is_approved) =>
          model.change(model.starts_on else panic("it's booked"), cancels: true, is_approved)
        :pass(days) => model.pass(days)
        :rename => model.rename()
      }

      model.check()
    }

    expect becomes_true(
      30s,
      () => column("select id from notice where status <> 'sent'").is_empty(),
    )
    expect mailed(since) == column("select subject from notice order by id")
  })
}

test "a possession's life follows the spec" (first: DaysAhead, steps: [Step; 6]) {
  set_time_limit(10m)
  play(first, steps)
}

test "a possession that's moved back and forth across its freeze follows the spec" {
  play(100, [
    :pass(30),
    :plan(120, true),
    :pass(45),
    :plan(10, false),
    :plan(20, true),
    :pass(10),
    :plan(110, true),
    :plan(111, false),
    :pass(45),
    :pass(45),
    :plan(3, true),
    :cancel(true),
    :plan(50, true),
    :pass(45),
  ])
}

test "a possession that's changed again and again before its freeze follows the spec" {
  play(120, [
    :plan(113, true),  // No notice has gone yet.
    :pass(30),
    :plan(84, true),  // It stays in its week.
    :plan(40, true),
    :plan(120, true),
    :pass(40),
    :plan(100, true),  // The confirmed notice is the furthest, though not the latest.
    :plan(70, true),
    :cancel(true),
  ])
}

test "a possession whose line is renamed at each stage of its life follows the spec" {
  play(100, [
    :rename,
    :pass(30),
    :rename,
    :pass(30),
    :rename,
    :pass(30),
    :rename,
    :pass(30),
    :rename,
  ])
}

test "a stranger can't see or change anything" {
  with_server(() => {
    for route in [
      "GET /planners",
      "POST /planners",
      "POST /planners/1/disable",
      "POST /planners/1/enable",
      "GET /possessions",
      "GET /possessions/1",
      "POST /possessions",
      "PUT /possessions/1",
      "POST /possessions/1/cancel",
      "POST /lines/rename",
      "GET /changes",
      "GET /changes/1",
      "POST /changes/1/sign-off",
      "POST /changes/1/reject",
      "GET /notices",
      "GET /notices/1",
      "POST /notices/1/resend",
      "POST /notices/1/dismiss",
    ] {
      (method, path) = route.cut(' ')
      expect anonymous().call(method, path else panic("it has a path"), "").status() == 401
    }
  })
}

test "a change or a notice that doesn't exist can't be decided or settled" {
  with_server(() => {
    planner = log_in("admin")
    for path in [
      "/changes/999999/sign-off",
      "/changes/999999/reject",
      "/notices/999999/resend",
      "/notices/999999/dismiss",
    ] {
      expect planner.post(path, "").status() == 404
    }
  })
}
