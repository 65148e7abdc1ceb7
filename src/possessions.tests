import time { Date }
import server/scenarios { anonymous, wait }
import ./scenes { execute, log_in, night_of, skip_to, stall_scheduler, try_booking, with_server }

with scenarios

test "a planner books a possession, and a stranger can't" {
  with_server(() => {
    booked = try_booking(log_in("admin"), night_of("2027-06-16"))
    expect booked.status() == 201 and booked.text_at("plan.to_mileage") == "14m 05ch"
    expect try_booking(anonymous(), night_of("2027-06-16")).status() == 401
  })
}

test "a plan that makes no sense is refused" {
  with_server(() => {
    (planner, plan) = (log_in("admin"), night_of("2027-06-16"))
    for bad in [
      plan.between("12m 40ch", "12m 39ch"),
      plan.between("12m 40ch", "14m 80ch"),
      plan.during("01:00", "01:00"),
      night_of("2027-06-16", line: " "),
      night_of("2027-02-30"),
      night_of("1969-12-31"),
      night_of("9999-01-01"),
    ] {
      expect try_booking(planner, bad).status() == 400
    }
  })
}

test "a possession shows its railway week, and when its notices are due" {
  with_server(() => {
    planner = log_in("admin")
    id = try_booking(planner, night_of("2027-06-16")).int_at("id")
    shown = planner.get("/possessions/{id}")
    expect shown.text_at("week_starts_on") == "2027-06-12"
    expect shown.json_at("notices_due_on")
      == `{"provisional":"2027-03-20","confirmed":"2027-05-01","final":"2027-05-29"}`
    expect planner.get("/possessions/{id + 1}").status() == 404
  })
}

test "a possession shows as frozen from the midnight that its freeze begins" {
  with_server(() => {
    id = scenes.book(log_in("admin"), night_of("2027-06-16"))
    skip_to("2027-05-28T22:59:55Z")
    planner = log_in("admin")
    expect planner.get("/possessions/{id}").json_at("is_frozen") == "false"

    skip_to("2027-05-28T23:00:00Z")
    expect planner.get("/possessions/{id}").json_at("is_frozen") == "true"
  })
}

type DayOfJune = Int where 1 <= it <= 30
type DaysBefore = Int where -7 <= it <= 45

test "a possession shows as frozen just when a change is held, however late the scheduler is" (
  day: DayOfJune,
  days_before: DaysBefore,
  is_canceled: Bool,
) {
  set_time_limit(5m)
  starts_on = Date { year: 2027, month: 6, day }
  today = starts_on.plus_days(-days_before) else panic("a test's dates are near")
  with_server(() => {
    id = scenes.book(log_in("admin"), night_of("{starts_on}"))
    if is_canceled {
      expect scenes.cancel(log_in("admin"), id, revision: 1).status() == 200
    }

    stall_scheduler()
    skip_to("{today}T12:00:00Z")

    planner = log_in("admin")
    shown = planner.get("/possessions/{id}")
    expect planner.get("/possessions").json_at("items.0") == shown.body

    // Nothing that it shows was waiting for the scheduler.
    execute("update possession set next_due_at = now()")
    wait(3s)
    expect planner.get("/possessions/{id}").body == shown.body

    plan = night_of("{starts_on}", "Down Main")
    is_held = scenes.amend(planner, id, shown.int_at("revision"), plan).status() == 202
    expect shown.json_at("is_frozen") == "{is_held}"
  })
}

test "possessions are listed a page at a time" {
  with_server(() => {
    planner = log_in("admin")
    for line in ["Up", "Down"] { _ = try_booking(planner, night_of("2027-06-16", line)) }

    first = planner.get("/possessions?limit=1")
    expect first.int_at("items.size") == 1 and first.text_at("items.0.plan.line") == "Up"
    second = planner.get("/possessions?after={first.text_at("next")}")
    expect second.int_at("items.size") == 1 and second.text_at("items.0.plan.line") == "Down"
  })
}
