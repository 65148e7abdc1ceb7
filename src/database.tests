import sql
import server/scenarios
import ./delivery { Status }
import ./scenes {
  add_planner, amend, book, cancel, column, execute_together, log_in, night_of, sign_off, skip_to,
  stall_scheduler, try_booking, with_earlier_bookings, with_server,
}

with scenarios

// Runs statements as one transaction, as a faulty route might, and returns why it was refused.
fn refusal_of(statements: [Sql]) -> Text {
  execute_together(statements) catch e {
    return if e.cause is :constraint(name) | :duplicate(name) { copy name } else { "{e}" }
  }

  "it was saved"
}

const take_change: Sql = "update possession set revision = 2, line = 'Down Main' where id = 1"
const sign_off_change: Sql = "update change set status = 'signed_off', decided_by = (select decided_by from change where id = 1) where id = 2"
const copy_final: Sql = """
  insert into notice (possession_id, stage, version, due_on, change_id, subject, body)
  select possession_id, stage, version + 1, due_on, change_id, subject, body from notice where id = 3
  """

// Change 1 books a frozen possession, which has notices 1 to 3, and change 2 is left pending.
fn hold_a_change() {
  ann = add_planner("ann")
  _ = try_booking(ann, night_of("2027-03-10"))
  expect sign_off(log_in("admin"), 1).status() == 200
  expect amend(ann, 1, revision: 1, night_of("2027-03-10", "Down Main")).status() == 202
}

test "the database refuses a write that breaks a rule" {
  with_server(() => {
    hold_a_change()
    expect refusal_of([take_change]).contains("possession_is_as_last_changed")
    expect refusal_of(["update possession set line = 'Down Main'"])
      .contains("possession_is_as_last_changed")
    expect refusal_of([take_change, "update change set status = 'saved' where id = 2"])
      .contains("frozen_change_is_signed_off")
    expect refusal_of([
      "update change set status = 'signed_off', decided_by = author_id where id = 2",
    ]).contains("signer_is_not_author")
    expect refusal_of([take_change, sign_off_change]).contains("sign_off_has_final_reissue")
    expect refusal_of(["update possession set reached = null"]).contains("freeze_is_for_good")
    expect refusal_of(["update change set decided_at = null where id = 1"])
      .contains("decision_is_final")
    expect refusal_of([copy_final]).contains("change_is_reissued_once")
    expect refusal_of(["update notice set stage = 'confirmed' where id = 1"])
      .contains("version_is_issued_once")
  })
}

// ## What's in force

const source: Str = embed "database.stet"

// A line of that list is indented by three spaces if it begins with a name.
fn names_in_heading() -> List<Text> {
  source.lines().filter_map(line => {
    name = (try line.strip_prefix("//   ")).cut(' ').0
    if name.is_empty() { none } else { copy name }
  })
}

// server/db_rules makes a function st_rule_NAME for each rule. Other st_ names are the library's.
const names_in_database: Sql = """
  select name from (
    select regexp_replace(proname, '^st_rule_', '') from pg_proc
      where pronamespace = current_schema()::regnamespace
    union select tgname from pg_trigger where not tgisinternal
    union select conname from pg_constraint
      where connamespace = current_schema()::regnamespace and contype in ('c', 'x')
    union select indexname from pg_indexes
      where schemaname = current_schema() and indexdef ~ '^CREATE UNIQUE' and indexname !~ '_pkey$'
  ) it (name)
  where name !~ '^st_'
  """

test "the heading of database.stet lists just the rules and functions that are in force" {
  with_server(() => {
    expect names_in_heading().sorted() == column(names_in_database).sorted()
  })
}

// ## The freeze

fn add_possession(revision: Int, starts_at: Str) -> Sql {
  """
    insert into possession (revision, line, from_mileage, to_mileage, starts_at, ends_at, is_canceled)
    values ({revision}, 'Up Main', '1m 00ch', '2m 00ch', {starts_at}::timestamptz, '2040-01-01', false)
    """
}

// Records the newest possession as it now is, as a change that needed no sign-off.
const record_as_saved: Sql = """
  insert into change (
    possession_id, status, revision, line, from_mileage, to_mileage, starts_at, ends_at, is_canceled, author_id)
  select id, 'saved', revision, line, from_mileage, to_mileage, starts_at, ends_at, is_canceled,
    (select min(id) from st_member)
  from possession order by id desc limit 1
  """

fn unsigned_booking(starts_at: Str) -> Text {
  refusal_of([add_possession(0, starts_at), "update possession set revision = 1", record_as_saved])
}

fn unsigned_move(starts_at: Str) -> Text {
  refusal_of([
    "update possession set revision = revision + 1, starts_at = {starts_at}::timestamptz, ends_at = '2040-01-01'",
    record_as_saved,
  ])
}

// The time now, a possession's start, and whether that's frozen. UK midnight is 23:00 in summer.
const edges_of_the_freeze: List<(Text, Text, Bool)> = [
  ("2027-03-05T23:59:58Z", "2027-03-19T23:59:59Z", true),
  ("2027-03-05T23:59:58Z", "2027-03-20T00:00:00Z", false),
  ("2027-03-06T00:00:00Z", "2027-03-26T23:59:59Z", true),
  ("2027-03-06T00:00:00Z", "2027-03-27T00:00:00Z", false),
  ("2027-05-28T22:59:58Z", "2027-06-11T22:59:59Z", true),
  ("2027-05-28T22:59:58Z", "2027-06-11T23:00:00Z", false),
  ("2027-05-28T23:00:00Z", "2027-06-18T22:59:59Z", true),
  ("2027-05-28T23:00:00Z", "2027-06-18T23:00:00Z", false),
  ("2027-03-02T00:00:00Z", "1970-01-01T00:00:00Z", true),
]

test "the database takes an unsigned booking or move up to the freeze, and not from then on" {
  (now, starts_at, is_frozen) = edges_of_the_freeze[each(0..edges_of_the_freeze.size)]
  is_move = each(false, true)
  with_server(() => {
    if is_move { _ = book(log_in("admin"), night_of("2028-06-14")) }
    skip_to(now)
    refusal = if is_move { unsigned_move(starts_at) } else { unsigned_booking(starts_at) }
    expect refusal.contains(if is_frozen { "late_change_is_signed_off" } else { "it was saved" })
  })
}

test "the server and the database agree on where the freeze begins" {
  (now, starts_at, is_frozen) = edges_of_the_freeze[each(0..edges_of_the_freeze.size)]
  with_server(() => {
    skip_to(now)
    plan = night_of("2039-01-01").starting(starts_at)
    expect try_booking(log_in("admin"), plan).status() == if is_frozen { 202 } else { 201 }
  })
}

test "the database refuses an unsigned move out of a frozen week, though the final notice is late" {
  with_server(() => {
    _ = book(log_in("admin"), night_of("2027-06-16"))
    stall_scheduler()
    skip_to("2027-05-29T12:00:00Z")
    expect unsigned_move("2028-06-14T01:00:00Z").contains("late_change_is_signed_off")

    // In two steps, the one that counts as the change would seem to begin in a later week.
    expect refusal_of([
      "update possession set starts_at = '2028-06-14', ends_at = '2028-06-15'",
      "update possession set revision = 2",
      record_as_saved,
    ]).contains("possession_is_revised_in_turn")
  })
}

test "the database refuses a late booking that isn't made as a change" {
  with_server(() => {
    expect refusal_of([add_possession(0, "2027-03-10"), record_as_saved])
      .contains("revision_counts_from_one")
    expect refusal_of([add_possession(1, "2027-03-10"), record_as_saved])
      .contains("possession_starts_unbooked")
  })
}

test "the database refuses to undo a signed-off change, or a cancellation" {
  with_server(() => {
    (ann, admin) = (add_planner("ann"), log_in("admin"))
    _ = try_booking(ann, night_of("2027-03-10"))
    expect sign_off(admin, 1).status() == 200
    _ = amend(ann, 1, revision: 1, night_of("2027-03-10", "Down Main"))
    expect sign_off(admin, 2).status() == 200
    expect refusal_of(["update possession set revision = 1, line = 'Up Main'"])
      .contains("possession_is_revised_in_turn")

    expect cancel(ann, book(ann, night_of("2027-09-01")), revision: 1).status() == 200
    expect refusal_of([
      "update possession set revision = 3, is_canceled = false where id = 2",
      record_as_saved,
    ]).contains("possession_is_revised_in_turn")
  })
}

test "the database refuses a sign-off once the change's time has run out" {
  (now, outcome) = each(
    ("2027-03-10T05:59:58Z", "it was saved"),
    ("2027-03-10T06:00:00Z", "lapsed_change_is_not_signed_off"),
  )
  with_server(() => {
    hold_a_change()
    skip_to(now)
    expect refusal_of([take_change, sign_off_change, add_notice(1, "final", 2)]).contains(outcome)
  })
}

// ## Clashes

// Possession 1 is on Up Main from 12m 40ch to 14m 05ch, and from 01:00 to 06:00 on June 16.
const edges_of_a_clash: List<(Text, Text, Text, Text, Text, Bool)> = [
  (" UP  main ", "14m 05ch", "15m 00ch", "05:59", "09:00", true),
  ("Up Main", "9m 00ch", "12m 40ch", "00:00", "01:01", true),
  ("Up-Main", "12m 40ch", "14m 05ch", "01:00", "06:00", false),
  ("Up Main", "14m 06ch", "15m 00ch", "01:00", "06:00", false),
  ("Up Main", "9m 00ch", "12m 39ch", "01:00", "06:00", false),
  ("Up Main", "12m 40ch", "14m 05ch", "06:00", "09:00", false),
  ("Up Main", "12m 40ch", "14m 05ch", "00:00", "01:00", false),
]

test "the database refuses a booking or a move that makes a clash" {
  (line, low, high, start, end, clashes) = edges_of_a_clash[each(0..edges_of_a_clash.size)]
  is_move = each(false, true)
  (starts_at, ends_at) = ("2027-06-16 {start}Z", "2027-06-16 {end}Z")
  plan: Sql = "{line}, {low}, {high}, {starts_at}::timestamptz, {ends_at}::timestamptz"
  with_server(() => {
    _ = book(log_in("admin"), night_of("2027-06-16"))
    refusal = if is_move {
      _ = book(log_in("admin"), night_of("2027-06-17"))
      refusal_of([
        "update possession set (revision, line, from_mileage, to_mileage, starts_at, ends_at) = (2, {plan}) where id = 2",
        record_as_saved,
      ])
    } else {
      refusal_of([
        """
          insert into possession (revision, is_canceled, line, from_mileage, to_mileage, starts_at, ends_at)
          values (0, false, {plan})
          """,
        "update possession set revision = 1 where id = 2",
        record_as_saved,
      ])
    }

    expect refusal == if clashes { "no_new_clash" } else { "it was saved" }
  })
}

const record_all_as_saved: Sql = """
  insert into change (
    possession_id, status, revision, line, from_mileage, to_mileage, starts_at, ends_at, is_canceled, author_id)
  select id, 'saved', revision, line, from_mileage, to_mileage, starts_at, ends_at, is_canceled, 'earlier'
  from possession on conflict do nothing
  """

test "the database lets possessions that move together keep a clash, but not gain one" {
  june = night_of("2027-06-16")
  with_earlier_bookings([june, june, night_of("2027-06-16", "Down Main")], () => {
    expect refusal_of_move([1, 2], "Down Main") == "no_new_clash"
    expect refusal_of_move([2, 3], "Up Goods") == "no_new_clash"
    expect refusal_of_move([1, 3], "UP MAIN") == "no_new_clash"
    expect refusal_of_move([1, 2], "Up Goods") == "it was saved"
    expect column("select id from possession where is_clashing order by id") == ["1", "2"]

    // Once they've parted, they can't meet again.
    expect refusal_of_move([1], "Up Main") == "it was saved"
    expect refusal_of_move([1, 2], "Up Relief") == "no_new_clash"
  })
}

test "the database refuses two bookings that are made in one statement, and clash" {
  with_earlier_bookings([], () => {
    refusal = refusal_of([
      """
        insert into possession (revision, is_canceled, line, from_mileage, to_mileage, starts_at, ends_at)
        select 0, false, 'Up Main', '1m 00ch', '2m 00ch', '2027-06-16', '2027-06-17' from generate_series(1, 2)
        """,
      "update possession set revision = 1",
      record_all_as_saved,
    ])

    expect refusal == "no_new_clash"
  })
}

fn refusal_of_move(ids: [Int], line: Str) -> Text {
  refusal_of([
    "update possession set revision = revision + 1, line = {line} where id = any({ids})",
    record_all_as_saved,
  ])
}

// ## What can't be edited

test "the database refuses to edit or remove a pending change, even as it's decided" {
  with_server(() => {
    hold_a_change()
    _ = book(log_in("admin"), night_of("2027-09-01"))
    edits: List<Sql> = [
      "line = 'Up Goods'",
      "from_mileage = '1m 00ch'",
      "to_mileage = '99m 00ch'",
      "starts_at = '2027-03-09'",
      "ends_at = '2027-03-12'",
      "is_canceled = true",
      "revision = 3",
      "possession_id = 2",
      "possession_id = null",
      "author_id = (select decided_by from change where id = 1)",
      "proposed_at = '2027-01-01'",
    ]

    for assignment in edits {
      expect refusal_of(["update change set {assignment} where id = 2"])
        .contains("change_is_as_proposed")
      expect refusal_of(["update change set {assignment}, status = 'rejected' where id = 2"])
        .contains("change_is_as_proposed")
    }

    expect refusal_of(["update change set status = 'saved' where id = 2"])
      .contains("change_is_as_proposed")
    expect refusal_of(["delete from change where id = 2"]).contains("change_is_kept")
    expect refusal_of(["update change set status = 'rejected' where id = 2"]) == "it was saved"
  })
}

test "the database refuses to edit or remove a notice that has been issued" {
  with_server(() => {
    hold_a_change()
    _ = book(log_in("admin"), night_of("2027-09-01"))
    edits: List<Sql> = [
      "subject = 'Nothing to see'",
      "body = body || ' '",
      "possession_id = 2",
      "stage = 'final', version = 2",
      "version = 2",
      "due_on = due_on - 7",
      "change_id = 2",
      "issued_at = now() + interval '1 day'",
      "mail_key = gen_random_uuid()",
    ]

    for assignment in edits {
      expect refusal_of(["update notice set {assignment} where id = 2"])
        .contains("notice_is_as_issued")
    }

    expect refusal_of(["delete from notice where id = 2"]).contains("notice_is_kept")
  })
}

// ## Issuing notices

fn add_notice(possession_id: Int, stage: Str, change_id: Int?, due_on: Str = "2027-02-20") -> Sql {
  """
    insert into notice (possession_id, stage, version, due_on, change_id, subject, body)
    values ({possession_id}, {stage}, 2, {due_on}::date, {change_id}::int8, '', '')
    """
}

test "the database takes only a final notice of the same possession as a sign-off's reissue" {
  with_server(() => {
    hold_a_change()
    _ = try_booking(log_in("ann"), night_of("2027-03-11"))
    expect sign_off(log_in("admin"), 3).int_at("possession_id") == 2

    for (possession_id, stage) in [(1, "provisional"), (1, "confirmed"), (2, "final")] {
      expect refusal_of([take_change, sign_off_change, add_notice(possession_id, stage, 2)])
        .contains("sign_off_has_final_reissue")
    }

    // Nor can it go ahead of the sign-off, or announce a change that needed none.
    expect refusal_of([add_notice(1, "final", 2)]).contains("sign_off_has_final_reissue")
    expect book(log_in("admin"), night_of("2027-03-24")) == 3
    expect refusal_of([add_notice(3, "final", 4)]).contains("sign_off_has_final_reissue")

    expect refusal_of([take_change, sign_off_change, add_notice(1, "final", 2)]) == "it was saved"
  })
}

test "the database refuses a notice until its due day begins" {
  with_server(() => {
    id = book(log_in("admin"), night_of("2028-06-14"))
    notice = add_notice(id, "provisional", none, due_on: "2027-05-29")
    skip_to("2027-05-28T22:59:58Z")
    expect refusal_of([notice]).contains("notice_is_not_early")
    skip_to("2027-05-28T23:00:00Z")
    expect refusal_of([notice]) == "it was saved"
  })
}

// ## A notice's status

// No job mails this notice, so only the test changes its status.
fn add_idle_notice(line: Str = "Up Main") {
  id = book(log_in("admin"), night_of("2028-06-14", line))
  expect refusal_of([add_notice(id, "provisional", none)]) == "it was saved"
}

fn set_status(status: Status) -> Sql { "update notice set status = {status} where id = 1" }

table path_to(status: Status) -> List<Status> {
  :queued    => []
  :dismissed => [:refused, :dismissed]
  else       => [status]
}

table may_follow(earlier: Status, later: Status) -> Bool {
  :queued                  | :sending                          => true
  :sending                 | :queued                           => true
  :queued or :sending      | :sent or :unconfirmed or :refused => true
  :unconfirmed or :refused | :queued or :dismissed             => true
  :queued                  | :dismissed                        => true
  _                        | _                                 => earlier == later
}

test "the database lets a notice's status change only as a try or a planner changes it" {
  (earlier, later) = (each(Status.all), each(Status.all))
  with_server(() => {
    add_idle_notice()
    expect refusal_of([add_notice(1, "confirmed", none)]) == "it was saved"
    expect refusal_of(path_to(earlier).map(set_status)) == "it was saved"
    expect refusal_of([set_status(later)]).contains(
      if may_follow(earlier, later) { "it was saved" } else { "notice_status_may_follow" }
    )
  })
}

test "the database lets an unsent notice be dismissed once its own possession has a later one" {
  status = each(Status.queued, Status.refused)
  with_server(() => {
    add_idle_notice()
    add_idle_notice("Down Main")
    expect refusal_of([set_status(status)]) == "it was saved"
    expect refusal_of([set_status(:dismissed)]) == "latest_notice_keeps_waiting"

    expect refusal_of([add_notice(1, "confirmed", none)]) == "it was saved"
    expect refusal_of(["update notice set status = 'dismissed' where id = 3"])
      == "latest_notice_keeps_waiting"
    expect refusal_of([set_status(:dismissed)]) == "it was saved"
  })
}

test "the database lets a possession's latest notice be dismissed only if it may have arrived" {
  status = each(Status.all.filter(it => it != :dismissed))
  with_server(() => {
    add_idle_notice()
    expect refusal_of([set_status(status)]) == "it was saved"
    expect (refusal_of([set_status(:dismissed)]) == "it was saved") == (status == :unconfirmed)
  })
}

test "the database refuses a second try's mark, and a notice that begins as sent" {
  with_server(() => {
    add_idle_notice()
    expect refusal_of(["update notice set status = 'sending', attempt = 'first'"]) == "it was saved"
    expect refusal_of(["update notice set status = 'sending', attempt = 'second'"])
      .contains("notice_status_may_follow")

    expect refusal_of([
      """
        insert into notice (possession_id, stage, version, due_on, subject, body, status)
        values (1, 'confirmed', 1, '2027-02-20', '', '', 'sent')
        """,
    ]).contains("notice_starts_queued")
  })
}

// ## Admins

test "the database refuses to disable or demote the last enabled admin" {
  with_server(() => {
    _ = add_planner("ann")
    scenes.name_admin("cy")
    expect refusal_of(["update st_member set disabled = true where role = 1"])
      .contains("an_admin_stays_enabled")
    expect refusal_of(["update st_member set disabled = true where name = 'cy@example.com'"])
      == "it was saved"
    expect refusal_of(["update st_member set role = 0 where name = 'admin@example.com'"])
      .contains("an_admin_stays_enabled")
  })
}
