// Helpers for the tests that run the real server beside an empty database, on a simulated network
// and clock. A scene begins on Monday 2027-03-01, at 09:00.
import json { Json }
import sql
import time
import server/db { Schema }
import server/scenarios {
  Reply, TestClient, anonymous, as_user, Checkpoint, becomes_true, checkpoint, last_as_reply,
  mail_relay_address, move_clock, start, wait,
}
import server/test_db
import ./database
import ./main
import ./relay { Objection, Relay }

// ## Starting a scene

pub const password: Str = "a password for tests"

fn settings_with(smtp: Str) -> List<Text> {
  [
    "ADMIN_EMAIL=admin@example.com",
    "ADMIN_PASSWORD={password}",
    "SMTP={smtp}",
    "MAIL_FROM=planning@example.com",
    "NOTICES_TO=operations@example.com",
  ]
}

pub fn with_server(scene: fn()) {
  settings = settings_with(mail_relay_address("smtp"))
  test_db.run(main.main, database.Migrations.steps, settings: settings.map(it => it[..]), scene)
}

// The same, but the server logs in to the relay in relay.tests.
pub fn with_own_relay(scene: fn()) {
  settings = settings_with(relay.address) + ["SMTP_LOGIN=planning:secret@127.0.0.1"]
  test_db.run(
    main.main,
    database.Migrations.steps,
    settings: settings.map(it => it[..]),
    beside: relay.serve,
    scene,
  )
}

// How many migrations the last release that allowed clashes had.
const steps_before_clashes = 32

// Begins on January 7, as that release would have left things if it had taken these bookings in
// December. Their ids count from 1. The server then migrates its database.
pub fn with_earlier_bookings(plans: [Draft], scene: fn()) {
  settings = settings_with(mail_relay_address("smtp"))
  steps = database.Migrations.steps[..steps_before_clashes]
  listed = json.encode(plans)
  test_db.run(main.main, steps, autostart: false, settings: settings.map(it => it[..]), () => {
    skip_to("2026-12-01T09:00:00Z")
    execute_together([
      "insert into st_member (id, name, stamp) values ('earlier', 'earlier@example.com', '')",
      """
        insert into possession (
          revision, is_canceled, next_stage, next_due_at, line, from_mileage, to_mileage, starts_at, ends_at)
        select 0, false, 'provisional', now(), line, from_mileage, to_mileage, starts_at, ends_at
        from json_populate_recordset(null::possession, {listed}::json)
        """,
      "update possession set revision = 1",
      """
        insert into change (
          possession_id, status, author_id, revision, is_canceled, line, from_mileage, to_mileage, starts_at, ends_at)
        select id, 'saved', 'earlier', 1, false, line, from_mileage, to_mileage, starts_at, ends_at
        from possession order by id
        """,
    ])

    skip_to("2027-01-07T09:00:00Z")
    start([])
    expect becomes_true(10s, () => anonymous().get("/healthz").end is :status(200))
    wait(3s)  // The scheduler catches up.
    scene()
  })
}

// ## The clock

fn moment(text: Str) -> Moment { time.parse(text) else panic("not a time") }

pub fn skip_to(when: Str) { move_clock(moment(when) - Moment.from_ms(checkpoint().at)) }

// ## Planners

pub fn try_login(name: Str, typed: Str = password) -> Reply {
  body = json.object().put("name", "{name}@example.com").put("password", typed).finish()
  anonymous().post("/login", body)
}

pub fn log_in(name: Str) -> TestClient { as_user(name).with_login(try_login(name)) }

// Waits for a mail to this person, and returns the code in it.
pub fn mailed_code(since: Checkpoint, name: Str) -> Text {
  prefix = "MAIL {name}@example.com"
  expect becomes_true(20s, () => not since.outgoing_calls(prefix).is_empty())
  copy last_as_reply(since.outgoing_calls(prefix)).body.lines()[0]
}

pub fn choose_password(code: Str, chosen: Str = password) -> Reply {
  anonymous().post("/password", json.object().put("code", code).put("password", chosen).finish())
}

pub fn invite(by: TestClient, name: Str) -> Reply {
  by.post("/planners", json.object().put("name", "{name}@example.com").finish())
}

pub fn add_planner(name: Str) -> TestClient {
  since = checkpoint()
  expect invite(log_in("admin"), name).status() == 204
  expect choose_password(mailed_code(since, name)).status() == 204
  log_in(name)
}

// Goes back to January 7, and adds two planners.
pub fn ann_and_bo() -> (TestClient, TestClient) {
  skip_to("2027-01-07T09:00:00Z")
  (add_planner("ann"), add_planner("bo"))
}

pub fn id_of(name: Str) -> Text {
  copy column("select id from st_member where name = {name} || '@example.com'")[0]
}

pub fn disable(by: TestClient, name: Str) -> Reply {
  by.post("/planners/{id_of(name)}/disable", "")
}

// Restarts the server with this person in ADMIN_EMAIL.
pub fn name_admin(name: Str) { start(["ADMIN_EMAIL={name}@example.com"]) }

// ## Plans

// A plan as a planner types it, so it may be one that the service refuses.
pub data Draft { line: Text, from_mileage: Text, to_mileage: Text, starts_at: Text, ends_at: Text }
pub Draft is Json

pub fn night_of(day: Str, line: Str = "Up Main") -> Draft {
  Draft {
    line,
    from_mileage: "12m 40ch",
    to_mileage: "14m 05ch",
    starts_at: "{day}T01:00:00Z",
    ends_at: "{day}T06:00:00Z",
  }
}

pub fn Draft.between(self, from_mileage: Str, to_mileage: Str) -> Draft {
  Draft { ..self, from_mileage, to_mileage }
}

pub fn Draft.starting(self, starts_at: Str) -> Draft { Draft { ..self, starts_at } }
pub fn Draft.ending(self, ends_at: Str) -> Draft { Draft { ..self, ends_at } }

// Takes two times in UTC, such as "06:00", on the day that it starts.
pub fn Draft.during(self, from: Str, until: Str) -> Draft {
  day = @starts_at.cut('T').0
  @starting("{day}T{from}:00Z").ending("{day}T{until}:00Z")
}

// Its JSON as the service shows it, with the times in full.
pub fn Draft.as_shown(self) -> Text {
  (starts_at, ends_at) = (time.format(moment(@starts_at)), time.format(moment(@ends_at)))
  json.encode(Draft { ..self, starts_at, ends_at })
}

// ## Requests

pub fn try_booking(planner: TestClient, plan: Draft) -> Reply {
  planner.post("/possessions", json.encode(plan))
}

// Books a possession ahead of its freeze, and returns its id.
pub fn book(planner: TestClient, plan: Draft) -> Int {
  reply = try_booking(planner, plan)
  expect reply.status() == 201
  reply.int_at("id")
}

pub fn amend(planner: TestClient, id: Int, revision: Int, plan: Draft) -> Reply {
  body = json.object().put("revision", revision).put("plan", plan).finish()
  planner.put("/possessions/{id}", body)
}

pub fn cancel(planner: TestClient, id: Int, revision: Int) -> Reply {
  planner.post("/possessions/{id}/cancel", json.object().put("revision", revision).finish())
}

pub fn sign_off(planner: TestClient, change_id: Int) -> Reply {
  planner.post("/changes/{change_id}/sign-off", "")
}

pub fn rename(planner: TestClient, from: Str = "Up Mn", to: Str = "Up Main") -> Reply {
  planner.post("/lines/rename", json.object().put("from", from).put("to", to).finish())
}

// The ids of the possessions that a query lists, over all of its pages.
pub fn listed_ids(planner: TestClient, query: Str) -> List<Int> {
  var ids = List<Int>(), after = ""
  loop {
    page = planner.get("/possessions?{query}{after}")
    for index in 0..page.int_at("items.size") { ids.push(page.int_at("items.{index}.id")) }
    next = json.parse(page.body).at("next").opt_text() else return ids
    after = "&after={next}"
  }
}

// ## Replies

// Returns the id of a change that has just been held for a sign-off, with nothing in its way.
pub fn pending(reply: Reply) -> Int {
  expect reply.status() == 202 and reply.text_at("status") == "pending"
  expect reply.json_at("clashes_with") == "[]"
  reply.int_at("id")
}

pub fn blames(reply: Reply, field: Str) -> Bool {
  reply.status() == 400 and reply.text_at("field") == field
}

pub fn is_conflict(reply: Reply, code: Str) -> Bool {
  reply.status() == 409 and reply.text_at("code") == code
}

pub fn is_clash(reply: Reply, ids: [Int]) -> Bool {
  is_conflict(reply, "clash") and reply.json_at("clashes_with") == json.encode(ids)
}

pub fn is_renamed(
  reply: Reply,
  renamed: [Int],
  not_renamed: [Int],
  pending_changes: [Int] = [],
) -> Bool {
  reply.status() == 200
    and reply.body
      == json.object()
        .put("renamed", renamed)
        .put("not_renamed", not_renamed)
        .put("pending_changes", pending_changes)
        .finish()
}

// ## The database

// The one column of each row that a query returns.
pub fn column(query: Sql) -> List<Text> { test_db.rows(query).map(row => row[0] else "null") }

// Writes to the database behind the server's back.
pub fn execute(statement: Sql) {
  with db.Pool = db.new_pool(), db.Db = test_db.of_scene() {
    _ = db.execute(db.unchecked(statement))
  }
}

// The same, as one transaction, for rows that Postgres only accepts together.
pub fn execute_together(statements: [Sql]) {
  with db.Pool = db.new_pool(), db.Db = test_db.of_scene() {
    db.transaction(tx => {
      for statement in statements { tx.execute(db.unchecked(statement)) }
    })
  }
}

// Has the scheduler run late, so that no notice is issued until something else sets it off.
pub fn stall_scheduler() { execute("update possession set next_due_at = '2030-01-01'") }

// Every possession, change and notice, to show that a request saved and issued nothing.
pub fn saved_rows() -> List<Text> {
  column("select possession::text from possession order by id")
    + column("select change::text from change order by id")
    + column("select subject from notice order by id")
}

// ## Notices

// The notices that have been issued for a possession, in order, as in "final 2".
pub fn notices_of(id: Int) -> List<Text> {
  column("select stage || ' ' || version from notice where possession_id = {id} order by id")
}

// Every notice's status, in order.
pub fn statuses() -> List<Text> { column("select status from notice order by id") }

// The subjects of the notices that have reached the relay, in order.
pub fn mailed(since: Checkpoint) -> List<Text> {
  since.outgoing_calls("MAIL operations@example.com").map(call => call.header("subject"))
}

// For a scene `with_own_relay`. It books possession 1, whose provisional notice is due at once, its
// confirmed one on February 6 and its final one on March 6. It returns the planner once the relay
// has reached the objection's step.
pub fn book_against(objection: Objection) -> TestClient {
  skip_to("2027-01-07T09:00:00Z")
  planner = log_in("admin")
  Relay.object(objection)
  _ = book(planner, night_of("2027-03-24"))
  expect becomes_true(5s, () => Relay.objections() > 0)
  planner
}
