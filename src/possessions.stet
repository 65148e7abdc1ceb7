// The routes for possessions.
import error
import json { Json }
import sql
import time { Date }
import server/db { Page, Tx }
import server/http { SignedIn }
import server/owned
import server/row_ids { Id }
import server/verbs { Verbs }
import ./access { Possessions }
import ./calendar { Day, Stage }
import ./changes
import ./clashes { Listed }
import ./lifecycle { Change }
import ./plans { Plan, SoughtLine }
import ./scheduler { Stored }

pub fn add_routes(edit router: http.Router<Text>) {
  router.change("POST /possessions", book)
  router.change("PUT /possessions/:id", amend)
  router.change("POST /possessions/:id/cancel", cancel)
  router.query("GET /possessions", list)
  router.query("GET /possessions/:id", show)
}

data DueDays is Json { provisional: Date, confirmed: Date, final: Date }

data View is Json {
  id: Id<Possessions>,
  revision: Int,
  plan: Plan,
  is_canceled: Bool,
  is_frozen: Bool,
  week_starts_on: Date,
  notices_due_on: DueDays,
  clashes_with: List<Int>,
}

View is row_ids.Searchable { skip plan, notices_due_on }

fn view(edit tx: Tx, listed: Listed, today: Day) -> View {
  stored = listed.stored
  plan = stored.possession.plan
  week = plan.week()
  View {
    id: Id<Possessions>(stored.id),
    revision: stored.possession.revision,
    plan,
    is_canceled: stored.possession.is_canceled,
    is_frozen: stored.possession.is_frozen_on(today),
    week_starts_on: calendar.date_of(week),
    notices_due_on: DueDays {
      provisional: calendar.date_of(Stage.provisional.due_day(week)),
      confirmed: calendar.date_of(Stage.confirmed.due_day(week)),
      final: calendar.date_of(Stage.final.due_day(week)),
    },
    clashes_with: clashes.of(edit tx, listed),
  }
}

fn find_view(edit tx: Tx, id: Int) -> View {
  listed = error.found(tx.find<Listed>(access.possessions(), id))
  today = scheduler.today(edit tx)
  view(edit tx, listed, today)
}

// The possession as it's been saved, or with 202, a change that's waiting for a sign-off.
type Answer = booked(View) | changed(View) | pending(changes.View)

Answer is http.Reply {
  fn respond(take self) -> http.Response {
    match self {
      :booked(shown) => http.json(201, json.encode(shown))
      :changed(shown) => http.json(200, json.encode(shown))
      :pending(shown) => http.json(202, json.encode(shown))
    }
  }
}

fn submit(edit tx: Tx, found: Stored?, change: Change) -> Answer {
  proved require change.names_its_line()

  match changes.submit(edit tx, found, change) {
    :saved(stored) => {
      shown = find_view(edit tx, stored.id)
      if found is none { :booked(shown) } else { :changed(shown) }
    }
    :pending(shown) => :pending(shown)
  }
}

fn book(planner: SignedIn<Text>, edit tx: Tx, plan: Plan) -> Answer {
  plans.check_line(plan.line, "line")
  change = Change { revision: 1, plan, is_canceled: false, author_id: planner.id }
  submit(edit tx, none, change)
}

// The revision that the planner was looking at, so that they can't undo a change they haven't seen.
type Seen = Int where 1 <= it <= 1_000_000_000

data Amendment is Json { revision: Seen, plan: Plan }

fn amend(planner: SignedIn<Text>, edit tx: Tx, id: Int, wanted: Amendment) -> Answer {
  // It isn't called `plan.line`, though it's inside `plan`.
  plans.check_line(wanted.plan.line, "line")
  stored = error.found(tx.find_for_update<Stored>(access.possessions(), id))
  change = Change {
    revision: wanted.revision + 1,
    plan: wanted.plan,
    is_canceled: false,
    author_id: planner.id,
  }

  submit(edit tx, stored, change)
}

data Cancellation is Json { revision: Seen }

fn cancel(planner: SignedIn<Text>, edit tx: Tx, id: Int, wanted: Cancellation) -> Answer {
  stored = error.found(tx.find_for_update<Stored>(access.possessions(), id))
  change = Change {
    revision: wanted.revision + 1,
    plan: stored.possession.plan,
    is_canceled: true,
    author_id: planner.id,
  }

  submit(edit tx, stored, change)
}

type SoughtDate = Date where 1970 <= it.year <= 9998, "must be from 1970 to 9998"

// A plain Bool would also take words such as "1" and "on".
data Flag { value: Bool }

Flag is Shown, FromText {
  misfit = "must be true or false"

  fn text(self) -> Text { "{@value}" }

  fn read(text: Str) -> Flag? {
    if text == "true" or text == "false" { Flag { value: text == "true" } } else { none }
  }
}

data Filter {
  line: SoughtLine? = none,
  week: SoughtDate? = none,
  is_canceled: Flag? = none,
  is_clashing: Flag? = none,
}

// An empty value is refused, so that it can't pass for a filter that was applied.
Filter is http.Query { null_is_none = false }

fn Filter.rows(self) -> sql.Rows<Possessions> {
  var rows = access.possessions().read_only()
  if @line is some(line) { rows = rows.where("line_key(line) = line_key({line})") }
  if @week is some(date) {
    week = calendar.week_of(date.day_number())
    (start, end) = (calendar.start_of(week), calendar.start_of(week + 7))
    rows = rows.where("starts_at < {end} and ends_at > {start}")
  }

  if @is_canceled is some(flag) { rows = rows.where("is_canceled = {flag.value}") }
  if @is_clashing is some(flag) { rows = rows.where("is_clashing = {flag.value}") }

  rows
}

fn list(_: SignedIn<Text>, edit tx: Tx, filter: Filter, paging: owned.Wanted<100>) -> Page<View> {
  page = tx.page<Listed>(filter.rows(), "id", paging.page())
  today = scheduler.today(edit tx)
  Page { items: page.items.map(listed => view(edit tx, listed, today)), next: page.next }
}

fn show(_: SignedIn<Text>, edit tx: Tx, id: Int) -> View { find_view(edit tx, id) }
