// Every booking, amendment and cancellation, with who made it and who signed it off. One that needs
// a sign-off waits here, and can't be edited, so what's saved is what the signer saw.
import error
import format { Flat }
import json { Json }
import sql { Row }
import server/db { Page, Tx }
import server/http { SignedIn }
import server/owned
import server/row
import server/row_ids { Id }
import server/verbs { Verbs }
import ./access { Changes }
import ./calendar { Day }
import ./clashes
import ./lifecycle { Change, Possession, Refusal }
import ./scheduler { Stored }

pub fn add_routes(edit router: http.Router<Text>) {
  router.query("GET /changes", list)
  router.query("GET /changes/:id", show)
  router.change("POST /changes/:id/sign-off", sign_off)
  router.change("POST /changes/:id/reject", reject)
}

// A change that's `saved` needed no sign-off.
pub type Status = saved | pending | signed_off | rejected
pub Status is Json
pub Status is Row

pub data Record is Json, Row {
  id: Id<Changes>,
  possession_id: Int?,  // A late booking has none until it's signed off.
  change: Change,
  status: Status,
  proposed_at: Moment,
  decided_by: Text?,  // The planner who signed it off or rejected it.
  decided_at: Moment?,
}

pub Record is row_ids.Searchable { skip change }

pub data View is Json { record: Flat<Record>, clashes_with: List<Int> }

fn view(edit tx: Tx, record: Record) -> View {
  clashes_with = if record.status == :pending {
    clashes.in_the_way(edit tx, record.possession_id, record.change)
  } else {
    []
  }

  View { record: Flat(record), clashes_with }
}

pub type Submitted = saved(Stored) | pending(View)

// Saves a change, or holds it for a sign-off. If no possession is `found`, the change books one.
pub fn submit(edit tx: Tx, found: Stored?, change: Change) -> Submitted {
  proved require change.names_its_line()

  // Nothing is saved, held or issued until this very change has been found to make no new clash.
  claim before scheduler.add(_, _) { clashes.check(_, found?.id, change) returned _ }
  claim before add_record(_, _, recorded, _) {
    recorded == change and clashes.check(_, found?.id, change) returned _
  }

  claim before apply(_, _, record, _, _) { last add_record(_, _, _, _) returned record }

  possession = found?.possession else Possession(change.plan)
  if possession.objection_to(change) is some(refusal) { fail explain(refusal) }
  if found is some(stored) { check_none_pending(edit tx, stored.id) }
  clashes.check(edit tx, found?.id, change)

  today = scheduler.today(edit tx)
  if possession.needs_sign_off(change, today) {
    record = add_record(edit tx, found?.id, change, :pending)
    return :pending(view(edit tx, record))
  }

  stored = found else scheduler.add(edit tx, possession)
  record = add_record(edit tx, stored.id, change, :saved)
  :saved(apply(edit tx, stored, record, none, today))
}

// Changes take turns, so a possession is still as its pending change's author saw it.
fn check_none_pending(edit tx: Tx, possession_id: Int) {
  pending = tx.one<Int>(
    "select id from {access.changes()} where possession_id = {possession_id} and status = 'pending'"
  )

  if pending is not none {
    fail error.conflict("Another change is waiting for a sign-off.", code: "change_pending")
  }
}

fn add_record(edit tx: Tx, possession_id: Int?, change: Change, status: Status) -> Record {
  proved require change.names_its_line()

  plan = change.plan
  row.required(tx.execute_one<Record>("""
    insert into {access.changes()} (
      possession_id, status, revision, is_canceled, author_id,
      line, from_mileage, to_mileage, starts_at, ends_at)
    values (
      {possession_id}, {status}, {change.revision}, {change.is_canceled}, {change.author_id},
      {plan.line}, {plan.from_mileage}, {plan.to_mileage}, {plan.starts_at}, {plan.ends_at})
    returning *
    """))
}

fn sign_off(signer: SignedIn<Text>, edit tx: Tx, id: Int) -> View {
  // Nothing is saved or issued until the change has been checked again.
  claim before scheduler.add(_, _) { clashes.check returned _ }
  claim before decide(_, _, _, _, _) { apply returned _ }
  claim before apply(_, _, signed, _, _) {
    clashes.check(_, signed.possession_id, signed.change) returned _
  }

  record = find_pending(edit tx, id)
  if signer.id == record.change.author_id { fail explain(:own_change) }

  now = scheduler.now(edit tx)
  if record.change.has_lapsed(record.proposed_at, now) {
    fail error.conflict("Its time ran out while it waited, so reject it.", code: "lapsed")
  }

  // It held no track while it waited.
  clashes.check(edit tx, record.possession_id, record.change)

  stored = match record.possession_id {
    some(known) => row.required(tx.find_for_update<Stored>(access.possessions(), known))
    none => scheduler.add(edit tx, Possession(record.change.plan))
  }

  _ = apply(edit tx, stored, record, signer.id, calendar.day_at(now))
  decide(edit tx, id, stored.id, :signed_off, signer)
}

// Its author may do this too, to withdraw it.
fn reject(planner: SignedIn<Text>, edit tx: Tx, id: Int) -> View {
  record = find_pending(edit tx, id)
  decide(edit tx, id, record.possession_id, :rejected, planner)
}

fn find_pending(edit tx: Tx, id: Int) -> Record {
  record = error.found(tx.find_for_update<Record>(access.changes(), id))
  if record.status != :pending {
    fail error.conflict("This change isn't waiting for a sign-off.", code: "not_pending")
  }

  record
}

fn decide(
  edit tx: Tx,
  id: Int,
  possession_id: Int?,
  status: Status,
  planner: SignedIn<Text>,
) -> View {
  record = row.required(tx.execute_one<Record>("""
    update {access.changes()}
    set possession_id = {possession_id}, status = {status},
      decided_by = {planner.id}, decided_at = now()
    where id = {id} returning *
    """))

  view(edit tx, record)
}

fn apply(edit tx: Tx, stored: Stored, record: Record, signer: Str?, today: Day) -> Stored {
  scheduler.apply(
    edit tx,
    stored,
    record.id.value,
    record.change,
    signer,
    today,
  ) catch Refusal(refusal) {
    fail explain(refusal)
  }
}

fn explain(refusal: Refusal) -> error.Error {
  match refusal {
    :canceled => error.conflict("The possession has been canceled.", code: "canceled")
    :out_of_date => error.conflict("That isn't its latest revision.", code: "out_of_date")
    :unchanged => error.conflict("That's the plan that it already has.", code: "unchanged")
    :own_change => error.forbidden("You can't sign off your own change.", code: "own_change")
    :needs_sign_off => panic("`submit` holds back a change that needs a sign-off")
  }
}

data Filter is http.Query { possession_id: Int? = none, status: Status? = none }

fn list(_: SignedIn<Text>, edit tx: Tx, filter: Filter, paging: owned.Wanted<100>) -> Page<View> {
  var rows = access.changes()
  if filter.possession_id is some(id) { rows = rows.where("possession_id = {id}") }
  if filter.status is some(status) { rows = rows.where("status = {status}") }
  page = tx.page<Record>(rows, "id", paging.page())
  Page { items: page.items.map(record => view(edit tx, record)), next: page.next }
}

fn show(_: SignedIn<Text>, edit tx: Tx, id: Int) -> View {
  record = error.found(tx.find<Record>(access.changes(), id))
  view(edit tx, record)
}
