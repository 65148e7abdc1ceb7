// Every booking, amendment and cancellation, with who made it.
import error
import json { Json }
import sql { Row }
import server/db { Page, Tx }
import server/http { SignedIn }
import server/owned
import server/row
import server/row_ids { Id }
import server/verbs { Verbs }
import ./access { Changes }
import ./lifecycle { Change, Possession, Refusal }
import ./scheduler { Stored }

pub fn add_routes(edit router: http.Router<Text>) {
  router.read("GET /changes", list)
  router.read("GET /changes/:id", show)
}

pub data Record is Json, Row {
  id: Id<Changes>,
  possession_id: Int,
  change: Change,
  proposed_at: Moment,
}

// Saves a change to a possession, or its booking if there's none yet.
pub fn submit(edit tx: Tx, found: Stored?, change: Change) -> Stored {
  today = scheduler.today(edit tx)
  stored = found else scheduler.add(edit tx, Possession(change.plan))
  record = add_record(edit tx, stored.id, change)
  scheduler.apply(edit tx, stored, record.id.value, change, none, today) catch Refusal(refusal) {
    fail explain(refusal)
  }
}

fn add_record(edit tx: Tx, possession_id: Int, change: Change) -> Record {
  plan = change.plan
  row.required(tx.execute_one<Record>("""
    insert into {access.changes()} (
      possession_id, revision, is_canceled, author_id,
      line, from_mileage, to_mileage, starts_at, ends_at)
    values (
      {possession_id}, {change.revision}, {change.is_canceled}, {change.author_id},
      {plan.line}, {plan.from_mileage}, {plan.to_mileage}, {plan.starts_at}, {plan.ends_at})
    returning *
    """))
}

fn explain(refusal: Refusal) -> error.Error {
  match refusal {
    :canceled => error.conflict("The possession has been canceled.", code: "canceled")
    :out_of_date =>
      error.conflict("That isn't the possession's latest revision.", code: "out_of_date")
    :unchanged => error.conflict("That's the plan that it already has.", code: "unchanged")
    :own_change => error.forbidden("You can't sign off your own change.", code: "own_change")
    :needs_sign_off =>
      error.forbidden("A second planner has to sign this off.", code: "needs_sign_off")
  }
}

data Filter is http.Query { possession_id: Int? = none }

fn list(_: SignedIn<Text>, filter: Filter, paging: owned.Wanted<100>) -> Page<Record> {
  var rows = access.changes()
  if filter.possession_id is some(id) { rows = rows.where("possession_id = {id}") }
  db.page<Record>(rows, "id", paging.page())
}

fn show(_: SignedIn<Text>, id: Int) -> Record { error.found(db.find<Record>(access.changes(), id)) }
