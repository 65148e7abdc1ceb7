// The record of every notice that has been issued. Its words are fixed then, and never change.
import error
import json { Json }
import sql { Row }
import time { Date }
import server/db { Page, Tx }
import server/http { SignedIn }
import server/owned
import server/row
import server/verbs { Verbs }
import ./access
import ./calendar { Stage }
import ./delivery
import ./lifecycle { Possession }
import ./wording

pub fn add_routes(edit router: http.Router<Text>) {
  router.read("GET /notices", list)
  router.read("GET /notices/:id", show)
  router.change("POST /notices/:id/resend", resend)
  router.change("POST /notices/:id/dismiss", dismiss)
}

data Notice is Json, Row {
  id: Int,
  possession_id: Int,
  stage: Stage,
  version: Int,
  due_on: Date,
  change_id: Int?,  // The change that this is the reissue for, if it's one.
  issued_at: Moment,
  status: delivery.Status,
  subject: Text,
  body: Text,
}

// Adds the next version of one of a possession's notices, and queues its mail.
pub fn issue(
  edit tx: Tx,
  possession_id: Int,
  possession: Possession,
  stage: Stage,
  change_id: Int? = none,
) {
  version = row.required(tx.one<Int>("""
    select coalesce(max(version), 0) + 1 from {access.notices()}
    where possession_id = {possession_id} and stage = {stage}
    """))

  due_on = calendar.date_of(stage.due_day(possession.plan.week()))
  (subject, body) = wording.notice(possession_id, possession, stage, version, change_id)
  id = row.required(tx.execute_one<Int>("""
    insert into {access.notices()} (possession_id, stage, version, due_on, change_id, subject, body)
    values ({possession_id}, {stage}, {version}, {due_on}, {change_id}, {subject}, {body})
    returning id
    """))

  delivery.queue(edit tx, possession_id, id)
}

data Filter is http.Query { possession_id: Int? = none, status: delivery.Status? = none }

fn list(_: SignedIn<Text>, filter: Filter, paging: owned.Wanted<100>) -> Page<Notice> {
  var rows = access.notices()
  if filter.possession_id is some(id) { rows = rows.where("possession_id = {id}") }
  if filter.status is some(status) { rows = rows.where("status = {status}") }
  db.page<Notice>(rows, "id", paging.page())
}

fn show(_: SignedIn<Text>, id: Int) -> Notice { error.found(db.find<Notice>(access.notices(), id)) }

// For a notice that didn't arrive. It keeps its Message-ID, so if it did arrive after all, many
// mailboxes will hide the copy.
fn resend(_: SignedIn<Text>, edit tx: Tx, id: Int) {
  notice = error.found(tx.find_for_update<Notice>(access.notices(), id))
  if not notice.status.needs_planner() {
    fail error.conflict(
      "This notice is neither unconfirmed nor refused.",
      code: "nothing_to_settle",
    )
  }

  if is_superseded(edit tx, notice) {
    fail error.conflict("A later notice has replaced this one.", code: "superseded")
  }

  tx.save(access.notices(), notice, Notice { ..copy notice, status: :queued })
  delivery.queue(edit tx, notice.possession_id, id)
}

// For a notice that did arrive, or that a later one has replaced.
fn dismiss(_: SignedIn<Text>, edit tx: Tx, id: Int) {
  // It isn't locked yet, since a try that's being saved locks its job first, and then the notice.
  notice = error.found(tx.find<Notice>(access.notices(), id))
  match notice.status {
    :unconfirmed => {}
    :queued | :refused if is_superseded(edit tx, notice) => {}
    :refused => fail error.conflict(
      "This notice never went, and no later one has replaced it.",
      code: "must_resend",
    )
    :queued | :sending | :sent | :dismissed => fail error.conflict(
      "This notice is neither unconfirmed, refused, nor queued ahead of a later one.",
      code: "nothing_to_settle",
    )
  }

  if notice.status == :queued { delivery.unqueue(edit tx, notice.possession_id, id) }
  tx.save(access.notices(), notice, Notice { ..copy notice, status: :dismissed })
}

// Whether a later notice has been issued for its possession.
fn is_superseded(edit tx: Tx, notice: Notice) -> Bool {
  tx.one<Int>("""
    select id from {access.notices()}
    where possession_id = {notice.possession_id} and id > {notice.id} limit 1
    """)
    is not none
}
