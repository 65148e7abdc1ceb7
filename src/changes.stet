// Every booking, amendment and cancellation, with who made it and who signed it off. One that needs
// a sign-off waits here, and can't be edited, so what's saved is what the signer saw.
import error
import format { Flat }
import json { Json }
import sql { Row }
import server/db { Page, Tx }
import server/http { SignedIn }
import server/owned
import server/row
import server/row_ids { Id }
import server/verbs { Verbs }
import ./access { Changes }
import ./calendar { Day }
import ./clashes
import ./lifecycle { Change, Possession, Refusal }
import ./plans { LineName }
import ./scheduler { Stored }

pub fn add_routes(edit router: http.Router<Text>) {
  router.query("GET /changes", list)
  router.query("GET /changes/:id", show)
  router.change("POST /changes/:id/sign-off", sign_off)
  router.change("POST /changes/:id/reject", reject)
}

// A change that's `saved` needed no sign-off.
pub type Status = saved | pending | signed_off | rejected
pub Status is Json
pub Status is Row

pub data Record is Json, Row {
  id: Id<Changes>,
  possession_id: Int?,  // A late booking has none until it's signed off.
  change: Change,
  status: Status,
  proposed_at: Moment,
  decided_by: Text?,  // The planner who signed it off or rejected it.
  decided_at: Moment?,
}

pub Record is row_ids.Searchable { skip change }

pub data View is Json { record: Flat<Record>, clashes_with: List<Int> }

fn view(edit tx: Tx, record: Record) -> View {
  clashes_with = if record.status == :pending {
    clashes.in_the_way(edit tx, record.possession_id, record.change)
  } else {
    []
  }

  View { record: Flat(record), clashes_with }
}

pub type Submitted = saved(Stored) | pending(View)

// Saves a change, or holds it for a sign-off. If no possession is `found`, the change books one.
pub fn submit(edit tx: Tx, found: Stored?, change: Change) -> Submitted {
  proved require change.names_its_line()

  // Nothing is saved, held or issued until this very change has been found to make no new clash.
  claim before scheduler.add(_, _) { clashes.check(_, found?.id, change) returned _ }
  claim before add_record(_, _, recorded, _) {
    recorded == change and clashes.check(_, found?.id, change) returned _
  }

  claim before apply(_, _, record, _, _) { last add_record(_, _, _, _) returned record }

  possession = found?.possession else Possession(change.plan)
  if possession.objection_to(change) is some(refusal) { fail explain(refusal) }
  if found is some(stored) { check_none_pending(edit tx, stored.id) }
  clashes.check(edit tx, found?.id, change)

  today = scheduler.today(edit tx)
  if possession.needs_sign_off(change, today) {
    record = add_record(edit tx, found?.id, change, :pending)
    return :pending(view(edit tx, record))
  }

  stored = found else scheduler.add(edit tx, possession)
  record = add_record(edit tx, stored.id, change, :saved)
  :saved(apply(edit tx, stored, record, none, today))
}

// Changes take turns, so a possession is still as its pending change's author saw it.
fn check_none_pending(edit tx: Tx, possession_id: Int) {
  pending = tx.one<Int>(
    "select id from {access.changes()} where possession_id = {possession_id} and status = 'pending'"
  )

  if pending is not none {
    fail error.conflict("Another change is waiting for a sign-off.", code: "change_pending")
  }
}

fn add_record(edit tx: Tx, possession_id: Int?, change: Change, status: Status) -> Record {
  proved require change.names_its_line()

  plan = change.plan
  row.required(tx.execute_one<Record>("""
    insert into {access.changes()} (
      possession_id, status, revision, is_canceled, author_id,
      line, from_mileage, to_mileage, starts_at, ends_at)
    values (
      {possession_id}, {status}, {change.revision}, {change.is_canceled}, {change.author_id},
      {plan.line}, {plan.from_mileage}, {plan.to_mileage}, {plan.starts_at}, {plan.ends_at})
    returning *
    """))
}

pub data Renamed is Json { renamed: List<Int>, not_renamed: List<Int>, pending_changes: List<Int> }

data NewRecord is Row { possession_id: Int, status: Status, change: Change }

// Gives a line's name to each of these possessions that one planner could amend to have it, unless
// that would hide a clash. It takes a few statements however many there are, since a transaction
// that lasts for seconds can lose to other planners' changes every time that it's tried.
pub fn rename(
  edit tx: Tx,
  found: [Stored],
  old_line: Str,
  line: LineName,
  author_id: Str,
) -> Renamed {
  proved require plans.has_letter_or_digit(line)

  // Within one line, just those that one planner could amend are renamed. Between two, it's those
  // of them that aren't held back.
  claim before scheduler.rename(_, chosen, name, day) {
    name == line
      and last scheduler.today(_) returned day
      and last with_change_pending(_, found.map(it => it.id)) returned waiting
      and last clashes.if_renamed(_, found.map(it => it.id), line) returned blocked
      and last clashes.is_same_line(_, old_line, line) returned is_same
      and if is_same {
        every it in found {
          chosen.has(it) == is_amendable(it, line, day, waiting, blocked)
        }
      } else {
        clashes.hold_back.calls.size == 1
          and last clashes.hold_back(left, _, _) returned _
          and chosen == left
      }
  }

  // They're only held back by the rest of those found, and by the pending changes.
  claim before clashes.hold_back(leaving, staying, proposed) {
    last scheduler.today(_) returned day
      and last with_change_pending(_, found.map(it => it.id)) returned waiting
      and last clashes.if_renamed(_, found.map(it => it.id), line) returned blocked
      and last pending_on(_, old_line, line) returned listed
      and proposed == listed.map(it => it.change.plan)
      and (every it in staying { found.has(it) and not leaving.has(it) })
      and every it in found {
        leaving.has(it) == is_amendable(it, line, day, waiting, blocked)
      }
  }

  // No possession leaves its line while it overlaps one that stays, or a change that's pending
  // there.
  claim before scheduler.rename(_, chosen, _, _) {
    clashes.is_same_line(_, old_line, line) returned true
      or (last pending_on(_, old_line, line) returned listed and every it in chosen {
        plan = it.possession.plan
        (every record in listed { not plan.overlaps(record.change.plan) })
          and every other in found {
            chosen.has(other) or not plan.overlaps(other.possession.plan)
          }
      })
  }

  // The reply's `renamed` has just those that were handed over, and `not_renamed` has the rest.
  claim if succeeds {
    scheduler.rename.calls.size == 1
      and last scheduler.rename(_, chosen, _, _) returned _
      and result.renamed == chosen.map(it => it.id)
      and chosen.size + result.not_renamed.size == found.size
      and (every it in chosen { found.has(it) })
      and every it in found { chosen.has(it) or result.not_renamed.has(it.id) }
  }

  // Its `pending_changes` has every change that was found to bring the old name back.
  claim if succeeds {
    last pending_on(_, old_line, line) returned listed
      and result.pending_changes == listed.map(it => it.id.value)
  }

  pending = pending_on(edit tx, old_line, line)
  ids = found.map(stored => stored.id)
  held_up = Set.of(with_change_pending(edit tx, ids) + clashes.if_renamed(edit tx, ids, line))
  today = scheduler.today(edit tx)
  var free = found.filter(stored => can_rename(stored, line, today, held_up))
  var skipped = found.filter(stored => not can_rename(stored, line, today, held_up))
  prove free.size + skipped.size == found.size
  if not clashes.is_same_line(edit tx, old_line, line) {
    clashes.hold_back(edit free, edit skipped, pending.map(record => record.change.plan))
  }

  prove every it in found { free.has(it) or skipped.has(it) }

  _ = tx.insert_all(
    access.changes(),
    free.map(stored => {
      change = stored.possession.renaming(line, author_id)
      NewRecord { possession_id: stored.id, status: :saved, change }
    }),
  )

  scheduler.rename(edit tx, free, line, today)
  Renamed {
    renamed: free.map(stored => stored.id),
    not_renamed: sorted_ids(skipped),
    pending_changes: pending.map(record => record.id.value),
  }
}

fn sorted_ids(possessions: [Stored]) -> List<Int> {
  claim result.size == possessions.size and every it in possessions { result.has(it.id) }

  possessions.map(stored => stored.id).sorted()
}

// Whether it's live, not frozen and named otherwise, and has been found to have no change pending
// and to make no new clash.
spec fn is_amendable(it: Stored, line: Str, day: Day, waiting: [Int], blocked: [Int]) -> Bool {
  not it.possession.is_canceled
    and not it.possession.is_frozen_on(day)
    and it.possession.plan.line != line
    and not waiting.has(it.id)
    and not blocked.has(it.id)
}

fn can_rename(stored: Stored, line: Str, today: Day, held_up: Set<Int>) -> Bool {
  possession = stored.possession
  not (possession.is_canceled
    or possession.is_frozen_on(today)
    or possession.plan.line == line
    or held_up.has(stored.id))
}

fn with_change_pending(edit tx: Tx, possession_ids: [Int]) -> List<Int> {
  tx.all<Int>("""
    select possession_id from {access.changes()}
    where possession_id = any({possession_ids}) and status = 'pending'
    """)
}

// The pending bookings and amendments that propose a line, in any spelling but one.
fn pending_on(edit tx: Tx, line: Str, except_spelled: Str) -> List<Record> {
  tx.all<Record>("""
    select * from {access.changes()}
    where status = 'pending' and not is_canceled
      and line_key(line) = line_key({line}) and line <> {except_spelled}
    order by id
    """)
}

fn sign_off(signer: SignedIn<Text>, edit tx: Tx, id: Int) -> View {
  // Nothing is saved or issued until the change has been checked again.
  claim before scheduler.add(_, _) { clashes.check returned _ }
  claim before decide(_, _, _, _, _) { apply returned _ }
  claim before apply(_, _, signed, _, _) {
    clashes.check(_, signed.possession_id, signed.change) returned _
  }

  record = find_pending(edit tx, id)
  if signer.id == record.change.author_id { fail explain(:own_change) }

  now = scheduler.now(edit tx)
  if record.change.has_lapsed(record.proposed_at, now) {
    fail error.conflict("Its time ran out while it waited, so reject it.", code: "lapsed")
  }

  // It held no track while it waited.
  clashes.check(edit tx, record.possession_id, record.change)

  stored = match record.possession_id {
    some(known) => row.required(tx.find_for_update<Stored>(access.possessions(), known))
    none => scheduler.add(edit tx, Possession(record.change.plan))
  }

  _ = apply(edit tx, stored, record, signer.id, calendar.day_at(now))
  decide(edit tx, id, stored.id, :signed_off, signer)
}

// Its author may do this too, to withdraw it.
fn reject(planner: SignedIn<Text>, edit tx: Tx, id: Int) -> View {
  record = find_pending(edit tx, id)
  decide(edit tx, id, record.possession_id, :rejected, planner)
}

fn find_pending(edit tx: Tx, id: Int) -> Record {
  record = error.found(tx.find_for_update<Record>(access.changes(), id))
  if record.status != :pending {
    fail error.conflict("This change isn't waiting for a sign-off.", code: "not_pending")
  }

  record
}

fn decide(
  edit tx: Tx,
  id: Int,
  possession_id: Int?,
  status: Status,
  planner: SignedIn<Text>,
) -> View {
  record = row.required(tx.execute_one<Record>("""
    update {access.changes()}
    set possession_id = {possession_id}, status = {status},
      decided_by = {planner.id}, decided_at = now()
    where id = {id} returning *
    """))

  view(edit tx, record)
}

fn apply(edit tx: Tx, stored: Stored, record: Record, signer: Str?, today: Day) -> Stored {
  scheduler.apply(
    edit tx,
    stored,
    record.id.value,
    record.change,
    signer,
    today,
  ) catch Refusal(refusal) {
    fail explain(refusal)
  }
}

fn explain(refusal: Refusal) -> error.Error {
  match refusal {
    :canceled => error.conflict("The possession has been canceled.", code: "canceled")
    :out_of_date => error.conflict("That isn't its latest revision.", code: "out_of_date")
    :unchanged => error.conflict("That's the plan that it already has.", code: "unchanged")
    :own_change => error.forbidden("You can't sign off your own change.", code: "own_change")
    :needs_sign_off => panic("`submit` holds back a change that needs a sign-off")
  }
}

data Filter is http.Query { possession_id: Int? = none, status: Status? = none }

fn list(_: SignedIn<Text>, edit tx: Tx, filter: Filter, paging: owned.Wanted<100>) -> Page<View> {
  var rows = access.changes()
  if filter.possession_id is some(id) { rows = rows.where("possession_id = {id}") }
  if filter.status is some(status) { rows = rows.where("status = {status}") }
  page = tx.page<Record>(rows, "id", paging.page())
  Page { items: page.items.map(record => view(edit tx, record)), next: page.next }
}

fn show(_: SignedIn<Text>, edit tx: Tx, id: Int) -> View {
  record = error.found(tx.find<Record>(access.changes(), id))
  view(edit tx, record)
}
