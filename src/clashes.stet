// Finds the possessions that close the same track at the same time.
import error
import json { Json }
import sql { Row }
import server/db { Tx }
import server/http
import ./access { Possessions }
import ./lifecycle { Change }
import ./plans { Plan }
import ./scheduler { Stored }

const most_shown = 100

// The track and time that a possession has, or that a change wants for it. A booking has no id yet.
data Closure is Row { id: Int?, plan: Plan }

data Clash is Row { id: Int?, other_id: Int }

// Each live possession that one of these closures clashes with. The conditions are tested
// inside the index possession_by_line, which has a line's possessions in id order.
fn clashes_of(closures: sql.Rows<Closure>) -> sql.Rows<Clash> {
  """
    select it.id, other.id as other_id from {closures} it, {access.possessions()} other
    where other.id is distinct from it.id and not other.is_canceled
      and line_key(other.line) = line_key(it.line)
      and in_chains(other.from_mileage) <= in_chains(it.to_mileage)
      and in_chains(other.to_mileage) >= in_chains(it.from_mileage)
      and other.starts_at < it.ends_at and other.ends_at > it.starts_at
    """
}

fn present_clashes() -> sql.Rows<Clash> {
  clashes_of("""
    select id, line, from_mileage, to_mileage, starts_at, ends_at from {access.possessions()}
    where not is_canceled
    """)
}

pub data Listed is Row { stored: Stored, clashes_with: List<Int> }

// These possessions, each with those that it clashes with now.
pub fn listed(possessions: sql.Rows<Possessions>) -> sql.Rows<Listed> {
  """
    select possession.*, array(
      select clash.other_id from {present_clashes()} clash where clash.id = possession.id
      order by clash.other_id limit {most_shown}) as clashes_with
    from {possessions}
    """
}

pub fn is_clashing() -> sql.Where<Possessions> {
  "exists (select 1 from {present_clashes()} clash where clash.id = possession.id)"
}

// The possessions that a change would clash with, apart from any that its possession already does.
// It has to read a B-tree, since through a GiST index Postgres can miss a race between bookings.
pub fn in_the_way(edit tx: Tx, possession_id: Int?, change: Change) -> List<Int> {
  if change.is_canceled { return [] }

  plan = change.plan
  wanted = clashes_of("""
    select {possession_id}::int8 as id, {plan.line}::text as line,
      {plan.from_mileage}::text as from_mileage, {plan.to_mileage}::text as to_mileage,
      {plan.starts_at}::timestamptz as starts_at, {plan.ends_at}::timestamptz as ends_at
    """)

  tx.all<Int>("""
    select wanted.other_id from {wanted} wanted
    where wanted.other_id not in (
      select kept.other_id from {present_clashes()} kept where kept.id = {possession_id})
    order by wanted.other_id limit {most_shown}
    """)
}

const attachment: Str = "clash"

data Refusal is Json { error: Text, code: Text, clashes_with: List<Int> }

// Refuses a change that would make a new clash. A booking has no `possession_id`.
pub fn check(edit tx: Tx, possession_id: Int?, change: Change) {
  clashes_with = in_the_way(edit tx, possession_id, change)
  if clashes_with.is_empty() { return }

  conflict = error.conflict("Another possession has that track at that time.", code: "clash")
  body = Refusal { error: conflict.public_message(), code: conflict.client_code(), clashes_with }
  fail error.with_attachment(conflict, attachment, json.encode(body).into_bytes())
}

// The library's reply to a failure has no room for `clashes_with`, so a clash carries its own.
pub fn render_error(request: http.Request, failure: error.Error) -> http.Response {
  if failure.attachments() is [(name, body)] and name == attachment {
    return http.json(failure.status, body.utf8_lossy())
  }

  http.json_errors(request, failure)
}
