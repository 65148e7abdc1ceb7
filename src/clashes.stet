// Finds the possessions that close the same track at the same time, and refuses a change that
// would make a new clash.
//
// An overlap is defined in three places, which must agree. A test in clashes.tests compares them.
// - `overlapping`, below, searches by a plan that may not be stored yet, and gives a planner the
//   ids that are in its way.
// - `clash`, in database.stet, compares two stored rows. With it Postgres refuses a new clash for
//   itself, whatever this code does. It also decides `is_clashing`, and a rename's new clashes.
// - `Plan.overlaps` compares two plans in memory, leaving their lines aside. A rename follows a
//   chain of clashes by it with no further statement, and proofs can read it, which they can't SQL.
import error
import json { Json }
import sql { Row }
import server/db { Tx }
import server/row
import ./access
import ./errors
import ./lifecycle { Change }
import ./plans { Plan }
import ./scheduler { Stored }

const most_shown = 100

data Other is Row { id: Int }

// The live possessions that share some track and some time with a plan. They're found and sorted by
// the B-tree possession_by_line, since through a GiST index Postgres can miss a race for the track.
// Only that B-tree is in the order of `id + 0`. With a plain `id`, Postgres may walk the primary
// key and work out every row's `line_key`, which is 30 times slower.
fn overlapping(plan: Plan) -> sql.Rows<Other> {
  """
    select id + 0 as id from {access.possessions()}
    where not is_canceled and line_key(line) = line_key({plan.line})
      and in_chains(from_mileage) <= in_chains({plan.to_mileage})
      and in_chains(to_mileage) >= in_chains({plan.from_mileage})
      and starts_at < {plan.ends_at} and ends_at > {plan.starts_at}
    """
}

fn lowest_ids(edit tx: Tx, others: sql.Rows<Other>) -> List<Int> {
  tx.all<Int>("select other.id from {others} other order by other.id limit {most_shown}")
}

// Postgres keeps `is_clashing` up to date.
pub data Listed is Row { stored: Stored, is_clashing: Bool }

// The possessions that this one clashes with now.
pub fn of(edit tx: Tx, listed: Listed) -> List<Int> {
  if not listed.is_clashing { return [] }

  lowest_ids(edit tx, overlapping(listed.stored.possession.plan).where("id <> {listed.stored.id}"))
}

// The possessions that a change would clash with, apart from any that its possession already does.
pub fn in_the_way(edit tx: Tx, possession_id: Int?, change: Change) -> List<Int> {
  // Nothing stands in the way of freeing the track.
  claim if change.is_canceled { succeeds and result.is_empty() }

  if change.is_canceled { return [] }

  var others = overlapping(change.plan)
  if possession_id is some(id) {
    present = row.required(tx.find<Stored>(access.possessions(), id)).possession.plan
    others =
      others.where("id <> {id} and id not in (select kept.id from {overlapping(present)} kept)")
  }

  lowest_ids(edit tx, others)
}

data ClashReply is Json { error: Text, code: Text, clashes_with: List<Int> }

// Refuses a change that would make a new clash. A booking has no `possession_id`.
pub fn check(edit tx: Tx, possession_id: Int?, change: Change) {
  claim succeeds == (any in_the_way(_, id, asked) returned found {
    id == possession_id and asked == change and found.is_empty()
  })

  claim if change.is_canceled { succeeds }

  clashes_with = in_the_way(edit tx, possession_id, change)
  if clashes_with.is_empty() { return }

  conflict = error.conflict("Another possession has that track at that time.", code: "clash")
  body = ClashReply { error: conflict.public_message(), code: conflict.client_code(), clashes_with }
  fail errors.with_body(conflict, json.encode(body))
}
