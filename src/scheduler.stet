// Saves each possession with the time of its next notice, and issues the notices as they fall due.
import sql { Row }
import server/db { Tx }
import server/jobs_sql
import server/row
import ./access
import ./calendar { Day }
import ./lifecycle { Change, Possession }
import ./notices

pub data Stored is Row { id: Int, possession: Possession, next_due_at: Moment? }

fn Stored.new(id: Int, possession: Possession) -> Stored {
  Stored { id, possession, next_due_at: possession.next_due_day().map(calendar.start_of) }
}

// Every copy of the server goes by the database's clock, as the wait for a due day does.
pub fn today(edit tx: Tx) -> Day {
  calendar.day_at(row.required(tx.one<Moment>("select now()")))
}

pub fn add(edit tx: Tx, possession: Possession) -> Stored {
  id = row.required(tx.execute_one<Int>("select nextval('possession_id_seq')"))
  stored = Stored(id, possession)
  tx.insert(access.possessions(), stored)
  stored
}

// The notices are saved in the same transaction as the record that they've been issued, so running
// this again issues nothing twice.
fn issue_due(edit tx: Tx, stored: Stored, day: Day) -> Stored {
  var possession = copy stored.possession
  for stage in possession.take_due(day) { notices.issue(edit tx, stored.id, possession, stage) }
  save(edit tx, stored, possession)
}

// Saves a change together with the notices that it sets off, or fails with a `lifecycle.Refusal`.
pub fn apply(
  edit tx: Tx,
  found: Stored,
  change_id: Int,
  change: Change,
  signer: Str?,
  day: Day,
) -> Stored {
  // A notice that fell due a moment ago goes first, and shows the plan as it was.
  stored = if found.possession.revision > 0 { issue_due(edit tx, found, day) } else { found }

  var possession = copy stored.possession
  issues = possession.apply(change, signer, day)
  for stage in issues.due { notices.issue(edit tx, stored.id, possession, stage) }
  if issues.reissue is some(stage) {
    notices.issue(edit tx, stored.id, possession, stage, change_id)
  }

  save(edit tx, stored, possession)
}

fn save(edit tx: Tx, before: Stored, possession: Possession) -> Stored {
  after = Stored(before.id, possession)
  tx.save(access.possessions(), before, after)
  after
}

// Runs until the server stops.
pub fn run() {
  jobs_sql.times(access.possession_table(), "next_due_at", key: "id").when_due(wake)
}

fn wake(_: Text, edit tx: Tx, id: Str) {
  stored =
    row.required(tx.one<Stored>("select * from {access.possessions()} where id = {id}::int8"))
  day = today(edit tx)
  _ = issue_due(edit tx, stored, day)
}
