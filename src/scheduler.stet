// Saves each possession with the time of its next notice, and issues the notices as they fall due.
import sql { Row }
import server/db { Tx }
import server/jobs_sql
import server/row
import ./access
import ./calendar { Day }
import ./lifecycle { Change, Issues, Possession }
import ./notices

pub data Stored is Row { id: Int, possession: Possession, next_due_at: Moment? }

fn Stored.new(id: Int, possession: Possession) -> Stored {
  Stored { id, possession, next_due_at: possession.next_due_day().map(calendar.start_of) }
}

// Every copy of the server goes by the database's clock, as the wait for a due day does.
pub fn now(edit tx: Tx) -> Moment { row.required(tx.one<Moment>("select now()")) }

pub fn today(edit tx: Tx) -> Day { calendar.day_at(now(edit tx)) }

pub fn add(edit tx: Tx, possession: Possession) -> Stored {
  id = row.required(tx.execute_one<Int>("select nextval('possession_id_seq')"))
  stored = Stored(id, possession)
  tx.insert(access.possessions(), stored)
  stored
}

// The notices are saved in the same transaction as the record that they've been issued, so running
// this again issues nothing twice.
pub fn issue_due(edit tx: Tx, stored: Stored, day: Day) -> Stored {
  claim if succeeds {
    result.id == stored.id and not result.possession.is_behind(day)
  }

  claim if succeeds {
    last Possession.take_due(taken, day) returned due
      and save.calls.size == 1
      and save(before: stored, possession: taken, issues: Issues { due, reissue: none }) returned _
  }

  var possession = copy stored.possession
  due = possession.take_due(day)
  save(edit tx, stored, possession, Issues { due, reissue: none })
}

// Saves a change together with the notices that it sets off, or fails with a `lifecycle.Refusal`.
pub fn apply(
  edit tx: Tx,
  found: Stored,
  change_id: Int,
  change: Change,
  signer: Str?,
  day: Day,
) -> Stored {
  // No change overtakes a notice that's due.
  claim before Possession.apply(possession, _, _, _) {
    found.possession.revision == 0
      or (last issue_due(_, found, day) returned caught_up and possession == caught_up.possession)
  }

  // It ends by saving just what the rules made of this change.
  claim if succeeds {
    any Possession.apply(changed, made, signed_by, today) returned issues {
      made == change
        and signed_by == signer
        and today == day
        and last save(_, replaced, saved, issued, cause) returned _
        and replaced.id == found.id
        and saved == changed
        and issued == issues
        and cause == change_id
    }
  }

  claim if succeeds { save.calls.size == issue_due.calls.size + 1 }

  // A notice that fell due a moment ago goes first, and shows the plan as it was.
  stored = if found.possession.revision > 0 { issue_due(edit tx, found, day) } else { found }

  var possession = copy stored.possession
  issues = possession.apply(change, signer, day)
  save(edit tx, stored, possession, issues, change_id)
}

fn save(
  edit tx: Tx,
  before: Stored,
  possession: Possession,
  issues: Issues,
  change_id: Int? = none,
) -> Stored {
  // Each notice is issued once, in order, and shows this possession. Only the reissue names the
  // change.
  claim before notices.issue(_, id, shown, stage, cause) {
    done = notices.issue.calls.size
    id == before.id
      and shown == possession
      and if done < issues.due.size {
        stage == issues.due[done] and cause is none
      } else {
        done == issues.due.size and issues.reissue == stage and cause == change_id
      }
  }

  claim if succeeds {
    notices.issue.calls.size == issues.due.size + (if issues.reissue is none { 0 } else { 1 })
      and notices.issue never failed
      and result.id == before.id
      and result.possession == possession
  }

  for stage in issues.due { notices.issue(edit tx, before.id, possession, stage) }
  if issues.reissue is some(stage) {
    notices.issue(edit tx, before.id, possession, stage, change_id)
  }

  after = Stored(before.id, possession)
  tx.save(access.possessions(), before, after)
  after
}

// Runs until the server stops.
pub fn run() {
  jobs_sql.times(access.possession_table(), "next_due_at", key: "id").when_due(wake)
}

fn wake(_: Text, edit tx: Tx, id: Str) {
  stored =
    row.required(tx.one<Stored>("select * from {access.possessions()} where id = {id}::int8"))
  day = today(edit tx)
  _ = issue_due(edit tx, stored, day)
}
