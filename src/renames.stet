// Renaming a line.
import json { Json }
import sql { Row }
import server/db { Tx }
import server/http { SignedIn }
import server/row
import server/verbs { Verbs }
import ./access
import ./calendar { Day }
import ./changes { Record, Status }
import ./lifecycle { Change }
import ./plans { LineName, Plan, SoughtLine }
import ./scheduler { Stored }

pub fn add_routes(edit router: http.Router<Text>) {
  // A rename may compare most pairs of a line's possessions, and a transaction can't yield.
  router.with(http.Options { cpu: 10s }, group => group.change("POST /lines/rename", rename_line))
}

data Renaming is Json { from: SoughtLine, to: LineName }

fn rename_line(planner: SignedIn<Text>, edit tx: Tx, wanted: Renaming) -> Renamed {
  plans.check_line(wanted.to, "to")
  found = tx.all<Stored>("""
    select * from {access.possessions()}
    where line_key(line) = line_key({wanted.from}) and line <> {wanted.to}
      and not is_canceled and ends_at > now()
    order by id + 0 for update
    """)

  rename_found(edit tx, found, wanted.from, wanted.to, planner.id)
}

data Renamed is Json { renamed: List<Int>, not_renamed: List<Int>, pending_changes: List<Int> }

data NewRecord is Row { possession_id: Int, status: Status, change: Change }

// Gives a line's name to each of these possessions that one planner could amend to have it, unless
// that would hide a clash. It takes a few statements however many there are, since a transaction
// that lasts for seconds can lose to other planners' changes every time that it's tried.
fn rename_found(
  edit tx: Tx,
  found: [Stored],
  old_line: Str,
  line: LineName,
  author_id: Str,
) -> Renamed {
  proved require plans.has_letter_or_digit(line)

  // Within one line, just those that one planner could amend are renamed. Between two, it's those
  // of them that aren't held back.
  claim before save_renamed(_, chosen, name, day) {
    name == line
      and last scheduler.today(_) returned day
      and last with_change_pending(_, found.map(it => it.id)) returned waiting
      and last if_renamed(_, found.map(it => it.id), line) returned blocked
      and last is_same_line(_, old_line, line) returned is_same
      and if is_same {
        every it in found {
          chosen.has(it) == is_amendable(it, line, day, waiting, blocked)
        }
      } else {
        hold_back.calls.size == 1 and last hold_back(left, _, _) returned _ and chosen == left
      }
  }

  // They're only held back by the rest of those found, and by the pending changes.
  claim before hold_back(leaving, staying, proposed) {
    last scheduler.today(_) returned day
      and last with_change_pending(_, found.map(it => it.id)) returned waiting
      and last if_renamed(_, found.map(it => it.id), line) returned blocked
      and last pending_on(_, old_line, line) returned listed
      and proposed == listed.map(it => it.change.plan)
      and (every it in staying { found.has(it) and not leaving.has(it) })
      and every it in found {
        leaving.has(it) == is_amendable(it, line, day, waiting, blocked)
      }
  }

  // No possession leaves its line while it overlaps one that stays, or a change that's pending
  // there.
  claim before save_renamed(_, chosen, _, _) {
    is_same_line(_, old_line, line) returned true
      or (last pending_on(_, old_line, line) returned listed and every it in chosen {
        plan = it.possession.plan
        (every record in listed { not plan.overlaps(record.change.plan) })
          and every other in found {
            chosen.has(other) or not plan.overlaps(other.possession.plan)
          }
      })
  }

  // The reply's `renamed` has just those that were handed over, and `not_renamed` has the rest.
  claim if succeeds {
    save_renamed.calls.size == 1
      and last save_renamed(_, chosen, _, _) returned _
      and result.renamed == chosen.map(it => it.id)
      and chosen.size + result.not_renamed.size == found.size
      and (every it in chosen { found.has(it) })
      and every it in found { chosen.has(it) or result.not_renamed.has(it.id) }
  }

  // Its `pending_changes` has every change that was found to bring the old name back.
  claim if succeeds {
    last pending_on(_, old_line, line) returned listed
      and result.pending_changes == listed.map(it => it.id.value)
  }

  pending = pending_on(edit tx, old_line, line)
  ids = found.map(stored => stored.id)
  held_up = Set.of(with_change_pending(edit tx, ids) + if_renamed(edit tx, ids, line))
  today = scheduler.today(edit tx)
  var free = found.filter(stored => can_rename(stored, line, today, held_up))
  var skipped = found.filter(stored => not can_rename(stored, line, today, held_up))
  prove free.size + skipped.size == found.size
  if not is_same_line(edit tx, old_line, line) {
    hold_back(edit free, edit skipped, pending.map(record => record.change.plan))
  }

  prove every it in found { free.has(it) or skipped.has(it) }

  _ = tx.insert_all(
    access.changes(),
    free.map(stored => {
      change = stored.possession.renaming(line, author_id)
      NewRecord { possession_id: stored.id, status: :saved, change }
    }),
  )

  save_renamed(edit tx, free, line, today)
  Renamed {
    renamed: free.map(stored => stored.id),
    not_renamed: sorted_ids(skipped),
    pending_changes: pending.map(record => record.id.value),
  }
}

fn sorted_ids(possessions: [Stored]) -> List<Int> {
  claim result.size == possessions.size and every it in possessions { result.has(it.id) }

  possessions.map(stored => stored.id).sorted()
}

// Whether it's live, not frozen and named otherwise, and has been found to have no change pending
// and to make no new clash.
spec fn is_amendable(it: Stored, line: Str, day: Day, waiting: [Int], blocked: [Int]) -> Bool {
  not it.possession.is_canceled
    and not it.possession.is_frozen_on(day)
    and it.possession.plan.line != line
    and not waiting.has(it.id)
    and not blocked.has(it.id)
}

fn can_rename(stored: Stored, line: Str, today: Day, held_up: Set<Int>) -> Bool {
  possession = stored.possession
  not (possession.is_canceled
    or possession.is_frozen_on(today)
    or possession.plan.line == line
    or held_up.has(stored.id))
}

fn with_change_pending(edit tx: Tx, possession_ids: [Int]) -> List<Int> {
  tx.all<Int>("""
    select possession_id from {access.changes()}
    where possession_id = any({possession_ids}) and status = 'pending'
    """)
}

// The pending bookings and amendments that propose a line, in any spelling but one.
fn pending_on(edit tx: Tx, line: Str, except_spelled: Str) -> List<Record> {
  tx.all<Record>("""
    select * from {access.changes()}
    where status = 'pending' and not is_canceled
      and line_key(line) = line_key({line}) and line <> {except_spelled}
    order by id
    """)
}

// Those of these possessions that would make a new clash if they took this name. They're all on one
// line, so none of them gains a clash with another. This search is by the GiST index, and it's the
// trigger no_new_clash that has Postgres notice a race.
fn if_renamed(edit tx: Tx, ids: [Int], line: Str) -> List<Int> {
  tx.all<Int>("""
    select it.id from {access.possessions()} it
    where it.id = any({ids}) and line_key(it.line) <> line_key({line})
      and exists (select clashing_with(
        jsonb_populate_record(null::possession, to_jsonb(it.*) || jsonb_build_object('line', {line}::text))))
    """)
}

fn is_same_line(edit tx: Tx, name: Str, other: Str) -> Bool {
  row.required(tx.one<Bool>("select line_key({name}) = line_key({other})"))
}

// Whether a possession overlaps any of these plans or possessions.
spec fn is_tied(it: Stored, proposed: [Plan], others: [Stored]) -> Bool {
  (any plan in proposed { it.possession.plan.overlaps(plan) })
    or any other in others { it.possession.plan.overlaps(other.possession.plan) }
}

// Keeps on its line each possession that would hide a clash by leaving, whether that's with a plan
// that's proposed there or with a possession that stays.
fn hold_back(edit leaving: List<Stored>, edit staying: List<Stored>, proposed: [Plan]) {
  // Possessions only move from one list to the other.
  claim leaving.size + staying.size == (old leaving).size + (old staying).size
  claim every it in leaving { (old leaving).has(it) }
  claim every it in old leaving { leaving.has(it) or staying.has(it) }
  claim every it in old staying { staying.has(it) }

  // None that's still leaving is tied to the line.
  claim every it in leaving { not is_tied(it, proposed, staying) }

  // Each is held back by something before it, so two that clash can't just hold each other back.
  claim every i in (old staying).size..staying.size { is_tied(staying[i], proposed, staying[..i]) }

  for at, plan in proposed {
    invariant every it in leaving { not is_tied(it, proposed[..at], []) }

    staying.append(take_overlapping(edit leaving, plan))
  }

  var done = 0
  while done < staying.size {
    invariant every it in leaving { not is_tied(it, proposed, staying[..done]) }

    staying.append(take_overlapping(edit leaving, staying[done].possession.plan))
    done += 1
  }
}

fn take_overlapping(edit from: List<Stored>, plan: Plan) -> List<Stored> {
  claim from.size + result.size == (old from).size

  taken = from.filter(it => it.possession.plan.overlaps(plan))
  if not taken.is_empty() { from.retain(it => not it.possession.plan.overlaps(plan)) }
  taken
}

// Moves each on to a revision with the new name, but unlike `apply`, reissues nothing. It's one
// statement, so two that clash are never on different lines.
fn save_renamed(edit tx: Tx, found: [Stored], line: Str, day: Day) {
  // Nobody signs off a rename, so it never touches a frozen possession.
  proved require every stored in found {
    not stored.possession.is_canceled and not stored.possession.is_frozen_on(day)
  }

  // It overtakes no notice that's due.
  claim before Tx.execute(_, _) {
    every stored in found { scheduler.issue_due(_, stored, day) returned _ }
  }

  for stored in found { _ = scheduler.issue_due(edit tx, stored, day) }

  ids = found.map(stored => stored.id)
  tx.execute(
    "update {access.possessions()} set line = {line}, revision = revision + 1 where id = any({ids})"
  )
}
