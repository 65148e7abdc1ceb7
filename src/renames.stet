// Renames a line's possessions in one go. A rename finds them, chooses which can be renamed, and
// saves those. The ones that get the new name are `picked`, and the rest are `skipped`.
//
// It takes a few statements however many there are, since a transaction that lasts for seconds can
// lose to other planners' changes every time that it's tried.
import json { Json }
import sql { Row }
import server/db { Tx }
import server/http { SignedIn }
import server/row
import server/verbs { Verbs }
import ./access
import ./calendar { Day }
import ./changes { Record, Status }
import ./lifecycle { Change }
import ./plans { LineName, Plan, SoughtLine }
import ./scheduler { Stored }

pub fn add_routes(edit router: http.Router<Text>) {
  // A rename may compare most pairs of a line's possessions, and a transaction can't yield.
  router.with(http.Options { cpu: 10s }, group => group.change("POST /lines/rename", rename_line))
}

data Renaming is Json { from: SoughtLine, to: LineName }
data Renamed is Json { renamed: List<Int>, not_renamed: List<Int>, pending_changes: List<Int> }

fn rename_line(planner: SignedIn<Text>, edit tx: Tx, wanted: Renaming) -> Renamed {
  // It saves just those that were picked from what it found.
  claim before save(_, picked, line, _, today) {
    last find(_, wanted) returned found
      and last choose(found, wanted.to) returned choice
      and picked == choice.picked
      and line == wanted.to
      and today == found.today
  }

  // The reply's `renamed` has just those, `not_renamed` has the rest, and `pending_changes` has
  // every change that was found to bring the old name back.
  claim if succeeds {
    save.calls.size == 1
      and last save(_, picked, _, _, _) returned _
      and last find(_, wanted) returned found
      and result.renamed == picked.map(it => it.id)
      and result.pending_changes == found.pending_changes.map(it => it.id.value)
      and picked.size + result.not_renamed.size == found.possessions.size
      and every it in found.possessions { picked.has(it) or result.not_renamed.has(it.id) }
  }

  plans.check_line(wanted.to, "to")
  found = find(edit tx, wanted)
  choice = choose(found, wanted.to)
  save(edit tx, choice.picked, wanted.to, planner.id, found.today)
  Renamed {
    renamed: choice.picked.map(it => it.id),
    not_renamed: sorted_ids(choice.skipped),
    pending_changes: found.pending_changes.map(it => it.id.value),
  }
}

fn sorted_ids(possessions: [Stored]) -> List<Int> {
  claim result.size == possessions.size and every it in possessions { result.has(it.id) }

  possessions.map(it => it.id).sorted()
}

// ## Finding

// All that a rename reads from the database before it chooses.
data Found {
  possessions: List<Stored>,
  pending_changes: List<Record>,
  with_change_pending: Set<Int>,
  with_new_clash: Set<Int>,
  today: Day,
  is_same_line: Bool,  // The new name is only another spelling of the old one.
}

fn find(edit tx: Tx, wanted: Renaming) -> Found {
  // Each search is about these names or these possessions, and its answer is kept whole.
  claim if succeeds {
    ids = result.possessions.map(it => it.id)
    last possessions_on(_, wanted.from, wanted.to) returned result.possessions
      and last pending_on(_, wanted.from, wanted.to) returned result.pending_changes
      and last with_change_pending(_, ids) returned result.with_change_pending
      and last with_new_clash(_, ids, wanted.to) returned result.with_new_clash
      and last scheduler.today(_) returned result.today
      and last is_same_line(_, wanted.from, wanted.to) returned result.is_same_line
  }

  possessions = possessions_on(edit tx, wanted.from, except_spelled: wanted.to)
  ids = possessions.map(it => it.id)
  Found {
    possessions,
    pending_changes: pending_on(edit tx, wanted.from, except_spelled: wanted.to),
    with_change_pending: with_change_pending(edit tx, ids),
    with_new_clash: with_new_clash(edit tx, ids, wanted.to),
    today: scheduler.today(edit tx),
    is_same_line: is_same_line(edit tx, wanted.from, wanted.to),
  }
}

// Locks a line's possessions that are neither canceled nor over, in any spelling but one. Only the
// index possession_by_line is in the order of `id + 0`. With a plain `id`, Postgres may walk the
// primary key and work out every row's `line_key`, which is 30 times slower.
fn possessions_on(edit tx: Tx, line: Str, except_spelled: Str) -> List<Stored> {
  tx.all<Stored>("""
    select * from {access.possessions()}
    where line_key(line) = line_key({line}) and line <> {except_spelled}
      and not is_canceled and ends_at > now()
    order by id + 0 for update
    """)
}

// The pending bookings and amendments that propose a line, in any spelling but one.
fn pending_on(edit tx: Tx, line: Str, except_spelled: Str) -> List<Record> {
  tx.all<Record>("""
    select * from {access.changes()}
    where status = 'pending' and not is_canceled
      and line_key(line) = line_key({line}) and line <> {except_spelled}
    order by id
    """)
}

// Those of these possessions that have a change pending, whichever line that proposes.
fn with_change_pending(edit tx: Tx, ids: [Int]) -> Set<Int> {
  Set.of(tx.all<Int>("""
    select possession_id from {access.changes()}
    where possession_id = any({ids}) and status = 'pending'
    """))
}

// Those of these possessions that would make a new clash if they took this name. They're all on one
// line, so none of them gains a clash with another. This search is by the GiST index, and it's the
// trigger no_new_clash that has Postgres notice a race.
fn with_new_clash(edit tx: Tx, ids: [Int], line: Str) -> Set<Int> {
  Set.of(tx.all<Int>("""
    select it.id from {access.possessions()} it
    where it.id = any({ids}) and line_key(it.line) <> line_key({line})
      and exists (select clashing_with(
        jsonb_populate_record(null::possession, to_jsonb(it.*) || jsonb_build_object('line', {line}::text))))
    """))
}

fn is_same_line(edit tx: Tx, name: Str, other: Str) -> Bool {
  row.required(tx.one<Bool>("select line_key({name}) = line_key({other})"))
}

// ## Choosing

data Choice { picked: List<Stored>, skipped: List<Stored> }

// Picks each possession that one planner could amend to have this name, unless that would hide a
// clash.
fn choose(found: Found, line: Str) -> Choice {
  // Each possession is picked or skipped, and only one that's amendable is picked.
  claim result.picked.size + result.skipped.size == found.possessions.size
  claim every it in found.possessions { result.picked.has(it) or result.skipped.has(it) }
  claim every it in result.picked { found.possessions.has(it) and is_amendable(it, line, found) }

  // Within one line, all of those are picked. Between two, it's those that aren't held back.
  claim if found.is_same_line {
    every it in found.possessions { result.picked.has(it) == is_amendable(it, line, found) }
  } else {
    hold_back.calls.size == 1
      and last hold_back(picked, _, _) returned _
      and result.picked == picked
  }

  // They're only held back by the rest of those found, and by the pending changes.
  claim before hold_back(picked, skipped, proposed) {
    proposed == found.pending_changes.map(it => it.change.plan)
      and (every it in skipped { found.possessions.has(it) and not picked.has(it) })
      and every it in found.possessions { picked.has(it) == is_amendable(it, line, found) }
  }

  // No possession leaves its line while it overlaps one that stays, or a change that's pending
  // there.
  claim found.is_same_line or every it in result.picked {
    plan = it.possession.plan
    (every record in found.pending_changes { not plan.overlaps(record.change.plan) })
      and every other in found.possessions {
        result.picked.has(other) or not plan.overlaps(other.possession.plan)
      }
  }

  var picked = found.possessions.filter(it => can_rename(it, line, found))
  var skipped = found.possessions.filter(it => not can_rename(it, line, found))
  prove picked.size + skipped.size == found.possessions.size
  if not found.is_same_line {
    hold_back(edit picked, edit skipped, found.pending_changes.map(it => it.change.plan))
  }

  Choice { picked, skipped }
}

// Whether it's live, not frozen and named otherwise, and has been found to have no change pending
// and to make no new clash. This checks `can_rename`, so it mustn't share its code.
spec fn is_amendable(it: Stored, line: Str, found: Found) -> Bool {
  not it.possession.is_canceled
    and not it.possession.is_frozen_on(found.today)
    and it.possession.plan.line != line
    and not found.with_change_pending.has(it.id)
    and not found.with_new_clash.has(it.id)
}

fn can_rename(stored: Stored, line: Str, found: Found) -> Bool {
  possession = stored.possession
  not (possession.is_canceled
    or possession.is_frozen_on(found.today)
    or possession.plan.line == line
    or found.with_change_pending.has(stored.id)
    or found.with_new_clash.has(stored.id))
}

// Whether a possession overlaps any of these plans or possessions.
spec fn is_tied(it: Stored, proposed: [Plan], others: [Stored]) -> Bool {
  (any plan in proposed { it.possession.plan.overlaps(plan) })
    or any other in others { it.possession.plan.overlaps(other.possession.plan) }
}

// Skips each picked possession that would hide a clash by leaving its line, whether that's with a
// plan that's proposed there or with a possession that's skipped. `picked` ends up in order of id.
fn hold_back(edit picked: List<Stored>, edit skipped: List<Stored>, proposed: [Plan]) {
  // Possessions only move from one list to the other.
  claim picked.size + skipped.size == (old picked).size + (old skipped).size
  claim every it in picked { (old picked).has(it) }
  claim every it in old picked { picked.has(it) or skipped.has(it) }
  claim every it in old skipped { skipped.has(it) }

  // None that's still picked is tied to the line.
  claim every it in picked { not is_tied(it, proposed, skipped) }

  // Each is held back by something before it, so two that clash can't just hold each other back.
  claim every i in (old skipped).size..skipped.size { is_tied(skipped[i], proposed, skipped[..i]) }

  for plan in proposed { skipped.append(take_overlapping(edit picked, plan)) }

  var done = 0
  while done < skipped.size {
    invariant every it in picked { not is_tied(it, proposed, skipped[..done]) }

    skipped.append(take_overlapping(edit picked, skipped[done].possession.plan))
    done += 1
  }

  picked.sort_by(it => it.id)
}

// This doesn't keep the order, which would mean moving the whole list for each link of a chain of
// clashes. The transaction is idle meanwhile, and Postgres ends it if that lasts for 3 seconds.
fn take_overlapping(edit from: List<Stored>, plan: Plan) -> List<Stored> {
  claim from.size + result.size == (old from).size
  claim every it in old from { from.has(it) or result.has(it) }
  claim every it in from { (old from).has(it) and not it.possession.plan.overlaps(plan) }
  claim every it in result { it.possession.plan.overlaps(plan) }

  var taken = List<Stored>(), at = 0
  while at < from.size {
    invariant every i in 0..at { not from[i].possession.plan.overlaps(plan) }

    if from[at].possession.plan.overlaps(plan) { taken.push(from.swap_remove(at)) } else { at += 1 }
  }

  taken
}

// ## Saving

data NewRecord is Row { possession_id: Int, status: Status, change: Change }

// Records a change for each, and moves it on to a revision with the new name. That's written here,
// and not by `Possession.apply`, since a rename reissues nothing. It's also one statement, so that
// two possessions that clash are never on different lines.
fn save(edit tx: Tx, picked: [Stored], line: LineName, author_id: Str, today: Day) {
  proved require plans.has_letter_or_digit(line)

  // Nobody signs off a rename, so it never touches a frozen possession.
  proved require every it in picked {
    not it.possession.is_canceled and not it.possession.is_frozen_on(today)
  }

  // It overtakes no notice that's due.
  claim before Tx.execute(_, _) {
    every it in picked { scheduler.issue_due(_, it, today) returned _ }
  }

  _ = tx.insert_all(
    access.changes(),
    picked.map(it => {
      change = it.possession.renaming(line, author_id)
      NewRecord { possession_id: it.id, status: :saved, change }
    }),
  )

  for stored in picked { _ = scheduler.issue_due(edit tx, stored, today) }

  ids = picked.map(it => it.id)
  tx.execute(
    "update {access.possessions()} set line = {line}, revision = revision + 1 where id = any({ids})"
  )
}
