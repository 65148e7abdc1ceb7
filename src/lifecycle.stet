// The rules about a possession over its life: which notices it's owed, and how it may change.
// Nothing here reads the clock or the database, and no other module can edit a `Possession` in
// memory. Only a rename goes around these rules: `renames.save` writes a stored row's line and
// revision by SQL.
import json { Json }
import sql { Row }
import ./calendar { Day, Stage }
import ./plans { LineName, Plan }

pub type Possession {
  pub readonly revision: Size,  // How many changes it has had, counting its booking.
  pub readonly plan: Plan,
  pub readonly is_canceled: Bool = false,
  pub readonly next_stage: Stage?,      // The next notice to issue, if any is left.
  pub readonly reached: Stage? = none,  // The furthest notice that has ever been issued.
}
  claim not @is_canceled or @next_stage is none

  // Each of a live possession's notices has either been issued or is still to be.
  claim @is_canceled or match @next_stage {
    none => @reached == :final
    some(:provisional) => true
    some(:confirmed) => @reached is not none
    some(:final) => @reached is some(:confirmed | :final)
  }

pub Possession is Row

// A possession that's about to be booked. The booking is its first change.
pub fn Possession.new(plan: Plan) -> Possession {
  claim result.plan == plan and result.revision == 0 and not result.is_canceled
  claim every stage: Stage { result.awaits(stage) and not result.has_issued(stage) }

  Possession { revision: 0, plan, next_stage: :provisional }
}

// Whether this notice is still to be issued.
fn Possession.awaits(self, stage: Stage) -> Bool {
  @next_stage is some(next) and Int(next) <= Int(stage)
}

// Whether this notice counts as issued, in any version.
spec fn Possession.has_issued(self, stage: Stage) -> Bool {
  @reached is some(furthest) and Int(stage) <= Int(furthest)
}

// Whether a notice's day has come, and it's still to be issued.
pub spec fn Possession.is_behind(self, today: Day) -> Bool {
  @next_stage is some(stage) and stage.due_day(@plan.week()) <= today
}

spec fn is_in_order(stages: [Stage]) -> Bool {
  every i in 1..stages.size { Int(stages[i - 1]) < Int(stages[i]) }
}

// The first day on which `take_due` has anything to return.
pub fn Possession.next_due_day(self) -> Day? {
  claim every stage: Stage {
    if @awaits(stage) { result is some(day) and day <= stage.due_day(@plan.week()) }
  }

  claim if result is some(day) {
    @next_stage is some(stage) and day == stage.due_day(@plan.week())
  }

  (try @next_stage).due_day(@plan.week())
}

// Returns the notices whose day has come, and counts them as issued. There are several if the
// possession was booked late, or the server was off for weeks.
pub fn Possession.take_due(edit self, today: Day) -> List<Stage> {
  // A notice is issued once its day has come, and not before.
  claim every stage: Stage {
    result.has(stage) == ((old self).awaits(stage) and stage.due_day(@plan.week()) <= today)
  }

  // None is forgotten, and none is issued twice.
  claim every stage: Stage {
    @awaits(stage) == ((old self).awaits(stage) and not result.has(stage))
  }

  // None is skipped: a notice only comes to count as issued by being returned.
  claim every stage: Stage {
    @has_issued(stage) == ((old self).has_issued(stage) or result.has(stage))
  }

  claim is_in_order(result) and not @is_behind(today)

  // The final notice freezes it for good, and nothing else about it changes.
  claim @is_frozen() == ((old self).is_frozen() or result.has(:final))
  claim @revision == old @revision and @plan == old @plan and @is_canceled == old @is_canceled

  // The freeze doesn't wait for this: the day has already said whether it's frozen.
  claim @is_frozen() == (old self).is_frozen_on(today)

  week = @plan.week()
  var due = List<Stage>()
  for stage in Stage.all {
    if @next_stage == stage and stage.due_day(week) <= today {
      due.push(stage)
      @note_issued(stage)
      @next_stage = stage.following()
    }
  }

  due
}

fn Possession.note_issued(edit self, stage: Stage) {
  if not (@reached is some(furthest) and Int(furthest) > Int(stage)) { @reached = stage }
}

// ## Changes

// What a planner wants a possession to become.
pub data Change { revision: Size, plan: Plan, is_canceled: Bool, author_id: Text }
pub Change is Json
pub Change is Row

// A cancellation keeps whatever name the possession has.
pub spec fn Change.names_its_line(self) -> Bool {
  @is_canceled or plans.has_letter_or_digit(@plan.line)
}

// The change that a rename records for it.
pub fn Possession.renaming(self, line: LineName, author_id: Str) -> Change {
  Change { revision: @revision + 1, plan: Plan { ..@plan, line }, is_canceled: false, author_id }
}

// Whether its time ran out while it waited for a sign-off. One that was proposed afterwards is a
// record of past work, and its signer can see that.
pub fn Change.has_lapsed(self, proposed_at: Moment, now: Moment) -> Bool {
  not @is_canceled and proposed_at < @plan.ends_at <= now
}

pub type Refusal = canceled | out_of_date | unchanged | needs_sign_off | own_change

// The notices that a change sets off: those that it makes overdue, and then a reissue.
pub data Issues { due: List<Stage>, reissue: Stage? }

// Whether its final notice has frozen it. It stays so even if it's then moved to a later week.
fn Possession.is_frozen(self) -> Bool {
  claim result == @has_issued(:final)

  @reached == :final
}

// Goes by the date too, so that the freeze doesn't wait for the final notice to be issued.
pub fn Possession.is_frozen_on(self, today: Day) -> Bool {
  @is_frozen() or (not @is_canceled and today >= Stage.final.due_day(@plan.week()))
}

pub fn Possession.needs_sign_off(self, change: Change, today: Day) -> Bool {
  @is_frozen_on(today) or today >= Stage.final.due_day(change.plan.week())
}

// Why this change can't be made, whoever signs it off.
pub fn Possession.objection_to(self, change: Change) -> Refusal? {
  if @is_canceled { return :canceled }
  if change.revision != @revision + 1 { return :out_of_date }
  if @revision > 0 and change.plan == @plan and not change.is_canceled { return :unchanged }
  none
}

// Makes a change, which the planner whose id is `signer` has signed off, if there's one.
pub fn Possession.apply(edit self, change: Change, signer: Str?, today: Day) -> Issues {
  spec was = old self
  spec week = change.plan.week()
  spec is_after_freeze = was.is_frozen()
    or today >= Stage.final.due_day(was.plan.week())
    or today >= Stage.final.due_day(week)

  // No change after the freeze is made unless someone other than its author has signed it off.
  claim if succeeds and is_after_freeze { signer is some(id) and id != change.author_id }

  // Any other real change to a live possession's latest revision is made. The rest leave no trace.
  claim succeeds
    == (not was.is_canceled
      and change.revision == was.revision + 1
      and (was.revision == 0 or change.is_canceled or change.plan != was.plan)
      and signer != change.author_id
      and (signer is not none or not is_after_freeze))

  claim if fails { identical(self, was) }

  claim if succeeds {
    @revision == was.revision + 1 and @plan == change.plan and @is_canceled == change.is_canceled
  }

  // A signed-off change is followed by one final notice, and no change ends a freeze.
  claim if succeeds and signer is not none {
    result.reissue == :final and not result.due.has(:final)
  }

  claim if succeeds { @is_frozen() == (was.is_frozen() or signer is not none) }

  // An unsigned cancellation reissues the furthest notice that has gone out, and issues no other.
  claim if succeeds and signer is none and change.is_canceled {
    result.reissue == was.reached and result.due.is_empty()
  }

  // So does an unsigned amendment, unless it makes a notice overdue, which then goes instead.
  claim if succeeds and signer is none and not change.is_canceled {
    result.reissue == if result.due.is_empty() { was.reached } else { none }
  }

  // One planner alone can never put a final notice in front of readers by making a change.
  claim if succeeds and signer is none { result.reissue != :final and not result.due.has(:final) }

  // Readers who have had a notice are never left with a plan that has since changed.
  claim if succeeds and was.reached is not none {
    result.reissue is not none or not result.due.is_empty()
  }

  // A change brings no notice forward, repeats none, and makes none be forgotten.
  claim if succeeds {
    every stage in result.due { stage.due_day(week) <= today }
  }

  claim if succeeds {
    every stage in result.due { was.awaits(stage) and not change.is_canceled }
  }

  claim if succeeds { is_in_order(result.due) }
  claim if succeeds and not change.is_canceled {
    every stage: Stage {
      if stage.due_day(week) > today {
        @awaits(stage) == (was.awaits(stage) or week != was.plan.week())
      } else {
        not @awaits(stage)
          and (not was.awaits(stage) or result.due.has(stage) or result.reissue == stage)
      }
    }
  }

  // No notice is skipped. A sign-off always brings a final notice, so that takes a change for which
  // the earlier ones are due or have gone. `scheduler.apply` issues those that are overdue first.
  claim if succeeds
      and (signer is none
        or was.is_frozen()
        or (not change.is_canceled and today >= Stage.final.due_day(week))) {
    every stage: Stage {
      @has_issued(stage)
        == (was.has_issued(stage) or result.due.has(stage) or result.reissue == stage)
    }
  }

  if @objection_to(change) is some(refusal) { fail refusal }
  if signer == change.author_id { fail Refusal.own_change }
  if signer is none and @needs_sign_off(change, today) { fail Refusal.needs_sign_off }

  @revision = change.revision
  @replan(change.plan, today)
  if change.is_canceled {
    @next_stage = none
    @is_canceled = true
  }

  due = @take_due(today)
  if signer is not none {
    // If the final notice has only now fallen due, the reissue stands for it too.
    @note_issued(:final)
    return Issues { due: due.filter(stage => stage != :final), reissue: :final }
  }

  // A notice that has just fallen due already shows the change.
  reissue = if due.is_empty() { @reached } else { none }
  Issues { due, reissue }
}

// In a new week, each notice whose day is still to come is issued on that day, even if it has been
// issued before.
fn Possession.replan(edit self, plan: Plan, today: Day) {
  require not @is_canceled

  if plan.week() != @plan.week() {
    @next_stage =
      Stage.all.first_where(stage => @awaits(stage) or stage.due_day(plan.week()) > today)
  }

  @plan = plan
}
