// The rules about a possession over its life: which notices it's owed, and when. Nothing here reads
// the clock or the database, and no other module can edit a possession.
import sql { Row }
import ./calendar { Day, Stage }
import ./plans { Plan }

pub type Possession {
  pub readonly plan: Plan,
  pub readonly next_stage: Stage?,  // The next notice to issue, if any is left.
}

pub Possession is Row

pub fn Possession.new(plan: Plan) -> Possession {
  claim result.plan == plan and every stage: Stage { result.awaits(stage) }

  Possession { plan, next_stage: :provisional }
}

// Whether this notice is still to be issued.
fn Possession.awaits(self, stage: Stage) -> Bool {
  @next_stage is some(next) and Int(next) <= Int(stage)
}

spec fn is_in_order(stages: [Stage]) -> Bool {
  every i in 1..stages.size { Int(stages[i - 1]) < Int(stages[i]) }
}

// The first day on which `take_due` has anything to return.
pub fn Possession.next_due_day(self) -> Day? {
  claim every stage: Stage {
    if @awaits(stage) { result is some(day) and day <= stage.due_day(@plan.week()) }
  }

  claim if result is some(day) {
    @next_stage is some(stage) and day == stage.due_day(@plan.week())
  }

  (try @next_stage).due_day(@plan.week())
}

// Returns the notices whose day has come, and counts them as issued. There are several if the
// possession was booked late, or the server was off for weeks.
pub fn Possession.take_due(edit self, today: Day) -> List<Stage> {
  // A notice is issued once its day has come, and not before.
  claim every stage: Stage {
    result.has(stage) == ((old self).awaits(stage) and stage.due_day(@plan.week()) <= today)
  }

  // None is forgotten, and none is issued twice.
  claim every stage: Stage {
    @awaits(stage) == ((old self).awaits(stage) and not result.has(stage))
  }

  claim is_in_order(result)
  claim @plan == old @plan

  week = @plan.week()
  var due = List<Stage>()
  for stage in Stage.all {
    if @next_stage == stage and stage.due_day(week) <= today {
      due.push(stage)
      @next_stage = stage.following()
    }
  }

  due
}
