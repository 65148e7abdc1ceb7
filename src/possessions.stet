// The routes for possessions.
import error
import json { Json }
import time { Date }
import server/db { Page, Tx }
import server/http { Created, SignedIn }
import server/owned
import server/row_ids { Id }
import server/verbs { Verbs }
import ./access { Possessions }
import ./calendar { Stage }
import ./lifecycle { Possession }
import ./plans { Plan }
import ./scheduler { Stored }

pub fn add_routes(edit router: http.Router<Text>) {
  router.change("POST /possessions", book)
  router.read("GET /possessions", list)
  router.read("GET /possessions/:id", show)
}

data DueDays is Json { provisional: Date, confirmed: Date, final: Date }
data View is Json { id: Id<Possessions>, plan: Plan, week_starts_on: Date, notices_due_on: DueDays }
View is row_ids.Searchable { skip plan, notices_due_on }

fn view(stored: Stored) -> View {
  plan = stored.possession.plan
  week = plan.week()
  View {
    id: Id<Possessions>(stored.id),
    plan,
    week_starts_on: calendar.date_of(week),
    notices_due_on: DueDays {
      provisional: calendar.date_of(Stage.provisional.due_day(week)),
      confirmed: calendar.date_of(Stage.confirmed.due_day(week)),
      final: calendar.date_of(Stage.final.due_day(week)),
    },
  }
}

fn book(_: SignedIn<Text>, edit tx: Tx, plan: Plan) -> Created<View> {
  Created(view(scheduler.add(edit tx, Possession(plan))))
}

fn list(_: SignedIn<Text>, paging: owned.Wanted<100>) -> Page<View> {
  page = db.page<Stored>(access.possessions(), "id", paging.page())
  Page { items: page.items.map(view), next: page.next }
}

fn show(_: SignedIn<Text>, id: Int) -> View {
  view(error.found(db.find<Stored>(access.possessions(), id)))
}
