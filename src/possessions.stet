// The routes for possessions.
import error
import json { Json }
import sql { Row }
import time { Date }
import server/db { Page, Tx }
import server/http { Created, SignedIn }
import server/owned
import server/row
import server/row_ids { Id }
import server/verbs { Verbs }
import ./access { Possessions }
import ./calendar { Stage }
import ./plans { Plan }

pub fn add_routes(edit router: http.Router<Text>) {
  router.change("POST /possessions", book)
  router.read("GET /possessions", list)
  router.read("GET /possessions/:id", show)
}

data Possession is Row { id: Id<Possessions>, plan: Plan }

data DueDays is Json { provisional: Date, confirmed: Date, final: Date }
data View is Json { id: Id<Possessions>, plan: Plan, week_starts_on: Date, notices_due_on: DueDays }
View is row_ids.Searchable { skip plan, notices_due_on }

fn Possession.view(self) -> View {
  week = @plan.week()
  View {
    id: @id,
    plan: @plan,
    week_starts_on: calendar.date_of(week),
    notices_due_on: DueDays {
      provisional: calendar.date_of(Stage.provisional.due_day(week)),
      confirmed: calendar.date_of(Stage.confirmed.due_day(week)),
      final: calendar.date_of(Stage.final.due_day(week)),
    },
  }
}

fn book(_: SignedIn<Text>, edit tx: Tx, plan: Plan) -> Created<View> {
  Created(
    row.required(tx.execute_one<Possession>("""
      insert into {access.possessions()} (line, from_mileage, to_mileage, starts_at, ends_at)
      values ({plan.line}, {plan.from_mileage}, {plan.to_mileage}, {plan.starts_at}, {plan.ends_at})
      returning *
      """))
      .view()
  )
}

fn list(_: SignedIn<Text>, paging: owned.Wanted<100>) -> Page<View> {
  page = db.page<Possession>(access.possessions(), "id", paging.page())
  Page { items: page.items.map(possession => possession.view()), next: page.next }
}

fn show(_: SignedIn<Text>, id: Int) -> View {
  error.found(db.find<Possession>(access.possessions(), id)).view()
}
