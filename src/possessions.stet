// The routes for possessions.
import json { Json }
import sql { Row }
import server/db { Tx }
import server/http { Created, SignedIn }
import server/row
import server/row_ids { Id }
import server/verbs { Verbs }
import ./access { Possessions }
import ./plans { Plan }

pub fn add_routes(edit router: http.Router<Text>) { router.change("POST /possessions", book) }

data Possession is Json, Row { id: Id<Possessions>, plan: Plan }
Possession is row_ids.Searchable { skip plan }

fn book(_: SignedIn<Text>, edit tx: Tx, plan: Plan) -> Created<Possession> {
  Created(row.required(tx.execute_one<Possession>("""
    insert into {access.possessions()} (line, from_mileage, to_mileage, starts_at, ends_at)
    values ({plan.line}, {plan.from_mileage}, {plan.to_mileage}, {plan.starts_at}, {plan.ends_at})
    returning *
    """)))
}
