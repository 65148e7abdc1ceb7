// The tables that a statement may name. Planners work together, so they all reach every row.
import sql
import server/owned
import server/row_ids
import server/tables

pub type Possessions {}
Possessions is tables.Shared { name = "possession" }

pub Possessions is row_ids.Table {
  Key = Int
  fn column() -> row_ids.Column { Possessions.whole().ids_in("id") }
}

pub fn possessions() -> sql.Writable<Possessions, sql.Everyone> { Possessions.rows() }
pub fn possession_table() -> owned.Whole<Possessions, tables.Nobody> { Possessions.whole() }

pub type Notices {}
Notices is tables.Shared { name = "notice" }

pub fn notices() -> sql.Writable<Notices, sql.Everyone> { Notices.rows() }

pub type Changes {}
Changes is tables.Shared { name = "change" }

pub Changes is row_ids.Table {
  Key = Int
  fn column() -> row_ids.Column { Changes.whole().ids_in("id") }
}

pub fn changes() -> sql.Writable<Changes, sql.Everyone> { Changes.rows() }
