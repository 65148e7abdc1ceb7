// The tables, and the rules that Postgres itself enforces on them.
import server/db
import server/idempotency_sql
import server/jobs_sql
import server/members_sql
import server/session_sql

pub type Migrations {}

// At startup the server runs any of these that it hasn't run before. To change a table, add a step
// at the end, and never edit one that has been released.
pub Migrations is db.Schema {
  steps = [
    db.app_id("91eb1ea56b1c9659"),
    members_sql.create_table,
    session_sql.create_table,
    idempotency_sql.create_table,
    jobs_sql.create_calls_table,
    members_sql.create_reset_table,
    db.step(
      "create_possession",
      """
        create table possession (
          id bigserial primary key,
          revision bigint not null,
          line text not null,
          from_mileage text not null,
          to_mileage text not null,
          starts_at timestamptz not null,
          ends_at timestamptz not null,
          is_canceled boolean not null,
          next_stage text,
          reached text,
          next_due_at timestamptz);
        create index possession_by_due_time on possession (next_due_at, id)
          where next_due_at is not null
        """,
    ),
    db.step(
      "create_change",
      """
        create table change (
          id bigserial primary key,
          possession_id bigint references possession,
          status text not null,
          revision bigint not null,
          line text not null,
          from_mileage text not null,
          to_mileage text not null,
          starts_at timestamptz not null,
          ends_at timestamptz not null,
          is_canceled boolean not null,
          author_id text not null references st_member,
          proposed_at timestamptz not null default now(),
          decided_by text references st_member,
          decided_at timestamptz);
        create index change_by_possession on change (possession_id, id);
        create index change_by_status on change (status, id);
        create unique index one_change_pending on change (possession_id) where status = 'pending'
        """,
    ),
    db.step(
      "create_notice",
      """
        create table notice (
          id bigserial primary key,
          possession_id bigint not null references possession,
          stage text not null,
          version bigint not null,
          due_on date not null,
          change_id bigint constraint change_is_reissued_once unique references change,
          issued_at timestamptz not null default now(),
          subject text not null,
          body text not null,
          mail_key uuid not null default gen_random_uuid(),
          status text not null default 'queued',
          attempt text,
          constraint version_is_issued_once unique (possession_id, stage, version));
        create index notice_by_status on notice (status, id)
        """,
    ),
  ]
}
