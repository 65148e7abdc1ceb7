// The tables, and the rules that Postgres itself enforces on them.
//
// The steps below are a history, and some have been replaced, so this list has what's in force
// today. Each is defined by the step with its name, or else by the one in brackets. A test in
// database.tests compares these names with a migrated database.
//
// Rules about a possession
//   possession_starts_unbooked       It's inserted at revision 0.
//   possession_is_revised_in_turn    It changes one revision at a time, until it's canceled.
//   possession_is_as_last_changed    It matches the accepted change with its revision.
//   frozen_change_is_signed_off      A change needs a sign-off once the final notice is issued.
//   late_change_is_signed_off        So does one into or out of a week whose freeze has begun.
//   freeze_is_for_good               It never forgets that its final notice was issued.
//   no_new_clash                     It never gains a clash. [no_new_clash_in_a_statement]
//
// Rules about a change
//   revision_counts_from_one         None is for revision 0.
//   revision_is_made_once            A revision has at most one that's accepted. [create_change]
//   one_change_pending               A possession has at most one that's pending. [create_change]
//   signer_is_not_author             Its author can't sign it off. [create_change]
//   lapsed_change_is_not_signed_off  It can only be rejected once its time has run out.
//   sign_off_has_final_reissue       It has a final notice as its reissue just if it's signed off.
//   change_is_as_proposed            An update can only sign it off or reject it.
//   decision_is_final                It can only be updated while it's pending.
//   change_is_kept                   It's never deleted.
//
// Rules about a notice
//   version_is_issued_once           No version is recorded twice. [create_notice]
//   change_is_reissued_once          No change has two reissues. [create_notice]
//   notice_is_not_early              Only a reissue comes before its due date.
//   notice_starts_queued             It's inserted as `queued`.
//   notice_status_may_follow         Its status only changes as a try or a planner would change it.
//   latest_notice_keeps_waiting      The latest isn't dismissed while it's `queued` or `refused`.
//                                    [latest_refused_notice_keeps_waiting]
//   notice_is_as_issued              Only its delivery status can be edited.
//   notice_is_kept                   It's never deleted.
//
// Rules about an account
//   an_admin_stays_enabled           The last enabled admin can't be disabled, or lose the role.
//
// Functions for statements and triggers to call
//   line_key                         Names with the same key are one line. [create_track_functions]
//   in_chains                        A mileage as a number. [create_track_functions]
//   clash                            Whether two possessions clash. [no_new_clash]
//   footprint                        What the GiST index holds for a possession. [create_has_clash]
//   has_clash                        Whether a possession clashes with any. [create_has_clash]
//   clashing_with                    The possessions that one clashes with. [create_clashing_with]
//
// Functions that run as triggers
//   check_no_new_clash               Enforces no_new_clash. [no_new_clash_in_a_statement]
//   check_notice_is_superseded       Enforces latest_notice_keeps_waiting.
//                                    [latest_notice_keeps_waiting]
//   clear_is_clashing                Keeps `is_clashing` up to date. [fill_is_clashing]
import server/db
import server/db_rules
import server/idempotency_sql
import server/jobs_sql
import server/members_sql
import server/session_sql

pub type Migrations {}

// At startup the server runs any of these that it hasn't run before. To change a table, add a step
// at the end, and never edit one that has been released.
pub Migrations is db.Schema {
  steps = [
    db.app_id("91eb1ea56b1c9659"),
    members_sql.create_table,
    session_sql.create_table,
    idempotency_sql.create_table,
    jobs_sql.create_calls_table,
    members_sql.create_reset_table,
    db.step(
      "create_possession",
      """
        create table possession (
          id bigserial primary key,
          revision bigint not null,
          line text not null,
          from_mileage text not null,
          to_mileage text not null,
          starts_at timestamptz not null,
          ends_at timestamptz not null,
          is_canceled boolean not null,
          next_stage text,
          reached text,
          next_due_at timestamptz);
        create index possession_by_due_time on possession (next_due_at, id)
          where next_due_at is not null
        """,
    ),
    db.step(
      "create_change",
      """
        create table change (
          id bigserial primary key,
          possession_id bigint references possession,
          status text not null,
          revision bigint not null,
          line text not null,
          from_mileage text not null,
          to_mileage text not null,
          starts_at timestamptz not null,
          ends_at timestamptz not null,
          is_canceled boolean not null,
          author_id text not null references st_member,
          proposed_at timestamptz not null default now(),
          decided_by text references st_member,
          decided_at timestamptz,
          constraint signer_is_not_author
            check (status <> 'signed_off' or (decided_by is not null and decided_by <> author_id)));
        create index change_by_possession on change (possession_id, id);
        create index change_by_status on change (status, id);
        create unique index revision_is_made_once on change (possession_id, revision)
          where status in ('saved', 'signed_off');
        create unique index one_change_pending on change (possession_id) where status = 'pending'
        """,
    ),
    db.step(
      "create_notice",
      """
        create table notice (
          id bigserial primary key,
          possession_id bigint not null references possession,
          stage text not null,
          version bigint not null,
          due_on date not null,
          change_id bigint constraint change_is_reissued_once unique references change,
          issued_at timestamptz not null default now(),
          subject text not null,
          body text not null,
          mail_key uuid not null default gen_random_uuid(),
          status text not null default 'queued',
          attempt text,
          constraint version_is_issued_once unique (possession_id, stage, version));
        create index notice_by_status on notice (status, id)
        """,
    ),

    // lifecycle.stet proves what a change may do. These rules check what the code around it saves.
    db_rules.always(
      "possession_is_as_last_changed",
      "possession",
      """
        exists (
          select 1 from change
          where change.possession_id = possession.id and change.revision = possession.revision
            and change.status in ('saved', 'signed_off')
            and change.line = possession.line and change.is_canceled = possession.is_canceled
            and change.from_mileage = possession.from_mileage
            and change.to_mileage = possession.to_mileage
            and change.starts_at = possession.starts_at and change.ends_at = possession.ends_at)
        """,
    ),
    db_rules.on_update(
      "frozen_change_is_signed_off",
      "possession",
      """
        new.revision = old.revision or new.reached is distinct from 'final' or exists (
          select 1 from change
          where change.possession_id = new.id and change.revision = new.revision
            and change.status = 'signed_off')
        """,
    ),
    db_rules.on_update(
      "freeze_is_for_good",
      "possession",
      "old.reached is distinct from 'final' or new.reached = 'final'",
    ),
    db_rules.on_update("decision_is_final", "change", "old.status = 'pending'"),

    // REPLACED by the step sign_off_has_final_reissue.
    db_rules.always(
      "signed_off_change_is_reissued",
      "change",
      "status <> 'signed_off' or exists (select 1 from notice where notice.change_id = change.id)",
    ),

    // The freeze goes by the date too, since the final notice may be late, or not yet issued for a
    // possession that's being booked or moved. 1969-12-27 was a Saturday, and 14 days is the final
    // notice's lead time in calendar.stet.
    db_rules.on_update(
      "late_change_is_signed_off",
      "possession",
      """
        new.revision = old.revision
        or now() at time zone 'Europe/London' + interval '14 days' < date_bin(
          '7 days', least(old.starts_at, new.starts_at) at time zone 'Europe/London', '1969-12-27')
        or exists (
          select 1 from change
          where change.possession_id = new.id and change.revision = new.revision
            and change.status = 'signed_off')
        """,
    ).ignorable(),

    // The rules about the freeze look at each step to a new revision. These leave no other way to
    // book a possession or to alter it.
    db.step(
      "revision_counts_from_one",
      "alter table change add constraint revision_counts_from_one check (revision >= 1)",
    ).ignorable(),
    db_rules.on_insert("possession_starts_unbooked", "possession", "new.revision = 0").ignorable(),
    db_rules.on_update(
      "possession_is_revised_in_turn",
      "possession",
      """
        (new.revision = old.revision + 1 and not old.is_canceled)
        or (new.revision, new.line, new.from_mileage, new.to_mileage,
            new.starts_at, new.ends_at, new.is_canceled)
          = (old.revision, old.line, old.from_mileage, old.to_mileage,
            old.starts_at, old.ends_at, old.is_canceled)
        """,
    ).ignorable(),

    // What a signer saw, and what readers were told, can't be altered or removed.
    db_rules.on_update(
      "change_is_as_proposed",
      "change",
      """
        new.status in ('signed_off', 'rejected')
        and (old.possession_id is null or new.possession_id = old.possession_id)
        and (new.id, new.revision, new.line, new.from_mileage, new.to_mileage,
            new.starts_at, new.ends_at, new.is_canceled, new.author_id, new.proposed_at)
          = (old.id, old.revision, old.line, old.from_mileage, old.to_mileage,
            old.starts_at, old.ends_at, old.is_canceled, old.author_id, old.proposed_at)
        """,
    ).ignorable(),
    db_rules.on_update(
      "notice_is_as_issued",
      "notice",
      """
        (new.id, new.possession_id, new.stage, new.version, new.due_on,
            new.issued_at, new.subject, new.body, new.mail_key)
          = (old.id, old.possession_id, old.stage, old.version, old.due_on,
            old.issued_at, old.subject, old.body, old.mail_key)
        and new.change_id is not distinct from old.change_id
        """,
    ).ignorable(),
    db_rules.on_delete("change_is_kept", "change", "false").ignorable(),
    db_rules.on_delete("notice_is_kept", "notice", "false").ignorable(),

    // A change has a final notice as its reissue if it was signed off, and not otherwise.
    db_rules.always(
      "sign_off_has_final_reissue",
      "change",
      """
        (status = 'signed_off') = exists (
          select 1 from notice
          where notice.change_id = change.id and notice.possession_id = change.possession_id
            and notice.stage = 'final')
        """,
    ).ignorable(),
    db_rules.drop("signed_off_change_is_reissued").ignorable(),
    db.step(
      "notice_is_not_early",
      """
        alter table notice add constraint notice_is_not_early
          check (change_id is not null or due_on <= (issued_at at time zone 'Europe/London')::date)
        """,
    ).ignorable(),
    db_rules.on_insert("notice_starts_queued", "notice", "new.status = 'queued'").ignorable(),

    // REPLACED by the step notice_status_may_follow.
    db_rules.on_update(
      "notice_status_is_in_order",
      "notice",
      """
        (new.status = old.status and new.attempt is not distinct from old.attempt)
        or (old.status, new.status) in (('queued', 'sending'), ('sending', 'queued'))
        or (old.status in ('queued', 'sending') and new.status in ('sent', 'unconfirmed', 'refused'))
        or (old.status in ('unconfirmed', 'refused') and new.status in ('queued', 'dismissed'))
        """,
    ).ignorable(),

    // A booking or an amendment whose time ran out while it waited can only be rejected.
    db_rules.on_update(
      "lapsed_change_is_not_signed_off",
      "change",
      """
        new.status = 'rejected' or old.is_canceled
        or old.ends_at <= old.proposed_at or now() < old.ends_at
        """,
    ).ignorable(),

    // 1 is the admin's role in accounts.stet.
    db_rules.on_update(
      "an_admin_stays_enabled",
      "st_member",
      """
        old.role < 1 or old.disabled
        or exists (select 1 from st_member admin where admin.role >= 1 and not admin.disabled)
        """,
    ).ignorable(),

    // PARTLY REPLACED. The function is in force, but today's trigger is in the step
    // latest_refused_notice_keeps_waiting.
    db.step(
      "latest_notice_keeps_waiting",
      """
        create function check_notice_is_superseded() returns trigger language plpgsql as $$
        begin
          if not exists (select 1 from notice where possession_id = new.possession_id and id > new.id) then
            raise check_violation using constraint = 'latest_notice_keeps_waiting';
          end if;
          return null;
        end $$;
        create trigger latest_notice_keeps_waiting after update on notice for each row
          when (old.status = 'queued' and new.status = 'dismissed')
          execute function check_notice_is_superseded()
        """,
    ).ignorable(),

    // Which statuses may follow which. A try's outcome is taken even if the notice wasn't marked as
    // `sending`, because refusing to record a mail that has gone would have it sent again.
    db_rules.on_update(
      "notice_status_may_follow",
      "notice",
      """
        (new.status = old.status and new.attempt is not distinct from old.attempt)
        or (old.status, new.status) in (('queued', 'sending'), ('sending', 'queued'), ('queued', 'dismissed'))
        or (old.status in ('queued', 'sending') and new.status in ('sent', 'unconfirmed', 'refused'))
        or (old.status in ('unconfirmed', 'refused') and new.status in ('queued', 'dismissed'))
        """,
    ).ignorable(),
    db_rules.drop("notice_status_is_in_order").ignorable(),

    // Names with the same key are the same line. Under "C", `lower` only changes A to Z.
    db.step(
      "create_track_functions",
      """
        create function line_key(line text) returns text immutable parallel safe
          return lower(btrim(regexp_replace(line, '  +', ' ', 'g'), ' ') collate "C");
        create function in_chains(mileage text) returns integer immutable parallel safe
          return split_part(mileage, 'm ', 1)::integer * 80
            + rtrim(split_part(mileage, 'm ', 2), 'ch')::integer
        """,
    ).ignorable(),

    // Lookups sort by `id + 0`, which only this index can give them. With a plain `id`, Postgres
    // may walk the primary key and work out every row's key, which is 30 times slower.
    db.step(
      "index_possession_by_line",
      """
        create index concurrently if not exists possession_by_line on possession (
          line_key(line), (id + 0), ends_at, starts_at, in_chains(from_mileage), in_chains(to_mileage), is_canceled)
        """,
    ),

    // PARTLY REPLACED. The function `clash` is in force, and clashes.stet says what it has to agree
    // with. Today's trigger and `check_no_new_clash` are in the step no_new_clash_in_a_statement.
    db.step(
      "no_new_clash",
      """
        create function clash(other possession, it possession) returns boolean immutable parallel safe
          return other.id <> it.id and not other.is_canceled and not it.is_canceled
            and line_key(other.line) = line_key(it.line)
            and in_chains(other.from_mileage) <= in_chains(it.to_mileage)
            and in_chains(other.to_mileage) >= in_chains(it.from_mileage)
            and other.starts_at < it.ends_at and other.ends_at > it.starts_at;
        create function check_no_new_clash() returns trigger language plpgsql as $$
        begin
          if exists (
            select 1 from possession other
            where clash(other, new) and (old.revision = 0 or not clash(other, old))
          ) then
            raise exclusion_violation using constraint = 'no_new_clash';
          end if;
          return null;
        end $$;
        create trigger no_new_clash after update on possession for each row
          when (new.revision <> old.revision and not new.is_canceled)
          execute function check_no_new_clash()
        """,
    ).ignorable(),

    // A footprint is a box of time by mileage, and a line's hash gives it a band of its own. That
    // only narrows the search. The settings and `is true` keep Postgres from searching another way.
    db.step(
      "create_has_clash",
      """
        create function footprint(it possession) returns box immutable parallel safe
          return box(
            point(date_part('epoch', it.starts_at - 'epoch'), in_chains(it.from_mileage)),
            point(date_part('epoch', it.ends_at - 'epoch'), in_chains(it.to_mileage) + 0.5))
            + point(0, hashtext(line_key(it.line)) * 1e6::float8);
        create function has_clash(possession_id bigint) returns boolean stable
          set enable_seqscan = off set enable_bitmapscan = off
          return exists (
            select 1 from possession it, possession other
            where it.id = possession_id and not other.is_canceled
              and footprint(other) && footprint(it) and clash(other, it) is true)
        """,
    ).ignorable(),
    db.step(
      "index_possession_by_footprint",
      """
        create index concurrently if not exists possession_by_footprint on possession
          using gist (footprint(possession)) where not is_canceled
        """,
    ),

    // Whether each possession has a clash. None can gain one now, so it's set once, and cleared by
    // the change that ends its last. Adding the trigger first holds off writes during the fill.
    db.step(
      "add_is_clashing",
      "alter table possession add column is_clashing boolean not null default false",
    ).ignorable(),
    db.step(
      "fill_is_clashing",
      """
        create function clear_is_clashing() returns trigger language plpgsql as $$
        begin
          update possession set is_clashing = false where id = new.id and not has_clash(id);
          update possession other set is_clashing = false
          where clash(other, old) and not clash(other, new) and not has_clash(other.id);
          return null;
        end $$;
        create trigger clear_is_clashing after update on possession for each row
          when (old.is_clashing and new.revision <> old.revision)
          execute function clear_is_clashing();
        do $$ begin
          update possession set is_clashing = true where has_clash(id);
          if found then analyze possession; end if;
        end $$
        """,
    ).ignorable(),

    // For many searches at once, since each by `possession_by_line` would walk its whole line.
    db.step(
      "create_clashing_with",
      """
        create function clashing_with(it possession) returns setof possession language sql stable rows 1
          set enable_seqscan = off set enable_bitmapscan = off as $$
          select * from possession other
          where not other.is_canceled and footprint(other) && footprint(it) and clash(other, it) is true
        $$
        """,
    ).ignorable(),

    // A possession may keep a clash that it has, but can't gain one. At revision 0 it isn't booked
    // yet, so it has none. This also stops an earlier build, which makes no check of its own.
    //
    // Each pair is compared with how both were before the statement, so two that move together keep
    // their clash. For several rows, the lines are first read by the B-tree, since through a GiST
    // index Postgres can miss a race for the track, and `execute` has the joins planned for this
    // many rows.
    db.step(
      "no_new_clash_in_a_statement",
      """
        create or replace function check_no_new_clash() returns trigger language plpgsql as $$
        declare
          was possession;
          it possession;
          has_new_clash boolean;
        begin
          if (select count(*) from after) <= 1 then
            select * into was from before;
            select * into it from after;
            if it.revision <> was.revision and not it.is_canceled then
              has_new_clash := exists (
                select 1 from possession other
                where clash(other, it) and (was.revision = 0 or not clash(other, was)));
            end if;
          elsif exists (select id, revision from after except select id, revision from before) then
            perform count(*) from possession
            where line_key(line) = any(array(select distinct line_key(line) from after));
            execute '
              select count(*) > 0 from before was join after it using (id)
                cross join clashing_with(it) other
                left join before other_was on other_was.id = other.id
              where it.revision <> was.revision and (was.revision = 0
                or not case when other_was.id is null then clash(other, was) else clash(other_was, was) end)'
              into has_new_clash;
          end if;
          if has_new_clash then
            raise exclusion_violation using constraint = 'no_new_clash';
          end if;
          return null;
        end $$;
        drop trigger no_new_clash on possession;
        create trigger no_new_clash after update on possession
          referencing old table as before new table as after
          for each statement execute function check_no_new_clash()
        """,
    ).ignorable(),

    // A possession's latest notice can only be dismissed if it may have arrived. This is a plain
    // trigger, since a rule with a subquery would slow every write of a notice.
    db.step(
      "latest_refused_notice_keeps_waiting",
      """
        create or replace trigger latest_notice_keeps_waiting after update on notice for each row
          when (old.status in ('queued', 'refused') and new.status = 'dismissed')
          execute function check_notice_is_superseded()
        """,
    ).ignorable(),
  ]
}
