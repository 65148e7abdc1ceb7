import sql
import server/scenarios { anonymous }
import server/test_db
import ./scenes { add_planner, amend, log_in, plan_on, sign_off, with_server }

with scenarios

// Runs statements as one transaction, as a faulty route might, and returns why it was refused.
fn refusal_of(statements: [Sql]) -> Text {
  with db.Pool = db.new_pool(), db.Db = test_db.of_scene() {
    db.transaction(tx => {
      for statement in statements { tx.execute(db.unchecked(statement)) }
    }) catch e {
      return if e.cause is :constraint(name) | :duplicate(name) { copy name } else { "{e}" }
    }
  }

  "it was saved"
}

const take_change: Sql = "update possession set revision = 2, line = 'Down Main'"
const copy_final: Sql = """
  insert into notice (possession_id, stage, version, due_on, change_id, subject, body)
  select possession_id, stage, version + 1, due_on, change_id, subject, body from notice where id = 3
  """

test "the database refuses a write that breaks a rule" {
  with_server(() => {
    // Change 1 booked a frozen possession, and change 2 is pending.
    ann = add_planner("ann")
    _ = ann.post("/possessions", plan_on("2027-03-10"))
    expect sign_off(log_in("admin"), 1).status() == 200
    expect amend(ann, 1, revision: 1, plan_on("2027-03-10", "Down Main")).status() == 202

    expect refusal_of([take_change]).contains("possession_is_as_last_changed")
    expect refusal_of(["update possession set line = 'Down Main'"])
      .contains("possession_is_as_last_changed")
    expect refusal_of([take_change, "update change set status = 'saved' where id = 2"])
      .contains("frozen_change_is_signed_off")
    expect refusal_of([
      "update change set status = 'signed_off', decided_by = author_id where id = 2",
    ]).contains("signer_is_not_author")
    expect refusal_of([
      take_change,
      "update change set status = 'signed_off', decided_by = (select decided_by from change where id = 1) where id = 2",
    ]).contains("signed_off_change_is_reissued")
    expect refusal_of(["update possession set reached = null"]).contains("freeze_is_for_good")
    expect refusal_of(["update change set decided_at = null where id = 1"])
      .contains("decision_is_final")
    expect refusal_of([copy_final]).contains("change_is_reissued_once")
    expect refusal_of(["update notice set stage = 'confirmed' where id = 1"])
      .contains("version_is_issued_once")
  })
}
