// Which names a line may be given.
import server/scenarios { Reply, becomes_true, checkpoint }
import ./scenes {
  add_planner, amend, ann_and_bo, blames, book, cancel, execute_together, id_of, log_in, mailed,
  night_of, skip_to, try_booking, with_server,
}

with scenarios

fn blames_line(reply: Reply) -> Bool {
  blames(reply, "line") and reply.text_at("error") == "line: needs one of A to Z, a to z or 0 to 9"
}

test "a line can't be booked or renamed with no letter or digit" {
  with_server(() => {
    planner = log_in("admin")
    id = book(planner, night_of("2027-05-19"))
    for name in ["\u{200B}", "\u{3164}", "-", " ", ""] {
      expect blames_line(try_booking(planner, night_of("2027-05-19", name)))
      expect blames_line(amend(planner, id, revision: 1, night_of("2027-05-19", name)))
    }

    for index, name in ["Llŷn Branch", "7"] {
      expect try_booking(planner, night_of("2027-05-20", name)).status() == 201
      expect amend(planner, id, revision: index + 1, night_of("2027-05-19", name)).status() == 200
    }
  })
}

test "an amendment blames a long name on `plan.line`, and checks for a letter before its id" {
  with_server(() => {
    (ann, _) = ann_and_bo()
    a = book(ann, night_of("2027-06-16", "Up Mn"))
    too_long = night_of("2027-06-16", "x".repeat(201))
    expect blames(try_booking(ann, too_long), "line")
    expect blames(amend(ann, a, revision: 1, too_long), "plan.line")
    expect blames_line(amend(ann, 999_999, revision: 1, night_of("2027-06-16", "-")))
  })
}

const blank: Str = "\u{200B}"

// Rows as an earlier release stored them: possession 1 is for June 16, and change 2 is a pending
// booking for March 10.
fn store_blank_names() {
  _ = add_planner("ann")
  execute_together([
    """
      insert into possession (
        revision, line, from_mileage, to_mileage, starts_at, ends_at, is_canceled, next_stage, next_due_at)
      values (
        0, {blank}, '1m 00ch', '2m 00ch', '2027-06-16 01:00Z', '2027-06-16 06:00Z', false,
        'provisional', '2027-03-20 00:00Z')
      """,
    "update possession set revision = 1",
    """
      insert into change (
        possession_id, status, revision, line, from_mileage, to_mileage, starts_at, ends_at, is_canceled, author_id)
      values
        (1, 'saved', 1, {blank}, '1m 00ch', '2m 00ch', '2027-06-16 01:00Z', '2027-06-16 06:00Z', false, {id_of("ann")}),
        (null, 'pending', 1, {blank}, '1m 00ch', '2m 00ch', '2027-03-10 01:00Z', '2027-03-10 06:00Z', false, {id_of("ann")})
      """,
  ])
}

test "a possession that's stored with a blank name gets its notices, and can be renamed or canceled" {
  cancels = each(true, false)
  with_server(() => {
    store_blank_names()
    expect log_in("ann").get("/possessions").text_at("items.0.plan.line") == blank
    expect scenes.listed_ids(log_in("ann"), "line=%E2%80%8B") == [1]

    since = checkpoint()
    skip_to("2027-03-20T00:00:00Z")
    expect becomes_true(
      5s,
      () => mailed(since) == ["Possession 1: provisional notice, version 1 ({blank})"],
    )

    ann = log_in("ann")
    expect blames_line(amend(ann, 1, revision: 1, night_of("2027-06-17", blank)))
    if cancels {
      expect cancel(ann, 1, revision: 1).json_at("is_canceled") == "true"
    } else {
      expect amend(ann, 1, revision: 1, night_of("2027-06-16")).text_at("plan.line") == "Up Main"
    }
  })
}

test "a pending change that's stored with a blank name is shown, and can be decided" {
  decision = each("sign-off", "reject")
  with_server(() => {
    store_blank_names()
    admin = log_in("admin")
    expect admin.get("/changes?status=pending").text_at("items.0.change.plan.line") == blank
    expect admin.post("/changes/2/{decision}", "").status() == 200
  })
}
