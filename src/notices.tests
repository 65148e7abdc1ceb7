import tasks
import server/scenarios { TestClient, becomes_true, checkpoint, set_peer, wait }
import ./scenes {
  amend, ann_and_bo, book, cancel, is_conflict, is_renamed, log_in, mailed, night_of, rename,
  skip_to, with_server,
}

with scenarios

fn first_notice_becomes(planner: TestClient, status: Str) -> Bool {
  becomes_true(1m, () => planner.get("/notices?status={status}").contains(`"id":1,`))
}

test "a notice whose answer was lost is resent only on request, once, with the same Message-ID" {
  with_server(() => {
    (planner, since) = (log_in("admin"), checkpoint())
    set_peer("smtp", :drop)
    _ = book(planner, night_of("2027-05-19"))
    expect first_notice_becomes(planner, "unconfirmed")
    set_peer("smtp", :ok)
    wait(1m)
    expect mailed(since).size == 1

    statuses = tasks.map_index(2, _ => planner.post("/notices/1/resend", "").status())
    expect statuses.sorted() == [204, 409]
    expect first_notice_becomes(planner, "sent")
    [first, second] = since.outgoing_calls("MAIL") else panic("expected two mails")
    expect first.header("message-id") == second.header("message-id")

    expect planner.post("/notices/1/resend", "").status() == 409
    expect planner.post("/notices/1/dismiss", "").status() == 409
  })
}

test "a refused notice doesn't hold up the next, and can't be resent after it" {
  with_server(() => {
    set_peer("smtp", :status(550))
    _ = book(log_in("admin"), night_of("2027-05-19"))
    expect first_notice_becomes(log_in("admin"), "refused")

    since = checkpoint()
    set_peer("smtp", :ok)
    skip_to("2027-04-03T12:00:00Z")
    expect becomes_true(1m, () => mailed(since).size == 1)

    planner = log_in("admin")
    expect planner.post("/notices/1/resend", "").contains("superseded")
    expect planner.post("/notices/1/dismiss", "").status() == 204
    expect planner.get("/notices?status=refused").int_at("items.size") == 0
  })
}

test "a rename doesn't replace a refused notice, which is resent with the old name" {
  with_server(() => {
    (ann, bo) = ann_and_bo()
    set_peer("smtp", :status(550))
    a = book(ann, night_of("2027-03-10", "Up Mn"))
    expect first_notice_becomes(ann, "refused")

    since = checkpoint()
    set_peer("smtp", :ok)
    expect is_renamed(rename(bo), [a], [])
    expect is_conflict(ann.post("/notices/1/dismiss", ""), "must_resend")
    expect ann.post("/notices/1/resend", "").status() == 204
    resent = "Possession {a}: provisional notice, version 1 (Up Mn)"
    expect becomes_true(5s, () => mailed(since) == [resent])

    expect cancel(ann, a, revision: 2).status() == 200
    canceled = "CANCELED Possession {a}: provisional notice, version 2 (Up Main)"
    expect becomes_true(5s, () => mailed(since) == [resent, canceled])
  })
}

test "an unconfirmed notice that a later one has replaced can only be dismissed, and only once" {
  with_server(() => {
    (ann, _) = ann_and_bo()
    set_peer("smtp", :drop)
    a = book(ann, night_of("2027-03-10", "Up Mn"))
    expect first_notice_becomes(ann, "unconfirmed")

    set_peer("smtp", :ok)
    expect amend(ann, a, revision: 1, night_of("2027-03-11", "Up Mn")).status() == 200
    expect becomes_true(1m, () => ann.get("/notices/2").text_at("status") == "sent")
    expect ann.get("/notices/2").int_at("version") == 2

    expect is_conflict(ann.post("/notices/1/resend", ""), "superseded")
    expect ann.post("/notices/1/dismiss", "").status() == 204
    for action in ["resend", "dismiss"] {
      expect is_conflict(ann.post("/notices/1/{action}", ""), "nothing_to_settle")
    }
  })
}
