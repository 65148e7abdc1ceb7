import tasks
import server/scenarios { TestClient, becomes_true, checkpoint, set_peer, wait }
import ./scenes { book, log_in, mailed, skip_to, with_server }

with scenarios

fn first_notice_becomes(planner: TestClient, status: Str) -> Bool {
  becomes_true(1m, () => planner.get("/notices?status={status}").contains(`"id":1,`))
}

test "a notice whose answer was lost is resent only on request, once, with the same Message-ID" {
  with_server(() => {
    (planner, since) = (log_in("admin"), checkpoint())
    set_peer("smtp", :drop)
    _ = book(planner, "2027-05-19")
    expect first_notice_becomes(planner, "unconfirmed")
    set_peer("smtp", :ok)
    wait(1m)
    expect mailed(since).size == 1

    statuses = tasks.map_index(2, _ => planner.post("/notices/1/resend", "").status())
    expect statuses.sorted() == [204, 409]
    expect first_notice_becomes(planner, "sent")
    [first, second] = since.outgoing_calls("MAIL") else panic("expected two mails")
    expect first.header("message-id") == second.header("message-id")

    expect planner.post("/notices/1/resend", "").status() == 409
    expect planner.post("/notices/1/dismiss", "").status() == 409
  })
}

test "a refused notice doesn't hold up the next, and can't be resent after it" {
  with_server(() => {
    set_peer("smtp", :status(550))
    _ = book(log_in("admin"), "2027-05-19")
    expect first_notice_becomes(log_in("admin"), "refused")

    since = checkpoint()
    set_peer("smtp", :ok)
    skip_to("2027-04-03T12:00:00Z")
    expect becomes_true(1m, () => mailed(since).size == 1)

    planner = log_in("admin")
    expect planner.post("/notices/1/resend", "").contains("superseded")
    expect planner.post("/notices/1/dismiss", "").status() == 204
    expect planner.get("/notices?status=refused").int_at("items.size") == 0
  })
}
