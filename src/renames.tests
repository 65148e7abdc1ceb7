// Renaming a line. The first seven tests are the ticket's cases.
import time { Date }
import server/scenarios { Reply, TestClient, anonymous, becomes_true, checkpoint, wait }
import ./scenes {
  amend, ann_and_bo, booked, cancel, id_of, is_renamed, listed_ids, log_in, mailed, night_of,
  rename, saved_rows, sign_off, skip_to, with_server,
}

with scenarios

fn book(planner: TestClient, day: Str, line: Str = "Up Mn") -> Int {
  booked(planner, night_of(day, line))
}

// As in "Up Main 2".
fn line_and_revision(planner: TestClient, id: Int) -> Text {
  shown = planner.get("/possessions/{id}")
  "{shown.text_at("plan.line")} {shown.int_at("revision")}"
}

fn blames(reply: Reply, field: Str) -> Bool {
  reply.status() == 400 and reply.text_at("field") == field
}

test "a rename amends each possession on the line, however it's spelled, and no other" {
  with_server(() => {
    (ann, bo) = ann_and_bo()
    (a, b) = (book(ann, "2027-06-16"), book(ann, "2027-06-17", " up  MN"))
    c = book(ann, "2027-06-16", "Down Mn")
    expect is_renamed(rename(bo), [a, b], [])

    for (id, day) in [(a, "2027-06-16"), (b, "2027-06-17")] {
      plan = night_of(day, "Up Main").replace(":00Z", ":00.000Z")
      shown = ann.get("/possessions/{id}")
      expect shown.int_at("revision") == 2 and shown.json_at("plan") == plan

      history = ann.get("/changes?possession_id={id}")
      expect history.int_at("items.size") == 2 and history.text_at("items.1.status") == "saved"
      expect history.text_at("items.1.change.author_id") == id_of("bo")
      expect history.json_at("items.1.change.plan") == plan
    }

    expect line_and_revision(ann, c) == "Down Mn 1"
    expect listed_ids(ann, "line=up%20main") == [a, b]

    stale = amend(ann, a, revision: 1, night_of("2027-06-18"))
    expect stale.status() == 409 and stale.text_at("code") == "out_of_date"
    expect is_renamed(rename(bo), [], [])
  })
}

test "a rename mails nothing, and the next notice has the new name" {
  with_server(() => {
    (ann, bo) = ann_and_bo()
    since = checkpoint()
    a = book(ann, "2027-03-10")
    first = "Possession {a}: provisional notice, version 1 (Up Mn)"
    expect becomes_true(5s, () => mailed(since) == [first])

    expect is_renamed(rename(bo), [a], [])
    wait(1m)
    expect mailed(since) == [first]

    skip_to("2027-01-23T00:00:00Z")
    second = "Possession {a}: confirmed notice, version 1 (Up Main)"
    expect becomes_true(5s, () => mailed(since) == [first, second])
    expect log_in("ann").get("/notices").text_at("items.0.body").contains("Line:         Up Mn\n")
  })
}

test "a rename can tidy a line's capitals, and leaves alone what's already right" {
  with_server(() => {
    (ann, bo) = ann_and_bo()
    (a, b) = (book(ann, "2027-06-16", "Up Main"), book(ann, "2027-06-17", "UP MAIN"))
    expect is_renamed(rename(bo, "up main", "Up Main"), [b], [])
    expect [a, b].map(id => line_and_revision(ann, id)) == ["Up Main 1", "Up Main 2"]
  })
}

test "a possession with a change pending isn't renamed until that's decided" {
  with_server(() => {
    (ann, bo) = ann_and_bo()
    (a, b) = (book(ann, "2027-06-16"), book(ann, "2027-06-17"))
    held = amend(ann, a, revision: 1, night_of("2027-01-13", "Up Mn"))
    expect held.status() == 202
    expect is_renamed(rename(bo), [b], [a])

    path = "/changes/{held.int_at("id")}"
    expect ann.get(path).text_at("status") == "pending"
    expect ann.get(path).text_at("change.plan.line") == "Up Mn"
    expect ann.post("{path}/reject", "").status() == 200
    expect is_renamed(rename(bo), [a], [])
  })
}

test "a possession that's canceled or over keeps its name, and isn't listed" {
  with_server(() => {
    (ann, bo) = ann_and_bo()
    a = book(ann, "2027-06-16")
    expect cancel(ann, a, revision: 1).status() == 200
    held = ann.post("/possessions", night_of("2027-01-02", "Up Mn"))
    b = sign_off(bo, held.int_at("id")).int_at("possession_id")

    expect is_renamed(rename(bo), [], [])
    expect [a, b].map(id => line_and_revision(ann, id)) == ["Up Mn 2", "Up Mn 1"]
  })
}

test "a rename lists every possession, even more than a page" {
  set_time_limit(120s)
  with_server(() => {
    (ann, bo) = ann_and_bo()
    first = Date { year: 2027, month: 6, day: 16 }
    var ids = List<Int>()
    for days in 0..250 {
      ids.push(book(ann, "{Date.from_day_number(first.day_number() + days)}"))
    }

    expect is_renamed(rename(bo), ids.sorted(), [])
    expect listed_ids(ann, "line=up%20mn").is_empty()
  })
}

test "a rename with a bad name, or without a login, changes nothing" {
  with_server(() => {
    (ann, bo) = ann_and_bo()
    a = book(ann, "2027-06-16")
    before = saved_rows()
    for name in ["-", "x".repeat(201), "", "Up\nMain", "Up\u{0}Main"] {
      expect blames(rename(bo, to: name), "to")
    }

    for name in ["  ", "x".repeat(201), "", "Up\nMn", "Up\u{0}Mn"] {
      expect blames(rename(bo, from: name), "from")
    }

    expect blames(bo.post("/lines/rename", `{"from":"Up Mn"}`), "to")
    expect blames(bo.post("/lines/rename", `{"from":null,"to":"Up Main"}`), "from")
    expect rename(anonymous()).status() == 401
    expect saved_rows() == before and line_and_revision(ann, a) == "Up Mn 1"
  })
}
