import server/scenarios { becomes_true, consistently, kill, start }
import ./scenes {
  add_planner, amend, book, cancel, column, log_in, night_of, notices_of, sign_off, skip_to,
  stall_scheduler, with_server,
}

with scenarios

test "each notice is issued at midnight on its due day, and not a moment before" {
  with_server(() => {
    id = book(log_in("admin"), night_of("2027-06-16"))
    var expected = List<Text>()
    for (eve, notice) in [
      ("2027-03-19T23:59:55Z", "provisional 1"),
      ("2027-04-30T22:59:55Z", "confirmed 1"),  // The clocks have gone forward.
      ("2027-05-28T22:59:55Z", "final 1"),
    ] {
      skip_to(eve)
      expect consistently(4s, () => notices_of(id) == expected)
      expected.push(notice)
      expect becomes_true(5s, () => notices_of(id) == expected)
    }

    skip_to("2027-12-01T00:00:00Z")
    expect consistently(5s, () => notices_of(id) == expected)
  })
}

test "notices that fell due while the server was off are issued when it starts" {
  with_server(() => {
    id = book(log_in("admin"), night_of("2027-06-16"))
    kill()
    skip_to("2027-05-10T12:00:00Z")
    start([])
    expect becomes_true(5s, () => notices_of(id) == ["provisional 1", "confirmed 1"])

    listed = log_in("admin").get("/notices?possession_id={id}")
    expect listed.text_at("items.0.due_on") == "2027-03-20"
    expect listed.text_at("items.1.due_on") == "2027-05-01"
  })
}

test "a notice that the scheduler is late with goes before a change, and shows the old plan" {
  (day, due_on) = each(("2027-12-01", "2027-09-04"), ("2027-06-17", "2027-03-20"))
  with_server(() => {
    id = book(log_in("admin"), night_of("2027-06-16"))
    stall_scheduler()
    skip_to("2027-03-20T12:00:00Z")
    moved = amend(log_in("admin"), id, revision: 1, night_of(day, "Down Main"))
    expect moved.status() == 200
    expect column("select subject || ' ' || due_on from notice order by id") == [
      "Possession 1: provisional notice, version 1 (Up Main) 2027-03-20",
      "Possession 1: provisional notice, version 2 (Down Main) {due_on}",
    ]
  })
}

test "a possession is frozen on its day, and skips no notice, however late the scheduler is" {
  with_server(() => {
    id = book(add_planner("ann"), night_of("2027-06-16"))
    stall_scheduler()
    skip_to("2027-05-29T12:00:00Z")
    held = cancel(log_in("ann"), id, revision: 1)
    expect held.status() == 202 and notices_of(id).is_empty()
    expect sign_off(log_in("admin"), held.int_at("id")).status() == 200
    expect notices_of(id) == ["provisional 1", "confirmed 1", "final 1", "final 2"]
  })
}

test "a notice gives the line, the mileages and the local times" {
  with_server(() => {
    planner = log_in("admin")
    id = book(planner, night_of("2027-05-19"))
    expect becomes_true(5s, () => notices_of(id) == ["provisional 1"])
    expect planner.get("/notices?possession_id={id + 1}").int_at("items.size") == 0
    notice = planner.get("/notices/1")
    expect notice.text_at("subject") == "Possession 1: provisional notice, version 1 (Up Main)"
    expect notice.text_at("body") == """
      Possession 1: provisional notice, version 1

      Line:         Up Main
      Mileage:      12m 40ch to 14m 05ch
      Starts:       Wed 2027-05-19 02:00 BST
      Ends:         Wed 2027-05-19 07:00 BST
      Railway week: from Saturday 2027-05-15

      This replaces every earlier notice of this possession.

      """
  })
}
