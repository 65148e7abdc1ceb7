// Finding possessions by their line, their week and whether they're canceled.
import server/scenarios
import ./scenes {
  add_planner, ann_and_bo, book, cancel, listed_ids, log_in, night_of, sign_off, try_booking,
  with_server,
}

with scenarios

test "possessions are filtered by line, week and cancellation, in any combination" {
  with_server(() => {
    (ann, _) = ann_and_bo()
    a = book(ann, night_of("2027-06-11").during("22:00", "23:00"))  // It ends at UK midnight.
    b = book(ann, night_of("2027-06-11", "Down Main").during("22:00", "23:01"))
    c = book(ann, night_of("2027-06-16"))
    expect cancel(ann, c, revision: 1).status() == 200

    expect listed_ids(ann, "week=2027-06-16") == [b, c]
    expect listed_ids(ann, "week=2027-06-16&is_canceled=false") == [b]
    expect listed_ids(ann, "week=2027-06-05") == [a, b]
    expect listed_ids(ann, "line=up%20main") == [a, c]
    expect listed_ids(ann, "line=up%20main&limit=1") == [a, c]
    expect listed_ids(ann, "line=%20UP%20%20main%20") == [a, c]
    expect listed_ids(ann, "line=Up").is_empty()
    expect listed_ids(ann, "is_canceled=true") == [c]
    expect listed_ids(ann, "line=Up%20Main&week=2027-06-12&is_canceled=true&is_clashing=false")
      == [c]
  })
}

test "a week ends at midnight in the UK, even if the clocks have changed since it began" {
  with_server(() => {
    (ann, _) = ann_and_bo()
    before_midnight = book(ann, night_of("2027-04-02").during("22:59", "23:00"))
    after_midnight = book(ann, night_of("2027-04-02").during("23:00", "23:01"))
    still_friday = book(ann, night_of("2027-11-05").during("23:30", "23:59"))
    expect listed_ids(ann, "week=2027-03-27") == [before_midnight]
    expect listed_ids(ann, "week=2027-04-03") == [after_midnight]
    expect listed_ids(ann, "week=2027-10-30") == [still_friday]
    expect listed_ids(ann, "week=2027-11-06").is_empty()
  })
}

test "a possession is listed in every week that it covers, from 1970 to 9998" {
  with_server(() => {
    always = night_of("1970-01-01").ending("9998-12-31T06:00:00Z")
    change = try_booking(add_planner("ann"), always).int_at("id")
    admin = log_in("admin")
    expect sign_off(admin, change).status() == 200
    for date in ["1970-01-01", "2027-06-16", "9998-12-31"] {
      expect listed_ids(admin, "week={date}") == [1]
    }
  })
}

test "a filter's bad value is refused by the filter's name" {
  with_server(() => {
    planner = log_in("admin")
    for query in [
      "week=2027-02-30",
      "week=1969-12-31",
      "week=9999-01-01",
      "week=2027-6-16",
      "week=20270616",
      "week=2027-06-16T00:00:00Z",
      "week=",
      "week=2027-06-16&week=2027-06-23",
      "line=",
      "line=%20%20",
      "line=Up%00",
      "line=Up%FF",
      "line=Up%0AMain",
      "line={"x".repeat(201)}",
      "is_canceled=1",
      "is_canceled=on",
      "is_canceled=TRUE",
      "is_canceled=",
      "is_clashing=yes",
      "is_clashing=0",
      "is_clashing=",
    ] {
      reply = planner.get("/possessions?{query}")
      expect reply.status() == 400 and reply.text_at("field") == query.cut('=').0
    }
  })
}

test "a name that isn't a filter's is ignored" {
  with_server(() => {
    (ann, _) = ann_and_bo()
    a = book(ann, night_of("2027-06-16", "Up Mn"))
    b = book(ann, night_of("2027-06-17", "Up Mn"))
    expect cancel(ann, a, revision: 1).status() == 200
    expect listed_ids(ann, "is_canceled=false") == [b]
    expect listed_ids(ann, "is_cancelled=false") == [a, b]
  })
}
