fn day(date: Str) -> Day { (Date.parse(date) else panic("not a date")).day_number() }

fn week_at(moment: Str) -> Text {
  "{date_of(week_of(day_at(time.parse(moment) else panic("not a time"))))}"
}

expect week_of(day("2027-06-12")) == day("2027-06-12")  // a Saturday
expect week_of(day("2027-06-18")) == day("2027-06-12")  // the Friday after it
expect week_of(day("2027-01-01")) == day("2026-12-26")
expect week_of(day("2028-02-29")) == day("2028-02-26")

test "the lead times are 12, 6 and 2 weeks" {
  due = Stage.all.map(stage => "{date_of(stage.due_day(day("2027-06-12")))}")
  expect due == ["2027-03-20", "2027-05-01", "2027-05-29"]
}

test "a week begins at midnight in the UK, in summer and in winter" {
  expect week_at("2027-06-11T22:59:59Z") == "2027-06-05"
  expect week_at("2027-06-11T23:00:00Z") == "2027-06-12"
  expect week_at("2027-12-10T23:59:59Z") == "2027-12-04"
  expect week_at("2027-12-11T00:00:00Z") == "2027-12-11"
}

test "the first and last times that a plan can have are in a week" {
  expect week_at("1970-01-01T00:00:00Z") == "1969-12-27"
  expect week_at("9998-12-31T23:59:59Z") == "9998-12-26"
}

test "a day starts at its first moment" (today: Day) {
  if today < 0 { return }
  expect day_at(start_of(today)) == today and day_at(start_of(today) - 1ms) == today - 1
}
