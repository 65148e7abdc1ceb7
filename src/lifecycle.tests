import time { Date, TimeOfDay }
import ./plans { Mileage }

fn day(date: Str) -> Day { (Date.parse(date) else panic("not a date")).day_number() }

fn plan_on(starts_on: Day, line: Str = "Up Main") -> Plan {
  starts_at = calendar.date_of(starts_on).start_of_day() + 1h
  mileage = Mileage { miles: 12, chains: 40 }
  Plan { line, from_mileage: mileage, to_mileage: mileage, starts_at, ends_at: starts_at + 4h }
}

// Its notices are due on March 20, May 1 and May 29.
fn june_plan(line: Str = "Up Main") -> Plan { plan_on(day("2027-06-16"), line) }

test "day by day, each notice is issued on its due day alone" {
  var possession = Possession(june_plan()), issued = List<Text>()
  for today in day("2027-01-01")..day("2027-12-31") {
    for stage in possession.take_due(today) {
      issued.push("{calendar.date_of(today)} {stage.name}")
    }
  }

  expect issued == ["2027-03-20 provisional", "2027-05-01 confirmed", "2027-05-29 final"]
  expect possession.next_due_day() is none
}

test "notices that are overdue are issued in order" {
  var possession = Possession(june_plan())
  expect possession.take_due(day("2027-05-28")) == [:provisional, :confirmed]
  expect possession.next_due_day() == day("2027-05-29")
}
