import time { Date }
import ./plans { Mileage }

fn day(date: Str) -> Day { (Date.parse(date) else panic("not a date")).day_number() }

fn plan_on(starts_on: Day, line: Str = "Up Main") -> Plan {
  starts_at = calendar.date_of(starts_on).start_of_day() + 1h
  mileage = Mileage { miles: 12, chains: 40 }
  Plan { line, from_mileage: mileage, to_mileage: mileage, starts_at, ends_at: starts_at + 4h }
}

// Its notices are due on March 20, May 1 and May 29.
fn june_plan(line: Str = "Up Main") -> Plan { plan_on(day("2027-06-16"), line) }

test "day by day, each notice is issued on its due day alone" {
  var possession = Possession(june_plan()), issued = List<Text>()
  for today in day("2027-01-01")..day("2027-12-31") {
    for stage in possession.take_due(today) {
      issued.push("{calendar.date_of(today)} {stage.name}")
    }
  }

  expect issued == ["2027-03-20 provisional", "2027-05-01 confirmed", "2027-05-29 final"]
  expect possession.next_due_day() is none
}

test "notices that are overdue are issued in order" {
  var possession = Possession(june_plan())
  expect possession.take_due(day("2027-05-28")) == [:provisional, :confirmed]
  expect possession.next_due_day() == day("2027-05-29")
}

// A possession on June 16, whose notices have been issued up to `today`.
fn june_possession(today: Str) -> Possession {
  var possession = Possession(june_plan())
  _ = possession.apply(change_to(possession, june_plan()), none, day("2027-01-01"))
  _ = possession.take_due(day(today))
  possession
}

fn change_to(possession: Possession, plan: Plan, is_canceled: Bool = false) -> Change {
  Change { revision: possession.revision + 1, plan, is_canceled, author_id: "ann" }
}

test "a change within the week is announced, and the next notice keeps its day" {
  var possession = june_possession("2027-05-28")
  change = change_to(possession, plan_on(day("2027-06-12")))
  expect possession.apply(change, none, day("2027-05-28"))
    == Issues { due: [], reissue: :confirmed }
  expect possession.next_due_day() == day("2027-05-29")
}

test "a move to a later week is announced, and its notices start again" {
  var possession = june_possession("2027-05-10")
  change = change_to(possession, plan_on(day("2027-12-01")))
  expect possession.apply(change, none, day("2027-05-10"))
    == Issues { due: [], reissue: :confirmed }
  expect possession.take_due(day("2027-09-03")) == []
  expect possession.take_due(day("2027-09-04")) == [:provisional]
}

test "a second move reissues the furthest notice that has gone out, and not the latest" {
  var possession = june_possession("2027-05-10")
  _ = possession.apply(change_to(possession, plan_on(day("2027-12-01"))), none, day("2027-05-10"))
  expect possession.take_due(day("2027-09-04")) == [:provisional]

  change = change_to(possession, plan_on(day("2028-03-01")))
  expect possession.apply(change, none, day("2027-09-04"))
    == Issues { due: [], reissue: :confirmed }
}

test "a move to an earlier week issues what's then overdue" {
  var possession = june_possession("2027-04-01")
  change = change_to(possession, plan_on(day("2027-05-01")))
  expect possession.apply(change, none, day("2027-04-01"))
    == Issues { due: [:confirmed], reissue: none }
}

test "a cancellation is announced only to those who've had a notice, and ends the notices" {
  for (today, reissue) in [("2027-03-19", none), ("2027-03-20", some(Stage.provisional))] {
    var possession = june_possession(today)
    change = change_to(possession, june_plan(), is_canceled: true)
    expect possession.apply(change, none, day(today)) == Issues { due: [], reissue }
    expect possession.take_due(day("2028-01-01")) == []
  }
}

test "the freeze holds even if the final notice is late" {
  var possession = june_possession("2027-05-28")
  change = change_to(possession, plan_on(day("2027-12-01")))
  expect possession.apply(change, none, day("2027-05-29")) fails :needs_sign_off
}

test "after the freeze, only a second planner's sign-off lets a change through" {
  var possession = june_possession("2027-05-29")
  (change, today) = (change_to(possession, june_plan("Down Main")), day("2027-05-29"))
  expect possession.apply(change, none, today) fails :needs_sign_off
  expect possession.apply(change, "ann", today) fails :own_change
  expect possession.apply(change, "bo", today) == Issues { due: [], reissue: :final }
  expect possession.apply(change, "bo", today) fails :out_of_date
}

test "a change lapses at the very moment that its plan ends, unless it was proposed then" {
  change = change_to(Possession(june_plan()), june_plan())
  end = change.plan.ends_at
  expect change.has_lapsed(end - 1us, end)
  expect not change.has_lapsed(end - 24h, end - 1us) and not change.has_lapsed(end, end + 24h)
}

test "a move into a frozen week needs a sign-off, and gets one final notice" {
  var possession = june_possession("2027-04-01")
  (change, today) = (change_to(possession, plan_on(day("2027-04-07"))), day("2027-04-01"))
  expect possession.apply(change, none, today) fails :needs_sign_off
  expect possession.apply(change, "bo", today) == Issues { due: [:confirmed], reissue: :final }
  expect possession.next_due_day() is none
}

test "a frozen possession stays frozen when it's put off, and has its notices again" {
  var possession = june_possession("2027-05-29")
  today = day("2027-05-29")
  _ = possession.apply(change_to(possession, plan_on(day("2027-12-01"))), "bo", today)
  expect possession.needs_sign_off(change_to(possession, plan_on(day("2027-12-02"))), today)
  expect possession.take_due(day("2027-11-13")) == [:provisional, :confirmed, :final]
}
