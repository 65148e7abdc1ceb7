// The railway's calendar: weeks that begin on Saturday, and the days on which notices are due.
import json { Json }
import sql { Row }
import time { Date }
import tzdata
import zone

// The three notices of a possession, in the order that they go out.
pub table Stage | lead_weeks: Int {
  provisional   | 12
  confirmed     | 6
  final         | 2
}

pub Stage is Json
pub Stage is Row

pub table Stage.following(self) -> Stage? {
  :provisional => :confirmed
  :confirmed   => :final
  :final       => none
}

// A day's number, counted from 1970-01-01. The lower bound leaves room for any lead time.
pub type Day = Int where -1000 <= it <= 2_932_896

// The Saturday on which a railway week starts. Day 2, 1970-01-03, was a Saturday.
pub type Week = Int where -5 <= it <= 2_932_896 and it.floor_mod(7) == 2

pub fn date_of(day: Day) -> Date { Date.from_day_number(day) }

pub fn week_of(day: Day) -> Week {
  require day >= 0
  claim date_of(result).weekday() == 6
  claim result <= day < result + 7

  day - (day - 2).floor_mod(7)
}

pub fn Stage.due_day(self, week: Week) -> Day {
  claim result + 7 * @lead_weeks == week
  claim date_of(result).weekday() == 6

  week - 7 * @lead_weeks
}

// Whichever day of its week a possession starts on, readers get at least the whole lead time, and
// less than a week more.
pub proof fn notice_is_never_short(stage: Stage, starts_on: Day) {
  require starts_on >= 0
  claim 7 * stage.lead_weeks
    <= starts_on - stage.due_day(week_of(starts_on))
    < 7 * stage.lead_weeks + 7
}

pub proof fn lead_times_are_12_6_and_2_weeks(week: Week) {
  claim Stage.provisional.due_day(week) == week - 84
    and Stage.confirmed.due_day(week) == week - 42
    and Stage.final.due_day(week) == week - 14
}

pub proof fn notices_fall_due_in_order(week: Week) {
  claim Stage.provisional.due_day(week)
    < Stage.confirmed.due_day(week)
    < Stage.final.due_day(week)
    < week
}

// ## Local time
// In summer, a possession at 00:30 on a Saturday is still on Friday in UTC, which is another week.

const railway_zone: zone.Zone = tzdata.load("Europe/London") else panic("tzdata has London")

pub fn day_at(moment: Moment) -> Day { railway_zone.to_local(moment).date.day_number() }

pub fn start_of(day: Day) -> Moment { railway_zone.start_of_day(date_of(day)) }

pub fn local_text(moment: Moment) -> Text { railway_zone.format("%a %F %H:%M %Z", moment) }
