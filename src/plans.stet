// What a planner records about a possession: its line, mileages and times.
import error
import json { Json }
import sql { Row }
import ./calendar { Week }

const chains_per_mile = 80

type Miles = Int where 0 <= it <= 9999
type Chains = Int where 0 <= it < chains_per_mile

// A distance along a line, which is written as "12m 40ch".
pub data Mileage { miles: Miles, chains: Chains }

pub Mileage is Shown {
  fn text(self) -> Text { "{@miles}m {@chains.zero_pad(2)}ch" }
}

pub Mileage is FromText {
  misfit = "must be miles and chains, from 0m 00ch to 9999m 79ch"

  fn read(text: Str) -> Mileage? {
    (miles, chains) = (try text.strip_suffix("ch")).cut_text("m ")
    Mileage {
      miles: try Miles.of(try digits(miles)),
      chains: try Chains.of(try digits(try chains)),
    }
  }
}

fn digits(text: Str) -> Int? { Int.of(try text.to_u64()) }

fn Mileage.in_chains(self) -> Int { @miles * chains_per_mile + @chains }

// A line break in a name could pass for another line of a notice.
fn is_line_name(text: Str) -> Bool {
  text.char_count() <= 200
    and not text.char_list().any(char => char.is_unsafe_to_print() or char == '\n' or char == '\t')
}

pub type LineName = Text where is_line_name(it), "must be one line of 1 to 200 characters"

// What a name needs in a booking or an amendment, so that its notices show a line. It's no part of
// LineName, since stored plans may lack it.
pub fn has_letter_or_digit(name: Str) -> Bool {
  name.bytes.any(byte => byte is 'A'..='Z' | 'a'..='z' | '0'..='9')
}

pub fn check_line(name: Str, field: Literal) {
  if not has_letter_or_digit(name) {
    fail error.with_field(error.bad_request("needs one of A to Z, a to z or 0 to 9"), field)
  }
}

// A name to search for. It needs no letter or digit, since a stored name may have none.
pub type SoughtLine = LineName where not it.trim_chars(" ").is_empty(), "must have more than spaces"

// From 1970 to 9998, so that every day that's worked out from it is a date too.
pub type PlanTime = Moment where 0 <= it.ms() < 253_370_764_800_000, "must be from 1970 to 9998"

pub data Plan {
  line: LineName,
  from_mileage: Mileage,
  to_mileage: Mileage,
  starts_at: PlanTime,
  ends_at: PlanTime,
}
  where from_mileage.in_chains() <= to_mileage.in_chains(),
    "to_mileage can't be before from_mileage",
    starts_at < ends_at, "ends_at must be after starts_at"

pub Plan is Json
pub Plan is Row

// A possession that runs on into the next week belongs to the one that it starts in.
pub fn Plan.week(self) -> Week {
  claim result <= calendar.day_at(@starts_at) < result + 7

  calendar.week_of(calendar.day_at(@starts_at))
}

// Mileages include both ends, and times don't include `ends_at`.
spec fn Plan.closes(self, chain: Int, moment: Moment) -> Bool {
  @from_mileage.in_chains() <= chain <= @to_mileage.in_chains() and @starts_at <= moment < @ends_at
}

// Whether two plans would clash if they were on the same line. It has to agree with two
// definitions in SQL, and clashes.stet says why there are three.
pub fn Plan.overlaps(self, other: Plan) -> Bool {
  claim result == any chain: Int {
    any moment: Moment { @closes(chain, moment) and other.closes(chain, moment) }
  }

  // If they share any place and time, they share this one.
  spec lowest = max(@from_mileage.in_chains(), other.from_mileage.in_chains())
  spec earliest = if @starts_at < other.starts_at { other.starts_at } else { @starts_at }
  is_overlapping = @starts_at < other.ends_at
    and other.starts_at < @ends_at
    and @from_mileage.in_chains() <= other.to_mileage.in_chains()
    and other.from_mileage.in_chains() <= @to_mileage.in_chains()

  prove if is_overlapping { @closes(lowest, earliest) and other.closes(lowest, earliest) }
  is_overlapping
}
