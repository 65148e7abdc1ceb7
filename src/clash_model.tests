// Compares the service with a plain model of clashes and renames. The model follows their rules in
// README.md, and uses none of the service's code.
import json
import server/scenarios { Reply, TestClient }
import ./scenes {
  Draft, add_planner, amend, cancel, is_clash, is_renamed, listed_ids, log_in, rename, saved_rows,
  sign_off, try_booking, with_earlier_bookings,
}

with scenarios

table Name   | typed: Str  | line: Int {
  up         | "Up Main"   | 1
  respelled  | " UP  main" | 1
  hyphenated | "Up-Main"   | 2
}

// There are few of each, so that plans often touch. On January 7 the first time is frozen.
const mileages: List<Text> = ["9m 79ch", "10m 00ch", "10m 01ch"]

const times: List<Text> = [
  "2027-01-13T01:00:00Z", "2027-06-16T01:00:00Z", "2027-06-16T06:00:00Z", "2027-06-17T06:00:00Z",
]

table Miles | low: Int | high: Int {
  first     | 0        | 0
  lower     | 0        | 1
  upper     | 1        | 2
  last      | 2        | 2
}

table Hours | start: Int | end: Int {
  frozen    | 0          | 2
  night     | 1          | 2
  day       | 2          | 3
  both      | 1          | 3
}

data Track { name: Name, miles: Miles, hours: Hours }

fn Track.plan(self) -> Draft {
  Draft {
    line: @name.typed,
    from_mileage: mileages[@miles.low],
    to_mileage: mileages[@miles.high],
    starts_at: times[@hours.start],
    ends_at: times[@hours.end],
  }
}

// Each mileage that it closes, in each stretch between two times.
fn Track.cells(self) -> Set<(Int, Int, Int)> {
  var cells = Set<(Int, Int, Int)>()
  for mileage in @miles.low..=@miles.high {
    for time in @hours.start..@hours.end { cells.add((@name.line, mileage, time)) }
  }

  cells
}

data Booked { track: Track?, revision: Int = 1, is_frozen: Bool }  // A canceled one has no track.
data Wanted { id: Int?, track: Track? }

// Picks one of the possessions, or of the pending changes.
type Pick = Int where 0 <= it <= 5
type Step = book(Track) | amend(Pick, Track) | cancel(Pick) | sign_off(Pick) | rename(Name, Name)

type Model { possessions: Map<Int, Booked> = Map(), pending: Map<Int, Wanted> = Map() }

fn Model.clashes_with(self, id: Int?, track: Track?) -> List<Int> {
  cells = (track else return []).cells()
  @possessions
    .filter_map((other, booked) => {
      if other != id and cells.has_any((try booked.track).cells()) { other } else { none }
    })
    .sorted()
}

fn Model.clashes_of(self, id: Int) -> List<Int> { @clashes_with(id, @possessions[id].track) }

fn Model.in_the_way(self, wanted: Wanted) -> List<Int> {
  kept = if wanted.id is some(id) { @clashes_of(id) } else { [] }
  @clashes_with(wanted.id, wanted.track).filter(other => not kept.has(other))
}

fn Model.save(edit self, id: Int, track: Track?, is_frozen: Bool) {
  revision = (@possessions.get(id)?.revision else 0) + 1
  @possessions[id] = Booked { track, revision, is_frozen }
}

// Sends a request, and returns its reply, unless the model says that it's refused as a clash.
fn Model.send(self, wanted: Wanted, request: fn() -> Reply) -> Reply? {
  before = saved_rows()
  reply = request()
  if @in_the_way(wanted).is_empty() { return reply }

  expect is_clash(reply, @in_the_way(wanted)) and saved_rows() == before
  none
}

fn Model.propose(edit self, wanted: Wanted, request: fn() -> Reply) {
  reply = @send(wanted, request) else return
  if wanted.track?.hours == :frozen or (wanted.id is some(id) and @possessions[id].is_frozen) {
    expect reply.status() == 202
    @pending[reply.int_at("id")] = wanted
  } else {
    expect reply.status() == if wanted.id is none { 201 } else { 200 }
    @save(reply.int_at("id"), wanted.track, is_frozen: false)
  }
}

// Amends a possession, or with no track cancels it, unless that's refused for another reason.
fn Model.change(edit self, ann: TestClient, pick: Pick, track: Track?) {
  id = @possessions.keys()[pick % @possessions.size]
  booked = @possessions[id]
  if booked.track is none or booked.track == track or @pending.any((_, it) => it.id == id) {
    return
  }

  revision = booked.revision
  @propose(Wanted { id, track }, () => match track {
    some(to) => amend(ann, id, revision, to.plan())
    none => cancel(ann, id, revision)
  })
}

fn Model.sign(edit self, signer: TestClient, pick: Pick) {
  if @pending.is_empty() { return }

  change = @pending.keys()[pick % @pending.size]
  wanted = @pending[change]
  reply = @send(wanted, () => sign_off(signer, change)) else return
  expect reply.status() == 200
  @save(reply.int_at("possession_id"), wanted.track, is_frozen: true)
  _ = @pending.swap_remove(change)
}

// Each item that a route lists, paired with each possession in its `clashes_with`.
fn shown_clashes(planner: TestClient, path: Str) -> Set<(Int, Int)> {
  var pairs = Set<(Int, Int)>()
  page = json.parse(planner.get(path).body)
  for item in page.at("items").items() {
    for other in item.at("clashes_with").items() { pairs.add((item.at("id").int(), other.int())) }
  }

  pairs
}

// This asks only the service, so it holds even if the model has the rules wrong.
fn rename_hiding_nothing(planner: TestClient, from: Name, to: Name) -> Reply {
  clashing = shown_clashes(planner, "/possessions")
  in_the_way = shown_clashes(planner, "/changes")
  reply = rename(planner, from.typed, to.typed)
  expect shown_clashes(planner, "/possessions") == clashing
  expect shown_clashes(planner, "/changes").has_all(in_the_way)
  reply
}

// A possession is renamed unless that needs a sign-off, makes a clash or hides one.
fn Model.rename(edit self, planner: TestClient, from: Name, to: Name) {
  var renamed = Map<Int, Track>(), not_renamed = List<Int>()
  for id, booked in @possessions {
    track = booked.track else continue
    if track.name.line != from.line or track.name == to { continue }

    wanted = Track { ..track, name: to }
    if booked.is_frozen
        or @pending.any((_, it) => it.id == id)
        or not @in_the_way(Wanted { id, track: wanted }).is_empty()
        or (from.line != to.line and @pending.any((_, it) => @in_the_way(it).has(id))) {
      not_renamed.push(id)
    } else {
      renamed[id] = wanted
    }
  }

  // If one stays, so does each that clashes with it, and each that clashes with those.
  while from.line != to.line {
    id = renamed.keys().first_where(it => @clashes_of(it).any(other => not_renamed.has(other)))
      else break
    not_renamed.push(id)
    renamed.retain((other, _) => other != id)
  }

  // Whatever could still bring the old name back is listed.
  pending_changes = @pending.filter_map((change, wanted) => {
    name = (try wanted.track).name
    if name.line == from.line and name != to { change } else { none }
  })

  reply = rename_hiding_nothing(planner, from, to)
  expect is_renamed(reply, renamed.keys(), not_renamed.sorted(), pending_changes.sorted())

  before = copy self
  for id, track in renamed { @save(id, track, is_frozen: false) }
  expect @possessions.keys().all(id => @clashes_of(id).all(it => before.clashes_of(id).has(it)))
}

fn Model.check(self, planner: TestClient) {
  (ids, listed) = (@possessions.keys(), planner.get("/possessions"))
  for index, id in ids {
    expect listed.json_at("items.{index}.clashes_with") == json.encode(@clashes_of(id))
    expect listed.int_at("items.{index}.revision") == @possessions[id].revision
    if @possessions[id].track is some(track) {
      expect listed.json_at("items.{index}.plan") == track.plan().as_shown()
    }
  }

  expect listed_ids(planner, "is_clashing=true") == ids.filter(id => not @clashes_of(id).is_empty())
  for change, wanted in @pending {
    expect planner.get("/changes/{change}").json_at("clashes_with")
      == json.encode(@in_the_way(wanted))
  }
}

fn play(stored: [Track], steps: [Step]) {
  with_earlier_bookings(stored.map(track => track.plan()), () => {
    (ann, admin) = (add_planner("ann"), log_in("admin"))
    var model = Model {}
    for index, track in stored {
      model.save(index + 1, track, is_frozen: track.hours == :frozen)
    }

    model.check(ann)

    for step in steps {
      match step {
        :book(track) =>
          model.propose(Wanted { id: none, track }, () => try_booking(ann, track.plan()))
        :amend(pick, track) => model.change(ann, pick, track)
        :cancel(pick) => model.change(ann, pick, none)
        :sign_off(pick) => model.sign(admin, pick)
        :rename(from, to) => model.rename(admin, from, to)
      }

      model.check(ann)
    }
  })
}

test "clashes follow the model, whatever was stored before" (stored: [Track; 3], steps: [Step; 8]) {
  set_time_limit(10m)
  play(stored, steps)
}

// A move into the freeze, or with no possession a late booking. Either waits for a sign-off.
data Proposal { of: Pick?, name: Name, miles: Miles }

fn Proposal.step(self) -> Step {
  track = Track { name: @name, miles: @miles, hours: :frozen }
  if @of is some(pick) { :amend(pick, track) } else { :book(track) }
}

// Steps that are drawn freely seldom leave a rename this much to deal with.
test "renames follow the model, whatever is stored, pending or booked since" (
  stored: [Track; 4],
  proposals: [Proposal; 3],
  since: [Track; 3],
) {
  set_time_limit(10m)
  renames: List<Step> = [
    :rename(:up, :respelled),
    :rename(:up, :hyphenated),
    :rename(:hyphenated, :up),
  ]
  play(stored, proposals.map(it => it.step()) + since.map(track => Step.book(track)) + renames)
}

test "a rename of a line that's full of clashes follows the model" (
  crowded: [(Miles, Hours); 5],
  other: (Miles, Hours),
) {
  set_time_limit(10m)
  var stored = crowded.map(((miles, hours)) => Track { name: :up, miles, hours })
  stored.push(Track { name: :hyphenated, miles: other.0, hours: other.1 })
  play(stored, [:rename(:up, :hyphenated)])
}
