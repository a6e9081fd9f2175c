// A slow, plain model of a small station, written from SPEC.md and NOTES.md. It tries every seating
// at every tick, and uses nothing of the real code.
import random { Rng }

// Everything happens in a few ticks around a midnight, between day 0 and day 1.
pub const midnight = 10
const last_close = 24
pub const people: List<Text> = ["ann", "bo", "cy", "dee"]
pub const skills: List<Text> = ["driver", "officer", "pump"]

// `pace` is how many seconds a tick lasts. Nothing changes between ticks. It's read at `now`.
pub data World { pace: Int, now: Int, calls: List<Incident>, licenses: List<License> }
pub data License { person: Text, skill: Text, first_day: Int, last_day: Int }
pub data Incident { paged: Int, closed: Int?, trucks: List<Truck>, visits: List<Visit> }
pub data Truck { seats: List<List<Text>>, ride: Ride? = none, stood_down: Int? = none }
pub data Ride { left: Int, back: Int?, riders: List<Text> }
pub data Visit { person: Text, came: Int, went: Int? }

// When a call had a crew.

fn is_before(tick: Int, end: Int?) -> Bool { tick < (end else 1_000) }

pub fn Truck.is_needed(self, tick: Int) -> Bool { is_before(tick, @stood_down) }

fn Incident.rides(self) -> List<Ride> { @trucks.filter_map(truck => truck.ride) }

fn Incident.returns_of(self, person: Str, tick: Int) -> Int {
  @trucks.count(truck => truck.ride is some(ride) and ride.back == tick and ride.riders.has(person))
}

fn World.vehicles_carrying(self, person: Str, tick: Int) -> Int {
  @calls.sum(call => call.rides().count(ride => {
    ride.riders.has(person) and ride.left <= tick and is_before(tick, ride.back else call.closed)
  }))
}

pub fn World.is_possible(self) -> Bool {
  people.all(
    person => List
      .filled_by(2 * last_close, tick => @vehicles_carrying(person, tick))
      .all(count => count <= 1)
  )
}

pub fn World.is_licensed(self, person: Str, needed: [Text], tick: Int) -> Bool {
  day = 1 + ((tick - midnight) * @pace).floor_div(86_400)
  needed.all(
    skill => @licenses.any(
      it => it.person == person and it.skill == skill and it.first_day <= day <= it.last_day
    )
  )
}

fn Incident.has_come(self, person: Str, tick: Int) -> Bool {
  own = @visits.filter(visit => visit.person == person)
  if not own.is_empty() {
    return own.any(visit => visit.came <= tick and is_before(tick, visit.went))
  }

  @rides().any(ride => ride.riders.has(person) and ride.left <= tick)
}

// Whether a vehicle of another call brings this person back at that tick, in time to count.
pub fn World.comes_back(self, call: Incident, person: Str, tick: Int) -> Bool {
  call.paged <= tick
    and (tick - call.paged) * @pace < 1_800
    and @calls.sum(any_call => any_call.returns_of(person, tick)) > call.returns_of(person, tick)
}

fn Incident.sends_home(self, person: Str, tick: Int) -> Bool {
  @visits.any(visit => visit.person == person and visit.went == tick)
}

// Goes through the ticks for each call that this person may have ridden. Once they're back from it,
// they're there until they go home from either call.
fn World.is_back(self, call: Incident, person: Str, tick: Int) -> Bool {
  @calls.any(ridden => {
    var is_there = false
    for earlier in call.paged..=tick {
      if ridden.returns_of(person, earlier) > 0 and @comes_back(call, person, earlier) {
        is_there = true
      }

      if call.sends_home(person, earlier) or ridden.sends_home(person, earlier) { is_there = false }
    }

    is_there
  })
}

// Whether this person may take a seat of `truck` that needs the skills in `wanted`.
pub fn World.may_ride(
  self,
  call: Incident,
  truck: Truck,
  wanted: [Text],
  person: Str,
  tick: Int,
) -> Bool {
  if truck.ride is some(ride) and ride.left <= tick {
    return ride.riders.has(person) and @is_licensed(person, wanted, ride.left)
  }

  (call.has_come(person, tick) or @is_back(call, person, tick))
    and @vehicles_carrying(person, tick) == 0
    and @is_licensed(person, wanted, tick)
}

fn World.can_fill(self, call: Incident, trucks: [Truck], tick: Int, needed: [Text]) -> Bool {
  var choices = List<List<Text>>()
  for truck in trucks.filter(it => it.is_needed(tick)) {
    for seat in truck.seats {
      wanted = seat.filter(skill => needed.has(skill))
      choices.push(people.filter(person => @may_ride(call, truck, wanted, person, tick)))
    }
  }

  not choices.is_empty() and can_choose(choices, [])
}

// Whether there's a crew at this tick, if the seats only needed the skills in `needed`.
pub fn World.has_crew(self, call: Incident, tick: Int, needed: [Text] = skills) -> Bool {
  @can_fill(call, call.trucks, tick, needed)
}

fn can_choose(choices: [List<Text>], chosen: List<Text>) -> Bool {
  chosen.size == choices.size
    or choices[chosen.size].any(
      person => not chosen.has(person) and can_choose(choices, chosen + [copy person])
    )
}

fn Incident.is_settled(self, tick: Int) -> Bool {
  @trucks.all(
    truck => not truck.is_needed(tick) or (truck.ride is some(ride) and ride.left <= tick)
  )
}

// The tick that's this long after the page or the latest departure.
pub fn World.quiet_for(self, call: Incident, time: Duration) -> Int {
  (call.rides().map(ride => ride.left).max() else call.paged) + time.seconds() / @pace
}

pub data Wait { end: Int, has_crew: Bool }

// Returns none if the call is still waiting.
pub fn World.wait(self, call: Incident) -> Wait? {
  for tick in call.paged..=@now {
    no_crew = Wait { end: min(tick, @quiet_for(call, 30m)), has_crew: false }
    if call.closed == tick or tick == @quiet_for(call, 24h) { return no_crew }
    if @has_crew(call, tick) { return Wait { end: tick, has_crew: true } }
    if call.is_settled(tick) { return no_crew }
  }

  none
}

pub fn World.ready_tick(self, call: Incident) -> Int? {
  wait = try @wait(call)
  if wait.has_crew { wait.end } else { none }
}

// Returns "ready", "waiting", "stood_down" or "never_ready".
pub fn World.status(self, call: Incident) -> Text {
  wait = @wait(call) else return "waiting"
  if wait.has_crew { return "ready" }
  lapse = @quiet_for(call, 24h)
  if call.trucks.all(truck => truck.stood_down is some(at) and at < lapse) {
    "stood_down"
  } else {
    "never_ready"
  }
}

// Returns "met", "excused" or "missed", or none if the call is still waiting.
pub fn World.outcome(self, call: Incident, target: Int) -> Text? {
  wait = try @wait(call)
  if wait.has_crew and (wait.end - call.paged) * @pace <= target { return "met" }
  if call.trucks.all(it => it.stood_down is some(at) and (at - call.paged) * @pace <= target) {
    return "excused"
  }

  "missed"
}

// Returns when one of a call's trucks first had a crew, if no other needed anyone.
pub fn World.ready_alone(self, call: Incident, truck: Truck) -> Int? {
  for tick in call.paged..=@now {
    if call.closed == tick or tick == @quiet_for(call, 24h) { return none }
    if @can_fill(call, [copy truck], tick, skills) { return tick }
    if call.is_settled(tick) { return none }
  }

  none
}

// What the reports should say.

// The model's midnight begins a week.
pub fn World.hour_of_week(self, tick: Int) -> Int {
  ((tick - midnight) * @pace).floor_div(3_600).floor_mod(168)
}

// How long each of these calls took, if it had a crew.
pub fn World.seconds_to_ready(self, calls: [Incident]) -> List<Int> {
  calls.filter_map(call => ((try @ready_tick(call)) - call.paged) * @pace)
}

// Drops the shortest and the longest until one or two are left.
pub fn middle_of(seconds: [Int]) -> Int? {
  if seconds.size > 2 { return middle_of(seconds.sorted()[1..seconds.size - 1]) }
  ((try seconds.first()) + (try seconds.last()) + 1) / 2
}

fn World.is_missing(self, call: Incident, tick: Int, skill: Str) -> Bool {
  not @has_crew(call, tick, [skill])
    or @has_crew(call, tick, skills.filter(other => other != skill))
}

// Those of `wanted` that can't be had along with `granted` and the earlier ones that can.
fn World.refused(self, call: Incident, tick: Int, granted: [Text], wanted: [Text]) -> Set<Text> {
  if wanted.is_empty() { return Set() }
  more = granted + wanted[..1]
  if @has_crew(call, tick, more) { return @refused(call, tick, more, wanted[1..]) }
  Set.of(wanted[..1]).union(@refused(call, tick, granted, wanted[1..]))
}

fn World.blamed(self, call: Incident, tick: Int) -> List<Text> {
  causes = skills.filter(skill => @is_missing(call, tick, skill))
  if not causes.is_empty() { return causes }

  var wanted = List<Text>()
  for truck in call.trucks.filter(it => it.is_needed(tick)) {
    for skill in truck.seats.flat_map(seat => seat) { wanted.push_unique(skill) }
  }

  @refused(call, tick, [], wanted).union(@refused(call, tick, [], wanted.reversed())).keys()
}

// How many seconds some calls waited, and for what.
pub data Delay { for_people: Int = 0, for_skills: Int = 0, by_skill: Map<Text, Int> = Map() }

pub fn World.delay(self, calls: [Incident]) -> Delay {
  var delay = Delay {}
  for call in calls {
    wait = @wait(call) else continue
    for tick in call.paged..wait.end {
      if not @has_crew(call, tick, []) {
        delay.for_people += @pace
        continue
      }

      delay.for_skills += @pace
      for skill in @blamed(call, tick) { delay.by_skill.get_or_insert(skill, 0) += @pace }
    }
  }

  delay
}

fn World.taught(self, person: Str, skill: Str) -> World {
  World { ..self, licenses: @licenses + [License { person, skill, first_day: 0, last_day: 2 }] }
}

// Returns the person and skill that would have rescued the most of these calls, and how many. The
// names are listed in order, so the first of those that tie is kept.
pub fn World.best_rescue(self, calls: [Incident], target: Int) -> (Text, Text, Int)? {
  missed = calls.filter(call => @outcome(call, target) == "missed")
  var best: (Text, Text, Int)? = none, most = 0
  for person in people {
    for skill in skills {
      if @is_licensed(person, [skill], @now) { continue }
      trained = @taught(person, skill)
      rescued = missed.count(call => trained.outcome(call, target) == "met")
      if rescued > most {
        best = (person, skill, rescued)
        most = rescued
      }
    }
  }

  best
}

// What teaching one person one skill would have done for all the calls.
pub data Lesson { person: Text, skill: Text, seconds: Int, helped: Int, completed: Int }

// Returns none if the skill helps no call, or is held today.
fn World.lesson(self, person: Str, skill: Str) -> Lesson? {
  if @is_licensed(person, [skill], @now) { return none }
  trained = @taught(person, skill)
  var seconds = 0, helped = 0, completed = 0
  for call in @calls {
    before = @wait(call) else continue
    after = trained.wait(call) else panic("a qualification can't prolong a wait")
    if not before.has_crew and after.end >= @quiet_for(call, 30m) { continue }
    seconds += (before.end - after.end) * @pace
    if after != before { helped += 1 }
    if after.has_crew != before.has_crew { completed += 1 }
  }

  if helped == 0 { return none }
  Lesson { person, skill, seconds, helped, completed }
}

// The names are listed in order, and sorting keeps the order of those that tie.
pub fn World.ranked_lessons(self) -> List<Lesson> {
  people
    .flat_map(person => skills.filter_map(skill => @lesson(person, skill)))
    .sorted_by(it => -it.completed)
    .sorted_by(it => -it.seconds)
}

// What each post should do.

pub type Refusal = bad_time | not_departed | out_of_order | too_many

fn begins_visit(visits: [Visit], at: Int?, left_at: Int?, now: Int) -> Bool {
  match (visits.last()?.went, at, left_at) {
    (some(went), some(came), _) => came >= went
    (some(went), none, none) => now >= went
    else => visits.is_empty()
  }
}

// Returns one person's visits to a call after they've posted an arrival at `now`.
pub fn after_post(visits: [Visit], person: Str, at: Int?, left_at: Int?, now: Int) -> List<Visit> {
  if visits.is_empty() and at is none and left_at is not none { fail Refusal.out_of_order }
  var after = copy visits
  if begins_visit(visits, at, left_at, now) { after.push(Visit { person, came: now, went: none }) }
  if after.size > 5 { fail Refusal.too_many }
  edit latest = after[after.size - 1]
  if at is some(came) { latest.came = came }
  if left_at is some(went) { latest.went = went }

  for i, visit in after {
    if not is_before(visit.came, visit.went)
        or after[..i].any(it => is_before(visit.came, it.went)) {
      fail Refusal.out_of_order
    }
  }

  after
}

// Whether this person left on the call or came back for it at `tick`, and hadn't gone home before
// `until`.
fn World.is_there_from(self, call: Incident, person: Str, tick: Int, until: Int) -> Bool {
  call.rides().any(ride => ride.left == tick and ride.riders.has(person))
    or (@comes_back(call, person, tick) and @calls.any(ridden => {
      ridden.returns_of(person, tick) > 0
        and not ticks(tick, until).any(later => ridden.sends_home(person, later))
    }))
}

fn ticks(from: Int, until: Int) -> List<Int> { List.filled_by(max(until - from, 0), i => from + i) }

fn World.check_past(self, tick: Int?) {
  if tick is some(sent) and (sent - @now) * @pace > 60 { fail Refusal.bad_time }
}

// The same, with the rules that look at the rest of the station.
pub fn World.after_arrival(
  self,
  call: Incident,
  person: Str,
  at: Int?,
  left_at: Int?,
) -> List<Visit> {
  visits = call.visits.filter(visit => visit.person == person)
  if visits.size == 5 and begins_visit(visits, at, left_at, @now) { fail Refusal.too_many }
  @check_past(at)
  @check_past(left_at)
  is_taken_as_now = at is none and left_at is none and begins_visit(visits, at, left_at, @now)
  if (if is_taken_as_now { some(@now) } else { at }) is some(came)
      and ((came - call.paged) * @pace >= 86_400 or (call.paged - came) * @pace > 21_600) {
    fail Refusal.bad_time
  }

  if visits.is_empty() and at is none and left_at is some(went) {
    came = ticks(call.paged, went).first_where(tick => @is_there_from(call, person, tick, went))
      else fail Refusal.out_of_order
    return [Visit { person, came, went }]
  }

  after = after_post(visits, person, at, left_at, @now)
  for ride in @calls.flat_map(any_call => any_call.rides()).filter(it => it.riders.has(person)) {
    for i, visit in visits {
      if visit.came <= ride.left < after[i].came { fail Refusal.out_of_order }
    }
  }

  after
}

// What dispatch has recorded of a call for one vehicle. These times are in seconds.
pub data Record { paged: Int, left: Int? = none, back: Int? = none, closed: Int? = none }

// Each is named after its route.
pub type Event = departures | returns | close

// Whether it's too late for the time of a post to stand for that of its event.
fn Record.is_stale(self, event: Event, now: Int) -> Bool {
  match event {
    :departures => now - @paged > 3_600
    :returns => now - (@closed else now) > 3_600 or now - (@left else now) > 86_400
    :close => false
  }
}

// Returns the record after that event has been posted at `now`. Only a departure has `returned_at`.
pub fn Record.after(self, event: Event, at: Int?, returned_at: Int?, now: Int) -> Record {
  if event == :returns and @left is none { fail Refusal.not_departed }
  known = at else match event {
    :departures => @left
    :returns => @back
    :close => @closed
  }

  if known is none and @is_stale(event, now) { fail Refusal.bad_time }
  second = known else now
  if event == :departures and second - @paged >= 86_400 { fail Refusal.bad_time }
  if event == :departures and @back is some(back) and second >= back { fail Refusal.out_of_order }
  after = match event {
    :departures => Record { ..self, left: second, back: returned_at else @back }
    :returns => Record { ..self, back: second }
    :close => Record { ..self, closed: second }
  }

  if (after.closed else @paged) < @paged { fail Refusal.out_of_order }
  left = after.left else return after
  if left < @paged or [after.back, after.closed].any(end => end is some(it) and it <= left) {
    fail Refusal.out_of_order
  }

  after
}

// Making up a station.

// It has no calls yet. At the slowest pace, it may be read before or after they lapse.
pub fn random_world(edit rng: Rng) -> World {
  pace = [1, 300, 1_800][rng.below(3)]
  now = if pace == 1_800 { 44 + rng.below(28) } else { last_close }
  World { pace, now, calls: [], licenses: random_licenses(edit rng) }
}

fn random_licenses(edit rng: Rng) -> List<License> {
  List.filled_by(rng.below(12), _ => {
    first_day = rng.below(3) - 1
    License {
      person: people[rng.below(4)],
      skill: skills[rng.below(3)],
      first_day,
      last_day: first_day + rng.below(3),
    }
  })
}

// Its riders may be out on another vehicle, which makes it impossible.
pub fn random_incident(edit rng: Rng, now: Int) -> Incident {
  paged = rng.below(12)
  var trucks = List.filled_by(1 + rng.below(2), _ => random_truck(edit rng, paged))
  earliest_close =
    trucks.filter_map(truck => truck.ride).map(ride => ride.left + 1).max() else paged
  closed = if rng.below(3) > 0 {
    some(earliest_close + rng.below(last_close + 1 - earliest_close))
  } else {
    none
  }

  // A stand-down usually comes soon, but may be as late as the close, or after the call has lapsed.
  latest = closed else now
  for edit truck in trucks {
    if truck.ride is not none or rng.below(2) == 0 { continue }
    truck.stood_down = if rng.below(4) == 0 { latest } else { min(paged + rng.below(10), latest) }
  }

  visits = people.flat_map(person => random_visits(edit rng, person, paged))
  Incident { paged, closed, trucks, visits }
}

// They're in order, and one may begin just as the one before it ends.
fn random_visits(edit rng: Rng, person: Str, paged: Int) -> List<Visit> {
  if rng.below(6) == 0 { return [] }
  var visits = List<Visit>(), came = paged - 1 + rng.below(8)
  loop {
    went = sometimes_later(edit rng, came, 2)
    visits.push(Visit { person, came, went })
    if visits.size == 5 or rng.below(4) == 0 { return visits }
    came = (went else return visits) + rng.below(4)
  }
}

fn random_truck(edit rng: Rng, paged: Int) -> Truck {
  seats = List.filled_by(1 + rng.below(2), _ => some_of(edit rng, skills, 3))
  (left, riders) = (paged + rng.below(10), some_of(edit rng, people, 2))
  if riders.is_empty() or rng.below(3) == 0 { return Truck { seats } }
  Truck { seats, ride: Ride { left, back: sometimes_later(edit rng, left, 2), riders } }
}

fn some_of(edit rng: Rng, names: [Text], one_in: Int) -> List<Text> {
  names.filter(_ => rng.below(one_in) == 0)
}

fn sometimes_later(edit rng: Rng, after: Int, one_in: Int) -> Int? {
  if rng.below(one_in) == 0 { after + 1 + rng.below(6) } else { none }
}
