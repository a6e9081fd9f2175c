// A slow, plain model of a small station, written from SPEC.md and NOTES.md. It tries every seating
// at every second, and uses nothing of the real code.
import random { Rng }

// Everything happens in a few seconds around a midnight, between day 0 and day 1.
pub const midnight = 10
pub const now = 24
pub const people: List<Text> = ["ann", "bo", "cy", "dee"]
pub const skills: List<Text> = ["driver", "officer", "pump"]

pub data World { calls: List<Incident>, licenses: List<License> }
pub data License { person: Text, skill: Text, first_day: Int, last_day: Int }
pub data Incident { paged: Int, closed: Int?, trucks: List<Truck>, visits: List<Visit> }
pub data Truck { seats: List<List<Text>>, ride: Ride? = none }
pub data Ride { left: Int, back: Int?, riders: List<Text> }
pub data Visit { person: Text, came: Int, went: Int? }

fn is_before(second: Int, end: Int?) -> Bool { second < (end else 1_000) }

fn Incident.rides(self) -> List<Ride> { @trucks.filter_map(truck => truck.ride) }

fn World.vehicles_carrying(self, person: Str, second: Int) -> Int {
  @calls.sum(call => call.rides().count(ride => {
    ride.riders.has(person)
      and ride.left <= second
      and is_before(second, ride.back else call.closed)
  }))
}

pub fn World.is_possible(self) -> Bool {
  people.all(
    person => List
      .filled_by(2 * now, second => @vehicles_carrying(person, second))
      .all(count => count <= 1)
  )
}

fn World.is_licensed(self, person: Str, needed: [Text], second: Int) -> Bool {
  day = if second < midnight { 0 } else { 1 }
  needed.all(
    skill => @licenses.any(
      it => it.person == person and it.skill == skill and it.first_day <= day <= it.last_day
    )
  )
}

fn Incident.has_come(self, person: Str, second: Int) -> Bool {
  if @visits.first_where(visit => visit.person == person) is some(visit) {
    return visit.came <= second and is_before(second, visit.went)
  }

  @rides().any(ride => ride.riders.has(person) and ride.left <= second)
}

// Whether this person may take a seat of `truck` that needs the skills in `wanted`.
pub fn World.may_ride(
  self,
  call: Incident,
  truck: Truck,
  wanted: [Text],
  person: Str,
  second: Int,
) -> Bool {
  if truck.ride is some(ride) and ride.left <= second {
    return ride.riders.has(person) and @is_licensed(person, wanted, ride.left)
  }

  call.has_come(person, second)
    and @vehicles_carrying(person, second) == 0
    and @is_licensed(person, wanted, second)
}

fn World.can_fill(self, call: Incident, trucks: [Truck], second: Int, needed: [Text]) -> Bool {
  var choices = List<List<Text>>()
  for truck in trucks {
    for seat in truck.seats {
      wanted = seat.filter(skill => needed.has(skill))
      choices.push(people.filter(person => @may_ride(call, truck, wanted, person, second)))
    }
  }

  can_choose(choices, [])
}

// Whether there's a crew at this second, if the seats only needed the skills in `needed`.
pub fn World.has_crew(self, call: Incident, second: Int, needed: [Text] = skills) -> Bool {
  @can_fill(call, call.trucks, second, needed)
}

fn can_choose(choices: [List<Text>], chosen: List<Text>) -> Bool {
  chosen.size == choices.size
    or choices[chosen.size].any(
      person => not chosen.has(person) and can_choose(choices, chosen + [copy person])
    )
}

pub fn Incident.has_left(self, second: Int) -> Bool {
  @trucks.all(truck => truck.ride is some(ride) and ride.left <= second)
}

pub data Wait { end: Int, has_crew: Bool }

// Returns none if the call is still waiting.
pub fn World.wait(self, call: Incident) -> Wait? {
  for second in call.paged..=now {
    if call.closed == second { return Wait { end: second, has_crew: false } }
    if @has_crew(call, second) { return Wait { end: second, has_crew: true } }
    if call.has_left(second) { return Wait { end: second, has_crew: false } }
  }

  none
}

// Returns when one of a call's trucks first had a crew, if no other needed anyone.
pub fn World.ready_alone(self, call: Incident, truck: Truck) -> Int? {
  for second in call.paged..=now {
    if call.closed == second { return none }
    if @can_fill(call, [copy truck], second, skills) { return second }
    if call.has_left(second) { return none }
  }

  none
}

pub fn random_licenses(edit rng: Rng) -> List<License> {
  List.filled_by(rng.below(12), _ => {
    first_day = rng.below(3) - 1
    License {
      person: people[rng.below(4)],
      skill: skills[rng.below(3)],
      first_day,
      last_day: first_day + rng.below(3),
    }
  })
}

// Its riders may be out on another vehicle, which makes it impossible.
pub fn random_incident(edit rng: Rng) -> Incident {
  paged = rng.below(12)
  trucks = List.filled_by(1 + rng.below(2), _ => random_truck(edit rng, paged))
  earliest_close =
    trucks.filter_map(truck => truck.ride).map(ride => ride.left + 1).max() else paged
  closed = if rng.below(3) > 0 {
    some(earliest_close + rng.below(now + 1 - earliest_close))
  } else {
    none
  }

  visits = people.filter_map(person => {
    if rng.below(6) == 0 { return none }
    came = paged - 1 + rng.below(8)
    Visit { person, came, went: sometimes_later(edit rng, came, 4) }
  })

  Incident { paged, closed, trucks, visits }
}

fn random_truck(edit rng: Rng, paged: Int) -> Truck {
  seats = List.filled_by(1 + rng.below(2), _ => some_of(edit rng, skills, 3))
  (left, riders) = (paged + rng.below(10), some_of(edit rng, people, 2))
  if riders.is_empty() or rng.below(3) == 0 { return Truck { seats } }
  Truck { seats, ride: Ride { left, back: sometimes_later(edit rng, left, 2), riders } }
}

fn some_of(edit rng: Rng, names: [Text], one_in: Int) -> List<Text> {
  names.filter(_ => rng.below(one_in) == 0)
}

fn sometimes_later(edit rng: Rng, after: Int, one_in: Int) -> Int? {
  if rng.below(one_in) == 0 { after + 1 + rng.below(6) } else { none }
}
