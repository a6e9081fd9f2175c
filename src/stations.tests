// Random stations, for the tests that compare the real code with the model in model.tests.
import random
import time { Date }
import tzdata
import zone { Zone }
import ./calls { Call, CallVehicle, Trip }
import ./clashes
import ./model { Incident, Truck, Visit, World }
import ./names { Name }
import ./spans { Span }
import ./state { Member, Qualification, Seat, State, Stays }

// The model's midnight is the one between a Sunday and a Monday in Berlin.
const sunday = Date { year: 2027, month: 1, day: 3 }

pub fn berlin() -> Zone { tzdata.load("Europe/Berlin") else panic("that's a zone") }

pub fn real(world: World, tick: Int) -> Int {
  (sunday.start_of_day() + 23h).seconds() + (tick - model.midnight) * world.pace
}

pub fn real_day(day: Int) -> Date { sunday.plus_days(day) else panic("that's a date") }

pub fn real_moment(world: World, tick: Int) -> Moment { Moment.from_seconds(real(world, tick)) }
pub fn real_now(world: World) -> Moment { real_moment(world, world.now) }
pub fn name(text: Str) -> Name { Name.of(text) else panic("that's a name") }

fn stored_vehicle(world: World, position: Int, truck: Truck) -> CallVehicle {
  CallVehicle {
    name: "truck{position}",
    seats: List.filled_by(truck.seats.size, i => Seat {
      name: name("seat{i}"),
      skills: truck.seats[i].map(skill => name(skill)),
    }),
    trip: truck.ride.map(ride => Trip {
      departed: real(world, ride.left),
      crew: ride.riders,
      returned: ride.back.map(at => real(world, at)),
    }),
    stood_down: truck.stood_down.map(at => real(world, at)),
  }
}

pub fn stored_stays(world: World, visits: [Visit]) -> List<Span> {
  visits.map(visit => Span {
    from: real(world, visit.came),
    until: visit.went.map(at => real(world, at)),
  })
}

fn stored_call(world: World, incident: Incident) -> Call {
  Call {
    description: "",
    paged: real(world, incident.paged),
    vehicles: List.filled_by(
      incident.trucks.size,
      i => stored_vehicle(world, i, incident.trucks[i]),
    ),
    closed: incident.closed.map(at => real(world, at)),
  }
}

// Returns the same random station twice: as the model has it, and as it's stored. Each call's id is
// its position in the model.
pub fn random_station(seed: u64) -> (World, State) {
  var rng = random.new(seed), state = State {}
  var world = model.random_world(edit rng)
  for person in model.people {
    state.members.insert(person, Member { account_id: person, duties: [] })
  }

  for i, license in world.licenses {
    held = Qualification {
      skill: name(license.skill),
      valid_from: real_day(license.first_day),
      valid_through: real_day(license.last_day),
    }

    state.qualifications.insert((license.person, "{i}"), held)
  }

  for _ in 0..5 {
    (id, incident) = ("{world.calls.size}", model.random_incident(edit rng, world.now))
    world.calls.push(incident)
    call = stored_call(world, incident)
    expect call.is_in_order() and (clashes.find(state, id, call) is none) == world.is_possible()
    if not world.is_possible() {
      _ = world.calls.pop()
      continue
    }

    state.calls.insert(id, call)
    for person, visits in incident.visits.group_by(visit => visit.person) {
      state.arrivals.insert((id, person), Stays { spans: stored_stays(world, visits) })
    }
  }

  (world, state)
}
