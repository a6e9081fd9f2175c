// Gathers, from the stored records, all that decides whether a call had a crew.
part proofs/history

import zone { Zone }
import ./absences
import ./calls { Call, CallVehicle }
import ./spans { Span }
import ./state { State }
import ./times
import ./turnout { Departure, Person, Qualification, Seat, Turnout }

pub spec fn is_judged(call: Call, now: Moment, second: Int) -> Bool {
  call.paged <= second
    and call.wants_crew(second)
    and if call.is_open() { second <= max(now.seconds(), call.paged) }
}

// Whether `seats` has each seat of each of the call's vehicles, and no others.
pub spec fn are_seats_of(call: Call, seats: [Seat]) -> Bool {
  seats.size == call.vehicles.sum(vehicle => vehicle.seats.size)
    and (every vehicle in call.vehicles {
      every wanted in vehicle.seats {
        any seat in seats { is_seat(seat, vehicle, wanted) }
      }
    })
    and every seat in seats {
      any vehicle in call.vehicles {
        any wanted in vehicle.seats { is_seat(seat, vehicle, wanted) }
      }
    }
}

spec fn is_seat(seat: Seat, vehicle: CallVehicle, wanted: state.Seat) -> Bool {
  seat.vehicle == vehicle.name
    and seat.name == wanted.name
    and seat.skills.size == wanted.skills.size
    and (every i, skill in seat.skills { skill == wanted.skills[i] })
    and seat.departure?.at == vehicle.trip?.departed
    and seat.departure?.crew == vehicle.trip?.crew
}

// `local` is the station's time zone, which says when each day begins.
pub fn turnout_of(state: State, id: Str, call: Call, now: Moment, local: Zone) -> Turnout {
  claim result.lists_everyone_once()
  claim result.paged == call.paged and are_seats_of(call, result.seats)

  // The seconds that are judged are those in which a crew was of use, so far.
  claim if call.is_possible() {
    every second: Int {
      (call.paged <= second <= result.last) == is_judged(call, now, second)
    }
  }

  // A call that has no crew waits until it's closed, or its last vehicle leaves.
  claim if call.is_possible() and not call.is_open() {
    every second: Int {
      (second >= result.waited_until(none))
        == (call.is_closed(second) or call.have_all_left(second))
    }
  }

  last = call.last_second() else max(now.seconds(), call.paged)
  period = Span { from: call.paged, until: last + 1 }
  seats = seats_of(call)
  skills = Set.of(seats.flat_map(seat => seat.skills))
  stays = responders(state, id, call)
  trips = absences.find(state, Set.of(stays.keys()), period)

  people = stays.map((name, present) => Person {
    name,
    present,
    trips: trips.filter_map(trip => if trip.member == name { trip.out } else { none }),
    qualifications: qualifications_of(state, name, skills, period, local),
  })

  proof seats_leave_with_vehicles(call, seats, last)
  Turnout { paged: call.paged, last, seats, people }
}

// Leaves out those that no seat needs, and those that weren't valid at any time in `period`.
fn qualifications_of(
  state: State,
  name: Str,
  skills: Set<Text>,
  period: Span,
  local: Zone,
) -> List<Qualification> {
  state.qualifications.all()
    .under(name)
    .values()
    .filter(held => skills.has(held.skill))
    .map(held => Qualification {
      skill: held.skill,
      valid: times.days(held.valid_from, held.valid_through, local),
    })
    .filter(held => held.valid.overlaps(period))
}

pub fn seats_of(call: Call) -> List<Seat> {
  claim are_seats_of(call, result)

  call.vehicles.flat_map(vehicle => seats_on(vehicle))
}

fn seats_on(vehicle: CallVehicle) -> List<Seat> {
  claim result.size == vehicle.seats.size
  claim every i, seat in result { is_seat(seat, vehicle, vehicle.seats[i]) }

  departure = vehicle.trip.map(trip => Departure { at: trip.departed, crew: trip.crew })
  vehicle.seats.map(seat => Seat {
    vehicle: vehicle.name,
    name: seat.name,
    skills: seat.skills.map(skill => "{skill}"),
    departure,
  })
}

// Returns when each person was at the station, by name, so that nobody is there twice. Someone who
// rode a vehicle and posted no arrival is only known to have been there once it left.
fn responders(state: State, id: Str, call: Call) -> Map<Text, Span> {
  var stays = Map<Text, Span>()
  for row in state.arrivals.all().under(id) { stays[row.key().1] = row.value() }
  for trip in call.trips().sorted_by(trip => trip.departed) {
    for name in trip.crew {
      if not stays.has(name) { stays[name] = Span { from: trip.departed } }
    }
  }

  stays
}
