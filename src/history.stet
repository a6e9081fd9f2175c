// Gathers, from the stored records, all that decides whether a call had a crew.
import zone { Zone }
import ./calls { Call, CallVehicle }
import ./spans { Span }
import ./state { State }
import ./times
import ./turnout { Departure, Person, Qualification, Seat, Turnout }

// `local` is the station's time zone, which says when each day begins.
pub fn turnout_of(state: State, id: Str, call: Call, now: Moment, local: Zone) -> Turnout {
  claim result.lists_everyone_once()

  last = call.last_second() else max(now.seconds(), call.paged)
  period = Span { from: call.paged, until: last + 1 }
  seats = call.vehicles.flat_map(vehicle => seats_of(vehicle))
  skills = Set.of(seats.flat_map(seat => seat.skills))

  people = responders(state, id, call).map((name, present) => Person {
    name,
    present,
    trips: trips_of(state, id, call, name, period),
    qualifications: qualifications_of(state, name, skills, period, local),
  })

  Turnout { paged: call.paged, last, seats, people }
}

fn trips_of(state: State, id: Str, call: Call, name: Str, period: Span) -> List<Span> {
  own_trips = call.trips().filter(trip => trip.crew.has(name)).map(trip => call.time_out(trip))
  own_trips + state.other_trips(name, period, except: id).map(((_, out)) => out)
}

// Leaves out those that no seat needs, and those that weren't valid at any time in `period`.
fn qualifications_of(
  state: State,
  name: Str,
  skills: Set<Text>,
  period: Span,
  local: Zone,
) -> List<Qualification> {
  state.qualifications.all()
    .under(name)
    .values()
    .filter(held => skills.has(held.skill))
    .map(held => Qualification {
      skill: held.skill,
      valid: times.days(held.valid_from, held.valid_through, local),
    })
    .filter(held => held.valid.overlaps(period))
}

fn seats_of(vehicle: CallVehicle) -> List<Seat> {
  departure = vehicle.trip.map(trip => Departure { at: trip.departed, crew: trip.crew })
  vehicle.seats.map(seat => Seat {
    vehicle: vehicle.name,
    name: seat.name,
    skills: seat.skills.map(skill => "{skill}"),
    departure,
  })
}

// Returns when each person was at the station, by name, so that nobody is there twice. Someone who
// rode a vehicle and posted no arrival is only known to have been there once it left.
fn responders(state: State, id: Str, call: Call) -> Map<Text, Span> {
  var stays = Map<Text, Span>()
  for row in state.arrivals.all().under(id) { stays[row.key().1] = row.value() }
  for trip in call.trips().sorted_by(trip => trip.departed) {
    for name in trip.crew {
      if not stays.has(name) { stays[name] = Span { from: trip.departed } }
    }
  }

  stays
}
