// Finds anyone whom a call would put on two vehicles at once.
import ./absences
import ./calls { Call, CallVehicle, Trip }
import ./state { State }

pub data Clash { member: Text, call_id: Text }

spec fn carries(call: Call, vehicle: CallVehicle, member: Str, second: Int) -> Bool {
  vehicle.trip is some(trip) and trip.crew.has(member) and call.is_away(trip, second)
}

// Whether, at that second, the member is on one of the call's vehicles before `position`, or is out
// on another call.
spec fn is_elsewhere(
  state: State,
  id: Str,
  call: Call,
  position: Int,
  member: Str,
  second: Int,
) -> Bool {
  (any earlier in call.vehicles[..position] { carries(call, earlier, member, second) })
    or any other_id: Text {
      other_id != id and state.calls.row(other_id) is some(other) and other.has_out(member, second)
    }
}

// Whether nobody is anywhere else while they're on the call's vehicle at `position`.
pub spec fn is_clear(state: State, id: Str, call: Call, position: Int) -> Bool {
  if call.vehicles[position].trip is some(trip) {
    every member in trip.crew {
      every second: Int {
        if call.is_away(trip, second) {
          not is_elsewhere(state, id, call, position, member, second)
        }
      }
    }
  }
}

// Returns someone whom this call has on a vehicle while they're out on another. Whatever is stored
// under `id` is ignored, since the call replaces it.
pub fn find(state: State, id: Str, call: Call) -> Clash? {
  claim (result is none)
    == every position in 0..call.vehicles.size { is_clear(state, id, call, position) }

  for position in 0..call.vehicles.size {
    if find_on_vehicle(state, id, call, position) is some(clash) { return clash }
  }

  none
}

fn find_on_vehicle(state: State, id: Str, call: Call, position: Int) -> Clash? {
  proved require 0 <= position < call.vehicles.size
  claim (result is none) == is_clear(state, id, call, position)

  trip = try call.vehicles[position].trip
  out = call.time_out(trip)
  found = absences.find(state, member => trip.crew.has(member), out)
  for done, member in trip.crew {
    invariant every i in 0..done {
      every second: Int {
        if out.has(second) {
          not is_elsewhere(state, id, call, position, trip.crew[i], second)
        }
      }
    }

    if call.vehicles[..position].any(
      earlier => earlier.trip is some(other)
        and other.crew.has(member)
        and call.time_out(other).overlaps(out)
    ) {
      return Clash { member, call_id: id }
    }

    elsewhere = found.filter(other => other.member == member and other.call_id != id)
    if elsewhere.max_by(other => other.out.from) is some(latest) {
      return Clash { member, call_id: latest.call_id }
    }
  }

  none
}
