// Works out who was at the station for a call, and when. A stay begins with a posted arrival, with
// a departure, or with a return from another call.
part proofs/presence

import ./calls { Call, Trip }
import ./records { is_at_station, is_responding }
import ./returns
import ./spans { Span }
import ./state { State }

pub spec fn has_stay(stays: Map<Text, List<Span>>, member: Str, second: Int) -> Bool {
  stays.get(member) is some(own) and any stay in own { stay.has(second) }
}

// Returns when each person was at the station, by name, so that nobody is there twice.
pub fn find(state: State, id: Str, call: Call, last: Int) -> Map<Text, List<Span>> {
  claim every member: Text {
    every second: Int {
      if second <= last {
        is_at_station(state, id, call, member, second) == has_stay(result, member, second)
      }
    }
  }

  claim every member: Text {
    every second: Int {
      if is_responding(state, id, call, member, second) or call.has_rider(member) {
        result.has(member)
      }
    }
  }

  var stays = own_stays(state, id, call)
  returned = returns.stays_for(state, id, call, last)
  for done, stay in returned {
    invariant every member: Text {
      every second: Int {
        has_stay(stays, member, second)
          == (is_responding(state, id, call, member, second)
            or returns.has_present(returned[..done], member, second))
      }
    }

    stays.get_or_insert(stay.member, []).push(stay.present)
  }

  in_seating_order(stays, call, returned)
}

// The stays that the call's own records give. Someone who rode a vehicle and posted no arrival is
// only known to have been there once it left.
fn own_stays(state: State, id: Str, call: Call) -> Map<Text, List<Span>> {
  claim every member: Text {
    every second: Int {
      is_responding(state, id, call, member, second) == has_stay(result, member, second)
    }
  }

  claim every vehicle in call.vehicles {
    if vehicle.trip is some(trip) {
      every member in trip.crew { result.has(member) }
    }
  }

  var stays = Map<Text, List<Span>>()
  for row in state.arrivals.all().under(id) {
    invariant every member: Text {
      stays.get(member)
        == if _rest.rows_left().has((id, member)) {
          none
        } else {
          state.arrivals.row((id, member))?.spans
        }
    }

    stays[row.key().1] = row.value().spans
  }

  trips = call.trips().sorted_by(trip => trip.departed)
  for done, trip in trips {
    invariant are_stays(state, id, trips[..done], stays) and has_riders(trips[..done], stays)

    for position, name in trip.crew {
      invariant are_stays(state, id, trips[..done + 1], stays) and has_riders(trips[..done], stays)
      invariant every i in 0..position { stays.has(trip.crew[i]) }

      if not stays.has(name) { stays[name] = [Span { from: trip.departed }] }
    }
  }

  stays
}

// The order of the people decides which of the valid seatings is shown. It goes by how each first
// came to count, so that neither a return nor going home changes a seating from before it. Those
// who first came by posting an arrival are first, then the other riders, and then the rest.
fn in_seating_order(
  stays: Map<Text, List<Span>>,
  call: Call,
  returned: [returns.StayAfterReturn],
) -> Map<Text, List<Span>> {
  claim every member: Text { result.get(member) == stays.get(member) }

  trips = call.trips().sorted_by(trip => trip.departed)
  riders = trips.flat_map(trip => trip.crew)
  var ranked = List<(Int, Text, List<Span>)>()
  for name, own in stays {
    came_by_posting = not trips.any(trip => trip.departed <= own[0].from and trip.crew.has(name))
      and not returned.any(stay => stay.present.from <= own[0].from and stay.member == name)
    rank = if came_by_posting { -1 } else { riders.find(name) else riders.size }
    ranked.push((rank, name, own))
  }

  ranked.sort_by(((rank, name, _)) => (rank, name[..]))
  Map.of(ranked, ((_, name, own)) => (copy name, copy own))
}
