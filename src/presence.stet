// Works out who was at the station for a call, and when. A stay begins with a posted arrival, with
// a departure, or with a return from another call.
part proofs/presence

import ./calls { Call, Trip }
import ./records { is_at_station, is_responding }
import ./returns { StayAfterReturn }
import ./spans { Span }
import ./state { State }

pub data Attendee { name: Text, stays: List<Span> }

// Returns everyone who was at the station by the second `last`, and maybe some who came later.
//
// Their order decides which of the valid seatings is shown. It goes by how each first came to
// count, so that neither a return nor going home changes a seating from before it. Those who first
// came by posting an arrival are first, then the other riders as they left, and then the rest. Ties
// go by name.
pub fn find(state: State, id: Str, call: Call, last: Int) -> List<Attendee> {
  claim every a in 0..result.size {
    every b in 0..a { result[a].name != result[b].name }
  }

  claim every attendee in result {
    every second: Int {
      if second <= last {
        is_at_station(state, id, call, attendee.name, second)
          == any stay in attendee.stays { stay.has(second) }
      }
    }
  }

  claim every member: Text {
    every second: Int {
      if is_responding(state, id, call, member, second)
          or call.has_rider(member)
          or (second <= last and is_at_station(state, id, call, member, second)) {
        any attendee in result { attendee.name == member }
      }
    }
  }

  trips = call.trips().sorted_by(trip => trip.departed)
  returned = returns.stays_for(state, id, call, last)
  posted = read_posted(state, id)
  leaders = first_by_posting(posted, trips, returned) + trips.flat_map(trip => trip.crew)
  in_order(with_returns(with_riders(posted, trips), returned), leaders)
}

fn read_posted(state: State, id: Str) -> Map<Text, List<Span>> {
  claim every member: Text {
    result.get(member) == state.arrivals.row((id, member))?.spans
  }

  var stays = Map<Text, List<Span>>()
  for row in state.arrivals.all().under(id) {
    invariant every member: Text {
      stays.get(member)
        == if _rest.rows_left().has((id, member)) {
          none
        } else {
          state.arrivals.row((id, member))?.spans
        }
    }

    stays[row.key().1] = row.value().spans
  }

  stays
}

// Someone who rode a vehicle and posted no arrival is only known to have been there once it left.
fn with_riders(take stays: Map<Text, List<Span>>, trips: [Trip]) -> Map<Text, List<Span>> {
  proved require every later in 0..trips.size {
    every earlier in 0..later { trips[earlier].departed <= trips[later].departed }
  }

  claim adds_riders(old stays, trips, result) and has_riders(trips, result)

  for done, trip in trips {
    invariant adds_riders(old stays, trips[..done], stays) and has_riders(trips[..done], stays)

    for position, name in trip.crew {
      invariant adds_riders(old stays, trips[..done + 1], stays)
        and has_riders(trips[..done], stays)
      invariant every i in 0..position { stays.has(trip.crew[i]) }

      if not stays.has(name) { stays[name] = [Span { from: trip.departed }] }
    }
  }

  stays
}

fn with_returns(
  take stays: Map<Text, List<Span>>,
  returned: [StayAfterReturn],
) -> Map<Text, List<Span>> {
  claim every member: Text {
    (if (old stays).has(member) { result.has(member) }) and every second: Int {
      has_stay(result, member, second)
        == (has_stay(old stays, member, second) or returns.has_present(returned, member, second))
    }
  }

  for done, stay in returned {
    invariant every member: Text {
      every second: Int {
        has_stay(stays, member, second)
          == (has_stay(old stays, member, second)
            or returns.has_present(returned[..done], member, second))
      }
    }

    stays.get_or_insert(stay.member, []).push(stay.present)
  }

  stays
}

// Returns those who posted an arrival that's before each of their departures and returns, in order
// of name.
fn first_by_posting(
  posted: Map<Text, List<Span>>,
  trips: [Trip],
  returned: [StayAfterReturn],
) -> List<Text> {
  var members = List<Text>()
  for member, own in posted {
    arrived = own[0].from  // Posted stays are in order, and a member's row has at least one.
    if not trips.any(trip => trip.departed <= arrived and trip.crew.has(member))
        and not returned.any(stay => stay.present.from <= arrived and stay.member == member) {
      members.push(member)
    }
  }

  members.sort()
  members
}

// Lists each of `leaders` where they're first named there, and then everyone else by name.
fn in_order(take stays: Map<Text, List<Span>>, leaders: [Text]) -> List<Attendee> {
  claim lists_just(result, old stays)

  var ranked = List<(Int, Attendee)>()
  for name, own in take stays {
    ranked.push((leaders.find(name) else leaders.size, Attendee { name, stays: own }))
  }

  ranked.sort_by(((rank, attendee)) => (rank, attendee.name[..]))
  var attendees = List<Attendee>()
  for (_, attendee) in take ranked { attendees.push(attendee) }
  attendees
}
