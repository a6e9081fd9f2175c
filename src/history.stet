// Gathers a call's muster from the stored records: its seats, and when each person was at the
// station (presence.stet), out on a vehicle (absences.stet) and qualified (held_skills.stet).
part proofs/history

import zone { Zone }
import ./absences { Absence }
import ./calls { Call, CallVehicle }
import ./held_skills { are_held_by }
import ./muster { CallSeat, Departure, Muster, Person, may_sit }
import ./presence
import ./records { Records, has_skill, is_at_station, is_back, is_out, is_responding }
import ./spans { Span }
import ./state { State }

// Whether `seats` has each seat of each of the call's vehicles, and no others.
pub spec fn are_seats_of(call: Call, seats: [CallSeat]) -> Bool {
  seats.size == call.vehicles.sum(vehicle => vehicle.seats.size)
    and (every vehicle in call.vehicles {
      every wanted in vehicle.seats {
        any seat in seats { is_seat(seat, vehicle, wanted) }
      }
    })
    and every seat in seats {
      any vehicle in call.vehicles {
        any wanted in vehicle.seats { is_seat(seat, vehicle, wanted) }
      }
    }
}

spec fn is_seat(seat: CallSeat, vehicle: CallVehicle, wanted: state.Seat) -> Bool {
  seat.vehicle == vehicle.name
    and seat.name == wanted.name
    and seat.skills.size == wanted.skills.size
    and (every i, skill in seat.skills { skill == wanted.skills[i] })
    and seat.departure?.at == vehicle.trip?.departed
    and seat.departure?.crew == vehicle.trip?.crew
    and seat.stood_down == vehicle.stood_down
}

// Whether, in each of the muster's seconds, this person is present, out and qualified just as the
// records say.
pub spec fn is_record_of(records: Records, muster: Muster, person: Person) -> Bool {
  Records { state, id, call, local, .. } = records
  every second in muster.paged..=muster.last {
    (any stay in person.stays { stay.has(second) })
        == is_at_station(state, id, call, person.name, second)
      and (any trip in person.trips { trip.has(second) }) == is_out(state, person.name, second)
      and every skill: Text {
        if muster.needs(skill) {
          has_skill(state, local, person.name, skill, second)
            == any held in person.qualifications { held.skill == skill and held.valid.has(second) }
        }
      }
  }
}

// A crew that only came back after the second `last` needn't be listed.
pub spec fn lists_all_who_came(records: Records, people: [Person], last: Int) -> Bool {
  Records { state, id, call, .. } = records
  every member: Text {
    every second: Int {
      if is_responding(state, id, call, member, second)
          or call.has_rider(member)
          or (second <= last and is_back(state, id, call, member, second)) {
        any person in people { person.name == member }
      }
    }
  }
}

// Whether the muster judges the same seconds as the records do, and lets just the same people take
// each seat in them.
pub spec fn is_true_to(records: Records, muster: Muster) -> Bool {
  (every second: Int {
    (muster.paged <= second <= muster.last) == records.is_judged(second)
  })
    and every seat in muster.seats {
      every second in muster.paged..=muster.last {
        has_same_takers(records, muster.people, seat, second)
      }
    }
}

pub spec fn has_same_takers(
  records: Records,
  people: [Person],
  seat: CallSeat,
  second: Int,
) -> Bool {
  (every person in people {
    may_sit(person, seat, second) == records.may_take(person.name, seat, second)
  })
    and every member: Text {
      if records.may_take(member, seat, second) {
        any person in people { person.name == member }
      }
    }
}

// `local` is the station's time zone, which says when each day begins.
pub fn muster_of(state: State, id: Str, call: Call, now: Moment, local: Zone) -> Muster {
  spec records = Records { state, id, call, now, local }
  claim result.lists_everyone_once() and lists_all_who_came(records, result.people, result.last)
  claim every person in result.people { is_record_of(records, result, person) }
  claim result.paged == call.paged and result.seats == seats_of(call)
  claim if call.is_possible() { is_true_to(records, result) }

  // Whenever it's closed, and whenever it's read, nothing from days after a call counts for it.
  claim not call.has_lapsed(result.last)

  // If it has no crew, then nor does anything from after its 30 minutes. Each holdup and saving is
  // proved to lie within this wait.
  claim not call.is_cut_off(result.waited_until(none) - 1)
  claim every second: Int { (second >= result.cutoff) == call.is_cut_off(second) }

  // A call that has no crew waits until it's closed, its last vehicle is settled, or it's cut off.
  claim if call.is_possible() and (not call.is_open() or call.has_lapsed(now.seconds())) {
    every second: Int {
      (second >= result.waited_until(none))
        == (call.is_closed(second) or call.are_all_settled(second) or call.is_cut_off(second))
    }
  }

  wanted_through = call.last_second() else max(now.seconds(), call.paged)
  last = min(wanted_through, call.lapses_at() - 1)
  period = Span { from: call.paged, until: last + 1 }
  seats = seats_of(call)
  skills = Set.of(seats.flat_map(seat => seat.skills))
  attendees = presence.find(state, id, call, last)
  trips = absences.find(state, name => attendees.any(it => it.name == name), period)

  // This says what the trips mean, apart from which call each was on.
  prove every attendee in attendees {
    every second: Int {
      if period.has(second) {
        is_out(state, attendee.name, second)
          == any trip in trips { trip.member == attendee.name and trip.out.has(second) }
      }
    }
  }

  people = attendees.map(attendee => Person {
    name: attendee.name,
    stays: attendee.stays,
    trips: times_out(trips, attendee.name),
    qualifications: held_skills.find(state, attendee.name, skills, period, local),
  })

  prove every attendee in attendees {
    any person in people { person.name == attendee.name }
  }

  // One fact at a time, which keeps the proof quick.
  prove every i, person in people {
    person.name == attendees[i].name and person.stays == attendees[i].stays
  }

  prove every person in people {
    every second in call.paged..=last {
      (any trip in person.trips { trip.has(second) }) == is_out(state, person.name, second)
    }
  }

  prove every person in people {
    are_held_by(state, person.name, skills, period, local, person.qualifications)
  }

  proof seats_settle_with_vehicles(call, seats, last)
  muster = Muster { paged: call.paged, last, cutoff: call.cutoff(), seats, people }
  prove every skill: Text {
    if muster.needs(skill) { skills.has(skill) }
  }

  prove every person in muster.people { is_record_of(records, muster, person) }
  prove if call.is_possible() { is_true_to(records, muster) } by {
    same_facts_give_same_takers(records, muster)
  }

  muster
}

fn times_out(trips: [Absence], member: Str) -> List<Span> {
  claim every second: Int {
    (any out in result { out.has(second) })
      == any trip in trips { trip.member == member and trip.out.has(second) }
  }

  trips.filter_map(trip => if trip.member == member { trip.out } else { none })
}

pub fn seats_of(call: Call) -> List<CallSeat> {
  claim are_seats_of(call, result)

  call.vehicles.flat_map(vehicle => seats_on(vehicle))
}

fn seats_on(vehicle: CallVehicle) -> List<CallSeat> {
  claim result.size == vehicle.seats.size
  claim every i, seat in result { is_seat(seat, vehicle, vehicle.seats[i]) }

  departure = vehicle.trip.map(trip => Departure { at: trip.departed, crew: trip.crew })
  vehicle.seats.map(seat => CallSeat {
    vehicle: vehicle.name,
    name: seat.name,
    skills: seat.skills.map(skill => "{skill}"),
    departure,
    stood_down: vehicle.stood_down,
  })
}
