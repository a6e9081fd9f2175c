// Gathers, from the stored records, all that decides whether a call had a crew.
part proofs/history

import zone { Zone }
import ./absences { Absence }
import ./calls { Call, CallVehicle, Trip }
import ./muster { CallSeat, Departure, HeldSkill, Muster, Person, may_sit }
import ./records { Records, has_skill, is_at_station, is_back, is_out, is_responding }
import ./returns
import ./spans { Span }
import ./state { State }
import ./times

// Whether `seats` has each seat of each of the call's vehicles, and no others.
pub spec fn are_seats_of(call: Call, seats: [CallSeat]) -> Bool {
  seats.size == call.vehicles.sum(vehicle => vehicle.seats.size)
    and (every vehicle in call.vehicles {
      every wanted in vehicle.seats {
        any seat in seats { is_seat(seat, vehicle, wanted) }
      }
    })
    and every seat in seats {
      any vehicle in call.vehicles {
        any wanted in vehicle.seats { is_seat(seat, vehicle, wanted) }
      }
    }
}

spec fn is_seat(seat: CallSeat, vehicle: CallVehicle, wanted: state.Seat) -> Bool {
  seat.vehicle == vehicle.name
    and seat.name == wanted.name
    and seat.skills.size == wanted.skills.size
    and (every i, skill in seat.skills { skill == wanted.skills[i] })
    and seat.departure?.at == vehicle.trip?.departed
    and seat.departure?.crew == vehicle.trip?.crew
    and seat.stood_down == vehicle.stood_down
}

// Whether, in each of the muster's seconds, this person is present, out and qualified just as the
// records say.
pub spec fn is_record_of(records: Records, muster: Muster, person: Person) -> Bool {
  Records { state, id, call, local, .. } = records
  every second in muster.paged..=muster.last {
    (any stay in person.stays { stay.has(second) })
        == is_at_station(state, id, call, person.name, second)
      and (any trip in person.trips { trip.has(second) }) == is_out(state, person.name, second)
      and every skill: Text {
        if muster.needs(skill) {
          has_skill(state, local, person.name, skill, second)
            == any held in person.qualifications { held.skill == skill and held.valid.has(second) }
        }
      }
  }
}

// A crew that only came back after the second `last` needn't be listed.
pub spec fn lists_all_who_came(records: Records, people: [Person], last: Int) -> Bool {
  Records { state, id, call, .. } = records
  every member: Text {
    every second: Int {
      if is_responding(state, id, call, member, second)
          or call.has_rider(member)
          or (second <= last and is_back(state, id, call, member, second)) {
        any person in people { person.name == member }
      }
    }
  }
}

// Whether the muster judges the same seconds as the records do, and lets just the same people take
// each seat in them.
pub spec fn is_true_to(records: Records, muster: Muster) -> Bool {
  (every second: Int {
    (muster.paged <= second <= muster.last) == records.is_judged(second)
  })
    and every seat in muster.seats {
      every second in muster.paged..=muster.last {
        has_same_takers(records, muster.people, seat, second)
      }
    }
}

pub spec fn has_same_takers(
  records: Records,
  people: [Person],
  seat: CallSeat,
  second: Int,
) -> Bool {
  (every person in people {
    may_sit(person, seat, second) == records.may_take(person.name, seat, second)
  })
    and every member: Text {
      if records.may_take(member, seat, second) {
        any person in people { person.name == member }
      }
    }
}

// `local` is the station's time zone, which says when each day begins.
pub fn muster_of(state: State, id: Str, call: Call, now: Moment, local: Zone) -> Muster {
  spec records = Records { state, id, call, now, local }
  claim result.lists_everyone_once() and lists_all_who_came(records, result.people, result.last)
  claim every person in result.people { is_record_of(records, result, person) }
  claim result.paged == call.paged and result.seats == seats_of(call)
  claim if call.is_possible() { is_true_to(records, result) }

  // Whenever it's closed, and whenever it's read, nothing from days after a call counts for it.
  claim not call.has_lapsed(result.last)

  // If it has no crew, then nor does anything from after its 30 minutes. Each holdup and saving is
  // proved to lie within this wait.
  claim not call.is_cut_off(result.waited_until(none) - 1)
  claim every second: Int { (second >= result.cutoff) == call.is_cut_off(second) }

  // A call that has no crew waits until it's closed, its last vehicle is settled, or it's cut off.
  claim if call.is_possible() and (not call.is_open() or call.has_lapsed(now.seconds())) {
    every second: Int {
      (second >= result.waited_until(none))
        == (call.is_closed(second) or call.are_all_settled(second) or call.is_cut_off(second))
    }
  }

  wanted_through = call.last_second() else max(now.seconds(), call.paged)
  last = min(wanted_through, call.lapses_at() - 1)
  period = Span { from: call.paged, until: last + 1 }
  seats = seats_of(call)
  skills = Set.of(seats.flat_map(seat => seat.skills))
  stays = all_stays(state, id, call, last)
  trips = absences.find(state, name => stays.has(name), period)

  // This says what the trips mean, apart from which call each was on.
  prove every name, _ in stays {
    every second: Int {
      if period.has(second) {
        is_out(state, name, second)
          == any trip in trips { trip.member == name and trip.out.has(second) }
      }
    }
  }

  people = stays.map((name, present) => Person {
    name,
    stays: present,
    trips: times_out(trips, name),
    qualifications: qualifications_of(state, name, skills, period, local),
  })

  prove every name, _ in stays {
    any person in people { person.name == name }
  }

  // One fact at a time, which keeps the proof quick.
  prove every person in people { stays.get(person.name) == person.stays }
  prove every person in people {
    every second in call.paged..=last {
      (any trip in person.trips { trip.has(second) }) == is_out(state, person.name, second)
    }
  }

  prove every person in people {
    are_held_by(state, person.name, skills, period, local, person.qualifications)
  }

  proof seats_settle_with_vehicles(call, seats, last)
  muster = Muster { paged: call.paged, last, cutoff: call.cutoff(), seats, people }
  prove every skill: Text {
    if muster.needs(skill) { skills.has(skill) }
  }

  prove every person in muster.people { is_record_of(records, muster, person) }
  prove if call.is_possible() { is_true_to(records, muster) } by {
    same_facts_give_same_takers(records, muster)
  }

  muster
}

fn times_out(trips: [Absence], member: Str) -> List<Span> {
  claim every second: Int {
    (any out in result { out.has(second) })
      == any trip in trips { trip.member == member and trip.out.has(second) }
  }

  trips.filter_map(trip => if trip.member == member { trip.out } else { none })
}

pub fn holds(state: State, name: Str, skill: Str, second: Int, local: Zone) -> Bool {
  claim result == has_skill(state, local, name, skill, second)

  period = Span { from: second, until: second + 1 }
  qualifications_of(state, name, Set.of(["{skill}"]), period, local)
    .any(held => held.skill == skill and held.valid.has(second))
}

// Leaves out those that aren't for one of `skills`, and those that weren't valid at any time in
// `period`.
fn qualifications_of(
  state: State,
  name: Str,
  skills: Set<Text>,
  period: Span,
  local: Zone,
) -> List<HeldSkill> {
  claim are_held_by(state, name, skills, period, local, result)

  var found = List<HeldSkill>()
  for row in state.qualifications.all().under(name) {
    invariant every kept in found {
      every second: Int {
        if kept.valid.has(second) { has_skill(state, local, name, kept.skill, second) }
      }
    }

    invariant every key: Text {
      if state.qualifications.row((name, key)) is some(held)
          and not _rest.rows_left().has((name, key))
          and skills.has(held.skill) {
        valid = times.days(held.valid_from, held.valid_through, local)
        if valid.overlaps(period) {
          any kept in found { kept.skill == held.skill and kept.valid == valid }
        }
      }
    }

    held = row.value()
    prove state.qualifications.row((name, row.key().1)) == held
    if not skills.has(held.skill) { continue }
    valid = times.days(held.valid_from, held.valid_through, local)
    if valid.overlaps(period) { found.push(HeldSkill { skill: held.skill, valid }) }
  }

  found
}

pub fn seats_of(call: Call) -> List<CallSeat> {
  claim are_seats_of(call, result)

  call.vehicles.flat_map(vehicle => seats_on(vehicle))
}

fn seats_on(vehicle: CallVehicle) -> List<CallSeat> {
  claim result.size == vehicle.seats.size
  claim every i, seat in result { is_seat(seat, vehicle, vehicle.seats[i]) }

  departure = vehicle.trip.map(trip => Departure { at: trip.departed, crew: trip.crew })
  vehicle.seats.map(seat => CallSeat {
    vehicle: vehicle.name,
    name: seat.name,
    skills: seat.skills.map(skill => "{skill}"),
    departure,
    stood_down: vehicle.stood_down,
  })
}

// For a member who has posted no arrival, returns the earliest departure or return by which they
// counted as there up to the second `until`.
pub fn there_since(state: State, id: Str, call: Call, member: Str, until: Int) -> Int? {
  proved require state.arrivals.row((id, member)) is none
  claim (result is not none) == is_at_station(state, id, call, member, until - 1)
  claim if result is some(from) {
    from < until and every second: Int {
      (if from <= second < until { is_at_station(state, id, call, member, second) })
        and if is_responding(state, id, call, member, second) { from <= second }
    }
  }

  claim if result is some(from) {
    (any trip in call.trips() { trip.departed == from and trip.crew.has(member) })
      or 0 <= from - call.paged < 1_800
  }

  departures = call.trips().filter(trip => trip.crew.has(member) and trip.departed < until)
  returned = returns.stays_for(state, id, call, until - 1)
    .filter(stay => stay.member == member and stay.present.has(until - 1))
  (departures.map(trip => trip.departed) + returned.map(stay => stay.present.from)).min()
}

spec fn has_stay(stays: Map<Text, List<Span>>, member: Str, second: Int) -> Bool {
  stays.get(member) is some(own) and any stay in own { stay.has(second) }
}

// Returns when each person was at the station, by name, so that nobody is there twice.
fn all_stays(state: State, id: Str, call: Call, last: Int) -> Map<Text, List<Span>> {
  claim every member: Text {
    every second: Int {
      if second <= last {
        is_at_station(state, id, call, member, second) == has_stay(result, member, second)
      }
    }
  }

  claim every member: Text {
    every second: Int {
      if is_responding(state, id, call, member, second) or call.has_rider(member) {
        result.has(member)
      }
    }
  }

  var stays = responders(state, id, call)
  returned = returns.stays_for(state, id, call, last)
  for done, stay in returned {
    invariant every member: Text {
      every second: Int {
        has_stay(stays, member, second)
          == (is_responding(state, id, call, member, second)
            or returns.has_present(returned[..done], member, second))
      }
    }

    stays.get_or_insert(stay.member, []).push(stay.present)
  }

  in_seating_order(stays, call, returned)
}

// The order of the people decides which of the valid seatings is shown. It goes by how each first
// came to count, so that neither a return nor going home changes a seating from before it. Those
// who first came by posting an arrival are first, then the other riders, and then the rest.
fn in_seating_order(
  stays: Map<Text, List<Span>>,
  call: Call,
  returned: [returns.StayAfterReturn],
) -> Map<Text, List<Span>> {
  claim every member: Text { result.get(member) == stays.get(member) }

  trips = call.trips().sorted_by(trip => trip.departed)
  riders = trips.flat_map(trip => trip.crew)
  var ranked = List<(Int, Text, List<Span>)>()
  for name, own in stays {
    came_by_posting = not trips.any(trip => trip.departed <= own[0].from and trip.crew.has(name))
      and not returned.any(stay => stay.present.from <= own[0].from and stay.member == name)
    rank = if came_by_posting { -1 } else { riders.find(name) else riders.size }
    ranked.push((rank, name, own))
  }

  ranked.sort_by(((rank, name, _)) => (rank, name[..]))
  Map.of(ranked, ((_, name, own)) => (copy name, copy own))
}

// The stays that the call's own records give. Someone who rode a vehicle and posted no arrival is
// only known to have been there once it left.
fn responders(state: State, id: Str, call: Call) -> Map<Text, List<Span>> {
  claim every member: Text {
    every second: Int {
      is_responding(state, id, call, member, second) == has_stay(result, member, second)
    }
  }

  claim every vehicle in call.vehicles {
    if vehicle.trip is some(trip) {
      every member in trip.crew { result.has(member) }
    }
  }

  var stays = Map<Text, List<Span>>()
  for row in state.arrivals.all().under(id) {
    invariant every member: Text {
      stays.get(member)
        == if _rest.rows_left().has((id, member)) {
          none
        } else {
          state.arrivals.row((id, member))?.spans
        }
    }

    stays[row.key().1] = row.value().spans
  }

  trips = call.trips().sorted_by(trip => trip.departed)
  for done, trip in trips {
    invariant are_stays(state, id, trips[..done], stays) and has_riders(trips[..done], stays)

    for position, name in trip.crew {
      invariant are_stays(state, id, trips[..done + 1], stays) and has_riders(trips[..done], stays)
      invariant every i in 0..position { stays.has(trip.crew[i]) }

      if not stays.has(name) { stays[name] = [Span { from: trip.departed }] }
    }
  }

  stays
}
