// Why the facts that history.stet gathers say just what the records do.
part of history

// Every vehicle has a seat, so none can be overlooked by looking only at seats.
proof fn seats_leave_with_vehicles(call: Call, seats: [Seat], second: Int) {
  require are_seats_of(call, seats)
  claim call.have_all_left(second)
    == every seat in seats { seat.departure is some(left) and left.at <= second }

  prove every vehicle in call.vehicles {
    any seat in seats { is_seat(seat, vehicle, vehicle.seats[0]) }
  }
}

// Each posted arrival is kept. Anyone else is there from the first of these trips that they were
// on.
spec fn are_stays(state: State, id: Str, trips: [Trip], stays: Map<Text, Span>) -> Bool {
  every member: Text {
    if state.arrivals.row((id, member)) is some(stay) {
      stays.get(member) == stay
    } else if stays.get(member) is some(stay) {
      stay.until is none
        and (any trip in trips { trip.crew.has(member) and trip.departed == stay.from })
        and every trip in trips {
          if trip.crew.has(member) { stay.from <= trip.departed }
        }
    }
  }
}

spec fn has_riders(trips: [Trip], stays: Map<Text, Span>) -> Bool {
  every trip in trips {
    every member in trip.crew { stays.has(member) }
  }
}

// Whether, throughout `period`, this person is present, out and qualified just as the records say.
spec fn is_record_of(person: Person, records: Records, skills: Set<Text>, period: Span) -> Bool {
  every second: Int {
    if period.has(second) {
      person.present.has(second)
          == is_at_station(records.state, records.id, records.call, person.name, second)
        and (any trip in person.trips { trip.has(second) })
          == is_out(records.state, person.name, second)
        and every skill in skills {
          has_skill(records.state, records.local, person.name, skill, second)
            == any held in person.qualifications { held.skill == skill and held.valid.has(second) }
        }
    }
  }
}

spec fn is_listed(people: [Person], member: Str) -> Bool {
  any person in people { person.name == member }
}

proof fn same_facts_give_same_takers(
  records: Records,
  turnout: Turnout,
  skills: Set<Text>,
  period: Span,
) {
  require records.call.is_possible() and are_seats_of(records.call, turnout.seats)
  require period.from == turnout.paged == records.call.paged
    and period.until is some(end)
    and end == turnout.last + 1
  require every seat in turnout.seats {
    every skill in seat.skills { skills.has(skill) }
  }

  require every person in turnout.people { is_record_of(person, records, skills, period) }
  require every member: Text {
    every second: Int {
      if is_at_station(records.state, records.id, records.call, member, second) {
        is_listed(turnout.people, member)
      }
    }
  }

  require every vehicle in records.call.vehicles {
    if vehicle.trip is some(trip) {
      every member in trip.crew { is_listed(turnout.people, member) }
    }
  }

  claim every seat in turnout.seats {
    every second in turnout.paged..=turnout.last {
      has_same_takers(records, turnout.people, seat, second)
    }
  }
}
