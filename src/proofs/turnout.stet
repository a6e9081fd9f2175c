// Why it's enough to look for a crew at the seconds when something changes.
part of turnout

spec fn Person.is_steady(self, after: Int, before: Int) -> Bool {
  @present.is_steady(after, before)
    and (every trip in @trips { trip.is_steady(after, before) })
    and every held in @qualifications { held.valid.is_steady(after, before) }
}

// Whether nothing changes strictly between those two seconds.
pub spec fn Turnout.is_steady(self, after: Int, before: Int) -> Bool {
  (every seat in @seats {
    not (seat.departure is some(left) and after < left.at < before)
  }) and every person in @people { person.is_steady(after, before) }
}

proof fn still_no_crew(turnout: Turnout, at: Int, second: Int, next: Int) {
  require at <= second < next, turnout.is_steady(at, next), turnout.has_no_crew(at)
  claim turnout.has_no_crew(second)

  prove every person in turnout.people {
    every seat in turnout.seats { may_sit(person, seat, second) == may_sit(person, seat, at) }
  }

  prove every crew: List<Int> { turnout.is_crew(second, crew) == turnout.is_crew(at, crew) }
}
