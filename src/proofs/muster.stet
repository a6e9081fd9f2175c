// What it means for nothing to change, which lets the search for a crew skip seconds.
part of muster

spec fn Person.is_steady(self, after: Int, before: Int) -> Bool {
  (every stay in @stays { stay.is_steady(after, before) })
    and (every trip in @trips { trip.is_steady(after, before) })
    and every held in @qualifications { held.valid.is_steady(after, before) }
}

// Whether nothing changes strictly between those two seconds.
pub spec fn Muster.is_steady(self, after: Int, before: Int) -> Bool {
  (every seat in @seats {
    not (seat.departure is some(left) and after < left.at < before)
      and not (seat.stood_down is some(at) and after < at < before)
  }) and every person in @people { person.is_steady(after, before) }
}

pub proof fn same_seats_while_steady(muster: Muster, after: Int, before: Int) {
  require muster.is_steady(after, before)
  claim every second in after..before {
    still_needed(muster.seats, second) == still_needed(muster.seats, after)
  }
}

// Asking for fewer skills doesn't change which seats are needed.
pub proof fn same_seats_needing_only(muster: Muster, second: Int, is_needed: fn(Str) -> Bool) {
  claim still_needed(muster.needing_only(is_needed).seats, second)
    == still_needed(muster.seats, second)
      .map(seat => CallSeat { ..seat, skills: seat.skills.filter(skill => is_needed(skill)) })
}
