// The rules of SPEC.md and NOTES.md, said of the stored records. None of this runs. It's what
// history.stet and readiness.stet are proved to agree with, so read it as the meaning of their
// claims.
import zone { Zone }
import ./calls { Call }
import ./muster { CallSeat, still_needed }
import ./state { State }
import ./times

pub spec fn is_at_station(state: State, id: Str, call: Call, member: Str, second: Int) -> Bool {
  is_responding(state, id, call, member, second) or is_back(state, id, call, member, second)
}

// What the call's own records say. Someone who rode a vehicle and posted no arrival is only known
// to have been there once it left.
pub spec fn is_responding(state: State, id: Str, call: Call, member: Str, second: Int) -> Bool {
  if state.arrivals.row((id, member)) is some(stays) {
    return any stay in stays.spans { stay.has(second) }
  }

  any vehicle in call.vehicles {
    vehicle.trip is some(trip) and trip.crew.has(member) and trip.departed <= second
  }
}

// A return counts as an arrival, which lasts until the member is posted as going home, on this call
// or on the one that they rode.
pub spec fn is_back(state: State, id: Str, call: Call, member: Str, second: Int) -> Bool {
  any ridden: Text {
    any at: Int {
      comes_back(state, id, call, member, ridden, at)
        and at <= second
        and not goes_home(state, id, member, at, second)
        and not goes_home(state, ridden, member, at, second)
    }
  }
}

// Whether `ridden` is another call that has the member returning in that second, and less than 30
// minutes after this call's page.
pub spec fn comes_back(
  state: State,
  id: Str,
  call: Call,
  member: Str,
  ridden: Str,
  second: Int,
) -> Bool {
  0 <= second - call.paged < 1_800
    and ridden != id
    and state.calls.row(ridden) is some(other)
    and other.brings_back(member, second)
}

pub spec fn goes_home(state: State, id: Str, member: Str, from: Int, through: Int) -> Bool {
  state.arrivals.row((id, member)) is some(stays)
    and any stay in stays.spans { stay.until is some(left) and from <= left <= through }
}

pub spec fn is_out(state: State, member: Str, second: Int) -> Bool {
  any id: Text {
    state.calls.row(id) is some(call) and call.has_out(member, second)
  }
}

pub spec fn has_skill(state: State, local: Zone, member: Str, skill: Str, second: Int) -> Bool {
  any key: Text {
    state.qualifications.row((member, key)) is some(held)
      and held.skill == skill
      and times.days(held.valid_from, held.valid_through, local).has(second)
  }
}

// One call, as it's judged at `now` by a station whose time zone is `local`.
pub data Records { state: State, id: Text, call: Call, now: Moment, local: Zone }

// Whether a crew was of use at that second. An open call is judged up to now, unless it lapsed.
pub spec fn Records.is_judged(self, second: Int) -> Bool {
  @call.paged <= second
    and @call.wants_crew(second)
    and not @call.has_lapsed(second)
    and if @call.is_open() { second <= max(@now.seconds(), @call.paged) }
}

// A vehicle that has left is judged as it left.
pub spec fn Records.may_take(self, member: Str, seat: CallSeat, second: Int) -> Bool {
  if seat.departure is some(left) and left.at <= second {
    left.crew.has(member)
      and every skill in seat.skills { has_skill(@state, @local, member, skill, left.at) }
  } else {
    is_at_station(@state, @id, @call, member, second)
      and not is_out(@state, member, second)
      and every skill in seat.skills { has_skill(@state, @local, member, skill, second) }
  }
}

// Whether these members could have taken those of the seats that were still needed at that second,
// one each. There has to be at least one.
pub spec fn Records.is_crew(self, seats: [CallSeat], second: Int, members: [Text]) -> Bool {
  needed = still_needed(seats, second)
  members.size == needed.size
    and members.size > 0
    and (every i, member in members { @may_take(member, needed[i], second) })
    and every a in 0..members.size {
      every b in 0..a { members[a] != members[b] }
    }
}

pub spec fn Records.has_crew(self, seats: [CallSeat], second: Int) -> Bool {
  any members: List<Text> { @is_crew(seats, second, members) }
}

// Whether `ready` is the first second at which these seats could have been filled, or none if there
// has been no such second.
pub spec fn Records.is_ready_time(self, seats: [CallSeat], ready: Int?) -> Bool {
  (if ready is some(first) { @is_judged(first) and @has_crew(seats, first) })
    and every second: Int {
      if @is_judged(second) and not (ready is some(first) and first <= second) {
        not @has_crew(seats, second)
      }
    }
}

// Whether both have everyone at the station, out and qualified alike, for every call, in each
// second before `until`.
pub spec fn has_same_past(before: State, after: State, until: Int) -> Bool {
  identical(after.calls, before.calls)
    and identical(after.qualifications, before.qualifications)
    and every id: Text {
      every member: Text {
        every second: Int {
          if before.calls.row(id) is some(call) and second < until {
            is_at_station(after, id, call, member, second)
              == is_at_station(before, id, call, member, second)
          }
        }
      }
    }
}

// Whether `more` is `fewer` with more returns that count, none of them before the second `first`.
// Everyone is out for just as long in both, as when a return is recorded at its call's close.
pub spec fn adds_returns(fewer: Records, more: Records, first: Int) -> Bool {
  Records { state, id, call, .. } = fewer
  identical(more, Records { ..fewer, state: more.state })
    and identical(more.state.arrivals, state.arrivals)
    and identical(more.state.qualifications, state.qualifications)
    and every member: Text {
      every second: Int {
        is_out(more.state, member, second) == is_out(state, member, second) and every ridden: Text {
          had = comes_back(state, id, call, member, ridden, second)
          has = comes_back(more.state, id, call, member, ridden, second)
          had == has or (has and second >= first)
        }
      }
    }
}

pub proof fn returns_only_help(fewer: Records, more: Records, first: Int, seats: [CallSeat]) {
  require adds_returns(fewer, more, first)

  // Counting a returning crew changes nothing about who could ride before the return.
  claim every second: Int {
    every members: List<Text> {
      if second < first {
        more.is_crew(seats, second, members) == fewer.is_crew(seats, second, members)
      }
    }
  }

  // It never makes the ready time later, or takes it away.
  claim every was: Int {
    every ready: Int? {
      if fewer.is_ready_time(seats, was) and more.is_ready_time(seats, ready) {
        ready is some(second) and second <= was
      }
    }
  }
}
