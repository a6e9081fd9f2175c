// Finds when members were out on a vehicle, without reading every call.
//
// The index `away` groups calls by how long their crews were away, and orders each group by first
// departure. A call that still had someone out can't have begun earlier than its group's limit
// allows, so each group needs only one short walk.
import ./calls { Call }
import ./spans { Span }
import ./state { State }

// Six hours, a week and a year. A last group has the longer ones, and those that haven't ended.
const group_limits = [6 * 3_600, 7 * 86_400, 365 * 86_400]

pub fn length_group(away: Span) -> Int {
  end = away.until else return group_limits.size
  group_limits.find_where(limit => i128(end) - away.from <= limit) else group_limits.size
}

// `returned` is none unless the trip ended with a recorded return.
pub data Absence { member: Text, call_id: Text, out: Span, returned: Int? }

pub spec fn is_listed(found: [Absence], member: Str, id: Str, second: Int) -> Bool {
  any absence in found {
    absence.member == member and absence.call_id == id and absence.out.has(second)
  }
}

pub spec fn has_departure(found: [Absence], member: Str, second: Int) -> Bool {
  any absence in found { absence.member == member and absence.out.from == second }
}

pub spec fn has_return(found: [Absence], member: Str, id: Str, second: Int) -> Bool {
  any absence in found {
    absence.member == member and absence.call_id == id and absence.returned == second
  }
}

pub spec fn are_real(state: State, found: [Absence]) -> Bool {
  every absence in found {
    state.calls.row(absence.call_id) is some(call) and is_of(call, absence)
  }
}

spec fn is_of(call: Call, absence: Absence) -> Bool {
  (every second: Int {
    if absence.out.has(second) { call.has_out(absence.member, second) }
  })
    and call.takes_out(absence.member, absence.out.from)
    and if absence.returned is some(at) { call.brings_back(absence.member, at) }
}

pub spec fn lists_call(
  found: [Absence],
  id: Str,
  call: Call,
  is_wanted: fn(Str) -> Bool,
  period: Span,
) -> Bool {
  every member: Text {
    every second: Int {
      if is_wanted(member) and period.has(second) and call.has_out(member, second) {
        is_listed(found, member, id, second)
          and (if call.takes_out(member, second) { has_departure(found, member, second) })
          and if call.brings_back(member, second + 1) { has_return(found, member, id, second + 1) }
      }
    }
  }
}

// Returns each trip of the wanted members, on any call, that was under way at some time in
// `period`.
pub fn find(state: State, is_wanted: fn(Str) -> Bool, period: Span) -> List<Absence> {
  claim are_real(state, result)
  claim every absence in result { absence.out.overlaps(period) }
  claim every id: Text {
    if state.calls.row(id) is some(call) { lists_call(result, id, call, is_wanted, period) }
  }

  var found = List<Absence>()
  for group in 0..group_limits.size + 1 {
    invariant every id: Text {
      if state.calls.row(id) is some(call)
          and call.time_away() is some(away)
          and length_group(away) < group {
        lists_call(found, id, call, is_wanted, period)
      }
    }

    found.append(find_in_group(state, is_wanted, period, group))
  }

  found
}

// Whether the member left on a vehicle, for any call, at or after `from` and before `until`.
pub fn departs_between(state: State, member: Str, from: Int, until: Int) -> Bool {
  claim result == any id: Text {
    any second in from..until {
      state.calls.row(id) is some(call) and call.takes_out(member, second)
    }
  }

  from < until
    and find(state, name => name == member, Span { from, until })
      .any(trip => trip.member == member and trip.out.from >= from)
}

fn find_in_group(
  state: State,
  is_wanted: fn(Str) -> Bool,
  period: Span,
  group: Int,
) -> List<Absence> {
  claim are_real(state, result)
  claim every absence in result { absence.out.overlaps(period) }
  claim every id: Text {
    if state.calls.row(id) is some(call)
        and call.time_away() is some(away)
        and length_group(away) == group {
      lists_call(result, id, call, is_wanted, period)
    }
  }

  earliest = group_limits.get(group).map(limit => period.from - limit) else Int.min_value()
  latest = period.until else Int.max_value()
  var found = List<Absence>()
  for row in state.calls.all_by(it => it.away).from((group, earliest)).through((group, latest)) {
    invariant are_real(state, found) and every absence in found { absence.out.overlaps(period) }
    invariant every id: Text {
      if state.calls.row(id) is some(call)
          and call.time_away() is some(away)
          and length_group(away) == group
          and earliest <= away.from <= latest {
        _rest.rows_left().has(id) or lists_call(found, id, call, is_wanted, period)
      }
    }

    found.append(row.read(call => find_on_call(row.key(), call, is_wanted, period)))
  }

  found
}

fn find_on_call(id: Str, call: Call, is_wanted: fn(Str) -> Bool, period: Span) -> List<Absence> {
  claim every absence in result {
    absence.call_id == id and is_of(call, absence) and absence.out.overlaps(period)
  }

  claim lists_call(result, id, call, is_wanted, period)

  var found = List<Absence>()
  for vehicle in call.vehicles {
    trip = vehicle.trip else continue
    out = call.time_out(trip)
    if not out.overlaps(period) { continue }
    for position, member in trip.crew {
      invariant every i in 0..position {
        if is_wanted(trip.crew[i]) {
          any absence in found {
            absence.member == trip.crew[i]
              and absence.call_id == id
              and absence.out == out
              and absence.returned == trip.returned
          }
        }
      }

      if is_wanted(member) {
        found.push(Absence { member, call_id: id, out, returned: trip.returned })
      }
    }
  }

  found
}
