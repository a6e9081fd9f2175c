// The condition for each rule in `State.rules`. Each looks only at the rows that a change added,
// edited or removed.
part of state

// These restate the limits in post_times.stet, in seconds. They aren't shared, on purpose: the
// rules check the routes, so one slip mustn't change both.
const most_seconds_before_page = 6 * 3_600
const too_many_seconds_after_page = 24 * 3_600

// Who may change each table. `user_id` is the account that the change is made for.

// A chief who comes from the settings adds their own row.
fn may_change_roster(before: State, after: State, user_id: Str) -> Bool {
  after.members.all_changes(before.members, (_, was, now) => {
    before.has_duty(user_id, :chief) or (was is none and now?.account_id == user_id)
  })
}

fn may_change_vehicles(before: State, after: State, user_id: Str) -> Bool {
  after.vehicles.all_changes(before.vehicles, (_, _, _) => before.has_duty(user_id, :chief))
}

fn may_change_qualifications(before: State, after: State, user_id: Str) -> Bool {
  after.qualifications.all_changes(before.qualifications, (_, _, _) => {
    before.has_duty(user_id, :training)
  })
}

fn may_change_calls(before: State, after: State, user_id: Str) -> Bool {
  after.calls.all_changes(before.calls, (_, _, _) => before.has_duty(user_id, :dispatch))
}

fn may_change_arrivals(before: State, after: State, user_id: Str) -> Bool {
  after.arrivals.all_changes(before.arrivals, ((_, member), _, _) => {
    before.members.get(member)?.account_id == user_id or before.has_duty(user_id, :dispatch)
  })
}

// What the roster may hold.

fn names_stay(before: State, after: State) -> Bool {
  after.members.all_changes(before.members, (_, was, now) => {
    was is none or was?.account_id == now?.account_id
  })
}

// What a call may hold.

fn events_are_in_order(before: State, after: State) -> Bool {
  after.calls.all_changes(before.calls, (_, _, now) => {
    not (now is some(call) and not call.is_in_order())
  })
}

fn calls_have_vehicles(before: State, after: State) -> Bool {
  after.calls.all_new_values(before.calls, call => call.vehicles.size, count => count > 0)
}

// A call from before this limit may be over it, and can still be corrected.
fn new_calls_need_few_skills(before: State, after: State) -> Bool {
  after.calls.all_changes(before.calls, (_, was, now) => {
    not (was is none and now is some(call) and call.skill_count() > max_skills)
  })
}

fn crews_are_apart(before: State, after: State) -> Bool {
  after.calls.all_changes(before.calls, (id, _, now) => {
    not (now is some(call) and clashes.find(after, id, call) is not none)
  })
}

fn first_trips_stay(before: State, after: State) -> Bool {
  after.calls.all_changes(before.calls, (_, was, now) => {
    not (was is some(earlier) and now is some(later) and loses_trip(earlier, later))
  })
}

// Whether a vehicle had left and come back, and now only leaves once that trip was over.
fn loses_trip(was: Call, now: Call) -> Bool {
  for i, vehicle in was.vehicles {
    if vehicle.trip is some(first)
        and first.returned is some(back)
        and now.vehicles.get(i)?.trip is some(trip)
        and first.departed < back <= trip.departed {
      return true
    }
  }

  false
}

// A time from before this limit may be beyond it, and stays until it's replaced.
fn new_departures_are_near(before: State, after: State) -> Bool {
  after.calls.all_changes(before.calls, (_, was, now) => {
    not (now is some(call) and adds_late_departure(was, call))
  })
}

fn adds_late_departure(was: Call?, now: Call) -> Bool {
  for i, vehicle in now.vehicles {
    trip = vehicle.trip else continue
    is_new = was?.vehicles.get(i)?.trip?.departed != trip.departed
    if is_new and trip.departed - now.paged >= too_many_seconds_after_page { return true }
  }

  false
}

// What an arrival may hold.

fn arrivals_have_calls(before: State, after: State) -> Bool {
  State { calls, arrivals, .. } = after
  arrivals.all_changes(before.arrivals, ((id, _), _, now) => now is none or calls.has(id))
    and calls.all_changes(before.calls, (id, _, now) => {
      now is not none or arrivals.count_under(id) == 0
    })
}

// A time from before these limits may be beyond them, and stays until it's replaced.
fn new_arrivals_are_near(before: State, after: State) -> Bool {
  after.arrivals.all_changes(before.arrivals, ((id, member), was, now) => {
    not (after.calls.get(id) is some(call)
      and now is some(stays)
      and adds_stray_arrival(call, member, was, stays))
  })
}

// A stay that begins with its member's departure has no new time.
fn adds_stray_arrival(call: Call, member: Str, was: Stays?, now: Stays) -> Bool {
  for i, stay in now.spans {
    is_new = was?.spans.get(i)?.from != stay.from
      and not call.trips().any(trip => trip.departed == stay.from and trip.crew.has(member))
    is_near = -most_seconds_before_page <= stay.from - call.paged < too_many_seconds_after_page
    if is_new and not is_near { return true }
  }

  false
}

fn arrivals_stay_before_departures(before: State, after: State) -> Bool {
  after.arrivals.all_changes(before.arrivals, ((_, member), was, now) => {
    not (was is some(earlier)
      and now is some(later)
      and skips_departure(before, member, earlier, later))
  })
}

// Whether one of the stays began at or before one of the member's departures, and now begins after
// it.
fn skips_departure(state: State, member: Str, was: Stays, now: Stays) -> Bool {
  for i, stay in was.spans {
    if now.spans.get(i) is some(moved)
        and absences.departs_between(state, member, stay.from, moved.from) {
      return true
    }
  }

  false
}
