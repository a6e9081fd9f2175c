// These tests break each rule in `State.rules` on purpose. The routes never do, so nothing else
// would notice if a rule were weakened or removed.
import ./stations

// Ann has no duty, and each of the others is named after theirs. An account's id is its name.
// Ann has arrived for call 0.
fn station() -> State {
  var state = State {}
  state.members.insert("ann", Member { account_id: "ann", duties: [] })
  for duty in Duty.all {
    state.members.insert(duty.name, Member { account_id: duty.name, duties: [duty] })
  }

  state.calls.insert("0", new_call())
  state.arrivals.insert(("0", "ann"), Stays { spans: [Span { from: 150 }] })
  state
}

fn is_allowed(account_id: Str, make_edit: fn(edit State)) -> Bool {
  is_allowed_on(station(), account_id, make_edit)
}

fn is_allowed_on(before: State, account_id: Str, make_edit: fn(edit State)) -> Bool {
  var after = copy before, tx = saved_state.fake_tx(account_id, Moment.epoch())
  make_edit(edit after)
  saved_state.run_rules(before, after, edit tx)
  tx.broken_rule is none
}

test "a name always means the same person" {
  expect not is_allowed("chief", state => state.members.remove("ann"))
  expect not is_allowed("chief", state => state.members.put("ann", Member {
    account_id: "x",
    duties: [],
  }))
}

test "only a chief changes the roster" {
  who = each("ann", "chief", "dispatch", "training")
  promoted = Member { account_id: "ann", duties: [:chief] }
  expect is_allowed(who, state => state.members.put("ann", promoted)) == (who == "chief")
}

test "a duty lapses while its holder is inactive" {
  var state = station()
  expect state.has_duty("dispatch", :dispatch) and not state.has_duty("stranger", :dispatch)
  expect state.members.update("dispatch", member => { member.is_active = false })
  expect not state.has_duty("dispatch", :dispatch)
}

test "only a chief changes the vehicles" {
  who = each("ann", "chief", "dispatch", "training")
  engine = Vehicle { seats: [Seat { name: "driver" }] }
  expect is_allowed(who, state => state.vehicles.put("engine", engine)) == (who == "chief")
}

test "only a training officer changes qualifications" {
  who = each("ann", "chief", "dispatch", "training")
  driver = Qualification { skill: "driver", valid_from: Date { year: 2027, month: 1, day: 1 } }
  expect is_allowed(who, state => state.qualifications.put(("ann", "1"), driver))
    == (who == "training")
}

fn new_call() -> Call {
  engine = calls.CallVehicle { name: "engine", seats: [Seat { name: "driver" }] }
  Call { description: "", paged: 100, vehicles: [engine] }
}

test "only dispatch changes calls" {
  who = each("ann", "chief", "dispatch", "training")
  expect is_allowed(who, state => state.calls.put("1", new_call())) == (who == "dispatch")
}

test "a call's events are in order" {
  expect not is_allowed("dispatch", state => state.calls.put("1", Call {
    ..new_call(),
    closed: 99,
  }))
}

test "a stand-down falls between the page and the close, both included" {
  (at, is_in_order) = each((99, false), (100, true), (200, true), (201, false))
  var call = Call { ..new_call(), closed: 200 }
  call.vehicles[0].stood_down = at
  expect is_allowed("dispatch", state => state.calls.put("1", call)) == is_in_order
}

test "a call asks for a vehicle" {
  empty = Call { ..new_call(), vehicles: [] }
  expect not is_allowed("dispatch", state => state.calls.put(each("0", "1"), empty))
}

// Each skill is needed twice, on two vehicles of its own.
fn call_needing(skills: Int) -> Call {
  vehicles = List.filled_by(2 * skills, i => calls.CallVehicle {
    name: "v{i}",
    seats: [Seat { name: "crew", skills: [stations.name("skill{i / 2}")] }],
  })

  Call { ..new_call(), vehicles }
}

test "a new call needs up to 60 skills, and a stored one that needs more can still be closed" {
  skills = each(1, 60, 61, 360)
  expect is_allowed("dispatch", state => state.calls.put("1", call_needing(skills)))
    == (skills <= 60)

  var before = station()
  before.calls.put("1", call_needing(skills))
  expect is_allowed_on(before, "dispatch", state => {
    state.calls.put("1", Call { ..call_needing(skills), closed: 200 })
  })
}

// A call on which Ann rode a vehicle for each of these times.
fn call_with_trips(times_out: [Span]) -> Call {
  vehicles = times_out.map(out => calls.CallVehicle {
    name: "engine",
    seats: [Seat { name: "driver" }],
    trip: calls.Trip { departed: out.from, crew: ["ann"], returned: out.until },
  })

  Call { ..new_call(), vehicles }
}

test "nobody is on two vehicles at once" {
  first = Span { from: 200, until: 300 }
  (second, is_apart) = each(
    (Span { from: 100, until: 200 }, true),
    (Span { from: 300 }, true),
    (Span { from: 100, until: 201 }, false),
    (Span { from: 100 }, false),
    (Span { from: 200, until: 300 }, false),
    (Span { from: 250, until: 260 }, false),
    (Span { from: 299 }, false),
  )

  expect is_apart
    == is_allowed("dispatch", state => state.calls.put("1", call_with_trips([first, second])))
  expect is_apart == is_allowed("dispatch", state => {
    state.calls.put("1", call_with_trips([first]))
    state.calls.put("2", call_with_trips([second]))
  })
}

test "a vehicle's later trip doesn't replace its first" {
  (returned, departed, is_kept) = each<(Int?, Int, Bool)>(
    (300, 299, true),
    (300, 300, false),
    (300, 400, false),
    (none, 400, true),
  )
  var before = station()
  before.calls.put("1", call_with_trips([Span { from: 200, until: returned }]))
  next = call_with_trips([Span { from: departed, until: each(none, some(500)) }])
  expect is_allowed_on(before, "dispatch", state => state.calls.put("1", next)) == is_kept
}

test "a new departure is under a day after its page, and a stored one that isn't can still be closed" {
  (delay, is_near) = each((0, true), (86_399, true), (86_400, false), (365 * 86_400, false))
  call = call_with_trips([Span { from: 100 + delay }])
  expect is_allowed("dispatch", state => state.calls.put(each("0", "1"), call)) == is_near

  var before = station()
  before.calls.put("1", call)
  expect is_allowed_on(before, "dispatch", state => state.calls.put("1", Call {
    ..call,
    closed: 200 + delay,
  }))
}

test "a new arrival is near its page, and a stored one that isn't can still be ended" {
  (delay, is_near) = each((-21_601, false), (-21_600, true), (86_399, true), (86_400, false))
  key: (Text, Text) = ("0", "ann")
  from = 100 + delay
  expect is_allowed("ann", state => state.arrivals.put(key, stays_from([from]))) == is_near

  var before = station()
  before.arrivals.put(key, Stays { spans: [Span { from }] })
  expect is_allowed_on(before, "ann", state => state.arrivals.put(key, stays_from([from])))
}

test "a clash names the last call that the member was out on, or else the call itself" {
  var state = station()
  state.calls.put("a", call_with_trips([Span { from: 400, until: 100_000 }]))
  state.calls.put("b", call_with_trips([Span { from: 200, until: 300 }]))
  expect clashes.find(state, "c", call_with_trips([Span { from: 100 }]))?.call_id == "a"

  twice = call_with_trips([Span { from: 100, until: 150 }, Span { from: 149, until: 160 }])
  expect clashes.find(state, "c", twice) == clashes.Clash { member: "ann", call_id: "c" }
}

test "only dispatch changes someone else's arrival" {
  who = each("ann", "chief", "dispatch", "training")
  expect is_allowed(who, state => state.arrivals.remove(("0", "ann")))
    == (who == "ann" or who == "dispatch")
}

test "an arrival belongs to a call" {
  expect not is_allowed("ann", state => state.arrivals.put(("1", "ann"), Stays {
    spans: [Span { from: 150 }],
  }))

  expect not is_allowed("dispatch", state => state.calls.remove("0"))
}

fn stays_from(seconds: [Int]) -> Stays {
  Stays { spans: seconds.map(from => Span { from, until: from + 1 }) }
}

test "no arrival moves past its member's departure, on any call" {
  var before = station()
  before.calls.put(each("0", "1"), call_with_trips([Span { from: 200, until: 300 }]))
  (was, now, is_kept) = each(
    (stays_from([150]), stays_from([200]), true),
    (stays_from([150]), stays_from([201]), false),
    (stays_from([200]), stays_from([400]), false),
    (stays_from([201]), stays_from([400]), true),
    (stays_from([400]), stays_from([150]), true),
    (stays_from([150]), stays_from([150, 400]), true),
    (stays_from([150, 160]), stays_from([150, 400]), false),
  )

  before.arrivals.put(("0", "ann"), was)
  expect is_allowed_on(before, "ann", state => state.arrivals.put(("0", "ann"), now)) == is_kept
}
