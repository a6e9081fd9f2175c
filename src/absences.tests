import ./calls { CallVehicle, Trip }
import ./state { Seat }

fn call_with(trips: [Trip], closed: Int? = none) -> Call {
  seats: List<Seat> = [Seat { name: "driver" }]
  vehicles = trips.map(trip => CallVehicle { name: "engine", seats, trip })
  Call { description: "", paged: 0, vehicles, closed }
}

fn times_out(state: State, member: Str, second: Int) -> List<Span> {
  find(state, name => name == member, Span { from: second, until: second + 1 }).map(it => it.out)
}

test "a trip of any length is found from its first second through its last" {
  length = each(1, 6 * 3_600, 7 * 86_400, 365 * 86_400, 50 * 365 * 86_400) + each(0, 1)
  out = Span { from: 100, until: 100 + length }
  trip = Trip { departed: 100, crew: ["ann", "bo"] }
  var state = State {}
  state.calls.insert(
    "1",
    each(call_with([Trip { ..trip, returned: out.until }]), call_with([trip], closed: out.until)),
  )

  for second in [100, 99 + length] { expect times_out(state, "bo", second) == [out] }
  for second in [99, 100 + length] { expect times_out(state, "bo", second).is_empty() }
  expect times_out(state, "cy", 100).is_empty()
}

test "a crew that never came back is found years later, though the call's other one did" {
  trips: List<Trip> = [
    Trip { departed: 200, crew: ["ann"] },
    Trip { departed: 100, crew: ["bo"], returned: 300 },
  ]
  var state = State {}
  state.calls.insert("1", call_with(each(copy trips, trips.reversed())))

  expect times_out(state, "ann", 1 << 32) == [Span { from: 200 }]
  expect times_out(state, "bo", 100).size == 1 and times_out(state, "bo", 300).is_empty()
}

test "a trip has a return only if one was recorded, whenever its call was closed" {
  (returned, closed) = (each(none, some(200), some(400)), each(none, some(300)))
  var state = State {}
  state.calls.insert(
    "1",
    call_with([Trip { departed: 100, crew: ["ann", "bo"], returned }], closed),
  )

  found = find(state, _ => true, Span { from: 150, until: 151 })
  expect found.map(it => (it.member, it.returned)) == [("ann", returned), ("bo", returned)]
}
