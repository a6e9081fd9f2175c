// Compares all the way from the stored records to a call's readiness with the model in model.tests.
import random
import ./calls { CallVehicle, Trip }
import ./model { Incident, World }
import ./spans { Span }
import ./state { Stays }
import ./stations { berlin, random_station, real, real_moment, real_now }

// Calls `check` with each call of ten random stations, and the readiness that's shown for it.
fn for_each_call(seed: u64, check: fn(World, Incident, Readiness)) {
  for offset in 0..10 {
    (world, state) = random_station(seed +% u64(offset))
    for i, incident in world.calls {
      call = state.calls.get("{i}") else panic("each call is stored")
      check(world, incident, view(state, "{i}", call, real_now(world), berlin()))
    }
  }
}

fn shown_time(world: World, tick: Int?) -> Timestamp? { Timestamp.of(real_moment(world, try tick)) }

test "each status and ready time is the model's" (seed: u64) {
  for_each_call(seed, (world, incident, shown) => {
    ready = world.ready_tick(incident)
    expect shown.ready_at == shown_time(world, ready)
    expect shown.seconds_to_ready == ready.map(tick => (tick - incident.paged) * world.pace)
    expect (shown.status == :ready) == (ready is not none)
    expect (shown.status == :waiting) == (world.wait(incident) is none)
    expect shown.status.name == world.status(incident)
  })
}

test "each seat is shown with a different person, who may take it in the model" (seed: u64) {
  for_each_call(seed, (world, incident, shown) => {
    ready = world.ready_tick(incident)
    expect (shown.seating is none) == (ready is none)
    (tick, seating) = (ready else return, shown.seating else return)

    var riders = List<Text>()
    for t, truck in incident.trucks {
      if not truck.is_needed(tick) { continue }
      for s, skills in truck.seats {
        seat = seating[riders.size]
        expect seat.vehicle == "truck{t}" and seat.seat == "seat{s}"
        expect world.may_ride(incident, truck, skills, seat.member, tick)
        expect not riders.has(seat.member)
        riders.push(seat.member)
      }
    }

    expect seating.size == riders.size
  })
}

test "each vehicle is ready alone when it is in the model" (seed: u64) {
  for_each_call(seed, (world, incident, shown) => {
    expect shown.vehicles.size == incident.trucks.size
    for t, truck in incident.trucks {
      expect shown.vehicles[t].name == "truck{t}"
      expect shown.vehicles[t].ready_alone_at
        == shown_time(world, world.ready_alone(incident, truck))
    }
  })
}

test "the random stations have the rarer kinds of call, so those tests aren't idle" {
  var large_crews = 0, only_alone = 0, alone_after_another_left = 0, ready_by_stand_down = 0
  for seed in 0..30 {
    for_each_call(u64(10 * seed), (world, incident, shown) => {
      if (shown.seating?.size else 0) >= 3 { large_crews += 1 }
      if world.ready_tick(incident) is some(tick)
          and incident.trucks.any(truck => truck.stood_down == tick) {
        ready_by_stand_down += 1
      }

      for truck in incident.trucks {
        alone = world.ready_alone(incident, truck) else continue
        if shown.ready_at is none { only_alone += 1 }
        if incident.trucks.any(other => other.ride is some(ride) and ride.left < alone) {
          alone_after_another_left += 1
        }
      }
    })
  }

  expect large_crews >= 10 and only_alone >= 10 and alone_after_another_left >= 10
  expect ready_by_stand_down >= 10
}

// The same station, but that each trip of the other calls is ended by a close and not a return. So
// everyone is out for just as long.
fn without_returns(state: State, id: Str) -> State {
  var changed = copy state
  for (other_id, other) in state.calls.all().to_list() {
    if other_id == id { continue }
    changed.calls.remove(other_id)
    for vehicle in other.vehicles {
      trip = vehicle.trip else continue
      changed.calls.insert("{other_id} {vehicle.name}", Call {
        ..other,
        vehicles: [CallVehicle { ..vehicle, trip: Trip { ..trip, returned: none } }],
        closed: trip.returned else other.closed,
      })
    }
  }

  changed
}

// Calls `check` with each call of ten random stations, and its readiness with and without returns.
fn compare_returns(seed: u64, check: fn(Readiness, Readiness)) {
  for offset in 0..10 {
    (world, state) = random_station(seed +% u64(offset))
    for (id, call) in state.calls.all().to_list() {
      check(
        view(state, id, call, real_now(world), berlin()),
        view(without_returns(state, id), id, call, real_now(world), berlin()),
      )
    }
  }
}

test "counting returning crews never makes a call ready later" (seed: u64) {
  compare_returns(seed, (counted, ignored) => {
    before = ignored.seconds_to_ready else return
    expect counted.seconds_to_ready is some(seconds) and seconds <= before
  })
}

// The call as it would be if nothing had happened on it from that second on.
fn closed_by(call: Call, second: Int) -> Call {
  vehicles = call.vehicles.map(vehicle => CallVehicle {
    ..vehicle,
    trip: if vehicle.trip is some(trip) and trip.departed < second { trip } else { none },
    stood_down: if vehicle.stood_down is some(at) and at < second { at } else { none },
  })

  Call { ..call, vehicles, closed: min(second, call.closed else second) }
}

test "up to a call's first return, its whole readiness is as it would be with none" (seed: u64) {
  for offset in 0..10 {
    (world, state) = random_station(seed +% u64(offset))
    for i, incident in world.calls {
      first = List
          .filled_by(world.now + 1, tick => tick)
          .first_where(tick => model.people.any(person => world.comes_back(incident, person, tick)))
        else continue
      (id, back) = ("{i}", real(world, first))
      call = state.calls.get(id) else panic("each call is stored")
      (now, other) = (real_now(world), without_returns(state, id))

      // The holdups up to then are those of the call if it had been closed then.
      ended = closed_by(call, back)
      expect view(state, id, ended, now, berlin()) == view(other, id, ended, now, berlin())

      (counted, ignored) =
        (view(state, id, call, now, berlin()), view(other, id, call, now, berlin()))
      if counted.seconds_to_ready is some(seconds) and call.paged + seconds < back {
        expect counted.seating == ignored.seating and counted.held_up == ignored.held_up
      }
    }
  }
}

test "no readiness depends on the calls' ids, or the order in which they were stored" (seed: u64) {
  for offset in 0..10 {
    (world, state) = random_station(seed +% u64(offset))
    var shuffled = State { qualifications: copy state.qualifications }
    var ids = state.calls.all().keys(), rng = random.new(seed)
    rng.shuffle(edit ids)
    for i, id in ids {
      shuffled.calls.insert("{i}", state.calls.get(id) else panic("each call is stored"))
      for ((_, member), stays) in state.arrivals.all().under(id).to_list() {
        shuffled.arrivals.insert(("{i}", member), stays)
      }
    }

    for i, id in ids {
      call = state.calls.get(id) else panic("each call is stored")
      expect view(shuffled, "{i}", call, real_now(world), berlin())
        == view(state, id, call, real_now(world), berlin())
    }
  }
}

test "the random stations have calls that a return makes ready, so those tests aren't idle" {
  var sooner = 0, completed = 0
  for seed in 0..100 {
    compare_returns(u64(10 * seed), (counted, ignored) => {
      if counted.ready_at == ignored.ready_at { return }
      if ignored.ready_at is none { completed += 1 } else { sooner += 1 }
    })
  }

  expect sooner >= 10 and completed >= 10
}

// Neither that departure nor Bo's arrival could be posted today.
test "a stored call is judged until its last vehicle leaves, however late that is" {
  seats: state.Seats = [state.Seat { name: "a" }, state.Seat { name: "b" }]
  trip = Trip { departed: 4 * 86_400, crew: ["bo", "ann"] }
  call = Call { description: "", paged: 0, vehicles: [CallVehicle { name: "engine", seats, trip }] }
  var stored = State {}
  stored.calls.insert("1", call)
  stored.arrivals.insert(("1", "ann"), Stays { spans: [Span { from: -86_400 }] })
  stored.arrivals.insert(("1", "bo"), Stays { spans: [Span { from: 2 * 86_400 }] })
  shown = view(stored, "1", call, Moment.from_seconds(5 * 86_400), berlin())
  expect shown.seconds_to_ready == 2 * 86_400
}
