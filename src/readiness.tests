// Compares all the way from the stored records to a call's readiness with the model in model.tests.
import ./model { Incident, World }
import ./stations { berlin, random_station, real, real_now }

// Calls `check` with each call of ten random stations, and the readiness that's shown for it.
fn for_each_call(seed: u64, check: fn(World, Incident, Readiness)) {
  for offset in 0..10 {
    (world, state) = random_station(seed +% u64(offset))
    for i, incident in world.calls {
      call = state.calls.get("{i}") else panic("each call is stored")
      check(world, incident, view(state, "{i}", call, real_now(world), berlin()))
    }
  }
}

fn shown_time(world: World, tick: Int?) -> Timestamp? {
  Timestamp.of(Moment.from_seconds(real(world, try tick)))
}

fn ready_tick(world: World, incident: Incident) -> Int? {
  wait = try world.wait(incident)
  if wait.has_crew { wait.end } else { none }
}

test "each status and ready time is the model's" (seed: u64) {
  for_each_call(seed, (world, incident, shown) => {
    ready = ready_tick(world, incident)
    expect shown.ready_at == shown_time(world, ready)
    expect shown.seconds_to_ready == ready.map(tick => (tick - incident.paged) * world.pace)
    expect (shown.status == :ready) == (ready is not none)
    expect (shown.status == :waiting) == (world.wait(incident) is none)
    expect shown.status.name == world.status(incident)
  })
}

test "each seat is shown with a different person, who may take it in the model" (seed: u64) {
  for_each_call(seed, (world, incident, shown) => {
    ready = ready_tick(world, incident)
    expect (shown.seating is none) == (ready is none)
    (tick, seating) = (ready else return, shown.seating else return)

    var riders = List<Text>()
    for t, truck in incident.trucks {
      if not truck.is_needed(tick) { continue }
      for s, skills in truck.seats {
        seat = seating[riders.size]
        expect seat.vehicle == "truck{t}" and seat.seat == "seat{s}"
        expect world.may_ride(incident, truck, skills, seat.member, tick)
        expect not riders.has(seat.member)
        riders.push(seat.member)
      }
    }

    expect seating.size == riders.size
  })
}

test "each vehicle is ready alone when it is in the model" (seed: u64) {
  for_each_call(seed, (world, incident, shown) => {
    expect shown.vehicles.size == incident.trucks.size
    for t, truck in incident.trucks {
      expect shown.vehicles[t].name == "truck{t}"
      expect shown.vehicles[t].ready_alone_at
        == shown_time(world, world.ready_alone(incident, truck))
    }
  })
}

test "the random stations have the rarer kinds of call, so those tests aren't idle" {
  var large_crews = 0, only_alone = 0, alone_after_another_left = 0, ready_by_stand_down = 0
  for seed in 0..30 {
    for_each_call(u64(10 * seed), (world, incident, shown) => {
      if (shown.seating?.size else 0) >= 3 { large_crews += 1 }
      if ready_tick(world, incident) is some(tick)
          and incident.trucks.any(truck => truck.stood_down == tick) {
        ready_by_stand_down += 1
      }

      for truck in incident.trucks {
        alone = world.ready_alone(incident, truck) else continue
        if shown.ready_at is none { only_alone += 1 }
        if incident.trucks.any(other => other.ride is some(ride) and ride.left < alone) {
          alone_after_another_left += 1
        }
      }
    })
  }

  expect large_crews >= 10 and only_alone >= 10 and alone_after_another_left >= 10
  expect ready_by_stand_down >= 10
}
