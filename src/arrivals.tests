// Posts arrivals to random stations, and compares what's stored with the model in model.tests.
import random { Rng }
import ./history
import ./model { World }
import ./stations { berlin, random_station, real, real_moment, real_now }

// One post for the call at `position` in the world. Its times are ticks.
data Post { world: World, position: Int, person: Text, at: Int?, left_at: Int? }

// At the slowest pace, the last two are near 6 hours before the page and 24 hours after it.
fn maybe_tick(edit rng: Rng, paged: Int) -> Int? {
  match rng.below(10) {
    0..=4 => none
    5..=7 => rng.below(28)
    8 => paged - 13 + rng.below(3)
    else => paged + 47 + rng.below(3)
  }
}

// Calls `check` with a random post for each call and person of five random stations. Half of those
// people have posted nothing for that call.
fn for_each_post(seed: u64, check: fn(State, Post)) {
  var rng = random.new(seed)
  for offset in 0..5 {
    var (world, state) = random_station(seed +% u64(offset))
    for position in 0..world.calls.size {
      for person in model.people {
        if rng.below(2) == 0 {
          world.calls[position].visits.retain(visit => visit.person != person)
          state.arrivals.remove(("{position}", person))
        }

        paged = world.calls[position].paged
        (at, left_at) = (maybe_tick(edit rng, paged), maybe_tick(edit rng, paged))
        check(state, Post { world, position, person, at, left_at })
      }
    }
  }
}

fn Post.send(self, edit state: State) {
  id = "{@position}"
  call = state.calls.get(id) else panic("each call is stored")
  sent = SentArrival {
    member: none,
    at: @at.map(tick => real_moment(@world, tick)),
    left_at: @left_at.map(tick => real_moment(@world, tick)),
  }

  _ = record(edit state, id, call, @person, sent, real_now(@world))
}

fn Post.is_first_leaving(self, state: State) -> Bool {
  @at is none and @left_at is not none and not state.arrivals.has(("{@position}", @person))
}

test "each arrival is stored or refused as it is in the model" (seed: u64) {
  for_each_post(seed, (state, post) => {
    Post { world, position, person, at, left_at } = post
    var after = copy state
    visits = world.after_arrival(world.calls[position], person, at, left_at) catch refusal {
      post.send(edit after) catch e {
        expect e.client_code() == refusal.name
        expect after.arrivals.all().to_list() == state.arrivals.all().to_list()
        return
      }

      panic("that post should have been refused")
    }

    post.send(edit after)
    expect after.stays_of("{position}", person) == stations.stored_stays(world, visits)
  })
}

// Who is shown in the seats at each tick before `until`, for each call.
fn seatings(state: State, world: World, until: Int) -> List<List<Text>?> {
  state.calls.all().to_list().flat_map(((id, call)) => {
    muster = history.muster_of(state, id, call, real_now(world), berlin())
    List
      .filled_by(until, tick => real(world, tick))
      .filter(second => muster.paged <= second <= muster.last)
      .map(second => muster.crew_at(second).map(crew => crew.map(i => copy muster.people[i].name)))
  })
}

test "a first post with only left_at changes no seating before that time" (seed: u64) {
  for_each_post(seed, (state, post) => {
    if not post.is_first_leaving(state) { return }
    var after = copy state
    post.send(edit after) catch _ { return }
    left = post.left_at else panic("it has one")
    expect seatings(after, post.world, left) == seatings(state, post.world, left)
  })
}

test "a stored arrival or departure that's too far from its page can still be given a left_at" {
  trip = calls.Trip { departed: 365 * 86_400, crew: ["bo"] }
  engine = calls.CallVehicle { name: "engine", seats: [state.Seat { name: "driver" }], trip }
  call = Call { description: "", paged: 86_400, vehicles: [engine] }
  var stored = State {}
  stored.calls.insert("1", call)
  stored.arrivals.insert(("1", "ann"), Stays { spans: [Span { from: 0 }] })

  now = Moment.from_seconds(366 * 86_400)
  (member, from) = each(("ann", 0), ("bo", trip.departed))
  expect record(
    edit stored,
    "1",
    call,
    member,
    SentArrival { member: none, at: none, left_at: now },
    now,
  ) == Span { from, until: now.seconds() }
}
