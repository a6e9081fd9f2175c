// Random posts through the routes, which are compared with the model in model.tests.
import json
import random
import time
import server/scenarios { power_loss, start, wait }
import ../model { Incident, Visit, World }
import ../stations { real_moment }
import ./helpers { Station, add_member, is_refused, with_server }

fn timestamp_json(second: Int?) -> Text {
  json.encode(time.Timestamp.of(Moment.from_seconds(second else return "null")))
}

// The visit's times are seconds since `zero`.
fn visit_json(visit: Visit, zero: Int) -> Text {
  (at, left_at) =
    (timestamp_json(zero + visit.came), timestamp_json(visit.went.map(it => zero + it)))
  "\{\"member\":\"{visit.person}\",\"at\":{at},\"left_at\":{left_at}}"
}

fn maybe_near(edit rng: random.Rng, second: Int) -> Int? {
  if rng.below(2) == 0 { second - 3 + rng.below(7) } else { none }
}

// A few seconds either side of `now`, or of one of the limits before it.
fn near_a_limit(edit rng: random.Rng, now: Int, ages: [Int]) -> Int {
  now - ages[rng.below(ages.size)] - 3 + rng.below(7)
}

fn maybe_near_a_limit(edit rng: random.Rng, now: Int, ages: [Int]) -> Int? {
  if rng.below(3) > 0 { near_a_limit(edit rng, now, ages) } else { none }
}

// Posts the event, and returns the record that the model has after it.
fn Station.compare_event(
  self,
  call: Str,
  record: model.Record,
  edit rng: random.Rng,
) -> model.Record {
  now = Clock.now().seconds() + 1
  wait(Moment.from_seconds(now) + 200ms - Clock.now())
  event = model.Event.all[rng.below(3)]
  at = maybe_near_a_limit(
    edit rng,
    now,
    if event == :departures { [0, 3_600, 86_400] } else { [0, 3_600] },
  )
  returned_at = if event == :departures and rng.below(4) == 0 { some(now - 3_600) } else { none }

  var body = json.object()
  if event != :close { body = body.put("vehicle", "engine") }
  if event == :departures { body = body.put("crew", List.filled(1, "bo")) }
  if at is some(it) { body = body.put("at", Moment.from_seconds(it)) }
  if returned_at is some(it) { body = body.put("returned_at", Moment.from_seconds(it)) }
  reply = @dispatch.post("{call}/{event.name}", body.finish())

  after = record.after(event, at, returned_at, now) catch refusal {
    expect is_refused(reply, if refusal == :bad_time { 400 } else { 409 }, refusal.name)
    return record
  }

  expect reply.status() == 200
  after
}

// Posts one of the model's calls through the routes, and returns its path.
fn Station.add_incident(self, world: World, incident: Incident) -> Text {
  trucks = List.filled_by(incident.trucks.size, t => "truck{t}")
  for t, truck in incident.trucks {
    seats = List.filled_by(
      truck.seats.size,
      s => json.object().put("name", "seat{s}").put("skills", truck.seats[s]).finish(),
    )
    expect @chief.put("/vehicles/truck{t}", "\{\"seats\":[{seats.join(",")}]}").status() == 200
  }

  call = @page_at(real_moment(world, incident.paged), trucks)
  if incident.closed is some(closed) {
    expect @dispatch.post(
      "{call}/close",
      json.object().put("at", real_moment(world, closed)).finish(),
    ).status() == 200
  }

  for visit in incident.visits {
    var body = json.object().put("member", visit.person).put("at", real_moment(world, visit.came))
    if visit.went is some(went) { body = body.put("left_at", real_moment(world, went)) }
    expect @dispatch.post("{call}/arrivals", body.finish()).status() == 200
  }

  for t, truck in incident.trucks {
    if truck.stood_down is some(at) {
      body = json.object().put("vehicle", trucks[t]).put("at", real_moment(world, at))
      expect @dispatch.post("{call}/stand-downs", body.finish()).status() == 200
    }

    ride = truck.ride else continue
    var body = json.object()
      .put("vehicle", trucks[t])
      .put("crew", ride.riders)
      .put("at", real_moment(world, ride.left))
    if ride.back is some(back) { body = body.put("returned_at", real_moment(world, back)) }
    expect @dispatch.post("{call}/departures", body.finish()).status() == 200
  }

  call
}

test "whatever arrivals are posted, each reply and the list of stays are the model's" (seed: u64)
    with scenarios {
  set_time_limit(2m)
  with_server(() => {
    station = Station.open()
    path = "{station.page_now()}/arrivals"
    var rng = random.new(seed), visits = List<Visit>()
    zero = Clock.now().seconds()
    for now in 1..60 {
      wait(Moment.from_seconds(zero + now) + 500ms - Clock.now())
      person = ["ann", "bo"][rng.below(2)]
      (at, left_at) = (maybe_near(edit rng, now - 1), maybe_near(edit rng, now + 1))

      var body = json.object().put("member", person)
      if at is some(it) { body = body.put("at", Moment.from_seconds(zero + it)) }
      if left_at is some(it) { body = body.put("left_at", Moment.from_seconds(zero + it)) }
      reply = station.dispatch.post(path, body.finish())

      own = model.after_post(
        visits.filter(it => it.person == person),
        person,
        at,
        left_at,
        now,
      ) catch refusal {
        expect is_refused(reply, 409, refusal.name)
        continue
      }

      expect reply.status() == 200 and reply.body == visit_json(own[own.size - 1], zero)
      visits =
        (visits.filter(it => it.person != person) + own).sorted_by(it => (it.came, it.person[..]))
      expect station.ann.get(path).json_at("arrivals")
        == "[{visits.map(visit => visit_json(visit, zero)).join(",")}]"
    }
  })
}

test "whatever dispatch posts, and however late, each reply and the call's times are the model's" (
  seed: u64,
) with scenarios {
  set_time_limit(2m)
  with_server(() => {
    station = Station.open()
    var rng = random.new(seed)
    for _ in 0..5 {
      paged = near_a_limit(edit rng, Clock.now().seconds(), [3_600, 86_400, 90_000])
      call = station.page_at(Moment.from_seconds(paged))
      var record = model.Record { paged }
      for _ in 0..8 {
        record = station.compare_event(call, record, edit rng)
        shown = station.ann.get(call)
        expect shown.json_at("vehicles.0.departed_at") == timestamp_json(record.left)
        expect shown.json_at("vehicles.0.returned_at") == timestamp_json(record.back)
        expect shown.json_at("closed_at") == timestamp_json(record.closed)
      }

      expect station.dispatch.delete(call).status() == 204
    }
  })
}

// The proofs begin at the stored records, so this checks that the routes store what was sent.
test "a station that's posted through the routes has the model's ready times, after a power loss" (
  seed: u64,
) with scenarios {
  set_time_limit(2m)
  (world, _) = stations.random_station(seed)
  with_server(() => {
    station = Station.open()
    _ = add_member(station.chief, "cy")
    for license in world.licenses {
      (from, through) = (stations.real_day(license.first_day), stations.real_day(license.last_day))
      station.qualify(license.person, license.skill, "{from}", "{through}")
    }

    paths = world.calls.map(incident => station.add_incident(world, incident))
    power_loss()
    start([])

    for i, incident in world.calls {
      // The server's clock is weeks past the model's, so a call that's waiting may since have a
      // crew.
      ended = world.wait(incident) else continue
      shown = station.readiness(paths[i])
      expect shown.text_at("status") == world.status(incident)
      if ended.has_crew {
        expect shown.int_at("seconds_to_ready") == (ended.end - incident.paged) * world.pace
      }
    }
  })
}
