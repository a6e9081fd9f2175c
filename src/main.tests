// These tests run the real server on a simulated network, disk and clock.
import json
import random
import tasks
import time
import server/access_test { Customer }
import server/request_search
import server/scenarios { power_loss, start, wait }
import ./model { Incident, Visit, World }
import ./stations { real_moment }
import ./scenes/helpers {
  Station, add_member, engine, event_at, is_refused, log_in, must_arrive, must_stay, on_wednesday,
  post_stay, with_server,
}

test "a member has up to five stays, which are in order and are deleted together" with scenarios {
  with_server(() => {
    station = Station.open()
    Station { ann, bo, .. } = station
    station.qualify("bo", "driver")
    call = station.page("14:00:00")
    must_stay(bo, call, "14:01:00", "14:03:00")
    must_arrive(ann, call, "14:02:00")
    for _ in 0..2 { must_stay(bo, call, "14:08:00", "14:20:00") }

    expect station.arrivals(call) == ["bo", "ann", "bo"]
    expect station.readiness(call).text_at("ready_at") == on_wednesday("14:02:00")

    too_early = bo.post("{call}/arrivals", event_at("14:02:30").finish())
    expect is_refused(too_early, 409, "out_of_order")

    for hour in 15..18 { must_stay(bo, call, "{hour}:00:00", "{hour}:10:00") }

    expect is_refused(post_stay(bo, call, "18:00:00", "18:10:00"), 409, "too_many")
    must_stay(bo, call, "17:05:00", "17:20:00")

    expect bo.delete("{call}/arrivals/bo").status() == 204
    expect station.arrivals(call) == ["ann"]
  })
}

test "a return isn't one of a member's five stays" with scenarios {
  with_server(() => {
    station = Station.open_with_driver()
    _ = station.send_engine(back: "14:10:00")
    call = station.page_tanker()
    for minute in 20..25 {
      must_stay(station.bo, call, "14:{minute}:00", "14:{minute}:30")
    }

    expect is_refused(post_stay(station.bo, call, "14:25:00", "14:25:30"), 409, "too_many")
  })
}

fn timestamp_json(second: Int?) -> Text {
  json.encode(time.Timestamp.of(Moment.from_seconds(second else return "null")))
}

// The visit's times are seconds since `zero`.
fn visit_json(visit: Visit, zero: Int) -> Text {
  (at, left_at) =
    (timestamp_json(zero + visit.came), timestamp_json(visit.went.map(it => zero + it)))
  "\{\"member\":\"{visit.person}\",\"at\":{at},\"left_at\":{left_at}}"
}

fn maybe_near(edit rng: random.Rng, second: Int) -> Int? {
  if rng.below(2) == 0 { second - 3 + rng.below(7) } else { none }
}

test "whatever arrivals are posted, each reply and the list of stays are the model's" (seed: u64)
    with scenarios {
  set_time_limit(2m)
  with_server(() => {
    station = Station.open()
    path = "{station.page_now()}/arrivals"
    var rng = random.new(seed), visits = List<Visit>()
    zero = Clock.now().seconds()
    for now in 1..60 {
      wait(Moment.from_seconds(zero + now) + 500ms - Clock.now())
      person = ["ann", "bo"][rng.below(2)]
      (at, left_at) = (maybe_near(edit rng, now - 1), maybe_near(edit rng, now + 1))

      var body = json.object().put("member", person)
      if at is some(it) { body = body.put("at", Moment.from_seconds(zero + it)) }
      if left_at is some(it) { body = body.put("left_at", Moment.from_seconds(zero + it)) }
      reply = station.dispatch.post(path, body.finish())

      own = model.after_post(
        visits.filter(it => it.person == person),
        person,
        at,
        left_at,
        now,
      ) catch refusal {
        expect is_refused(reply, 409, refusal.name)
        continue
      }

      expect reply.status() == 200 and reply.body == visit_json(own[own.size - 1], zero)
      visits =
        (visits.filter(it => it.person != person) + own).sorted_by(it => (it.came, it.person[..]))
      expect station.ann.get(path).json_at("arrivals")
        == "[{visits.map(visit => visit_json(visit, zero)).join(",")}]"
    }
  })
}

// A few seconds either side of `now`, or of one of the limits before it.
fn near_a_limit(edit rng: random.Rng, now: Int, ages: [Int]) -> Int {
  now - ages[rng.below(ages.size)] - 3 + rng.below(7)
}

fn maybe_near_a_limit(edit rng: random.Rng, now: Int, ages: [Int]) -> Int? {
  if rng.below(3) > 0 { near_a_limit(edit rng, now, ages) } else { none }
}

// Posts the event, and returns the record that the model has after it.
fn Station.compare_event(
  self,
  call: Str,
  record: model.Record,
  edit rng: random.Rng,
) -> model.Record {
  now = Clock.now().seconds() + 1
  wait(Moment.from_seconds(now) + 200ms - Clock.now())
  event = model.Event.all[rng.below(3)]
  at = maybe_near_a_limit(
    edit rng,
    now,
    if event == :departures { [0, 3_600, 86_400] } else { [0, 3_600] },
  )
  returned_at = if event == :departures and rng.below(4) == 0 { some(now - 3_600) } else { none }

  var body = json.object()
  if event != :close { body = body.put("vehicle", "engine") }
  if event == :departures { body = body.put("crew", List.filled(1, "bo")) }
  if at is some(it) { body = body.put("at", Moment.from_seconds(it)) }
  if returned_at is some(it) { body = body.put("returned_at", Moment.from_seconds(it)) }
  reply = @dispatch.post("{call}/{event.name}", body.finish())

  after = record.after(event, at, returned_at, now) catch refusal {
    expect is_refused(reply, if refusal == :bad_time { 400 } else { 409 }, refusal.name)
    return record
  }

  expect reply.status() == 200
  after
}

test "whatever dispatch posts, and however late, each reply and the call's times are the model's" (
  seed: u64,
) with scenarios {
  set_time_limit(2m)
  with_server(() => {
    station = Station.open()
    var rng = random.new(seed)
    for _ in 0..5 {
      paged = near_a_limit(edit rng, Clock.now().seconds(), [3_600, 86_400, 90_000])
      call = station.page_at(Moment.from_seconds(paged))
      var record = model.Record { paged }
      for _ in 0..8 {
        record = station.compare_event(call, record, edit rng)
        shown = station.ann.get(call)
        expect shown.json_at("vehicles.0.departed_at") == timestamp_json(record.left)
        expect shown.json_at("vehicles.0.returned_at") == timestamp_json(record.back)
        expect shown.json_at("closed_at") == timestamp_json(record.closed)
      }

      expect station.dispatch.delete(call).status() == 204
    }
  })
}

// Posts one of the model's calls through the routes, and returns its path.
fn Station.add_incident(self, world: World, incident: Incident) -> Text {
  trucks = List.filled_by(incident.trucks.size, t => "truck{t}")
  for t, truck in incident.trucks {
    seats = List.filled_by(
      truck.seats.size,
      s => json.object().put("name", "seat{s}").put("skills", truck.seats[s]).finish(),
    )
    expect @chief.put("/vehicles/truck{t}", "\{\"seats\":[{seats.join(",")}]}").status() == 200
  }

  call = @page_at(real_moment(world, incident.paged), trucks)
  if incident.closed is some(closed) {
    expect @dispatch.post(
      "{call}/close",
      json.object().put("at", real_moment(world, closed)).finish(),
    ).status() == 200
  }

  for visit in incident.visits {
    var body = json.object().put("member", visit.person).put("at", real_moment(world, visit.came))
    if visit.went is some(went) { body = body.put("left_at", real_moment(world, went)) }
    expect @dispatch.post("{call}/arrivals", body.finish()).status() == 200
  }

  for t, truck in incident.trucks {
    if truck.stood_down is some(at) {
      body = json.object().put("vehicle", trucks[t]).put("at", real_moment(world, at))
      expect @dispatch.post("{call}/stand-downs", body.finish()).status() == 200
    }

    ride = truck.ride else continue
    var body = json.object()
      .put("vehicle", trucks[t])
      .put("crew", ride.riders)
      .put("at", real_moment(world, ride.left))
    if ride.back is some(back) { body = body.put("returned_at", real_moment(world, back)) }
    expect @dispatch.post("{call}/departures", body.finish()).status() == 200
  }

  call
}

// The proofs begin at the stored records, so this checks that the routes store what was sent.
test "a station that's posted through the routes has the model's ready times, after a power loss" (
  seed: u64,
) with scenarios {
  set_time_limit(2m)
  (world, _) = stations.random_station(seed)
  with_server(() => {
    station = Station.open()
    _ = add_member(station.chief, "cy")
    for license in world.licenses {
      (from, through) = (stations.real_day(license.first_day), stations.real_day(license.last_day))
      station.qualify(license.person, license.skill, "{from}", "{through}")
    }

    paths = world.calls.map(incident => station.add_incident(world, incident))
    power_loss()
    start([])

    for i, incident in world.calls {
      // The server's clock is weeks past the model's, so a call that's waiting may since have a
      // crew.
      ended = world.wait(incident) else continue
      shown = station.readiness(paths[i])
      expect shown.text_at("status") == world.status(incident)
      if ended.has_crew {
        expect shown.int_at("seconds_to_ready") == (ended.end - incident.paged) * world.pace
      }
    }
  })
}

test "a correction or a withdrawal changes just its own record, and outlasts a power loss"
    with scenarios {
  with_server(() => {
    station = Station.open()
    Station { dispatch, training, ann, bo, .. } = station
    (call, other, mistake) =
      (station.page("14:00:00"), station.page("15:00:00"), station.page("16:00:00"))
    for path in [call, other, mistake] { must_arrive(ann, path, "14:01:00") }
    for path in [call, other] { must_arrive(bo, path, "14:02:00") }
    station.qualify("ann", "pump")
    station.qualify("bo", "driver")
    expect station.readiness(call).text_at("status") == "ready"

    held = "/members/bo/qualifications"
    expect training.delete("{held}/{ann.get(held).text_at("qualifications.0.id")}").status() == 204
    expect ann.post("{call}/arrivals", `{"left_at":"2027-02-24T14:30:00Z"}`).status() == 200
    must_arrive(ann, call, "14:01:30")
    expect bo.delete("{other}/arrivals/bo").status() == 204
    expect dispatch.delete(mistake).status() == 204
    station.must_depart(call, "14:05:00", ["bo"])
    station.must_return(call, "14:40:00")
    expect dispatch.post("{call}/departures", `{"vehicle":"engine","crew":["chief"]}`).status()
      == 200
    expect dispatch.post("{call}/returns", `{"vehicle":"engine"}`).status() == 200
    power_loss()
    start([])

    expect station.readiness(call).text_at("status") == "never_ready"
    expect ann.get("/members/ann/qualifications").text_at("qualifications.0.skill") == "pump"
    expect ann.get("{call}/arrivals").json_at("arrivals.0")
      == `{"member":"ann","at":"2027-02-24T14:01:30Z","left_at":"2027-02-24T14:30:00Z"}`
    expect ann.get("{call}/arrivals").int_at("arrivals.size") == 2
    expect ann.get("{other}/arrivals").int_at("arrivals.size") == 1
    expect ann.get(mistake).status() == 404
    expect ann.get(call).json_at("vehicles.0")
      == `{"name":"engine","departed_at":"2027-02-24T14:05:00Z","returned_at":"2027-02-24T14:40:00Z","crew":["chief"],"stood_down_at":null}`
  })
}

// This runs many times, with a crash, a power loss, a full disk or a failed sync at each step.
test "whatever fails, what was acknowledged is kept, and a retry doesn't post a call twice"
    with scenarios {
  set_time_limit(5m)
  with_server(() => {
    station = Station.open()
    call = station.page("14:00:00", ["engine", "van"])
    pager = station.dispatch.with_header("idempotency-key", "second-call")
    replies = simulate(() => tasks.map_index(4, i => match i {
      0 => station.ann.post("{call}/arrivals", event_at("14:02:00").finish())
      1 => station.post_departure(call, "14:05:00", ["bo"])
      2 => pager.post("/calls", `{"vehicles":["van"]}`)
      else => station.post_stand_down(call, "14:06:00", "van")
    }))

    if replies[0].end is :status(200) {
      expect station.bo.get("{call}/arrivals").text_at("arrivals.0.member") == "ann"
    }

    if replies[1].end is :status(200) {
      expect station.bo.get(call).text_at("vehicles.0.crew.0") == "bo"
    }

    if replies[2].end is :status(201) {
      expect station.bo.get("/calls").contains(replies[2].text_at("id"))
    }

    if replies[3].end is :status(200) {
      expect station.bo.get(call).text_at("vehicles.1.stood_down_at") == on_wednesday("14:06:00")
    }

    expect pager.post("/calls", `{"vehicles":["van"]}`).status() == 201
    expect station.bo.get("/calls").int_at("calls.size") == 2
  })
}

// The next two tests find each route by themselves. This sends the requests that they can't guess.
fn set_up_people(name: Str) -> Customer {
  chief = log_in("chief")
  officer = add_member(chief, "{name}-officer", ["chief", "dispatch", "training"])
  member = add_member(chief, name)
  station = Station {
    chief: officer,
    dispatch: officer,
    training: officer,
    ann: member,
    bo: member,
  }

  expect officer.put("/vehicles/{name}-engine", engine).status() == 200
  expect officer.put("/vehicles/{name}-spare", engine).status() == 200
  station.qualify(name, "driver")
  call = station.page("14:00:00", ["{name}-engine", "{name}-spare"])
  must_arrive(member, call, "14:02:00")
  station.must_depart(call, "14:05:00", [name], "{name}-engine")
  station.must_return(call, "14:30:00", "{name}-engine")
  station.must_stand_down(call, "14:06:00", "{name}-spare")
  station.must_close(call, "14:40:00")

  Customer {
    people: [officer, member],
    refused: [
      (member, "GET /reports/*"),
      (member, "POST PUT PATCH DELETE /members/*"),
      (member, "PUT DELETE /vehicles/*"),
      (member, "POST DELETE /calls/* except /calls/:id/arrivals/*"),
    ],
  }
}

test "a stranger sees nothing, and a member with no duty only posts arrivals" with scenarios {
  set_time_limit(5m)
  access_test.run(with_server, set_up_people, [:shared("/*")])
}

test "no sequence of requests breaks a rule or gets a 500" (seed: request_search.Seed)
    with scenarios {
  set_time_limit(5m)
  request_search.run(with_server, seed, set_up_people)
}

test "a limit refuses one more member, arrival or qualification, but not a correction"
    with scenarios {
  set_time_limit(5m)
  with_server(() => {
    station = Station.open_on_wednesday()
    call = station.page("14:00:00")

    // A crew that came back for the call takes none of its arrivals.
    _ = station.send_engine(back: "14:10:00")
    for i in 5..=2_000 {
      added = station.chief.post(
        "/members",
        json.object().put("name", "m{i}").put("password", "a long password").finish(),
      )
      expect if i < 2_000 { added.status() == 201 } else { is_refused(added, 409, "too_many") }
    }

    for i in 100..=200 {
      arrival =
        station.dispatch.post("{call}/arrivals", json.object().put("member", "m{i}").finish())
      expect if i < 200 { arrival.status() == 200 } else { is_refused(arrival, 409, "too_many") }
    }

    expect station.dispatch.post("{call}/arrivals", `{"member":"m100"}`).status() == 200

    // A second stay takes one of the call's arrivals too.
    whole_stay = event_at("14:01:00").put("left_at", on_wednesday("14:02:00")).put("member", "m100")
    expect station.dispatch.post("{call}/arrivals", whole_stay.finish()).status() == 200
    expect is_refused(
      station.dispatch.post("{call}/arrivals", `{"member":"m100"}`),
      409,
      "too_many",
    )
    expect station.dispatch.delete("{call}/arrivals/m101").status() == 204
    expect station.dispatch.post("{call}/arrivals", `{"member":"m100"}`).status() == 200
    expect is_refused(
      station.dispatch.post("{call}/arrivals", `{"member":"m101"}`),
      409,
      "too_many",
    )

    for _ in 0..500 { station.qualify("ann", "driver") }
    one_more = `{"skill":"pump","valid_from":"2027-01-01"}`
    expect is_refused(
      station.training.post("/members/ann/qualifications", one_more),
      409,
      "too_many",
    )
  })
}

test "a station has up to 200 vehicles, and can still change one of them" with scenarios {
  set_time_limit(2m)
  with_server(() => {
    chief = log_in("chief")
    for i in 0..200 { expect chief.put("/vehicles/v{i}", engine).status() == 200 }
    expect is_refused(chief.put("/vehicles/one-more", engine), 409, "too_many")
    expect chief.put("/vehicles/v0", `{"seats":[{"name":"crew"}]}`).status() == 200
    expect chief.get("/vehicles").int_at("vehicles.size") == 200
  })
}

// Its ten seats need 60 different skills between them.
fn odd_vehicle() -> Text {
  seats = List.filled_by(10, seat => {
    skills = List.filled_by(6, i => "skill{6 * seat + i}")
    json.object().put("name", "seat{seat}").put("skills", skills).finish()
  })

  "\{\"seats\":[{seats.join(",")}]}"
}

test "a call's vehicles need up to 60 different skills" with scenarios {
  with_server(() => {
    Station { chief, dispatch, .. } = Station.open()
    for name in ["odd", "twin"] {
      expect chief.put("/vehicles/{name}", odd_vehicle()).status() == 200
    }

    expect dispatch.post("/calls", `{"vehicles":["odd"]}`).status() == 201
    expect is_refused(dispatch.post("/calls", `{"vehicles":["odd","engine"]}`), 409, "too_many")
    expect dispatch.get("/calls").int_at("calls.size") == 1

    // A skill counts once, however many seats need it.
    expect dispatch.post("/calls", `{"vehicles":["odd","twin","van"]}`).status() == 201
  })
}
