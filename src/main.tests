// These tests run the real server on a simulated network, disk and clock.
import json
import random
import tasks
import time
import server/access_test { Customer }
import server/request_search
import server/scenarios { power_loss, start, wait }
import ./model { Incident, Visit, World }
import ./stations { real_moment }
import ./scenes/helpers {
  Station, add_member, engine, event_at, figures, is_refused, log_in, moment, must_arrive,
  must_stay, on_wednesday, page_hour, post_stay, rescue, set_clock, with_server,
}

// Three calls in one hour, at which Ann and the chief are there after two minutes. Bo, the only
// driver, comes to the first after seven minutes and to the second after five. The engine leaves
// for the third without a driver, after ten. A fourth call is still waiting.
fn Station.wait_for_drivers(self) {
  @qualify("bo", "driver")
  paths = [@page("14:00:00"), @page("14:20:00"), @page("14:40:00"), @page("18:00:00")]
  for i, time in ["14:02:00", "14:22:00", "14:42:00"] { must_arrive(@ann, paths[i], time) }
  for i, time in ["14:01:00", "14:21:00", "14:41:00"] { must_arrive(@chief, paths[i], time) }
  must_arrive(@bo, paths[0], "14:07:00")
  must_arrive(@bo, paths[1], "14:25:00")
  @must_depart(paths[2], "14:50:00", ["chief"])
}

test "the chief reads readiness by the station's hour of the week" with scenarios {
  with_server(() => {
    station = Station.open_on_wednesday()
    station.wait_for_drivers()
    expect station.dispatch.get("/reports/hours").status() == 403

    report = station.chief.get("/reports/hours")
    expect report.int_at("calls") == 3 and report.int_at("still_waiting") == 1
    expect report.int_at("hours.size") == 168
    expect report.text_at("{page_hour}.day") == "wednesday"
      and report.int_at("{page_hour}.hour") == 15
    expect report.int_at("{page_hour}.calls") == 3 and report.int_at("{page_hour}.never_ready") == 1
    expect report.int_at("{page_hour}.median_seconds_to_ready") == 360
    expect report.int_at("{page_hour}.longest_seconds_to_ready") == 420
    expect report.json_at("{page_hour}.held_up.missing_skills")
      == `[{"skill":"driver","seconds":960}]`
  })
}

test "a report covers whole days by the station's clock" with scenarios {
  with_server(() => {
    station = Station.open()
    for time in ["22:59:59", "23:00:00", "23:00:01"] {
      station.must_close(station.page(time), "23:30:00")
    }

    expect station.chief.get("/reports/hours?through=2027-02-24").int_at("calls") == 1
    expect station.chief.get("/reports/hours?from=2027-02-25&through=2027-02-25").int_at("calls")
      == 2
    expect station.chief.get("/reports/hours?through=1900-01-01").int_at("calls") == 0
    expect station.chief.get("/reports/hours?from=2027-02-25&through=2027-02-24").status() == 400
  })
}

test "each report says in a sentence that its days are the wrong way round" with scenarios {
  with_server(() => {
    report = each("hours?", "training?", "turnout?target=300&")
    refusal = log_in("chief").get("/reports/{report}from=2027-02-25&through=2027-02-24")
    expect is_refused(refusal, 400, "bad_request")
    expect refusal.text_at("message") == "the through date can't be before the from date"
  })
}

test "the chief sees which one qualification would have saved the most minutes" with scenarios {
  with_server(() => {
    station = Station.open()
    expect station.chief.get("/reports/training").json_at("best") == "null"
    station.wait_for_drivers()
    expect station.training.get("/reports/training").status() == 403

    // Ann and the chief tie, so they're in order of name.
    report = station.chief.get("/reports/training")
    expect report.json_at("best")
      == `{"member":"ann","skill":"driver","minutes_saved":16.0,"seconds_saved":960,"calls_helped":3,"calls_completed":1}`
    expect report.int_at("qualifications.size") == 2
      and report.text_at("qualifications.1.member") == "chief"

    expect station.chief.patch("/members/ann", `{"active":false}`).status() == 200
    expect station.chief.get("/reports/training").text_at("best.member") == "chief"

    // The promised minutes are just what a backdated qualification takes off the waits.
    station.qualify("chief", "driver")
    expect station.chief.get("/reports/hours").int_at("{page_hour}.longest_seconds_to_ready") == 120
    expect station.chief.get("/reports/training").json_at("best") == "null"
  })
}

test "of two qualifications that save as long, the one that completes a crew is best"
    with scenarios {
  with_server(() => {
    station = Station.open_with_driver()

    // Ann or the chief could have driven 99 seconds before Bo came.
    slow = station.page("14:00:00")
    for member in [station.ann, station.chief] { must_arrive(member, slow, "14:01:00") }
    must_arrive(station.bo, slow, "14:02:39")

    // The next day, Dee or Tom could have driven for the last 99 seconds of a call with no crew.
    missed = station.page("23:00:00")
    for member in [station.training, station.dispatch] { must_arrive(member, missed, "23:01:00") }
    station.must_close(missed, "23:02:39")

    report = station.chief.get("/reports/training")
    expect List.filled_by(4, i => report.text_at("qualifications.{i}.member"))
      == ["dee", "tom", "ann", "chief"]
    expect report.json_at("best")
      == `{"member":"dee","skill":"driver","minutes_saved":1.7,"seconds_saved":99,"calls_helped":1,"calls_completed":1}`
    expect station.chief.get("/reports/training?through=2027-02-24").text_at("best.member") == "ann"
    expect station.chief.get("/reports/training?from=2027-02-25").int_at("qualifications.size") == 2
  })
}

test "the training report leaves out someone who has learned the skill since" with scenarios {
  with_server(() => {
    station = Station.open()
    must_arrive(station.bo, station.page_without_driver(), "14:09:00")
    station.qualify("ann", "driver", from: "2027-02-26", through: "2027-02-28")
    expect station.savings() == ["ann driver 360", "cy driver 360"]

    no_end = `{"skill":"driver","valid_from":"2027-02-26"}`
    expect station.training.post("/members/ann/qualifications", no_end).status() == 201
    expect station.savings() == ["cy driver 360"]
    expect station.savings("?through=2027-02-24") == ["cy driver 360"]
    expect station.chief.get("/reports/training").text_at("best.member") == "cy"
  })
}

test "a skill is suggested until the station's midnight at which it begins, and again once it ends"
    with scenarios {
  with_server(() => {
    station = Station.open()
    must_arrive(station.bo, station.page_without_driver(), "14:09:00")
    station.qualify("ann", "driver", from: "2027-02-26", through: "2027-02-28")
    station.qualify("cy", "driver", from: "2027-03-01", through: "9999-12-31")
    station.qualify("cy", "pump", from: "0001-01-01", through: "9999-12-31")
    set_clock("2027-02-28T22:59:59Z")
    expect station.savings() == ["cy driver 360"]
    wait(1s)
    expect station.savings() == ["ann driver 360"]
  })
}

test "the turnout report is for the chief, and needs a target of 1 to 1,200 whole seconds"
    with scenarios {
  with_server(() => {
    station = Station.open()
    expect station.ann.get("/reports/turnout?target=300").status() == 403
    for query in ["", "target=", "target=0", "target=1201", "target=4.5"] {
      expect station.turnout(query).status() == 400
    }

    expect station.turnout("target=300&from=2027-02-25&through=2027-02-24").status() == 400
    for query in ["target=1", "target=1200"] { expect station.turnout(query).status() == 200 }
  })
}

test "a call that's ready at its deadline has met it" with scenarios {
  with_server(() => {
    station = Station.open()
    _ = station.stand_ladder_down()
    expect station.outcome(360) == "met" and station.outcome(359) == "missed"
    expect station.best(360) == "null" and station.best(359) == rescue("ann", "ladder", 1)
  })
}

test "a call that's stood down by its deadline is excused, and isn't in the percentage"
    with scenarios {
  with_server(() => {
    station = Station.open()
    call = station.page_without_driver()
    must_arrive(station.bo, call, "14:05:00")
    station.must_stand_down(call, "14:05:00")
    expect station.outcome(300) == "excused" and station.outcome(299) == "missed"
    expect station.turnout("target=300").json_at("total.percent_met") == "null"
    expect station.turnout("target=299").json_at("total.percent_met") == "0.0"
    expect station.best(300) == "null" and station.best(299) == rescue("ann", "driver", 1)

    expect station.bo.delete("{call}/arrivals/bo").status() == 204
    station.must_stand_down(call, "16:00:00")
    expect station.outcome(300) == "missed"

    // A close excuses nothing.
    expect station.dispatch.delete("{call}/stand-downs/engine").status() == 200
    station.must_close(call, "14:01:00")
    expect station.outcome(300) == "missed"
  })
}

test "a call isn't excused if one of its vehicles left" with scenarios {
  with_server(() => {
    station = Station.open()
    _ = station.leave_without_driver()
    expect station.outcome(360) == "missed" and station.outcome(359) == "missed"
    expect station.best(360) == rescue("ann", "driver", 1) and station.best(359) == "null"
  })
}

test "a call is left out of the turnout report until it stops waiting" with scenarios {
  with_server(() => {
    station = Station.open()
    call = station.page("14:00:00")
    set_clock(on_wednesday("14:10:00"))
    report = station.turnout("target=300")
    expect report.int_at("still_waiting") == 1 and report.int_at("total.calls") == 0

    expect station.dispatch.post("{call}/stand-downs", `{"vehicle":"engine"}`).status() == 200
    expect station.readiness(call).text_at("status") == "stood_down"
    expect station.turnout("target=300").int_at("still_waiting") == 0
    expect station.outcome(300) == "missed" and station.outcome(1_200) == "excused"
  })
}

// Posts a call for the engine that's paged at this time of a Berlin winter, and closed 20 minutes
// later. Each arrival is in seconds after the page. Returns its path.
fn Station.add_closed_call(self, local_time: Str, arrivals: [(Str, Int)]) -> Text {
  paged = moment("{local_time}+01:00")
  call = @page_at(paged)
  for (member, seconds) in arrivals {
    body = json.object().put("member", member).put("at", paged + 1s * seconds)
    expect @dispatch.post("{call}/arrivals", body.finish()).status() == 200
  }

  expect @dispatch.post("{call}/close", json.object().put("at", paged + 20m).finish()).status()
    == 200
  call
}

// Seven calls from a Friday to a Wednesday, five of them at the edge of a part of the week.
fn Station.add_week(self) {
  @qualify("bo", "driver")
  _ = add_member(@chief, "cy")
  _ = @add_closed_call("2027-01-01T17:59:59", [("ann", 60), ("cy", 120), ("bo", 600)])
  _ = @add_closed_call("2027-01-01T18:00:00", [("bo", 60), ("ann", 300)])
  false_alarm = @add_closed_call("2027-01-02T00:00:00", [])
  stand_down = `{"vehicle":"engine","at":"2027-01-02T00:00:30+01:00"}`
  expect @dispatch.post("{false_alarm}/stand-downs", stand_down).status() == 200
  _ = @add_closed_call("2027-01-04T05:59:59", [("bo", 60), ("cy", 121)])
  _ = @add_closed_call("2027-01-04T06:00:00", [("bo", 60), ("ann", 200)])
  _ = @add_closed_call("2027-01-05T12:00:00", [("cy", 60), ("ann", 240)])
  _ = @add_closed_call("2027-01-06T12:00:00", [("bo", 100), ("cy", 180)])
}

test "the chief reads turnout by weekday days, weekday nights and weekends" with scenarios {
  with_server(() => {
    station = Station.open()
    station.add_week()
    report = station.turnout("target=300")
    expect figures(report, "total") == "7 4 2 1 66.7 200 1191 1440"
    expect figures(report, "weekday_days") == "4 2 2 0 50.0 200 740 1440"
    expect figures(report, "weekday_nights") == "2 2 0 0 100.0 211 421 0"
    expect figures(report, "weekends") == "1 0 0 1 null null 30 0"

    earlier = station.turnout("target=300&through=2027-01-05")
    expect earlier.json_at("total.percent_met") == "60.0"
    expect earlier.json_at("weekday_days.percent_met") == "33.3"
    expect station.turnout("target=300&from=2027-01-02").int_at("total.calls") == 5
  })
}

test "each group names who could have rescued the most calls, and can still be taught"
    with scenarios {
  with_server(() => {
    station = Station.open()
    station.add_week()
    with_misses: List<Str> = ["total", "weekday_days"]
    for group in with_misses {
      expect station.best(300, group) == rescue("ann", "driver", 2)
    }

    expect station.best(300, "weekday_nights") == "null" and station.best(300, "weekends") == "null"

    if each(true, false) {
      station.qualify("ann", "driver", from: "2027-01-08")
    } else {
      expect station.chief.patch("/members/ann", `{"active":false}`).status() == 200
    }

    for group in with_misses { expect station.best(300, group) == rescue("cy", "driver", 2) }
  })
}

test "a member has up to five stays, which are in order and are deleted together" with scenarios {
  with_server(() => {
    station = Station.open()
    Station { ann, bo, .. } = station
    station.qualify("bo", "driver")
    call = station.page("14:00:00")
    must_stay(bo, call, "14:01:00", "14:03:00")
    must_arrive(ann, call, "14:02:00")
    for _ in 0..2 { must_stay(bo, call, "14:08:00", "14:20:00") }

    expect station.arrivals(call) == ["bo", "ann", "bo"]
    expect station.readiness(call).text_at("ready_at") == on_wednesday("14:02:00")

    too_early = bo.post("{call}/arrivals", event_at("14:02:30").finish())
    expect is_refused(too_early, 409, "out_of_order")

    for hour in 15..18 { must_stay(bo, call, "{hour}:00:00", "{hour}:10:00") }

    expect is_refused(post_stay(bo, call, "18:00:00", "18:10:00"), 409, "too_many")
    must_stay(bo, call, "17:05:00", "17:20:00")

    expect bo.delete("{call}/arrivals/bo").status() == 204
    expect station.arrivals(call) == ["ann"]
  })
}

test "a return isn't one of a member's five stays" with scenarios {
  with_server(() => {
    station = Station.open_with_driver()
    _ = station.send_engine(back: "14:10:00")
    call = station.page_tanker()
    for minute in 20..25 {
      must_stay(station.bo, call, "14:{minute}:00", "14:{minute}:30")
    }

    expect is_refused(post_stay(station.bo, call, "14:25:00", "14:25:30"), 409, "too_many")
  })
}

fn timestamp_json(second: Int?) -> Text {
  json.encode(time.Timestamp.of(Moment.from_seconds(second else return "null")))
}

// The visit's times are seconds since `zero`.
fn visit_json(visit: Visit, zero: Int) -> Text {
  (at, left_at) =
    (timestamp_json(zero + visit.came), timestamp_json(visit.went.map(it => zero + it)))
  "\{\"member\":\"{visit.person}\",\"at\":{at},\"left_at\":{left_at}}"
}

fn maybe_near(edit rng: random.Rng, second: Int) -> Int? {
  if rng.below(2) == 0 { second - 3 + rng.below(7) } else { none }
}

test "whatever arrivals are posted, each reply and the list of stays are the model's" (seed: u64)
    with scenarios {
  set_time_limit(2m)
  with_server(() => {
    station = Station.open()
    path = "{station.page_now()}/arrivals"
    var rng = random.new(seed), visits = List<Visit>()
    zero = Clock.now().seconds()
    for now in 1..60 {
      wait(Moment.from_seconds(zero + now) + 500ms - Clock.now())
      person = ["ann", "bo"][rng.below(2)]
      (at, left_at) = (maybe_near(edit rng, now - 1), maybe_near(edit rng, now + 1))

      var body = json.object().put("member", person)
      if at is some(it) { body = body.put("at", Moment.from_seconds(zero + it)) }
      if left_at is some(it) { body = body.put("left_at", Moment.from_seconds(zero + it)) }
      reply = station.dispatch.post(path, body.finish())

      own = model.after_post(
        visits.filter(it => it.person == person),
        person,
        at,
        left_at,
        now,
      ) catch refusal {
        expect is_refused(reply, 409, refusal.name)
        continue
      }

      expect reply.status() == 200 and reply.body == visit_json(own[own.size - 1], zero)
      visits =
        (visits.filter(it => it.person != person) + own).sorted_by(it => (it.came, it.person[..]))
      expect station.ann.get(path).json_at("arrivals")
        == "[{visits.map(visit => visit_json(visit, zero)).join(",")}]"
    }
  })
}

// A few seconds either side of `now`, or of one of the limits before it.
fn near_a_limit(edit rng: random.Rng, now: Int, ages: [Int]) -> Int {
  now - ages[rng.below(ages.size)] - 3 + rng.below(7)
}

fn maybe_near_a_limit(edit rng: random.Rng, now: Int, ages: [Int]) -> Int? {
  if rng.below(3) > 0 { near_a_limit(edit rng, now, ages) } else { none }
}

// Posts the event, and returns the record that the model has after it.
fn Station.compare_event(
  self,
  call: Str,
  record: model.Record,
  edit rng: random.Rng,
) -> model.Record {
  now = Clock.now().seconds() + 1
  wait(Moment.from_seconds(now) + 200ms - Clock.now())
  event = model.Event.all[rng.below(3)]
  at = maybe_near_a_limit(
    edit rng,
    now,
    if event == :departures { [0, 3_600, 86_400] } else { [0, 3_600] },
  )
  returned_at = if event == :departures and rng.below(4) == 0 { some(now - 3_600) } else { none }

  var body = json.object()
  if event != :close { body = body.put("vehicle", "engine") }
  if event == :departures { body = body.put("crew", List.filled(1, "bo")) }
  if at is some(it) { body = body.put("at", Moment.from_seconds(it)) }
  if returned_at is some(it) { body = body.put("returned_at", Moment.from_seconds(it)) }
  reply = @dispatch.post("{call}/{event.name}", body.finish())

  after = record.after(event, at, returned_at, now) catch refusal {
    expect is_refused(reply, if refusal == :bad_time { 400 } else { 409 }, refusal.name)
    return record
  }

  expect reply.status() == 200
  after
}

test "whatever dispatch posts, and however late, each reply and the call's times are the model's" (
  seed: u64,
) with scenarios {
  set_time_limit(2m)
  with_server(() => {
    station = Station.open()
    var rng = random.new(seed)
    for _ in 0..5 {
      paged = near_a_limit(edit rng, Clock.now().seconds(), [3_600, 86_400, 90_000])
      call = station.page_at(Moment.from_seconds(paged))
      var record = model.Record { paged }
      for _ in 0..8 {
        record = station.compare_event(call, record, edit rng)
        shown = station.ann.get(call)
        expect shown.json_at("vehicles.0.departed_at") == timestamp_json(record.left)
        expect shown.json_at("vehicles.0.returned_at") == timestamp_json(record.back)
        expect shown.json_at("closed_at") == timestamp_json(record.closed)
      }

      expect station.dispatch.delete(call).status() == 204
    }
  })
}

// Posts one of the model's calls through the routes, and returns its path.
fn Station.add_incident(self, world: World, incident: Incident) -> Text {
  trucks = List.filled_by(incident.trucks.size, t => "truck{t}")
  for t, truck in incident.trucks {
    seats = List.filled_by(
      truck.seats.size,
      s => json.object().put("name", "seat{s}").put("skills", truck.seats[s]).finish(),
    )
    expect @chief.put("/vehicles/truck{t}", "\{\"seats\":[{seats.join(",")}]}").status() == 200
  }

  call = @page_at(real_moment(world, incident.paged), trucks)
  if incident.closed is some(closed) {
    expect @dispatch.post(
      "{call}/close",
      json.object().put("at", real_moment(world, closed)).finish(),
    ).status() == 200
  }

  for visit in incident.visits {
    var body = json.object().put("member", visit.person).put("at", real_moment(world, visit.came))
    if visit.went is some(went) { body = body.put("left_at", real_moment(world, went)) }
    expect @dispatch.post("{call}/arrivals", body.finish()).status() == 200
  }

  for t, truck in incident.trucks {
    if truck.stood_down is some(at) {
      body = json.object().put("vehicle", trucks[t]).put("at", real_moment(world, at))
      expect @dispatch.post("{call}/stand-downs", body.finish()).status() == 200
    }

    ride = truck.ride else continue
    var body = json.object()
      .put("vehicle", trucks[t])
      .put("crew", ride.riders)
      .put("at", real_moment(world, ride.left))
    if ride.back is some(back) { body = body.put("returned_at", real_moment(world, back)) }
    expect @dispatch.post("{call}/departures", body.finish()).status() == 200
  }

  call
}

// The proofs begin at the stored records, so this checks that the routes store what was sent.
test "a station that's posted through the routes has the model's ready times, after a power loss" (
  seed: u64,
) with scenarios {
  set_time_limit(2m)
  (world, _) = stations.random_station(seed)
  with_server(() => {
    station = Station.open()
    _ = add_member(station.chief, "cy")
    for license in world.licenses {
      (from, through) = (stations.real_day(license.first_day), stations.real_day(license.last_day))
      station.qualify(license.person, license.skill, "{from}", "{through}")
    }

    paths = world.calls.map(incident => station.add_incident(world, incident))
    power_loss()
    start([])

    for i, incident in world.calls {
      // The server's clock is weeks past the model's, so a call that's waiting may since have a
      // crew.
      ended = world.wait(incident) else continue
      shown = station.readiness(paths[i])
      expect shown.text_at("status") == world.status(incident)
      if ended.has_crew {
        expect shown.int_at("seconds_to_ready") == (ended.end - incident.paged) * world.pace
      }
    }
  })
}

test "a correction or a withdrawal changes just its own record, and outlasts a power loss"
    with scenarios {
  with_server(() => {
    station = Station.open()
    Station { dispatch, training, ann, bo, .. } = station
    (call, other, mistake) =
      (station.page("14:00:00"), station.page("15:00:00"), station.page("16:00:00"))
    for path in [call, other, mistake] { must_arrive(ann, path, "14:01:00") }
    for path in [call, other] { must_arrive(bo, path, "14:02:00") }
    station.qualify("ann", "pump")
    station.qualify("bo", "driver")
    expect station.readiness(call).text_at("status") == "ready"

    held = "/members/bo/qualifications"
    expect training.delete("{held}/{ann.get(held).text_at("qualifications.0.id")}").status() == 204
    expect ann.post("{call}/arrivals", `{"left_at":"2027-02-24T14:30:00Z"}`).status() == 200
    must_arrive(ann, call, "14:01:30")
    expect bo.delete("{other}/arrivals/bo").status() == 204
    expect dispatch.delete(mistake).status() == 204
    station.must_depart(call, "14:05:00", ["bo"])
    station.must_return(call, "14:40:00")
    expect dispatch.post("{call}/departures", `{"vehicle":"engine","crew":["chief"]}`).status()
      == 200
    expect dispatch.post("{call}/returns", `{"vehicle":"engine"}`).status() == 200
    power_loss()
    start([])

    expect station.readiness(call).text_at("status") == "never_ready"
    expect ann.get("/members/ann/qualifications").text_at("qualifications.0.skill") == "pump"
    expect ann.get("{call}/arrivals").json_at("arrivals.0")
      == `{"member":"ann","at":"2027-02-24T14:01:30Z","left_at":"2027-02-24T14:30:00Z"}`
    expect ann.get("{call}/arrivals").int_at("arrivals.size") == 2
    expect ann.get("{other}/arrivals").int_at("arrivals.size") == 1
    expect ann.get(mistake).status() == 404
    expect ann.get(call).json_at("vehicles.0")
      == `{"name":"engine","departed_at":"2027-02-24T14:05:00Z","returned_at":"2027-02-24T14:40:00Z","crew":["chief"],"stood_down_at":null}`
  })
}

// This runs many times, with a crash, a power loss, a full disk or a failed sync at each step.
test "whatever fails, what was acknowledged is kept, and a retry doesn't post a call twice"
    with scenarios {
  set_time_limit(5m)
  with_server(() => {
    station = Station.open()
    call = station.page("14:00:00", ["engine", "van"])
    pager = station.dispatch.with_header("idempotency-key", "second-call")
    replies = simulate(() => tasks.map_index(4, i => match i {
      0 => station.ann.post("{call}/arrivals", event_at("14:02:00").finish())
      1 => station.post_departure(call, "14:05:00", ["bo"])
      2 => pager.post("/calls", `{"vehicles":["van"]}`)
      else => station.post_stand_down(call, "14:06:00", "van")
    }))

    if replies[0].end is :status(200) {
      expect station.bo.get("{call}/arrivals").text_at("arrivals.0.member") == "ann"
    }

    if replies[1].end is :status(200) {
      expect station.bo.get(call).text_at("vehicles.0.crew.0") == "bo"
    }

    if replies[2].end is :status(201) {
      expect station.bo.get("/calls").contains(replies[2].text_at("id"))
    }

    if replies[3].end is :status(200) {
      expect station.bo.get(call).text_at("vehicles.1.stood_down_at") == on_wednesday("14:06:00")
    }

    expect pager.post("/calls", `{"vehicles":["van"]}`).status() == 201
    expect station.bo.get("/calls").int_at("calls.size") == 2
  })
}

// The next two tests find each route by themselves. This sends the requests that they can't guess.
fn set_up_people(name: Str) -> Customer {
  chief = log_in("chief")
  officer = add_member(chief, "{name}-officer", ["chief", "dispatch", "training"])
  member = add_member(chief, name)
  station = Station {
    chief: officer,
    dispatch: officer,
    training: officer,
    ann: member,
    bo: member,
  }

  expect officer.put("/vehicles/{name}-engine", engine).status() == 200
  expect officer.put("/vehicles/{name}-spare", engine).status() == 200
  station.qualify(name, "driver")
  call = station.page("14:00:00", ["{name}-engine", "{name}-spare"])
  must_arrive(member, call, "14:02:00")
  station.must_depart(call, "14:05:00", [name], "{name}-engine")
  station.must_return(call, "14:30:00", "{name}-engine")
  station.must_stand_down(call, "14:06:00", "{name}-spare")
  station.must_close(call, "14:40:00")

  Customer {
    people: [officer, member],
    refused: [
      (member, "GET /reports/*"),
      (member, "POST PUT PATCH DELETE /members/*"),
      (member, "PUT DELETE /vehicles/*"),
      (member, "POST DELETE /calls/* except /calls/:id/arrivals/*"),
    ],
  }
}

test "a stranger sees nothing, and a member with no duty only posts arrivals" with scenarios {
  set_time_limit(5m)
  access_test.run(with_server, set_up_people, [:shared("/*")])
}

test "no sequence of requests breaks a rule or gets a 500" (seed: request_search.Seed)
    with scenarios {
  set_time_limit(5m)
  request_search.run(with_server, seed, set_up_people)
}

test "a limit refuses one more member, arrival or qualification, but not a correction"
    with scenarios {
  set_time_limit(5m)
  with_server(() => {
    station = Station.open_on_wednesday()
    call = station.page("14:00:00")

    // A crew that came back for the call takes none of its arrivals.
    _ = station.send_engine(back: "14:10:00")
    for i in 5..=2_000 {
      added = station.chief.post(
        "/members",
        json.object().put("name", "m{i}").put("password", "a long password").finish(),
      )
      expect if i < 2_000 { added.status() == 201 } else { is_refused(added, 409, "too_many") }
    }

    for i in 100..=200 {
      arrival =
        station.dispatch.post("{call}/arrivals", json.object().put("member", "m{i}").finish())
      expect if i < 200 { arrival.status() == 200 } else { is_refused(arrival, 409, "too_many") }
    }

    expect station.dispatch.post("{call}/arrivals", `{"member":"m100"}`).status() == 200

    // A second stay takes one of the call's arrivals too.
    whole_stay = event_at("14:01:00").put("left_at", on_wednesday("14:02:00")).put("member", "m100")
    expect station.dispatch.post("{call}/arrivals", whole_stay.finish()).status() == 200
    expect is_refused(
      station.dispatch.post("{call}/arrivals", `{"member":"m100"}`),
      409,
      "too_many",
    )
    expect station.dispatch.delete("{call}/arrivals/m101").status() == 204
    expect station.dispatch.post("{call}/arrivals", `{"member":"m100"}`).status() == 200
    expect is_refused(
      station.dispatch.post("{call}/arrivals", `{"member":"m101"}`),
      409,
      "too_many",
    )

    for _ in 0..500 { station.qualify("ann", "driver") }
    one_more = `{"skill":"pump","valid_from":"2027-01-01"}`
    expect is_refused(
      station.training.post("/members/ann/qualifications", one_more),
      409,
      "too_many",
    )
  })
}

test "a station has up to 200 vehicles, and can still change one of them" with scenarios {
  set_time_limit(2m)
  with_server(() => {
    chief = log_in("chief")
    for i in 0..200 { expect chief.put("/vehicles/v{i}", engine).status() == 200 }
    expect is_refused(chief.put("/vehicles/one-more", engine), 409, "too_many")
    expect chief.put("/vehicles/v0", `{"seats":[{"name":"crew"}]}`).status() == 200
    expect chief.get("/vehicles").int_at("vehicles.size") == 200
  })
}

// Its ten seats need 60 different skills between them.
fn odd_vehicle() -> Text {
  seats = List.filled_by(10, seat => {
    skills = List.filled_by(6, i => "skill{6 * seat + i}")
    json.object().put("name", "seat{seat}").put("skills", skills).finish()
  })

  "\{\"seats\":[{seats.join(",")}]}"
}

test "a call's vehicles need up to 60 different skills" with scenarios {
  with_server(() => {
    Station { chief, dispatch, .. } = Station.open()
    for name in ["odd", "twin"] {
      expect chief.put("/vehicles/{name}", odd_vehicle()).status() == 200
    }

    expect dispatch.post("/calls", `{"vehicles":["odd"]}`).status() == 201
    expect is_refused(dispatch.post("/calls", `{"vehicles":["odd","engine"]}`), 409, "too_many")
    expect dispatch.get("/calls").int_at("calls.size") == 1

    // A skill counts once, however many seats need it.
    expect dispatch.post("/calls", `{"vehicles":["odd","twin","van"]}`).status() == 201
  })
}
