// Scenes about the whole server: what it keeps through failures, and who may use which route. Those
// on one subject are in scenes/.
import tasks
import server/access_test { Customer }
import server/request_search
import server/scenarios { power_loss, start }
import ./scenes/helpers {
  Station, add_member, engine, event_at, log_in, must_arrive, on_wednesday, with_server,
}

test "a correction or a withdrawal changes just its own record, and outlasts a power loss"
    with scenarios {
  with_server(() => {
    station = Station.open()
    Station { dispatch, training, ann, bo, .. } = station
    (call, other, mistake) =
      (station.page("14:00:00"), station.page("15:00:00"), station.page("16:00:00"))
    for path in [call, other, mistake] { must_arrive(ann, path, "14:01:00") }
    for path in [call, other] { must_arrive(bo, path, "14:02:00") }
    station.qualify("ann", "pump")
    station.qualify("bo", "driver")
    expect station.readiness(call).text_at("status") == "ready"

    held = "/members/bo/qualifications"
    expect training.delete("{held}/{ann.get(held).text_at("qualifications.0.id")}").status() == 204
    expect ann.post("{call}/arrivals", `{"left_at":"2027-02-24T14:30:00Z"}`).status() == 200
    must_arrive(ann, call, "14:01:30")
    expect bo.delete("{other}/arrivals/bo").status() == 204
    expect dispatch.delete(mistake).status() == 204
    station.must_depart(call, "14:05:00", ["bo"])
    station.must_return(call, "14:40:00")
    expect dispatch.post("{call}/departures", `{"vehicle":"engine","crew":["chief"]}`).status()
      == 200
    expect dispatch.post("{call}/returns", `{"vehicle":"engine"}`).status() == 200
    power_loss()
    start([])

    expect station.readiness(call).text_at("status") == "never_ready"
    expect ann.get("/members/ann/qualifications").text_at("qualifications.0.skill") == "pump"
    expect ann.get("{call}/arrivals").json_at("arrivals.0")
      == `{"member":"ann","at":"2027-02-24T14:01:30Z","left_at":"2027-02-24T14:30:00Z"}`
    expect ann.get("{call}/arrivals").int_at("arrivals.size") == 2
    expect ann.get("{other}/arrivals").int_at("arrivals.size") == 1
    expect ann.get(mistake).status() == 404
    expect ann.get(call).json_at("vehicles.0")
      == `{"name":"engine","departed_at":"2027-02-24T14:05:00Z","returned_at":"2027-02-24T14:40:00Z","crew":["chief"],"stood_down_at":null}`
  })
}

// This runs many times, with a crash, a power loss, a full disk or a failed sync at each step.
test "whatever fails, what was acknowledged is kept, and a retry doesn't post a call twice"
    with scenarios {
  set_time_limit(5m)
  with_server(() => {
    station = Station.open()
    call = station.page("14:00:00", ["engine", "van"])
    pager = station.dispatch.with_header("idempotency-key", "second-call")
    replies = simulate(() => tasks.map_index(4, i => match i {
      0 => station.ann.post("{call}/arrivals", event_at("14:02:00").finish())
      1 => station.post_departure(call, "14:05:00", ["bo"])
      2 => pager.post("/calls", `{"vehicles":["van"]}`)
      else => station.post_stand_down(call, "14:06:00", "van")
    }))

    if replies[0].end is :status(200) {
      expect station.bo.get("{call}/arrivals").text_at("arrivals.0.member") == "ann"
    }

    if replies[1].end is :status(200) {
      expect station.bo.get(call).text_at("vehicles.0.crew.0") == "bo"
    }

    if replies[2].end is :status(201) {
      expect station.bo.get("/calls").contains(replies[2].text_at("id"))
    }

    if replies[3].end is :status(200) {
      expect station.bo.get(call).text_at("vehicles.1.stood_down_at") == on_wednesday("14:06:00")
    }

    expect pager.post("/calls", `{"vehicles":["van"]}`).status() == 201
    expect station.bo.get("/calls").int_at("calls.size") == 2
  })
}

// The next two tests find each route by themselves. This sends the requests that they can't guess.
fn set_up_people(name: Str) -> Customer {
  chief = log_in("chief")
  officer = add_member(chief, "{name}-officer", ["chief", "dispatch", "training"])
  member = add_member(chief, name)
  station = Station {
    chief: officer,
    dispatch: officer,
    training: officer,
    ann: member,
    bo: member,
  }

  expect officer.put("/vehicles/{name}-engine", engine).status() == 200
  expect officer.put("/vehicles/{name}-spare", engine).status() == 200
  station.qualify(name, "driver")
  call = station.page("14:00:00", ["{name}-engine", "{name}-spare"])
  must_arrive(member, call, "14:02:00")
  station.must_depart(call, "14:05:00", [name], "{name}-engine")
  station.must_return(call, "14:30:00", "{name}-engine")
  station.must_stand_down(call, "14:06:00", "{name}-spare")
  station.must_close(call, "14:40:00")

  Customer {
    people: [officer, member],
    refused: [
      (member, "GET /reports/*"),
      (member, "POST PUT PATCH DELETE /members/*"),
      (member, "PUT DELETE /vehicles/*"),
      (member, "POST DELETE /calls/* except /calls/:id/arrivals/*"),
    ],
  }
}

test "a stranger sees nothing, and a member with no duty only posts arrivals" with scenarios {
  set_time_limit(5m)
  access_test.run(with_server, set_up_people, [:shared("/*")])
}

test "no sequence of requests breaks a rule or gets a 500" (seed: request_search.Seed)
    with scenarios {
  set_time_limit(5m)
  request_search.run(with_server, seed, set_up_people)
}
