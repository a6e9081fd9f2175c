// The limits on how much a station, a call or a member can have.
import json
import server/scenarios
import ./helpers {
  Station, engine, event_at, is_refused, log_in, must_arrive, must_stay, on_wednesday, post_stay,
  with_server,
}

// No two of its seats need the same skill, and each needs `skills` of them.
fn odd_vehicle(seats: Int, skills: Int) -> Text {
  listed = List.filled_by(seats, seat => {
    needed = List.filled_by(skills, i => "skill{skills * seat + i}")
    json.object().put("name", "seat{seat}").put("skills", needed).finish()
  })

  "\{\"seats\":[{listed.join(",")}]}"
}

test "a limit refuses one more member, arrival or qualification, but not a correction"
    with scenarios {
  set_time_limit(5m)
  with_server(() => {
    station = Station.open_on_wednesday()
    call = station.page("14:00:00")

    // A crew that came back for the call takes none of its arrivals.
    _ = station.send_engine(back: "14:10:00")
    for i in 5..=2_000 {
      added = station.chief.post(
        "/members",
        json.object().put("name", "m{i}").put("password", "a long password").finish(),
      )
      expect if i < 2_000 { added.status() == 201 } else { is_refused(added, 409, "too_many") }
    }

    for i in 100..=200 {
      arrival =
        station.dispatch.post("{call}/arrivals", json.object().put("member", "m{i}").finish())
      expect if i < 200 { arrival.status() == 200 } else { is_refused(arrival, 409, "too_many") }
    }

    expect station.dispatch.post("{call}/arrivals", `{"member":"m100"}`).status() == 200

    // A second stay takes one of the call's arrivals too.
    whole_stay = event_at("14:01:00").put("left_at", on_wednesday("14:02:00")).put("member", "m100")
    expect station.dispatch.post("{call}/arrivals", whole_stay.finish()).status() == 200
    expect is_refused(
      station.dispatch.post("{call}/arrivals", `{"member":"m100"}`),
      409,
      "too_many",
    )
    expect station.dispatch.delete("{call}/arrivals/m101").status() == 204
    expect station.dispatch.post("{call}/arrivals", `{"member":"m100"}`).status() == 200
    expect is_refused(
      station.dispatch.post("{call}/arrivals", `{"member":"m101"}`),
      409,
      "too_many",
    )

    for _ in 0..500 { station.qualify("ann", "driver") }
    one_more = `{"skill":"pump","valid_from":"2027-01-01"}`
    expect is_refused(
      station.training.post("/members/ann/qualifications", one_more),
      409,
      "too_many",
    )
  })
}

test "a station has up to 200 vehicles, and can still change one of them" with scenarios {
  set_time_limit(2m)
  with_server(() => {
    chief = log_in("chief")
    for i in 0..200 { expect chief.put("/vehicles/v{i}", engine).status() == 200 }
    expect is_refused(chief.put("/vehicles/one-more", engine), 409, "too_many")
    expect chief.put("/vehicles/v0", `{"seats":[{"name":"crew"}]}`).status() == 200
    expect chief.get("/vehicles").int_at("vehicles.size") == 200
  })
}

test "a call's vehicles need up to 60 different skills" with scenarios {
  with_server(() => {
    Station { chief, dispatch, .. } = Station.open()
    for name in ["odd", "twin"] {
      expect chief.put("/vehicles/{name}", odd_vehicle(seats: 10, skills: 6)).status() == 200
    }

    expect dispatch.post("/calls", `{"vehicles":["odd"]}`).status() == 201
    expect is_refused(dispatch.post("/calls", `{"vehicles":["odd","engine"]}`), 409, "too_many")
    expect dispatch.get("/calls").int_at("calls.size") == 1

    // A skill counts once, however many seats need it.
    expect dispatch.post("/calls", `{"vehicles":["odd","twin","van"]}`).status() == 201
  })
}

test "a member has up to five stays, which are in order and are deleted together" with scenarios {
  with_server(() => {
    station = Station.open()
    Station { ann, bo, .. } = station
    station.qualify("bo", "driver")
    call = station.page("14:00:00")
    must_stay(bo, call, "14:01:00", "14:03:00")
    must_arrive(ann, call, "14:02:00")
    for _ in 0..2 { must_stay(bo, call, "14:08:00", "14:20:00") }

    expect station.arrivals(call) == ["bo", "ann", "bo"]
    expect station.readiness(call).text_at("ready_at") == on_wednesday("14:02:00")

    too_early = bo.post("{call}/arrivals", event_at("14:02:30").finish())
    expect is_refused(too_early, 409, "out_of_order")

    for hour in 15..18 { must_stay(bo, call, "{hour}:00:00", "{hour}:10:00") }

    expect is_refused(post_stay(bo, call, "18:00:00", "18:10:00"), 409, "too_many")
    must_stay(bo, call, "17:05:00", "17:20:00")

    expect bo.delete("{call}/arrivals/bo").status() == 204
    expect station.arrivals(call) == ["ann"]
  })
}

test "a return isn't one of a member's five stays" with scenarios {
  with_server(() => {
    station = Station.open_with_driver()
    _ = station.send_engine(back: "14:10:00")
    call = station.page_tanker()
    for minute in 20..25 {
      must_stay(station.bo, call, "14:{minute}:00", "14:{minute}:30")
    }

    expect is_refused(post_stay(station.bo, call, "14:25:00", "14:25:30"), 409, "too_many")
  })
}

test "a description has up to 1,000 bytes" with scenarios {
  with_server(() => {
    Station { dispatch, .. } = Station.open()
    for (letter, count, status) in [
      ("a", 1_000, 201),
      ("a", 1_001, 400),
      ("é", 500, 201),
      ("é", 501, 400),
    ] {
      body = json.object()
        .put("vehicles", List.filled(1, "van"))
        .put("description", letter.repeat(count))
      expect dispatch.post("/calls", body.finish()).status() == status
    }
  })
}

test "a vehicle has up to 10 seats, and a seat needs up to 6 skills" with scenarios {
  with_server(() => {
    chief = log_in("chief")
    expect chief.put("/vehicles/bus", odd_vehicle(seats: 10, skills: 6)).status() == 200
    expect chief.put("/vehicles/bus", odd_vehicle(seats: 11, skills: 6)).status() == 400
    expect chief.put("/vehicles/bus", odd_vehicle(seats: 10, skills: 7)).status() == 400
  })
}

test "a call has up to 6 vehicles, and a departure up to 20 people" with scenarios {
  with_server(() => {
    station = Station.open()
    (vehicles, crew) = (List.filled_by(7, i => "v{i}"), List.filled_by(21, i => "m{i}"))
    for name in vehicles {
      expect station.chief.put("/vehicles/{name}", engine).status() == 200
    }

    for name in crew {
      body = json.object().put("name", name).put("password", "a long password")
      expect station.chief.post("/members", body.finish()).status() == 201
    }

    expect station.dispatch.post("/calls", json.object().put("vehicles", vehicles).finish())
        .status()
      == 400
    call = station.page("14:00:00", vehicles[..6])
    expect station.post_departure(call, "14:05:00", crew, "v0").status() == 400
    station.must_depart(call, "14:05:00", crew[..20], "v0")
  })
}
