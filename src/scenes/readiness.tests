// When a call is ready, with one vehicle or several, and once one is stood down.
import server/scenarios
import ./helpers {
  Station, add_member, must_arrive, on_wednesday, page_hour, set_clock, with_server,
}

test "a call is ready when the driver arrives, whatever happens to the vehicle later"
    with scenarios {
  with_server(() => {
    station = Station.open_on_wednesday()
    station.qualify("bo", "driver")
    call = station.page("14:00:00")
    must_arrive(station.ann, call, "14:02:00")
    must_arrive(station.chief, call, "14:03:00")
    expect station.readiness(call).text_at("status") == "waiting"

    must_arrive(station.bo, call, "14:07:31")
    ready = station.readiness(call)
    expect ready.text_at("ready_at") == on_wednesday("14:07:31")
      and ready.int_at("seconds_to_ready") == 451
    expect ready.json_at("seating.0") == `{"vehicle":"engine","seat":"driver","member":"bo"}`
    expect ready.int_at("held_up.short_of_people_seconds") == 180
    expect ready.json_at("held_up.missing_skills") == `[{"skill":"driver","seconds":271}]`

    expect station.chief.put("/vehicles/engine", `{"seats":[{"name":"crew"}]}`).status() == 200
    expect station.chief.patch("/members/bo", `{"active":false}`).status() == 200
    expect station.readiness(call).body == ready.body
  })
}

test "a qualification begins and ends at the station's midnight" with scenarios {
  with_server(() => {
    station = Station.open_on_wednesday()
    station.qualify("bo", "driver", through: "2027-02-24")
    call = station.page("22:55:00")
    must_arrive(station.bo, call, "22:56:00")
    must_arrive(station.ann, call, "22:59:59")
    expect station.readiness(call).text_at("status") == "ready"
    must_arrive(station.ann, call, "23:00:00")
    expect station.readiness(call).text_at("status") == "waiting"

    station.qualify("ann", "driver", from: "2027-02-25")
    must_arrive(station.ann, call, "22:57:00")
    expect station.bo.delete("{call}/arrivals/bo").status() == 204
    must_arrive(station.chief, call, "22:58:00")
    expect station.readiness(call).text_at("ready_at") == on_wednesday("23:00:00")
  })
}

test "two vehicles can't share a person, though each could have left alone" with scenarios {
  with_server(() => {
    station = Station.open_with_driver()
    call = station.page("14:00:00", ["engine", "van"])
    must_arrive(station.bo, call, "14:01:00")
    must_arrive(station.ann, call, "14:02:00")
    must_arrive(station.chief, call, "14:09:00")
    ready = station.readiness(call)
    expect ready.text_at("ready_at") == on_wednesday("14:09:00")
    expect ready.json_at("seating.0") == `{"vehicle":"engine","seat":"driver","member":"bo"}`
    others = [ready.text_at("seating.1.member"), ready.text_at("seating.2.member")]
    expect ready.int_at("seating.size") == 3 and others.sorted() == ["ann", "chief"]
    expect ready.text_at("vehicles.0.ready_alone_at") == on_wednesday("14:02:00")
    expect ready.text_at("vehicles.1.ready_alone_at") == on_wednesday("14:01:00")
  })
}

test "a vehicle isn't ready alone with people who have left on another" with scenarios {
  with_server(() => {
    station = Station.open_with_driver()
    call = station.page("14:00:00", ["engine", "van"])
    must_arrive(station.bo, call, "14:01:00")
    station.must_depart(call, "14:02:00", ["bo"], "van")
    for member in [station.ann, station.chief] { must_arrive(member, call, "14:03:00") }
    expect station.readiness(call).json_at("vehicles")
      == `[{"name":"engine","ready_alone_at":null},{"name":"van","ready_alone_at":"2027-02-24T14:01:00Z"}]`

    station.must_return(call, "14:20:00", "van")
    expect station.readiness(call).text_at("vehicles.0.ready_alone_at") == on_wednesday("14:20:00")

    // An engine that has left without its driver isn't made ready by his return.
    station.must_depart(call, "14:10:00", ["ann", "chief"])
    expect station.readiness(call).json_at("vehicles.0.ready_alone_at") == "null"
  })
}

test "closing a call doesn't bring a spare rider back to crew its other vehicle" with scenarios {
  with_server(() => {
    station = Station.open_with_driver()
    call = station.page("14:00:00", ["engine", "van"])
    station.must_depart(call, "14:05:00", ["ann", "bo", "chief"])
    station.must_close(call, "15:00:00")
    expect station.readiness(call).text_at("status") == "never_ready"
  })
}

test "a call is ready once the vehicle that it couldn't crew is stood down" with scenarios {
  with_server(() => {
    station = Station.open()
    call = station.stand_ladder_down()
    ready = station.readiness(call)
    expect ready.text_at("ready_at") == on_wednesday("14:06:00")
    expect ready.json_at("seating")
      == `[{"vehicle":"engine","seat":"driver","member":"bo"},{"vehicle":"engine","seat":"crew","member":"ann"}]`
    expect ready.text_at("vehicles.0.ready_alone_at") == on_wednesday("14:02:00")
    expect ready.json_at("vehicles.1.ready_alone_at") == "null"
    expect station.held_up(call) == (180, 180)
    expect ready.json_at("held_up.missing_skills") == `[{"skill":"ladder","seconds":180}]`
    expect station.savings() == ["ann ladder 180", "cy ladder 180"]

    expect station.dispatch.delete("{call}/stand-downs/ladder").status() == 200
    expect station.readiness(call).text_at("status") == "never_ready"
    expect station.held_up(call) == (180, 1_860)
  })
}

test "a vehicle's seats are needed before the second of its stand-down, and not from it on"
    with scenarios {
  with_server(() => {
    station = Station.open()
    call = station.stand_ladder_down()
    station.qualify("cy", "ladder")
    before = station.readiness(call)
    expect before.text_at("ready_at") == on_wednesday("14:03:00")
    expect before.int_at("seating.size") == 3
    expect before.text_at("vehicles.1.ready_alone_at") == on_wednesday("14:03:00")

    station.must_stand_down(call, "14:03:00", "ladder")
    after = station.readiness(call)
    expect after.text_at("ready_at") == on_wednesday("14:03:00")
    expect after.int_at("seating.size") == 2
    expect after.json_at("vehicles.1.ready_alone_at") == "null"

    station.must_stand_down(call, "14:00:00", "ladder")
    expect station.readiness(call).text_at("ready_at") == on_wednesday("14:02:00")
  })
}

test "a call stops waiting once each vehicle has left or been stood down" with scenarios {
  with_server(() => {
    station = Station.open()
    call = station.leave_without_driver()
    set_clock(on_wednesday("14:07:00"))
    expect station.readiness(call).text_at("status") == "never_ready"
    expect station.held_up(call) == (360, 0)
    expect station.savings() == ["ann driver 0", "cy driver 0"]

    // A crew counts in the second of the last stand-down, unless that's also the close's.
    station.qualify("ann", "driver")
    expect station.readiness(call).text_at("ready_at") == on_wednesday("14:06:00")
    station.must_close(call, "14:06:00")
    expect station.readiness(call).text_at("status") == "never_ready"
    expect station.held_up(call) == (360, 0)
  })
}

test "a call whose vehicles are all stood down before it has a crew isn't a failure"
    with scenarios {
  with_server(() => {
    station = Station.open()
    call = station.page_without_driver()
    must_arrive(station.bo, call, "14:05:00")
    station.must_stand_down(call, "14:05:00")
    shown = station.readiness(call)
    expect shown.text_at("status") == "stood_down" and station.held_up(call) == (180, 120)
    expect shown.json_at("ready_at") == "null" and shown.json_at("seating") == "null"

    hours = station.chief.get("/reports/hours")
    expect hours.int_at("{page_hour}.calls") == 1 and hours.int_at("{page_hour}.stood_down") == 1
    expect hours.int_at("{page_hour}.never_ready") == 0
    expect station.savings() == ["ann driver 120", "cy driver 120"]
    training = station.chief.get("/reports/training")
    for i in 0..2 {
      expect training.int_at("qualifications.{i}.calls_completed") == 1
    }
  })
}

test "a vehicle that leaves short keeps its call short of people, however many come"
    with scenarios {
  with_server(() => {
    station = Station.open_with_driver()
    cy = add_member(station.chief, "cy")
    station.qualify("cy", "driver")
    call = station.page("14:00:00", ["engine", "tanker"])
    station.must_depart(call, "14:03:00", ["bo"])
    for member in [station.ann, cy, station.dispatch] { must_arrive(member, call, "14:04:00") }

    expect station.is_never_ready(call, (1_980, 0))
    shown = station.readiness(call)
    expect shown.json_at("vehicles.0.ready_alone_at") == "null"
    expect shown.text_at("vehicles.1.ready_alone_at") == on_wednesday("14:04:00")
  })
}
