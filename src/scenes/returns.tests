// Crews that come back from one call while another is waiting.
import tasks
import server/scenarios { kill, start }
import ./helpers {
  Station, add_member, figures, moment, must_arrive, on_wednesday, page_hour, rescue, with_server,
}

fn Station.first_seated(self, call: Str) -> Text { @readiness(call).text_at("seating.0.member") }

test "a driver who is out on another call counts once they're back" with scenarios {
  with_server(() => {
    station = Station.open_on_wednesday()
    station.qualify("bo", "driver")
    (first, second) = (station.page("13:00:00", ["van"]), station.page("14:00:00"))
    station.must_depart(first, "13:05:00", ["bo"], "van")
    for member in [station.ann, station.bo] { must_arrive(member, second, "14:01:00") }
    expect station.readiness(second).text_at("status") == "waiting"

    station.must_return(first, "14:20:00", "van")
    expect station.readiness(second).text_at("ready_at") == on_wednesday("14:20:00")
    station.must_close(second, "14:20:00")
    expect station.readiness(second).text_at("status") == "never_ready"

    // Bo posted no arrival for the first call, but was plainly there.
    expect station.readiness(first).text_at("ready_at") == on_wednesday("13:05:00")
  })
}

test "a crew that comes back counts for a waiting call, whichever was posted first" with scenarios {
  with_server(() => {
    station = Station.open_with_driver()
    is_return_first = each(true, false)
    if is_return_first { _ = station.send_engine(back: "14:10:00") }
    call = station.page_tanker()
    if not is_return_first { _ = station.send_engine(back: "14:10:00") }
    if each(false, true) {
      kill()
      start([])
    }

    ready = station.readiness(call)
    expect ready.text_at("ready_at") == on_wednesday("14:10:00")
    expect ready.text_at("vehicles.0.ready_alone_at") == on_wednesday("14:10:00")
    expect ready.json_at("seating.0") == `{"vehicle":"tanker","seat":"driver","member":"bo"}`
    expect ready.json_at("seating.1") == `{"vehicle":"tanker","seat":"crew","member":"ann"}`
    expect station.held_up(call) == (600, 0) and station.arrivals(call).is_empty()

    expect figures(station.turnout("target=600"), "total") == "2 2 0 0 100.0 420 840 0"
    expect figures(station.turnout("target=599"), "total") == "2 1 1 0 50.0 420 840 0"
    expect station.best(599) == "null"
    expect station.chief.get("/reports/hours").int_at("{page_hour}.median_seconds_to_ready") == 600
  })
}

test "a wait for a driver ends when one comes back, and so do its savings" with scenarios {
  with_server(() => {
    station = Station.open_with_driver()
    _ = station.send_engine(back: "14:10:00")
    call = station.page_tanker()
    must_arrive(add_member(station.chief, "cy"), call, "14:02:00")
    must_arrive(station.dispatch, call, "14:04:00")

    expect station.is_ready_at(call, "14:10:00") and station.held_up(call) == (240, 360)
    expect station.readiness(call).json_at("held_up.missing_skills")
      == `[{"skill":"driver","seconds":360}]`
    expect station.savings() == ["cy driver 360", "dee driver 360"]
    expect station.best(300) == rescue("cy", "driver", 1)
  })
}

test "a return counts from the second of the page, until 30 minutes after it" with scenarios {
  with_server(() => {
    station = Station.open_with_driver()
    (first, call) = (station.send_engine(back: "14:10:00"), station.page_tanker())
    for (time, seconds) in [("14:00:00", 0), ("14:29:59", 1_799)] {
      station.must_return(first, time)
      expect station.is_ready_at(call, time)
      expect station.readiness(call).int_at("seconds_to_ready") == seconds
    }

    for time in ["13:59:59", "14:30:00"] {
      station.must_return(first, time)
      expect station.is_never_ready(call, (1_800, 0))
    }
  })
}

test "a close isn't a return, and a return that's deleted no longer counts" with scenarios {
  with_server(() => {
    station = Station.open_with_driver()
    (first, call) = (station.send_engine(back: none), station.page_tanker())
    station.must_close(first, "14:10:00")
    expect station.is_never_ready(call, (1_800, 0))

    station.must_return(first, "14:10:00")
    expect station.is_ready_at(call, "14:10:00")

    (path, status) = each(("{first}/departures/engine", 200), (copy first, 204))
    expect station.dispatch.delete(path).status() == status
    expect station.is_never_ready(call, (1_800, 0))
  })
}

test "correcting a crew changes who came back" with scenarios {
  with_server(() => {
    station = Station.open_with_driver()
    _ = add_member(station.chief, "cy")
    (first, call) = (station.send_engine(back: "14:10:00"), station.page_tanker())
    station.must_depart(first, "13:34:00", ["ann", "cy"])

    expect station.is_never_ready(call, (600, 1_200))
    expect station.readiness(call).json_at("held_up.missing_skills")
      == `[{"skill":"driver","seconds":1200}]`
    expect station.savings() == ["ann driver 1200", "cy driver 1200"]
    training = station.chief.get("/reports/training")
    for i in 0..2 {
      expect training.int_at("qualifications.{i}.calls_completed") == 2
    }

    expect station.turnout("target=600").int_at("total.missed") == 2
    expect station.best(600) == rescue("ann", "driver", 2)
  })
}

test "a later arrival doesn't undo a return, and is the only one that's listed" with scenarios {
  with_server(() => {
    station = Station.open_with_driver()
    _ = station.send_engine(back: "14:10:00")
    call = station.page_tanker()
    must_arrive(station.bo, call, "14:13:00")
    expect station.is_ready_at(call, "14:10:00")
    expect station.ann.get("{call}/arrivals").json_at("arrivals")
      == `[{"member":"bo","at":"2027-02-24T14:13:00Z","left_at":null}]`

    station.must_close(call, "14:10:00")
    expect station.is_never_ready(call, (600, 0))
  })
}

test "a return extends no wait, and a departure doesn't extend the time for a return"
    with scenarios {
  with_server(() => {
    station = Station.open_with_driver()
    first = station.page("13:30:00")
    station.must_depart(first, "13:34:00", ["ann", "chief"])
    station.must_return(first, "14:29:00")
    call = station.page("14:00:00", ["tanker"])
    other = station.keep_bo_out(call)
    expect station.status_if_bo_is_back(call, other, "2027-02-25T14:00:00Z") == "never_ready"
    expect station.held_up(call) == (1_740, 60)
    expect station.status_if_bo_is_back(call, other, "2027-02-25T13:59:59Z") == "ready"

    // This one counts as waiting until 14:35, but it was paged over 30 minutes before the return.
    earlier = station.page("13:45:00", ["tanker", "van"])
    station.must_depart(earlier, "14:05:00", ["tom"], "van")
    expect station.is_never_ready(earlier, (3_000, 0))
  })
}

test "crews that come back in the same second are seated alike, whichever call is posted first"
    with scenarios {
  with_server(() => {
    station = Station.open()
    call = station.page("14:00:00", ["van"])
    riders: List<Text> = each(["ann", "bo"], ["bo", "ann"])
    paths = riders.map(_ => station.page("13:30:00", ["van"]))
    for i, path in paths {
      station.must_depart(path, "13:34:00", riders[i..i + 1], "van")
    }

    statuses = simulate(
      only: [],
      () => tasks.map_index(2, i => station.post_return(paths[i], "14:10:00", "van").status()),
    )
    expect statuses == [200, 200] and station.is_ready_at(call, "14:10:00")
    expect station.first_seated(call) == "ann"
  })
}

test "a return in the second of someone's arrival doesn't change a seating from before it"
    with scenarios {
  with_server(() => {
    station = Station.open()
    (first, second) = (station.page("13:00:00", ["van"]), station.page("13:30:00", ["van"]))
    call = station.page("14:00:00", ["van"])
    station.must_depart(first, "13:05:00", ["ann", "bo"], "van")
    station.must_return(first, "14:02:00", "van")
    station.must_depart(second, "14:06:00", ["bo"], "van")
    station.must_close(second, "14:10:00")
    must_arrive(station.bo, call, "14:10:00")

    before = station.readiness(call)
    station.must_return(second, "14:10:00", "van")
    expect station.readiness(call).body == before.body
  })
}

test "someone who posted an arrival is seated before a rider, and a rider before someone who came back"
    with scenarios {
  with_server(() => {
    station = Station.open_with_driver()
    _ = station.send_engine(back: "14:10:00")
    call = station.page("14:00:00", ["van"])
    expect station.first_seated(call) == "ann" and station.seconds_to_ready(call) == 600

    station.must_depart(call, "14:15:00", ["bo"], "van")
    expect station.first_seated(call) == "bo" and station.seconds_to_ready(call) == 600

    must_arrive(station.dispatch, call, "14:10:00")
    expect station.first_seated(call) == "dee" and station.seconds_to_ready(call) == 600
  })
}

test "a crew with no return is out for days, until its call is closed" with scenarios {
  with_server(() => {
    station = Station.open_with_driver()
    forgotten = station.page("13:30:00")
    station.must_depart(forgotten, "13:34:00", ["bo", "ann"])
    call = station.page_at(moment("2027-02-26T14:00:00Z"), ["tanker"])
    for member in [station.bo, station.ann] {
      expect member.post("{call}/arrivals", `{"at":"2027-02-26T14:03:00Z"}`).status() == 200
    }

    expect station.is_never_ready(call, (1_800, 0))
    station.must_close(forgotten, "14:10:00")
    expect station.seconds_to_ready(call) == 180
  })
}
