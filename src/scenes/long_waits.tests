// The 30 minutes that count for a call with no crew, and the 24 hours after which it lapses.
import json
import server/scenarios { wait }
import ./helpers { Station, must_arrive, on_wednesday, page_hour, set_clock, with_server }

test "a call that nobody closed isn't made ready by a qualification from weeks later"
    with scenarios {
  with_server(() => {
    station = Station.open()
    call = station.page("14:00:00")
    for member in [station.ann, station.bo] { must_arrive(member, call, "14:02:00") }

    wait(21 * 24h)
    station.qualify("ann", "driver", from: "2027-03-20")
    expect station.readiness(call).json_at("ready_at") == "null"
    expect station.savings() == ["bo driver 1680"]

    // Closing it now doesn't turn those weeks into a wait for a driver, either.
    expect station.dispatch.post("{call}/close", `{}`).status() == 200
    expect station.readiness(call).text_at("status") == "never_ready"
    expect station.chief.get("/reports/training").int_at("best.seconds_saved") == 1_800 - 120
  })
}

test "a call is judged for a day after its page, or after its latest departure" with scenarios {
  with_server(() => {
    station = Station.open_with_driver()
    call = station.page("14:00:00", ["engine", "van"])
    other = station.keep_bo_out(call)
    for member in [station.ann, station.chief] { must_arrive(member, call, "14:02:00") }
    expect station.status_if_bo_is_back(call, other, "2027-02-25T13:59:59Z") == "ready"
    expect station.status_if_bo_is_back(call, other, "2027-02-25T14:00:00Z") == "never_ready"

    station.must_depart(call, "20:00:00", ["chief"], "van")
    expect station.status_if_bo_is_back(call, other, "2027-02-25T19:59:59Z") == "ready"
    expect station.status_if_bo_is_back(call, other, "2027-02-25T20:00:00Z") == "never_ready"
  })
}

test "a call with no crew counts for 30 minutes, however late it's closed" with scenarios {
  with_server(() => {
    station = Station.open()
    call = station.page_without_driver()
    expect station.dispatch.post("{call}/close", `{}`).status() == 200
    expect station.savings() == ["ann driver 1620", "cy driver 1620"]
    expect station.held_up(call) == (180, 1_620)

    station.must_close(call, "14:20:00")
    expect station.savings() == ["ann driver 1020", "cy driver 1020"]
    expect station.held_up(call) == (180, 1_020)
  })
}

test "a call that nobody closes has failed once it lapses, and counts in both reports"
    with scenarios {
  with_server(() => {
    station = Station.open()
    call = station.page_without_driver()
    shown = station.readiness(call)
    expect shown.text_at("status") == "never_ready" and station.held_up(call) == (180, 1_620)
    expect shown.json_at("held_up.missing_skills") == `[{"skill":"driver","seconds":1620}]`

    (hours, training) =
      (station.chief.get("/reports/hours"), station.chief.get("/reports/training"))
    for report in [hours, training] {
      expect report.int_at("calls") == 1 and report.int_at("still_waiting") == 0
    }

    expect hours.int_at("{page_hour}.never_ready") == 1
    expect station.savings() == ["ann driver 1620", "cy driver 1620"]
    for i in 0..2 {
      expect training.int_at("qualifications.{i}.calls_completed") == 1
    }

    // Dispatch can still close it, which changes none of that, and correct it.
    expect station.dispatch.post("{call}/close", `{}`).status() == 200
    expect station.readiness(call).body == shown.body
    expect station.chief.get("/reports/hours").body == hours.body
    expect station.chief.get("/reports/training").body == training.body
    station.must_depart(call, "14:09:00", ["ann", "bo"])
    expect station.readiness(call).text_at("ready_at") == on_wednesday("14:09:00")
  })
}

test "an open call is waiting until it lapses, though its holdup stops after 30 minutes"
    with scenarios {
  with_server(() => {
    station = Station.open()
    call = station.page_without_driver()
    set_clock("2027-02-25T13:59:59Z")
    expect station.readiness(call).text_at("status") == "waiting"
    expect station.held_up(call) == (180, 1_620)
    expect station.chief.get("/reports/training").int_at("still_waiting") == 1

    wait(1s)
    expect station.readiness(call).text_at("status") == "never_ready"
    expect station.chief.get("/reports/training").int_at("still_waiting") == 0
  })
}

test "a call that gets a crew after 30 minutes counts its whole wait" with scenarios {
  with_server(() => {
    station = Station.open()
    call = station.page_without_driver()
    must_arrive(station.bo, call, "14:45:00")
    expect station.readiness(call).text_at("ready_at") == on_wednesday("14:45:00")
    expect station.held_up(call) == (180, 2_520)
    expect station.savings() == ["ann driver 2520", "cy driver 2520"]
  })
}

test "a qualification that only completes a crew after 30 minutes isn't counted" with scenarios {
  with_server(() => {
    station = Station.open()
    call = station.page("14:00:00")
    must_arrive(station.ann, call, "14:02:00")
    must_arrive(station.chief, call, "14:30:00")
    expect station.readiness(call).text_at("status") == "never_ready"
    expect station.held_up(call) == (1_800, 0)
    expect station.chief.get("/reports/training").json_at("best") == "null"

    station.must_close(call, "17:00:00")
    expect station.readiness(call).text_at("status") == "never_ready"
    expect station.held_up(call) == (1_800, 0)
    expect station.chief.get("/reports/training").json_at("best") == "null"

    must_arrive(station.chief, call, "14:29:59")
    expect station.savings() == ["ann driver 1", "chief driver 1"]
  })
}

test "the 30 minutes begin again when a vehicle leaves" with scenarios {
  with_server(() => {
    station = Station.open()
    call = station.page_without_driver(["engine", "van"])
    must_arrive(station.dispatch, call, "14:04:00")
    station.must_depart(call, "14:10:00", ["dee"], "van")
    station.must_close(call, "17:00:00")
    expect station.readiness(call).text_at("status") == "never_ready"
    expect station.held_up(call) == (240, 2_160)
    expect station.savings() == ["ann driver 2160", "cy driver 2160", "dee driver 2160"]
  })
}

test "a stand-down extends neither the 30 minutes nor the 24 hours" with scenarios {
  with_server(() => {
    station = Station.open()
    call = station.page_without_driver()
    for (at, status) in [
      (on_wednesday("16:00:00"), "stood_down"),
      ("2027-02-25T13:59:59Z", "stood_down"),
      ("2027-02-25T14:00:00Z", "never_ready"),
    ] {
      body = json.object().put("vehicle", "engine").put("at", at).finish()
      expect station.dispatch.post("{call}/stand-downs", body).status() == 200
      expect station.readiness(call).text_at("status") == status
      expect station.held_up(call) == (180, 1_620)
      expect station.chief.get("/reports/hours").int_at("{page_hour}.{status}") == 1
    }
  })
}
