// Which times a post may give, and when it may leave its time out.
import server/scenarios
import ./helpers {
  Station, event_at, is_refused, moment, must_arrive, on_wednesday, post_arrival, set_clock,
  with_server,
}

const untimed_departure = `{"vehicle":"engine","crew":["bo","ann"]}`

const untimed_return = `{"vehicle":"engine"}`

test "a departure that's posted days late needs its time, but a correction doesn't" with scenarios {
  with_server(() => {
    station = Station.open()
    call = station.page("14:00:00")
    expect is_refused(
      station.dispatch.post("{call}/departures", untimed_departure),
      400,
      "bad_time",
    )
    expect station.ann.get(call).json_at("vehicles.0.departed_at") == "null"

    station.must_depart(call, "14:04:00", ["bo", "ann"])
    corrected = station.dispatch.post("{call}/departures", untimed_departure)
    expect corrected.text_at("vehicles.0.departed_at") == on_wednesday("14:04:00")
  })
}

test "a departure needs no time until an hour after the page has gone by" with scenarios {
  with_server(() => {
    station = Station.open()
    (too_old, call) = (station.page("13:59:59"), station.page("14:00:00"))
    set_clock(on_wednesday("15:00:00"))
    refusal = station.dispatch.post("{too_old}/departures", untimed_departure)
    expect is_refused(refusal, 400, "bad_time")
    departed = station.dispatch.post("{call}/departures", untimed_departure)
    expect departed.text_at("vehicles.0.departed_at") == on_wednesday("15:00:00")
  })
}

test "a stand-down that's posted days late needs its time, but a correction doesn't"
    with scenarios {
  with_server(() => {
    station = Station.open()
    call = station.page_with_ladder()
    (path, untimed) = ("{call}/stand-downs", `{"vehicle":"ladder"}`)
    expect is_refused(station.dispatch.post(path, untimed), 400, "bad_time")
    expect station.ann.get(call).json_at("vehicles.1.stood_down_at") == "null"

    for time in ["14:06:00", "14:00:00"] {
      station.must_stand_down(call, time, "ladder")
      expect station.dispatch.post(path, untimed).text_at("vehicles.1.stood_down_at")
        == on_wednesday(time)
    }
  })
}

test "a return needs its time from an hour after the close, or a day after the departure"
    with scenarios {
  with_server(() => {
    station = Station.open_with_driver()
    call = station.page("13:30:00")
    station.must_depart(call, "13:34:00", ["bo", "ann"])
    (closed, now, is_in_time) = each<(Str?, Str, Bool)>(
      ("14:10:00", "2027-02-24T15:10:00Z", true),
      ("14:10:00", "2027-02-24T15:10:01Z", false),
      (none, "2027-02-25T13:34:00Z", true),
      (none, "2027-02-25T13:34:01Z", false),
    )

    if closed is some(time) { station.must_close(call, time) }
    set_clock(now)
    path = "{call}/returns"
    expect if is_in_time {
      station.dispatch.post(path, untimed_return).text_at("vehicles.0.returned_at") == now
    } else {
      station.refuses(400, "bad_time", () => station.dispatch.post(path, untimed_return))
    }
  })
}

test "a return that's posted days late needs its time, but a correction doesn't" with scenarios {
  with_server(() => {
    station = Station.open_with_driver()
    call = station.page("13:30:00")
    station.must_depart(call, "13:34:00", ["bo", "ann"])

    // A close that's just as late doesn't make the return a prompt one.
    expect station.dispatch.post("{call}/close", each(event_at("14:10:00").finish(), "\{}"))
        .status()
      == 200
    path = "{call}/returns"
    expect station.refuses(400, "bad_time", () => station.dispatch.post(path, untimed_return))

    station.must_return(call, "14:10:00")
    expect station.dispatch.post(path, untimed_return).text_at("vehicles.0.returned_at")
      == on_wednesday("14:10:00")
  })
}

test "a page with the wrong year takes no departure or arrival of today's" with scenarios {
  with_server(() => {
    station = Station.open_with_driver()
    call = station.page_at(moment("2026-02-24T14:00:00Z"))
    expect station.refuses(400, "bad_time", () => station.post_departure(call, "14:06:00", [
      "bo", "ann",
    ]))
    expect station.refuses(400, "bad_time", () => station.bo.post("{call}/arrivals", `{}`))
    expect station.is_never_ready(call, (1_800, 0))
  })
}

test "an arrival is up to 6 hours before the page, and it or a departure under 24 hours after"
    with scenarios {
  with_server(() => {
    station = Station.open_with_driver()
    Station { dispatch, ann, bo, .. } = station
    call = station.page("14:00:00")
    expect station.refuses(400, "bad_time", () => post_arrival(ann, call, "07:59:59"))
    must_arrive(ann, call, "08:00:00")
    expect station.refuses(
      400,
      "bad_time",
      () => ann.post("{call}/arrivals", `{"at":"2020-02-24T14:20:00Z"}`),
    )

    (too_late, in_time) = (`{"at":"2027-02-25T14:00:00Z"}`, `{"at":"2027-02-25T13:59:59Z"}`)
    expect station.refuses(400, "bad_time", () => bo.post("{call}/arrivals", too_late))
    expect bo.post("{call}/arrivals", in_time).status() == 200
    expect bo.post("{call}/arrivals", `{"left_at":"2027-02-27T14:00:00Z"}`).status() == 200

    departure = `{"vehicle":"engine","crew":["bo"],"at":"2027-02-25T14:00:00Z"}`
    expect station.refuses(400, "bad_time", () => dispatch.post("{call}/departures", departure))
    expect dispatch.post("{call}/departures", departure.replace("14:00:00", "13:59:59")).status()
      == 200
  })
}
