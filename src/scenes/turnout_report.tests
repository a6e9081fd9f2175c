// The turnout report.
import json
import server/scenarios
import ./helpers {
  Station, add_member, figures, moment, must_arrive, on_wednesday, rescue, set_clock, with_server,
}

// Posts a call for the engine that's paged at this time of a Berlin winter, and closed 20 minutes
// later. Each arrival is in seconds after the page. Returns its path.
fn Station.add_closed_call(self, local_time: Str, arrivals: [(Str, Int)]) -> Text {
  paged = moment("{local_time}+01:00")
  call = @page_at(paged)
  for (member, seconds) in arrivals {
    body = json.object().put("member", member).put("at", paged + 1s * seconds)
    expect @dispatch.post("{call}/arrivals", body.finish()).status() == 200
  }

  expect @dispatch.post("{call}/close", json.object().put("at", paged + 20m).finish()).status()
    == 200
  call
}

// Seven calls from a Friday to a Wednesday, five of them at the edge of a part of the week.
fn Station.add_week(self) {
  @qualify("bo", "driver")
  _ = add_member(@chief, "cy")
  _ = @add_closed_call("2027-01-01T17:59:59", [("ann", 60), ("cy", 120), ("bo", 600)])
  _ = @add_closed_call("2027-01-01T18:00:00", [("bo", 60), ("ann", 300)])
  false_alarm = @add_closed_call("2027-01-02T00:00:00", [])
  stand_down = `{"vehicle":"engine","at":"2027-01-02T00:00:30+01:00"}`
  expect @dispatch.post("{false_alarm}/stand-downs", stand_down).status() == 200
  _ = @add_closed_call("2027-01-04T05:59:59", [("bo", 60), ("cy", 121)])
  _ = @add_closed_call("2027-01-04T06:00:00", [("bo", 60), ("ann", 200)])
  _ = @add_closed_call("2027-01-05T12:00:00", [("cy", 60), ("ann", 240)])
  _ = @add_closed_call("2027-01-06T12:00:00", [("bo", 100), ("cy", 180)])
}

test "the turnout report is for the chief, and needs a target of 1 to 1,200 whole seconds"
    with scenarios {
  with_server(() => {
    station = Station.open()
    expect station.ann.get("/reports/turnout?target=300").status() == 403
    for query in ["", "target=", "target=0", "target=1201", "target=4.5"] {
      expect station.turnout(query).status() == 400
    }

    expect station.turnout("target=300&from=2027-02-25&through=2027-02-24").status() == 400
    for query in ["target=1", "target=1200"] { expect station.turnout(query).status() == 200 }
  })
}

test "a call that's ready at its deadline has met it" with scenarios {
  with_server(() => {
    station = Station.open()
    _ = station.stand_ladder_down()
    expect station.outcome(360) == "met" and station.outcome(359) == "missed"
    expect station.best(360) == "null" and station.best(359) == rescue("ann", "ladder", 1)
  })
}

test "a call that's stood down by its deadline is excused, and isn't in the percentage"
    with scenarios {
  with_server(() => {
    station = Station.open()
    call = station.page_without_driver()
    must_arrive(station.bo, call, "14:05:00")
    station.must_stand_down(call, "14:05:00")
    expect station.outcome(300) == "excused" and station.outcome(299) == "missed"
    expect station.turnout("target=300").json_at("total.percent_met") == "null"
    expect station.turnout("target=299").json_at("total.percent_met") == "0.0"
    expect station.best(300) == "null" and station.best(299) == rescue("ann", "driver", 1)

    expect station.bo.delete("{call}/arrivals/bo").status() == 204
    station.must_stand_down(call, "16:00:00")
    expect station.outcome(300) == "missed"

    // A close excuses nothing.
    expect station.dispatch.delete("{call}/stand-downs/engine").status() == 200
    station.must_close(call, "14:01:00")
    expect station.outcome(300) == "missed"
  })
}

test "a call isn't excused if one of its vehicles left" with scenarios {
  with_server(() => {
    station = Station.open()
    _ = station.leave_without_driver()
    expect station.outcome(360) == "missed" and station.outcome(359) == "missed"
    expect station.best(360) == rescue("ann", "driver", 1) and station.best(359) == "null"
  })
}

test "a call is left out of the turnout report until it stops waiting" with scenarios {
  with_server(() => {
    station = Station.open()
    call = station.page("14:00:00")
    set_clock(on_wednesday("14:10:00"))
    report = station.turnout("target=300")
    expect report.int_at("still_waiting") == 1 and report.int_at("total.calls") == 0

    expect station.dispatch.post("{call}/stand-downs", `{"vehicle":"engine"}`).status() == 200
    expect station.readiness(call).text_at("status") == "stood_down"
    expect station.turnout("target=300").int_at("still_waiting") == 0
    expect station.outcome(300) == "missed" and station.outcome(1_200) == "excused"
  })
}

test "the chief reads turnout by weekday days, weekday nights and weekends" with scenarios {
  with_server(() => {
    station = Station.open()
    station.add_week()
    report = station.turnout("target=300")
    expect figures(report, "total") == "7 4 2 1 66.7 200 1191 1440"
    expect figures(report, "weekday_days") == "4 2 2 0 50.0 200 740 1440"
    expect figures(report, "weekday_nights") == "2 2 0 0 100.0 211 421 0"
    expect figures(report, "weekends") == "1 0 0 1 null null 30 0"

    earlier = station.turnout("target=300&through=2027-01-05")
    expect earlier.json_at("total.percent_met") == "60.0"
    expect earlier.json_at("weekday_days.percent_met") == "33.3"
    expect station.turnout("target=300&from=2027-01-02").int_at("total.calls") == 5
  })
}

test "each group names who could have rescued the most calls, and can still be taught"
    with scenarios {
  with_server(() => {
    station = Station.open()
    station.add_week()
    with_misses: List<Str> = ["total", "weekday_days"]
    for group in with_misses {
      expect station.best(300, group) == rescue("ann", "driver", 2)
    }

    expect station.best(300, "weekday_nights") == "null" and station.best(300, "weekends") == "null"

    if each(true, false) {
      station.qualify("ann", "driver", from: "2027-01-08")
    } else {
      expect station.chief.patch("/members/ann", `{"active":false}`).status() == 200
    }

    for group in with_misses { expect station.best(300, group) == rescue("cy", "driver", 2) }
  })
}
