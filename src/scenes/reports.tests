// The hours and training reports, and the days that any report covers.
import server/scenarios { wait }
import ./helpers { Station, is_refused, log_in, must_arrive, page_hour, set_clock, with_server }

// Three calls in one hour, at which Ann and the chief are there after two minutes. Bo, the only
// driver, comes to the first after seven minutes and to the second after five. The engine leaves
// for the third without a driver, after ten. A fourth call is still waiting.
fn Station.wait_for_drivers(self) {
  @qualify("bo", "driver")
  paths = [@page("14:00:00"), @page("14:20:00"), @page("14:40:00"), @page("18:00:00")]
  for i, time in ["14:02:00", "14:22:00", "14:42:00"] { must_arrive(@ann, paths[i], time) }
  for i, time in ["14:01:00", "14:21:00", "14:41:00"] { must_arrive(@chief, paths[i], time) }
  must_arrive(@bo, paths[0], "14:07:00")
  must_arrive(@bo, paths[1], "14:25:00")
  @must_depart(paths[2], "14:50:00", ["chief"])
}

test "the chief reads readiness by the station's hour of the week" with scenarios {
  with_server(() => {
    station = Station.open_on_wednesday()
    station.wait_for_drivers()
    expect station.dispatch.get("/reports/hours").status() == 403

    report = station.chief.get("/reports/hours")
    expect report.int_at("calls") == 3 and report.int_at("still_waiting") == 1
    expect report.int_at("hours.size") == 168
    expect report.text_at("{page_hour}.day") == "wednesday"
      and report.int_at("{page_hour}.hour") == 15
    expect report.int_at("{page_hour}.calls") == 3 and report.int_at("{page_hour}.never_ready") == 1
    expect report.int_at("{page_hour}.median_seconds_to_ready") == 360
    expect report.int_at("{page_hour}.longest_seconds_to_ready") == 420
    expect report.json_at("{page_hour}.held_up.missing_skills")
      == `[{"skill":"driver","seconds":960}]`
  })
}

test "a report covers whole days by the station's clock" with scenarios {
  with_server(() => {
    station = Station.open()
    for time in ["22:59:59", "23:00:00", "23:00:01"] {
      station.must_close(station.page(time), "23:30:00")
    }

    expect station.chief.get("/reports/hours?through=2027-02-24").int_at("calls") == 1
    expect station.chief.get("/reports/hours?from=2027-02-25&through=2027-02-25").int_at("calls")
      == 2
    expect station.chief.get("/reports/hours?through=1900-01-01").int_at("calls") == 0
    expect station.chief.get("/reports/hours?from=2027-02-25&through=2027-02-24").status() == 400
  })
}

test "each report says in a sentence that its days are the wrong way round" with scenarios {
  with_server(() => {
    report = each("hours?", "training?", "turnout?target=300&")
    refusal = log_in("chief").get("/reports/{report}from=2027-02-25&through=2027-02-24")
    expect is_refused(refusal, 400, "bad_request")
    expect refusal.text_at("message") == "the through date can't be before the from date"
  })
}

test "the chief sees which one qualification would have saved the most minutes" with scenarios {
  with_server(() => {
    station = Station.open()
    expect station.chief.get("/reports/training").json_at("best") == "null"
    station.wait_for_drivers()
    expect station.training.get("/reports/training").status() == 403

    // Ann and the chief tie, so they're in order of name.
    report = station.chief.get("/reports/training")
    expect report.json_at("best")
      == `{"member":"ann","skill":"driver","minutes_saved":16.0,"seconds_saved":960,"calls_helped":3,"calls_completed":1}`
    expect report.int_at("qualifications.size") == 2
      and report.text_at("qualifications.1.member") == "chief"

    expect station.chief.patch("/members/ann", `{"active":false}`).status() == 200
    expect station.chief.get("/reports/training").text_at("best.member") == "chief"

    // The promised minutes are just what a backdated qualification takes off the waits.
    station.qualify("chief", "driver")
    expect station.chief.get("/reports/hours").int_at("{page_hour}.longest_seconds_to_ready") == 120
    expect station.chief.get("/reports/training").json_at("best") == "null"
  })
}

test "of two qualifications that save as long, the one that completes a crew is best"
    with scenarios {
  with_server(() => {
    station = Station.open_with_driver()

    // Ann or the chief could have driven 99 seconds before Bo came.
    slow = station.page("14:00:00")
    for member in [station.ann, station.chief] { must_arrive(member, slow, "14:01:00") }
    must_arrive(station.bo, slow, "14:02:39")

    // The next day, Dee or Tom could have driven for the last 99 seconds of a call with no crew.
    missed = station.page("23:00:00")
    for member in [station.training, station.dispatch] { must_arrive(member, missed, "23:01:00") }
    station.must_close(missed, "23:02:39")

    report = station.chief.get("/reports/training")
    expect List.filled_by(4, i => report.text_at("qualifications.{i}.member"))
      == ["dee", "tom", "ann", "chief"]
    expect report.json_at("best")
      == `{"member":"dee","skill":"driver","minutes_saved":1.7,"seconds_saved":99,"calls_helped":1,"calls_completed":1}`
    expect station.chief.get("/reports/training?through=2027-02-24").text_at("best.member") == "ann"
    expect station.chief.get("/reports/training?from=2027-02-25").int_at("qualifications.size") == 2
  })
}

test "the training report leaves out someone who has learned the skill since" with scenarios {
  with_server(() => {
    station = Station.open()
    must_arrive(station.bo, station.page_without_driver(), "14:09:00")
    station.qualify("ann", "driver", from: "2027-02-26", through: "2027-02-28")
    expect station.savings() == ["ann driver 360", "cy driver 360"]

    no_end = `{"skill":"driver","valid_from":"2027-02-26"}`
    expect station.training.post("/members/ann/qualifications", no_end).status() == 201
    expect station.savings() == ["cy driver 360"]
    expect station.savings("?through=2027-02-24") == ["cy driver 360"]
    expect station.chief.get("/reports/training").text_at("best.member") == "cy"
  })
}

test "a skill is suggested until the station's midnight at which it begins, and again once it ends"
    with scenarios {
  with_server(() => {
    station = Station.open()
    must_arrive(station.bo, station.page_without_driver(), "14:09:00")
    station.qualify("ann", "driver", from: "2027-02-26", through: "2027-02-28")
    station.qualify("cy", "driver", from: "2027-03-01", through: "9999-12-31")
    station.qualify("cy", "pump", from: "0001-01-01", through: "9999-12-31")
    set_clock("2027-02-28T22:59:59Z")
    expect station.savings() == ["cy driver 360"]
    wait(1s)
    expect station.savings() == ["ann driver 360"]
  })
}

test "a query's unknown name is ignored, and a cursor that means nothing isn't refused"
    with scenarios {
  with_server(() => {
    station = Station.open()
    station.must_close(station.page("14:00:00"), "15:00:00")
    expect station.chief.get("/reports/hours?to=2020-01-01").int_at("calls") == 1
    expect station.chief.get("/reports/hours?through=2020-01-01").int_at("calls") == 0
    expect station.chief.get("/calls?cursor=nonsense").status() == 200
  })
}
