// Going home, for someone who is at the station by a return or a departure.
import json
import tasks
import server/scenarios
import ./helpers {
  Station, add_member, must_arrive, must_stay, on_wednesday, post_leaving, set_clock, with_server,
}

// Bo takes the engine alone at 13:34, and is back at 14:10. Cy comes at 14:20 for the tanker, which
// was paged at 14:00. Returns the paths of the call that Bo rode and of the one that's waiting.
fn Station.bring_bo_back(self) -> (Text, Text) {
  (ridden, waiting) = (@page("13:30:00"), @page_tanker())
  @must_depart(ridden, "13:34:00", ["bo"])
  @must_return(ridden, "14:10:00")
  @must_close(ridden, "15:00:00")
  must_arrive(add_member(@chief, "cy"), waiting, "14:20:00")
  (ridden, waiting)
}

test "someone who came back counts until they're next posted as going home" with scenarios {
  with_server(() => {
    station = Station.open_with_driver()
    first = station.page("13:30:00", ["van"])
    station.must_depart(first, "13:34:00", ["bo"], "van")
    station.must_return(first, "14:10:00", "van")
    call = station.page_tanker()
    must_arrive(station.ann, call, "14:20:00")

    (from, until, is_ready) = each(
      ("14:01:00", "14:03:00", true),
      ("14:01:00", "14:09:59", true),
      ("14:01:00", "14:10:00", false),
      ("14:01:00", "14:10:01", false),
      ("14:13:00", "14:20:00", false),
      ("14:13:00", "14:20:01", true),
      ("14:25:00", "14:26:00", true),
    )
    must_stay(station.bo, call, from, until)
    expect if is_ready {
      station.is_ready_at(call, "14:20:00")
    } else {
      station.is_never_ready(call, (1_800, 0))
    }
  })
}

test "going home from the call that they rode ends the stay that someone's return began"
    with scenarios {
  with_server(() => {
    station = Station.open_with_driver()
    (ridden, waiting) = station.bring_bo_back()
    for time in ["14:12:00", "14:10:00", "14:20:00"] {
      must_stay(station.bo, ridden, "13:32:00", time)
      expect station.is_never_ready(waiting, (1_800, 0))
    }

    for time in ["14:09:59", "14:20:01"] {
      must_stay(station.bo, ridden, "13:32:00", time)
      expect station.is_ready_at(waiting, "14:20:00")
    }
  })
}

test "each return begins its own stay, which going home from some other call doesn't end"
    with scenarios {
  with_server(() => {
    station = Station.open_with_driver()
    (ridden, waiting) = station.bring_bo_back()
    other = station.page("14:11:00", ["van"])
    must_stay(station.bo, other, "14:11:00", "14:12:00")
    expect station.is_ready_at(waiting, "14:20:00")

    must_stay(station.bo, ridden, "13:32:00", "14:12:00")
    station.must_depart(other, "14:15:00", ["bo"], "van")
    station.must_return(other, "14:25:00", "van")
    expect station.is_ready_at(waiting, "14:25:00")
  })
}

test "someone who is there by a return or a departure can post just that they went home"
    with scenarios {
  with_server(() => {
    station = Station.open_with_driver()
    (ridden, waiting) = station.bring_bo_back()
    (call, since) = each((copy waiting, "14:10:00"), (copy ridden, "13:34:00"))
    expect station.refuses(
      409,
      "out_of_order",
      () => post_leaving(station.dispatch, call, "14:12:00"),
    )
    expect station.refuses(409, "out_of_order", () => post_leaving(station.bo, call, since))

    gone = post_leaving(station.bo, call, "14:12:00")
    expect gone.status() == 200 and gone.text_at("at") == on_wednesday(since)
    expect station.ann.get("{call}/arrivals").json_at("arrivals.0") == gone.body
    expect station.is_never_ready(waiting, (1_800, 0))
  })
}

test "a leaving that the member and dispatch post at once is one stay" with scenarios {
  with_server(() => {
    station = Station.open_with_driver()
    (_, waiting) = station.bring_bo_back()
    body = json.object().put("member", "bo").put("left_at", on_wednesday("14:12:00")).finish()
    since = simulate(only: [], () => tasks.map_index(2, i => {
      client = if i == 0 { station.bo } else { station.dispatch }
      client.post("{waiting}/arrivals", body).text_at("at")
    }))

    expect since.all(at => at == on_wednesday("14:10:00"))
    expect station.arrivals(waiting) == ["bo", "cy"]
  })
}

test "going home doesn't change who is shown in a seat before then" with scenarios {
  with_server(() => {
    station = Station.open_with_driver()
    _ = station.send_engine(back: "14:10:00")
    call = station.page("14:00:00", ["van"])
    before = station.readiness(call)
    expect before.text_at("seating.0.member") == "ann"
    expect post_leaving(station.bo, call, "14:12:00").status() == 200
    expect station.readiness(call).body == before.body
  })
}

test "nobody else can post just that they went home, even if their clock is fast" with scenarios {
  with_server(() => {
    station = Station.open_with_driver()
    (ridden, waiting) = station.bring_bo_back()
    expect post_leaving(station.bo, ridden, "14:12:00").status() == 200
    set_clock(on_wednesday("14:40:00"))
    expect station.refuses(
      409,
      "out_of_order",
      () => post_leaving(station.ann, waiting, "14:40:50"),
    )
    expect station.refuses(409, "out_of_order", () => post_leaving(station.bo, waiting, "14:12:01"))
    expect post_leaving(station.bo, waiting, "14:12:00").text_at("at") == on_wednesday("14:10:00")
  })
}

test "after two trips, going home from the second doesn't end the stay that the first return began"
    with scenarios {
  with_server(() => {
    station = Station.open_with_driver()
    (first, second) = (station.page("13:20:00"), station.page("13:25:00", ["van"]))
    station.must_depart(first, "13:34:00", ["bo"])
    station.must_return(first, "14:05:00")
    station.must_depart(second, "14:07:00", ["bo"], "van")
    station.must_return(second, "14:15:00", "van")
    waiting = station.page("14:00:00", ["tanker"])
    must_arrive(add_member(station.chief, "cy"), waiting, "14:20:00")

    expect post_leaving(station.bo, second, "14:17:00").status() == 200
    expect station.seconds_to_ready(waiting) == 1_200

    expect post_leaving(station.bo, waiting, "14:17:00").text_at("at") == on_wednesday("14:05:00")
    expect station.is_never_ready(waiting, (1_800, 0))
  })
}

test "a stay that was posted with only left_at doesn't follow its return" with scenarios {
  with_server(() => {
    station = Station.open_with_driver()
    (ridden, waiting) = station.bring_bo_back()
    expect post_leaving(station.bo, waiting, "14:25:00").status() == 200
    station.must_return(ridden, "13:50:00")
    expect station.ann.get("{waiting}/arrivals").json_at("arrivals.0")
      == `{"member":"bo","at":"2027-02-24T14:10:00Z","left_at":"2027-02-24T14:25:00Z"}`
    expect station.seconds_to_ready(waiting) == 1_200

    expect station.bo.delete("{waiting}/arrivals/bo").status() == 204
    expect station.is_never_ready(waiting, (1_800, 0))
  })
}
