// Posting, correcting and withdrawing a member's stays.
import json
import tasks
import server/scenarios { wait }
import ./helpers {
  Station, event_at, must_arrive, must_stay, on_wednesday, post_arrival, post_leaving, set_clock,
  with_server,
}

// The engine is paged at 14:00, and Ann comes at 14:02 and Bo at 14:03. They're out from 14:06 to
// 14:40. Returns the call's path.
fn Station.turn_out_engine(self) -> Text {
  call = @page("14:00:00")
  must_arrive(@ann, call, "14:02:00")
  must_arrive(@bo, call, "14:03:00")
  @must_depart(call, "14:06:00", ["bo", "ann"])
  @must_return(call, "14:40:00")
  call
}

test "a member posts their own arrival, and only dispatch posts someone else's" with scenarios {
  with_server(() => {
    station = Station.open()
    Station { dispatch, ann, .. } = station
    call = station.page("14:00:00")
    must_arrive(ann, call, "14:04:00")
    for_bo = event_at("14:03:00").put("member", "bo").finish()
    expect ann.post("{call}/arrivals", for_bo).status() == 403
    expect dispatch.post("{call}/arrivals", for_bo).status() == 200
    expect dispatch.post("{call}/arrivals", `{"member":"nobody"}`).status() == 400
    expect ann.post("/calls/none/arrivals", `{}`).status() == 404
    expect ann.get("{call}/arrivals").text_at("arrivals.0.member") == "bo"

    expect ann.delete("{call}/arrivals/bo").status() == 403
    expect ann.delete("{call}/arrivals/ann").status() == 204
    expect ann.get("{call}/arrivals").int_at("arrivals.size") == 1
    expect dispatch.delete(call).status() == 204
  })
}

test "an arrival that's posted twice keeps its first time" with scenarios {
  with_server(() => {
    station = Station.open()
    path = "{station.page_now()}/arrivals"
    arrived = station.ann.post(path, `{}`).text_at("at")
    wait(10m)
    expect station.ann.post(path, `{}`).text_at("at") == arrived
    expect station.ann.post(path, json.object().put("left_at", arrived).finish()).status() == 409
    expect station.ann.post(path, `{"left_at":"2027-03-01T09:09:00Z"}`).text_at("at") == arrived
  })
}

test "someone who goes home and comes back counts again, and not in between" with scenarios {
  with_server(() => {
    station = Station.open_with_driver()
    call = station.page("14:00:00")
    must_stay(station.bo, call, "14:01:00", "14:03:00")
    must_arrive(station.ann, call, "14:05:00")

    back = station.bo.post("{call}/arrivals", event_at("14:08:00").finish())
    expect back.status() == 200
    expect back.body == `{"member":"bo","at":"2027-02-24T14:08:00Z","left_at":null}`
    expect station.readiness(call).text_at("ready_at") == on_wednesday("14:08:00")
    expect station.held_up(call) == (480, 0)
    expect station.arrivals(call) == ["bo", "ann", "bo"]
  })
}

test "someone who has gone home is back as soon as they post again" with scenarios {
  with_server(() => {
    station = Station.open_with_driver()
    call = station.page("14:00:00")
    must_stay(station.bo, call, "14:01:00", "14:03:00")
    must_arrive(station.ann, call, "14:05:00")
    set_clock(on_wednesday("14:10:00"))
    expect station.readiness(call).text_at("status") == "waiting"

    back = station.bo.post("{call}/arrivals", `{}`)
    expect back.text_at("at") == on_wednesday("14:10:00") and back.json_at("left_at") == "null"
    ready = station.readiness(call)
    expect ready.text_at("ready_at") == on_wednesday("14:10:00")

    wait(5m)
    expect station.bo.post("{call}/arrivals", `{}`).body == back.body
    expect station.readiness(call).body == ready.body
    expect station.arrivals(call) == ["bo", "ann", "bo"]
  })
}

test "a return that the member and dispatch post at once is one stay" with scenarios {
  with_server(() => {
    station = Station.open_on_wednesday()
    call = station.page("14:00:00")
    must_stay(station.bo, call, "14:01:00", "14:03:00")
    statuses = simulate(only: [], () => tasks.map_index(2, i => {
      client = if i == 0 { station.bo } else { station.dispatch }
      client.post("{call}/arrivals", `{"member":"bo"}`).status()
    }))

    expect statuses == [200, 200] and station.arrivals(call) == ["bo", "bo"]
  })
}

test "saying that you're back from the trip doesn't erase your first arrival" with scenarios {
  with_server(() => {
    station = Station.open_with_driver()
    call = station.turn_out_engine()
    for time in ["14:40:00", "14:06:01"] {
      expect station.refuses(409, "out_of_order", () => post_arrival(station.bo, call, time))
    }

    expect post_arrival(station.bo, call, "14:40:00").text_at("message").contains("can be deleted")
    expect station.seconds_to_ready(call) == 180 and station.outcome(300) == "met"

    if each(true, false) {
      must_arrive(station.bo, call, "14:06:00")
      expect station.seconds_to_ready(call) == 360
      expect station.refuses(409, "out_of_order", () => post_arrival(station.bo, call, "14:06:01"))
    } else {
      expect post_leaving(station.bo, call, "14:41:00").status() == 200
      must_arrive(station.bo, call, "14:50:00")
      expect station.arrivals(call) == ["ann", "bo", "bo"] and station.seconds_to_ready(call) == 180
    }
  })
}

test "an arrival can't be moved past a departure on another call, but can be deleted"
    with scenarios {
  with_server(() => {
    station = Station.open_with_driver()
    _ = station.turn_out_engine()
    other = station.page("14:01:00", ["tanker"])
    must_arrive(station.bo, other, "14:03:00")
    expect station.refuses(409, "out_of_order", () => post_arrival(station.bo, other, "14:40:00"))

    expect station.bo.delete("{other}/arrivals/bo").status() == 204
    must_arrive(station.bo, other, "14:40:00")
  })
}

test "a member can move or delete their arrival after the close, even if dispatch posted it"
    with scenarios {
  with_server(() => {
    station = Station.open_with_driver()
    call = station.page("14:00:00")
    for (member, time) in [("ann", "14:02:00"), ("bo", "14:20:00")] {
      body = event_at(time).put("member", member).finish()
      expect station.dispatch.post("{call}/arrivals", body).status() == 200
    }

    station.must_close(call, "15:00:00")
    expect station.seconds_to_ready(call) == 1_200

    must_arrive(station.bo, call, "14:01:00")
    expect station.seconds_to_ready(call) == 120
    expect station.bo.delete("{call}/arrivals/bo").status() == 204
    expect station.is_never_ready(call, (1_800, 0))
  })
}
