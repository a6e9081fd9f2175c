// Posting, correcting and withdrawing calls, departures, returns and stand-downs.
import tasks
import time
import server/scenarios { Reply, power_loss, start }
import ./helpers { Station, event_at, is_refused, on_wednesday, with_server }

// Bo and Ann take the tanker out and back.
fn Station.post_trip(self, call: Str, at: Str, returned_at: Str) -> Reply {
  crew: List<Text> = ["bo", "ann"]
  body = event_at(at).put("vehicle", "tanker").put("crew", crew).put("returned_at", returned_at)
  @dispatch.post("{call}/departures", body.finish())
}

test "dispatch posts, closes and deletes calls, which are listed newest first" with scenarios {
  with_server(() => {
    station = Station.open()
    Station { dispatch, ann, .. } = station
    expect ann.post("/calls", `{"vehicles":["engine"]}`).status() == 403
    expect dispatch.post("/calls", `{"vehicles":["boat"]}`).status() == 400
    expect dispatch.post("/calls", `{"vehicles":["van","van"]}`).status() == 400
    expect dispatch.post("/calls", `{"vehicles":["van"],"at":"2072-01-01T00:00:00Z"}`).status()
      == 400

    (later, earlier) = (station.page("15:00:00"), station.page("14:00:00"))
    first_page = ann.get("/calls?limit=1")
    expect later.ends_with(first_page.text_at("calls.0.id"))
    expect earlier.ends_with(
      ann.get("/calls?cursor={first_page.text_at("next")}").text_at("calls.0.id")
    )

    expect station.post_close(later, "14:59:59").status() == 409
    station.must_close(later, "15:30:00")
    expect dispatch.post("{later}/close", `{}`).text_at("closed_at") == on_wednesday("15:30:00")

    expect ann.delete(later).status() == 403
    expect dispatch.delete(later).status() == 204
    expect ann.get(later).status() == 404
  })
}

test "a call is shown as it was posted, and one with no time is paged now" with scenarios {
  with_server(() => {
    station = Station.open()
    sent = `{"vehicles":["van"],"at":"2027-02-24T15:00:00.9+01:00","description":"Barn fire"}`
    shown = station.ann.get(station.page_with(sent))
    expect shown.text_at("paged_at") == on_wednesday("14:00:00")
    expect shown.text_at("description") == "Barn fire" and shown.json_at("closed_at") == "null"

    asked = Clock.now().seconds()
    paged = time.parse(station.dispatch.post("/calls", `{"vehicles":["van"]}`).text_at("paged_at"))
    expect paged is some(at) and asked <= at.seconds() <= Clock.now().seconds()
  })
}

test "a departure and its return are posted, corrected and withdrawn" with scenarios {
  with_server(() => {
    station = Station.open()
    call = station.page("14:00:00")
    expect station.ann.post("{call}/departures", `{"vehicle":"engine","crew":["ann"]}`).status()
      == 403
    expect station.post_departure(call, "14:05:00", ["ann"], "van").status() == 400
    expect station.post_departure(call, "14:05:00", ["nobody"]).status() == 400
    expect station.post_departure(call, "14:05:00", ["ann", "ann"]).status() == 400
    expect station.post_departure(call, "13:59:59", ["ann"]).status() == 409
    expect station.post_return(call, "14:30:00").status() == 409

    station.must_depart(call, "14:05:00", ["ann"])
    expect station.post_return(call, "14:05:00").status() == 409
    expect station.post_close(call, "14:05:00").status() == 409
    station.must_return(call, "14:30:00")
    corrected = station.post_departure(call, "14:06:00", ["ann", "bo"])
    expect corrected.text_at("vehicles.0.returned_at") == on_wednesday("14:30:00")
    expect corrected.int_at("vehicles.0.crew.size") == 2

    expect station.dispatch.delete("{call}/departures/engine").json_at("vehicles.0.crew") == "null"
    expect station.dispatch.delete("{call}/departures/engine").status() == 404
  })
}

test "a vehicle's second trip doesn't erase its first" with scenarios {
  with_server(() => {
    station = Station.open_with_driver()
    (call, back) = (station.page("14:00:00", ["tanker"]), on_wednesday("15:40:00"))
    expect station.post_trip(call, "14:04:00", on_wednesday("14:40:00")).status() == 200
    for time in ["15:00:00", "14:40:00"] {
      for returned_at in [back, "2072-01-01T00:00:00Z"] {
        expect station.refuses(
          409,
          "out_of_order",
          () => station.post_trip(call, time, returned_at),
        )
      }
    }

    expect station.seconds_to_ready(call) == 240
    if each(true, false) {
      expect station.post_trip(call, "14:39:59", back).status() == 200
      expect station.seconds_to_ready(call) == 2_399
    } else {
      expect station.dispatch.delete("{call}/departures/tanker").status() == 200
      expect station.post_trip(call, "15:00:00", back).status() == 200
      expect station.seconds_to_ready(call) == 3_600
    }
  })
}

test "someone who is out can't depart until their vehicle returns or its call is closed"
    with scenarios {
  with_server(() => {
    station = Station.open()
    (first, second) = (station.page("14:00:00"), station.page("14:10:00", ["van"]))
    station.must_depart(first, "14:05:00", ["ann", "bo"])
    refusal = station.post_departure(second, "14:30:00", ["bo"], "van")
    expect refusal.status() == 409 and refusal.text_at("member") == "bo"
    expect first.ends_with(refusal.text_at("call_id"))

    station.must_close(first, "14:30:00")
    station.must_depart(second, "14:30:00", ["bo"], "van")
    expect station.post_close(first, "14:30:01").status() == 409
    expect station.post_return(first, "14:30:01").status() == 409
  })
}

test "of two departures that take the same person at once, one is refused" with scenarios {
  with_server(() => {
    station = Station.open()
    paths = [station.page("14:00:00"), station.page("14:01:00")]
    statuses = simulate(
      only: [],
      () => tasks.map_index(2, i => station.post_departure(paths[i], "14:05:00", ["ann"]).status()),
    )
    expect statuses.sorted() == [200, 409]
  })
}

test "dispatch stands down a vehicle that hasn't left, between the page and the close"
    with scenarios {
  with_server(() => {
    station = Station.open()
    Station { dispatch, ann, .. } = station
    call = station.page_with_ladder()
    station.must_depart(call, "14:04:00", ["bo", "ann"])
    expect is_refused(station.post_stand_down(call, "14:03:00"), 409, "departed")
    expect is_refused(station.post_stand_down(call, "13:59:59", "ladder"), 409, "out_of_order")
    station.must_stand_down(call, "14:20:00", "ladder")
    expect is_refused(
      station.post_departure(call, "14:10:00", ["chief"], "ladder"),
      409,
      "stood_down",
    )
    expect is_refused(station.post_close(call, "14:19:59"), 409, "out_of_order")
    station.must_close(call, "14:20:00")
    expect is_refused(station.post_stand_down(call, "14:20:01", "ladder"), 409, "out_of_order")

    expect ann.post("{call}/stand-downs", `{"vehicle":"ladder"}`).status() == 403
    expect ann.delete("{call}/stand-downs/ladder").status() == 403
    expect dispatch.delete("{call}/stand-downs/engine").status() == 404
    expect station.post_stand_down(call, "14:10:00", "van").status() == 400
    power_loss()
    start([])

    expect ann.get(call).json_at("vehicles.0.stood_down_at") == "null"
    expect ann.get(call).text_at("vehicles.1.stood_down_at") == on_wednesday("14:20:00")
    expect dispatch.delete("{call}/stand-downs/ladder").json_at("vehicles.1.stood_down_at")
      == "null"
    station.must_depart(call, "14:10:00", ["chief"], "ladder")
  })
}

test "of a departure and a stand-down for one vehicle at once, one is refused" with scenarios {
  with_server(() => {
    station = Station.open()
    call = station.page("14:00:00")
    statuses = simulate(only: [], () => tasks.map_index(2, i => match i {
      0 => station.post_departure(call, "14:05:00", ["ann"]).status()
      else => station.post_stand_down(call, "14:05:00").status()
    }))

    expect statuses.sorted() == [200, 409]
    shown = station.ann.get(call)
    expect (shown.json_at("vehicles.0.departed_at") == "null") == (statuses[0] == 409)
    expect (shown.json_at("vehicles.0.stood_down_at") == "null") == (statuses[1] == 409)
  })
}
