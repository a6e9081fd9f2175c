// Tries the built server with real sockets and files: years of calls, a call with the most seats,
// people and skills allowed, and a kill. Tests of behavior, races and failures are in
// src/main.tests.
//
// This runs in an empty folder, with the program's path in PROGRAM and its address in URL.
import exec
import json
import settings
import tasks
import time
import web

const past_calls = 3_000
const first_page = Moment.from_seconds(1_600_000_000)

// Starts the server, and waits until it says that it's ready.
fn start() -> exec.Child {
  program = settings.program("PROGRAM") else panic("PROGRAM isn't set")
  options = exec.Start {
    output: :pipe,
    overrides: exec.any_environment(),
    settings: [
      exec.EnvVar { name: "TIME_ZONE", value: "UTC" },
      exec.EnvVar { name: "CHIEF_NAME", value: "chief" },
      exec.EnvVar { name: "CHIEF_PASSWORD", value: "a long password" },
    ],
  }

  :started(server) = exec.start(program, options) else panic("the server didn't start")
  if Exec.stream(server, :output)?.next() is none { panic("the server didn't start") }
  server
}

fn send(api: web.Client, method: Str, path: Url, take body: json.Writer) -> json.Doc {
  api.request(path, web.Request { method, body: :json(body.finish()) }).json()
}

fn timed_get(api: web.Client, label: Str, path: Url) -> json.Doc {
  started = Clock.monotonic()
  reply = api.get(path).json()
  Console.print("{label}: {Clock.monotonic() - started}")
  reply
}

fn add_member(api: web.Client, name: Str, skills: [Text]) {
  _ = send(
    api,
    "POST",
    "/members",
    json.object().put("name", name).put("password", "a long password"),
  )
  for skill in skills {
    body = json.object().put("skill", skill).put("valid_from", "2020-01-01")
    _ = send(api, "POST", "/members/{name}/qualifications", body)
  }
}

data Seat is json.Json { name: Text, skills: List<Text> }

fn add_vehicle(api: web.Client, name: Str, seats: List<Seat>) {
  _ = send(api, "PUT", "/vehicles/{name}", json.object().put("seats", seats))
}

// Posts a call, at which each of `members` arrives `gap` after the one before. Returns its id.
fn add_call(
  api: web.Client,
  paged: Moment,
  vehicles: List<Text>,
  members: [Text],
  gap: Duration,
) -> Text {
  id = send(api, "POST", "/calls", json.object().put("at", paged).put("vehicles", vehicles))
    .at("id")
    .text()
  for i, member in members {
    body = json.object().put("member", member).put("at", paged + gap * (i + 1))
    _ = send(api, "POST", "/calls/{id}/arrivals", body)
  }

  id
}

// At each call, the only driver is the last of ten to arrive. Any of the first six could have
// driven two minutes sooner, but for the only officer.
fn try_years_of_calls(api: web.Client) {
  members = List.filled_by(10, i => "m{i}")
  add_member(api, "m0", ["officer", "mask"])
  for member in members[1..9] { add_member(api, member, ["mask"]) }
  add_member(api, "m9", ["driver"])
  add_vehicle(api, "engine", List.filled_by(6, i => Seat {
    name: "seat{i}",
    skills: match i {
      0 => ["driver"]
      1 => ["officer", "mask"]
      else => ["mask"]
    },
  }))

  _ = tasks.map_index(past_calls, max_tasks: 64, i => {
    paged = first_page + 5h * i
    id = add_call(api, paged, ["engine"], members, 30s)
    trip = json.object().put("vehicle", "engine").put("crew", members[..5] + members[9..])
    _ = send(
      api,
      "POST",
      "/calls/{id}/departures",
      trip.put("at", paged + 6m).put("returned_at", paged + 1h),
    )
  })

  hours = timed_get(api, "hours, over {past_calls} calls", "/reports/hours")
  if hours.at("calls").int() != past_calls { panic("calls are missing") }
  if hours.at("hours").item(0).at("median_seconds_to_ready").int() != 300 { panic("wrong median") }
  best = timed_get(api, "training, over {past_calls} calls", "/reports/training").at("best").tree()
  if best.at("member").text() != "m1" or best.at("seconds_saved").int() != 120 * past_calls {
    panic("wrong saving")
  }

  // Every call misses this target by a second, which is the most work for the report.
  total = timed_get(api, "turnout, over {past_calls} calls", "/reports/turnout?target=299")
    .at("total")
    .tree()
  if total.at("missed").int() != past_calls { panic("wrong count of missed calls") }
  if total.at("best").at("member").text() != "m1"
      or total.at("best").at("calls_rescued").int() != past_calls {
    panic("wrong rescue")
  }
}

// 100 people come for 60 seats, each of which needs five common skills and one of 55 special ones.
// 59 people can take any seat, and the 60th who can is the last to arrive. So any one of those 55
// skills, for any of the 40 between them, would have helped.
fn try_largest_call(api: web.Client) -> Text {
  (common, special) = (List.filled_by(5, i => "common{i}"), List.filled_by(55, i => "special{i}"))
  (vehicles, members) = (List.filled_by(6, i => "v{i}"), List.filled_by(100, i => "p{i}"))
  for v, vehicle in vehicles {
    add_vehicle(api, vehicle, List.filled_by(10, i => Seat {
      name: "seat{i}",
      skills: common + [copy special[(10 * v + i) % 55]],
    }))
  }

  _ = tasks.map_index(100, max_tasks: 8, i => {
    add_member(api, members[i], if i < 59 or i == 99 { common + special } else { copy common })
  })

  paged = first_page + 5h * past_calls + 48h
  id = add_call(api, paged, vehicles, members, 1s)
  readiness = timed_get(api, "readiness of the largest call", "/calls/{id}/readiness")
  if readiness.at("seconds_to_ready").int() != 100 { panic("wrong ready time") }
  day = time.date(paged)
  report = timed_get(api, "training, over the largest call", "/reports/training?from={day}")
  if report.at("qualifications").items().count() != 55 * 40 { panic("savings are missing") }
  turnout =
    timed_get(api, "turnout, over the largest call", "/reports/turnout?target=99&from={day}")
  if turnout.at("total").at("best").at("member").text() != "p59" { panic("wrong rescue") }

  // With one vehicle stood down, the 50th person completes the crew.
  stand_down = json.object().put("vehicle", "v5").put("at", paged + 10s)
  _ = send(api, "POST", "/calls/{id}/stand-downs", stand_down)
  smaller = api.get("/calls/{id}/readiness").json()
  if smaller.at("seconds_to_ready").int() != 50 { panic("wrong ready time after a stand-down") }
  id
}

// The largest call again, but nobody posts an arrival. The same 100 people come back from another
// call, on five vehicles that are ten seconds apart, and ten more are on the sixth.
fn try_returning_crews(api: web.Client) {
  vehicles = List.filled_by(6, i => "v{i}")
  members = List.filled_by(100, i => "p{i}") + List.filled_by(10, i => "m{i}")
  paged = first_page + 5h * past_calls + 120h
  earlier = add_call(api, paged - 48h, vehicles, [], 0s)
  for v, vehicle in vehicles {
    trip = json.object()
      .put("vehicle", vehicle)
      .put("crew", members[20 * v..].first_items(20))
      .put("at", paged - 47h)
      .put("returned_at", paged + 10s * ((v + 1) % 6))
    _ = send(api, "POST", "/calls/{earlier}/departures", trip)
  }

  id = add_call(api, paged, vehicles, [], 0s)
  readiness = timed_get(api, "readiness with 110 people back", "/calls/{id}/readiness")
  if readiness.at("seconds_to_ready").int() != 50 { panic("wrong ready time after returns") }
  path: Url = "/reports/turnout?target=49&from={time.date(paged)}"
  turnout = timed_get(api, "turnout with 110 people back", path)
  if turnout.at("total").at("best").at("member").text() != "p59" { panic("wrong rescue") }

  // An hour later, as many go home as the call can have arrivals.
  for member in members[..100] {
    leaving = json.object().put("member", member).put("left_at", paged + 1h)
    _ = send(api, "POST", "/calls/{id}/arrivals", leaving)
  }

  if timed_get(api, "readiness once they've gone home", "/calls/{id}/readiness").root().json()
      != readiness.root().json() {
    panic("going home changed the past")
  }
}

fn main() {
  url = settings.url("URL") else panic("URL isn't set")
  var api = web.Client { site: web.site(url), timeout: 120s }, server = start()
  login = json.object().put("name", "chief").put("password", "a long password")
  api.auth = web.bearer_from_secret(send(api, "POST", "/login", login).at("token").text(), url)
  duties: List<Text> = ["chief", "dispatch", "training"]
  _ = send(api, "PATCH", "/members/chief", json.object().put("duties", duties))

  try_years_of_calls(api)
  id = try_largest_call(api)
  try_returning_crews(api)

  // The records are really on the disk.
  _ = exec.stop(server, :kill, 0s)
  server = start()
  if api.get("/calls/{id}/arrivals").json().at("arrivals").items().count() != 100 {
    panic("arrivals are lost")
  }

  if exec.stop(server, :term, 10s) is not :exited(0) { panic("the server didn't stop cleanly") }
}
