// What the scenes share. A scene runs the real server on a simulated network, disk and clock.
import json
import time
import server/scenarios { Reply, TestClient, anonymous, as_user, move_clock }
import ../main

pub fn with_server(scenario: fn()) {
  scenarios.run(
    main.main,
    settings: ["CHIEF_NAME=chief", "CHIEF_PASSWORD=chief password", "TIME_ZONE=Europe/Berlin"],
    scenario,
  )
}

pub fn log_in(name: Str) -> TestClient {
  as_user(name)
    .with_login(anonymous().post("/login", "name={name}&password={name}+password", :form))
}

pub fn add_member(chief: TestClient, name: Str, duties: [Text] = []) -> TestClient {
  body = json.object().put("name", name).put("password", "{name} password").put("duties", duties)
  expect chief.post("/members", body.finish()).status() == 201
  log_in(name)
}

pub const engine = `{"seats":[{"name":"driver","skills":["driver"]},{"name":"crew"}]}`

// A station where Ann and Bo are members with no qualifications yet. Dee is dispatch, and Tom is
// the training officer. Its engine and its tanker each need a driver and one other, and its van
// needs anyone.
pub data Station {
  chief: TestClient,
  dispatch: TestClient,
  training: TestClient,
  ann: TestClient,
  bo: TestClient,
}

pub fn Station.open() -> Station {
  chief = log_in("chief")
  expect chief.put("/vehicles/engine", engine).status() == 200
  expect chief.put("/vehicles/tanker", engine).status() == 200
  expect chief.put("/vehicles/van", `{"seats":[{"name":"crew"}]}`).status() == 200
  Station {
    chief,
    dispatch: add_member(chief, "dee", ["dispatch"]),
    training: add_member(chief, "tom", ["training"]),
    ann: add_member(chief, "ann"),
    bo: add_member(chief, "bo"),
  }
}

// Bo is its only driver.
pub fn Station.open_with_driver() -> Station {
  station = Station.open()
  station.qualify("bo", "driver")
  station
}

// Opens the station late on that Wednesday, when none of the day's calls has lapsed.
pub fn Station.open_on_wednesday() -> Station {
  set_clock(on_wednesday("23:30:00"))
  Station.open()
}

pub fn Station.qualify(
  self,
  name: Str,
  skill: Str,
  from: Str = "2027-01-01",
  through: Str = "2027-12-31",
) {
  body = json.object().put("skill", skill).put("valid_from", from).put("valid_through", through)
  expect @training.post("/members/{name}/qualifications", body.finish()).status() == 201
}

// Times.

// A time, in UTC, on a Wednesday shortly before the tests' clock starts. The station's
// clocks are an hour ahead.
pub fn on_wednesday(time: Str) -> Text { "2027-02-24T{time}Z" }

// The hours report's row for a page from 14:00 to 14:59 on that day, which is 15:00 at the station.
// The rows begin at midnight on Monday morning, two days earlier.
pub const page_hour = "hours.{2 * 24 + 15}"

pub fn event_at(time: Str) -> json.Writer { json.object().put("at", on_wednesday(time)) }

pub fn moment(text: Str) -> Moment { time.parse(text) else panic("that's a time") }

// This moves the server's clock and not the test's, so a test can only call it once. The move
// is rounded down to a whole millisecond, so without the extra one it could end just short of `to`.
pub fn set_clock(to: Str) { move_clock(moment(to) + 1ms - Clock.now()) }

// Posts. A `post_` helper returns the reply for the test to check. Its `must_` twin fails the test
// unless the post is accepted, and so does each way of paging.

// Posts a call with this body, and returns its path, as each way of paging does.
pub fn Station.page_with(self, body: Str) -> Text {
  "/calls/{@dispatch.post("/calls", body).text_at("id")}"
}

pub fn Station.page_at(self, paged: Moment, vehicles: [Text] = ["engine"]) -> Text {
  @page_with(json.object().put("at", paged).put("vehicles", vehicles).finish())
}

pub fn Station.page(self, time: Str, vehicles: [Text] = ["engine"]) -> Text {
  @page_at(moment(on_wednesday(time)), vehicles)
}

pub fn Station.page_now(self) -> Text { @page_with(`{"vehicles":["engine"]}`) }

pub fn Station.post_departure(
  self,
  call: Str,
  time: Str,
  crew: [Text],
  vehicle: Str = "engine",
) -> Reply {
  @dispatch.post(
    "{call}/departures",
    event_at(time).put("vehicle", vehicle).put("crew", crew).finish(),
  )
}

pub fn Station.must_depart(self, call: Str, time: Str, crew: [Text], vehicle: Str = "engine") {
  expect @post_departure(call, time, crew, vehicle).status() == 200
}

pub fn Station.post_return(self, call: Str, time: Str, vehicle: Str = "engine") -> Reply {
  @dispatch.post("{call}/returns", event_at(time).put("vehicle", vehicle).finish())
}

pub fn Station.must_return(self, call: Str, time: Str, vehicle: Str = "engine") {
  expect @post_return(call, time, vehicle).status() == 200
}

pub fn Station.post_stand_down(self, call: Str, time: Str, vehicle: Str = "engine") -> Reply {
  @dispatch.post("{call}/stand-downs", event_at(time).put("vehicle", vehicle).finish())
}

pub fn Station.must_stand_down(self, call: Str, time: Str, vehicle: Str = "engine") {
  expect @post_stand_down(call, time, vehicle).status() == 200
}

pub fn Station.post_close(self, call: Str, time: Str) -> Reply {
  @dispatch.post("{call}/close", event_at(time).finish())
}

pub fn Station.must_close(self, call: Str, time: Str) {
  expect @post_close(call, time).status() == 200
}

pub fn post_arrival(member: TestClient, call: Str, time: Str) -> Reply {
  member.post("{call}/arrivals", event_at(time).finish())
}

pub fn must_arrive(member: TestClient, call: Str, time: Str) {
  expect post_arrival(member, call, time).status() == 200
}

pub fn post_stay(member: TestClient, call: Str, from: Str, until: Str) -> Reply {
  member.post("{call}/arrivals", event_at(from).put("left_at", on_wednesday(until)).finish())
}

pub fn must_stay(member: TestClient, call: Str, from: Str, until: Str) {
  expect post_stay(member, call, from, until).status() == 200
}

// This sends only `left_at`.
pub fn post_leaving(member: TestClient, call: Str, time: Str) -> Reply {
  member.post("{call}/arrivals", json.object().put("left_at", on_wednesday(time)).finish())
}

// Reading the answers.

pub fn is_refused(reply: Reply, status: Int, code: Str) -> Bool {
  reply.status() == status and reply.text_at("error") == code
}

// Whether the post gets that refusal, and changes no record and no answer.
pub fn Station.refuses(self, status: Int, code: Str, post: fn() -> Reply) -> Bool {
  before = @answers()
  is_refused(post(), status, code) and @answers() == before
}

// Every call's records and readiness, and the reports.
fn Station.answers(self) -> List<Text> {
  listed = @chief.get("/calls")
  var paths: List<Text> = [
    "/calls", "/reports/hours", "/reports/training", "/reports/turnout?target=300",
  ]
  for i in 0..listed.int_at("calls.size") {
    call = "/calls/{listed.text_at("calls.{i}.id")}"
    paths.append(["{call}/arrivals", "{call}/readiness"])
  }

  paths.map(path => @chief.get(path).body)
}

// The member in each row of the call's arrivals.
pub fn Station.arrivals(self, call: Str) -> List<Text> {
  shown = @ann.get("{call}/arrivals")
  List.filled_by(shown.int_at("arrivals.size"), i => shown.text_at("arrivals.{i}.member"))
}

pub fn Station.readiness(self, call: Str) -> Reply { @ann.get("{call}/readiness") }

pub fn Station.seconds_to_ready(self, call: Str) -> Int {
  @readiness(call).int_at("seconds_to_ready")
}

pub fn Station.held_up(self, call: Str) -> (Int, Int) {
  shown = @readiness(call)
  (shown.int_at("held_up.short_of_people_seconds"), shown.int_at("held_up.short_of_skills_seconds"))
}

pub fn Station.is_ready_at(self, call: Str, time: Str) -> Bool {
  @readiness(call).json_at("ready_at") == json.quote(on_wednesday(time))
}

pub fn Station.is_never_ready(self, call: Str, held_up: (Int, Int)) -> Bool {
  @readiness(call).text_at("status") == "never_ready" and @held_up(call) == held_up
}

// The training report's rows, in order, each as "member skill seconds".
pub fn Station.savings(self, query: Str = "") -> List<Text> {
  report = @chief.get("/reports/training{query}")
  List.filled_by(report.int_at("qualifications.size"), i => {
    row = "qualifications.{i}"
    (member, skill) = (report.text_at("{row}.member"), report.text_at("{row}.skill"))
    "{member} {skill} {report.int_at("{row}.seconds_saved")}"
  })
}

pub fn Station.turnout(self, query: Str) -> Reply { @chief.get("/reports/turnout?{query}") }

// How the station's only call did against this target.
pub fn Station.outcome(self, target: Int) -> Text {
  report = @turnout("target={target}")
  expect report.int_at("target") == target and report.int_at("total.calls") == 1
  outcomes: List<Text> = ["met", "missed", "excused"]
  outcomes.filter(outcome => report.int_at("total.{outcome}") != 0).join(" and ")
}

pub fn Station.best(self, target: Int, group: Str = "total") -> Text {
  @turnout("target={target}").json_at("{group}.best")
}

pub fn rescue(member: Str, skill: Str, calls: Int) -> Text {
  json.object().put("member", member).put("skill", skill).put("calls_rescued", calls).finish()
}

const group_figures: List<Text> = [
  "calls", "met", "missed", "excused", "percent_met", "median_seconds_to_ready",
  "held_up.short_of_people_seconds", "held_up.short_of_skills_seconds",
]

pub fn figures(report: Reply, group: Str) -> Text {
  group_figures.map(field => report.json_at("{group}.{field}")).join(" ")
}

// Set-ups that several files use.

// Pages the engine at 14:00, and a ladder whose one seat needs `ladder`. Returns the call's path.
pub fn Station.page_with_ladder(self) -> Text {
  ladder = `{"seats":[{"name":"operator","skills":["ladder"]}]}`
  expect @chief.put("/vehicles/ladder", ladder).status() == 200
  @page("14:00:00", ["engine", "ladder"])
}

// Bo has an arrival for the call, but is out on another. Returns that one's path.
pub fn Station.keep_bo_out(self, call: Str) -> Text {
  other = @page("13:00:00", ["van"])
  @must_depart(other, "13:05:00", ["bo"], "van")
  must_arrive(@bo, call, "14:00:00")
  other
}

pub fn Station.status_if_bo_is_back(self, call: Str, other: Str, at: Str) -> Text {
  back = json.object().put("vehicle", "van").put("at", at)
  expect @dispatch.post("{other}/returns", back.finish()).status() == 200
  @readiness(call).text_at("status")
}

// Pages a call at 14:00, to which Ann comes at 14:02 and Cy at 14:03. Bo, the only driver, hasn't
// come. Returns its path.
pub fn Station.page_without_driver(self, vehicles: [Text] = ["engine"]) -> Text {
  @qualify("bo", "driver")
  call = @page("14:00:00", vehicles)
  must_arrive(@ann, call, "14:02:00")
  must_arrive(add_member(@chief, "cy"), call, "14:03:00")
  call
}

// Bo, the only driver, comes at 14:01, Ann at 14:02 and Cy at 14:03. The engine leaves with Bo and
// Ann at 14:04, and the ladder is stood down at 14:06. Returns the call's path.
pub fn Station.stand_ladder_down(self) -> Text {
  @qualify("bo", "driver")
  call = @page_with_ladder()
  must_arrive(@bo, call, "14:01:00")
  must_arrive(@ann, call, "14:02:00")
  must_arrive(add_member(@chief, "cy"), call, "14:03:00")
  @must_depart(call, "14:04:00", ["bo", "ann"])
  @must_stand_down(call, "14:06:00", "ladder")
  call
}

// Ann and Cy, who can't drive, leave on the engine at 14:04, and the ladder is stood down at 14:06.
// Returns the call's path.
pub fn Station.leave_without_driver(self) -> Text {
  call = @page_with_ladder()
  must_arrive(@ann, call, "14:02:00")
  must_arrive(add_member(@chief, "cy"), call, "14:03:00")
  @must_depart(call, "14:04:00", ["ann", "cy"])
  @must_stand_down(call, "14:06:00", "ladder")
  call
}

// Pages the engine at 13:30, which leaves with Bo and Ann at 13:34. It's closed at 15:00. Returns
// the call's path.
pub fn Station.send_engine(self, back: Str?) -> Text {
  call = @page("13:30:00")
  @must_depart(call, "13:34:00", ["bo", "ann"])
  if back is some(time) { @must_return(call, time) }
  @must_close(call, "15:00:00")
  call
}

// Pages the tanker at 14:00, and closes that call at 15:00. Returns its path.
pub fn Station.page_tanker(self) -> Text {
  call = @page("14:00:00", ["tanker"])
  @must_close(call, "15:00:00")
  call
}
