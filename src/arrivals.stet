// The routes by which members say that they're at the station for a call.
import error
import json { Json }
import time { Timestamp }
import server/http { Request, Response, SignedIn }
import server/verbs { Verbs }
import ./absences
import ./access
import ./calls { Call }
import ./names { Name }
import ./post_times
import ./records { has_same_past, is_at_station, is_responding }
import ./returns
import ./spans { Span }
import ./state { are_in_order, database, max_stays, State, Stays }
import ./times { timestamp }

// Each stay counts as an arrival.
const max_per_call = 100

pub fn add_routes(edit router: http.Router<Text>) {
  router.read("GET /calls/:id/arrivals", list)
  router.write("POST /calls/:id/arrivals", arrive)
  router.write("DELETE /calls/:id/arrivals/:name", delete)
}

data ArrivalView { member: Text, at: Timestamp, left_at: Timestamp? }
ArrivalView is Json { writes_null = true }
data Arrivals is Json { arrivals: List<ArrivalView> }

fn view(member: Str, stay: Span) -> ArrivalView {
  ArrivalView {
    member,
    at: timestamp(stay.from),
    left_at: stay.until.map(second => timestamp(second)),
  }
}

fn list(_: SignedIn<Text>, request: Request, id: Str) -> Arrivals {
  database.read(request, state => {
    if not state.calls.has(id) { fail error.not_found() }
    rows = posted_stays(state, id).sorted_by(((_, stay)) => stay.from)
    Arrivals { arrivals: rows.map(((member, stay)) => view(member, stay)) }
  })
}

// Each stay for this call, with its member.
fn posted_stays(state: State, id: Str) -> List<(Text, Span)> {
  rows = state.arrivals.all().under(id).to_list()
  rows.flat_map((((_, member), stays)) => stays.spans.map(stay => (copy member, stay)))
}

// `member` is the caller if it's left out. `left_at` is for someone who went home again.
data SentArrival is Json { member: Name?, at: Moment?, left_at: Moment? }

// What a post does. An unposted stay is one that a return or a departure began.
type Effect = begins_stay | ends_unposted_stay(left_at: Moment) | corrects(latest: Span)

// `stays` are those that the member has posted for this call.
fn SentArrival.effect(self, stays: [Span], now: Moment) -> Effect {
  if stays.last() is some(latest) {
    return if @is_back_after(latest, now) { :begins_stay } else { :corrects(latest) }
  }

  if @at is none and @left_at is some(left_at) {
    :ends_unposted_stay(left_at)
  } else {
    :begins_stay
  }
}

fn SentArrival.is_back_after(self, latest: Span, now: Moment) -> Bool {
  left = latest.until else return false
  if @at is some(at) { at.seconds() >= left } else { @left_at is none and now.seconds() >= left }
}

// The stay that this post gives. If it corrects `recorded`, the times that it leaves out are kept.
fn SentArrival.stay(self, recorded: Span?, paged: Int, now: Moment) -> Span {
  from = post_times.of_arrival(@at, recorded?.from, paged, now)
  until = post_times.optional_second("left_at", @left_at, now) else recorded?.until
  if until is some(left) and left <= from { fail left_too_soon() }
  Span { from, until }
}

fn arrive(caller: SignedIn<Text>, request: Request, id: Str, sent: SentArrival) -> Response {
  database.write(request, caller, (state, tx) => {
    member = if sent.member is some(name) { "{name}" } else { access.own_name(state, tx.user_id) }
    access.permit_arrival(state, tx.user_id, member)
    call = error.found(state.calls.get(id))
    _ = error.check_field("member", state.members.get(member), "is unknown")
    http.json_of(200, view(member, record(edit state, id, call, member, sent, tx.now)))
  })
}

// Saves the stay that a post begins or corrects, and returns it.
fn record(
  edit state: State,
  id: Str,
  call: Call,
  member: Str,
  sent: SentArrival,
  now: Moment,
) -> Span {
  proved require state.calls.row(id) == call

  // A first post with only `left_at` needs its member to have been there until then, and changes
  // nothing about who was there before then, for any call.
  claim if succeeds
      and (old state).arrivals.row((id, member)) is none
      and sent.at is none
      and sent.left_at is some(left) {
    is_at_station(old state, id, call, member, left.seconds() - 1)
      and has_same_past(old state, state, left.seconds())
  }

  var stays = state.stays_of(id, member)
  effect = sent.effect(stays, now)
  if effect is :corrects(_) { _ = stays.pop() } else { check_room(state, id, stays) }

  stay = match effect {
    :begins_stay => sent.stay(none, call.paged, now)
    :ends_unposted_stay(left_at) => {
      until = post_times.past_second("left_at", left_at, now)
      from = there_since(state, id, call, member, until) else fail left_too_soon()
      Span { from, until }
    }
    :corrects(latest) => {
      corrected = sent.stay(latest, call.paged, now)
      check_move(state, member, latest, corrected)
      corrected
    }
  }

  stays.push(stay)
  save(edit state, id, member, stays)
  stay
}

// Fails unless the member, who has these stays, and the call both have room for one more.
fn check_room(state: State, id: Str, stays: [Span]) {
  if stays.size >= max_stays {
    fail error.conflict("that member has too many stays for this call", code: "too_many")
  }

  if posted_stays(state, id).size >= max_per_call {
    fail error.conflict("that call has too many arrivals", code: "too_many")
  }
}

// Someone who posts that they're back from a trip would otherwise erase their first arrival.
fn check_move(state: State, member: Str, was: Span, corrected: Span) {
  if absences.departs_between(state, member, was.from, corrected.from) {
    fail error.conflict(
      "an arrival can't be moved to after that member's departure, but it can be deleted if it really was wrong",
      code: "out_of_order",
    )
  }
}

fn save(edit state: State, id: Str, member: Str, take stays: List<Span>) {
  if not are_in_order(stays) {
    fail error.conflict("a stay can't begin before the previous one ended", code: "out_of_order")
  }

  state.arrivals.put((id, member), Stays { spans: stays })
}

// For a member who has posted no arrival, returns the earliest departure or return by which they
// counted as there up to the second `until`.
fn there_since(state: State, id: Str, call: Call, member: Str, until: Int) -> Int? {
  proved require state.arrivals.row((id, member)) is none
  claim (result is not none) == is_at_station(state, id, call, member, until - 1)
  claim if result is some(from) {
    from < until and every second: Int {
      (if from <= second < until { is_at_station(state, id, call, member, second) })
        and if is_responding(state, id, call, member, second) { from <= second }
    }
  }

  claim if result is some(from) {
    (any trip in call.trips() { trip.departed == from and trip.crew.has(member) })
      or 0 <= from - call.paged < 1_800
  }

  departures = call.trips().filter(trip => trip.crew.has(member) and trip.departed < until)
  returned = returns.stays_for(state, id, call, until - 1)
    .filter(stay => stay.member == member and stay.present.has(until - 1))
  (departures.map(trip => trip.departed) + returned.map(stay => stay.present.from)).min()
}

fn left_too_soon() -> error.Error {
  error.conflict("a member leaves after they arrive", code: "out_of_order")
}

fn delete(caller: SignedIn<Text>, request: Request, id: Str, name: Name) -> Response {
  database.write(request, caller, (state, tx) => {
    access.permit_arrival(state, tx.user_id, name)
    if not state.arrivals.has((id, name)) { fail error.not_found() }
    state.arrivals.remove((id, name))
    http.empty(204)
  })
}
