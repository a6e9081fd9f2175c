// The routes by which members say that they're at the station for a call.
import error
import json { Json }
import time { Timestamp }
import server/http { Request, Response, SignedIn }
import server/verbs { Verbs }
import ./access
import ./names { Name }
import ./spans { Span }
import ./state { database }
import ./times { timestamp }

const max_per_call = 100

pub fn add_routes(edit router: http.Router<Text>) {
  router.read("GET /calls/:id/arrivals", list)
  router.write("POST /calls/:id/arrivals", arrive)
  router.write("DELETE /calls/:id/arrivals/:name", delete)
}

data ArrivalView { member: Text, at: Timestamp, left_at: Timestamp? }
ArrivalView is Json { writes_null = true }
data Arrivals is Json { arrivals: List<ArrivalView> }

fn view(member: Str, stay: Span) -> ArrivalView {
  ArrivalView {
    member,
    at: timestamp(stay.from),
    left_at: stay.until.map(second => timestamp(second)),
  }
}

fn list(_: SignedIn<Text>, request: Request, id: Str) -> Arrivals {
  database.read(request, state => {
    if not state.calls.has(id) { fail error.not_found() }
    rows = state.arrivals.all().under(id).to_list().sorted_by(((_, stay)) => stay.from)
    Arrivals { arrivals: rows.map((((_, member), stay)) => view(member, stay)) }
  })
}

// `member` is the caller if it's left out. `left_at` is for someone who went home again. Posting
// again corrects the times that are sent, and keeps the others.
data Arrival is Json { member: Name?, at: Moment?, left_at: Moment? }

fn arrive(caller: SignedIn<Text>, request: Request, id: Str, sent: Arrival) -> Response {
  database.write(request, caller, (state, tx) => {
    member = if sent.member is some(name) { "{name}" } else { access.own_name(state, tx.user_id) }
    access.permit_arrival(state, tx.user_id, member)
    if not state.calls.has(id) { fail error.not_found() }
    _ = error.check_field("member", state.members.get(member), "is unknown")

    recorded = state.arrivals.get((id, member))
    if recorded is none and state.arrivals.count_under(id) >= max_per_call {
      fail error.conflict("that call has too many arrivals", code: "too_many")
    }

    stay = Span {
      from: times.event_second(sent.at, recorded?.from, tx.now),
      until: times.optional_second("left_at", sent.left_at, tx.now) else recorded?.until,
    }

    if stay.until is some(left) and left <= stay.from {
      fail error.conflict("a member leaves after they arrive", code: "out_of_order")
    }

    state.arrivals.put((id, member), stay)
    http.json_of(200, view(member, stay))
  })
}

fn delete(caller: SignedIn<Text>, request: Request, id: Str, name: Name) -> Response {
  database.write(request, caller, (state, tx) => {
    access.permit_arrival(state, tx.user_id, name)
    if not state.arrivals.has((id, name)) { fail error.not_found() }
    state.arrivals.remove((id, name))
    http.empty(204)
  })
}
