// The route that says when one call had a crew, and what it waited for.
part proofs/readiness

import error
import json { Json }
import settings
import time { Timestamp }
import zone { Zone }
import server/http { Request, SignedIn }
import server/verbs { Verbs }
import ./calls { Call }
import ./history
import ./holdups { HoldupView }
import ./muster { Crew, Muster, still_needed }
import ./records { Records, is_responding }
import ./state { database, State }
import ./times { timestamp }

pub fn add_routes(edit router: http.Router<Text>) { router.read("GET /calls/:id/readiness", show) }

type Status = ready | waiting | stood_down | never_ready

data Readiness {
  status: Status,
  ready_at: Timestamp?,
  seconds_to_ready: Int?,
  seating: List<SeatView>?,
  vehicles: List<VehicleReadiness>,
  held_up: HoldupView,
}

data SeatView { vehicle: Text, seat: Text, member: Text }
data VehicleReadiness { name: Text, ready_alone_at: Timestamp? }
Readiness is Json { writes_null = true }
VehicleReadiness is Json { writes_null = true }

fn show(_: SignedIn<Text>, request: Request, id: Str) -> Readiness {
  (now, local) = (Clock.now(), settings.Given<Zone>.get())
  database.read(request, state => view(state, id, error.found(state.calls.get(id)), now, local))
}

spec fn is_shown(second: Int?, shown: Timestamp?) -> Bool {
  if second is some(at) {
    shown is some(time) and times.stands_for(time, at)
  } else {
    shown is none
  }
}

// Whether each of the member's returns since the page, up to that second, was followed by a
// `left_at` on the call that they rode or on this one.
spec fn has_gone_home(state: State, id: Str, call: Call, member: Str, second: Int) -> Bool {
  every ridden: Text {
    every back in call.paged..=second {
      if state.calls.row(ridden) is some(other) and other.brings_back(member, back) {
        any posted_on: Text {
          (posted_on == ridden or posted_on == id)
            and state.arrivals.row((posted_on, member)) is some(stays)
            and any stay in stays.spans { stay.until is some(left) and back <= left <= second }
        }
      }
    }
  }
}

// `call.is_possible()` is a rule of the store, so it's true of every call that's been saved.
fn view(state: State, id: Str, call: Call, now: Moment, local: Zone) -> Readiness {
  spec records = Records { state, id, call, now, local }
  spec seats = history.seats_of(call)

  // The ready time is the earliest, and a call has none only if it has had no crew.
  claim if call.is_possible() {
    any ready: Int? {
      records.is_ready_time(seats, ready)
        and is_shown(ready, result.ready_at)
        and result.seconds_to_ready == ready.map(second => second - call.paged)
    }
  }

  claim (result.status == :ready) == (result.ready_at is not none)
  claim if call.is_possible() {
    (result.status == :waiting)
      == (result.ready_at is none and call.is_open() and not call.has_lapsed(now.seconds()))
  }

  claim if call.is_possible() {
    (result.status == :stood_down)
      == (result.ready_at is none and any second: Int {
        call.are_all_stood_down(second) and not call.has_lapsed(second)
      })
  }

  // A call that nobody closes isn't shown as waiting for ever.
  claim if call.has_lapsed(now.seconds()) { result.status != :waiting }

  // However late a call with no crew is closed, or if it never is, it isn't held up for long.
  spec held_up_for = result.held_up.short_of_people_seconds + result.held_up.short_of_skills_seconds
  claim if result.ready_at is none { not call.is_cut_off(call.paged + held_up_for - 1) }

  // The members who are shown in the seats were a valid crew at that time.
  claim (result.seating is none) == (result.ready_at is none)
  claim if call.is_possible() and result.seating is some(shown) {
    result.seconds_to_ready is some(wait)
      and records.is_crew(seats, call.paged + wait, shown.map(it => it.member))
      and every i, it in shown {
        seat = still_needed(seats, call.paged + wait)[i]
        it.vehicle == seat.vehicle and it.seat == seat.name
      }
  }

  // No call is ready with nobody seated, or without a vehicle that was only stood down later.
  claim if result.seating is some(shown) and result.seconds_to_ready is some(wait) {
    shown.size > 0 and every vehicle in call.vehicles {
      vehicle.is_stood_down(call.paged + wait) or every wanted in vehicle.seats {
        any it in shown { it.vehicle == vehicle.name and it.seat == wanted.name }
      }
    }
  }

  // Someone who has gone home is seated only if this call's own records have them there.
  claim if call.is_possible()
      and result.seating is some(shown)
      and result.seconds_to_ready is some(wait) {
    every it in shown {
      if has_gone_home(state, id, call, it.member, call.paged + wait) {
        is_responding(state, id, call, it.member, call.paged + wait) or call.has_rider(it.member)
      }
    }
  }

  // Whatever the rules say, nobody is shown twice.
  claim if result.seating is some(shown) {
    every a in 0..shown.size {
      every b in 0..a { shown[a].member != shown[b].member }
    }
  }

  claim result.vehicles.size == call.vehicles.size
  claim if call.is_possible() {
    every i, shown in result.vehicles {
      is_time_alone(records, seats, call.vehicles[i].name, shown)
    }
  }

  muster = history.muster_of(state, id, call, now, local)
  crew = muster.first_crew()
  prove if call.is_possible() { records.is_ready_time(seats, crew?.at) } by {
    ready_times_agree(records, muster, crew?.at)
  }

  Readiness {
    status: if crew is not none {
      :ready
    } else if call.may_get_crew(now) {
      :waiting
    } else if call.was_stood_down() {
      :stood_down
    } else {
      :never_ready
    },
    ready_at: crew.map(found => timestamp(found.at)),
    seconds_to_ready: crew.map(found => found.at - call.paged),
    seating: crew.map(found => view_seating(muster, found)),
    vehicles: call.vehicles.map(vehicle => view_alone(muster, vehicle.name)),
    held_up: holdups.find(muster, crew?.at).view(),
  }
}

fn view_seating(muster: Muster, crew: Crew) -> List<SeatView> {
  claim result.size == crew.people.size
  claim if muster.is_crew(crew.at, crew.people) {
    every i, shown in result {
      seat = still_needed(muster.seats, crew.at)[i]
      shown.vehicle == seat.vehicle
        and shown.seat == seat.name
        and shown.member == muster.people[crew.people[i]].name
    }
  }

  seats = muster.seats_at(crew.at)
  List.filled_by(crew.people.size, position => {
    (seat, person) = (seats[position], muster.people[crew.people[position]])
    SeatView { vehicle: seat.vehicle, seat: seat.name, member: person.name }
  })
}

// Whether `shown` has the earliest time at which one vehicle's own seats could have been filled.
spec fn is_time_alone(
  records: Records,
  seats: [muster.CallSeat],
  name: Str,
  shown: VehicleReadiness,
) -> Bool {
  shown.name == name and any ready: Int? {
    records.is_ready_time(seats.filter(seat => seat.vehicle == name), ready)
      and is_shown(ready, shown.ready_alone_at)
  }
}

// When one vehicle could have left, if it had the first pick of those present.
fn view_alone(muster: Muster, name: Str) -> VehicleReadiness {
  proved require muster.lists_everyone_once()
  claim every records: Records {
    if history.is_true_to(records, muster) { is_time_alone(records, muster.seats, name, result) }
  }

  alone = Muster { ..muster, seats: muster.seats.filter(seat => seat.vehicle == name) }
  ready = alone.first_crew()?.at
  prove every records: Records {
    if history.is_true_to(records, muster) { records.is_ready_time(alone.seats, ready) }
  } by {
    ready_times_agree(records, alone, ready)
  }

  VehicleReadiness { name, ready_alone_at: ready.map(second => timestamp(second)) }
}
