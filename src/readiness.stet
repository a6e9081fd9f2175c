// The route that says when one call had a crew, and what it waited for.
import error
import json { Json }
import settings
import time { Timestamp }
import zone { Zone }
import server/http { Request, SignedIn }
import server/verbs { Verbs }
import ./calls { Call }
import ./history
import ./holdups { HoldupView }
import ./state { database, State }
import ./times { timestamp }
import ./turnout { Crew, Turnout }

pub fn add_routes(edit router: http.Router<Text>) { router.read("GET /calls/:id/readiness", show) }

type Status = ready | waiting | never_ready

data Readiness {
  status: Status,
  ready_at: Timestamp?,
  seconds_to_ready: Int?,
  seating: List<SeatView>?,
  vehicles: List<VehicleReadiness>,
  held_up: HoldupView,
}

data SeatView { vehicle: Text, seat: Text, member: Text }
data VehicleReadiness { name: Text, ready_alone_at: Timestamp? }
Readiness is Json { writes_null = true }
VehicleReadiness is Json { writes_null = true }

fn show(_: SignedIn<Text>, request: Request, id: Str) -> Readiness {
  (now, local) = (Clock.now(), settings.Given<Zone>.get())
  database.read(request, state => view(state, id, error.found(state.calls.get(id)), now, local))
}

fn view(state: State, id: Str, call: Call, now: Moment, local: Zone) -> Readiness {
  turnout = history.turnout_of(state, id, call, now, local)
  crew = turnout.first_crew()
  Readiness {
    status: if crew is not none {
      :ready
    } else if call.last_second() is none {
      :waiting
    } else {
      :never_ready
    },
    ready_at: crew.map(found => timestamp(found.at)),
    seconds_to_ready: crew.map(found => found.at - call.paged),
    seating: crew.map(found => view_seating(turnout, found)),
    vehicles: call.vehicles.map(vehicle => view_alone(turnout, vehicle.name)),
    held_up: holdups.find(turnout, crew?.at).view(),
  }
}

fn view_seating(turnout: Turnout, crew: Crew) -> List<SeatView> {
  List.filled_by(crew.people.size, position => {
    (seat, person) = (turnout.seats[position], turnout.people[crew.people[position]])
    SeatView { vehicle: seat.vehicle, seat: seat.name, member: person.name }
  })
}

// When one vehicle could have left, if it had the first pick of those present.
fn view_alone(turnout: Turnout, name: Str) -> VehicleReadiness {
  alone = Turnout { ..turnout, seats: turnout.seats.filter(seat => seat.vehicle == name) }
  VehicleReadiness { name, ready_alone_at: alone.first_crew().map(crew => timestamp(crew.at)) }
}
