// The routes that show calls.
import error
import json { Json }
import time { Timestamp }
import server/http { Request, SignedIn }
import server/verbs { Verbs }
import ./calls { Call, CallVehicle }
import ./state { database }
import ./times { timestamp }

pub fn add_routes(edit router: http.Router<Text>) {
  router.read("GET /calls", list)
  router.read("GET /calls/:id", show)
}

pub data CallView {
  id: Text,
  description: Text,
  paged_at: Timestamp,
  closed_at: Timestamp?,
  vehicles: List<VehicleView>,
}

pub data VehicleView {
  name: Text,
  departed_at: Timestamp?,
  returned_at: Timestamp?,
  crew: List<Text>?,
  stood_down_at: Timestamp?,
}

pub VehicleView is Json { writes_null = true }
pub CallView is Json { writes_null = true }

pub fn view(id: Str, call: Call) -> CallView {
  CallView {
    id,
    description: call.description,
    paged_at: timestamp(call.paged),
    closed_at: call.closed.map(second => timestamp(second)),
    vehicles: call.vehicles.map(vehicle => view_vehicle(vehicle)),
  }
}

fn view_vehicle(vehicle: CallVehicle) -> VehicleView {
  VehicleView {
    name: vehicle.name,
    departed_at: vehicle.trip.map(trip => timestamp(trip.departed)),
    returned_at: vehicle.trip?.returned.map(second => timestamp(second)),
    crew: vehicle.trip?.crew,
    stood_down_at: vehicle.stood_down.map(second => timestamp(second)),
  }
}

type PageSize = Int where 1 <= it <= 200
data Wanted is http.Query { cursor: Text = "", limit: PageSize = 50 }
data CallPage { calls: List<CallView>, next: Text? }
CallPage is Json { writes_null = true }

fn list(_: SignedIn<Text>, request: Request, wanted: Wanted) -> CallPage {
  database.read(request, state => {
    newest_first = state.calls.all_by(it => it.paged).reversed()
    page = newest_first.page(wanted.cursor, wanted.limit, (id, call) => view(id, call))
    CallPage { calls: page.items, next: page.next }
  })
}

fn show(_: SignedIn<Text>, request: Request, id: Str) -> CallView {
  database.read(request, state => view(id, error.found(state.calls.get(id))))
}
