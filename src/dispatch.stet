// The routes by which dispatch records calls. Posting an event again corrects it. If its time is
// left out, that means now, or the time that it already has.
import error
import json { Json }
import server/http { Created, Reply, Request, Response, SignedIn }
import server/saved_state { Tx }
import server/verbs { Verbs }
import ./access
import ./call_views
import ./calls { Call, CallVehicle }
import ./names { Name }
import ./state { database, State }
import ./times

pub fn add_routes(edit router: http.Router<Text>) {
  router.write("POST /calls", add)
  router.write("DELETE /calls/:id", delete)
  router.write("POST /calls/:id/close", close)
}

type Description = Text where it.size <= 1_000

type VehicleNames = List<Name>
  where 1 <= it.size <= 6 and names.are_different(it), "must be 1 to 6 different vehicles"

data NewCall is Json { vehicles: VehicleNames, at: Moment?, description: Description = "" }

fn add(caller: SignedIn<Text>, request: Request, new: NewCall) -> Response {
  database.write(request, caller, (state, tx) => {
    access.permit(state, tx.user_id, :dispatch)
    vehicles = new.vehicles.map(name => {
      vehicle = error.check_field("vehicles", state.vehicles.get(name), "names an unknown vehicle")
      CallVehicle { name, seats: vehicle.seats }
    })

    paged = times.event_second(new.at, none, tx.now)
    (id, call) = (tx.new_id(), Call { description: new.description, paged, vehicles })
    state.calls.insert(id, call)
    Created(call_views.view(id, call)).respond()
  })
}

fn delete(caller: SignedIn<Text>, request: Request, id: Str) -> Response {
  database.write(request, caller, (state, tx) => {
    access.permit(state, tx.user_id, :dispatch)
    if not state.calls.has(id) { fail error.not_found() }
    state.calls.remove(id)
    http.empty(204)
  })
}

data Closing is Json { at: Moment? }

fn close(caller: SignedIn<Text>, request: Request, id: Str, closing: Closing) -> Response {
  database.write(request, caller, (state, tx) => {
    var call = call_to_edit(state, tx, id)
    call.closed = times.event_second(closing.at, call.closed, tx.now)
    save(edit state, id, call)
  })
}

fn call_to_edit(state: State, tx: Tx, id: Str) -> Call {
  access.permit(state, tx.user_id, :dispatch)
  error.found(state.calls.get(id))
}

// Saves an edited call and responds with it, unless the edit makes the records impossible.
fn save(edit state: State, id: Str, call: Call) -> Response {
  if not call.is_in_order() {
    fail error.conflict("a call is closed after it's paged", code: "out_of_order")
  }

  state.calls.put(id, call)
  http.json_of(200, call_views.view(id, call))
}
