// The routes by which dispatch records calls, departures and stand-downs. Posting an event again
// corrects it. If its time is left out, that means now, or the time that it already has.
import error
import json { Json }
import server/http { Created, Reply, Request, Response, SignedIn }
import server/saved_state { Tx }
import server/verbs { Verbs }
import ./access
import ./call_views
import ./calls { Call, CallVehicle, max_skills, Trip }
import ./clashes { Clash }
import ./names { Name }
import ./post_times
import ./state { database, State }

pub fn add_routes(edit router: http.Router<Text>) {
  router.write("POST /calls", add)
  router.write("DELETE /calls/:id", delete)
  router.write("POST /calls/:id/close", close)
  router.write("POST /calls/:id/departures", depart)
  router.write("DELETE /calls/:id/departures/:name", delete_departure)
  router.write("POST /calls/:id/returns", come_back)
  router.write("POST /calls/:id/stand-downs", stand_down)
  router.write("DELETE /calls/:id/stand-downs/:name", delete_stand_down)
}

type Description = Text where it.size <= 1_000

type VehicleNames = List<Name>
  where 1 <= it.size <= 6 and names.are_different(it), "must be 1 to 6 different vehicles"

data NewCall is Json { vehicles: VehicleNames, at: Moment?, description: Description = "" }

fn add(caller: SignedIn<Text>, request: Request, new: NewCall) -> Response {
  database.write(request, caller, (state, tx) => {
    access.permit(state, tx.user_id, :dispatch)
    vehicles = new.vehicles.map(name => {
      vehicle = error.check_field("vehicles", state.vehicles.get(name), "names an unknown vehicle")
      CallVehicle { name, seats: vehicle.seats }
    })

    paged = post_times.of_page(new.at, tx.now)
    (id, call) = (tx.new_id(), Call { description: new.description, paged, vehicles })
    if call.skill_count() > max_skills {
      fail error.conflict("those vehicles need too many different skills", code: "too_many")
    }

    state.calls.insert(id, call)
    Created(call_views.view(id, call)).respond()
  })
}

fn delete(caller: SignedIn<Text>, request: Request, id: Str) -> Response {
  database.write(request, caller, (state, tx) => {
    access.permit(state, tx.user_id, :dispatch)
    if not state.calls.has(id) { fail error.not_found() }
    state.calls.remove(id)
    _ = state.arrivals.remove_range(:under(id))
    http.empty(204)
  })
}

data SentClose is Json { at: Moment? }

fn close(caller: SignedIn<Text>, request: Request, id: Str, sent: SentClose) -> Response {
  database.write(request, caller, (state, tx) => {
    var call = call_to_edit(state, tx, id)
    call.closed = post_times.of_close(sent.at, call.closed, tx.now)
    save(edit state, id, call)
  })
}

type CrewNames = List<Name>
  where 1 <= it.size <= 20 and names.are_different(it), "must be 1 to 20 different members"

// A trip that's posted after its crew has been out again needs its `returned_at`.
data SentDeparture is Json { vehicle: Name, crew: CrewNames, at: Moment?, returned_at: Moment? }

// The crew isn't tested against the seats, since a vehicle may really have left without a full one.
fn depart(caller: SignedIn<Text>, request: Request, id: Str, sent: SentDeparture) -> Response {
  database.write(request, caller, (state, tx) => {
    var call = call_to_edit(state, tx, id)
    position = position_of(call, sent.vehicle)
    for name in sent.crew {
      _ = error.check_field("crew", state.members.get(name), "names an unknown member")
    }

    if call.vehicles[position].stood_down is not none {
      fail error.conflict("that vehicle has been stood down", code: "stood_down")
    }

    recorded = call.vehicles[position].trip
    departed = post_times.of_departure(sent.at, recorded?.departed, call.paged, tx.now)
    if recorded?.returned is some(back) and back <= departed {
      fail error.conflict(
        "that vehicle had already returned, and a call keeps one trip for each vehicle",
        code: "out_of_order",
      )
    }

    call.vehicles[position].trip = Trip {
      departed,
      crew: sent.crew.map(name => "{name}"),
      returned: post_times.optional_second("returned_at", sent.returned_at, tx.now)
        else recorded?.returned,
    }

    save(edit state, id, call)
  })
}

fn delete_departure(caller: SignedIn<Text>, request: Request, id: Str, name: Name) -> Response {
  database.write(request, caller, (state, tx) => {
    var call = call_to_edit(state, tx, id)
    position = error.found(
      call.vehicles.find_where(vehicle => vehicle.name == name and vehicle.trip is not none)
    )
    call.vehicles[position].trip = none
    save(edit state, id, call)
  })
}

data SentReturn is Json { vehicle: Name, at: Moment? }

fn come_back(caller: SignedIn<Text>, request: Request, id: Str, sent: SentReturn) -> Response {
  database.write(request, caller, (state, tx) => {
    var call = call_to_edit(state, tx, id)
    position = position_of(call, sent.vehicle)
    edit trip = call.vehicles[position].trip
      else fail error.conflict("that vehicle hasn't departed", code: "not_departed")
    trip.returned = post_times.of_return(sent.at, trip, call.closed, tx.now)
    save(edit state, id, call)
  })
}

data SentStandDown is Json { vehicle: Name, at: Moment? }

fn stand_down(caller: SignedIn<Text>, request: Request, id: Str, sent: SentStandDown) -> Response {
  database.write(request, caller, (state, tx) => {
    var call = call_to_edit(state, tx, id)
    position = position_of(call, sent.vehicle)
    if call.vehicles[position].trip is not none {
      fail error.conflict("that vehicle has departed", code: "departed")
    }

    recorded = call.vehicles[position].stood_down
    call.vehicles[position].stood_down =
      post_times.of_stand_down(sent.at, recorded, call.paged, tx.now)
    save(edit state, id, call)
  })
}

fn delete_stand_down(caller: SignedIn<Text>, request: Request, id: Str, name: Name) -> Response {
  database.write(request, caller, (state, tx) => {
    var call = call_to_edit(state, tx, id)
    position = error.found(
      call.vehicles.find_where(vehicle => vehicle.name == name and vehicle.stood_down is not none)
    )
    call.vehicles[position].stood_down = none
    save(edit state, id, call)
  })
}

fn position_of(call: Call, name: Str) -> Int {
  position = call.vehicles.find_where(vehicle => vehicle.name == name)
  error.check_field("vehicle", position, "isn't one that this call asked for")
}

fn call_to_edit(state: State, tx: Tx, id: Str) -> Call {
  access.permit(state, tx.user_id, :dispatch)
  error.found(state.calls.get(id))
}

data StillOut is Json { error: Text, message: Text, member: Text, call_id: Text }

// Saves an edited call and responds with it, unless the edit makes the records impossible.
fn save(edit state: State, id: Str, call: Call) -> Response {
  if not call.is_in_order() {
    fail error.conflict(
      "the order is page, departure or stand-down, and then return and close",
      code: "out_of_order",
    )
  }

  if clashes.find(state, id, call) is some(Clash { member, call_id }) {
    message = "{member} would be on two vehicles at once, so post the earlier one's return first"
    return http.json(409, json.encode(StillOut { error: "still_out", message, member, call_id }))
  }

  state.calls.put(id, call)
  http.json_of(200, call_views.view(id, call))
}
