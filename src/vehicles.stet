// The routes for the station's vehicles. A call copies the seats that it asks for, so nothing here
// changes a past call.
import error
import json { Json }
import server/http { Request, Response, SignedIn }
import server/verbs { Verbs }
import ./access
import ./names { Name }
import ./state { database, max_vehicles, Seats, Vehicle }

pub fn add_routes(edit router: http.Router<Text>) {
  router.read("GET /vehicles", list)
  router.write("PUT /vehicles/:name", save)
  router.write("DELETE /vehicles/:name", delete)
}

data VehicleView is Json { name: Text, seats: Seats }
data Fleet is Json { vehicles: List<VehicleView> }

fn list(_: SignedIn<Text>, request: Request) -> Fleet {
  database.read(request, state => Fleet {
    vehicles: state.vehicles.all()
      .map(row => VehicleView { name: row.key(), seats: row.value().seats }),
  })
}

data NewVehicle is Json { seats: Seats }

fn save(caller: SignedIn<Text>, request: Request, name: Name, new: NewVehicle) -> Response {
  database.write(request, caller, (state, tx) => {
    access.permit(state, tx.user_id, :chief)
    if not state.vehicles.has(name) and state.vehicles.size() >= max_vehicles {
      fail error.conflict("the station has too many vehicles", code: "too_many")
    }

    state.vehicles.put(name, Vehicle { seats: new.seats })
    http.json_of(200, VehicleView { name, seats: new.seats })
  })
}

fn delete(caller: SignedIn<Text>, request: Request, name: Name) -> Response {
  database.write(request, caller, (state, tx) => {
    access.permit(state, tx.user_id, :chief)
    if not state.vehicles.has(name) { fail error.not_found() }
    state.vehicles.remove(name)
    http.empty(204)
  })
}
