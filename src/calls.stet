// What dispatch records about one call. Times are whole seconds since 1970.
import ./spans { Span }
import ./state { Seats }

pub data Call { description: Text, paged: Int, vehicles: List<CallVehicle>, closed: Int? = none }

// `seats` are those that the vehicle had when the call was recorded.
pub data CallVehicle { name: Text, seats: Seats, trip: Trip? = none }
pub data Trip { departed: Int, crew: List<Text>, returned: Int? = none }

pub fn Call.is_in_order(self) -> Bool {
  if @closed is some(closed) and closed < @paged { return false }
  @trips().all(trip => @is_trip_in_order(trip))
}

fn Call.is_trip_in_order(self, trip: Trip) -> Bool {
  @paged <= trip.departed
    and not (trip.returned is some(returned) and returned <= trip.departed)
    and not (@closed is some(closed) and closed <= trip.departed)
}

pub fn Call.trips(self) -> List<Trip> { @vehicles.filter_map(vehicle => vehicle.trip) }

// A crew is out until its vehicle returns. If no return is posted, that's when the call is closed.
pub fn Call.time_out(self, trip: Trip) -> Span {
  Span { from: trip.departed, until: trip.returned else @closed }
}

// Returns the last second at which a crew was still of use: the one when the last vehicle left, or
// else the one before the call was closed. Returns none while a vehicle is still wanted.
pub fn Call.last_second(self) -> Int? {
  trips = @trips()
  if trips.size == @vehicles.size { return trips.map(trip => trip.departed).max() }
  @closed.map(closed => closed - 1)
}
