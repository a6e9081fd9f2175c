// Why the facts that history.stet gathers say just what the records do.
part of history

// Every vehicle has a seat, so none can be overlooked by looking only at seats.
proof fn seats_leave_with_vehicles(call: Call, seats: [Seat], second: Int) {
  require are_seats_of(call, seats)
  claim call.have_all_left(second)
    == every seat in seats { seat.departure is some(left) and left.at <= second }

  prove every vehicle in call.vehicles {
    any seat in seats { is_seat(seat, vehicle, vehicle.seats[0]) }
  }
}
