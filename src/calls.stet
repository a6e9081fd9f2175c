// What dispatch records about one call. Times are whole seconds since 1970.
import ./state { Seats }

pub data Call { description: Text, paged: Int, vehicles: List<CallVehicle>, closed: Int? = none }

// `seats` are those that the vehicle had when the call was recorded.
pub data CallVehicle { name: Text, seats: Seats }

pub fn Call.is_in_order(self) -> Bool { not (@closed is some(closed) and closed < @paged) }
