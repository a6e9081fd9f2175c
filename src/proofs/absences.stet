// What the loops in absences.stet have found so far.
part of absences

spec fn lists_vehicle(
  found: [Absence],
  id: Str,
  call: Call,
  vehicle: CallVehicle,
  members: Set<Text>,
  period: Span,
) -> Bool {
  if vehicle.trip is some(trip) {
    every member in trip.crew {
      every second: Int {
        if members.has(member) and period.has(second) and call.is_away(trip, second) {
          is_listed(found, member, id, second)
        }
      }
    }
  }
}
