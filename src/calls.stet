// What dispatch records about one call. Times are whole seconds since 1970.
import ./spans { Span }
import ./state { Seats }

pub data Call { description: Text, paged: Int, vehicles: List<CallVehicle>, closed: Int? = none }

// `seats` are those that the vehicle had when the call was recorded.
pub data CallVehicle { name: Text, seats: Seats, trip: Trip? = none, stood_down: Int? = none }
  where trip is none or stood_down is none

pub data Trip { departed: Int, crew: List<Text>, returned: Int? = none }

// What a call's records mean, in the words of NOTES.md. The code below is proved to agree.

pub spec fn Call.is_closed(self, second: Int) -> Bool {
  @closed is some(closed) and closed <= second
}

pub spec fn CallVehicle.is_stood_down(self, second: Int) -> Bool {
  @stood_down is some(at) and at <= second
}

// A vehicle is settled once it has left or been stood down.
pub spec fn Call.are_all_settled(self, second: Int) -> Bool {
  every vehicle in @vehicles {
    (vehicle.trip is some(trip) and trip.departed <= second) or vehicle.is_stood_down(second)
  }
}

// A crew is of use until the call is closed, and still is in the second that the last vehicle is
// settled.
pub spec fn Call.wants_crew(self, second: Int) -> Bool {
  not @is_closed(second) and not @are_all_settled(second - 1)
}

// Whether that many seconds have gone by since the page, and since each departure.
spec fn Call.is_quiet_for(self, length: Int, second: Int) -> Bool {
  second - @paged >= length and every vehicle in @vehicles {
    if vehicle.trip is some(trip) { second - trip.departed >= length }
  }
}

// After a day, no crew is looked for.
pub spec fn Call.has_lapsed(self, second: Int) -> Bool { @is_quiet_for(86_400, second) }

// After 30 minutes, no more time counts for a call that has no crew.
pub spec fn Call.is_cut_off(self, second: Int) -> Bool { @is_quiet_for(1_800, second) }

// Whether the call has neither been closed nor settled all of its vehicles.
pub spec fn Call.is_open(self) -> Bool {
  @closed is none
    and any vehicle in @vehicles { vehicle.trip is none and vehicle.stood_down is none }
}

pub spec fn Call.are_all_stood_down(self, second: Int) -> Bool {
  every vehicle in @vehicles { vehicle.is_stood_down(second) }
}

// A crew is out until its vehicle returns. If no return is posted, that's when the call is closed.
pub spec fn Call.is_away(self, trip: Trip, second: Int) -> Bool {
  trip.departed <= second
    and if trip.returned is some(returned) { second < returned } else { not @is_closed(second) }
}

pub spec fn Call.has_rider(self, member: Str) -> Bool {
  any vehicle in @vehicles { vehicle.trip is some(trip) and trip.crew.has(member) }
}

pub spec fn Call.has_out(self, member: Str, second: Int) -> Bool {
  any vehicle in @vehicles {
    vehicle.trip is some(trip) and trip.crew.has(member) and @is_away(trip, second)
  }
}

// Whether one of the member's trips begins in that second.
pub spec fn Call.takes_out(self, member: Str, second: Int) -> Bool {
  any vehicle in @vehicles {
    vehicle.trip is some(trip)
      and trip.crew.has(member)
      and trip.departed == second
      and @is_away(trip, second)
  }
}

// Whether a recorded return ends one of the member's trips in that second. A close isn't a return.
pub spec fn Call.brings_back(self, member: Str, second: Int) -> Bool {
  any vehicle in @vehicles {
    vehicle.trip is some(trip)
      and trip.crew.has(member)
      and trip.departed < second
      and trip.returned == second
  }
}

// A call asks for a vehicle, and its events go: page, departure, and then return and close. A
// stand-down falls between the page and the close, both included.
pub spec fn Call.is_possible(self) -> Bool {
  @vehicles.size > 0 and not @is_closed(@paged - 1) and every vehicle in @vehicles {
    if vehicle.trip is some(trip) {
      @paged <= trip.departed
        and not @is_closed(trip.departed)
        and if trip.returned is some(returned) { trip.departed < returned }
    } else if vehicle.stood_down is some(at) {
      @paged <= at and not @is_closed(at - 1)
    }
  }
}

pub fn Call.is_in_order(self) -> Bool {
  claim if @vehicles.size > 0 { result == @is_possible() }

  if @closed is some(closed) and closed < @paged { return false }
  @trips().all(trip => @is_trip_in_order(trip))
    and @stand_downs().all(at => @paged <= at <= (@closed else at))
}

fn Call.is_trip_in_order(self, trip: Trip) -> Bool {
  @paged <= trip.departed
    and not (trip.returned is some(returned) and returned <= trip.departed)
    and not (@closed is some(closed) and closed <= trip.departed)
}

// The time that it takes to judge a call grows steeply with the different skills that it needs.
pub const max_skills = 60

pub fn Call.skill_count(self) -> Int {
  Set.of(@vehicles.flat_map(vehicle => vehicle.seats.flat_map(seat => seat.skills))).size
}

pub fn Call.trips(self) -> List<Trip> { @vehicles.filter_map(vehicle => vehicle.trip) }

fn Call.stand_downs(self) -> List<Int> { @vehicles.filter_map(vehicle => vehicle.stood_down) }

pub fn Call.time_out(self, trip: Trip) -> Span {
  claim every second: Int { result.has(second) == @is_away(trip, second) }

  Span { from: trip.departed, until: trip.returned else @closed }
}

// From the first departure until the last crew was back. Returns none if no vehicle has left.
pub fn Call.time_away(self) -> Span? {
  claim every vehicle in @vehicles {
    every second: Int {
      if vehicle.trip is some(trip) and @is_away(trip, second) {
        result is some(away) and away.has(second)
      }
    }
  }

  var away: Span? = none
  for vehicle in @vehicles {
    out = @time_out(vehicle.trip else continue)
    away = out.joined(away else out)
  }

  away
}

// Returns the last second at which a crew was still of use: the one when the last vehicle was
// settled, or the one before the call was closed if that's sooner. Returns none while a vehicle is
// still wanted.
pub fn Call.last_second(self) -> Int? {
  claim if @is_possible() { (result is none) == @is_open() }
  claim if @is_possible() and result is some(last) {
    every second: Int { @wants_crew(second) == (second <= last) }
  }

  settled = @vehicles.filter_map(vehicle => vehicle.trip?.departed else vehicle.stood_down)
  if settled.size == @vehicles.size and settled.max() != @closed { return settled.max() }
  @closed.map(closed => closed - 1)
}

// Nobody waits at the station for longer than this, though dispatch may forget to close the call.
const longest_wait = 24h

// A call with no crew counts as waiting for no longer than this.
const longest_failed_wait = 30m

// Returns the first second at which the call has lapsed.
pub fn Call.lapses_at(self) -> Int {
  claim every second: Int { @has_lapsed(second) == (second >= result) }

  @quiet_since() + longest_wait.seconds()
}

// Whether a crew is still looked for at `now`, if the call has had none.
pub fn Call.may_get_crew(self, now: Moment) -> Bool {
  claim if @is_possible() { result == (@is_open() and not @has_lapsed(now.seconds())) }

  @last_second() is none and now.seconds() < @lapses_at()
}

pub fn Call.is_stood_down_by(self, second: Int) -> Bool {
  claim result == @are_all_stood_down(second)

  @vehicles.all(vehicle => vehicle.stood_down is some(at) and at <= second)
}

// Whether all of its vehicles were stood down before it lapsed.
pub fn Call.was_stood_down(self) -> Bool {
  claim result == any second: Int { @are_all_stood_down(second) and not @has_lapsed(second) }

  @is_stood_down_by(@lapses_at() - 1)
}

// Returns the first second that doesn't count for the call, if it has no crew.
pub fn Call.cutoff(self) -> Int {
  claim every second: Int { @is_cut_off(second) == (second >= result) }

  @quiet_since() + longest_failed_wait.seconds()
}

// The page, or else the latest departure.
fn Call.quiet_since(self) -> Int {
  var latest = @paged
  for vehicle in @vehicles {
    if vehicle.trip is some(trip) { latest = max(latest, trip.departed) }
  }

  latest
}
