// A muster is one call's seats, and the people who could have filled them. This finds when it first
// had a complete crew. Times are whole seconds since 1970.
part proofs/muster

import ./seating
import ./spans { Span }

// All that decides whether a call had a crew, in the seconds from `paged` through `last`. If it
// had none, the seconds from `cutoff` on don't count toward its holdups or its savings.
pub data Muster { paged: Int, last: Int, cutoff: Int, seats: List<CallSeat>, people: List<Person> }

// `departure` and `stood_down` are those of the seat's vehicle.
pub data CallSeat {
  vehicle: Text,
  name: Text,
  skills: List<Text>,
  departure: Departure? = none,
  stood_down: Int? = none,
}

pub data Departure { at: Int, crew: List<Text> }

pub data Person {
  name: Text,
  stays: List<Span>,       // When they were at the station for this call.
  trips: List<Span> = [],  // When they were out on a vehicle, for this call or another.
  qualifications: List<HeldSkill> = [],
}

pub data HeldSkill { skill: Text, valid: Span }

// `people` has a position in the muster's people for each seat that's still needed `at` then.
pub data Crew { at: Int, people: List<Int> }

// The rules, in the words of the spec. The code below is proved to follow them.

pub spec fn is_qualified(person: Person, seat: CallSeat, second: Int) -> Bool {
  every skill in seat.skills {
    any held in person.qualifications { held.skill == skill and held.valid.has(second) }
  }
}

pub spec fn may_sit(person: Person, seat: CallSeat, second: Int) -> Bool {
  if seat.departure is some(left) and left.at <= second {
    left.crew.has(person.name) and is_qualified(person, seat, left.at)
  } else {
    (any stay in person.stays { stay.has(second) })
      and (every trip in person.trips { not trip.has(second) })
      and is_qualified(person, seat, second)
  }
}

// A seat is needed before the second of its vehicle's stand-down, and not from it on.
pub spec fn still_needed(seats: [CallSeat], second: Int) -> [CallSeat] {
  seats.filter(seat => not (seat.stood_down is some(at) and at <= second))
}

pub spec fn Muster.is_crew(self, second: Int, crew: [Int]) -> Bool {
  needed = still_needed(@seats, second)
  crew.size == needed.size
    and crew.size > 0
    and (every seat, person in crew {
      0 <= person < @people.size and may_sit(@people[person], needed[seat], second)
    })
    and every a in 0..crew.size {
      every b in 0..a { crew[a] != crew[b] }
    }
}

pub spec fn Muster.has_no_crew(self, second: Int) -> Bool {
  every crew: List<Int> { not @is_crew(second, crew) }
}

// Whether `ready` is the earliest second that had a crew, or none if no second had one.
pub spec fn Muster.is_ready_time(self, ready: Int?) -> Bool {
  (if ready is some(first) { @paged <= first <= @last and not @has_no_crew(first) })
    and every second in @paged..@crewless_until(ready) { @has_no_crew(second) }
}

pub spec fn Muster.crewless_until(self, ready: Int?) -> Int { ready else @last + 1 }

// A qualification counts for the call only if it would have given it a crew before this second.
pub spec fn Muster.helped_until(self, ready: Int?) -> Int { ready else min(@last + 1, @cutoff) }

pub spec fn CallSeat.is_settled(self, second: Int) -> Bool {
  (@departure is some(left) and left.at <= second) or (@stood_down is some(at) and at <= second)
}

// When the call stopped waiting: at `ready`, or else when its last vehicle left or was stood down,
// or its time ran out.
pub spec fn Muster.waited_until(self, ready: Int?) -> Int {
  if ready is some(first) { return first }
  is_still_here = any seat in @seats { not seat.is_settled(@last) }
  min(if is_still_here { @last + 1 } else { @last }, @cutoff)
}

pub spec fn Muster.lists_everyone_once(self) -> Bool {
  every a in 0..@people.size {
    every b in 0..a { @people[a].name != @people[b].name }
  }
}

pub spec fn Muster.needs(self, skill: Str) -> Bool {
  any seat in @seats { seat.skills.has(skill) }
}

pub spec fn Muster.needs_at(self, skill: Str, second: Int) -> Bool {
  any seat in still_needed(@seats, second) { seat.skills.has(skill) }
}

// Returns a crew at the earliest second that had one.
pub fn Muster.first_crew(self) -> Crew? {
  claim @is_ready_time(result?.at)
  claim if result is some(crew) {
    @paged <= crew.at <= @last and @is_crew(crew.at, crew.people)
  }

  claim if result is some(crew) {
    every second in @paged..crew.at { @has_no_crew(second) }
  }

  claim if result is none {
    every second in @paged..=@last { @has_no_crew(second) }
  }

  // Whatever the rules say, a call isn't ready with nobody, with too few people, or with a skill
  // that nobody has.
  claim if result is some(crew) { 0 < still_needed(@seats, crew.at).size <= @people.size } by {
    if result is some(crew) {
      pigeonhole_in_range(crew.people, person => person, 0, @people.size)
    }
  }

  claim if result is some(crew) {
    every seat in still_needed(@seats, crew.at) {
      every skill in seat.skills {
        any person in @people {
          any held in person.qualifications { held.skill == skill }
        }
      }
    }
  }

  var at = @paged
  while at <= @last {
    // The seconds that were skipped had no crew either, since nothing changed during them.
    invariant at >= @paged and every second in @paged..at { @has_no_crew(second) }

    if @crew_at(at) is some(people) { return Crew { at, people } }
    next = @next_change(at, @last + 1)
    proof same_seats_while_steady(self, at, next)
    at = next
  }

  none
}

pub fn Muster.crew_at(self, second: Int) -> List<Int>? {
  claim if result is some(crew) { @is_crew(second, crew) }
  claim if result is none { @has_no_crew(second) }

  fits = @fits_at(second)
  if fits.is_empty() { return none }
  seating.find(fits, @people.size)
}

pub fn Muster.seats_at(self, second: Int) -> List<CallSeat> {
  claim result == still_needed(@seats, second)

  @seats.filter(seat => seat.is_needed(second))
}

fn CallSeat.is_needed(self, second: Int) -> Bool { second < (@stood_down else return true) }

pub spec fn Muster.is_grid(self, fits: [List<Bool>], second: Int) -> Bool {
  needed = still_needed(@seats, second)
  fits.size == needed.size and every seat, row in fits {
    row.size == @people.size
      and every person, is_fit in row { is_fit == may_sit(@people[person], needed[seat], second) }
  }
}

// Says for each seat that's still needed, and each person, whether they could take it.
pub fn Muster.fits_at(self, second: Int) -> List<List<Bool>> {
  claim @is_grid(result, second)

  // This is the reports' inner loop, so it doesn't copy the seats as `seats_at` would.
  @seats.filter_map(seat => if seat.is_needed(second) {
    @people.map(person => person.fits(seat, second))
  } else {
    none
  })
}

pub fn Muster.wait_end(self, ready: Int?) -> Int {
  claim result == @waited_until(ready)

  are_all_settled = @seats.all(seat => {
    not seat.is_needed(@last) or (seat.departure is some(left) and left.at <= @last)
  })

  ready else min(if are_all_settled { @last } else { @last + 1 }, @cutoff)
}

// Each skill of the seats that are still needed, once, in the seats' order.
pub fn Muster.skills_at(self, second: Int) -> List<Text> {
  claim every skill: Text { result.has(skill) == @needs_at(skill, second) }

  Set.of(@seats.flat_map(seat => if seat.is_needed(second) { seat.skills } else { [] })).keys()
}

// This muster as it would be if its seats didn't need the other skills.
pub fn Muster.needing_only(self, is_needed: fn(Str) -> Bool) -> Muster {
  Muster {
    ..self,
    seats: @seats.map(seat => CallSeat {
      ..seat,
      skills: seat.skills.filter(skill => is_needed(skill)),
    }),
  }
}

// Returns the first second after `after` at which anything changes, or `limit` if that's sooner.
pub fn Muster.next_change(self, after: Int, limit: Int) -> Int {
  proved require after < limit
  claim after < result <= limit and @is_steady(after, result)

  var next = limit
  for seat in @seats {
    if seat.departure is some(left) and left.at > after { next = min(next, left.at) }
    if seat.stood_down is some(at) and at > after { next = min(next, at) }
  }

  for person in @people { next = person.next_change(after, next) }
  next
}

fn Person.next_change(self, after: Int, limit: Int) -> Int {
  proved require after < limit
  claim after < result <= limit and @is_steady(after, result)

  var next = limit
  for stay in @stays { next = stay.next_change(after, next) }
  for trip in @trips { next = trip.next_change(after, next) }
  for held in @qualifications { next = held.valid.next_change(after, next) }
  next
}

pub fn Person.fits(self, seat: CallSeat, second: Int) -> Bool {
  claim result == may_sit(self, seat, second)

  // A vehicle that has left is judged as it left.
  if seat.departure is some(left) and left.at <= second {
    return left.crew.has(@name) and @holds_all(seat.skills, left.at)
  }

  @stays.any(stay => stay.has(second))
    and not @trips.any(trip => trip.has(second))
    and @holds_all(seat.skills, second)
}

fn Person.holds_all(self, skills: [Text], second: Int) -> Bool {
  skills.all(skill => @qualifications.any(held => held.valid.has(second) and held.skill == skill))
}
