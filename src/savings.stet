// Replays a call with one more qualification for one person, to see how much sooner it would have
// had a crew. Everyone arrives and departs just as they did.
part proofs/savings

import ./muster {
  CallSeat, HeldSkill, Muster, Person, may_sit, same_seats_needing_only, same_seats_while_steady,
  still_needed,
}
import ./seating
import ./spans { Span }

pub data Saving { member: Text, skill: Text, seconds: Int }

// The rules for a crew, as they'd be if `member` had always had the skill `taught`.

spec fn would_qualify(person: Person, taught: Str, seat: CallSeat, second: Int) -> Bool {
  every skill in seat.skills {
    skill == taught
      or any held in person.qualifications { held.skill == skill and held.valid.has(second) }
  }
}

spec fn could_sit(person: Person, member: Str, taught: Str, seat: CallSeat, second: Int) -> Bool {
  if person.name != member {
    may_sit(person, seat, second)
  } else if seat.departure is some(left) and left.at <= second {
    left.crew.has(person.name) and would_qualify(person, taught, seat, left.at)
  } else {
    (any stay in person.stays { stay.has(second) })
      and (every trip in person.trips { not trip.has(second) })
      and would_qualify(person, taught, seat, second)
  }
}

spec fn would_be_crew(muster: Muster, member: Str, taught: Str, second: Int, crew: [Int]) -> Bool {
  needed = still_needed(muster.seats, second)
  crew.size == needed.size
    and crew.size > 0
    and (every seat, person in crew {
      0 <= person < muster.people.size
        and could_sit(muster.people[person], member, taught, needed[seat], second)
    })
    and every a in 0..crew.size {
      every b in 0..a { crew[a] != crew[b] }
    }
}

pub spec fn would_have_crew(muster: Muster, member: Str, taught: Str, second: Int) -> Bool {
  any crew: List<Int> { would_be_crew(muster, member, taught, second, crew) }
}

pub spec fn would_be_ready_at(muster: Muster, member: Str, taught: Str, first: Int) -> Bool {
  first >= muster.paged
    and would_have_crew(muster, member, taught, first)
    and every second in muster.paged..first { not would_have_crew(muster, member, taught, second) }
}

pub spec fn is_listed(savings: [Saving], member: Str, skill: Str) -> Bool {
  any saving in savings { saving.member == member and saving.skill == skill }
}

pub spec fn has_no_repeats(savings: [Saving]) -> Bool {
  every a in 0..savings.size {
    every b in 0..a {
      savings[a].member != savings[b].member or savings[a].skill != savings[b].skill
    }
  }
}

// Returns each qualification that would have given the call a crew sooner than `ready`, or given it
// one at all before its cutoff. One that only completes the crew as the last vehicle leaves or is
// stood down saves 0 seconds.
pub fn find(muster: Muster, ready: Int?) -> List<Saving> {
  proved require muster.lists_everyone_once() and muster.is_ready_time(ready)

  // Each saving is exact: the call would have been ready that long before its wait ended.
  claim every saving in result {
    first = muster.waited_until(ready) - saving.seconds
    first < muster.helped_until(ready)
      and would_be_ready_at(muster, saving.member, saving.skill, first)
  }

  // No qualification that would have helped is left out, and none is counted twice.
  claim misses_none(muster, result, muster.helped_until(ready))
  claim has_no_repeats(result)

  // No qualification is said to save more time than the call waited.
  claim every saving in result {
    0 <= saving.seconds <= muster.waited_until(ready) - muster.paged
  }

  (end, limit) = (muster.wait_end(ready), ready else min(muster.last + 1, muster.cutoff))
  var found = List<Saving>(), credited = Set<(Text, Text)>(), at = muster.paged
  while at < limit {
    invariant at >= muster.paged and are_exact(muster, found, credited, end, limit)
    invariant misses_none(muster, found, at)

    skills = muster.skills_at(at)
    for done, skill in skills {
      invariant are_exact(muster, found, credited, end, limit)
      invariant misses_none(muster, found, at)
      invariant every i in 0..done { has_all_pupils(muster, found, skills[i], at) }

      // Teaching a skill to one person can't do better than not needing it at all.
      if not has_crew_without(muster, skill, at) { continue }

      (seats, fits) = (muster.seats_at(at), muster.fits_at(at))
      for position, person in muster.people {
        invariant are_exact(muster, found, credited, end, limit)
        invariant misses_none(muster, found, at)
        invariant every i in 0..done { has_all_pupils(muster, found, skills[i], at) }
        invariant every i in 0..position {
          if would_have_crew(muster, muster.people[i].name, skill, at) {
            is_listed(found, muster.people[i].name, skill)
          }
        }

        if credited.has((person.name, skill)) { continue }
        if completes_crew(muster, seats, fits, position, skill, at) {
          credited.add((person.name, skill))
          found.push(Saving { member: person.name, skill, seconds: end - at })
        }
      }
    }

    next = muster.next_change(at, limit)
    proof nothing_is_skipped(muster, found, at, next)
    at = next
  }

  found
}

pub spec fn misses_none(muster: Muster, savings: [Saving], until: Int) -> Bool {
  every member: Text {
    every skill: Text {
      every second in muster.paged..until {
        if would_have_crew(muster, member, skill, second) { is_listed(savings, member, skill) }
      }
    }
  }
}

fn has_crew_without(muster: Muster, skill: Str, second: Int) -> Bool {
  claim if not result {
    every member: Text { not would_have_crew(muster, member, skill, second) }
  }

  relaxed = muster.needing_only(other => other != skill)
  proof same_seats_needing_only(muster, second, other => other != skill)
  prove every member: Text {
    every crew: List<Int> {
      if would_be_crew(muster, member, skill, second, crew) { relaxed.is_crew(second, crew) }
    }
  }

  relaxed.crew_at(second) is not none
}

fn trained(person: Person, skill: Str) -> Person {
  claim every seat: CallSeat {
    every second: Int {
      may_sit(result, seat, second) == could_sit(person, person.name, skill, seat, second)
    }
  }

  extra = HeldSkill { skill, valid: Span { from: Int.min_value() } }
  Person { ..person, qualifications: person.qualifications + [extra] }
}

// Whether there's a crew at a second that had none, if the person at `position` had `skill`. Only
// that person's part of `fits` is worked out again.
fn completes_crew(
  muster: Muster,
  seats: [CallSeat],
  fits: [List<Bool>],
  position: Int,
  skill: Str,
  second: Int,
) -> Bool {
  proved require muster.lists_everyone_once() and 0 <= position < muster.people.size
  proved require seats == still_needed(muster.seats, second)
  proved require muster.is_grid(fits, second) and muster.has_no_crew(second)
  claim result == would_have_crew(muster, muster.people[position].name, skill, second)

  person = trained(muster.people[position], skill)
  gained = List
    .filled_by(fits.size, seat => seat)
    .filter(seat => not fits[seat][position] and person.fits(seats[seat], second))
  spec member = muster.people[position].name
  if gained.is_empty() {
    prove every crew: List<Int> {
      if would_be_crew(muster, member, skill, second, crew) { muster.is_crew(second, crew) }
    }

    return false
  }

  var with_person = copy fits
  for done, seat in gained {
    invariant with_person.size == fits.size and every at, row in with_person {
      row.size == muster.people.size and every other, is_fit in row {
        is_fit == (fits[at][other] or (other == position and gained[..done].has(at)))
      }
    }

    with_person[seat][position] = true
  }

  prove is_grid_if_taught(muster, member, skill, second, with_person)
  prove every crew: List<Int> {
    seating.is_seating(with_person, crew) == would_be_crew(muster, member, skill, second, crew)
  }

  seating.find(with_person, muster.people.size) is not none
}
