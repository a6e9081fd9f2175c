// Replays a call with one more qualification for one person, to see how much sooner it would have
// had a crew. Everyone arrives and departs just as they did.
import ./seating
import ./spans { Span }
import ./turnout { Person, Qualification, Turnout }

pub data Saving { member: Text, skill: Text, seconds: Int }

// Returns each qualification that would have given the call a crew sooner than `ready`, or given it
// one at all. One that only completes the crew as the last vehicle leaves saves 0 seconds.
pub fn find(turnout: Turnout, ready: Int?) -> List<Saving> {
  // No qualification is said to save more time than the call waited.
  claim every saving in result {
    0 <= saving.seconds <= turnout.wait_end(ready) - turnout.paged
  }

  (end, limit) = (turnout.wait_end(ready), ready else turnout.last + 1)
  var found = List<Saving>(), credited = Set<(Int, Text)>(), at = turnout.paged
  while at < limit {
    for skill in turnout.skills() {
      // Teaching a skill to one person can't do better than not needing it at all.
      if turnout.needing_only(other => other != skill).crew_at(at) is none { continue }

      fits = turnout.fits_at(at)
      for position, person in turnout.people {
        if credited.has((position, skill)) { continue }
        if completes_crew(turnout, fits, position, trained(person, skill), at) {
          credited.add((position, skill))
          found.push(Saving { member: person.name, skill, seconds: end - at })
        }
      }
    }

    at = turnout.next_change(at, limit)
  }

  found
}

fn trained(person: Person, skill: Str) -> Person {
  extra = Qualification { skill, valid: Span { from: Int.min_value() } }
  Person { ..person, qualifications: person.qualifications + [extra] }
}

// Whether there's a crew at a second that had none, with `person` in place of the one at
// `position`. Only that person's part of `fits` is worked out again.
fn completes_crew(
  turnout: Turnout,
  fits: [List<Bool>],
  position: Int,
  person: Person,
  second: Int,
) -> Bool {
  proved require every row in fits { row.size == turnout.people.size }

  gained = List
    .filled_by(fits.size, seat => seat)
    .filter(seat => not fits[seat][position] and person.fits(turnout.seats[seat], second))
  if gained.is_empty() { return false }

  var with_person = copy fits
  for seat in gained { with_person[seat][position] = true }
  seating.find(with_person, turnout.people.size) is not none
}
