// Replays a call with one more qualification for one person, to see how much sooner it would have
// had a crew. Everyone arrives and departs just as they did.
import ./spans { Span }
import ./turnout { Qualification, Turnout }

pub data Saving { member: Text, skill: Text, seconds: Int }

// Returns each qualification that would have given the call a crew sooner than `ready`, or given it
// one at all. One that only completes the crew as the last vehicle leaves saves 0 seconds.
pub fn find(turnout: Turnout, ready: Int?) -> List<Saving> {
  // No qualification is said to save more time than the call waited.
  claim every saving in result {
    0 <= saving.seconds <= turnout.wait_end(ready) - turnout.paged
  }

  end = turnout.wait_end(ready)
  var replay = copy turnout, found = List<Saving>()
  if ready is some(second) { replay.last = second - 1 }
  for skill in turnout.skills() {
    // Teaching a skill to one person can't do better than not needing it at all. That rules out
    // most skills, and most of the wait for the others.
    replay.paged = turnout.paged
    soonest = replay.needing_only(other => other != skill).first_crew() else continue
    replay.paged = soonest.at

    for position, person in turnout.people {
      replay.people[position].qualifications.push(Qualification {
        skill,
        valid: Span { from: Int.min_value() },
      })

      if replay.first_crew() is some(crew) {
        found.push(Saving { member: person.name, skill, seconds: end - crew.at })
      }

      _ = replay.people[position].qualifications.pop()
    }
  }

  found
}
