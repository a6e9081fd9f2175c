// Turns a member's dated qualifications into the seconds in which they held each skill.
import zone { Zone }
import ./muster { HeldSkill }
import ./records { has_skill }
import ./spans { Span }
import ./state { State }
import ./times

// Whether `found` gives this member each of these skills just when the records do, within `period`.
pub spec fn are_held_by(
  state: State,
  name: Str,
  skills: Set<Text>,
  period: Span,
  local: Zone,
  found: [HeldSkill],
) -> Bool {
  opaque
  every skill in skills {
    every second: Int {
      if period.has(second) {
        has_skill(state, local, name, skill, second)
          == any held in found { held.skill == skill and held.valid.has(second) }
      }
    }
  }
}

// Returns the member's qualifications that are for one of `skills`, and were valid at some time in
// `period`.
pub fn find(
  state: State,
  name: Str,
  skills: Set<Text>,
  period: Span,
  local: Zone,
) -> List<HeldSkill> {
  claim are_held_by(state, name, skills, period, local, result)

  var found = List<HeldSkill>()
  for row in state.qualifications.all().under(name) {
    invariant every kept in found {
      every second: Int {
        if kept.valid.has(second) { has_skill(state, local, name, kept.skill, second) }
      }
    }

    invariant every key: Text {
      if state.qualifications.row((name, key)) is some(held)
          and not _rest.rows_left().has((name, key))
          and skills.has(held.skill) {
        valid = times.days(held.valid_from, held.valid_through, local)
        if valid.overlaps(period) {
          any kept in found { kept.skill == held.skill and kept.valid == valid }
        }
      }
    }

    held = row.value()
    prove state.qualifications.row((name, row.key().1)) == held
    if not skills.has(held.skill) { continue }
    valid = times.days(held.valid_from, held.valid_through, local)
    if valid.overlaps(period) { found.push(HeldSkill { skill: held.skill, valid }) }
  }

  found
}
