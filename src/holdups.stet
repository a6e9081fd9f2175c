// Says what a call was short of, for each second that it waited.
import json { Json }
import ./turnout { Turnout }

// Each second of a wait is short of either people or skills. One that's short of skills counts
// toward each skill that was missing, so `by_skill` needn't add up to `short_of_skills`.
pub data Holdup {
  short_of_people: Int = 0,
  short_of_skills: Int = 0,
  by_skill: Map<Text, Int> = Map(),
}

pub fn Holdup.add(edit self, other: Holdup) {
  @short_of_people += other.short_of_people
  @short_of_skills += other.short_of_skills
  for skill, seconds in other.by_skill { @by_skill.get_or_insert(skill, 0) += seconds }
}

pub data HoldupView is Json {
  short_of_people_seconds: Int,
  short_of_skills_seconds: Int,
  missing_skills: List<MissingSkill>,
}

pub data MissingSkill { skill: Text, seconds: Int }

// The skill that was missing for longest comes first.
pub fn Holdup.view(self) -> HoldupView {
  missing = @by_skill.map((skill, seconds) => MissingSkill { skill, seconds })
  HoldupView {
    short_of_people_seconds: @short_of_people,
    short_of_skills_seconds: @short_of_skills,
    missing_skills: missing.sorted_by(entry => (-entry.seconds, entry.skill[..])),
  }
}

// `ready` is the turnout's ready time, if it has one.
pub fn find(turnout: Turnout, ready: Int?) -> Holdup {
  proved require turnout.is_ready_time(ready)

  // Each second of the wait is counted once.
  claim result.short_of_people >= 0 and result.short_of_skills >= 0
  claim result.short_of_people + result.short_of_skills
    == max(turnout.waited_until(ready) - turnout.paged, 0)

  // No skill is blamed that no seat needs.
  claim every skill, _ in result.by_skill { turnout.needs(skill) }

  // The time that was short of skills is all put down to some skill.
  claim result.by_skill.values().sum() >= result.short_of_skills

  end = turnout.wait_end(ready)
  var holdup = Holdup {}, at = turnout.paged
  while at < end {
    invariant holdup.short_of_people + holdup.short_of_skills == at - turnout.paged

    next = turnout.next_change(at, end)
    if has_crew(turnout, at, _ => false) {
      holdup.short_of_skills += next - at
      for skill in turnout.skills() {
        if is_missing(turnout, at, skill) { holdup.by_skill.get_or_insert(skill, 0) += next - at }
      }
    } else {
      holdup.short_of_people += next - at
    }

    at = next
  }

  holdup
}

// A skill is missing if too few have it, even when no other skill is asked for. It's also missing
// if there'd be a crew without it, as when the only driver is the only officer too.
fn is_missing(turnout: Turnout, second: Int, skill: Str) -> Bool {
  not has_crew(turnout, second, other => other == skill)
    or has_crew(turnout, second, other => other != skill)
}

fn has_crew(turnout: Turnout, second: Int, is_needed: fn(Str) -> Bool) -> Bool {
  turnout.needing_only(is_needed).crew_at(second) is not none
}
