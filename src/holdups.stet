// Says what a call was short of, for each second that it waited.
import json { Json }
import ./muster { Muster, same_seats_needing_only, still_needed }

// Each second of a wait is short of either people or skills. One that's short of skills counts
// toward each skill that was missing, so `by_skill` needn't add up to `short_of_skills`.
pub data Holdup {
  short_of_people: Int = 0,
  short_of_skills: Int = 0,
  by_skill: Map<Text, Int> = Map(),
}

pub fn Holdup.add(edit self, other: Holdup) {
  @short_of_people += other.short_of_people
  @short_of_skills += other.short_of_skills
  for skill, seconds in other.by_skill { @by_skill.get_or_insert(skill, 0) += seconds }
}

pub data HoldupView is Json {
  short_of_people_seconds: Int,
  short_of_skills_seconds: Int,
  missing_skills: List<MissingSkill>,
}

pub data MissingSkill { skill: Text, seconds: Int }

// The skill that was missing for longest comes first.
pub fn Holdup.view(self) -> HoldupView {
  missing = @by_skill.map((skill, seconds) => MissingSkill { skill, seconds })
  HoldupView {
    short_of_people_seconds: @short_of_people,
    short_of_skills_seconds: @short_of_skills,
    missing_skills: missing.sorted_by(entry => (-entry.seconds, entry.skill[..])),
  }
}

// `ready` is the muster's ready time, if it has one.
pub fn find(muster: Muster, ready: Int?) -> Holdup {
  proved require muster.is_ready_time(ready)

  // Each second of the wait is counted once.
  claim result.short_of_people >= 0 and result.short_of_skills >= 0
  claim result.short_of_people + result.short_of_skills
    == max(muster.waited_until(ready) - muster.paged, 0)

  // No skill is blamed that no seat needs.
  claim every skill, _ in result.by_skill { muster.needs(skill) }

  // The time that was short of skills is all put down to some skill.
  claim result.by_skill.values().sum() >= result.short_of_skills

  end = muster.wait_end(ready)
  var holdup = Holdup {}, at = muster.paged
  while at < end {
    invariant holdup.short_of_people + holdup.short_of_skills == at - muster.paged
    invariant holdup.by_skill.values().sum() >= holdup.short_of_skills

    next = muster.next_change(at, end)
    if has_crew(muster, at, _ => false) {
      holdup.short_of_skills += next - at
      for done, skill in missing_skills(muster, at) {
        invariant holdup.by_skill.values().sum()
          >= holdup.short_of_skills - if done == 0 { next - at } else { 0 }

        holdup.by_skill.get_or_insert(skill, 0) += next - at
      }
    } else {
      holdup.short_of_people += next - at
    }

    at = next
  }

  holdup
}

// The skills to blame for a second that had enough people, and no crew.
fn missing_skills(muster: Muster, second: Int) -> List<Text> {
  proved require muster.has_no_crew(second) and has_crew(muster, second, _ => false)
  claim not result.is_empty() and every skill in result { muster.needs(skill) }

  skills = muster.skills_at(second)
  missing = skills.filter(skill => is_missing(muster, second, skill))
  if not missing.is_empty() { return missing }

  // No one skill is the cause, so they conflict. Going both ways finds both sides of a conflict.
  forward = unmet_in_turn(muster, second, skills)
  prove not forward.is_empty() and skills.has(forward[0])
  backward = unmet_in_turn(muster, second, skills.reversed())
  skills.filter(skill => forward.has(skill) or backward.has(skill))
}

// Asks for one more of `skills` at a time, and returns those that would have left no crew. They
// aren't asked for again.
fn unmet_in_turn(muster: Muster, second: Int, skills: [Text]) -> List<Text> {
  proved require has_crew(muster, second, _ => false)
  claim every skill in result { skills.has(skill) }
  claim if result.is_empty() { has_crew(muster, second, skill => skills.has(skill)) }

  var met = List<Text>(), unmet = List<Text>()
  for done, skill in skills {
    invariant every it in unmet { skills.has(it) }
    invariant if unmet.is_empty() { met == skills[..done] }
    invariant has_crew(muster, second, other => met.has(other))

    if has_crew(muster, second, other => other == skill or met.has(other)) {
      met.push(skill)
    } else {
      unmet.push(skill)
    }
  }

  unmet
}

// A skill is missing if too few have it, even when no other skill is asked for. It's also missing
// if there'd be a crew without it, as when the only driver is the only officer too.
fn is_missing(muster: Muster, second: Int, skill: Str) -> Bool {
  not has_crew(muster, second, other => other == skill)
    or has_crew(muster, second, other => other != skill)
}

fn has_crew(muster: Muster, second: Int, is_needed: fn(Str) -> Bool) -> Bool {
  spec needs_all = every seat in still_needed(muster.seats, second) {
    every skill in seat.skills { is_needed(skill) }
  }

  claim if result and needs_all { not muster.has_no_crew(second) }

  relaxed = muster.needing_only(is_needed)
  crew = relaxed.crew_at(second) else return false
  prove if needs_all { muster.is_crew(second, crew) } by {
    same_seats_needing_only(muster, second, is_needed)
  }

  true
}
