// Who the training and turnout reports may suggest for a skill.
import zone { Zone }
import ../held_skills
import ../records { has_skill }
import ../spans { Span }
import ../state { State }

pub spec fn may_suggest(state: State, member: Str, skill: Str, now: Moment, local: Zone) -> Bool {
  state.members.row(member) is some(row)
    and row.is_active
    and not has_skill(state, local, member, skill, now.seconds())
}

// Someone who has left can't be trained, and nobody needs a skill that they hold today.
pub fn can_learn(state: State, member: Str, skill: Str, now: Moment, local: Zone) -> Bool {
  claim result == may_suggest(state, member, skill, now, local)

  state.members.get(member)?.is_active == true
    and not holds(state, member, skill, now.seconds(), local)
}

fn holds(state: State, name: Str, skill: Str, second: Int, local: Zone) -> Bool {
  claim result == has_skill(state, local, name, skill, second)

  period = Span { from: second, until: second + 1 }
  held_skills.find(state, name, Set.of(["{skill}"]), period, local)
    .any(held => held.skill == skill and held.valid.has(second))
}
