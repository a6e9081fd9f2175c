// The training report, which ranks each person and skill by the time that it would have saved.
import json { Json }
import zone { Zone }
import ../records { has_skill }
import ../savings
import ../state { State }
import ./learners { can_learn }
import ./periods { Period, visit_calls }

// `best` is the first of `qualifications`. Each of those is judged by itself, so their savings
// don't add up.
pub data TrainingReport {
  calls: Int,
  still_waiting: Int,
  best: Candidate?,
  qualifications: List<Candidate>,
}

pub TrainingReport is Json { writes_null = true }

// `calls_completed` counts those of `calls_helped` that never had a crew.
pub data Candidate {
  member: Text,
  skill: Text,
  minutes_saved: Minutes,
  seconds_saved: Int,
  calls_helped: Int,
  calls_completed: Int,
}

pub type Minutes = Decimal(1)

type Total { seconds: Int = 0, helped: Int = 0, completed: Int = 0 }

pub fn by_qualification(state: State, period: Period, now: Moment, local: Zone) -> TrainingReport {
  claim is_ranked(result.qualifications) and result.best == result.qualifications.first()
  claim every it in result.qualifications { is_rounded(it) }

  // The chief is never told to teach someone a skill that they hold.
  claim every it in result.qualifications {
    not has_skill(state, local, it.member, it.skill, now.seconds())
  }

  var totals = Map<Text, Map<Text, Total>>(), calls = 0  // by member and then skill
  still_waiting = visit_calls(state, period, now, local, (_, muster, ready) => {
    calls += 1
    for saving in savings.find(muster, ready) {
      edit total = totals.get_or_insert(saving.member, Map()).get_or_insert(saving.skill, Total {})
      total.seconds += saving.seconds
      total.helped += 1
      if ready is none { total.completed += 1 }
    }
  })

  var candidates = List<Candidate>()
  for member, own in totals { candidates.append(teachable(state, member, own, now, local)) }
  ranked = rank(candidates)
  TrainingReport { calls, still_waiting, best: ranked.first(), qualifications: ranked }
}

fn teachable(
  state: State,
  member: Str,
  totals: Map<Text, Total>,
  now: Moment,
  local: Zone,
) -> List<Candidate> {
  claim every it in result {
    is_rounded(it) and not has_skill(state, local, it.member, it.skill, now.seconds())
  }

  totals.filter_map((skill, total) => if can_learn(state, member, skill, now, local) {
    candidate(member, skill, total)
  } else {
    none
  })
}

fn candidate(member: Str, skill: Str, total: Total) -> Candidate {
  claim is_rounded(result)

  Candidate {
    member,
    skill,
    minutes_saved: rounded_minutes(total.seconds),
    seconds_saved: total.seconds,
    calls_helped: total.helped,
    calls_completed: total.completed,
  }
}

// A tenth of a minute is 6 seconds. Adding half of that first rounds to the nearest, with a half
// going up.
fn rounded_minutes(seconds: Int) -> Minutes { Minutes.units((seconds + 3) / 6) }

// Whether the minutes are the seconds to the nearest tenth of a minute, with a half rounded up.
pub spec fn is_rounded(it: Candidate) -> Bool {
  if it.seconds_saved >= 0 { -3 < 6 * it.minutes_saved.units - it.seconds_saved <= 3 }
}

fn rank(candidates: [Candidate]) -> List<Candidate> {
  claim is_permutation(result, candidates) and is_ranked(result)

  candidates.sorted_by(it => (-it.seconds_saved, -it.calls_completed, it.member[..], it.skill[..]))
}

pub spec fn is_ranked(candidates: [Candidate]) -> Bool {
  every later in 0..candidates.size {
    every earlier in 0..later { not outranks(candidates[later], candidates[earlier]) }
  }
}

spec fn outranks(a: Candidate, b: Candidate) -> Bool {
  if a.seconds_saved != b.seconds_saved { return a.seconds_saved > b.seconds_saved }
  if a.calls_completed != b.calls_completed { return a.calls_completed > b.calls_completed }
  if a.member != b.member { a.member < b.member } else { a.skill < b.skill }
}
