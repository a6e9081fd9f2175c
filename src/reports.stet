// The chief's reports. They're worked out from the records on each request, so a correction shows
// at once.
import error
import json { Json }
import settings
import time { Date }
import zone { Zone }
import server/http { Request, SignedIn }
import server/verbs { Verbs }
import ./access
import ./calls { Call }
import ./held_skills
import ./history
import ./hours { HourView, Week }
import ./muster { Muster }
import ./records { has_skill }
import ./savings
import ./spans { Span }
import ./state { database, State }
import ./targets { Group, Groups, GroupView, Rescue }
import ./times

pub fn add_routes(edit router: http.Router<Text>) {
  // These replay every call, so they get longer, and give way to a call that's being posted.
  router.with(http.Options { time_limit: 120s, priority: :low }, group => {
    group.read("GET /reports/hours", show_hours)
    group.read("GET /reports/training", show_training)
    group.read("GET /reports/turnout", show_turnout)
  })
}

const before_any_call = Date { year: 1969, month: 12, day: 31 }

// The calls that were paged on these days, by the station's clock.
pub data Period { from: Date? = none, through: Date? = none }
  where not (from is some(first) and through is some(last) and last < first)

// A Period isn't read from the query itself, since the library would put "it" before its message.
data Dates is http.Query { from: Date?, through: Date? }

fn Dates.period(self) -> Period {
  if @from is some(first) and @through is some(last) and last < first {
    fail error.bad_request("the through date can't be before the from date")
  }

  Period { from: @from, through: @through }
}

// Calls `visit` with each call of the period whose wait is over, and its ready time if it has one.
// Returns how many are still waiting.
inline fn visit_calls(
  state: State,
  period: Period,
  now: Moment,
  local: Zone,
  visit: fn(Call, Muster, Int?),
) -> Int {
  days = times.days(period.from else before_any_call, period.through, local)
  var still_waiting = 0
  for row in state.calls.all_by(it => it.paged).from(days.from).before(days.until) {
    call = row.value()
    muster = history.muster_of(state, row.key(), call, now, local)
    ready = muster.first_crew()?.at
    if ready is none and call.may_get_crew(now) {
      still_waiting += 1
    } else {
      visit(call, muster, ready)
    }
  }

  still_waiting
}

pub data HoursReport is Json { calls: Int, still_waiting: Int, hours: List<HourView> }

fn show_hours(caller: SignedIn<Text>, request: Request, dates: Dates) -> HoursReport {
  period = dates.period()
  (now, local) = (Clock.now(), settings.Given<Zone>.get())
  database.read(request, state => {
    access.permit(state, caller.id, :chief)
    by_hour(state, period, now, local)
  })
}

pub fn by_hour(state: State, period: Period, now: Moment, local: Zone) -> HoursReport {
  var week = Week.new()
  still_waiting = visit_calls(state, period, now, local, (call, muster, ready) => {
    week.add(local.to_local(Moment.from_seconds(call.paged)), muster, ready, call.was_stood_down())
  })

  hours = week.view()
  HoursReport { calls: hours.sum(hour => hour.calls), still_waiting, hours }
}

// `best` is the first of `qualifications`. Each of those is judged by itself, so their savings
// don't add up.
pub data TrainingReport {
  calls: Int,
  still_waiting: Int,
  best: Candidate?,
  qualifications: List<Candidate>,
}

pub TrainingReport is Json { writes_null = true }

// `calls_completed` counts those of `calls_helped` that never had a crew.
pub data Candidate {
  member: Text,
  skill: Text,
  minutes_saved: Minutes,
  seconds_saved: Int,
  calls_helped: Int,
  calls_completed: Int,
}

pub type Minutes = Decimal(1)

type Total { seconds: Int = 0, helped: Int = 0, completed: Int = 0 }

fn show_training(caller: SignedIn<Text>, request: Request, dates: Dates) -> TrainingReport {
  period = dates.period()
  (now, local) = (Clock.now(), settings.Given<Zone>.get())
  database.read(request, state => {
    access.permit(state, caller.id, :chief)
    by_qualification(state, period, now, local)
  })
}

pub fn by_qualification(state: State, period: Period, now: Moment, local: Zone) -> TrainingReport {
  claim is_ranked(result.qualifications) and result.best == result.qualifications.first()
  claim every it in result.qualifications { is_rounded(it) }

  // The chief is never told to teach someone a skill that they hold.
  claim every it in result.qualifications {
    not has_skill(state, local, it.member, it.skill, now.seconds())
  }

  var totals = Map<Text, Map<Text, Total>>(), calls = 0  // by member and then skill
  still_waiting = visit_calls(state, period, now, local, (_, muster, ready) => {
    calls += 1
    for saving in savings.find(muster, ready) {
      edit total = totals.get_or_insert(saving.member, Map()).get_or_insert(saving.skill, Total {})
      total.seconds += saving.seconds
      total.helped += 1
      if ready is none { total.completed += 1 }
    }
  })

  var candidates = List<Candidate>()
  for member, own in totals { candidates.append(teachable(state, member, own, now, local)) }
  ranked = rank(candidates)
  TrainingReport { calls, still_waiting, best: ranked.first(), qualifications: ranked }
}

// Someone who has left can't be trained, and nobody needs a skill that they hold today.
fn can_learn(state: State, member: Str, skill: Str, now: Moment, local: Zone) -> Bool {
  claim result == may_suggest(state, member, skill, now, local)

  state.members.get(member)?.is_active == true
    and not holds(state, member, skill, now.seconds(), local)
}

fn holds(state: State, name: Str, skill: Str, second: Int, local: Zone) -> Bool {
  claim result == has_skill(state, local, name, skill, second)

  period = Span { from: second, until: second + 1 }
  held_skills.find(state, name, Set.of(["{skill}"]), period, local)
    .any(held => held.skill == skill and held.valid.has(second))
}

spec fn may_suggest(state: State, member: Str, skill: Str, now: Moment, local: Zone) -> Bool {
  state.members.row(member) is some(row)
    and row.is_active
    and not has_skill(state, local, member, skill, now.seconds())
}

fn teachable(
  state: State,
  member: Str,
  totals: Map<Text, Total>,
  now: Moment,
  local: Zone,
) -> List<Candidate> {
  claim every it in result {
    is_rounded(it) and not has_skill(state, local, it.member, it.skill, now.seconds())
  }

  totals.filter_map((skill, total) => if can_learn(state, member, skill, now, local) {
    candidate(member, skill, total)
  } else {
    none
  })
}

fn rank(candidates: [Candidate]) -> List<Candidate> {
  claim is_permutation(result, candidates) and is_ranked(result)

  candidates.sorted_by(it => (-it.seconds_saved, -it.calls_completed, it.member[..], it.skill[..]))
}

pub spec fn is_ranked(candidates: [Candidate]) -> Bool {
  every later in 0..candidates.size {
    every earlier in 0..later { not outranks(candidates[later], candidates[earlier]) }
  }
}

spec fn outranks(a: Candidate, b: Candidate) -> Bool {
  if a.seconds_saved != b.seconds_saved { return a.seconds_saved > b.seconds_saved }
  if a.calls_completed != b.calls_completed { return a.calls_completed > b.calls_completed }
  if a.member != b.member { a.member < b.member } else { a.skill < b.skill }
}

// Whether the minutes are the seconds to the nearest tenth of a minute, with a half rounded up.
pub spec fn is_rounded(it: Candidate) -> Bool {
  if it.seconds_saved >= 0 { -3 < 6 * it.minutes_saved.units - it.seconds_saved <= 3 }
}

fn candidate(member: Str, skill: Str, total: Total) -> Candidate {
  claim is_rounded(result)

  Candidate {
    member,
    skill,
    minutes_saved: Minutes.units((total.seconds + 3) / 6),
    seconds_saved: total.seconds,
    calls_helped: total.helped,
    calls_completed: total.completed,
  }
}

type Target = Int where 1 <= it <= 1_200  // in seconds after the page
data Goal is http.Query { target: Target }

pub data TurnoutReport is Json {
  target: Int,
  still_waiting: Int,
  total: GroupView,
  weekday_days: GroupView,
  weekday_nights: GroupView,
  weekends: GroupView,
}

fn show_turnout(
  caller: SignedIn<Text>,
  request: Request,
  dates: Dates,
  goal: Goal,
) -> TurnoutReport {
  period = dates.period()
  (now, local) = (Clock.now(), settings.Given<Zone>.get())
  database.read(request, state => {
    access.permit(state, caller.id, :chief)
    by_target(state, period, goal.target, now, local)
  })
}

fn by_target(
  state: State,
  period: Period,
  target: Target,
  now: Moment,
  local: Zone,
) -> TurnoutReport {
  spec parts = [result.weekday_days, result.weekday_nights, result.weekends]
  claim result.total.calls == parts.sum(it => it.calls)
    and result.total.met == parts.sum(it => it.met)
  claim result.total.missed == parts.sum(it => it.missed)
  claim result.total.excused == parts.sum(it => it.excused)

  var groups = Groups.new()
  still_waiting = visit_calls(state, period, now, local, (call, muster, ready) => {
    paged = local.to_local(Moment.from_seconds(call.paged))
    groups.add(paged, targets.judge(call, muster, ready, target))
  })

  TurnoutReport {
    target,
    still_waiting,
    total: view_group(state, groups.total, now, local),
    weekday_days: view_group(state, groups.weekday_days, now, local),
    weekday_nights: view_group(state, groups.weekday_nights, now, local),
    weekends: view_group(state, groups.weekends, now, local),
  }
}

fn view_group(state: State, group: Group, now: Moment, local: Zone) -> GroupView {
  claim if result.best is some(best) {
    group.rescued.get((best.member, best.skill)) == best.calls_rescued
      and may_suggest(state, best.member, best.skill, now, local)
  }

  // No other that could be suggested rescued more, or as many with a name that comes sooner.
  claim every pair, calls in group.rescued {
    if may_suggest(state, pair.0, pair.1, now, local) {
      result.best is some(best) and not beats(pair.0, pair.1, calls, best)
    }
  }

  rescues = group.rescued.filter_map((pair, calls_rescued) => {
    (member, skill) = pair
    if can_learn(state, member, skill, now, local) {
      Rescue { member, skill, calls_rescued }
    } else {
      none
    }
  })

  group.view(rescues.min_by(it => (-it.calls_rescued, it.member[..], it.skill[..])))
}

spec fn beats(member: Str, skill: Str, calls: Int, other: Rescue) -> Bool {
  if calls != other.calls_rescued { return calls > other.calls_rescued }
  if member != other.member { member < other.member } else { skill < other.skill }
}
