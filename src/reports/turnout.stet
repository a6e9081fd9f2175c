// The turnout report, which measures calls against a target, and sums them up by the part of the
// week in which they were paged.
import json { Json }
import zone { LocalTime, Zone }
import ../calls { Call }
import ../holdups { Holdup, HoldupView }
import ../muster { Muster }
import ../savings { would_have_crew }
import ../state { State }
import ./hours
import ./learners { can_learn, may_suggest }
import ./periods { Period, visit_calls }

pub type Target = Int where 1 <= it <= 1_200  // in seconds after the page

pub data TurnoutReport is Json {
  target: Int,
  still_waiting: Int,
  total: GroupView,
  weekday_days: GroupView,
  weekday_nights: GroupView,
  weekends: GroupView,
}

pub fn by_target(
  state: State,
  period: Period,
  target: Target,
  now: Moment,
  local: Zone,
) -> TurnoutReport {
  spec parts = [result.weekday_days, result.weekday_nights, result.weekends]
  claim result.total.calls == parts.sum(it => it.calls)
    and result.total.met == parts.sum(it => it.met)
  claim result.total.missed == parts.sum(it => it.missed)
  claim result.total.excused == parts.sum(it => it.excused)

  var groups = Groups.new()
  still_waiting = visit_calls(state, period, now, local, (call, muster, ready) => {
    paged = local.to_local(Moment.from_seconds(call.paged))
    groups.add(paged, judge(call, muster, ready, target))
  })

  TurnoutReport {
    target,
    still_waiting,
    total: view_group(state, groups.total, now, local),
    weekday_days: view_group(state, groups.weekday_days, now, local),
    weekday_nights: view_group(state, groups.weekday_nights, now, local),
    weekends: view_group(state, groups.weekends, now, local),
  }
}

type Outcome = met | missed | excused

// What one call adds to a group. `rescuers` has each member and skill that would have turned it
// from missed into met.
data Verdict {
  outcome: Outcome,
  seconds_to_ready: Int?,
  holdup: Holdup,
  rescuers: Set<(Text, Text)> = Set(),
}

spec fn would_meet(muster: Muster, member: Str, skill: Str, deadline: Int) -> Bool {
  any second in muster.paged..=muster.last {
    second <= deadline and would_have_crew(muster, member, skill, second)
  }
}

// `ready` is the muster's ready time, if it has one, and `target` is in seconds after the page.
fn judge(call: Call, muster: Muster, ready: Int?, target: Int) -> Verdict {
  proved require muster.lists_everyone_once() and muster.is_ready_time(ready)
  spec had_crew = any second in muster.paged..=muster.last {
    second <= muster.paged + target and not muster.has_no_crew(second)
  }

  claim (result.outcome == :met) == had_crew
  claim (result.outcome == :excused)
    == (not had_crew and call.are_all_stood_down(muster.paged + target))

  claim every pair: (Text, Text) {
    result.rescuers.has(pair)
      == (result.outcome == :missed and would_meet(muster, pair.0, pair.1, muster.paged + target))
  }

  deadline = muster.paged + target
  outcome: Outcome = if ready is some(second) and second <= deadline {
    :met
  } else if call.is_stood_down_by(deadline) {
    :excused
  } else {
    :missed
  }

  Verdict {
    outcome,
    seconds_to_ready: ready.map(second => second - muster.paged),
    holdup: holdups.find(muster, ready),
    rescuers: if outcome == :missed { find_rescuers(muster, deadline) } else { Set() },
  }
}

// These are the savings of the call as it would be if it had ended at its deadline.
fn find_rescuers(muster: Muster, deadline: Int) -> Set<(Text, Text)> {
  proved require muster.lists_everyone_once()
  proved require every second in muster.paged..=min(muster.last, deadline) {
    muster.has_no_crew(second)
  }

  claim every pair: (Text, Text) {
    result.has(pair) == would_meet(muster, pair.0, pair.1, deadline)
  }

  ended = Muster { ..muster, last: min(muster.last, deadline), cutoff: deadline + 1 }
  prove every pair: (Text, Text) {
    every second: Int {
      would_have_crew(muster, pair.0, pair.1, second)
        == would_have_crew(ended, pair.0, pair.1, second)
    }
  }

  Set.of(savings.find(ended, none).map(saving => (saving.member, saving.skill)))
}

type Group {
  met: Int = 0,
  missed: Int = 0,
  excused: Int = 0,
  rescued: Map<(Text, Text), Int> = Map(),  // How many calls, by member and skill.
  seconds_to_ready: List<Int> = [],
  holdup: Holdup = Holdup {},
}

fn Group.add(edit self, verdict: Verdict) {
  claim every pair: (Text, Text) {
    before = (old @rescued).get(pair)
    @rescued.get(pair)
      == if verdict.rescuers.has(pair) { some((before else 0) + 1) } else { before }
  }

  match verdict.outcome {
    :met => @met += 1
    :missed => @missed += 1
    :excused => @excused += 1
  }

  if verdict.seconds_to_ready is some(seconds) { @seconds_to_ready.push(seconds) }
  @holdup.add(verdict.holdup)
  for pair in verdict.rescuers { @rescued.get_or_insert(pair, 0) += 1 }
}

type Groups {
  total: Group = Group {},
  weekday_days: Group = Group {},
  weekday_nights: Group = Group {},
  weekends: Group = Group {},
}
  claim @total.met == @weekday_days.met + @weekday_nights.met + @weekends.met
  claim @total.missed == @weekday_days.missed + @weekday_nights.missed + @weekends.missed
  claim @total.excused == @weekday_days.excused + @weekday_nights.excused + @weekends.excused

fn Groups.new() -> Groups { Groups {} }

const saturday = 6

fn Groups.add(edit self, paged: LocalTime, verdict: Verdict) {
  claim @total.met + @total.missed + @total.excused
    == old @total.met + old @total.missed + old @total.excused + 1

  @total.add(verdict)
  if paged.date.weekday() >= saturday {
    @weekends.add(verdict)
  } else if 6 <= paged.time.hour < 18 {
    @weekday_days.add(verdict)
  } else {
    @weekday_nights.add(verdict)
  }
}

pub type Percent = Decimal(1)

pub data GroupView {
  calls: Int,
  met: Int,
  missed: Int,
  excused: Int,
  percent_met: Percent?,
  median_seconds_to_ready: Int?,
  held_up: HoldupView,
  best: Rescue?,
}

pub data Rescue { member: Text, skill: Text, calls_rescued: Int }

pub GroupView is Json { writes_null = true }

fn view_group(state: State, group: Group, now: Moment, local: Zone) -> GroupView {
  claim if result.best is some(best) {
    group.rescued.get((best.member, best.skill)) == best.calls_rescued
      and may_suggest(state, best.member, best.skill, now, local)
  }

  // No other that could be suggested rescued more, or as many with a name that comes sooner.
  claim every pair, calls in group.rescued {
    if may_suggest(state, pair.0, pair.1, now, local) {
      result.best is some(best) and not beats(pair.0, pair.1, calls, best)
    }
  }

  rescues = group.rescued.filter_map((pair, calls_rescued) => {
    (member, skill) = pair
    if can_learn(state, member, skill, now, local) {
      Rescue { member, skill, calls_rescued }
    } else {
      none
    }
  })

  group.view(rescues.min_by(it => (-it.calls_rescued, it.member[..], it.skill[..])))
}

spec fn beats(member: Str, skill: Str, calls: Int, other: Rescue) -> Bool {
  if calls != other.calls_rescued { return calls > other.calls_rescued }
  if member != other.member { member < other.member } else { skill < other.skill }
}

fn Group.view(self, take best: Rescue?) -> GroupView {
  GroupView {
    calls: @met + @missed + @excused,
    met: @met,
    missed: @missed,
    excused: @excused,
    percent_met: percent(@met, @met + @missed),
    median_seconds_to_ready: hours.median(@seconds_to_ready),
    held_up: @holdup.view(),
    best,
  }
}

fn percent(share: Int, whole: Int) -> Percent? {
  // It's to the nearest tenth, and a half goes up.
  claim (result is none) == (whole == 0)
  claim if result is some(shown) and 0 <= share <= whole {
    -whole < 2 * (shown.units * whole - 1_000 * share) <= whole
  }

  if whole == 0 { return none }
  Percent.units((2_000 * share + whole) / (2 * whole))
}
