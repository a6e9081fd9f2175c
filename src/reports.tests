// Compares all the way from the stored records to the reports with the model in model.tests.
import random
import ./holdups { HoldupView }
import ./model { Incident, Lesson, World }
import ./reports/training { Candidate, Minutes }
import ./reports/turnout { GroupView, Percent }
import ./state { Qualification }
import ./stations { berlin, random_station, real_now }

fn expect_holdups(world: World, incidents: [Incident], shown: HoldupView) {
  delay = world.delay(incidents)
  expect shown.short_of_people_seconds == delay.for_people
  expect shown.short_of_skills_seconds == delay.for_skills
  expect Map.of(shown.missing_skills, it => (it.skill, it.seconds)) == delay.by_skill
}

test "each hour's calls and holdups are the model's" (seed: u64) {
  (world, state) = random_station(seed)
  report = by_hour(state, Period {}, real_now(world), berlin())
  expect report.still_waiting == world.calls.count(incident => world.wait(incident) is none)
  expect report.calls + report.still_waiting == world.calls.size

  for position, hour in report.hours {
    incidents = world.calls.filter(it => world.hour_of_week(it.paged) == position)
    ready = world.seconds_to_ready(incidents)
    expect hour.stood_down == incidents.count(it => world.status(it) == "stood_down")
    expect hour.never_ready == incidents.count(it => world.status(it) == "never_ready")
    expect hour.calls == ready.size + hour.stood_down + hour.never_ready
    expect hour.longest_seconds_to_ready == ready.max()
    expect hour.median_seconds_to_ready == model.middle_of(ready)
    expect_holdups(world, incidents, hour.held_up)
  }
}

// A target that ends on one of the first few ticks after a page, or a second before it.
fn random_target(world: World, edit rng: random.Rng) -> Target {
  ticks = 1 + rng.below(if world.pace == 1 { 12 } else { 4 })
  Target.of(ticks * min(world.pace, 300) - rng.below(2)) else 1
}

fn expect_group(world: World, incidents: [Incident], target: Int, shown: GroupView) {
  outcomes = incidents.filter_map(incident => world.outcome(incident, target))
  (met, missed) = (outcomes.count(it => it == "met"), outcomes.count(it => it == "missed"))
  expect shown.calls == outcomes.size and shown.met == met and shown.missed == missed
  expect shown.excused == outcomes.count(it => it == "excused")
  expect shown.percent_met
    == if met + missed > 0 {
      some(Percent.units(1_000 * met).div(met + missed, :half_up))
    } else {
      none
    }

  expect shown.median_seconds_to_ready == model.middle_of(world.seconds_to_ready(incidents))
  expect_holdups(world, incidents, shown.held_up)
  expect shown.best.map(it => (it.member, it.skill, it.calls_rescued))
    == world.best_rescue(incidents, target)
}

// The model's calls are all paged late on a Sunday, or in the small hours of the Monday.
test "each group of the turnout report is the model's" (seed: u64) {
  (world, state) = random_station(seed)
  var rng = random.new(seed +% 1)
  for _ in 0..5 {
    target = random_target(world, edit rng)
    report = by_target(state, Period {}, target, real_now(world), berlin())
    expect report.still_waiting == world.calls.count(incident => world.wait(incident) is none)
    (sunday, monday) = (
      world.calls.filter(it => it.paged < model.midnight),
      world.calls.filter(it => it.paged >= model.midnight),
    )

    expect_group(world, world.calls, target, report.total)
    expect_group(world, sunday, target, report.weekends)
    expect_group(world, monday, target, report.weekday_nights)
    expect_group(world, [], target, report.weekday_days)
  }
}

fn outcomes(state: State, target: Target, now: Moment) -> (Int, Int, Int) {
  total = by_target(state, Period {}, target, now, berlin()).total
  (total.met, total.missed, total.excused)
}

test "posting, moving or withdrawing a stand-down after its deadline changes no call's outcome" (
  seed: u64,
) {
  (world, state) = random_station(seed)
  var changed = copy state, rng = random.new(seed +% 1)
  (target, now) = (random_target(world, edit rng), real_now(world) + 72h)
  for id in state.calls.all().keys() {
    var call = state.calls.get(id) else panic("each call is stored")
    deadline = call.paged + target
    for edit vehicle in call.vehicles {
      if vehicle.trip is not none or (vehicle.stood_down is some(at) and at <= deadline) {
        continue
      }

      later = deadline + 1 + world.pace * rng.below(4)
      vehicle.stood_down = if rng.below(4) > 0 and later <= (call.closed else later) {
        later
      } else {
        none
      }
    }

    changed.calls.put(id, call)
    expect outcomes(changed, target, now) == outcomes(state, target, now)
  }
}

fn as_candidate(lesson: Lesson) -> Candidate {
  Candidate {
    member: lesson.person,
    skill: lesson.skill,
    minutes_saved: Minutes.units(10 * lesson.seconds).div(60, :half_up),
    seconds_saved: lesson.seconds,
    calls_helped: lesson.helped,
    calls_completed: lesson.completed,
  }
}

test "each qualification saves what it does in the model, and they're ranked by that" (seed: u64) {
  (world, state) = random_station(seed)
  expected = world.ranked_lessons().map(lesson => as_candidate(lesson))
  report = by_qualification(state, Period {}, real_now(world), berlin())
  expect report.qualifications == expected and report.best == expected.first()
  expect report.still_waiting == world.calls.count(incident => world.wait(incident) is none)
  expect report.calls + report.still_waiting == world.calls.size
}

test "what members learn days later and then lose changes no report, whether or not its calls were closed" (
  seed: u64,
) {
  (world, state) = random_station(seed)
  var later = copy state
  for person in model.people {
    for skill in model.skills {
      learned = Qualification {
        skill: stations.name(skill),
        valid_from: stations.real_day(3),
        valid_through: stations.real_day(300),
      }

      later.qualifications.insert((person, skill), learned)
    }
  }

  now = real_now(world) + 365 * 24h
  expect by_hour(later, Period {}, now, berlin()) == by_hour(state, Period {}, now, berlin())
  expect by_qualification(later, Period {}, now, berlin())
    == by_qualification(state, Period {}, now, berlin())
}

test "a later qualification takes just its own row off the report, on just the days that it's valid" (
  seed: u64,
) {
  (world, state) = random_station(seed)
  var later = copy state, rng = random.new(seed +% 1), held = Set<(Text, Text)>()
  today = 4 + rng.below(3)
  for i in 0..10 {
    (person, skill) = (model.people[rng.below(4)], model.skills[rng.below(3)])
    first = 4 + rng.below(3)
    last = first + rng.below(2)
    later.qualifications.insert((person, "later{i}"), Qualification {
      skill: stations.name(skill),
      valid_from: stations.real_day(first),
      valid_through: stations.real_day(last),
    })

    if first <= today <= last { held.add((person, skill)) }
  }

  midnight = berlin().start_of_day(stations.real_day(today))
  for now in [midnight, midnight + 24h - 1s] {
    expected = by_qualification(state, Period {}, now, berlin()).qualifications
      .filter(it => not held.has((it.member, it.skill)))
    expect by_qualification(later, Period {}, now, berlin()).qualifications == expected
  }
}

test "days later, every call is in both reports, and closing the open ones changes neither" (
  seed: u64,
) {
  (world, state) = random_station(seed)
  now = real_now(world) + 72h
  var closed = copy state
  for id in state.calls.all().keys() {
    expect closed.calls.update(id, call => { call.closed = call.closed else now.seconds() })
  }

  hourly = by_hour(state, Period {}, now, berlin())
  ranked = by_qualification(state, Period {}, now, berlin())
  expect hourly.calls == world.calls.size and hourly.still_waiting == 0
  expect ranked.calls == world.calls.size and ranked.still_waiting == 0
  expect hourly == by_hour(closed, Period {}, now, berlin())
  expect ranked == by_qualification(closed, Period {}, now, berlin())
}

test "the random stations often have a saving, so those tests aren't idle" {
  stations = List.filled_by(100, seed => random_station(u64(seed)))
  expect stations.count(
    ((world, state)) => by_qualification(state, Period {}, real_now(world), berlin()).best
      is not none
  ) >= 30
}

test "the random stations have rescued and excused calls, so those tests aren't idle" {
  totals = List.filled_by(200, seed => {
    (world, state) = random_station(u64(seed))
    var rng = random.new(u64(seed))
    by_target(state, Period {}, random_target(world, edit rng), real_now(world), berlin()).total
  })

  expect totals.count(it => it.best is not none) >= 20 and totals.count(it => it.excused > 0) >= 20
  expect totals.any(it => it.best is some(best) and best.calls_rescued > 1)
}
