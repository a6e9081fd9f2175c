// Compares all the way from the stored records to the reports with the model in model.tests.
import ./model { Incident, License, World }
import ./stations { berlin, random_station, real_now }

fn is_missing(world: World, incident: Incident, second: Int, skill: Str) -> Bool {
  not world.has_crew(incident, second, [skill])
    or world.has_crew(incident, second, model.skills.filter(other => other != skill))
}

test "each hour's calls and holdups are the model's" (seed: u64) {
  (world, state) = random_station(seed)
  report = by_hour(state, Period {}, real_now(), berlin())
  expect report.still_waiting == world.calls.count(incident => world.wait(incident) is none)
  expect report.calls + report.still_waiting == world.calls.size

  for is_sunday in [true, false] {
    var ready = List<Int>(), never_ready = 0, people = 0, skills = 0, missing = Map<Text, Int>()
    for incident in world.calls.filter(it => (it.paged < model.midnight) == is_sunday) {
      wait = world.wait(incident) else continue
      if wait.has_crew { ready.push(wait.end - incident.paged) } else { never_ready += 1 }
      for second in incident.paged..wait.end {
        if not world.has_crew(incident, second, []) {
          people += 1
          continue
        }

        skills += 1
        for skill in model.skills {
          if is_missing(world, incident, second, skill) { missing.increment(skill) }
        }
      }
    }

    hour = report.hours[if is_sunday { 167 } else { 0 }]
    expect hour.calls == ready.size + never_ready and hour.never_ready == never_ready
    expect hour.longest_seconds_to_ready == ready.max()
    expect hour.held_up.short_of_people_seconds == people
      and hour.held_up.short_of_skills_seconds == skills
    expect Map.of(hour.held_up.missing_skills, it => (it.skill, it.seconds)) == missing
  }
}

test "each qualification saves what it does in the model, and the best comes first" (seed: u64) {
  (world, state) = random_station(seed)
  report = by_qualification(state, Period {}, real_now(), berlin())
  for person in model.people {
    for skill in model.skills {
      trained = World {
        ..world,
        licenses: world.licenses + [License { person, skill, first_day: 0, last_day: 1 }],
      }

      var seconds = 0, helped = 0, completed = 0
      for incident in world.calls {
        before = world.wait(incident) else continue
        after = trained.wait(incident) else panic("a qualification can't prolong a wait")
        seconds += before.end - after.end
        if after != before { helped += 1 }
        if after.has_crew != before.has_crew { completed += 1 }
      }

      found = report.qualifications.filter(it => it.member == person and it.skill == skill)
      expect found.size == min(helped, 1) and seconds <= (report.best?.seconds_saved else 0)
      for it in found {
        expect (it.seconds_saved, it.calls_helped, it.calls_completed)
          == (seconds, helped, completed)
      }
    }
  }
}

test "the random stations often have a saving, so those tests aren't idle" {
  stations = List.filled_by(100, seed => random_station(u64(seed)).1)
  expect stations.count(
    state => by_qualification(state, Period {}, real_now(), berlin()).best is not none
  ) >= 30
}
