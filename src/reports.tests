// Compares all the way from the stored records to the reports with the model in model.tests.
import random
import tzdata
import ./calls { Call, CallVehicle, Trip }
import ./model { Incident, License, World }
import ./names { Name }
import ./spans { Span }
import ./state { Member, Qualification, Seat }

// The model's midnight is the one between a Sunday and a Monday in Berlin.
const sunday = Date { year: 2027, month: 1, day: 3 }

fn berlin() -> Zone { tzdata.load("Europe/Berlin") else panic("that's a zone") }

fn real(second: Int) -> Int {
  (sunday.start_of_day() + 23h).seconds() - model.midnight + second
}

fn real_day(day: Int) -> Date { sunday.plus_days(day) else panic("that's a date") }
fn real_now() -> Moment { Moment.from_seconds(real(model.now)) }
fn name(text: Str) -> Name { Name.of(text) else panic("that's a name") }

fn stored_call(incident: Incident) -> Call {
  vehicles = incident.trucks.map(truck => CallVehicle {
    name: "truck",
    seats: List.filled_by(truck.seats.size, i => Seat {
      name: name("{i}"),
      skills: truck.seats[i].map(skill => name(skill)),
    }),
    trip: truck.ride.map(ride => Trip {
      departed: real(ride.left),
      crew: ride.riders,
      returned: ride.back.map(at => real(at)),
    }),
  })

  Call {
    description: "",
    paged: real(incident.paged),
    vehicles,
    closed: incident.closed.map(at => real(at)),
  }
}

// Returns the same random station twice: as the model has it, and as it's stored.
fn random_station(seed: u64) -> (World, State) {
  var rng = random.new(seed), state = State {}
  var world = World { calls: [], licenses: model.random_licenses(edit rng) }
  for person in model.people {
    state.members.insert(person, Member { account_id: person, duties: [] })
  }

  for i, license in world.licenses {
    held = Qualification {
      skill: name(license.skill),
      valid_from: real_day(license.first_day),
      valid_through: real_day(license.last_day),
    }

    state.qualifications.insert((license.person, "{i}"), held)
  }

  for _ in 0..5 {
    (id, incident) = ("{world.calls.size}", model.random_incident(edit rng))
    world.calls.push(incident)
    call = stored_call(incident)
    expect call.is_in_order() and (state.find_clash(id, call) is none) == world.is_possible()
    if not world.is_possible() {
      _ = world.calls.pop()
      continue
    }

    state.calls.insert(id, call)
    for visit in incident.visits {
      state.arrivals.insert((id, visit.person), Span {
        from: real(visit.came),
        until: visit.went.map(at => real(at)),
      })
    }
  }

  (world, state)
}

test "each ready time is the model's" (seed: u64) {
  (world, state) = random_station(seed)
  for i, incident in world.calls {
    turnout = history.turnout_of(state, "{i}", stored_call(incident), real_now(), berlin())
    expected = if world.wait(incident) is some(wait) and wait.has_crew {
      some(real(wait.end))
    } else {
      none
    }

    expect turnout.first_crew()?.at == expected
  }
}

fn is_missing(world: World, incident: Incident, second: Int, skill: Str) -> Bool {
  not world.has_crew(incident, second, [skill])
    or world.has_crew(incident, second, model.skills.filter(other => other != skill))
}

test "each hour's calls and holdups are the model's" (seed: u64) {
  (world, state) = random_station(seed)
  report = by_hour(state, Period {}, real_now(), berlin())
  expect report.still_waiting == world.calls.count(incident => world.wait(incident) is none)
  expect report.calls + report.still_waiting == world.calls.size

  for is_sunday in [true, false] {
    var ready = List<Int>(), never_ready = 0, people = 0, skills = 0, missing = Map<Text, Int>()
    for incident in world.calls.filter(it => (it.paged < model.midnight) == is_sunday) {
      wait = world.wait(incident) else continue
      if wait.has_crew { ready.push(wait.end - incident.paged) } else { never_ready += 1 }
      for second in incident.paged..wait.end {
        if not world.has_crew(incident, second, []) {
          people += 1
          continue
        }

        skills += 1
        for skill in model.skills {
          if is_missing(world, incident, second, skill) { missing.increment(skill) }
        }
      }
    }

    hour = report.hours[if is_sunday { 167 } else { 0 }]
    expect hour.calls == ready.size + never_ready and hour.never_ready == never_ready
    expect hour.longest_seconds_to_ready == ready.max()
    expect hour.held_up.short_of_people_seconds == people
      and hour.held_up.short_of_skills_seconds == skills
    expect Map.of(hour.held_up.missing_skills, it => (it.skill, it.seconds)) == missing
  }
}

test "each qualification saves what it does in the model, and the best comes first" (seed: u64) {
  (world, state) = random_station(seed)
  report = by_qualification(state, Period {}, real_now(), berlin())
  for person in model.people {
    for skill in model.skills {
      trained = World {
        ..world,
        licenses: world.licenses + [License { person, skill, first_day: 0, last_day: 1 }],
      }

      var seconds = 0, helped = 0, completed = 0
      for incident in world.calls {
        before = world.wait(incident) else continue
        after = trained.wait(incident) else panic("a qualification can't prolong a wait")
        seconds += before.end - after.end
        if after != before { helped += 1 }
        if after.has_crew != before.has_crew { completed += 1 }
      }

      found = report.qualifications.filter(it => it.member == person and it.skill == skill)
      expect found.size == min(helped, 1) and seconds <= (report.best?.seconds_saved else 0)
      for it in found {
        expect (it.seconds_saved, it.calls_helped, it.calls_completed)
          == (seconds, helped, completed)
      }
    }
  }
}

test "the random stations often have a saving, so those tests aren't idle" {
  stations = List.filled_by(100, seed => random_station(u64(seed)).1)
  expect stations.count(
    state => by_qualification(state, Period {}, real_now(), berlin()).best is not none
  ) >= 30
}
