import random
import ./muster { CallSeat, Person }
import ./samples { call, person, seat }

fn holdup_of(people: [Person]) -> Holdup {
  muster = call([seat("engine", ["driver"]), seat("engine", ["officer"])], people)
  find(muster, muster.first_crew()?.at)
}

test "a wait is for people, then for two skills, and then for one" {
  holdup = holdup_of([
    person("ann", 10, []),
    person("bo", 60, []),
    person("cy", 100, ["officer"]),
    person("dee", 400, ["driver"]),
  ])

  expect holdup.short_of_people == 60 and holdup.short_of_skills == 340
  expect holdup.by_skill == Map.of_pairs([("driver", 340), ("officer", 40)])
}

test "both skills are missing if one person has them, until the call is closed" {
  holdup = holdup_of([person("ann", 0, ["driver", "officer"]), person("bo", 0, [])])
  expect holdup.by_skill == Map.of_pairs([("driver", 600), ("officer", 600)])
}

test "all four skills are missing if two people hold two each" {
  seats = ["driver", "officer", "pump", "medic"].map(skill => seat("engine", [skill, "mask"]))
  muster = call(seats, [
    person("ann", 0, ["driver", "officer", "mask"]),
    person("bo", 0, ["pump", "medic", "mask"]),
    person("cy", 0, ["mask"]),
    person("dee", 0, ["mask"]),
  ])

  expect find(muster, none).by_skill
    == Map.of_pairs([("driver", 600), ("officer", 600), ("pump", 600), ("medic", 600)])
}

test "a seat's three skills are missing if three people have one each" {
  people = ["driver", "pump", "mask"].map(skill => person(skill, 0, [skill]))
  expect find(call([seat("engine", ["driver", "pump", "mask"])], people), none).by_skill
    == Map.of_pairs([("driver", 600), ("pump", 600), ("mask", 600)])
}

test "a seat that's stood down has no say in which skills are missing" {
  skills: List<Str> = ["driver", "pump", "mask", "medic"]
  seats = [seat("engine", skills)]
  people = [
    person("ann", 0, ["driver"]),
    person("bo", 0, ["pump"]),
    person("cy", 0, ["mask", "medic"]),
  ]
  ladder = CallSeat { ..seat("ladder", skills.reversed() + ["ladder"]), stood_down: 0 }
  spare = CallSeat { ..seat("spare", [skills[each(0..4)]]), stood_down: 0 }
  for unneeded in [ladder, spare] {
    expect find(call([copy unneeded, copy seats[0]], people), none)
      == find(call(seats, people), none)
  }
}

// A skill is a cause if there's a crew for some choice of the skills, and none once it's added.
test "a wait for skills always names one, and each that it names is a cause" (seed: u64) {
  skills: List<Str> = ["driver", "officer", "pump", "medic", "mask"]
  var choices: List<List<Str>> = [[]], rng = random.new(seed)
  for skill in skills { choices += choices.map(choice => choice + [skill]) }

  for _ in 0..20 {
    seats = List.filled_by(3, _ => seat("engine", skills.filter(_ => rng.below(2) == 0)))
    people = List.filled_by(4, i => person("p{i}", 0, skills.filter(_ => rng.below(2) == 0)))
    muster = call(seats, people)
    ready = muster.first_crew()?.at
    named = find(muster, ready).by_skill.keys()
    expect named.is_empty() == (ready is not none)
    for skill in named {
      expect choices.any(choice => {
        has_crew(muster, 0, other => choice.has(other))
          and not has_crew(muster, 0, other => choice.has(other) or other == skill)
      })
    }
  }
}

test "a crew that was there at the page waits for nothing" {
  expect holdup_of([person("ann", -5, ["driver"]), person("bo", 0, ["officer"])]) == Holdup {}
}

test "the skill that was missing for longest is shown first, and ties go by name" {
  by_skill: Map<Text, Int> =
    Map.of_pairs([("pump", 40), ("mask", 40), ("driver", 5), ("officer", 90)])
  expect Holdup { by_skill }.view().missing_skills.map(it => it.skill)
    == ["officer", "mask", "pump", "driver"]
}
