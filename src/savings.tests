import ./muster { Person }
import ./samples { call, person, seat }

fn savings_of(people: [Person]) -> List<(Text, Text, Int)> {
  muster = call([seat("engine", ["driver"]), seat("engine", ["officer"])], people)
  find(muster, muster.first_crew()?.at).map(saving => (saving.member, saving.skill, saving.seconds))
}

test "teaching the only officer to drive saves nothing, since they can't take both seats" {
  people = [
    person("ann", 10, ["officer"]),
    person("bo", 60, []),
    person("cy", 90, []),
    person("dee", 400, ["driver"]),
  ]
  expect savings_of(people) == [("bo", "driver", 340), ("cy", "driver", 310)]
}

test "a second officer frees the first to drive" {
  people = [person("ann", 10, ["officer", "driver"]), person("bo", 60, [])]
  expect savings_of(people) == [("bo", "driver", 540), ("bo", "officer", 540)]
}

test "one qualification can't make up for two" {
  expect savings_of([person("ann", 10, []), person("bo", 60, [])]).is_empty()
}
