import ./samples { call, person, seat }

fn ready_at(muster: Muster) -> Int? { muster.first_crew()?.at }

test "six quick volunteers wait for a driver" {
  var people = List.filled_by(6, i => person("p{i}", 60 + i, []))
  seats = [seat("engine", ["driver"]), seat("engine", [])]
  expect ready_at(call(seats, people)) is none

  people.push(person("dee", 400, ["driver"]))
  expect ready_at(call(seats, people)) == 400
}

test "someone who could fill two seats leaves the crew waiting for a second person" {
  seats = [seat("engine", ["officer"]), seat("engine", ["driver"])]
  people = [person("ann", 10, ["officer", "driver"]), person("bo", 50, ["officer"])]
  expect call(seats, people).first_crew() == Crew { at: 50, people: [1, 0] }
}

test "someone who is out counts from the second that they're back" {
  ann = Person { ..person("ann", 10, []), trips: [Span { from: -500, until: 90 }] }
  expect ready_at(call([seat("engine", [])], [ann])) == 90
}

test "a crew that lasted for one second is found" {
  ann = Person { name: "ann", stays: [Span { from: 10, until: 51 }] }
  seats = [seat("engine", []), seat("engine", [])]
  expect ready_at(call(seats, [ann, person("bo", 50, [])])) == 50
  expect ready_at(call(seats, [ann, person("bo", 51, [])])) is none
}

test "an engine that takes the only ladder driver leaves the ladder without a crew" {
  ann = Person { ..person("ann", 10, ["ladder"]), trips: [Span { from: 20 }] }
  engine = CallSeat { ..seat("engine", []), departure: Departure { at: 20, crew: ["ann"] } }
  seats = [engine, seat("ladder", ["ladder"])]
  expect ready_at(call(seats, [ann, person("bo", 30, [])])) is none
  expect ready_at(call(seats, [ann, person("bo", 15, [])])) == 15
  expect ready_at(call(seats, [ann, person("cy", 30, ["ladder"])])) == 30
}
