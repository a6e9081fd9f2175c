fn saving(member: Str, skill: Str, seconds: Int, helped: Int = 1, completed: Int = 0) -> Candidate {
  candidate(member, skill, Total { seconds, helped, completed })
}

test "minutes are rounded to the nearest tenth, and a half goes up" {
  (seconds, minutes) =
    each((0, "0.0"), (2, "0.0"), (3, "0.1"), (8, "0.1"), (9, "0.2"), (56, "0.9"), (57, "1.0"))
  expect json.encode(saving("ann", "driver", seconds).minutes_saved) == minutes
}

test "the rank goes by exact seconds, then calls completed, then member and then skill" {
  in_order: List<Candidate> = [
    saving("dee", "pump", 601),
    saving("cy", "pump", 600, helped: 2, completed: 2),
    saving("ann", "pump", 600, helped: 2, completed: 1),
    saving("bo", "driver", 600, helped: 1, completed: 1),
    saving("bo", "pump", 600, helped: 9, completed: 1),
    saving("ann", "driver", 0, helped: 5, completed: 5),
  ]

  expect rank(in_order.reversed()) == in_order and rank(in_order) == in_order
}
