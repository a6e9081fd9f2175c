// Why the search in seating.stet misses no seating.
part of seating

// Some seats may be empty, and each of the others has a different person who fits it.
spec fn is_partial_seating(fits: [List<Bool>], people: Int, seating: [Int]) -> Bool {
  seating.size == fits.size
    and (every row in fits { row.size == people })
    and (every seat, person in seating {
      person == nobody or (0 <= person < people and fits[seat][person])
    })
    and every a in 0..seating.size {
      every b in 0..seating.size { a == b or seating[a] == nobody or seating[a] != seating[b] }
    }
}

spec fn has_grown(before: [Bool], after: [Bool]) -> Bool {
  after.size == before.size and every person, was_asked in before {
    if was_asked { after[person] }
  }
}

spec fn is_unasked(asked: [Bool], person: Int) -> Bool {
  0 <= person < asked.size and not asked[person]
}

// `seat` has someone who hadn't been asked. Any other seat that changed was taken before, and now
// has such a person too.
spec fn has_moved(before: [Int], after: [Int], seat: Int, asked: [Bool]) -> Bool {
  after.size == before.size
    and 0 <= seat < after.size
    and is_unasked(asked, after[seat])
    and every at, person in after {
      at == seat or person == before[at] or (before[at] != nobody and is_unasked(asked, person))
    }
}

spec fn has_asked_all(row: [Bool], asked: [Bool]) -> Bool {
  row.size == asked.size and every person, is_fit in row {
    if is_fit { asked[person] }
  }
}

// Everyone who was newly asked has a seat, and all who could take it from them were asked too.
spec fn is_dead_end(fits: [List<Bool>], seating: [Int], before: [Bool], after: [Bool]) -> Bool {
  seating.size == fits.size
    and after.size == before.size
    and (every person, is_asked in after {
      if is_asked and not before[person] { seating.has(person) }
    })
    and every seat, person in seating {
      if is_unasked(before, person) and after[person] { has_asked_all(fits[seat], after) }
    }
}

// Hall's argument. Only those who were asked fit `seat` or the seats that they hold, and those are
// one more seat than there are such people.
proof fn too_few_to_go_round(
  fits: [List<Bool>],
  seating: [Int],
  seat: Int,
  asked: [Bool],
  other: [Int],
) {
  require is_partial_seating(fits, asked.size, seating),
    0 <= seat < fits.size,
    seating[seat] == nobody
  require has_asked_all(fits[seat], asked)
  require every person, is_asked in asked {
    if is_asked { seating.has(person) }
  }

  require every at, person in seating {
    if person != nobody and asked[person] { has_asked_all(fits[at], asked) }
  }

  claim not is_seating(fits, other)

  if is_seating(fits, other) {
    held = range_list(0, seating.size).filter(at => seating[at] != nobody and asked[seating[at]])
    holders = held.map(at => seating[at])
    prove every person, is_asked in asked {
      if is_asked { holders.has(person) }
    }

    seats = held + [seat]
    wanted = seats.map(at => other[at])

    prove every person in wanted { holders.has(person) }
    pigeonhole(wanted, person => person, holders)
  }
}
