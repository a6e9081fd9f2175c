// Why the search in savings.stet finds each saving exactly.
part of savings

// Each saving that has been found is right and is there once, and `credited` lists just those.
spec fn are_exact(
  muster: Muster,
  found: [Saving],
  credited: Set<(Text, Text)>,
  end: Int,
  limit: Int,
) -> Bool {
  has_no_repeats(found)
    and (every saving in found {
      end - saving.seconds < limit
        and would_be_ready_at(muster, saving.member, saving.skill, end - saving.seconds)
        and credited.has((saving.member, saving.skill))
    })
    and every (member, skill) in credited { is_listed(found, member, skill) }
}

spec fn has_all_pupils(muster: Muster, found: [Saving], skill: Str, second: Int) -> Bool {
  every person in muster.people {
    if would_have_crew(muster, person.name, skill, second) { is_listed(found, person.name, skill) }
  }
}

// A skill that no seat needs is no help, and nor is teaching someone who didn't come. And until the
// next change, the same qualifications help.
proof fn nothing_is_skipped(muster: Muster, found: [Saving], at: Int, next: Int) {
  require muster.has_no_crew(at) and muster.is_steady(at, next) and misses_none(muster, found, at)
  require every skill: Text {
    if muster.needs_at(skill, at) { has_all_pupils(muster, found, skill, at) }
  }

  claim misses_none(muster, found, next)

  same_seats_while_steady(muster, at, next)
  prove every member: Text {
    every skill: Text {
      every second in at..next {
        every crew: List<Int> {
          if would_be_crew(muster, member, skill, second, crew) { is_listed(found, member, skill) }
        }
      }
    }
  } by {
    prove would_be_crew(muster, member, skill, at, crew)
    prove not muster.is_crew(at, crew)
    prove muster.needs_at(skill, at)
    prove any person in muster.people { person.name == member }
  }
}

spec fn is_grid_if_taught(
  muster: Muster,
  member: Str,
  skill: Str,
  second: Int,
  fits: [List<Bool>],
) -> Bool {
  needed = still_needed(muster.seats, second)
  fits.size == needed.size and every seat, row in fits {
    row.size == muster.people.size and every person, is_fit in row {
      is_fit == could_sit(muster.people[person], member, skill, needed[seat], second)
    }
  }
}
