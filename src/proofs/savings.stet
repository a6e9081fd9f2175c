// Why the search in savings.stet finds each saving exactly.
part of savings

// Each saving that has been found is right and is there once, and `credited` lists just those.
spec fn are_exact(
  turnout: Turnout,
  found: [Saving],
  credited: Set<(Text, Text)>,
  end: Int,
  limit: Int,
) -> Bool {
  has_no_repeats(found)
    and (every saving in found {
      end - saving.seconds < limit
        and would_be_ready_at(turnout, saving.member, saving.skill, end - saving.seconds)
        and credited.has((saving.member, saving.skill))
    })
    and every (member, skill) in credited { is_listed(found, member, skill) }
}

spec fn has_all_pupils(turnout: Turnout, found: [Saving], skill: Str, second: Int) -> Bool {
  every person in turnout.people {
    if would_have_crew(turnout, person.name, skill, second) { is_listed(found, person.name, skill) }
  }
}

// A skill that no seat needs is no help, and nor is teaching someone who didn't come. And until the
// next change, the same qualifications help.
proof fn nothing_is_skipped(turnout: Turnout, found: [Saving], at: Int, next: Int) {
  require turnout.has_no_crew(at)
    and turnout.is_steady(at, next)
    and misses_none(turnout, found, at)
  require every skill: Text {
    if turnout.needs_at(skill, at) { has_all_pupils(turnout, found, skill, at) }
  }

  claim misses_none(turnout, found, next)

  same_seats_while_steady(turnout, at, next)
  prove every member: Text {
    every skill: Text {
      every second in at..next {
        every crew: List<Int> {
          if would_be_crew(turnout, member, skill, second, crew) { is_listed(found, member, skill) }
        }
      }
    }
  } by {
    prove would_be_crew(turnout, member, skill, at, crew)
    prove not turnout.is_crew(at, crew)
    prove turnout.needs_at(skill, at)
    prove any person in turnout.people { person.name == member }
  }
}

spec fn is_grid_if_taught(
  turnout: Turnout,
  member: Str,
  skill: Str,
  second: Int,
  fits: [List<Bool>],
) -> Bool {
  needed = still_needed(turnout.seats, second)
  fits.size == needed.size and every seat, row in fits {
    row.size == turnout.people.size and every person, is_fit in row {
      is_fit == could_sit(turnout.people[person], member, skill, needed[seat], second)
    }
  }
}
