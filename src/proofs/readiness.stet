// A turnout's crews are lists of positions, and the records' are lists of names. Each kind can be
// turned into the other, so both have the same ready time.
part of readiness

proof fn ready_times_agree(records: Records, turnout: Turnout, ready: Int?) {
  require turnout.lists_everyone_once() and turnout.is_ready_time(ready)
  require history.is_true_to(records, turnout)
  claim records.is_ready_time(turnout.seats, ready)

  prove every second in turnout.paged..=turnout.last {
    every crew: List<Int> {
      if turnout.is_crew(second, crew) { records.has_crew(turnout.seats, second) }
    }
  } by {
    members = crew.map(position => turnout.people[position].name)
    prove records.is_crew(turnout.seats, second, members)
  }

  prove every second in turnout.paged..=turnout.last {
    every members: List<Text> {
      if records.is_crew(turnout.seats, second, members) { not turnout.has_no_crew(second) }
    }
  } by {
    crew = members.map(member => turnout.people.find_where(person => person.name == member) else 0)
    prove turnout.is_crew(second, crew)
  }
}
