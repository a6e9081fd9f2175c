// A muster's crews are lists of positions, and the records' are lists of names. Each kind can be
// turned into the other, so both have the same ready time.
part of readiness

proof fn ready_times_agree(records: Records, muster: Muster, ready: Int?) {
  require muster.lists_everyone_once() and muster.is_ready_time(ready)
  require history.is_true_to(records, muster)
  claim records.is_ready_time(muster.seats, ready)

  prove every second in muster.paged..=muster.last {
    every crew: List<Int> {
      if muster.is_crew(second, crew) { records.has_crew(muster.seats, second) }
    }
  } by {
    members = crew.map(position => muster.people[position].name)
    prove records.is_crew(muster.seats, second, members)
  }

  prove every second in muster.paged..=muster.last {
    every members: List<Text> {
      if records.is_crew(muster.seats, second, members) { not muster.has_no_crew(second) }
    }
  } by {
    crew = members.map(member => muster.people.find_where(person => person.name == member) else 0)
    prove muster.is_crew(second, crew)
  }
}
