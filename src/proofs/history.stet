// Why the facts that history.stet gathers say just what the records do.
part of history

// Every vehicle has a seat, so none can be overlooked by looking only at seats.
proof fn seats_settle_with_vehicles(call: Call, seats: [CallSeat], second: Int) {
  require are_seats_of(call, seats)
  claim call.are_all_settled(second) == every seat in seats { seat.is_settled(second) }
}

proof fn same_facts_give_same_takers(records: Records, muster: Muster) {
  require records.call.is_possible() and are_seats_of(records.call, muster.seats)
  require muster.paged == records.call.paged
    and lists_all_who_came(records, muster.people, muster.last)
  require every person in muster.people { is_record_of(records, muster, person) }
  claim every seat in muster.seats {
    every second in muster.paged..=muster.last {
      has_same_takers(records, muster.people, seat, second)
    }
  }
}
