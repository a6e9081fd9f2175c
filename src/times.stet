// The API's times are RFC 3339 text. They're stored, and reasoned about, as whole seconds since
// 1970.
import time { Date, Timestamp }
import zone { Zone }
import ./spans { Span }

// The whole days from `first` through `last`, by the clocks of `local`.
pub fn days(first: Date, last: Date?, local: Zone) -> Span {
  // The last date that there is has no day after it, so it never ends either.
  day_after = last?.plus_days(1)
  Span {
    from: local.start_of_day(first).seconds(),
    until: day_after.map(day => local.start_of_day(day).seconds()),
  }
}

// A Timestamp is written in UTC, with no fraction of a second.
pub fn timestamp(second: Int) -> Timestamp {
  claim stands_for(result, second)

  Timestamp.of(Moment.from_seconds(second))
}

const start_of_year_10000 = 253_402_300_800

// RFC 3339 can't write a later year than 9999, and the API takes no time before 1970.
pub spec fn stands_for(shown: Timestamp, second: Int) -> Bool {
  if 0 <= second < start_of_year_10000 { shown.to_parts().0 == second and shown.to_parts().1 == 0 }
}
