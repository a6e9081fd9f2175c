// Goes through the calls that a report covers.
import time { Date }
import zone { Zone }
import ../calls { Call }
import ../history
import ../muster { Muster }
import ../state { State }
import ../times

// The calls that were paged on these days, by the station's clock.
pub data Period { from: Date? = none, through: Date? = none }
  where not (from is some(first) and through is some(last) and last < first)

// No call is paged before 1970 by UTC, but west of Greenwich that year began on the day before.
const before_any_call = Date { year: 1969, month: 12, day: 31 }

// Calls `visit` with each call of the period whose wait is over, and its ready time if it has one.
// Returns how many are still waiting.
pub inline fn visit_calls(
  state: State,
  period: Period,
  now: Moment,
  local: Zone,
  visit: fn(Call, Muster, Int?),
) -> Int {
  days = times.days(period.from else before_any_call, period.through, local)
  var still_waiting = 0
  for row in state.calls.all_by(it => it.paged).from(days.from).before(days.until) {
    call = row.value()
    muster = history.muster_of(state, row.key(), call, now, local)
    ready = muster.first_crew()?.at
    if ready is none and call.may_get_crew(now) {
      still_waiting += 1
    } else {
      visit(call, muster, ready)
    }
  }

  still_waiting
}
