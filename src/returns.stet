// Finds the crews that came back from other calls in time to count for one that had been paged.
import ./absences
import ./calls { Call }
import ./records { is_back, goes_home }
import ./spans { Span }
import ./state { State }

// A return counts for the calls that were paged less than this long before it.
const longest_since_page = 30m

// The time at the station that one member's return began.
pub data Stay { member: Text, present: Span }

// Returns the stays that began by the second `last`. They're in order of name, so that a seating
// doesn't depend on the other calls' ids.
pub fn stays_for(state: State, id: Str, call: Call, last: Int) -> List<Stay> {
  claim every member: Text {
    every second: Int {
      if second <= last {
        is_back(state, id, call, member, second)
          == any stay in result { stay.member == member and stay.present.has(second) }
      }
    }
  }

  latest = min(last, call.paged + longest_since_page.seconds() - 1)

  // A crew was still out in the second before its return.
  trips = absences.find(state, _ => true, Span { from: call.paged - 1, until: latest })
  stays = trips.filter_map(trip => {
    at = try trip.returned
    if trip.call_id == id or at > latest { return none }
    Stay {
      member: trip.member,
      present: Span { from: at, until: next_leaving(state, id, trip.member, at) },
    }
  })

  stays.sorted_by(stay => stay.member[..])
}

// Returns the first `left_at` after that second that was posted for this member and call.
fn next_leaving(state: State, id: Str, member: Str, after: Int) -> Int? {
  claim every second: Int {
    goes_home(state, id, member, after, second) == (result is some(left) and left <= second)
  }

  posted = try state.arrivals.get((id, member))
  posted.spans.filter_map(stay => stay.until).filter(left => left > after).min()
}
