// Finds the crews that came back from other calls in time to count for one that had been paged.
import ./absences
import ./calls { Call }
import ./records { comes_back, goes_home, is_back }
import ./spans { Span }
import ./state { State }

// A return counts for the calls that were paged less than this long before it.
const longest_since_page = 30m

// The time at the station that one member's return began.
pub data Stay { member: Text, present: Span }

pub spec fn has_present(stays: [Stay], member: Str, second: Int) -> Bool {
  any stay in stays { stay.member == member and stay.present.has(second) }
}

// Returns the stays that began by the second `last`. They're in order of name, so that a seating
// doesn't depend on the other calls' ids.
pub fn stays_for(state: State, id: Str, call: Call, last: Int) -> List<Stay> {
  claim every member: Text {
    every second: Int {
      if second <= last {
        is_back(state, id, call, member, second) == has_present(result, member, second)
      }
    }
  }

  find(state, id, call, last)
    .map(((member, at)) => Stay {
      member,
      present: Span { from: at, until: next_leaving(state, id, member, at) },
    })
    .sorted_by(stay => stay.member[..])
}

// Returns who came back by the second `last`, and when.
fn find(state: State, id: Str, call: Call, last: Int) -> List<(Text, Int)> {
  claim every back in result { any ridden: Text { comes_back(state, id, call, back.0, ridden, back.1) } }
  claim every member: Text {
    every at: Int {
      if at <= last and any ridden: Text { comes_back(state, id, call, member, ridden, at) } {
        any back in result { back.0 == member and back.1 == at }
      }
    }
  }

  latest = min(last, call.paged + longest_since_page.seconds() - 1)

  // A crew was still out in the second before its return.
  trips = absences.find(state, _ => true, Span { from: call.paged - 1, until: latest })
  trips.filter_map(trip => {
    at = try trip.returned
    if trip.call_id != id and call.paged <= at <= latest { (copy trip.member, at) } else { none }
  })
}

// Returns the first `left_at` after that second that was posted for this member and call.
fn next_leaving(state: State, id: Str, member: Str, after: Int) -> Int? {
  claim every second: Int {
    goes_home(state, id, member, after, second) == (result is some(left) and left <= second)
  }

  posted = try state.arrivals.get((id, member))
  posted.spans.filter_map(stay => stay.until).filter(left => left > after).min()
}
