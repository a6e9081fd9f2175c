// Finds the crews that came back from other calls in time to count for one that had been paged.
import ./absences
import ./calls { Call }
import ./records { comes_back, goes_home, is_back }
import ./spans { Span }
import ./state { State }

// A return counts for the calls that were paged less than this long before it.
const longest_since_page = 30m

// The time at the station that one member's return began.
pub data StayAfterReturn { member: Text, present: Span }

pub spec fn has_present(stays: [StayAfterReturn], member: Str, second: Int) -> Bool {
  any stay in stays { stay.member == member and stay.present.has(second) }
}

// Returns the stays that began by the second `last`. They're in order of name, so that a seating
// doesn't depend on the other calls' ids.
pub fn stays_for(state: State, id: Str, call: Call, last: Int) -> List<StayAfterReturn> {
  claim every stay in result { 0 <= stay.present.from - call.paged < 1_800 }
  claim every member: Text {
    every second: Int {
      if second <= last {
        is_back(state, id, call, member, second) == has_present(result, member, second)
      }
    }
  }

  find(state, id, call, last)
    .map(back => StayAfterReturn {
      member: back.member,
      present: Span { from: back.at, until: next_leaving(state, id, back) },
    })
    .sorted_by(stay => stay.member[..])
}

// `ridden` is the call that the member came back from.
data Return { member: Text, ridden: Text, at: Int }

// Returns who came back by the second `last`.
fn find(state: State, id: Str, call: Call, last: Int) -> List<Return> {
  claim every back in result {
    comes_back(state, id, call, back.member, back.ridden, back.at)
  }

  claim every member: Text {
    every ridden: Text {
      every at: Int {
        if at <= last and comes_back(state, id, call, member, ridden, at) {
          any back in result {
            back.member == member and back.ridden == ridden and back.at == at
          }
        }
      }
    }
  }

  latest = min(last, call.paged + longest_since_page.seconds() - 1)

  // A crew was still out in the second before its return.
  trips = absences.find(state, _ => true, Span { from: call.paged - 1, until: latest })
  trips.filter_map(trip => {
    at = try trip.returned
    if trip.call_id != id and call.paged <= at <= latest {
      Return { member: trip.member, ridden: trip.call_id, at }
    } else {
      none
    }
  })
}

// Returns the member's first `left_at` at or after the return, on this call or the one that they
// rode.
fn next_leaving(state: State, id: Str, back: Return) -> Int? {
  claim every second: Int {
    (result is some(left) and left <= second)
      == (goes_home(state, id, back.member, back.at, second)
        or goes_home(state, back.ridden, back.member, back.at, second))
  }

  posted = state.stays_of(id, back.member) + state.stays_of(back.ridden, back.member)
  posted.filter_map(stay => stay.until).filter(left => left >= back.at).min()
}
