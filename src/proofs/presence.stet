// What each step of `presence.find` does to the stays.
part of presence

spec fn has_stay(stays: Map<Text, List<Span>>, member: Str, second: Int) -> Bool {
  stays.get(member) is some(own) and any stay in own { stay.has(second) }
}

// Each posted arrival is kept. Anyone else is there from the first of these trips that they were
// on.
spec fn adds_riders(
  posted: Map<Text, List<Span>>,
  trips: [Trip],
  stays: Map<Text, List<Span>>,
) -> Bool {
  every member: Text {
    if posted.has(member) {
      stays.get(member) == posted.get(member)
    } else if stays.get(member) is some(own) {
      own is [stay]
        and stay.until is none
        and (any trip in trips { trip.crew.has(member) and trip.departed == stay.from })
        and every trip in trips {
          if trip.crew.has(member) { stay.from <= trip.departed }
        }
    }
  }
}

spec fn has_riders(trips: [Trip], stays: Map<Text, List<Span>>) -> Bool {
  every trip in trips {
    every member in trip.crew { stays.has(member) }
  }
}

// Whether each member of `stays` is listed once, with those stays, and nobody else is.
spec fn lists_just(attendees: [Attendee], stays: Map<Text, List<Span>>) -> Bool {
  (every attendee in attendees { stays.get(attendee.name) == attendee.stays })
    and (every name, _ in stays {
      any attendee in attendees { attendee.name == name }
    })
    and every a in 0..attendees.size {
      every b in 0..a { attendees[a].name != attendees[b].name }
    }
}
