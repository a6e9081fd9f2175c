// What presence.stet knows of the stays, partway through a call's trips.
part of presence

// Each posted arrival is kept. Anyone else is there from the first of these trips that they were
// on.
spec fn are_stays(state: State, id: Str, trips: [Trip], stays: Map<Text, List<Span>>) -> Bool {
  every member: Text {
    if state.arrivals.row((id, member)) is some(posted) {
      stays.get(member) == posted.spans
    } else if stays.get(member) is some(own) {
      own is [stay]
        and stay.until is none
        and (any trip in trips { trip.crew.has(member) and trip.departed == stay.from })
        and every trip in trips {
          if trip.crew.has(member) { stay.from <= trip.departed }
        }
    }
  }
}

spec fn has_riders(trips: [Trip], stays: Map<Text, List<Span>>) -> Bool {
  every trip in trips {
    every member in trip.crew { stays.has(member) }
  }
}
