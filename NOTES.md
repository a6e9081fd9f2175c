# Notes

## Open questions
SPEC.md leaves these open. Each has the answer that the program gives today.

- **What is a complete crew when a call asks for several vehicles?** Every seat of all of them, at
  once. Each vehicle also gets the time at which it could have left by itself.
- **What if one of those vehicles has already left?** It's judged as it left: only its real crew
  can fill its seats, with what they held at that second.
- **Which is "that day" if a wait crosses midnight?** The day of the second being judged, by the
  station's clock. A qualification that runs out at midnight doesn't count at 00:02.
- **How many minutes does a qualification save on a call that never had a crew?** Those from when
  it would have had one until its last vehicle left, or else until it was closed. So closing such a
  call late makes the saving look larger.
- **Can one person count for two calls that are waiting at the same time?** Yes, if they posted an
  arrival for both, until they leave on either. Each call is judged by itself.

## What must always hold
1. Nobody fills two seats of a crew.
2. Nobody is counted for a waiting vehicle unless they're at the station, and not out on a call.
3. Nobody is counted for a seat without each of its qualifications, valid that day.
4. The ready time is the earliest second at which any valid seating existed. A call is only said to
   have had no crew if there never was one.
5. The minutes that a qualification would have saved are what the calls would really have gained.
6. Only dispatch records calls and departures, only the training officer records qualifications,
   and a member records nobody's arrival but their own.
7. What the service has acknowledged survives a crash.
