# Reviews

## 2027-01-09, at 663e609: no bug found

### What was tried, on the built server
- 1,600 random stations with 5,600 calls, against a separate model written from NOTES.md. They had overlapping
  calls, returns, stays, stand-downs and corrections, with times at a rule's edge or a second either side. They ran
  over midnight and 18:00, in four time zones, two of them on a night when the clocks change at midnight.
  Each post's status, each readiness and all three reports agreed.
- Dates from year 0 to 9999, leap seconds, odd names, text, ids and queries, and paging through tied calls.
- The station's routes as a stranger and with each duty, old tokens, a repeated post with an `Idempotency-Key`,
  20 departures of one member at once, and two chiefs who relieve each other at once.
- A kill during writes (all 1,872 acknowledged calls were kept), a second server on the same data, and restarts
  with another `CHIEF_NAME`.
- 3,000 calls saved by the build from before the last ticket, a storm of 300 calls two minutes apart, and the
  largest call.

### For the owner to decide
Each of these follows NOTES.md or README.md, but could hurt a user. In each, the engine and the tanker need a
driver and one other, and only Bo can drive. Times are on 2027-01-05, in UTC.

1. **Going home from the call that you rode doesn't stop you counting for the waiting one.** Bo arrives for a first
   call, rides, and is back at 14:10. He posts `left_at` 14:12 on that call, the only one that he answered. Cy
   comes at 14:20 for a second call, paged at 14:00. It's `ready` at 14:20 with Bo driving, eight minutes after his
   recorded leaving. Posting just that `left_at` on the second call gets 409 `out_of_order`, "a member leaves after
   they arrive". It works only if he also posts an `at` there. Should either of his posts end the stay?
2. **One return can turn a forgotten call into a wait of hours.** Bo is back at 14:10, while a call from 14:00 is
   open. He leaves on a third call from 14:12 to 20:00, and Cy comes at 14:20. The call is `ready` at 20:00, and its
   hour's median is 21,600 seconds, though Bo posted nothing for it. Or Ann and Cy come back at 14:10, and Ann is a
   driver from the next day. The call is then `ready` at midnight, and the training report credits Cy with 590
   minutes. Should a stay that nobody posted end with the call's 30 minutes?
3. **A return that's posted days late with no `at` is taken as now.** A departure would get 400. The engine left with Bo
   and Ann at 13:34, and its call was closed at 14:10. Its return, posted on the 9th, got 200. A call of the 7th that
   they had made ready in 180 seconds became `never_ready`, and a call paged ten minutes before the post became
   `ready`, with both seated. Should a late return need `at`?
4. **A call with no return and no close keeps its crew out for good.** Two days later, Bo and Ann post arrivals for
   another call, and get 200. It's `never_ready`, with 1,800 seconds short of people, and nothing says why.
5. **A call that has plainly missed its target is left out of the turnout report for up to a day.** One that was paged
   two hours ago, with nobody there and no close, is `still_waiting` with `target=300`, and not `missed`.
6. **Nothing limits the people who come back.** With 60 seats, 60 skills and 100 arrivals, readiness took 3 seconds.
   With 400 more people back it got 504 after 30, and the hours report took 38. Posts stayed quick meanwhile. No
   real station is likely to meet this.
7. **The reports are ten times slower for two vehicles than README.md's half a second.** That figure holds for 3,000
   calls with six seats and ten arrivals. With twelve seats, seven skills and twenty arrivals, each report took 3 to 5
   seconds. The build from before the last ticket took about as long.
