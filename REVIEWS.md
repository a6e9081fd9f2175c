# Reviews

## 2027-01-09, at 663e609: no bug found

### What was tried, on the built server
- 1,600 random stations with 5,600 calls, against a separate model written from NOTES.md. They had overlapping
  calls, returns, stays, stand-downs and corrections, with times at a rule's edge or a second either side. They ran
  over midnight and 18:00, in four time zones, two of them on a night when the clocks change at midnight.
  Each post's status, each readiness and all three reports agreed.
- Dates from year 0 to 9999, leap seconds, odd names, text, ids and queries, and paging through tied calls.
- The station's routes as a stranger and with each duty, old tokens, a repeated post with an `Idempotency-Key`,
  20 departures of one member at once, and two chiefs who relieve each other at once.
- A kill during writes (all 1,872 acknowledged calls were kept), a second server on the same data, and restarts
  with another `CHIEF_NAME`.
- 3,000 calls saved by the build from before the last ticket, a storm of 300 calls two minutes apart, and the
  largest call.

### For the owner to decide
Each of these follows NOTES.md or README.md, but could hurt a user. In each, the engine and the tanker need a
driver and one other, and only Bo can drive. Times are on 2027-01-05, in UTC.

1. **Going home from the call that you rode doesn't stop you counting for the waiting one.** Bo arrives for a first
   call, rides, and is back at 14:10. He posts `left_at` 14:12 on that call, the only one that he answered. Cy
   comes at 14:20 for a second call, paged at 14:00. It's `ready` at 14:20 with Bo driving, eight minutes after his
   recorded leaving. Posting just that `left_at` on the second call gets 409 `out_of_order`, "a member leaves after
   they arrive". It works only if he also posts an `at` there. Should either of his posts end the stay?
2. **One return can turn a forgotten call into a wait of hours.** Bo is back at 14:10, while a call from 14:00 is
   open. He leaves on a third call from 14:12 to 20:00, and Cy comes at 14:20. The call is `ready` at 20:00, and its
   hour's median is 21,600 seconds, though Bo posted nothing for it. Or Ann and Cy come back at 14:10, and Ann is a
   driver from the next day. The call is then `ready` at midnight, and the training report credits Cy with 590
   minutes. Should a stay that nobody posted end with the call's 30 minutes?
3. **A return that's posted days late with no `at` is taken as now.** A departure would get 400. The engine left with Bo
   and Ann at 13:34, and its call was closed at 14:10. Its return, posted on the 9th, got 200. A call of the 7th that
   they had made ready in 180 seconds became `never_ready`, and a call paged ten minutes before the post became
   `ready`, with both seated. Should a late return need `at`?
4. **A call with no return and no close keeps its crew out for good.** Two days later, Bo and Ann post arrivals for
   another call, and get 200. It's `never_ready`, with 1,800 seconds short of people, and nothing says why.
5. **A call that has plainly missed its target is left out of the turnout report for up to a day.** One that was paged
   two hours ago, with nobody there and no close, is `still_waiting` with `target=300`, and not `missed`.
6. **Nothing limits the people who come back.** With 60 seats, 60 skills and 100 arrivals, readiness took 3 seconds.
   With 400 more people back it got 504 after 30, and the hours report took 38. Posts stayed quick meanwhile. No
   real station is likely to meet this.
7. **The reports are ten times slower for two vehicles than README.md's half a second.** That figure holds for 3,000
   calls with six seats and ten arrivals. With twelve seats, seven skills and twenty arrivals, each report took 3 to 5
   seconds. The build from before the last ticket took about as long.

## 2027-01-09, at 15a6b5c: no bug found
This looked where the review above didn't, and didn't repeat its random stations.

### What was tried, on the built server
- Data from three older builds, back to the first release, each with 300 calls. Every record and token survived,
  and the reports equalled a fresh station's. Going back to an older build either worked or was refused, and lost nothing.
- Each data file cut short, emptied, changed by a bit and removed. The server had every record or refused to start.
  Also the data behind a link, and writes that fail for lack of room (all 1,816 acknowledged calls were kept).
- 1,540 calls around midnights and clock changes, in 553 time zones, against Python's clock: each call's hour and day,
  and qualifications of one day. All agreed, 14 of them once Python had the program's newer zone data.
- 10,000 calls over 20 years with yearly renewals, twelve reports at once, and reports on one core amid logins and
  reads. No request failed, and no post that was made during a report took more than 0.02 seconds.
- Deleting a call during its arrivals, departure, close and reports, 300 times. Misspelt and repeated fields, other
  forms of a time, look-alike names, a cursor whose call was deleted, and an `Idempotency-Key` after a 409 or from
  two members. Replacing an inactive member's password, and `CHIEF_NAME` set to an ordinary member's name.

### For the owner to decide
None of these breaks a written rule, but each could hurt a user. The station is the one above. Both of its vehicles need a
driver and one other, and Bo drives. Calls are paged at 14:00 on 2027-01-05.

1. **Posting that you're back from the trip erases your first arrival.** Ann comes at 14:02 and Bo at 14:03. They leave at
   14:06, and return at 14:40. Bo never went home, so he has no `left_at`, and he posts `at` 14:40. That's taken as a
   correction, with 200. The call goes from 180 seconds to 360, and from met to missed with `target=300`. Should
   an `at` that's after the member's own departure begin a stay?
2. **A vehicle's second trip for a call erases its first.** The tanker leaves at 14:04 with Bo and Ann, who posted no
   arrivals, and is back at 14:40. Dispatch posts its next run, from 15:00 to 15:40, and gets 200. The first trip is gone,
   and the call took 3,600 seconds. Should a departure that's after the recorded return be refused?
3. **A page with the wrong year is counted as a wait of a year.** It's posted as 2026-01-05, and the engine leaves at 14:06
   on 2027-01-05. That departure is accepted, and undoes the lapse. The call is `ready` after 31,536,360 seconds, nearly all
   short of people. The page can only be corrected by deleting the call, with its arrivals. Should a departure for a
   call that had lapsed be refused?
4. **A member can rewrite a closed call's result.** Dispatch records Bo's arrival at 14:20, Ann's at 14:02, and the close.
   Bo then moves his to 2020, and the call is ready in 120 seconds. He can delete it too. The API doesn't show that it
   was changed. Should only dispatch change arrivals once a call is closed?
5. **An arrival needs no `at`, however late it's posted.** Ann came after two minutes, and the call is still open 20 hours later.
   An arrival for Bo with no time then makes it `ready` after 72,000 seconds. A departure would get 400.
6. **A report ignores a misspelt date.** `?to=2020-01-01` and `?form=2028-01-01` get 200 and cover every call, and the reply
   doesn't say which days it covers. A misspelt field in a body gets 400.
7. **A vehicle that leaves short makes a full station look short of people.** The call is for both vehicles. Bo takes the engine
   alone at 14:03. From 14:04 three others and a second driver are there. It's `never_ready`, with 1,920 seconds short of people.
8. **`/healthz` says `ok` while nothing can be saved.** It did when posts got 507 for lack of room, and when they got 503 because
   the data folder had been replaced under the running server.
9. **A very large station's report times out.** With 24 seats and 40 arrivals a call, the reports took 18 to 33 seconds over
   3,000 calls. Over 15,000, with all three asked for at once, two took 72 and 103, and the turnout report got 504 after 120.
   With `from` at the start of 2026 it took 9.
