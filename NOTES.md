# Notes
There are no open questions about SPEC.md. README.md has the routes, the rules for corrections and the limits.

## What must always hold
1. Nobody fills two seats of a crew, and no call is ready with nobody seated.
2. Nobody is counted for a waiting vehicle unless they're at the station, and not out on a call. A
   member counts during each of their stays, and never between them.
3. Nobody is counted for a seat without each of its qualifications, valid that day.
4. The ready time is the earliest second at which any valid seating existed. A call is only said to
   have had no crew if there was none before it ended or lapsed.
5. A stand-down never makes a call ready before its own second.
6. A call that gets no crew counts for at most 30 minutes after its page or its latest departure, however late
   it's closed, or if it never is. Its holdups and savings stop there, so a qualification that would only have
   given it a crew from then on isn't counted. A call that gets a crew before it lapses counts its whole wait.
7. Each recorded return begins its own stay for each of its crew, on every other call that was paged at or before
   it and less than 30 minutes before. A close with no return begins none. That stay lasts until the member's
   first `left_at` at or after the return, on the waiting call or the one that they came back from, and no other
   arrival ends it. Counting it never makes a ready time later, and changes nothing about the seconds before the return.
8. A member's first post for a call changes nothing about the seconds before its `left_at`, if that's the only
   time that it gives.
9. The minutes that a qualification would have saved are what the calls would really have gained,
   and it's never one that the member holds today.
10. Each call in the turnout report counts once in `total` and once in one other group. No stand-down
    after its deadline changes whether it was met, missed or excused.
11. `calls_rescued` is exact, and no other qualification that could be suggested would have rescued more.
12. The answers depend on the recorded times, and not on which call's records were posted first.
13. Only dispatch records calls, departures and stand-downs, only the training officer records
    qualifications, and a member records nobody's arrival but their own.
14. What the service has acknowledged survives a crash, and a refused post changes no record and no answer.
15. No stay's `at` moves from at or before one of its member's departures, on any call, to after it. No departure
    at or after its vehicle's recorded return replaces that trip, whatever `returned_at` it gives. Each of those
    gets 409 `out_of_order`.
16. A time that can't be believed is never recorded, and gets 400 `bad_time`. That is:
    - any time that's before 1970, or more than a minute ahead of the server's clock;
    - an `at`, whether it's sent or taken as now, that puts a departure or an arrival 24 hours or more after
      the page, or an arrival more than 6 hours before it;
    - a new departure or stand-down with no `at`, more than an hour after the page;
    - a new return with no `at`, more than an hour after the close or more than 24 hours after the departure.

## Other rules
### Crews
- A complete crew fills every seat that's still needed at once. A vehicle that's stood down has its seats needed
  before that second, and not from it on, for every answer. Whether the vehicle itself was free isn't judged.
- A vehicle that has left is judged as it left: only its real crew can fill its seats, with what they
  held at that second. A departure with too few people, or the wrong ones, is accepted.
- "That day" is the day of the second being judged, by the station's clock. A qualification that runs
  out at midnight doesn't count at 00:02.
- Where several seatings are valid, the one that's shown depends on how each person first came to count: by an
  arrival, a departure or a return, in that order. An arrival at or after their departure or return doesn't change it.
- Each call is judged by itself, so someone may count for two that are waiting until they leave on either.
- Records are read as they stand now. Backdating or withdrawing a qualification changes past calls, and so does
  correcting or deleting another call's trip.

### Calls
- A call keeps its page time and its vehicles, with the seats that they had when it was posted. To
  change those, delete it and post it again.
- A call stops waiting once it's closed, or each vehicle has left or been stood down. A crew counts in the second
  of that last departure or stand-down, but not in the second of the close.
- A call lapses 24 hours after its page or its latest departure, and nothing after that counts for it. Dispatch
  can still close and correct it.
- A call that has had no crew, and has stopped waiting or lapsed, is `stood_down` if all its vehicles were stood down
  before it lapsed, and otherwise `never_ready`. Both have holdups and savings.
- A departure is at or after the page, and a return and a close are at least a second after it. A stand-down falls
  between the page and the close, both included. Any post that would break that gets 409 `out_of_order`.
- Standing down a vehicle with a recorded departure gets 409 `departed`, and the reverse gets 409
  `stood_down`, whatever time is given or left out.
- A crew is out from the second that it departs up to the second that it returns. Anything that would put someone
  on two vehicles at once gets 409 `still_out`, with their name and the other call.
- A close or a return can be moved, but not withdrawn by itself, so a closed call can't be reopened.

### Stays
- An arrival from before the page counts from the page. A stay that wasn't posted doesn't count toward the limits
  on arrivals and stays.
- If a member's latest stay has a `left_at`, a post whose `at` is at or after it begins a new stay. Once
  that `left_at` has come, a post with neither time begins one now. Any other post corrects their latest
  stay, and gets 409 `out_of_order` if that would begin before their previous one ended.
- Someone who rode a vehicle and posted no arrival counts as arriving when it left, unless a return had
  brought them sooner.
- A member's first post for a call may give only `left_at`, if in the second before it they counted as there by a
  return or by their departure. Anyone else gets 409 `out_of_order`. It records a stay from the earliest of those
  that still counted, even if their vehicle's return isn't posted yet or the call is closed.

### Holdups and reports
- A second of waiting is short of people if there'd be no crew even with no skills needed, and
  otherwise short of skills. A skill is then missing if too few have it, or if there'd be a crew
  without it. If that names none, the skills are asked for one at a time, in the order of the seats
  still needed and then in reverse, and any that can't be added is missing. So a second counts for one
  skill or several.
- Reports go by the local hour and day of the page. They leave out a call whose status is `waiting`, and count it
  as `still_waiting`.
- An hour's median and longest times are of the calls that had a crew. The others are its `stood_down`
  and its `never_ready`.
- A saving supposes that the person always had the skill, and that everyone came and went as they did.
  The rank goes by exact seconds. Ties go to the most calls completed, and then by the member's name and
  the skill's.
- In the turnout report, a call's deadline is its page plus `target`. It's `met` if it was ready at or before
  then, otherwise `excused` if all its vehicles were stood down at or before then, and otherwise `missed`,
  even if it was closed by then. `percent_met` is of the met and missed together, or null if there are none.
- That report's `weekday_days` are Monday to Friday from 06:00:00 to 17:59:59, `weekday_nights` are the rest
  of those days, and `weekends` are Saturday and Sunday. A group's median and holdups are over all its calls.
- A group's `best` is the qualification that would have turned the most of its missed calls into met ones,
  or null if none would have turned any. Ties go by the member's name and then the skill's.
- Neither report suggests an inactive member, or a skill that the member holds today by the station's clock,
  whatever days it covers. One that has run out, or hasn't begun, is still suggested.
- Minutes and percentages are rounded to the nearest tenth, and a half goes up.

### Members and stored records
- A chief has only the duties that they're given, and only another chief can relieve them.
- An inactive member can't sign in. Their records stay, and their name is never reused.
- Fractions of a second are dropped from every time.
- The limits on a call's skills and on times apply to what's posted. A stored call that's beyond them still counts,
  and can be closed and corrected. A correction that sends no `at` keeps the stored time.
