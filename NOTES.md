# Notes

## Open questions
SPEC.md leaves these open. Each has the answer that the program gives today.

- **After two trips, should going home from the second end the stay that the first return began?** It doesn't,
  since each return's stay ends only on its own call or the waiting one. Say that a call is paged at 14:00, and
  Bo is back from one trip at 14:05 and from another at 14:15. With `left_at` 14:17 on only the second trip's call,
  he still counts at 14:20. A `left_at` on the waiting call ends both stays.
- **Should a stay that was posted with only `left_at` follow the return or departure that it began from?** It
  doesn't. It's then a posted stay like any other, and lasts until it's corrected or deleted, even if that return
  is moved or its member is posted as going home sooner on the call that they rode.

## What must always hold
1. Nobody fills two seats of a crew.
2. Nobody is counted for a waiting vehicle unless they're at the station, and not out on a call. A
   member counts during each of their stays, and never between them. A return from another call can begin one.
3. Nobody is counted for a seat without each of its qualifications, valid that day.
4. The ready time is the earliest second at which any valid seating existed. A call is only said to
   have had no crew if there was none before it ended or lapsed.
5. The minutes that a qualification would have saved are what the calls would really have gained,
   and it's never one that the member holds today.
6. However late a call with no crew is closed, or if it never is, it adds no time beyond 30 minutes
   after its page or latest departure.
7. Only dispatch records calls, departures and stand-downs, only the training officer records
   qualifications, and a member records nobody's arrival but their own.
8. What the service has acknowledged survives a crash.
9. A stand-down never makes a call ready before its own second, and no call is ready with nobody seated.
10. Each call in the turnout report counts once in `total` and once in one other group. No stand-down
    after its deadline changes whether it was met, missed or excused.
11. `calls_rescued` is exact, and no other qualification that could be suggested would have rescued more.
12. Counting a returning crew never makes a call's ready time later, and changes nothing about the seconds
    before the return.
13. The answers depend on the recorded times, and not on which call's records were posted first.
14. A return never seats someone after they're posted as going home, on the call that they came back from or
    the one that's waiting.
15. A first post with only `left_at` changes nothing about the seconds before that time.
16. A refused post changes no record and no answer.
17. No stay's `at` moves from at or before one of its member's departures, on any call, to after it. That gets
    409 `out_of_order`, and the arrival has to be deleted if it really was wrong.
18. A departure at or after that vehicle's recorded return for the call never replaces its trip. It gets 409
    `out_of_order`, whatever `returned_at` it gives.
19. No `at` that's sent or taken as now puts a departure or an arrival 24 hours or more after the page, or an
    arrival more than 6 hours before it. That gets 400 `bad_time`. A `left_at` has no such limit.

## Other rules
- A complete crew fills every seat that's still needed at once, and there must be at least one. Each
  vehicle also gets the time at which it could have left by itself.
- Where several seatings are valid, the one that's shown depends on how each person first came to count: by an
  arrival, a departure or a return. An arrival at or after their departure or return doesn't change it.
- A vehicle that's stood down has its seats needed before that second, and not from it on. The ready time,
  `seating`, `ready_alone_at`, holdups and savings all follow that.
- A stand-down falls between the page and the close, both included. Any post that would break that gets
  409 `out_of_order`.
- Standing down a vehicle with a recorded departure gets 409 `departed`, and the reverse gets 409
  `stood_down`, whatever time is given or left out.
- A vehicle's new departure or stand-down that's posted more than an hour after the page, in whole seconds,
  must give `at`, or gets 400 `bad_time`. So must a new return that's posted more than an hour after the call's
  close, or more than 24 hours after the departure. Corrections needn't.
- A vehicle that has left is judged as it left: only its real crew can fill its seats, with what they
  held at that second.
- "That day" is the day of the second being judged, by the station's clock. A qualification that runs
  out at midnight doesn't count at 00:02.
- A call lapses 24 hours after its page or its latest departure, and nothing after that counts for it.
  If it was still waiting, it's then `never_ready`. Dispatch can still close and correct it.
- A call stops waiting once it's closed, or each vehicle has left or been stood down. A crew in the second
  of that last departure or stand-down still counts.
- A call with no crew waits for at most 30 minutes after its page or its latest departure. Its holdups and
  savings stop there, and a qualification that would only have given it a crew from the end of those
  minutes on isn't counted for it. A call that gets a crew before it lapses counts its whole wait.
- A late stand-down that completes a crew counts its whole wait, since dispatch had to give that time and can
  correct it.
- Neither a stand-down nor a return from another call extends the 30 minutes or the 24 hours.
- A call that had no crew, and whose vehicles were all stood down before it lapsed, is `stood_down`. Its
  holdups and savings count as for any call with no crew.
- Each call is judged by itself. Someone counts for each call that they posted an arrival for or came back
  in time for, so they may count for two that are waiting until they leave on either.
- When a vehicle has a recorded return, each of its crew counts as arriving in that second for every other call
  that was paged at or before it, and less than 30 minutes before. A close with no return doesn't do that.
  A later arrival that they post doesn't undo it. They stay until their first `left_at` at or after the
  return, on the waiting call or the one that they came back from.
- Returns are read as they stand now, so correcting one or its crew, or deleting its departure or its call,
  changes the other calls' readiness and the reports.
- Only posted arrivals are listed by `GET /calls/:id/arrivals`, and count toward the limits on arrivals and stays.
- An arrival is one stay for one call. It lasts until `left_at`, or with none until the call ends or
  lapses, even past midnight. One from before the page counts from the page.
- If a member's latest stay has a `left_at`, a post whose `at` is at or after it begins a new stay. Once
  that `left_at` has come, a post with neither time begins one now. Any other post corrects their latest
  stay, and gets 409 `out_of_order` if that would begin before their previous one ended.
- A member's first post for a call may give only `left_at`, if in the second before it they counted as there by a
  return or by their departure. It records a stay from the earliest of those that still counted, even if their
  vehicle's return isn't posted yet or the call is closed. Anyone else gets 409 `out_of_order`.
- Someone who rode a vehicle and posted no arrival counts as arriving when it left, unless a return had
  brought them sooner.
- A crew is out from the second that it departs up to the second that it returns. If no return is
  posted, it's out until the call is closed, however long that is.
- Anything that would put someone on two vehicles at once gets 409 `still_out`, with their name and
  the other call. A departure with too few people, or the wrong ones, is accepted.
- A return and a close come at least a second after the departure. Nothing is ready at the second of the close.
- A close or a return can be moved, but not withdrawn by itself, so a closed call can't be reopened.
- A time may be up to a minute ahead of the server's clock, and not before 1970. Fractions of a second are dropped.
- A call keeps its page time and its vehicles, with the seats that they had when it was posted. To
  change those, delete it and post it again. Whether the vehicle itself was free isn't judged.
- Qualifications are read as they stand now, so backdating or withdrawing one changes past calls.
- A second of waiting is short of people if there'd be no crew even with no skills needed, and
  otherwise short of skills. A skill is then missing if too few have it, or if there'd be a crew
  without it. If that names none, the skills are asked for one at a time, in the order of the seats
  still needed and then in reverse, and any that can't be added is missing. So a second counts for one
  skill or several.
- Reports go by the local hour and day of the page. They leave out, and count as `still_waiting`, a call
  that has no crew yet, isn't closed, hasn't lapsed, and has a vehicle that has neither left nor been stood down.
- An hour's median and longest times are of the calls that had a crew. The others are its `stood_down`
  and its `never_ready`.
- In the turnout report, a call's deadline is its page plus `target`. It's `met` if it was ready at or before
  then, otherwise `excused` if all its vehicles were stood down at or before then, and otherwise `missed`,
  even if it was closed by then.
- That report's `weekday_days` are Monday to Friday from 06:00:00 to 17:59:59, `weekday_nights` are the rest
  of those days, and `weekends` are Saturday and Sunday. A group's median and holdups are over all its calls.
- `percent_met` is of the met and missed together, to the nearest tenth with a half going up, or null if
  there are none.
- A group's `best` is the qualification that would have turned the most of its missed calls into met ones,
  or null if none would have turned any. Ties go by the member's name and then the skill's. It leaves out
  inactive members and skills held today, as the training report does.
- A saving supposes that the person always had the skill, and that everyone came and went as they did.
  The rank goes by exact seconds. Ties go to the most calls completed, and then by the member's name and
  the skill's. Minutes are rounded to the nearest tenth, and a half goes up. Inactive members aren't suggested.
- The training report leaves out each skill that the member holds today, by the station's clock, whatever
  days it covers. One that has run out, or hasn't begun, is still suggested.
- A chief has only the duties that they're given, and only another chief can relieve them.
- An inactive member can't sign in. Their records stay, and their name is never reused.
- Limits: 2,000 members, 500 qualifications each, 200 vehicles, 10 seats a vehicle and 6 skills a seat;
  1 to 6 vehicles, 100 arrivals and 1,000 bytes of description a call; 20 people on a vehicle. A member
  has up to 5 stays for a call, and each is one of its arrivals. One member, qualification, vehicle,
  arrival or stay too many gets 409 `too_many`.
- A stored call from before the limit of 60 different skills stays, and can still be closed and corrected.
- A stored arrival or departure whose time would now be refused stays, and counts as it did. Its call can be closed,
  and a post that sends no `at` corrects it and keeps that time.
