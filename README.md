# When a Crew Was Ready

An HTTP service for one fire station. It finds the first second at which each call had a complete,
qualified crew, shows which skills held calls up at each hour of the week, and says which one more
qualification would have saved the most minutes. It also measures calls against a turnout target.
NOTES.md has its rules.

## Running it

    stet build
    TIME_ZONE=Europe/Berlin CHIEF_NAME=chief CHIEF_PASSWORD='a long password' tmp/main

`TIME_ZONE` is the station's, and says when days and hours begin. The other two add the first chief.
It listens on `HOST` and `PORT` (127.0.0.1:8080), and keeps its data in `DATA` (data/).
Back that up before replacing a build from before stand-downs, which can't read it afterward.

In this example the chief does every job. Two people come quickly, and the driver after nine minutes.

    field() { python3 -c "import json, sys; print(json.load(sys.stdin)['$1'])"; }
    api() { curl -s -X "$1" "127.0.0.1:8080$2" -H "Authorization: Bearer $TOKEN" ${3:+--json} ${3:+"$3"}; echo; }
    TOKEN=$(curl -s 127.0.0.1:8080/login --json '{"name":"chief","password":"a long password"}' | field token)

    api PATCH /members/chief '{"duties":["chief","dispatch","training"]}'
    api POST /members '{"name":"ann","password":"first password"}'
    api POST /members '{"name":"bo","password":"first password"}'
    api POST /members/bo/qualifications '{"skill":"driver","valid_from":"2026-01-01"}'
    api POST /members/chief/qualifications '{"skill":"officer","valid_from":"2026-01-01"}'
    api PUT /vehicles/engine '{"seats":[{"name":"driver","skills":["driver"]},{"name":"officer","skills":["officer"]}]}'

    CALL=$(api POST /calls '{"vehicles":["engine"],"at":"2027-01-05T14:00:00+01:00"}' | field id)
    api POST /calls/$CALL/arrivals '{"at":"2027-01-05T14:02:00+01:00"}'
    api POST /calls/$CALL/arrivals '{"member":"ann","at":"2027-01-05T14:03:00+01:00"}'
    api POST /calls/$CALL/arrivals '{"member":"bo","at":"2027-01-05T14:09:00+01:00"}'
    api POST /calls/$CALL/departures '{"vehicle":"engine","crew":["bo","chief"],"at":"2027-01-05T14:10:00+01:00"}'
    api POST /calls/$CALL/close '{"at":"2027-01-05T15:00:00+01:00"}'

    api GET /calls/$CALL/readiness    # ready after 540 seconds, 360 of them for want of a driver
    api GET /reports/training         # teaching ann to drive would have saved 6 minutes
    api GET '/reports/turnout?target=300'    # missed, and would have been met if ann could drive

## Routes
Bodies are JSON, and `?` marks a field that may be left out. Members, vehicles, seats and skills have
names of 1 to 32 lower-case letters, digits, `_` or `-`. Times are RFC 3339, and come back in UTC.
An `at` that's left out means now, or the time that's already recorded. A new departure or stand-down needs
one once an hour has passed since the page. A new return needs one once an hour has passed since the close,
or 24 hours since the departure. A departure or an arrival has to be less than 24 hours after the page, and
an arrival at most 6 hours before it.

A member who has gone home can post that they're back, which begins another stay. They can have up to five
for a call, and NOTES.md says which posts begin one. A crew whose return is recorded counts as arriving then
for each other call that was paged in the last 30 minutes, with nothing more to post. Each of them counts
until they post a `left_at`, on that call or the one that they came back from. Someone who is there by a
return or their departure needn't send an `at` with it.

**A call keeps one trip for each vehicle.** A correction can't always be told from a second arrival or trip,
so these posts replace what's recorded:
- An arrival that doesn't begin a stay replaces the times that it sends in the member's latest stay. The
  exception is an `at` that would move from at or before one of their departures, on any call, to after it,
  which gets 409 `out_of_order`. So someone who didn't ride, and comes again without having posted a
  `left_at`, replaces their first arrival.
- A departure replaces that vehicle's crew and the times that it sends. The exception is an `at` that's at
  or after its recorded return, which gets 409 `out_of_order`. So a second trip replaces a first that has
  no return.
- A return, a stand-down or a close with an `at` replaces the recorded one, even if it's a second trip's return.

If a correction is refused and the record really was wrong, delete the arrival or departure and post it again.

| Route | Who | Body, or what it shows |
|-|-|-|
| `POST /login` | anyone | `name`, `password`. Returns a bearer `token` |
| `POST /logout` | member | |
| `POST /password` | member | `old_password`, `new_password`. Returns a new `token` |
| `GET /members`, `GET /vehicles` | member | |
| `POST /members` | chief | `name`, `password`, `duties?` of `chief`, `dispatch` and `training` |
| `PATCH /members/:name` | chief | `duties?`, `active?` |
| `PUT /members/:name/password` | chief | `password`. So a chief can sign in as anyone |
| `PUT /vehicles/:name` | chief | `seats`, each with a `name` and the `skills?` that it needs |
| `DELETE /vehicles/:name` | chief | |
| `GET /members/:name/qualifications` | member | |
| `POST /members/:name/qualifications` | training | `skill`, `valid_from`, `valid_through?`. Both dates count |
| `DELETE /members/:name/qualifications/:id` | training | |
| `POST /calls` | dispatch | `vehicles`, `at?`, `description?` |
| `POST /calls/:id/arrivals` | member | `at?`, `left_at?` for going home again, and from dispatch `member?`. Returns the stay that it began or corrected |
| `POST /calls/:id/departures` | dispatch | `vehicle`, `crew`, `at?`, `returned_at?` |
| `POST /calls/:id/stand-downs` | dispatch | `vehicle`, `at?`. Its seats aren't needed from then on |
| `POST /calls/:id/returns` | dispatch | `vehicle`, `at?` |
| `POST /calls/:id/close` | dispatch | `at?` |
| `DELETE /calls/:id`, `…/departures/:name`, `…/stand-downs/:name`, `…/arrivals/:name` | whoever may post it | Deleting an arrival removes all of the member's stays |
| `GET /calls` | member | Newest first. Takes `limit`, and the last page's `next` as `cursor` |
| `GET /calls/:id`, `GET /calls/:id/arrivals` | member | What was recorded. The arrivals have a row for each posted stay, in order of `at` |
| `GET /calls/:id/readiness` | member | `status` (`ready`, `waiting`, `stood_down` or `never_ready`), `ready_at`, a `seating`, and what it was `held_up` by |
| `GET /reports/hours` | chief | For each of the 168 hours: its calls, how long they took, and the missing skills, worst first |
| `GET /reports/training` | chief | The `best` person and skill to train, and all the others that would have helped, apart from those held today |
| `GET /reports/turnout` | chief | Needs a `target` of 1 to 1,200 seconds. For the `total`, `weekday_days`, `weekday_nights` and `weekends`: the `calls` that were `met`, `missed` and `excused`, `percent_met`, `median_seconds_to_ready`, `held_up`, and the `best` person and skill with its `calls_rescued` |
| `GET /healthz` | anyone | |

The reports take the dates `from` and `through`, and cover every call without them. Over 3,000 calls
with six seats and ten arrivals, each takes under half a second. With twelve seats and twenty arrivals,
each takes 3 to 5 seconds.

A new call's vehicles may need up to 60 different skills between them,
and one that needs more gets 409 `too_many`. A call with that many, 60 seats and 100 people took 2 to 7
seconds by itself in our trials. Crews that come back add to a call's people, with no limit. With 400 more
it took 20 to 50 seconds. With 1,880 more the reports took 50 to 90. A readiness that takes over
30 seconds gets 503 or 504.

## What's proved, and what's tested
The proofs say that an answer is right, and not that one always comes, or comes in time. They take the
store's word for what its tables and indexes hold.

**Proved of a call's readiness,** from the stored records to the reply's fields. src/records.stet has
the rules that these are measured by.
- The seating names a different member for every seat that was still needed. At the ready time each had
  all of the seat's skills, was at the station in one of their stays, and wasn't out on any call. For a
  vehicle that had already left, each was on its crew and had the skills when it left.
- A recorded return on another call begins a stay for each of its crew, just if it's at or after the page
  and less than 30 minutes after. That stay lasts until their first `left_at` at or after the return, on the
  waiting call or the one that they came back from.
- Counting a crew as back never makes the ready time later, or changes who could have ridden before the return.
  That supposes they were out for just as long. Recording a return that's after its call's close keeps them out
  for longer, which can delay other calls.
- The seating is never empty, and leaves out only the vehicles that had been stood down by the ready time.
- A crew is looked for until the call is closed, it lapses, or each vehicle has left or been stood down. It
  lapses 24 hours after its page or its latest departure, and nothing later counts for it.
- No second between the page and the ready time had any valid seating. A call with no ready time has had
  none in all that time.
- A call with no ready time is shown as `waiting` while a crew is looked for. Then it's `stood_down` if all
  its vehicles were stood down before it lapsed, and otherwise `never_ready`.
- Each vehicle's `ready_alone_at` is the earliest second at which its own seats could have been filled, or
  null if there's none.

**Proved of a member's first post for a call, if it has only `left_at`:** it's accepted only if they counted as
there in the second before. It changes nothing about who was at the station, out or qualified before that
time, for any call.

**Proved of each call's savings and holdups:**
- They start from just what the records say: everyone who came, or came back in time, is listed once, with
  when they were present, out and qualified. A wait with no crew ends once each vehicle has left or been stood down, or
  at the close, and at the latest 30 minutes after the page or the latest departure.
- Each saving is exact. With that qualification, the call would first have had a crew just that many
  seconds before its wait ended. None that would have helped in that time is left out or counted twice.
- Each second of a wait counts once, as short of either people or skills. The missing skills' seconds
  add up to at least the time short of skills, and no skill is blamed that no seat needs.

**Proved of the training report:** it's ranked by seconds saved, then calls completed, then name, and
`best` is the first. Its minutes are its seconds to the nearest tenth of a minute. It never suggests a
skill that the member holds today. That it keeps all the other rows is only tested.

**Proved of the turnout report:**
- A call is met if it had a crew by its deadline, the page plus the target. Otherwise it's excused if all its
  vehicles had been stood down by then, and missed if not. A qualification rescues a missed call just if it
  would have given it a crew by then.
- A call that's added to the report counts once in `total`. In a group, it counts once for each qualification
  that rescues it, and for no other. The other three groups' calls, met, missed and excused add up to `total`'s.
- A group's `best` has the most rescues counted, among active members and skills that they don't hold today.
  Ties go by name. It's null only if none of those has any.
- A percentage is rounded to the nearest tenth, with a half going up.
- The rest is only tested: that each call of the period is added, that a met, missed or excused call goes in the
  count of that name, which counts `percent_met` is made from, and that each figure is shown in its own field.

**Proved for every route,** and also checked on each change before it's saved:
- Only an active member with the duty changes calls, qualifications, vehicles or the roster, except
  that an account may add its own row to the roster, as the first chief's does. Only dispatch changes
  someone else's arrival.
- A call asks for a vehicle, its events are in order, and it puts nobody on two vehicles at once. The
  check for that refuses no other call. A stand-down falls between the page and the close.
- No stay's `at` moves from at or before one of its member's departures to after it. No vehicle's trip is
  replaced by one that leaves at or after its recorded return.
- A departure's new time is less than 24 hours after the page. So is an arrival's, which is also at most 6
  hours before it, unless it's the time of that member's departure on the call.
- A new call needs at most 60 different skills. Counting them is only tested.
- A name always means the same person, and an arrival belongs to a call.

**Only tested,** against a model that tries every seating at every tick of its clock:
- Adding each call's savings and holdups into the reports, showing its holdups, and the medians.
- Whether a second was short of people or of skills, and which skills were missing.
- Whether a post begins a stay or corrects one. That stays don't overlap is checked on every change.
- Just which arrivals, departures, returns and closes are refused, and with what error, including a late return
  with no `at`. That a refused post changes nothing. Which second a stay with only `left_at` begins at.
- That the routes store the times, crews and dates that were sent, and show the call that was asked for.

**Only tested,** on random stations:
- No stand-down after a call's deadline changes whether it was met, missed or excused.
- A return changes neither the holdups before it, nor which of the valid seatings is shown for an earlier crew.
- A first post with only `left_at` doesn't change which of the valid seatings is shown before that time.
- A call's readiness, with its seating, doesn't depend on the order in which the calls were stored.

**Only tested,** by examples:
- Turning a qualification's dates into seconds by the station's clock. The proofs take that as given.
- Which days a report covers, which hour and group a call is in, and leaving inactive members out of the
  training report.
- That a late departure or stand-down needs `at`, and that each refuses the other. That no vehicle has both
  is checked on every change.
- That a return isn't listed as an arrival, and doesn't count toward the limits on arrivals and stays.
- Signing in, who may replace a password, who may read what, the limits, and writing replies as JSON.

Simulated crashes and disk faults test that what was acknowledged is kept. test/run.stet runs the
built server with 3,000 calls, and with a call that has the most seats, arrivals and skills allowed, and
again with 110 people who only came back from another, 100 of whom then go home.
