# When a Crew Was Ready

Six volunteers may reach a fire station quickly and still have nobody who can drive the engine. This HTTP
service helps one station's chief to see when that happens, and what training would help.

Dispatch posts calls and departures, members post their arrivals, and the training officer posts dated
qualifications. From those, the service finds the first second at which each call had a complete, qualified
crew. Its reports show which skills held calls up at each hour of the week, which one more qualification would
have saved the most minutes, and how many calls met a turnout target.

## Running it
Build the server and start it.

    stet build
    TIME_ZONE=Europe/Berlin CHIEF_NAME=chief CHIEF_PASSWORD='a long password' tmp/main

`TIME_ZONE` is the station's, and says when days and hours begin. The other two settings add the first chief.
The server listens on `HOST` and `PORT` (127.0.0.1:8080), and keeps its data in `DATA` (data/). Back that folder
up before you upgrade, since an older build may not be able to read it afterward.

Then run this example in a second terminal. It needs curl and Python. The chief does every job in it, and
records one call. Two people come quickly, and the only driver comes after nine minutes.

    field() { python3 -c "import json, sys; print(json.load(sys.stdin)['$1'])"; }
    api() { curl -s -X "$1" "127.0.0.1:8080$2" -H "Authorization: Bearer $TOKEN" ${3:+--json} ${3:+"$3"}; echo; }
    TOKEN=$(curl -s 127.0.0.1:8080/login --json '{"name":"chief","password":"a long password"}' | field token)

    api PATCH /members/chief '{"duties":["chief","dispatch","training"]}'
    api POST /members '{"name":"ann","password":"first password"}'
    api POST /members '{"name":"bo","password":"first password"}'
    api POST /members/bo/qualifications '{"skill":"driver","valid_from":"2026-01-01"}'
    api POST /members/chief/qualifications '{"skill":"officer","valid_from":"2026-01-01"}'
    api PUT /vehicles/engine '{"seats":[{"name":"driver","skills":["driver"]},{"name":"officer","skills":["officer"]}]}'

    CALL=$(api POST /calls '{"vehicles":["engine"],"at":"2027-01-05T14:00:00+01:00"}' | field id)
    api POST /calls/$CALL/arrivals '{"at":"2027-01-05T14:02:00+01:00"}'
    api POST /calls/$CALL/arrivals '{"member":"ann","at":"2027-01-05T14:03:00+01:00"}'
    api POST /calls/$CALL/arrivals '{"member":"bo","at":"2027-01-05T14:09:00+01:00"}'
    api POST /calls/$CALL/departures '{"vehicle":"engine","crew":["bo","chief"],"at":"2027-01-05T14:10:00+01:00"}'
    api POST /calls/$CALL/close '{"at":"2027-01-05T15:00:00+01:00"}'

    api GET /calls/$CALL/readiness    # ready after 540 seconds, 360 of them for want of a driver
    api GET /reports/training         # teaching ann to drive would have saved 6 minutes
    api GET '/reports/turnout?target=300'    # missed, and would have been met if ann could drive

## Routes
Bodies are JSON, and `?` marks a field that may be left out. Members, vehicles, seats and skills have
names of 1 to 32 lower-case letters, digits, `_` or `-`. Times are RFC 3339, and come back in UTC. The reports
take the dates `from` and `through`, and cover every call without them.

| Route | Who | Body, or what it shows |
|-|-|-|
| `POST /login` | anyone | `name`, `password`. Returns a bearer `token` |
| `POST /logout` | member | |
| `POST /password` | member | `old_password`, `new_password`. Returns a new `token` |
| `GET /members`, `GET /vehicles` | member | |
| `POST /members` | chief | `name`, `password`, `duties?` of `chief`, `dispatch` and `training` |
| `PATCH /members/:name` | chief | `duties?`, `active?` |
| `PUT /members/:name/password` | chief | `password`. So a chief can sign in as anyone |
| `PUT /vehicles/:name` | chief | `seats`, each with a `name` and the `skills?` that it needs |
| `DELETE /vehicles/:name` | chief | |
| `GET /members/:name/qualifications` | member | |
| `POST /members/:name/qualifications` | training | `skill`, `valid_from`, `valid_through?`. Both dates count |
| `DELETE /members/:name/qualifications/:id` | training | |
| `POST /calls` | dispatch | `vehicles`, `at?`, `description?` |
| `POST /calls/:id/arrivals` | member | `at?`, `left_at?` for going home again, and from dispatch `member?`. Returns the stay that it began or corrected |
| `POST /calls/:id/departures` | dispatch | `vehicle`, `crew`, `at?`, `returned_at?` |
| `POST /calls/:id/stand-downs` | dispatch | `vehicle`, `at?`. Its seats aren't needed from then on |
| `POST /calls/:id/returns` | dispatch | `vehicle`, `at?` |
| `POST /calls/:id/close` | dispatch | `at?` |
| `DELETE /calls/:id`, `…/departures/:name`, `…/stand-downs/:name`, `…/arrivals/:name` | whoever may post it | Deleting an arrival removes all of the member's stays |
| `GET /calls` | member | Newest first. Takes `limit`, and the last page's `next` as `cursor` |
| `GET /calls/:id`, `GET /calls/:id/arrivals` | member | What was recorded. The arrivals have a row for each posted stay, in order of `at` |
| `GET /calls/:id/readiness` | member | `status` (`ready`, `waiting`, `stood_down` or `never_ready`), `ready_at`, a `seating`, what it was `held_up` by, and when each vehicle could have left by itself (`ready_alone_at`) |
| `GET /reports/hours` | chief | For each of the 168 hours: its calls, how long they took, and the missing skills, worst first |
| `GET /reports/training` | chief | The `best` person and skill to train, and all the others that would have helped, apart from those held today |
| `GET /reports/turnout` | chief | Needs a `target` of 1 to 1,200 seconds. For the `total`, `weekday_days`, `weekday_nights` and `weekends`: the `calls` that were `met`, `missed` and `excused`, `percent_met`, `median_seconds_to_ready`, `held_up`, and the `best` person and skill with its `calls_rescued` |
| `GET /healthz` | anyone | |

## Times and corrections
An `at` that's left out means now, or the time that's already recorded. A time that can't be believed gets
400 `bad_time`, as when it's in the future or a departure is a day after its page. So does a departure, a
stand-down or a return that's posted late with no `at`. NOTES.md has the exact limits, and the other rules.

A member's time at the station for a call is a *stay*. Someone who has gone home can post that they're back, which
begins another. A crew that returns in the 30 minutes after another call's page counts for that call too, with
nothing more to post, until each of them posts a `left_at`.

To correct a record, post it again.
- An arrival that doesn't begin a stay replaces the times that it sends in the member's latest stay. So someone who
  didn't ride, and comes again without having posted a `left_at`, replaces their first arrival.
- A departure replaces that vehicle's crew and the times that it sends. A call keeps one trip for each vehicle, so
  a second trip replaces a first that has no return.
- A return, a stand-down or a close with an `at` replaces the recorded one, even if it's a second trip's return.

A correction gets 409 `out_of_order` if it would move an arrival past one of that member's departures, or a departure
to or past its recorded return. If the record really was wrong, delete it and post it again.

## Limits
**The answers are only as good as what's posted.**
- A stay with no `left_at` lasts until the call ends, or lapses after a day. So a call that's left open can turn
  ready hours later, even past midnight. An arrival with no `at` is taken as now for up to a day after the page.
- A crew with no return is out until its call is closed, even days later. Other calls are short of those people
  meanwhile, though they post arrivals.
- After two trips, going home from the second trip's call doesn't end the stay that the first return began. A
  `left_at` on the waiting call ends both.
- A stay that was posted with only `left_at` keeps its start, even if the return or departure that it began from is
  corrected. It has to be corrected or deleted too.
- A vehicle that leaves short is judged as it left. Its call then counts as short of people, however many come afterward.
- A member can move or delete their own arrival, even if dispatch posted it and the call is closed. That changes the
  call's result, and no reply shows that it was changed.

**Some replies say less than they seem to.**
- An open call with no crew is `still_waiting` in the reports for up to a day, even once it has missed its target.
- An unknown name in a query is ignored, so a report with `to` in place of `through` covers every call. A `cursor`
  that means nothing isn't refused either.
- `/healthz` only says that the server is up, and not that it can save anything.
- The time zones' rules are built in, so a change to them needs a new build with newer rules.

**Sizes are limited.** One more than these gets 409 `too_many`: 2,000 members, 500 qualifications a member,
200 vehicles, 60 different skills and 100 arrivals a call, and 5 stays a member for a call. Each posted stay is one
of the call's arrivals. One more than these gets 400: 10 seats a vehicle, 6 skills a seat, 6 vehicles and 1,000 bytes of
description a call, and 20 people a departure.

**A very large station should ask for reports by `from` and `through`,** since a report replays every call that it
covers, and is stopped after 120 seconds. In our trials, a report over 3,000 calls took under half a second with six
seats and ten arrivals a call, and 3 to 5 seconds with twice as many of each. One call with 60 seats, 60 skills and 100
people took 2 to 7 seconds. Crews that come back add to a call's people with no limit, and 400 more made that 20 to 50
seconds. A readiness that takes over 30 seconds gets 503 or 504.

## What's proved, and what's only tested
`stet prove` runs the proofs, and `stet test --scripts` runs the tests. The proofs say that an answer is right, and not
that one always comes, or comes in time. They begin at the stored records, and take the store's word for what it holds.
src/records.stet has the rules that they measure by.

These things are **proved**:
- **A call's ready time is the earliest second that had a valid crew,** and a call with none had no crew before it
  ended or lapsed. Its `status` and each vehicle's `ready_alone_at` follow the rules too.
- **The seating is valid.** Each seat that was still needed has a different member, who had its skills, was at the
  station and wasn't out on a call. For a vehicle that had left, each was on its crew and had the skills when it left.
- **A crew that comes back counts for just the stay that NOTES.md gives.** Counting it never makes a call ready later,
  or changes who could have ridden before the return, so long as the crew was out for just as long.
- **A first post with only `left_at`** is accepted only from someone who was there until then. It doesn't change who
  was at the station, out or qualified before that time.
- **Each call's savings are exact,** and none is left out or counted twice. Each second of its wait counts once, as short
  of either people or skills, and no skill is blamed that no seat needs. A wait with no crew ends at most 30 minutes after
  the page or the latest departure.
- **The training report is ranked and rounded correctly,** and never suggests a skill that the member holds today.
- **For the turnout report, each call is correctly judged** as met, missed or excused, with just the qualifications
  that would have rescued it. The groups' counts add up to `total`'s. A group's `best` has the most rescues counted, of
  those that may be suggested, and a percentage is rounded correctly.
- **No route breaks the store's rules,** which are also checked before each change is saved. Only an active member with
  the duty changes calls, qualifications, vehicles or the roster, except that an account may add its own row, as the
  first chief's does. Only dispatch changes someone else's arrival. A call's events are in order, and nobody is on two
  vehicles at once. No correction moves an arrival past its member's departure, or a departure to or past its return. A new
  departure is less than 24 hours after its page. So is a new arrival, which is also at most 6 hours before it, unless
  it's at that member's departure.

The rest is **only tested**:
- A slow model, which tries every seating at every tick, checks how the calls are added up in each report, including
  the medians, `percent_met` and that no row is lost. It checks whether a second was short of people or of skills, and of
  which skills. It also checks which posts are refused, whether one begins or corrects a stay, and that the routes
  store what was sent.
- Random stations check which of the valid seatings is shown: neither a return nor a post with only `left_at` changes
  an earlier one, and the order of the stored calls changes none. They also check that a return changes no earlier
  holdup, and that a stand-down after a call's deadline doesn't change how it's judged.
- Examples check how a qualification's dates become seconds, which the proofs take as given, and which day, hour and
  group a call is in. They also check leaving inactive members out of the training report, stand-downs that
  are refused, signing in, who may read what, the limits on size, and writing replies as JSON.
- Simulated crashes and disk faults check that what was acknowledged is kept. test/run.stet runs the built server with
  3,000 calls, and with a call that has the most seats, arrivals and skills allowed.
