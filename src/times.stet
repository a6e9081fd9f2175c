// The API's times are RFC 3339 text. They're stored, and reasoned about, as whole seconds since
// 1970.
import error
import time { Date, Timestamp }
import zone { Zone }
import ./calls { Trip }
import ./spans { Span }

// How far ahead of the server's clock a sender's may be.
const max_clock_error = 60s

// Returns the second of a time that the client sent in `field`. Only what has happened is recorded.
pub fn past_second(field: Literal, at: Moment, now: Moment) -> Int {
  if at > now + max_clock_error { fail bad_time(field, "can't be in the future") }
  if at < Moment.epoch() { fail bad_time(field, "can't be before 1970") }
  at.seconds()
}

pub fn optional_second(field: Literal, at: Moment?, now: Moment) -> Int? {
  past_second(field, try at, now)
}

// Returns the second of an event: the `at` that was sent, or else the one that's already recorded,
// or else now. So a button that's pressed twice doesn't move the event.
pub fn event_second(at: Moment?, recorded: Int?, now: Moment) -> Int {
  if at is some(sent) { past_second("at", sent, now) } else { recorded else now.seconds() }
}

// Later than this after the page, or for a return after the close, the time of a post says little
// about when its event happened.
const longest_delay = 1h

// The same goes for a return that's posted later than this after its departure.
const longest_untimed_trip = 24h

// The same for a vehicle's departure or stand-down, which has to have an `at` if it's new and late.
pub fn prompt_second(at: Moment?, recorded: Int?, paged: Int, now: Moment) -> Int {
  // An event that's given no time is never put more than an hour after the page.
  claim if succeeds and at is none and recorded is none { result - paged <= 3_600 }

  if at is none and recorded is none and now.seconds() > paged + longest_delay.seconds() {
    fail bad_time("at", "is needed more than an hour after the page")
  }

  event_second(at, recorded, now)
}

// A time that's further than these from its page most likely has the wrong date. One that's already
// recorded is kept.
const most_before_page = 6h
const too_long_after_page = 24h

pub fn departure_second(at: Moment?, recorded: Int?, paged: Int, now: Moment) -> Int {
  second = prompt_second(at, recorded, paged, now)
  if at is not none { check_soon_after(paged, second) }
  second
}

pub fn arrival_second(at: Moment?, recorded: Int?, paged: Int, now: Moment) -> Int {
  if at is none and recorded is some(kept) { return kept }
  second = event_second(at, none, now)
  check_soon_after(paged, second)
  if second < paged - most_before_page.seconds() {
    fail bad_time("at", "can't be more than 6 hours before the page")
  }

  second
}

fn check_soon_after(paged: Int, second: Int) {
  if second >= paged + too_long_after_page.seconds() {
    fail bad_time("at", "has to be less than 24 hours after the page")
  }
}

// A return has to have an `at` if it's new and late, too.
pub fn return_second(at: Moment?, trip: Trip, closed: Int?, now: Moment) -> Int {
  // A return that's given no time never keeps its crew out for over a day, or long after the close.
  claim if succeeds and at is none and trip.returned is none {
    result - trip.departed <= 86_400 and if closed is some(close) { result - close <= 3_600 }
  }

  if at is none and trip.returned is none {
    if closed is some(close) and now.seconds() > close + longest_delay.seconds() {
      fail bad_time("at", "is needed more than an hour after the close")
    }

    if now.seconds() > trip.departed + longest_untimed_trip.seconds() {
      fail bad_time("at", "is needed more than 24 hours after the departure")
    }
  }

  event_second(at, trip.returned, now)
}

fn bad_time(field: Literal, reason: error.Sentence) -> error.Error {
  error.with_field(error.bad_request(reason, code: "bad_time"), field)
}

// The whole days from `first` through `last`, by the clocks of `local`.
pub fn days(first: Date, last: Date?, local: Zone) -> Span {
  // The last date that there is has no day after it, so it never ends either.
  day_after = last?.plus_days(1)
  Span {
    from: local.start_of_day(first).seconds(),
    until: day_after.map(day => local.start_of_day(day).seconds()),
  }
}

// A Timestamp is written in UTC, with no fraction of a second.
pub fn timestamp(second: Int) -> Timestamp {
  claim stands_for(result, second)

  Timestamp.of(Moment.from_seconds(second))
}

const start_of_year_10000 = 253_402_300_800

// RFC 3339 can't write a later year than 9999, and the API takes no time before 1970.
pub spec fn stands_for(shown: Timestamp, second: Int) -> Bool {
  if 0 <= second < start_of_year_10000 { shown.to_parts().0 == second and shown.to_parts().1 == 0 }
}

test "a time counts from the start of its second, and may be a minute fast" {
  now = Moment.from_seconds(1_000)
  expect past_second("at", now + 999ms, now) == 1_000
  expect past_second("at", now + 60s, now) == 1_060
  expect past_second("at", now + 61s, now) fails error.Error { status: 400, .. }
  expect past_second("at", Moment.epoch() - 1ms, now) fails error.Error { status: 400, .. }
}

test "a new event is taken to be now through the last second of the hour after its page" {
  now = Moment.from_seconds(4_600) + 999ms
  expect prompt_second(none, none, 1_000, now) == 4_600
  expect prompt_second(none, none, 999, now) fails error.Error { status: 400, .. }
  expect prompt_second(now, none, 999, now) == 4_600
  expect prompt_second(none, 1_200, 999, now) == 1_200
}

test "a new return is taken to be now through the last second of each of its limits" {
  (now, trip) = (Moment.from_seconds(87_400) + 999ms, Trip { departed: 1_000, crew: [] })
  expect return_second(none, trip, 83_800, now) == 87_400
  expect return_second(none, trip, 83_799, now) fails error.Error { status: 400, .. }
  expect return_second(none, trip, none, now + 1ms) fails error.Error { status: 400, .. }
}

test "a recorded departure is kept however late it is, unless its time is sent again" {
  now = Moment.from_seconds(86_400)
  expect departure_second(none, 86_400, 0, now) == 86_400
  expect departure_second(now, 86_400, 0, now) fails error.Error { status: 400, .. }
}
