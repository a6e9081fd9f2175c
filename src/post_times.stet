// Decides which second each post records, and refuses a time that can't be believed. There's one
// function for each kind of event, which lists that event's limits.
import error
import ./calls { Trip }

// How far ahead of the server's clock a sender's may be.
const max_clock_error = 60s

// Later than this after the page, or for a return after the close, the time of a post says little
// about when its event happened.
const longest_delay = 1h

// Nor does that of a return that's posted later than this after its departure.
const longest_untimed_trip = 24h

// A time that's further than these from its page most likely has the wrong date. The store's rules
// restate both, so a change here has to be made there too.
const most_before_page = 6h
const too_long_after_page = 24h

// Returns the second of a time that the client sent in `field`. Only what has happened is recorded.
pub fn past_second(field: Literal, at: Moment, now: Moment) -> Int {
  if at > now + max_clock_error { fail bad_time(field, "can't be in the future") }
  if at < Moment.epoch() { fail bad_time(field, "can't be before 1970") }
  at.seconds()
}

pub fn optional_second(field: Literal, at: Moment?, now: Moment) -> Int? {
  past_second(field, try at, now)
}

// In each of these, `at` is what the post sent, and `recorded` is the event's second if the post is
// a correction.

pub fn of_page(at: Moment?, now: Moment) -> Int { choose(at, none, now).second }

pub fn of_close(at: Moment?, recorded: Int?, now: Moment) -> Int {
  choose(at, recorded, now).second
}

pub fn of_stand_down(at: Moment?, recorded: Int?, paged: Int, now: Moment) -> Int {
  // A stand-down that's given no time is never put more than an hour after the page.
  claim if succeeds and at is none and recorded is none { result - paged <= 3_600 }

  time = choose(at, recorded, now)
  time.check_prompt_after_page(paged)
  time.second
}

pub fn of_departure(at: Moment?, recorded: Int?, paged: Int, now: Moment) -> Int {
  // A departure that's given no time is never put more than an hour after the page.
  claim if succeeds and at is none and recorded is none { result - paged <= 3_600 }

  time = choose(at, recorded, now)
  time.check_prompt_after_page(paged)
  time.check_soon_after_page(paged)
  time.second
}

pub fn of_return(at: Moment?, trip: Trip, closed: Int?, now: Moment) -> Int {
  // A return that's given no time never keeps its crew out for over a day, or long after the close.
  claim if succeeds and at is none and trip.returned is none {
    result - trip.departed <= 86_400 and if closed is some(close) { result - close <= 3_600 }
  }

  time = choose(at, trip.returned, now)
  if closed is some(close) and time.is_guessed_after(close + longest_delay.seconds()) {
    fail bad_time("at", "is needed more than an hour after the close")
  }

  if time.is_guessed_after(trip.departed + longest_untimed_trip.seconds()) {
    fail bad_time("at", "is needed more than 24 hours after the departure")
  }

  time.second
}

pub fn of_arrival(at: Moment?, recorded: Int?, paged: Int, now: Moment) -> Int {
  time = choose(at, recorded, now)
  time.check_soon_after_page(paged)
  if time.is_new() and time.second < paged - most_before_page.seconds() {
    fail bad_time("at", "can't be more than 6 hours before the page")
  }

  time.second
}

type Source = sent | recorded | clock
data EventTime { second: Int, source: Source }

// An event's time is the `at` that was sent, or else the one that's already recorded, or else now.
// So a button that's pressed twice doesn't move the event.
fn choose(at: Moment?, recorded: Int?, now: Moment) -> EventTime {
  if at is some(sent) {
    return EventTime { second: past_second("at", sent, now), source: :sent }
  }

  if recorded is some(second) { return EventTime { second, source: :recorded } }
  EventTime { second: now.seconds(), source: :clock }
}

// No limit applies to a time that's already recorded, since it may be older than the limit.
fn EventTime.is_new(self) -> Bool { @source != :recorded }

// Whether the clock stands in for the event's time, though it's later than `limit`.
fn EventTime.is_guessed_after(self, limit: Int) -> Bool { @source == :clock and @second > limit }

fn EventTime.check_prompt_after_page(self, paged: Int) {
  if @is_guessed_after(paged + longest_delay.seconds()) {
    fail bad_time("at", "is needed more than an hour after the page")
  }
}

fn EventTime.check_soon_after_page(self, paged: Int) {
  if @is_new() and @second >= paged + too_long_after_page.seconds() {
    fail bad_time("at", "has to be less than 24 hours after the page")
  }
}

fn bad_time(field: Literal, reason: error.Sentence) -> error.Error {
  error.with_field(error.bad_request(reason, code: "bad_time"), field)
}
