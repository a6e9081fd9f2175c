test "a time counts from the start of its second, and may be a minute fast" {
  now = Moment.from_seconds(1_000)
  expect past_second("at", now + 999ms, now) == 1_000
  expect past_second("at", now + 60s, now) == 1_060
  expect past_second("at", now + 61s, now) fails error.Error { status: 400, .. }
  expect past_second("at", Moment.epoch() - 1ms, now) fails error.Error { status: 400, .. }
}

test "a new stand-down is taken to be now through the last second of the hour after its page" {
  now = Moment.from_seconds(4_600) + 999ms
  expect of_stand_down(none, none, 1_000, now) == 4_600
  expect of_stand_down(none, none, 999, now) fails error.Error { status: 400, .. }
  expect of_stand_down(now, none, 999, now) == 4_600
  expect of_stand_down(none, 1_200, 999, now) == 1_200
}

test "a new departure is taken to be now through the last second of the hour after its page" {
  now = Moment.from_seconds(4_600) + 999ms
  expect of_departure(none, none, 1_000, now) == 4_600
  expect of_departure(none, none, 999, now) fails error.Error { status: 400, .. }
  expect of_departure(now, none, 999, now) == 4_600
  expect of_departure(none, 1_200, 999, now) == 1_200
}

test "a new return is taken to be now through the last second of each of its limits" {
  (now, trip) = (Moment.from_seconds(87_400) + 999ms, Trip { departed: 1_000, crew: [] })
  expect of_return(none, trip, 83_800, now) == 87_400
  expect of_return(none, trip, 83_799, now) fails error.Error { status: 400, .. }
  expect of_return(none, trip, none, now + 1ms) fails error.Error { status: 400, .. }
}

test "a recorded departure is kept however late it is, unless its time is sent again" {
  now = Moment.from_seconds(86_400)
  expect of_departure(none, 86_400, 0, now) == 86_400
  expect of_departure(now, 86_400, 0, now) fails error.Error { status: 400, .. }
}
