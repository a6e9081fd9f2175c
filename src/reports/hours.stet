// The hours report, which sums up calls by the hour of the week in which they were paged.
import json { Json }
import zone { LocalTime, Zone }
import ../holdups { Holdup, HoldupView }
import ../muster { Muster }
import ../state { State }
import ./periods { Period, visit_calls }

pub data HoursReport is Json { calls: Int, still_waiting: Int, hours: List<HourView> }

pub fn by_hour(state: State, period: Period, now: Moment, local: Zone) -> HoursReport {
  var week = Week.new()
  still_waiting = visit_calls(state, period, now, local, (call, muster, ready) => {
    week.add(local.to_local(Moment.from_seconds(call.paged)), muster, ready, call.was_stood_down())
  })

  hours = week.view()
  HoursReport { calls: hours.sum(hour => hour.calls), still_waiting, hours }
}

pub type Weekday = monday | tuesday | wednesday | thursday | friday | saturday | sunday

type Hour {
  seconds_to_ready: List<Int> = [],
  stood_down: Int = 0,
  never_ready: Int = 0,
  holdup: Holdup = Holdup {},
}

// The first hour begins at midnight on Monday morning.
type Week { hours: List<Hour> }

fn Week.new() -> Week { Week { hours: List.filled(7 * 24, Hour {}) } }

fn Week.add(edit self, paged: LocalTime, muster: Muster, ready: Int?, was_stood_down: Bool) {
  proved require muster.is_ready_time(ready)

  edit hour = @hours[(paged.date.weekday() - 1) * 24 + paged.time.hour]
  if ready is some(second) {
    hour.seconds_to_ready.push(second - muster.paged)
  } else if was_stood_down {
    hour.stood_down += 1
  } else {
    hour.never_ready += 1
  }

  hour.holdup.add(holdups.find(muster, ready))
}

// The two times are those of the calls that had a crew, so read them along with `never_ready`.
pub data HourView {
  day: Weekday,
  hour: Int,
  calls: Int,
  stood_down: Int,
  never_ready: Int,
  median_seconds_to_ready: Int?,
  longest_seconds_to_ready: Int?,
  held_up: HoldupView,
}

pub HourView is Json { writes_null = true }

fn Week.view(self) -> List<HourView> {
  List.filled_by(@hours.size, position => {
    hour = @hours[position]
    HourView {
      day: Weekday.all[position / 24],
      hour: position % 24,
      calls: hour.seconds_to_ready.size + hour.stood_down + hour.never_ready,
      stood_down: hour.stood_down,
      never_ready: hour.never_ready,
      median_seconds_to_ready: median(hour.seconds_to_ready),
      longest_seconds_to_ready: hour.seconds_to_ready.max(),
      held_up: hour.holdup.view(),
    }
  })
}

// Half a second is rounded up.
pub fn median(seconds: [Int]) -> Int? {
  if seconds.is_empty() { return none }
  sorted = seconds.sorted()
  (sorted[(sorted.size - 1) / 2] + sorted[sorted.size / 2]).ceil_div(2)
}

expect median([]) is none and median([900, 1, 5]) == 5 and median([4, 900, 1, 7]) == 6
