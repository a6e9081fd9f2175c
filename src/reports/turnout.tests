import time
import tzdata

test "a percentage is rounded to the nearest tenth, and a half goes up" {
  (share, whole, shown) = each(
    (0, 0, "null"),
    (0, 1, "0.0"),
    (1, 3, "33.3"),
    (2, 3, "66.7"),
    (1, 16, "6.3"),
    (1, 2_001, "0.0"),
    (7, 7, "100.0"),
  )

  expect json.encode(percent(share, whole)) == shown
}

test "a call counts in the total and in its own part of the week, from each hour's start to its end" {
  utc = tzdata.load("UTC") else panic("that's a zone")
  monday = time.parse("2027-01-04T00:00:00Z") else panic("that's a time")
  weekday = "n".repeat(6) + "d".repeat(12) + "n".repeat(6)
  into_hour = each(0s, 3_599s)
  for hour, expected in (weekday.repeat(5) + "w".repeat(48)).bytes {
    var groups = Groups.new()
    verdict = Verdict { outcome: :met, seconds_to_ready: 0, holdup: Holdup {} }
    groups.add(utc.to_local(monday + 1h * hour + into_hour), verdict)
    expect groups.total.met == 1
    expect (groups.weekday_days.met, groups.weekday_nights.met, groups.weekends.met)
      == match expected {
        'd' => (1, 0, 0)
        'n' => (0, 1, 0)
        else => (0, 0, 1)
      }
  }
}
