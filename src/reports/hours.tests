import time
import tzdata
import ../samples

test "a call counts in its own hour of the week, and in no other" {
  utc = tzdata.load("UTC") else panic("that's a zone")
  monday = time.parse("2027-01-04T00:59:59Z") else panic("that's a time")
  names: List<Text> = ["monday", "tuesday", "wednesday", "thursday", "friday", "saturday", "sunday"]
  for day, name in names {
    for hour in 0..24 {
      var week = Week.new()
      week.add(utc.to_local(monday + 24h * day + 1h * hour), samples.call([], []), 0, false)
      expect week.view().filter(it => it.calls > 0).map(it => "{it.day.name} {it.hour}")
        == ["{name} {hour}"]
    }
  }
}
