import tzdata

fn date(text: Str) -> Date { Date.parse(text) else panic("that's a date") }
fn second(text: Str) -> Int { (time.parse(text) else panic("that's a time")).seconds() }

fn valid_in(zone_name: Str, from: Str, through: Str) -> Span {
  days(date(from), date(through), tzdata.load(zone_name) else panic("that's a zone"))
}

test "a day lasts from local midnight to local midnight, even as the clocks change" {
  expect valid_in("Europe/Berlin", "2026-03-29", "2026-03-29")
    == Span { from: second("2026-03-28T23:00:00Z"), until: second("2026-03-29T22:00:00Z") }
}

test "the first and last dates that there are cover any call" {
  zone_name = each("UTC", "Pacific/Kiritimati", "Pacific/Pago_Pago", "Asia/Tokyo")
  last = each("9999-12-30", "9999-12-31")
  expect valid_in(zone_name, "0000-01-01", last).has(second("2027-01-01T00:00:00Z"))
  expect not valid_in(zone_name, last, last).has(second("2027-01-01T00:00:00Z"))
}

test "a qualification is valid in just the seconds that the station's clock gives its date" {
  // Santiago's clocks change at midnight, Lord Howe's by half an hour, and Apia skipped a day in
  // 2011.
  name = each("Europe/Berlin", "America/Santiago", "Australia/Lord_Howe", "Pacific/Apia")
  local = tzdata.load(name) else panic("that's a zone")
  for day in date("2011-01-01").through(date("2012-12-31")) {
    valid = days(day, day, local)
    end = valid.until else panic("that day ends")
    for at in [valid.from - 1, valid.from, day.start_of_day().seconds() + 3_600, end - 1, end] {
      expect valid.has(at) == (local.to_local(Moment.from_seconds(at)).date == day)
    }
  }
}

test "a qualification with no last day never runs out" {
  valid = days(date("2026-01-01"), none, tzdata.load("UTC") else panic("that's a zone"))
  expect valid == Span { from: second("2026-01-01T00:00:00Z") }
}
