import tzdata

fn date(text: Str) -> Date { Date.parse(text) else panic("that's a date") }
fn second(text: Str) -> Int { (time.parse(text) else panic("that's a time")).seconds() }

fn valid_in(zone_name: Str, from: Str, through: Str) -> Span {
  days(date(from), date(through), tzdata.load(zone_name) else panic("that's a zone"))
}

test "a day lasts from local midnight to local midnight, even as the clocks change" {
  expect valid_in("Europe/Berlin", "2026-03-29", "2026-03-29")
    == Span { from: second("2026-03-28T23:00:00Z"), until: second("2026-03-29T22:00:00Z") }
}

test "the first and last dates that there are cover any call" {
  zone_name = each("UTC", "Pacific/Kiritimati", "Pacific/Pago_Pago", "Asia/Tokyo")
  last = each("9999-12-30", "9999-12-31")
  expect valid_in(zone_name, "0000-01-01", last).has(second("2027-01-01T00:00:00Z"))
  expect not valid_in(zone_name, last, last).has(second("2027-01-01T00:00:00Z"))
}
