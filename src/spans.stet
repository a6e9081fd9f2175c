// Stretches of time, counted in whole seconds since 1970.

// The seconds from `from` up to `until`, which isn't one of them. With no `until`, it never ends.
pub data Span { from: Int, until: Int? = none }

pub fn Span.has(self, second: Int) -> Bool {
  claim result == (@from <= second and not (@until is some(end) and end <= second))

  @from <= second and (@until is none or @until is some(end) and second < end)
}

// Whether some second is in both.
pub fn Span.overlaps(self, other: Span) -> Bool {
  claim result == any second: Int { @has(second) and other.has(second) }

  later_start = max(@from, other.from)
  @has(later_start) and other.has(later_start)
}

// Both spans, and any seconds between them.
pub fn Span.joined(self, other: Span) -> Span {
  until = if @until is some(a) and other.until is some(b) { some(max(a, b)) } else { none }
  Span { from: min(@from, other.from), until }
}

// Returns the first second after `after` at which this span starts or ends, or `limit` if that's
// sooner.
pub fn Span.next_change(self, after: Int, limit: Int) -> Int {
  proved require after < limit
  claim after < result <= limit and @is_steady(after, result)

  var next = limit
  if @from > after { next = min(next, @from) }
  if @until is some(end) and end > after { next = min(next, end) }
  next
}

// Whether this span neither starts nor ends strictly between those two seconds.
pub spec fn Span.is_steady(self, after: Int, before: Int) -> Bool {
  not (after < @from < before) and not (@until is some(end) and after < end < before)
}

test "a span has its first second, and not its end" {
  span = Span { from: 10, until: 20 }
  expect not span.has(9) and span.has(10) and span.has(19) and not span.has(20)
  expect Span { from: 10 }.has(1 << 40)
}
