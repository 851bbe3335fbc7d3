// A stretch of an episode, in ticks. It includes `start`, and stops just before `end`.
pub data Span { start: Size, end: Size } where start < end

pub fn Span.size(self) -> Size { @end - @start }

pub fn Span.contains(self, inner: Span) -> Bool { @start <= inner.start and inner.end <= @end }

pub fn Span.overlaps(self, other: Span) -> Bool { @start < other.end and other.start < @end }

test "spans that only touch don't overlap" {
  span = Span { start: 10, end: 20 }
  expect not span.overlaps(Span { start: 20, end: 30 })
  expect span.overlaps(Span { start: 19, end: 30 })
  expect span.contains(span) and not span.contains(Span { start: 10, end: 21 })
}
