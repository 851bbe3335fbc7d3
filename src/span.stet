// A stretch of an episode, in ticks. It includes `start`, and stops just before `end`.
pub data Span { start: Size, end: Size } where start < end

pub fn Span.size(self) -> Size { @end - @start }

pub fn Span.contains(self, inner: Span) -> Bool { @start <= inner.start and inner.end <= @end }

pub fn Span.overlaps(self, other: Span) -> Bool { @start < other.end and other.start < @end }

// What the two have in common
pub fn Span.overlap(self, other: Span) -> Span? {
  if not @overlaps(other) { return none }
  Span { start: max(@start, other.start), end: min(@end, other.end) }
}

// Returns what the spans cover, in order, along with each gap between them that's bridged.
pub fn merged(spans: [Span], is_bridged: fn(Span) -> Bool) -> List<Span> {
  claim every stretch in result {
    (any span in spans { span.start == stretch.start })
      and any span in spans { span.end == stretch.end }
  }

  var stretches = List<Span>()
  for span in spans.sorted_by(it => it.start) {
    if edit stretches.last() is some(stretch)
        and (span.start <= stretch.end
          or is_bridged(Span { start: stretch.end, end: span.start })) {
      stretch.end = max(stretch.end, span.end)
    } else {
      stretches.push(span)
    }
  }

  stretches
}

test "spans that only touch don't overlap" {
  span = Span { start: 10, end: 20 }
  expect not span.overlaps(Span { start: 20, end: 30 })
  expect span.overlaps(Span { start: 19, end: 30 })
  expect span.contains(span) and not span.contains(Span { start: 10, end: 21 })
}

test "spans are merged where they touch, and across a gap that's bridged" {
  spans = [(30, 40), (0, 10), (2, 5), (10, 20), (43, 50)].map(((start, end)) => Span { start, end })
  expect merged(spans[..], gap => gap.size() <= 3).map(it => (it.start, it.end))
    == [(0, 20), (30, 50)]
}
