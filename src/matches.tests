import ./prints { material }

fn span(start: Size, end: Size) -> Span { Span { start, end } }

test "an intro starts in the first two fifths, and credits end in the last quarter" {
  expect kind_of(span(399, 500), 1000) == :intro
  expect kind_of(span(400, 750), 1000) is none
  expect kind_of(span(400, 751), 1000) == :credits
  expect kind_of(span(399, 751), 1000) is none
}

test "both episodes get the match, and a kind only if they agree on it" {
  theme = Shared { first: span(0, 100), second: span(500, 600) }
  cliffhanger = Shared { first: span(900, 950), second: span(10, 60) }
  expect by_episode([Pair { first: 0, second: 2, shared: [theme, cliffhanger] }], [1000, 5, 2000])
    == [
      [
        Match { other: 2, here: span(0, 100), there: span(500, 600), kind: :intro },
        Match { other: 2, here: span(900, 950), there: span(10, 60), kind: none },
      ],
      [],
      [
        Match { other: 0, here: span(500, 600), there: span(0, 100), kind: :intro },
        Match { other: 0, here: span(10, 60), there: span(900, 950), kind: none },
      ],
    ]
}

test "overlapping spans count each tick once" (drawn: List<(u8, u8)>) {
  spans = drawn.map(((start, size)) => span(start % 64, start % 64 + Int(size) + 1))
  covered = List.filled_by(320, tick => spans.any(it => it.start <= tick < it.end))
  first = material(1, 320)
  second = first.map(moment => ~moment)
  expect is_mostly_in(first, second, spans.map(it => Shared { first: it, second: it }))
    == (covered.count(it => it) > 256)
}

test "two files are one episode only if each shares more than four fifths of its sound" {
  pair = Pair {
    first: 0,
    second: 1,
    shared: [Shared { first: span(0, 800), second: span(50, 850) }],
  }

  (a, pause) = (material(1, 1000), List.filled(each(0, 500), blank))
  b = material(2, 50) + a[..800] + a[800..950].map(moment => ~moment)
  expect pair.is_one_episode([a[..999] + pause, b[..999] + pause])
  expect not pair.is_one_episode([a + pause, b[..999] + pause])
  expect not pair.is_one_episode([a[..999] + pause, b + pause])

  // For cuts, either will do.
  expect pair.are_cuts([a + pause, b[..999] + pause])
  expect pair.are_cuts([a[..999] + pause, b + pause])
  expect not pair.are_cuts([a + pause, b + pause])
}
