fn span(start: Size, end: Size) -> Span { Span { start, end } }

test "an intro starts in the first two fifths, and credits end in the last quarter" {
  expect kind_of(span(399, 500), 1000) == :intro
  expect kind_of(span(400, 750), 1000) is none
  expect kind_of(span(400, 751), 1000) == :credits
  expect kind_of(span(399, 751), 1000) is none
}

expect covered_ticks([span(50, 60), span(0, 20), span(5, 10), span(15, 30)]) == 40

test "both episodes get the match, and a kind only if they agree on it" {
  theme = Shared { first: span(0, 100), second: span(500, 600) }
  cliffhanger = Shared { first: span(900, 950), second: span(10, 60) }
  expect by_episode([Pair { first: 0, second: 2, shared: [theme, cliffhanger] }], [1000, 5, 2000])
    == [
      [
        Match { other: 2, here: span(0, 100), there: span(500, 600), kind: :intro },
        Match { other: 2, here: span(900, 950), there: span(10, 60), kind: none },
      ],
      [],
      [
        Match { other: 0, here: span(500, 600), there: span(0, 100), kind: :intro },
        Match { other: 0, here: span(10, 60), there: span(900, 950), kind: none },
      ],
    ]
}

test "overlapping spans count each tick once" (drawn: List<(u8, u8)>) {
  spans = drawn.map(((start, size)) => span(start, Int(start) + size + 1))
  ticks = List.filled_by(512, tick => tick)
  expect covered_ticks(spans) == ticks.count(tick => spans.any(it => it.start <= tick < it.end))
}

test "two files are one episode only if each shares more than four fifths of its sound" {
  pair = Pair {
    first: 0,
    second: 1,
    shared: [Shared { first: span(0, 800), second: span(50, 850) }],
  }

  expect pair.is_one_episode([999, 999])
  expect not pair.is_one_episode([1000, 999])
  expect not pair.is_one_episode([999, 1000])
}
