import ./span { Span }

test "two markers have one theme only if they share more than half of the shorter" {
  (shared, theme) = each((101, 1), (100, 2))
  long = Marker { kind: :intro, span: Span { start: 0, end: 400 }, others: [2, 3] }
  short = Marker { ..long, span: Span { start: 0, end: 200 } }
  span = Span { start: 0, end: shared }
  found = Match { other: 0, here: span, there: span, kind: :intro }
  expect identify([[long], [short]], [[], [found]])[1] == [Skip { marker: short, theme }]
}
