import ./span { Span }

fn cuts_of(pairs: [(Size, Size)]) -> Cuts {
  Cuts(4, pairs.map(((first, second)) => Pair { first, second, shared: [] }))
}

test "a double episode counts in place of its halves only if it comes before both" {
  expect cuts_of([(0, 2), (1, 2)]).distinct([0, 1, 2, 3]) == [0, 1, 3]
  expect cuts_of([(0, 1), (1, 2)]).distinct([0, 1, 2, 3]) == [0, 2, 3]
  expect cuts_of([(0, 1), (0, 2)]).distinct([0, 1, 2, 3]) == [0, 3]
}

type Small = Int where 0 <= it < 24

test "a match is left out just when an earlier cut's, which is kept, has all but its edges" (
  drawn: List<(Small, Small, Small)>,
) {
  cuts = cuts_of([(0, 1), (1, 2)])
  found = drawn.map(((other, start, size)) => {
    span = Span { start, end: start + size + 1 }
    Match { other: other % 4, here: span, there: span, kind: none }
  })

  kept = cuts.without_repeats(found)
  expect kept == found.filter(it => not kept.any(earlier => {
    1 <= it.other <= 2
      and earlier.other == it.other - 1
      and earlier.here.start <= it.here.start + 8
      and earlier.here.end >= it.here.end - 8
  }))
}
