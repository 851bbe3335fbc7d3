const usual = Rules { min_episodes: 3, min_ticks: 100 }

// Episode 1 replays this much of episode 0, from its tick 20,000.
fn clip(start: Size, size: Size) -> Match {
  Match {
    other: 0,
    here: Span { start, end: start + size },
    there: Span { start: 20_000, end: 20_000 + size },
    kind: none,
  }
}

fn marker_at(start: Size) -> Marker {
  Marker { kind: :intro, span: Span { start, end: start + 100 }, others: [2, 3] }
}

fn spans(
  clips: [Match],
  ticks: Size = 40_000,
  markers: [List<Marker>] = [[], []],
) -> List<(Int, Int)> {
  find(1, ticks, clips, markers, Cuts(markers.size, []), usual)
    .map(recap => (recap.span.start, recap.span.end))
}

test "a recap starts in the first 5 minutes and the first two fifths" {
  expect spans([clip(4686, 50)]) == [(4686, 4736)]
  expect spans([clip(4688, 50)]).is_empty()
  expect spans([clip(399, 50)], 1000) == [(399, 449)]
  expect spans([clip(400, 50)], 1000).is_empty()
}

test "clips up to 10 seconds apart are one recap" {
  expect spans([clip(206, 50), clip(0, 50)]) == [(0, 256)]
  expect spans([clip(207, 50), clip(0, 50)]) == [(0, 50), (207, 257)]
}

test "sound that's marked in either episode isn't a recap" {
  expect spans([clip(0, 50)], markers: [[], [marker_at(49)]]).is_empty()
  expect spans([clip(0, 50)], markers: [[marker_at(20_049)], []]).is_empty()
  expect spans([clip(0, 50)], markers: [[marker_at(20_050)], [marker_at(50)]]) == [(0, 50)]
}

test "a loop that gives 200,000 matches is soon seen to recur" {
  clips =
    List.filled_by(200_000, n => Match { ..clip(n % 4000, 50), other: n / 4000, kind: :intro })
  expect find(50, 40_000, clips, List.filled(51, List<Marker>()), Cuts(51, []), usual).is_empty()
}
