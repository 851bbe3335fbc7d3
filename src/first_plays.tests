fn intro(theme: Int, size: Size, others: List<Size>) -> Skip {
  span = Span { start: 1000 * theme, end: 1000 * theme + size }
  Skip { marker: Marker { kind: :intro, span, others }, theme }
}

// With no matches, nothing is joined.
fn skipped_at_first(season: [List<Skip>]) -> List<Skip> {
  (matches, prints) = (season.map(_ => List<Match>()), season.map(_ => List.filled(4000, blank)))
  leave_out(season, matches, prints, Cuts(season.size, []), Rules {
    min_episodes: 3,
    min_ticks: 50,
  })[0]
}

// Episode 0 has a scene that 1, 2 and 3 replay. This many of those have the rival too.
fn is_skipped(rival: Skip, rivals: Size = 3) -> Bool {
  var season = List.filled(9, List<Skip>())
  season[0].push(intro(1, 100, [1, 2, 3]))
  for episode in 1..=rivals { season[episode].push(rival) }
  not skipped_at_first(season).is_empty()
}

test "a theme outranks one that's in fewer episodes, or in as many and shorter" {
  expect not is_skipped(intro(2, 50, [5, 6, 7, 8]))
  expect not is_skipped(intro(2, 101, [5, 6, 7]))
  expect is_skipped(intro(2, 100, [5, 6, 7]))
  expect is_skipped(intro(2, 900, [5, 6]))
}

test "it takes an intro of another theme, in more than half of the episodes" {
  rival = intro(2, 200, [5, 6, 7, 8])
  expect is_skipped(rival, rivals: 2)
  expect is_skipped(Skip { ..rival, theme: 1 })
  expect is_skipped(Skip { ..rival, marker: Marker { ..rival.marker, kind: :credits } })
}

test "a marker that's left out still outranks others" {
  (scene, logo, theme) = (intro(1, 100, [1, 2]), intro(2, 200, [1, 3]), intro(3, 300, [2, 4]))
  season: List<List<Skip>> = [[scene, logo], [intro(2, 200, [0, 3]), theme], [], [theme], []]
  expect skipped_at_first(season).is_empty()
}
