import ./comparison { with_matches }
import ./cuts { Cuts }
import ./matches { Pair }
import ./rules { Rules, usual }

fn heard(other: Size, start: Size, end: Size, kind: Kind? = :intro) -> Match {
  Match { other, here: Span { start, end }, there: Span { start, end }, kind }
}

fn heard_in(others: [Size], start: Size, end: Size) -> List<Match> {
  others.map(other => heard(other, start, end))
}

// The markers of the first of these files
fn chosen(matches: [Match], file_count: Size, rules: Rules = usual) -> List<Marker> {
  choose(0, Comparison { ..with_matches(0, matches, file_count), rules })
}

fn spans(matches: [Match], rules: Rules = usual) -> List<(Int, Int)> {
  chosen(matches, 12, rules).map(marker => (marker.span.start, marker.span.end))
}

test "a marker is the part that enough episodes have" {
  expect chosen([heard(4, 100, 400), heard(1, 110, 420)], 5)
    == [Marker { kind: :intro, span: Span { start: 110, end: 400 }, others: [1, 4] }]
}

test "too few episodes give no marker, however often they match" {
  expect spans([]).is_empty()
  expect spans([heard(1, 100, 400), heard(1, 100, 400), heard(1, 90, 410)]).is_empty()
  expect spans([heard(1, 100, 400)], Rules { ..usual, min_episodes: 2 }) == [(100, 400)]
  expect spans(heard_in([1, 2], 100, 400), Rules { ..usual, min_episodes: 4 }).is_empty()
}

test "of what's in only two episodes, just the longest is marked" {
  expect spans([heard(1, 0, 300), heard(1, 500, 1500)], Rules { ..usual, min_episodes: 2 })
    == [(500, 1500)]
}

test "a marker can be exactly the shortest length" {
  expect spans(heard_in([1, 2], 0, 100)) == [(0, 100)]
  expect spans(heard_in([1, 2], 0, 99)).is_empty()
}

test "clips from different episodes don't add up to a marker" {
  expect spans(heard_in([1, 2], 0, 80) + heard_in([3, 4], 80, 160)).is_empty()
}

test "sound that's neither intro nor credits gets no marker" {
  expect spans([heard(1, 0, 400, none), heard(2, 0, 400, none), heard(3, 0, 400)]).is_empty()
}

test "a scene that a few episodes replay isn't marked, even right beside the theme" {
  theme = heard_in([1, 2, 3, 4, 5, 6, 7], 500, 1500)
  expect spans(theme + heard_in([1, 2], 0, 300)) == [(500, 1500)]
  expect spans(theme[2..] + heard_in([1, 2], 200, 1500)) == [(500, 1500)]
}

test "half of an odd number of episodes is rounded up" {
  theme = heard_in([1, 2, 3, 4, 5, 6], 500, 1500)
  expect spans(theme + heard_in([1, 2], 0, 300)) == [(500, 1500)]
  expect spans(theme + heard_in([1, 2, 3], 0, 300)) == [(0, 300), (500, 1500)]
}

test "one episode's shortened theme doesn't shorten the others'" {
  expect spans(heard_in([1, 2, 3, 4], 0, 1000) + [heard(5, 0, 900)]) == [(0, 1000)]
}

test "a marker gives up a second at each end, and no more, to be in more episodes" {
  widest = heard_in([1, 2], 100, 400)
  expect chosen(widest + [heard(3, 115, 400), heard(4, 100, 385)], 5)
    == [Marker { kind: :intro, span: Span { start: 115, end: 385 }, others: [1, 2, 3, 4] }]

  expect spans(widest + [heard(3, 116, 400), heard(4, 100, 384)]) == [(100, 400)]
}

test "a marker gives up nothing that would leave it too short" {
  (end, expected) = each((215, (115, 215)), (214, (100, 214)))
  expect spans(heard_in([1, 2], 100, end) + [heard(3, 115, 230)]) == [expected]
}

type Edge = Int where 0 <= it <= 15

test "no episode is lost from a marker because its edges are up to a second off" (
  edges: [(Edge, Edge); 7],
) {
  kind = each(Kind.all)
  matches = List.filled_by(7, i => heard(i, 100 + edges[i].0, 400 - edges[i].1, kind))
  expect chosen(matches, 8).map(it => it.others.size) == [7]
}

test "a logo, a theme and credits each get a marker, in order" {
  credits = [heard(1, 9000, 9900, :credits), heard(2, 9000, 9900, :credits)]
  expect spans(credits + heard_in([1, 2], 500, 1500) + heard_in([1, 2, 3], 0, 150))
    == [(0, 150), (500, 1500), (9000, 9900)]
}

test "of two that overlap, the longer is kept" {
  expect spans(heard_in([1, 2], 0, 300) + heard_in([3, 4], 299, 700)) == [(299, 700)]
  expect spans(heard_in([1, 2], 0, 300) + heard_in([3, 4], 300, 700)) == [(0, 300), (300, 700)]
}

type Small = Int where 0 <= it < 12

test "every skipped tick is in enough episodes, and the best theme is never missed" (
  drawn: List<(Small, Small, Small, Kind?)>,
  is_strict: Bool,
) {
  matches =
    drawn.map(((other, start, size, kind)) => heard(other % 4, start, start + size + 1, kind))
  rules = Rules { min_episodes: if is_strict { 3 } else { 2 }, min_ticks: 3 }
  markers = chosen(matches, 4, rules)

  var could_mark = false
  for tick in 0..24 {
    skips = markers.count(marker => marker.span.start <= tick < marker.span.end)
    here = matches.filter(it => it.here.start <= tick < it.here.end)
    expect skips == 0
      or (skips == 1 and Set.of(here.map(it => it.other)).size + 1 >= rules.min_episodes)

    for kind in Kind.all {
      lasting = here.filter(it => it.kind == kind and it.here.end >= tick + 3)
      if Set.of(lasting.map(it => it.other)).size + 1 >= rules.min_episodes { could_mark = true }
    }
  }

  expect could_mark == not markers.is_empty()
}

// Files 1 and 2 are one episode.
fn with_two_cuts(matches: [Match]) -> Comparison {
  Comparison {
    ..with_matches(0, matches, 4),
    cuts: Cuts(4, [Pair { first: 1, second: 2, shared: [] }]),
  }
}

test "the earlier cut is listed even if the later one's match reaches a few ticks further" {
  expect choose(0, with_two_cuts([heard(1, 103, 397), heard(2, 100, 400), heard(3, 100, 400)]))
    == [Marker { kind: :intro, span: Span { start: 103, end: 397 }, others: [1, 3] }]
}

test "a cut doesn't make up the number of episodes that chose a sound" {
  marker = Marker { kind: :intro, span: Span { start: 0, end: 200 }, others: [1, 3] }
  compared = with_two_cuts(heard_in([2, 1, 3], 0, 200))
  expect marker.times_chosen(0, [[], [marker], [marker], []], compared) == 2
}
