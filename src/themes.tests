import ./changes { Change }
import ./fingerprint { Fingerprint }
import ./rules { usual }
import ./plans { Part, changes_of, season_of, themes_of }
import ./prints { material }
import ./season { analyze }
import ./span { Span }

test "two markers have one theme only if they share more than half of the shorter" {
  (shared, theme) = each((101, 1), (100, 2))
  long = Marker { kind: :intro, span: Span { start: 0, end: 400 }, others: [2, 3] }
  short = Marker { ..long, span: Span { start: 0, end: 200 } }
  span = Span { start: 0, end: shared }
  found = Match { other: 0, here: span, there: span, kind: :intro }
  expect identify([[long], [short]], [[], [found]])[1] == [Themed { marker: short, theme }]
}

test "a shortened theme is the same theme" {
  full: List<Part> = [Part { at: 0, moments: material(-1, 400) }]
  short: List<Part> = [Part { at: 90, moments: material(-1, 130) }]
  episodes = analyze(season_of([full, full, full, short]), usual)
  expect themes_of(episodes) == [[1], [1], [1], [1]]
  expect changes_of(episodes).is_empty()
}

test "a theme keeps its number when its shortened cuts come first" {
  full = material(-1, 400)
  plans: List<List<Part>> = [
    [Part { at: 0, moments: full[..130] }],
    [Part { at: 0, moments: full[250..] }],
  ]
  episodes = analyze(season_of(plans + List.filled(3, [Part { at: 0, moments: full }])), usual)

  // The shorter cut could be a scene, and so could the middle, so each of those plays once.
  expect themes_of(episodes) == [[], [1], [1, 1], [1], [1]]
  expect changes_of(episodes).is_empty()
}

type Cut = whole | head | tail | head_and_tail | twice

test "one theme has one number, however each episode cuts it" (cuts: [Cut; 3]) {
  full = material(-1, 300)
  (whole, head, tail) = (
    Part { at: 0, moments: full },
    Part { at: 0, moments: full[..130] },
    Part { at: 200, moments: full[170..] },
  )

  plans: List<List<Part>> = cuts.map(cut => match cut {
    :whole => List.filled(1, whole)
    :head => [head]
    :tail => [tail]
    :head_and_tail => [head, tail]
    :twice => [whole, Part { ..whole, at: 400 }]
  })

  episodes = analyze(season_of(plans + List.filled(3, [whole])), usual)
  expect themes_of(episodes).all(own => own.all(theme => theme == 1))
  expect changes_of(episodes).is_empty()

  // One end could be a scene, so it may play once, unless it's in more episodes than the other.
  for i, episode in episodes {
    if not episode.skips.is_empty() { continue }

    expect i < cuts.size and cuts[i] is :head | :tail
    other_end: Cut = if cuts[i] == :head { :tail } else { :head }
    expect cuts[..i].all(cut => cut == other_end)
    expect cuts.count(cut => cut == other_end) >= cuts.count(cut => cut == cuts[i])
  }
}

// What a shortened theme does with each eighth of the whole
type Eighth = kept | cut_out | paused_before

test "a shortened theme keeps its number, in however many pieces it was cut" (
  eighths: [Eighth; 8],
  is_alternating: Bool,
  is_short_first: Bool,
) {
  // Every piece is followed by a cut, as the last 20 ticks of its eighth are left out.
  full = material(-1, 8 * 72)
  var short = List<Fingerprint>()
  for i, drawn in eighths {
    if drawn == :cut_out and i % 3 != 0 { continue }
    if drawn == :paused_before { short.grow_by(10, fingerprint.blank) }
    short.extend(full[72 * i..][..52])
  }

  plans: List<List<Part>> = List.filled_by(6, i => {
    is_first_kind = if is_alternating { i % 2 == 0 } else { i < 3 }
    [Part { at: 10, moments: if is_first_kind == is_short_first { short } else { full } }]
  })

  episodes = analyze(season_of(plans), usual)
  expect themes_of(episodes) == [[1], [1], [1], [1], [1], [1]] and changes_of(episodes).is_empty()
}

test "two themes that only share a logo are two, however often each plays it" {
  logo = material(-9, 110)
  versions = [1, 2].map(seed => {
    tune = material(-seed, 140 + 10 * seed)
    [logo + tune, logo + logo + tune, logo + tune + logo]
  })

  // Twice in a row, it's more than half of a marker. That passes for a cut of any other that has it
  // twice, just as a theme's two ends do if they're the same music.
  (before, after) = each((0, 0), (0, 1), (1, 0), (0, 2), (2, 0), (2, 2))
  plans: List<List<Part>> = List.filled_by(6, i => {
    [Part { at: 0, moments: if i < 3 { versions[0][before] } else { versions[1][after] } }]
  })

  expect changes_of(analyze(season_of(plans), usual))
    == [Change { episode: 3, kind: :intro, from: 1, to: 2 }]
}
