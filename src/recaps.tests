import ./rules { usual }
import ./comparison { with_matches }
import ./fingerprint { blank }
import ./plans { Part, clip, marked, recaps_of, season_of, story, theme }
import ./prints { material }
import ./season { analyze }

// Episode 1 replays this much of episode 0, from its tick 20,000.
fn replay(start: Size, size: Size) -> Match {
  Match {
    other: 0,
    here: Span { start, end: start + size },
    there: Span { start: 20_000, end: 20_000 + size },
    kind: none,
  }
}

fn marker_at(start: Size) -> Marker {
  Marker { kind: :intro, span: Span { start, end: start + 100 }, others: [2, 3] }
}

fn spans(
  clips: [Match],
  ticks: Size = 40_000,
  markers: [List<Marker>] = [[], []],
) -> List<(Int, Int)> {
  prints = markers.map(_ => List.filled(ticks, blank))
  find(1, markers, with_matches(1, clips, markers.size, prints))
    .map(recap => (recap.span.start, recap.span.end))
}

test "a recap starts in the first 5 minutes and the first two fifths" {
  expect spans([replay(4686, 50)]) == [(4686, 4736)]
  expect spans([replay(4688, 50)]).is_empty()
  expect spans([replay(399, 50)], 1000) == [(399, 449)]
  expect spans([replay(400, 50)], 1000).is_empty()
}

test "clips up to 10 seconds apart are one recap" {
  expect spans([replay(206, 50), replay(0, 50)]) == [(0, 256)]
  expect spans([replay(207, 50), replay(0, 50)]) == [(0, 50), (207, 257)]
}

test "sound that's marked in either episode isn't a recap" {
  expect spans([replay(0, 50)], markers: [[], [marker_at(49)]]).is_empty()
  expect spans([replay(0, 50)], markers: [[marker_at(20_049)], []]).is_empty()
  expect spans([replay(0, 50)], markers: [[marker_at(20_050)], [marker_at(50)]]) == [(0, 50)]
}

test "a loop that gives 200,000 matches is soon seen to recur" {
  clips =
    List.filled_by(200_000, n => Match { ..replay(n % 4000, 50), other: n / 4000, kind: :intro })
  prints = List.filled(51, List.filled(40_000, blank))
  expect find(50, List.filled(51, List<Marker>()), with_matches(50, clips, 51, prints)).is_empty()
}

test "a recap's clips are joined and traced, and neither they nor their sources are skipped" {
  episodes = analyze(
    season_of([
      [theme(1, 0)],
      [clip(0, 300, 150, 0), theme(1, 150)],
      [clip(1, 1400, 60, 10), clip(0, 800, 60, 90), clip(1, 700, 60, 150), theme(1, 300)],
    ]),
    usual,
  )

  expect recaps_of(episodes) == [[], [(14, 146, [0])], [(24, 206, [0, 1])]]
  expect episodes.map(episode => marked(episode))
    == [[(:intro, 14, 196)], [(:intro, 164, 346)], [(:intro, 314, 496)]]
}

test "a one-time recap and its source aren't skipped when two episodes are enough" {
  plans: List<List<Part>> = [[theme(1, 0)], [clip(0, 300, 150, 0), theme(1, 200)], [theme(1, 0)]]
  episodes = analyze(season_of(plans), Rules { ..usual, min_episodes: 2 })
  expect episodes.map(episode => marked(episode))
    == [[(:intro, 14, 196)], [(:intro, 214, 396)], [(:intro, 14, 196)]]
  expect recaps_of(episodes) == [[], [(14, 146, [0])], []]
}

test "a scene is a recap's source unless it comes after the longest credits" (
  order: [u8; 3],
  has_credits: Bool,
  has_logo: Bool,
) {
  // The first episode ends with these in any order, and the second has the scene early on.
  (credits, logo, scene) = (material(-1, 150), material(-2, 120), story(1)[100..160])
  var plans = List.filled(3, List<Part>()), at = 1050
  for piece in [0, 1, 2].sorted_by(it => order[it]) {
    for number, edit plan in plans {
      if piece == 0 and has_credits { plan.push(Part { at, moments: credits }) }
      if piece == 1 and has_logo { plan.push(Part { at, moments: logo }) }
      if piece == 2 and number == 0 { plan.push(Part { at, moments: scene }) }
    }

    at += [credits.size, logo.size, scene.size][piece] + 20
  }

  is_preview = if has_credits { order[0] <= order[2] } else { has_logo and order[1] <= order[2] }
  sources = analyze(season_of(plans), usual)[1].recaps.flat_map(it => copy it.sources)
  expect sources == if is_preview { [] } else { [0] }
}

test "a preview isn't a recap's source in a later cut that has no credits marker" {
  ending: List<Part> = [theme(1, 950)]
  [a, b, c] = season_of([ending + [clip(1, 100, 60, 1400)], ending, ending]) else panic("three")
  episodes = analyze([a, a[1200..], b, c], usual)
  expect episodes[0].skips.size == 1 and episodes.all(it => it.recaps.is_empty())
}

test "a recap isn't joined across the theme" {
  short = Part { at: 60, moments: material(-1, 120) }
  plans: List<List<Part>> = [[short], [short], [clip(0, 700, 60, 0), short, clip(1, 700, 60, 180)]]
  expect recaps_of(analyze(season_of(plans), usual))[2] == [(14, 56, [0]), (194, 236, [1])]
}

test "a jingle, a theme in too few episodes and a flashback aren't recaps" {
  jingle = Part { at: 0, moments: material(-9, 60) }
  plans: List<List<Part>> = [
    [jingle, theme(1, 200)],
    [jingle, theme(1, 300)],
    [jingle, clip(0, 700, 100, 900)],
  ]
  expect analyze(season_of(plans), usual).all(it => it.recaps.is_empty() and it.skips.is_empty())
}
