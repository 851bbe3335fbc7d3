import ./rules { usual }
import ./plans { Length, Part, changes_of, clip, marked, season_of, story, theme }
import ./prints { material }

test "intros and credits are found wherever they start, and an episode without them gets none" {
  episodes = analyze(
    season_of([
      [theme(1, 0), theme(2, 1300)],
      [theme(1, 333), theme(2, 1200)],
      [],
      [theme(1, 71), theme(2, 1250)],
    ]),
    usual,
  )

  expect marked(episodes[0]) == [(:intro, 14, 196), (:credits, 1314, 1496)]
  expect marked(episodes[1]) == [(:intro, 347, 529), (:credits, 1214, 1396)]
  expect marked(episodes[2]).is_empty()
  expect marked(episodes[3]) == [(:intro, 85, 267), (:credits, 1264, 1446)]
  expect episodes[1].skips[0].marker.others == [0, 3]
}

test "a theme that's played twice in two episodes is still in only two" {
  twice = [theme(1, 0), theme(1, 300)]
  expect analyze(season_of([twice[..], twice[..], []]), usual).all(it => it.skips.is_empty())
}

test "a cliffhanger isn't skipped because later episodes replay it" {
  replay = Part { at: 0, moments: story(0)[1300..] }
  episodes = analyze(season_of([[], [replay], [replay]]), usual)
  expect episodes.all(it => it.skips.is_empty())
}

test "a scene in the middle of every episode is left alone" {
  episodes = analyze(season_of(List.filled(4, [theme(1, 700)])), usual)
  expect episodes.all(it => it.skips.is_empty())
}

test "a pilot with no intro isn't given one where later episodes replay its scene" {
  plain: List<Part> = [theme(1, 200)]
  recapped = plain + [clip(0, 300, 150, 0)]
  episodes = analyze(season_of([[], recapped, recapped] + List.filled(6, plain)), usual)
  expect episodes[0].skips.is_empty()
  expect changes_of(episodes).is_empty()
}

type Start = Int where 0 <= it < 500

test "an intro is marked exactly when enough episodes have it, and no story is" (
  drawn: [(Bool, Start)?; 5],
  is_strict: Bool,
) {
  rules = Rules { ..usual, min_episodes: if is_strict { 3 } else { 2 } }
  var plans = List.filled(drawn.size, List<Part>())
  for i, intro in drawn {
    if intro is some((is_new, start)) { plans[i].push(theme(1 + Int(is_new), start)) }
  }

  for i, episode in analyze(season_of(plans), rules) {
    if drawn[i] is some((is_new, start))
        and drawn.count(other => other is some((same, _)) and same == is_new)
          >= rules.min_episodes {
      [(:intro, from, to)] = marked(episode) else panic("there should be one intro")
      expect start <= from <= start + 14 and start + 196 <= to <= start + 200
    } else {
      expect episode.skips.is_empty()
    }
  }
}

test "beside a theme, no scene that's replayed once is skipped, whatever the minimum" (
  recaps: [(Length, Length); 4],
  extra_episodes: (Bool, Bool),
) {
  // After its theme, each episode replays a clip of the one before, which may be the longer.
  short_theme = Part { at: 0, moments: material(-1, 130) }
  var plans = List<List<Part>>()
  plans.push([short_theme])
  for source, (from, size) in recaps[..2 + Int(extra_episodes.0) + Int(extra_episodes.1)] {
    plans.push([clip(source, 450 + from, 300 - size, 140), short_theme])
  }

  for episode in analyze(season_of(plans), Rules { ..usual, min_episodes: each(2, 3) }) {
    [(:intro, 14, to)] = marked(episode) else panic("there should be one intro")
    expect 126 <= to <= 130
  }
}

test "a scene that a few episodes replay is never skipped, whether or not its own has a theme" (
  from: Length,
  size: Length,
  has_theme: Bool,
  is_replayed_twice: Bool,
) {
  (kind, theme_at, scene_at) = each((Kind.intro, 0, 250), (Kind.credits, 1300, 1090))
  plain: List<Part> = [theme(1, theme_at)]
  replay = plain + [clip(0, scene_at + from / 10, 120 + size / 4, scene_at)]

  var plans = List.filled(8, plain)
  if not has_theme { plans[0].clear() }
  plans[1] = replay
  if is_replayed_twice { plans[2] = replay }

  for i, episode in analyze(season_of(plans), Rules { ..usual, min_episodes: each(2, 3) }) {
    expect marked(episode).map(it => it.0) == List.filled(min(plans[i].size, 1), kind)
    expect marked(episode).all(it => theme_at <= it.1 and it.2 <= theme_at + 200)
  }
}

// Every stretch of the loop matches every other at each beat, which makes 400,000 matches in all.
// So this runs out of steps if any stage's work grows with the square of their number.
test "a loop between lines of dialogue doesn't stall any stage, marked or not" {
  set_time_limit(120s)
  (min_ticks, marked_count) = each((100, 12), (157, 0))
  beat = material(-1, 8)
  episodes = List.filled_by(12, number => {
    var moments = material(number, 4500)
    for at in 0..1800 {
      if at % 150 < 128 { moments[at] = beat[at % 150 % 8] }
    }

    moments
  })

  for episode in analyze(episodes, Rules { ..usual, min_ticks }) {
    expect episode.skips.size == marked_count and episode.recaps.is_empty()
  }
}

expect analyze([], usual).is_empty()
expect analyze([[], [], []], usual).all(it => it.skips.is_empty())
