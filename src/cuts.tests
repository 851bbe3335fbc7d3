import ./fingerprint { Fingerprint }
import ./rules { Rules, usual }
import ./plans { Length, Part, clip, marked, recaps_of, season_of, story, theme }
import ./prints { material, noisy }
import ./season { analyze }
import ./span { Span }

fn cuts_of(pairs: [(Size, Size)]) -> Cuts {
  Cuts(4, pairs.map(((first, second)) => Pair { first, second, shared: [] }))
}

test "a double episode counts in place of its halves only if it comes before both" {
  expect cuts_of([(0, 2), (1, 2)]).distinct([0, 1, 2, 3]) == [0, 1, 3]
  expect cuts_of([(0, 1), (1, 2)]).distinct([0, 1, 2, 3]) == [0, 2, 3]
  expect cuts_of([(0, 1), (0, 2)]).distinct([0, 1, 2, 3]) == [0, 3]
}

type Small = Int where 0 <= it < 24

test "a match is left out just when an earlier cut's, which is kept, has all but its edges" (
  drawn: List<(Small, Small, Small)>,
) {
  cuts = cuts_of([(0, 1), (1, 2)])
  found = drawn.map(((other, start, size)) => {
    span = Span { start, end: start + size + 1 }
    Match { other: other % 4, here: span, there: span, kind: none }
  })

  kept = cuts.without_repeats(found)
  expect kept == found.filter(it => not kept.any(earlier => {
    1 <= it.other <= 2
      and earlier.other == it.other - 1
      and earlier.here.start <= it.here.start + 8
      and earlier.here.end >= it.here.end - 8
  }))
}

test "copies of an episode count once" {
  [a, b, c] = season_of([[theme(1, 0)], [theme(1, 100)], [theme(1, 200)]]) else panic("three")
  extended = b[..700] + material(9, 100) + b[700..]

  with_two = analyze([a, b, b, extended], usual)
  expect with_two.map(it => it.copy_of) == [none, none, 1, 1]
  expect with_two.all(it => it.skips.is_empty() and it.recaps.is_empty())

  with_three = analyze([a, b, b, c], usual)
  expect with_three.map(it => it.skips.map(skip => copy skip.marker.others))
    == [[[1, 3]], [[0, 3]], [], [[0, 1]]]
}

test "a file with nothing but the theme isn't a copy" {
  prints = season_of([[theme(1, 0)], [theme(1, 100)]]) + [theme(1, 0).moments]
  expect analyze(prints, usual).all(it => it.copy_of is none)
}

test "a copy is told from another episode, whatever its pauses are" (
  lines: [(Length, Length); 8],
  delay: Length,
) {
  // The episodes have the same theme and the same pauses, but their own lines between those.
  episodes = List.filled_by(2, number => {
    var moments = theme(1, 0).moments
    for i, (line, pause) in lines {
      moments.grow_by(pause, fingerprint.blank)
      moments.extend(material(10 * number + i, 10 + line))
    }

    moments
  })

  second_release = List.filled(delay, fingerprint.blank) + noisy(1, episodes[0], 0.05)
  expect analyze(episodes + [second_release], usual).map(it => it.copy_of) == [none, none, 0]
}

test "a scene that one episode recaps isn't skipped because its source has two cuts" {
  [a, b, c] = season_of([[theme(1, 0)], [theme(1, 0)], [clip(1, 250, 240, 0), theme(1, 300)]])
    else panic("three")
  episodes = analyze([a, b, b[..900], c], usual)
  expect episodes.map(episode => marked(episode))
    == [[(:intro, 14, 196)], [(:intro, 14, 196)], [(:intro, 14, 196)], [(:intro, 314, 496)]]
  expect recaps_of(episodes) == [[], [], [], [(14, 236, [1])]]
}

test "three cuts of one episode get no markers and no recaps" {
  episodes = analyze([story(0), story(0)[..1100], story(0)[..400] + story(0)[700..1100]], usual)
  expect episodes.all(it => it.skips.is_empty() and it.recaps.is_empty() and it.copy_of is none)
}

test "a later cut is listed for sound that the earlier one lacks" {
  whole: List<Part> = [theme(1, 0), theme(2, 1300)]
  [a, b, c] = season_of([whole, whole, whole + [clip(0, 1000, 100, 300)]]) else panic("three")
  episodes = analyze([a[..900], a, b, c], usual)
  expect episodes[3].skips.map(skip => copy skip.marker.others) == [[0, 2], [1, 2]]
  expect recaps_of(episodes) == [[], [], [], [(314, 396, [1])]]
}

test "cuts that have different amounts of a replayed scene still count once" {
  [a, b, c] = season_of([[theme(1, 0)], [theme(1, 0)], [clip(0, 250, 240, 0), theme(1, 300)]])
    else panic("three")
  shorter = a[..440] + a[900..]
  episodes = analyze([shorter, a, b, c], Rules { ..usual, min_episodes: each(2, 3) })
  expect episodes.all(it => it.skips.size == 1)
  expect recaps_of(episodes) == [[], [], [], [(14, 236, [0, 1])]]
}

test "a file with nothing but the theme doesn't make its episodes cuts of each other" {
  prints = [theme(1, 0).moments] + season_of(List.filled(3, [theme(1, 100)]))
  expect analyze(prints, usual).map(it => it.skips.map(skip => copy skip.marker.others))
    == [[], [[2, 3]], [[1, 3]], [[1, 2]]]
}

// The lengths of an episode's files, in the order that they're given
table Release | sizes: List<Size> {
  single      | [1500]
  short_last  | [1500, 900]
  short_first | [900, 1500]
  three       | [1150, 1500, 900]
}

test "each cut is reported as its episode is alone, and others name just its first file" (
  drawn: [(Release, Bool, Bool); 4],
  is_strict: Bool,
) {
  rules = Rules { ..usual, min_episodes: if is_strict { 3 } else { 2 } }
  var plans = List.filled(drawn.size, List<Part>())
  for i, (_, lacks_theme, has_replay) in drawn {
    if not lacks_theme { plans[i].push(theme(1, 0)) }
    if has_replay { plans[i].push(clip(0, 220, 130, 220)) }
  }

  wholes = season_of(plans)
  var files = List<List<Fingerprint>>(), first_files = List<Size>()
  for i, (release, _, _) in drawn {
    first_files.push(files.size)
    for size in release.sizes { files.push(copy wholes[i][..size]) }
  }

  episodes = analyze(files, rules)
  for i, alone in take analyze(wholes, rules) {
    var expected = alone
    for edit skip in expected.skips {
      skip.marker.others = skip.marker.others.map(it => first_files[it])
    }

    for edit recap in expected.recaps { recap.sources = recap.sources.map(it => first_files[it]) }

    for cut in episodes[first_files[i]..][..drawn[i].0.sizes.size] {
      expect cut.skips == expected.skips and cut.recaps == expected.recaps and cut.copy_of is none
    }
  }
}
