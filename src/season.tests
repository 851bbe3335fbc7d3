import ./fingerprint
import ./prints { material, noisy }

const usual = Rules { min_episodes: 3, min_ticks: 100 }

// Material that's played at a given moment of an episode
data Part { at: Size, moments: List<Fingerprint> }

fn theme(seed: Int, at: Size) -> Part { Part { at, moments: material(-seed, 200) } }

fn story(number: Int) -> List<Fingerprint> { material(number, 1500) }

// Each episode is a story of its own, with these parts laid over it.
fn season_of(plans: [List<Part>]) -> List<List<Fingerprint>> {
  List.filled_by(plans.size, number => {
    var moments = story(number)
    for part in plans[number] {
      moments[part.at..part.at + part.moments.size].copy_from(part.moments)
    }

    moments
  })
}

fn marked(episode: Episode) -> List<(Kind, Int, Int)> {
  episode.skips.map(skip => (skip.marker.kind, skip.marker.span.start, skip.marker.span.end))
}

test "intros and credits are found wherever they start, and an episode without them gets none" {
  episodes = analyze(
    season_of([
      [theme(1, 0), theme(2, 1300)],
      [theme(1, 333), theme(2, 1200)],
      [],
      [theme(1, 71), theme(2, 1250)],
    ]),
    usual,
  )

  expect marked(episodes[0]) == [(:intro, 14, 196), (:credits, 1314, 1496)]
  expect marked(episodes[1]) == [(:intro, 347, 529), (:credits, 1214, 1396)]
  expect marked(episodes[2]).is_empty()
  expect marked(episodes[3]) == [(:intro, 85, 267), (:credits, 1264, 1446)]
  expect episodes[1].skips[0].marker.others == [0, 3]
}

test "a theme that's played twice in two episodes is still in only two" {
  twice = [theme(1, 0), theme(1, 300)]
  expect analyze(season_of([twice[..], twice[..], []]), usual).all(it => it.skips.is_empty())
}

test "a cliffhanger isn't skipped because later episodes replay it" {
  replay = Part { at: 0, moments: story(0)[1300..] }
  episodes = analyze(season_of([[], [replay], [replay]]), usual)
  expect episodes.all(it => it.skips.is_empty())
}

test "a scene in the middle of every episode is left alone" {
  episodes = analyze(season_of(List.filled(4, [theme(1, 700)])), usual)
  expect episodes.all(it => it.skips.is_empty())
}

fn themes_of(episodes: [Episode]) -> List<List<Int>> {
  episodes.map(episode => episode.skips.map(skip => skip.theme))
}

fn changes_of(episodes: [Episode]) -> List<Change> { episodes.flat_map(episode => episode.changes) }

test "a midseason change is noticed, apart from the credits and across a gap" {
  before: List<Part> = [theme(1, 50), theme(3, 1300)]
  after: List<Part> = [theme(2, 200), theme(3, 1300)]
  episodes = analyze(season_of([before, before, before, [], after, after, after, before]), usual)

  expect themes_of(episodes) == [[1, 1], [1, 1], [1, 1], [], [2, 1], [2, 1], [2, 1], [1, 1]]
  expect changes_of(episodes) == [
    Change { episode: 4, kind: :intro, from: 1, to: 2 },
    Change { episode: 7, kind: :intro, from: 2, to: 1 },
  ]
  expect episodes[4].changes.size == 1
}

test "a change is noticed after an episode that has both themes" {
  before: List<Part> = [theme(1, 0)]
  after: List<Part> = [Part { at: 300, moments: material(-2, each(150, 250)) }]
  episodes =
    analyze(season_of([before, before, before, before + after, after, after, after]), usual)
  expect changes_of(episodes) == [Change { episode: 4, kind: :intro, from: 1, to: 2 }]
}

test "cuts of the episode that has both themes don't hide a change" {
  (before, after) = (theme(1, 0), Part { at: 220, moments: material(-2, each(150, 250)) })
  prints = season_of([[before], [before], [before, after], [after], [after]])
  cuts: List<List<Fingerprint>> = [prints[2][..1150], prints[2][..900]]
  episodes = analyze(prints[..3] + cuts + prints[3..], usual)
  expect changes_of(episodes) == [Change { episode: 5, kind: :intro, from: 1, to: 2 }]
}

test "a logo in every episode neither hides a change nor is one" {
  logo = Part { at: 0, moments: material(-9, 120) }
  start = each(120, 300)  // The theme follows the logo directly, or after a scene.
  before: List<Part> = [logo, theme(1, start)]
  after: List<Part> = [logo, theme(2, start)]
  plans = [before, before, before, before, [logo], after, after, [logo], after, after, after]
  episodes = analyze(season_of(plans), usual)
  expect changes_of(episodes).map(change => change.episode) == [5]
}

type Logo = absent | joined | apart

fn opening(logo: Logo, seed: Int, size: Int) -> List<Part> {
  tune = Part { at: if logo == :joined { 120 } else { 160 }, moments: material(-seed, size) }
  if logo == :absent { [tune] } else { [Part { at: 0, moments: material(-9, 120) }, tune] }
}

test "one change is reported once, where it is, whatever logos and odd episodes surround it" (
  logos: (Logo, Logo),
  is_new_longer: Bool,
  has_handover: Bool,
  specials: [Bool; 3],
) {
  before = opening(logos.0, 1, 230)
  after = opening(logos.1, 2, if is_new_longer { 260 } else { 200 })

  // There may be specials that have only the logo, and an episode that has both themes.
  var plans = List<List<Part>>()
  if specials[0] { plans.push(before[..before.size - 1]) }
  plans.grow_by(4, before)
  if has_handover {
    plans.push(before + [Part { ..after[after.size - 1], at: 450 }])
  }

  if specials[1] { plans.push(before[..before.size - 1]) }
  first_new = plans.size
  plans.grow_by(4, after)
  if specials[2] { plans.push(after[..after.size - 1]) }

  expect changes_of(analyze(season_of(plans), usual)).map(it => it.episode) == [first_new]
}

test "a shortened theme is the same theme" {
  full: List<Part> = [Part { at: 0, moments: material(-1, 400) }]
  short: List<Part> = [Part { at: 90, moments: material(-1, 130) }]
  episodes = analyze(season_of([full, full, full, short]), usual)
  expect themes_of(episodes) == [[1], [1], [1], [1]]
  expect changes_of(episodes).is_empty()
}

test "a theme keeps its number when its shortened cuts come first" {
  full = material(-1, 400)
  plans: List<List<Part>> = [
    [Part { at: 0, moments: full[..130] }],
    [Part { at: 0, moments: full[250..] }],
  ]
  episodes = analyze(season_of(plans + List.filled(3, [Part { at: 0, moments: full }])), usual)

  // The shorter cut could be a scene, and so could the middle, so each of those plays once.
  expect themes_of(episodes) == [[], [1], [1, 1], [1], [1]]
  expect changes_of(episodes).is_empty()
}

type Cut = whole | head | tail | head_and_tail | twice

test "one theme has one number, however each episode cuts it" (cuts: [Cut; 3]) {
  full = material(-1, 300)
  (whole, head, tail) = (
    Part { at: 0, moments: full },
    Part { at: 0, moments: full[..130] },
    Part { at: 200, moments: full[170..] },
  )

  plans: List<List<Part>> = cuts.map(cut => match cut {
    :whole => List.filled(1, whole)
    :head => [head]
    :tail => [tail]
    :head_and_tail => [head, tail]
    :twice => [whole, Part { ..whole, at: 400 }]
  })

  episodes = analyze(season_of(plans + List.filled(3, [whole])), usual)
  expect themes_of(episodes).all(own => own.all(theme => theme == 1))
  expect changes_of(episodes).is_empty()

  // One end could be a scene, so it may play once, unless it's in more episodes than the other.
  for i, episode in episodes {
    if not episode.skips.is_empty() { continue }

    expect i < cuts.size and cuts[i] is :head | :tail
    other_end: Cut = if cuts[i] == :head { :tail } else { :head }
    expect cuts[..i].all(cut => cut == other_end)
    expect cuts.count(cut => cut == other_end) >= cuts.count(cut => cut == cuts[i])
  }
}

// What a shortened theme does with each eighth of the whole
type Eighth = kept | cut_out | paused_before

test "a shortened theme keeps its number, in however many pieces it was cut" (
  eighths: [Eighth; 8],
  is_alternating: Bool,
  is_short_first: Bool,
) {
  // Every piece is followed by a cut, as the last 20 ticks of its eighth are left out.
  full = material(-1, 8 * 72)
  var short = List<Fingerprint>()
  for i, drawn in eighths {
    if drawn == :cut_out and i % 3 != 0 { continue }
    if drawn == :paused_before { short.grow_by(10, fingerprint.blank) }
    short.extend(full[72 * i..][..52])
  }

  plans: List<List<Part>> = List.filled_by(6, i => {
    is_first_kind = if is_alternating { i % 2 == 0 } else { i < 3 }
    [Part { at: 10, moments: if is_first_kind == is_short_first { short } else { full } }]
  })

  episodes = analyze(season_of(plans), usual)
  expect themes_of(episodes) == [[1], [1], [1], [1], [1], [1]] and changes_of(episodes).is_empty()
}

test "two themes that only share a logo are two, however often each plays it" {
  logo = material(-9, 110)
  versions = [1, 2].map(seed => {
    tune = material(-seed, 140 + 10 * seed)
    [logo + tune, logo + logo + tune, logo + tune + logo]
  })

  // Twice in a row, it's more than half of a marker. That passes for a cut of any other that has it
  // twice, just as a theme's two ends do if they're the same music.
  (before, after) = each((0, 0), (0, 1), (1, 0), (0, 2), (2, 0), (2, 2))
  plans: List<List<Part>> = List.filled_by(6, i => {
    [Part { at: 0, moments: if i < 3 { versions[0][before] } else { versions[1][after] } }]
  })

  expect changes_of(analyze(season_of(plans), usual))
    == [Change { episode: 3, kind: :intro, from: 1, to: 2 }]
}

fn clip(source: Int, from: Size, size: Size, at: Size) -> Part {
  Part { at, moments: story(source)[from..from + size] }
}

fn recaps_of(episodes: [Episode]) -> List<List<(Int, Int, List<Size>)>> {
  episodes.map(episode => episode.recaps.map(it => (it.span.start, it.span.end, copy it.sources)))
}

test "a recap's clips are joined and traced, and neither they nor their sources are skipped" {
  episodes = analyze(
    season_of([
      [theme(1, 0)],
      [clip(0, 300, 150, 0), theme(1, 150)],
      [clip(1, 1400, 60, 10), clip(0, 800, 60, 90), clip(1, 700, 60, 150), theme(1, 300)],
    ]),
    usual,
  )

  expect recaps_of(episodes) == [[], [(14, 146, [0])], [(24, 206, [0, 1])]]
  expect episodes.map(episode => marked(episode))
    == [[(:intro, 14, 196)], [(:intro, 164, 346)], [(:intro, 314, 496)]]
}

test "a one-time recap and its source aren't skipped when two episodes are enough" {
  plans: List<List<Part>> = [[theme(1, 0)], [clip(0, 300, 150, 0), theme(1, 200)], [theme(1, 0)]]
  episodes = analyze(season_of(plans), Rules { ..usual, min_episodes: 2 })
  expect episodes.map(episode => marked(episode))
    == [[(:intro, 14, 196)], [(:intro, 214, 396)], [(:intro, 14, 196)]]
  expect recaps_of(episodes) == [[], [(14, 146, [0])], []]
}

test "a pilot with no intro isn't given one where later episodes replay its scene" {
  plain: List<Part> = [theme(1, 200)]
  recapped = plain + [clip(0, 300, 150, 0)]
  episodes = analyze(season_of([[], recapped, recapped] + List.filled(6, plain)), usual)
  expect episodes[0].skips.is_empty()
  expect changes_of(episodes).is_empty()
}

test "a scene is a recap's source unless it comes after the longest credits" (
  order: [u8; 3],
  has_credits: Bool,
  has_logo: Bool,
) {
  // The first episode ends with these in any order, and the second has the scene early on.
  (credits, logo, scene) = (material(-1, 150), material(-2, 120), story(1)[100..160])
  var plans = List.filled(3, List<Part>()), at = 1050
  for piece in [0, 1, 2].sorted_by(it => order[it]) {
    for number, edit plan in plans {
      if piece == 0 and has_credits { plan.push(Part { at, moments: credits }) }
      if piece == 1 and has_logo { plan.push(Part { at, moments: logo }) }
      if piece == 2 and number == 0 { plan.push(Part { at, moments: scene }) }
    }

    at += [credits.size, logo.size, scene.size][piece] + 20
  }

  is_preview = if has_credits { order[0] <= order[2] } else { has_logo and order[1] <= order[2] }
  sources = analyze(season_of(plans), usual)[1].recaps.flat_map(it => copy it.sources)
  expect sources == if is_preview { [] } else { [0] }
}

test "a preview isn't a recap's source in a later cut that has no credits marker" {
  ending: List<Part> = [theme(1, 950)]
  [a, b, c] = season_of([ending + [clip(1, 100, 60, 1400)], ending, ending]) else panic("three")
  episodes = analyze([a, a[1200..], b, c], usual)
  expect episodes[0].skips.size == 1 and episodes.all(it => it.recaps.is_empty())
}

test "a recap isn't joined across the theme" {
  short = Part { at: 60, moments: material(-1, 120) }
  plans: List<List<Part>> = [[short], [short], [clip(0, 700, 60, 0), short, clip(1, 700, 60, 180)]]
  expect recaps_of(analyze(season_of(plans), usual))[2] == [(14, 56, [0]), (194, 236, [1])]
}

test "a jingle, a theme in too few episodes and a flashback aren't recaps" {
  jingle = Part { at: 0, moments: material(-9, 60) }
  plans: List<List<Part>> = [
    [jingle, theme(1, 200)],
    [jingle, theme(1, 300)],
    [jingle, clip(0, 700, 100, 900)],
  ]
  expect analyze(season_of(plans), usual).all(it => it.recaps.is_empty() and it.skips.is_empty())
}

test "copies of an episode count once" {
  [a, b, c] = season_of([[theme(1, 0)], [theme(1, 100)], [theme(1, 200)]]) else panic("three")
  extended = b[..700] + material(9, 100) + b[700..]

  with_two = analyze([a, b, b, extended], usual)
  expect with_two.map(it => it.copy_of) == [none, none, 1, 1]
  expect with_two.all(it => it.skips.is_empty() and it.recaps.is_empty())

  with_three = analyze([a, b, b, c], usual)
  expect with_three.map(it => it.skips.map(skip => copy skip.marker.others))
    == [[[1, 3]], [[0, 3]], [], [[0, 1]]]
}

test "a file with nothing but the theme isn't a copy" {
  prints = season_of([[theme(1, 0)], [theme(1, 100)]]) + [theme(1, 0).moments]
  expect analyze(prints, usual).all(it => it.copy_of is none)
}

test "a scene that one episode recaps isn't skipped because its source has two cuts" {
  [a, b, c] = season_of([[theme(1, 0)], [theme(1, 0)], [clip(1, 250, 240, 0), theme(1, 300)]])
    else panic("three")
  episodes = analyze([a, b, b[..900], c], usual)
  expect episodes.map(episode => marked(episode))
    == [[(:intro, 14, 196)], [(:intro, 14, 196)], [(:intro, 14, 196)], [(:intro, 314, 496)]]
  expect recaps_of(episodes) == [[], [], [], [(14, 236, [1])]]
}

test "three cuts of one episode get no markers and no recaps" {
  episodes = analyze([story(0), story(0)[..1100], story(0)[..400] + story(0)[700..1100]], usual)
  expect episodes.all(it => it.skips.is_empty() and it.recaps.is_empty() and it.copy_of is none)
}

test "a later cut is listed for sound that the earlier one lacks" {
  whole: List<Part> = [theme(1, 0), theme(2, 1300)]
  [a, b, c] = season_of([whole, whole, whole + [clip(0, 1000, 100, 300)]]) else panic("three")
  episodes = analyze([a[..900], a, b, c], usual)
  expect episodes[3].skips.map(skip => copy skip.marker.others) == [[0, 2], [1, 2]]
  expect recaps_of(episodes) == [[], [], [], [(314, 396, [1])]]
}

test "cuts that have different amounts of a replayed scene still count once" {
  [a, b, c] = season_of([[theme(1, 0)], [theme(1, 0)], [clip(0, 250, 240, 0), theme(1, 300)]])
    else panic("three")
  shorter = a[..440] + a[900..]
  episodes = analyze([shorter, a, b, c], Rules { ..usual, min_episodes: each(2, 3) })
  expect episodes.all(it => it.skips.size == 1)
  expect recaps_of(episodes) == [[], [], [], [(14, 236, [0, 1])]]
}

test "a file with nothing but the theme doesn't make its episodes cuts of each other" {
  prints = [theme(1, 0).moments] + season_of(List.filled(3, [theme(1, 100)]))
  expect analyze(prints, usual).map(it => it.skips.map(skip => copy skip.marker.others))
    == [[], [[2, 3]], [[1, 3]], [[1, 2]]]
}

// The lengths of an episode's files, in the order that they're given
table Release | sizes: List<Size> {
  single      | [1500]
  short_last  | [1500, 900]
  short_first | [900, 1500]
  three       | [1150, 1500, 900]
}

test "each cut is reported as its episode is alone, and others name just its first file" (
  drawn: [(Release, Bool, Bool); 4],
  is_strict: Bool,
) {
  rules = Rules { ..usual, min_episodes: if is_strict { 3 } else { 2 } }
  var plans = List.filled(drawn.size, List<Part>())
  for i, (_, lacks_theme, has_replay) in drawn {
    if not lacks_theme { plans[i].push(theme(1, 0)) }
    if has_replay { plans[i].push(clip(0, 220, 130, 220)) }
  }

  wholes = season_of(plans)
  var files = List<List<Fingerprint>>(), first_files = List<Size>()
  for i, (release, _, _) in drawn {
    first_files.push(files.size)
    for size in release.sizes { files.push(copy wholes[i][..size]) }
  }

  episodes = analyze(files, rules)
  for i, alone in take analyze(wholes, rules) {
    var expected = alone
    for edit skip in expected.skips {
      skip.marker.others = skip.marker.others.map(it => first_files[it])
    }

    for edit recap in expected.recaps { recap.sources = recap.sources.map(it => first_files[it]) }

    for cut in episodes[first_files[i]..][..drawn[i].0.sizes.size] {
      expect cut.skips == expected.skips and cut.recaps == expected.recaps and cut.copy_of is none
    }
  }
}

type Length = Int where 0 <= it < 200

test "a copy is told from another episode, whatever its pauses are" (
  lines: [(Length, Length); 8],
  delay: Length,
) {
  // The episodes have the same theme and the same pauses, but their own lines between those.
  episodes = List.filled_by(2, number => {
    var moments = theme(1, 0).moments
    for i, (line, pause) in lines {
      moments.grow_by(pause, fingerprint.blank)
      moments.extend(material(10 * number + i, 10 + line))
    }

    moments
  })

  second_release = List.filled(delay, fingerprint.blank) + noisy(1, episodes[0], 0.05)
  expect analyze(episodes + [second_release], usual).map(it => it.copy_of) == [none, none, 0]
}

type Start = Int where 0 <= it < 500

test "an intro is marked exactly when enough episodes have it, and no story is" (
  drawn: [(Bool, Start)?; 5],
  is_strict: Bool,
) {
  rules = Rules { ..usual, min_episodes: if is_strict { 3 } else { 2 } }
  var plans = List.filled(drawn.size, List<Part>())
  for i, intro in drawn {
    if intro is some((is_new, start)) { plans[i].push(theme(1 + Int(is_new), start)) }
  }

  for i, episode in analyze(season_of(plans), rules) {
    if drawn[i] is some((is_new, start))
        and drawn.count(other => other is some((same, _)) and same == is_new)
          >= rules.min_episodes {
      [(:intro, from, to)] = marked(episode) else panic("there should be one intro")
      expect start <= from <= start + 14 and start + 196 <= to <= start + 200
    } else {
      expect episode.skips.is_empty()
    }
  }
}

test "beside a theme, no scene that's replayed once is skipped, whatever the minimum" (
  recaps: [(Length, Length); 4],
  extra_episodes: (Bool, Bool),
) {
  // After its theme, each episode replays a clip of the one before, which may be the longer.
  short_theme = Part { at: 0, moments: material(-1, 130) }
  var plans = List<List<Part>>()
  plans.push([short_theme])
  for source, (from, size) in recaps[..2 + Int(extra_episodes.0) + Int(extra_episodes.1)] {
    plans.push([clip(source, 450 + from, 300 - size, 140), short_theme])
  }

  for episode in analyze(season_of(plans), Rules { ..usual, min_episodes: each(2, 3) }) {
    [(:intro, 14, to)] = marked(episode) else panic("there should be one intro")
    expect 126 <= to <= 130
  }
}

test "a scene that a few episodes replay is never skipped, whether or not its own has a theme" (
  from: Length,
  size: Length,
  has_theme: Bool,
  is_replayed_twice: Bool,
) {
  (kind, theme_at, scene_at) = each((Kind.intro, 0, 250), (Kind.credits, 1300, 1090))
  plain: List<Part> = [theme(1, theme_at)]
  replay = plain + [clip(0, scene_at + from / 10, 120 + size / 4, scene_at)]

  var plans = List.filled(8, plain)
  if not has_theme { plans[0].clear() }
  plans[1] = replay
  if is_replayed_twice { plans[2] = replay }

  for i, episode in analyze(season_of(plans), Rules { ..usual, min_episodes: each(2, 3) }) {
    expect marked(episode).map(it => it.0) == List.filled(min(plans[i].size, 1), kind)
    expect marked(episode).all(it => theme_at <= it.1 and it.2 <= theme_at + 200)
  }
}

// Each row says which of two sounds an episode has. Returns those that have this one.
fn having(sound: Size, rows: [[Bool; 2]]) -> List<Int> {
  List.filled_by(rows.size, i => i).filter(i => rows[i][sound])
}

test "of two sounds that recur, only the first play of one that's outranked goes unskipped" (
  drawn: [[Bool; 2]?; 6],
  is_scene_longer: Bool,
) {
  (kind, starts) = each((Kind.intro, [0, 300]), (Kind.credits, [1020, 1250]))
  sizes = [200, if is_scene_longer { 240 } else { 150 }]
  rows = drawn.map(row => row else [true, true])
  parts =
    [0, 1].map(sound => Part { at: starts[sound], moments: material(-1 - sound, sizes[sound]) })
  plans = rows.map(row => [0, 1].filter(sound => row[sound]).map(sound => parts[sound]))

  for i, episode in analyze(season_of(plans), usual) {
    skipped = [0, 1].filter(sound => {
      (own, rival) = (having(sound, rows), having(1 - sound, rows))
      is_outranked = (rival.size, sizes[1 - sound]) > (own.size, sizes[sound])
        and 2 * own.count(it => rival.has(it)) > own.size
      own.has(i) and own.size >= 3 and not (kind == :intro and i == own[0] and is_outranked)
    })

    expect marked(episode).map(it => (it.0, Int(it.1 > starts[1])))
      == skipped.map(sound => (kind, sound))
  }
}

test "a scene isn't skipped in any cut of its own episode, wherever that's named" {
  replay: List<Part> = [clip(0, 0, 150, 0), theme(1, 200)]
  var prints = season_of([[theme(1, 200)], replay, replay, [theme(1, 200)]])
  place = each(0..=4)
  prints.insert(place, copy prints[0][..900])

  episodes = analyze(prints, usual)
  for cut in [place, Int(place == 0)] { expect marked(episodes[cut]) == [(:intro, 214, 396)] }
  expect episodes.count(it => it.skips.size == 2) == 2
}

test "an episode has the theme that outranks a scene even if its first cut doesn't" {
  replay: List<Part> = [clip(0, 0, 150, 0), theme(1, 200)]
  [pilot, b, c, d] = season_of([[], replay, replay, [theme(1, 200)]]) else panic("four")
  expect analyze([pilot, b[..200] + b[800..], b, c, d], usual)[0].skips.is_empty()
}

test "a replay is still skipped if a double episode that has its source comes first" {
  replay: List<Part> = [clip(0, 0, 150, 0), theme(1, 200)]
  halves = season_of([[theme(1, 200)], replay, replay, replay])
  episodes = analyze([halves[0] + halves[1]] + halves, usual)
  expect episodes.map(it => it.skips.size) == [1, 1, 2, 2, 2]
}

// Where an episode has the scene, going by the theme's place
table Placing | is_first: Bool | gap: Size {
  just_before | true           | 0
  just_after  | false          | 0
  well_before | true           | 60
  well_after  | false          | 60
}

data Layout { scene: Span?, theme: Span? }

fn layout(placing: Placing?, scene_size: Size) -> Layout {
  scene = placing.map(it => {
    start = if it.is_first { 300 - it.gap - scene_size } else { 500 + it.gap }
    Span { start, end: start + scene_size }
  })

  Layout { scene, theme: Span { start: 300, end: 500 } }
}

fn Layout.parts(self) -> List<Part> {
  var parts = List<Part>()
  if @theme is some(span) { parts.push(theme(1, span.start)) }
  if @scene is some(span) {
    parts.push(Part { at: span.start, moments: material(-2, span.size()) })
  }

  parts
}

fn skipped_ticks(episode: Episode, span: Span) -> Int {
  marked(episode).sum(it => max(min(it.2, span.end) - max(it.1, span.start), 0))
}

// All but its edges, which a match leaves out
fn is_skipped(episode: Episode, span: Span) -> Bool {
  skipped_ticks(episode, span) >= span.size() - 18
}

test "a scene plays once and its replays are skipped, however it's joined to a commoner theme" (
  drawn: [Placing?; 4],
  is_in_four: Bool,
  is_scene_longer: Bool,
  has_theme_at_first: Bool,
  is_midseason: Bool,
) {
  size = if is_scene_longer { 230 } else { 150 }
  mostly = each(Placing.all)
  var layouts = drawn[..3 + Int(is_in_four)].map(it => layout(it else mostly, size))
  if not has_theme_at_first { layouts[0].theme = none }

  plain = List.filled(2, layout(none, size))
  first = if is_midseason { plain.size } else { 0 }
  layouts = if is_midseason { plain + layouts } else { layouts + plain }

  for i, episode in analyze(season_of(layouts.map(it => it.parts())), usual) {
    if layouts[i].theme is some(span) { expect is_skipped(episode, span) }
    if layouts[i].scene is some(span) {
      expect if i == first { skipped_ticks(episode, span) == 0 } else { is_skipped(episode, span) }
    }
  }
}

test "a scene plays once beside a longer theme that's in as many, if any episode has them apart" (
  drawn: [Placing; 4],
) {
  if drawn.all(it => it == drawn[0] and it.gap == 0) { return }

  layouts = drawn.map(it => layout(it, 150))
  for i, episode in analyze(season_of(layouts.map(it => it.parts())), usual) {
    Layout { scene: some(scene), theme: some(tune) } = layouts[i] else panic("it has both")
    expect is_skipped(episode, tune)
    expect if i == 0 { skipped_ticks(episode, scene) == 0 } else { is_skipped(episode, scene) }
  }
}

test "a long scene plays once if its replays have just a few seconds of the theme beside it" {
  (scene, tune) = (material(-2, 230), theme(1, 300))
  (is_before, sting) = (each(true, false), each(20, 60))
  at = if is_before { 70 } else { 500 }
  replay = if is_before {
    scene + tune.moments[..sting]
  } else {
    tune.moments[200 - sting..] + scene
  }

  var plans: List<List<Part>> = [[tune, Part { at, moments: scene }]]
  plans.grow_by(2, [Part { at: 0, moments: replay }])
  plans.grow_by(3, [tune])

  episodes = analyze(season_of(plans), usual)
  expect skipped_ticks(episodes[0], Span { start: at, end: at + 230 }) == 0
  expect is_skipped(episodes[1], Span { start: 0, end: replay.size })
}

test "a replay that's joined to the theme is skipped, unless only a preview came before it" {
  (at, is_preview) = each((700, false), (1000, false), (1350, true))
  (scene, credits) = (material(-2, 150), theme(3, 1150))
  var plans: List<List<Part>> = [[theme(1, 0), credits, Part { at, moments: scene }]]
  plans.grow_by(3, [Part { at: 0, moments: scene }, theme(1, 150), credits])
  plans.grow_by(2, [theme(1, 0), credits])

  episodes = analyze(season_of(plans), usual)
  expect skipped_ticks(episodes[0], Span { start: at, end: at + 150 }) == 0
  expect marked(episodes[1])[0] == (:intro, if is_preview { 164 } else { 14 }, 346)
}

type Edit = padded | jingle_after | logo_before | talked_over | cut_to_pieces

// A pause gives a few more moments that agree. The pieces are each too short for a marker.
fn edited_theme(edit_made: Edit?) -> List<Part> {
  (whole, extra) = (theme(1, 320), material(-3, 130))
  match edit_made {
    none => [whole]
    some(:padded) => [Part { at: 309, moments: extra[..11] + whole.moments + extra[11..22] }]
    some(:jingle_after) => [whole, Part { at: 520, moments: extra }]
    some(:logo_before) => [Part { at: 260, moments: extra[70..] }, whole]
    some(:talked_over) => [Part { at: 360, moments: whole.moments[40..] }]
    some(:cut_to_pieces) => [Part { at: 320, moments: whole.moments[..80] + whole.moments[120..] }]
  }
}

test "a theme in six episodes outranks a scene in fewer, whatever is beside it" (
  is_first_half: Bool,
  odd_one: Edit?,
  is_in_five: Bool,
  is_scene_longer: Bool,
) {
  made = each(Edit.all)
  var plans =
    List.filled_by(6, i => edited_theme(if (i < 3) == is_first_half { made } else { none }))
  if made != :cut_to_pieces and odd_one != :cut_to_pieces { plans[5] = edited_theme(odd_one) }

  scene = Span { start: 0, end: if is_scene_longer { 215 } else { 130 } }
  for edit plan in plans[..4 + Int(is_in_five)] {
    plan.push(Part { at: 0, moments: material(-2, scene.size()) })
  }

  episodes = analyze(season_of(plans), usual)
  expect skipped_ticks(episodes[0], scene) == 0 and is_skipped(episodes[1], scene)
  expect is_skipped(episodes[0], Span { start: 360, end: 480 })
}

// Every stretch of the loop matches every other at each beat, which makes 400,000 matches in all.
// So this runs out of steps if any stage's work grows with the square of their number.
test "a loop between lines of dialogue doesn't stall any stage, marked or not" {
  set_time_limit(120s)
  (min_ticks, marked_count) = each((100, 12), (157, 0))
  beat = material(-1, 8)
  episodes = List.filled_by(12, number => {
    var moments = material(number, 4500)
    for at in 0..1800 {
      if at % 150 < 128 { moments[at] = beat[at % 150 % 8] }
    }

    moments
  })

  for episode in analyze(episodes, Rules { ..usual, min_ticks }) {
    expect episode.skips.size == marked_count and episode.recaps.is_empty()
  }
}

expect analyze([], usual).is_empty()
expect analyze([[], [], []], usual).all(it => it.skips.is_empty())
