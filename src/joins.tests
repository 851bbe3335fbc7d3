import ./rules { usual }
import ./plans { Part, is_skipped, marked, season_of, skipped_ticks, theme }
import ./prints { material }
import ./season { analyze }

// Where an episode has the scene, going by the theme's place
table Placing | is_first: Bool | gap: Size {
  just_before | true           | 0
  just_after  | false          | 0
  well_before | true           | 60
  well_after  | false          | 60
}

data Layout { scene: Span?, theme: Span? }

fn layout(placing: Placing?, scene_size: Size) -> Layout {
  scene = placing.map(it => {
    start = if it.is_first { 300 - it.gap - scene_size } else { 500 + it.gap }
    Span { start, end: start + scene_size }
  })

  Layout { scene, theme: Span { start: 300, end: 500 } }
}

fn Layout.parts(self) -> List<Part> {
  var parts = List<Part>()
  if @theme is some(span) { parts.push(theme(1, span.start)) }
  if @scene is some(span) {
    parts.push(Part { at: span.start, moments: material(-2, span.size()) })
  }

  parts
}

test "a scene plays once and its replays are skipped, however it's joined to a commoner theme" (
  drawn: [Placing?; 4],
  is_in_four: Bool,
  is_scene_longer: Bool,
  has_theme_at_first: Bool,
  is_midseason: Bool,
) {
  size = if is_scene_longer { 230 } else { 150 }
  mostly = each(Placing.all)
  var layouts = drawn[..3 + Int(is_in_four)].map(it => layout(it else mostly, size))
  if not has_theme_at_first { layouts[0].theme = none }

  plain = List.filled(2, layout(none, size))
  first = if is_midseason { plain.size } else { 0 }
  layouts = if is_midseason { plain + layouts } else { layouts + plain }

  for i, episode in analyze(season_of(layouts.map(it => it.parts())), usual) {
    if layouts[i].theme is some(span) { expect is_skipped(episode, span) }
    if layouts[i].scene is some(span) {
      expect if i == first { skipped_ticks(episode, span) == 0 } else { is_skipped(episode, span) }
    }
  }
}

test "a scene plays once beside a longer theme that's in as many, if any episode has them apart" (
  drawn: [Placing; 4],
) {
  if drawn.all(it => it == drawn[0] and it.gap == 0) { return }

  layouts = drawn.map(it => layout(it, 150))
  for i, episode in analyze(season_of(layouts.map(it => it.parts())), usual) {
    Layout { scene: some(scene), theme: some(tune) } = layouts[i] else panic("it has both")
    expect is_skipped(episode, tune)
    expect if i == 0 { skipped_ticks(episode, scene) == 0 } else { is_skipped(episode, scene) }
  }
}

test "a long scene plays once if its replays have just a few seconds of the theme beside it" {
  (scene, tune) = (material(-2, 230), theme(1, 300))
  (is_before, sting) = (each(true, false), each(20, 60))
  at = if is_before { 70 } else { 500 }
  replay = if is_before {
    scene + tune.moments[..sting]
  } else {
    tune.moments[200 - sting..] + scene
  }

  var plans: List<List<Part>> = [[tune, Part { at, moments: scene }]]
  plans.grow_by(2, [Part { at: 0, moments: replay }])
  plans.grow_by(3, [tune])

  episodes = analyze(season_of(plans), usual)
  expect skipped_ticks(episodes[0], Span { start: at, end: at + 230 }) == 0
  expect is_skipped(episodes[1], Span { start: 0, end: replay.size })
}

test "a replay that's joined to the theme is skipped, unless only a preview came before it" {
  (at, is_preview) = each((700, false), (1000, false), (1350, true))
  (scene, credits) = (material(-2, 150), theme(3, 1150))
  var plans: List<List<Part>> = [[theme(1, 0), credits, Part { at, moments: scene }]]
  plans.grow_by(3, [Part { at: 0, moments: scene }, theme(1, 150), credits])
  plans.grow_by(2, [theme(1, 0), credits])

  episodes = analyze(season_of(plans), usual)
  expect skipped_ticks(episodes[0], Span { start: at, end: at + 150 }) == 0
  expect marked(episodes[1])[0] == (:intro, if is_preview { 164 } else { 14 }, 346)
}
