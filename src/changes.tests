import ./fingerprint { Fingerprint }
import ./markers { Marker }
import ./rules { usual }
import ./plans { Part, changes_of, season_of, theme, themes_of }
import ./prints { material }
import ./season { analyze }
import ./span { Span }

fn sound(theme: Int, size: Size, kind: Kind = :intro) -> Themed {
  span = Span { start: 1000 * theme, end: 1000 * theme + size }
  Themed { marker: Marker { kind, span, others: [] }, theme }
}

fn changes_in(season: [List<Themed>], kind: Kind = :intro) -> List<(Size, Int, Int)> {
  find(season, kind, Cuts(season.size, [])).map(it => (it.episode, it.from, it.to))
}

// A theme's length, beside a sound of 400 ticks that stays
table Length | ticks: Size {
  under_half | 199
  half       | 200
  shorter    | 300
  as_long    | 400
  longer     | 500
}

data Spell { length: Length, has_handover: Bool, has_special: Bool }

test "each change is reported once, where it is, beside sound that's at most twice as long" (
  spells: [Spell; 3],
  also_staying: Length?,
) {
  kind = each(Kind.all)
  var staying: List<Themed> = [sound(8, 400, kind)]
  if also_staying is some(length) and length.ticks < 400 {
    staying.push(sound(9, length.ticks + 1, kind))
  }

  // A spell may begin with an episode that has the last theme too, and then one that has neither.
  var season = List<List<Themed>>(), expected = List<(Size, Int, Int)>(), last: Themed? = none
  for i, spell in spells {
    tune = sound(i + 1, spell.length.ticks, kind)
    if spell.has_handover and last is some(before) { season.push(staying + [before, tune]) }
    if spell.has_special { season.push(staying) }
    if spell.length != :under_half {
      if last is some(before) { expected.push((season.size, before.theme, tune.theme)) }
      last = tune
    }

    season.grow_by(4, staying + [tune])
  }

  expect changes_in(season, kind) == expected
}

test "beside a longer sound, a theme may change back" {
  (before, after): (List<Themed>, List<Themed>) =
    ([sound(1, 400), sound(2, 300)], [sound(1, 400), sound(3, each(300, 500))])
  expect changes_in([before, before, before, after, after, after, before]) == [(3, 2, 3), (6, 3, 2)]
}

test "a sound that comes and goes beside a steady theme is no change" (has_extra: [Bool; 8]) {
  steady: List<Themed> = [sound(1, 400), sound(2, 300)]
  extra = sound(3, each(250, 350))
  expect changes_in(has_extra.map(it => if it { steady + [extra] } else { steady })).is_empty()
}

test "the main sound is measured only in the episodes where it's the longest" {
  var season = List.filled(3, List.filled(1, sound(1, 200)))
  season.push([sound(1, 400), sound(2, 500)])

  // This has over half of the 200 ticks, so it still has the main sound. It hasn't half of 400.
  season.push([sound(1, 150), sound(2, 500)])
  season.grow_by(3, [sound(2, 500)])
  expect changes_in(season) == [(5, 1, 2)]
}

test "a midseason change is noticed, apart from the credits and across a gap" {
  before: List<Part> = [theme(1, 50), theme(3, 1300)]
  after: List<Part> = [theme(2, 200), theme(3, 1300)]
  episodes = analyze(season_of([before, before, before, [], after, after, after, before]), usual)

  expect themes_of(episodes) == [[1, 1], [1, 1], [1, 1], [], [2, 1], [2, 1], [2, 1], [1, 1]]
  expect changes_of(episodes) == [
    Change { episode: 4, kind: :intro, from: 1, to: 2 },
    Change { episode: 7, kind: :intro, from: 2, to: 1 },
  ]
  expect episodes[4].changes.size == 1
}

test "a change is noticed after an episode that has both themes" {
  before: List<Part> = [theme(1, 0)]
  after: List<Part> = [Part { at: 300, moments: material(-2, each(150, 250)) }]
  episodes =
    analyze(season_of([before, before, before, before + after, after, after, after]), usual)
  expect changes_of(episodes) == [Change { episode: 4, kind: :intro, from: 1, to: 2 }]
}

test "cuts of the episode that has both themes don't hide a change" {
  (before, after) = (theme(1, 0), Part { at: 220, moments: material(-2, each(150, 250)) })
  prints = season_of([[before], [before], [before, after], [after], [after]])
  cuts: List<List<Fingerprint>> = [prints[2][..1150], prints[2][..900]]
  episodes = analyze(prints[..3] + cuts + prints[3..], usual)
  expect changes_of(episodes) == [Change { episode: 5, kind: :intro, from: 1, to: 2 }]
}

test "a logo in every episode neither hides a change nor is one" {
  logo = Part { at: 0, moments: material(-9, 120) }
  start = each(120, 300)  // The theme follows the logo directly, or after a scene.
  before: List<Part> = [logo, theme(1, start)]
  after: List<Part> = [logo, theme(2, start)]
  plans = [before, before, before, before, [logo], after, after, [logo], after, after, after]
  episodes = analyze(season_of(plans), usual)
  expect changes_of(episodes).map(change => change.episode) == [5]
}

type Logo = absent | joined | apart

fn opening(logo: Logo, seed: Int, size: Int) -> List<Part> {
  tune = Part { at: if logo == :joined { 120 } else { 160 }, moments: material(-seed, size) }
  if logo == :absent { [tune] } else { [Part { at: 0, moments: material(-9, 120) }, tune] }
}

test "one change is reported once, where it is, whatever logos and odd episodes surround it" (
  logos: (Logo, Logo),
  is_new_longer: Bool,
  has_handover: Bool,
  specials: [Bool; 3],
) {
  before = opening(logos.0, 1, 230)
  after = opening(logos.1, 2, if is_new_longer { 260 } else { 200 })

  // There may be specials that have only the logo, and an episode that has both themes.
  var plans = List<List<Part>>()
  if specials[0] { plans.push(before[..before.size - 1]) }
  plans.grow_by(4, before)
  if has_handover {
    plans.push(before + [Part { ..after[after.size - 1], at: 450 }])
  }

  if specials[1] { plans.push(before[..before.size - 1]) }
  first_new = plans.size
  plans.grow_by(4, after)
  if specials[2] { plans.push(after[..after.size - 1]) }

  expect changes_of(analyze(season_of(plans), usual)).map(it => it.episode) == [first_new]
}
