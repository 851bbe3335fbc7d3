import ./span { Span }

test "two markers have one theme only if they share more than half of the shorter" {
  (shared, theme) = each((101, 1), (100, 2))
  long = Marker { kind: :intro, span: Span { start: 0, end: 400 }, others: [2, 3] }
  short = Marker { ..long, span: Span { start: 0, end: 200 } }
  span = Span { start: 0, end: shared }
  found = Match { other: 0, here: span, there: span, kind: :intro }
  expect identify([[long], [short]], [[], [found]])[1] == [Skip { marker: short, theme }]
}

fn sound(theme: Int, size: Size, kind: Kind = :intro) -> Skip {
  span = Span { start: 1000 * theme, end: 1000 * theme + size }
  Skip { marker: Marker { kind, span, others: [] }, theme }
}

fn changes_in(season: [List<Skip>], kind: Kind = :intro) -> List<(Size, Int, Int)> {
  find_changes(season, kind, Cuts(season.size, [])).map(it => (it.episode, it.from, it.to))
}

// A theme's length, beside a sound of 400 ticks that stays
table Length | ticks: Size {
  under_half | 199
  half       | 200
  shorter    | 300
  as_long    | 400
  longer     | 500
}

data Era { length: Length, has_handover: Bool, has_special: Bool }

test "each change is reported once, where it is, beside sound that's at most twice as long" (
  eras: [Era; 3],
  also_staying: Length?,
) {
  kind = each(Kind.all)
  var staying: List<Skip> = [sound(8, 400, kind)]
  if also_staying is some(length) and length.ticks < 400 {
    staying.push(sound(9, length.ticks + 1, kind))
  }

  // An era may begin with an episode that has the last theme too, and then one that has neither.
  var season = List<List<Skip>>(), expected = List<(Size, Int, Int)>(), last: Skip? = none
  for i, era in eras {
    tune = sound(i + 1, era.length.ticks, kind)
    if era.has_handover and last is some(before) { season.push(staying + [before, tune]) }
    if era.has_special { season.push(staying) }
    if era.length != :under_half {
      if last is some(before) { expected.push((season.size, before.theme, tune.theme)) }
      last = tune
    }

    season.grow_by(4, staying + [tune])
  }

  expect changes_in(season, kind) == expected
}

test "beside a longer sound, a theme may change back" {
  (before, after): (List<Skip>, List<Skip>) =
    ([sound(1, 400), sound(2, 300)], [sound(1, 400), sound(3, each(300, 500))])
  expect changes_in([before, before, before, after, after, after, before]) == [(3, 2, 3), (6, 3, 2)]
}

test "a sound that comes and goes beside a steady theme is no change" (has_extra: [Bool; 8]) {
  steady: List<Skip> = [sound(1, 400), sound(2, 300)]
  extra = sound(3, each(250, 350))
  expect changes_in(has_extra.map(it => if it { steady + [extra] } else { steady })).is_empty()
}
