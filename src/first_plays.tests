import ./comparison { with_matches }
import ./fingerprint { blank }
import ./rules { Rules, usual }
import ./matches { Kind }
import ./plans { Part, clip, is_skipped, marked, season_of, skipped_ticks, theme }
import ./prints { material }
import ./season { analyze }
import ./span { Span }

fn intro(theme: Int, size: Size, others: List<Size>) -> Themed {
  span = Span { start: 1000 * theme, end: 1000 * theme + size }
  Themed { marker: Marker { kind: :intro, span, others }, theme }
}

// With no matches, nothing is joined.
fn skipped_at_first(season: [List<Themed>]) -> List<Themed> {
  prints = season.map(_ => List.filled(4000, blank))
  rules = Rules { ..usual, min_ticks: 50 }
  what_to_skip(season, Comparison { ..with_matches(0, [], season.size, prints), rules })[0]
}

// Episode 0 has a scene that 1, 2 and 3 replay. This many of those have the rival too.
fn is_skipped_beside(rival: Themed, rivals: Size = 3) -> Bool {
  var season = List.filled(9, List<Themed>())
  season[0].push(intro(1, 100, [1, 2, 3]))
  for episode in 1..=rivals { season[episode].push(rival) }
  not skipped_at_first(season).is_empty()
}

test "a theme outranks one that's in fewer episodes, or in as many and shorter" {
  expect not is_skipped_beside(intro(2, 50, [5, 6, 7, 8]))
  expect not is_skipped_beside(intro(2, 101, [5, 6, 7]))
  expect is_skipped_beside(intro(2, 100, [5, 6, 7]))
  expect is_skipped_beside(intro(2, 900, [5, 6]))
}

test "it takes an intro of another theme, in more than half of the episodes" {
  rival = intro(2, 200, [5, 6, 7, 8])
  expect is_skipped_beside(rival, rivals: 2)
  expect is_skipped_beside(Themed { ..rival, theme: 1 })
  expect is_skipped_beside(Themed { ..rival, marker: Marker { ..rival.marker, kind: :credits } })
}

test "a marker that's left out still outranks others" {
  (scene, logo, theme) = (intro(1, 100, [1, 2]), intro(2, 200, [1, 3]), intro(3, 300, [2, 4]))
  season: List<List<Themed>> = [[scene, logo], [intro(2, 200, [0, 3]), theme], [], [theme], []]
  expect skipped_at_first(season).is_empty()
}

// Each row says which of two sounds an episode has. Returns those that have this one.
fn having(sound: Size, rows: [[Bool; 2]]) -> List<Int> {
  List.filled_by(rows.size, i => i).filter(i => rows[i][sound])
}

test "of two sounds that recur, only the first play of one that's outranked goes unskipped" (
  drawn: [[Bool; 2]?; 6],
  is_scene_longer: Bool,
) {
  (kind, starts) = each((Kind.intro, [0, 300]), (Kind.credits, [1020, 1250]))
  sizes = [200, if is_scene_longer { 240 } else { 150 }]
  rows = drawn.map(row => row else [true, true])
  parts =
    [0, 1].map(sound => Part { at: starts[sound], moments: material(-1 - sound, sizes[sound]) })
  plans = rows.map(row => [0, 1].filter(sound => row[sound]).map(sound => parts[sound]))

  for i, episode in analyze(season_of(plans), usual) {
    skipped = [0, 1].filter(sound => {
      (own, rival) = (having(sound, rows), having(1 - sound, rows))
      is_outranked = (rival.size, sizes[1 - sound]) > (own.size, sizes[sound])
        and 2 * own.count(it => rival.has(it)) > own.size
      own.has(i) and own.size >= 3 and not (kind == :intro and i == own[0] and is_outranked)
    })

    expect marked(episode).map(it => (it.0, Int(it.1 > starts[1])))
      == skipped.map(sound => (kind, sound))
  }
}

test "a scene isn't skipped in any cut of its own episode, wherever that's named" {
  replay: List<Part> = [clip(0, 0, 150, 0), theme(1, 200)]
  var prints = season_of([[theme(1, 200)], replay, replay, [theme(1, 200)]])
  place = each(0..=4)
  prints.insert(place, copy prints[0][..900])

  episodes = analyze(prints, usual)
  for cut in [place, Int(place == 0)] { expect marked(episodes[cut]) == [(:intro, 214, 396)] }
  expect episodes.count(it => it.skips.size == 2) == 2
}

test "an episode has the theme that outranks a scene even if its first cut doesn't" {
  replay: List<Part> = [clip(0, 0, 150, 0), theme(1, 200)]
  [pilot, b, c, d] = season_of([[], replay, replay, [theme(1, 200)]]) else panic("four")
  expect analyze([pilot, b[..200] + b[800..], b, c, d], usual)[0].skips.is_empty()
}

test "a replay is still skipped if a double episode that has its source comes first" {
  replay: List<Part> = [clip(0, 0, 150, 0), theme(1, 200)]
  halves = season_of([[theme(1, 200)], replay, replay, replay])
  episodes = analyze([halves[0] + halves[1]] + halves, usual)
  expect episodes.map(it => it.skips.size) == [1, 1, 2, 2, 2]
}

type Edit = padded | jingle_after | logo_before | talked_over | cut_to_pieces

// A pause gives a few more moments that agree. The pieces are each too short for a marker.
fn edited_theme(edit_made: Edit?) -> List<Part> {
  (whole, extra) = (theme(1, 320), material(-3, 130))
  match edit_made {
    none => [whole]
    some(:padded) => [Part { at: 309, moments: extra[..11] + whole.moments + extra[11..22] }]
    some(:jingle_after) => [whole, Part { at: 520, moments: extra }]
    some(:logo_before) => [Part { at: 260, moments: extra[70..] }, whole]
    some(:talked_over) => [Part { at: 360, moments: whole.moments[40..] }]
    some(:cut_to_pieces) => [Part { at: 320, moments: whole.moments[..80] + whole.moments[120..] }]
  }
}

test "a theme in six episodes outranks a scene in fewer, whatever is beside it" (
  is_first_half: Bool,
  odd_one: Edit?,
  is_in_five: Bool,
  is_scene_longer: Bool,
) {
  made = each(Edit.all)
  var plans =
    List.filled_by(6, i => edited_theme(if (i < 3) == is_first_half { made } else { none }))
  if made != :cut_to_pieces and odd_one != :cut_to_pieces { plans[5] = edited_theme(odd_one) }

  scene = Span { start: 0, end: if is_scene_longer { 215 } else { 130 } }
  for edit plan in plans[..4 + Int(is_in_five)] {
    plan.push(Part { at: 0, moments: material(-2, scene.size()) })
  }

  episodes = analyze(season_of(plans), usual)
  expect skipped_ticks(episodes[0], scene) == 0 and is_skipped(episodes[1], scene)
  expect is_skipped(episodes[0], Span { start: 360, end: 480 })
}
