// Finds "previously on" sequences. They're reported, but never get a marker.
import ./comparison { Comparison }
import ./fingerprint { tick_ms }
import ./markers { Marker }
import ./rules { Rules }
import ./matches { Match }
import ./span { Span }

pub data Recap {
  span: Span,
  sources: List<Size>,  // The earlier episodes that it replays, in order
}

// Later repeats are flashbacks or background music.
const latest_start = 5 * 60_000 / tick_ms

// Clips that are this close together are parts of one recap.
const max_gap = 10_000 / tick_ms

// Takes the whole season's markers.
pub fn find(episode: Size, markers: [List<Marker>], comparison: Comparison) -> List<Recap> {
  Comparison { cuts, rules, .. } = comparison
  found = comparison.matches[episode]
  ticks = comparison.prints[episode].size
  openings = other_openings(episode, comparison)
  clips = cuts.without_repeats(found.filter(it => it.other < episode)).filter(clip => {
    clip.here.start < latest_start
      and matches.is_in_opening(clip.here, ticks)
      and not is_marked(clip.here, markers[episode])
      and not is_marked(clip.there, markers[clip.other])
      and not is_preview(clip.there, markers[clip.other])
      and not is_rare_theme(clip, markers[episode], markers[clip.other], rules)
      and not is_recurring(clip, openings, rules)
  })

  var recaps = List<Recap>()
  for clip in clips.sorted_by(it => it.here.start) {
    if edit recaps.last() is some(recap) and clip.here.start <= recap.span.end + max_gap {
      joined = Span { start: recap.span.start, end: max(recap.span.end, clip.here.end) }
      if not is_marked(joined, markers[episode]) {
        recap.span = joined
        recap.sources.push_unique(clip.other)
        continue
      }
    }

    recaps.push(Recap { span: clip.here, sources: [clip.other] })
  }

  for edit recap in recaps { recap.sources.sort() }
  recaps
}

fn is_marked(span: Span, markers: [Marker]) -> Bool { markers.any(it => it.span.overlaps(span)) }

// What follows the credits may be scenes of a later episode. A shorter marker could be a logo, or
// music that leads into the last scene.
pub fn is_preview(span: Span, markers: [Marker]) -> Bool {
  credits = markers.filter(it => it.kind == :credits)
  credits.max_by(it => it.span.size()) is some(longest) and span.start >= longest.span.end
}

// Long sound that opens two episodes which have no other intro is a theme that too few share.
fn is_rare_theme(clip: Match, own: [Marker], others: [Marker], rules: Rules) -> Bool {
  has_intro = own.any(it => it.kind == :intro) or others.any(it => it.kind == :intro)
  clip.kind == :intro and clip.here.size() >= rules.min_ticks and not has_intro
}

// A jingle can open many episodes, and still be too short for a marker.
fn is_recurring(clip: Match, openings: [Int], rules: Rules) -> Bool {
  openings[(clip.here.start + clip.here.end) / 2] + 1 >= rules.recurring_episodes()
}

// For each tick, how many other episodes open with its sound. A loop can give an episode many
// thousands of matches, so they're only gone through once.
fn other_openings(episode: Size, comparison: Comparison) -> List<Int> {
  cuts = comparison.cuts
  var counts = List.filled(comparison.prints[episode].size, 0)
  var counted_to = List.filled(comparison.file_count(), 0)
  intros = cuts.without_repeats(comparison.matches[episode].filter(it => it.kind == :intro))
  for it in intros.sorted_by(it => it.here.start) {
    var from = max(it.here.start, counted_to[it.other])
    for cut in cuts.of(it.other) { from = max(from, counted_to[cut]) }

    for tick in from..it.here.end { counts[tick] += 1 }
    counted_to[it.other] = max(counted_to[it.other], it.here.end)
  }

  counts
}
