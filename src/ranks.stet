// How widely a marker's sound recurs. A marker may join a theme to a scene or a jingle that fewer
// episodes have, so its own count doesn't say.
import parallel
import ./candidates
import ./comparison { Comparison }
import ./markers { Marker }
import ./rules { Rules }
import ./matches { Match, max_drift }
import ./span { merged }
import ./themes { Themed }

pub data Ranked {
  marker: Marker,
  theme: Int,
  core: List<Marker>,  // The marker's commonest sound, which may be in several pieces
  episodes: Int,       // How many episodes have that, counting this one
  ticks: Int,          // How long that is
}

// A sound ranks higher if it's in more episodes, or is in as many and is longer.
pub fn Ranked.rank(self) -> (Int, Int) { (@episodes, @ticks) }

pub fn Ranked.has_theme_of(self, other: Ranked) -> Bool {
  @marker.kind == other.marker.kind and @theme == other.theme
}

pub spec fn Ranked.themed(self) -> Themed { Themed { marker: @marker, theme: @theme } }

// Every marker that was chosen in a season, before any is cut down for a first play
pub type Ranking {
  pub readonly by_file: List<List<Ranked>>,
  pub readonly comparison: read Comparison,
}
  claim @by_file.size == @comparison.file_count() and every file, own in @by_file {
    every whole in own { are_parts_of(whole.marker, whole.core, file, @comparison) }
  }

// The parts are inside the whole, in order. Each is that very marker, or is allowed in its own
// right.
pub spec fn are_parts_of(
  whole: Marker,
  parts: [Marker],
  file: Size,
  comparison: Comparison,
) -> Bool {
  markers.are_apart(parts) and every part in parts {
    whole.span.start <= part.span.start
      and part.span.end <= whole.span.end
      and (part == whole or markers.is_allowed(part, file, comparison))
  }
}

// Takes each file's markers.
pub fn Ranking.new(themed: [List<Themed>], comparison: Comparison) -> Ranking {
  require themed.size == comparison.file_count()
  claim identical(result.comparison, comparison)
  claim every file, own in result.by_file {
    own.size == themed[file].size and every i, ranked in own { ranked.themed() == themed[file][i] }
  }

  by_file =
    parallel.filled_by(themed.size, file => themed[file].map(it => Ranked(it, file, comparison)))
  Ranking { by_file, comparison }
}

fn Ranked.new(themed: Themed, file: Size, comparison: Comparison) -> Ranked {
  claim result.themed() == themed and are_parts_of(themed.marker, result.core, file, comparison)

  Themed { marker, theme } = themed
  matches = comparison.matches[file]
  parts = commonest_parts(marker, file, comparison)
  longest = parts.max_by(it => it.span.size()) else marker
  core = parts.filter(it => it == longest or are_one_sound(it, longest, matches))
  having_enough = having_enough_of(longest, matches, comparison.rules)
  others = max(longest.others.size, comparison.cuts.count(having_enough))
  Ranked { marker, theme, core, episodes: others + 1, ticks: core.sum(it => it.span.size()) }
}

// Returns markers for the parts of this one that the most episodes have. That's all of it, unless
// a part that's long enough for a marker is in more.
fn commonest_parts(marker: Marker, file: Size, comparison: Comparison) -> List<Marker> {
  claim are_parts_of(marker, result, file, comparison)

  inside = candidates.find_within(marker.span, marker.kind, file, comparison)
  most = inside.map(it => it.episodes).max() else return [marker]
  if most <= marker.others.size + 1 { return [marker] }

  markers.fit(inside.filter(it => it.episodes == most), file, comparison)
}

// The files that have as much of this sound as a marker takes, even if they cut it into pieces
fn having_enough_of(marker: Marker, matches: [Match], rules: Rules) -> List<Size> {
  matches
    .filter(it => it.kind == marker.kind)
    .filter_map(it => it.within(marker.span))
    .group_by(it => it.other)
    .filter_map((other, own) => {
      pieces = merged(own.map(it => it.here), _ => false)
      if pieces.sum(it => it.size()) >= rules.min_ticks { some(other) } else { none }
    })
    .sorted()
}

// A theme that's talked over, or has a part cut out, is left with pieces that the same episodes
// have, in the same order and no further apart. Any other part could be a scene.
fn are_one_sound(a: Marker, b: Marker, matches: [Match]) -> Bool {
  (first, second) = if a.span.start < b.span.start { (a, b) } else { (b, a) }
  (firsts, seconds) = (first.places(matches), second.places(matches))
  gap = second.span.start - first.span.end
  a.others == b.others and a.others.all(other => {
    firsts[other].any(before => {
      seconds[other].any(after => 0 <= after.start - before.end <= gap + max_drift)
    })
  })
}
