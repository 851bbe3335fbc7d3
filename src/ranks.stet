// How widely a marker's sound recurs. A marker may join a theme to a scene or a jingle that fewer
// episodes have, so its own count doesn't say.
import parallel
import ./candidates
import ./comparison { Comparison }
import ./markers { Marker }
import ./rules { Rules }
import ./matches { Match, max_drift }
import ./span { merged }
import ./themes { Themed }

pub data Ranked {
  skip: Themed,
  core: List<Marker>,  // The marker's commonest sound, which may be in several pieces
  episodes: Int,       // How many episodes have that, counting this one
  ticks: Int,          // How long that is
}

// The parts are inside the whole, in order. Each is that very marker, or is allowed in its own
// right.
pub spec fn are_parts_of(
  whole: Marker,
  parts: [Marker],
  file: Size,
  comparison: Comparison,
) -> Bool {
  markers.are_apart(parts) and every part in parts {
    whole.span.start <= part.span.start
      and part.span.end <= whole.span.end
      and (part == whole or markers.is_allowed(part, file, comparison))
  }
}

// Takes each file's markers.
pub fn rank_all(themed: [List<Themed>], comparison: Comparison) -> List<List<Ranked>> {
  require themed.size == comparison.file_count()
  claim result.size == themed.size
  claim every file, own in result {
    own.size == themed[file].size and every i, ranked in own {
      ranked.skip == themed[file][i]
        and are_parts_of(ranked.skip.marker, ranked.core, file, comparison)
    }
  }

  parallel.filled_by(themed.size, file => themed[file].map(it => Ranked(it, file, comparison)))
}

fn Ranked.new(skip: Themed, file: Size, comparison: Comparison) -> Ranked {
  claim result.skip == skip and are_parts_of(skip.marker, result.core, file, comparison)

  matches = comparison.matches[file]
  parts = commonest_parts(skip.marker, file, comparison)
  longest = parts.max_by(it => it.span.size()) else skip.marker
  core = parts.filter(it => it == longest or are_one_sound(it, longest, matches))
  having_enough = having_enough_of(longest, matches, comparison.rules)
  others = max(longest.others.size, comparison.cuts.count(having_enough))
  Ranked { skip, core, episodes: others + 1, ticks: core.sum(it => it.span.size()) }
}

// Returns markers for the parts of this one that the most episodes have. That's all of it, unless
// a part that's long enough for a marker is in more.
fn commonest_parts(marker: Marker, file: Size, comparison: Comparison) -> List<Marker> {
  claim are_parts_of(marker, result, file, comparison)

  inside = candidates.find_within(marker.span, marker.kind, file, comparison)
  most = inside.map(it => it.episodes).max() else return [marker]
  if most <= marker.others.size + 1 { return [marker] }

  markers.fit(inside.filter(it => it.episodes == most), file, comparison)
}

// The files that have as much of this sound as a marker takes, even if they cut it into pieces
fn having_enough_of(marker: Marker, matches: [Match], rules: Rules) -> List<Size> {
  matches
    .filter(it => it.kind == marker.kind)
    .filter_map(it => it.within(marker.span))
    .group_by(it => it.other)
    .filter_map((other, own) => {
      pieces = merged(own.map(it => it.here), _ => false)
      if pieces.sum(it => it.size()) >= rules.min_ticks { some(other) } else { none }
    })
    .sorted()
}

pub fn Ranked.rank(self) -> (Int, Int) { (@episodes, @ticks) }

// A theme that's talked over, or has a part cut out, is left with pieces that the same episodes
// have, in the same order and no further apart. Any other part could be a scene.
fn are_one_sound(a: Marker, b: Marker, matches: [Match]) -> Bool {
  (first, second) = if a.span.start < b.span.start { (a, b) } else { (b, a) }
  (firsts, seconds) = (first.places(matches), second.places(matches))
  gap = second.span.start - first.span.end
  a.others == b.others and a.others.all(other => {
    firsts[other].any(before => {
      seconds[other].any(after => 0 <= after.start - before.end <= gap + max_drift)
    })
  })
}
