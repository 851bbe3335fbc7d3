// Puts together what's known about each episode.
import ./changes { Change }
import ./comparison { Comparison, compare, compare_all }
import ./fingerprint { Fingerprint }
import ./first_plays
import ./markers { Marker }
import ./rules { Rules }
import ./matches { Kind, Pair }
import ./recaps { Recap }
import ./runs
import ./span { Span }
import ./themes { Themed }

pub data Episode {
  copy_of: Size?,       // The earlier episode that this is a second file of
  skips: List<Themed>,  // The markers that are reported and skipped
  recaps: List<Recap>,
  changes: List<Change>,  // The themes that change with this episode
}

// All of this span is inside one stretch of sound that the other episode has too.
pub spec fn is_heard_in(moments: [Fingerprint], span: Span, other: [Fingerprint]) -> Bool {
  any here: Span {
    any there: Span {
      here.start <= span.start
        and span.end <= here.end
        and runs.is_same_sound(moments, here, other, there)
    }
  }
}

// Enough different episodes have all of the marker's sound, and none of them is a copy.
pub spec fn is_earned(
  prints: [List<Fingerprint>],
  episodes: [Episode],
  index: Int,
  marker: Marker,
  rules: Rules,
) -> Bool {
  require 0 <= index < prints.size and episodes.size == prints.size

  episodes[index].copy_of is none
    and marker.span.end - marker.span.start >= rules.min_ticks
    and marker.others.size + 1 >= rules.min_episodes
    and every i in 1..marker.others.size { marker.others[i - 1] < marker.others[i] }
    and every other in marker.others {
      other != index
        and other < prints.size
        and episodes[other].copy_of is none
        and is_heard_in(prints[index], marker.span, prints[other])
    }
}

// The rules for a season's markers, in terms of its fingerprints alone
pub spec fn keeps_rules(prints: [List<Fingerprint>], episodes: [Episode], rules: Rules) -> Bool {
  episodes.size == prints.size and every index, episode in episodes {
    markers.are_apart(themes.markers_of(episode.skips))
      and every skip in episode.skips { is_earned(prints, episodes, index, skip.marker, rules) }
  }
}

// Each of the two files is the marker's own, or one that it lists.
spec fn counts_both(pair: Pair, index: Int, marker: Marker) -> Bool {
  (pair.first == index or marker.others.has(pair.first))
    and (pair.second == index or marker.others.has(pair.second))
}

// Takes each episode's fingerprints, in the order of the season.
pub fn analyze(prints: [List<Fingerprint>], rules: Rules) -> List<Episode> {
  claim keeps_rules(prints, result, rules)

  // Two cuts of one episode never both count toward a marker.
  claim every pair in compare_all(prints) {
    if pair.are_cuts(prints) {
      every index, episode in result {
        every skip in episode.skips { not counts_both(pair, index, skip.marker) }
      }
    }
  }

  // Each episode gets just the markers that were chosen for it, less its first plays, and every
  // copy is reported.
  claim every index, episode in result {
    compared = compare(prints, rules)
    numbered = themes.identify(markers.choose_all(compared), compared.matches)
    episode.skips == first_plays.what_to_skip(numbered, compared)[index]
      and episode.copy_of == compared.originals[index]
  }

  comparison = compare(prints, rules)
  chosen = markers.choose_all(comparison)
  themed = themes.identify(chosen, comparison.matches)
  all_changes = Kind.all.flat_map(kind => changes.find(themed, kind, comparison.cuts))

  // This comes last, since the rest of the report goes by all the markers that were chosen.
  kept = first_plays.what_to_skip(themed, comparison)
  prove every index, own in kept {
    every skip in own { markers.is_allowed(skip.marker, index, comparison) }
  }

  prove every pair in compare_all(prints) {
    every index, own in kept {
      every skip in own {
        if pair.are_cuts(prints) { not counts_both(pair, index, skip.marker) }
      }
    }
  } by {
    cuts_count_once(pair, index, skip.marker, comparison)
  }

  prove every index, own in kept {
    every skip in own {
      comparison.originals[index] is none and every other in skip.marker.others {
        other != index
          and other < prints.size
          and comparison.originals[other] is none
          and is_heard_in(prints[index], skip.marker.span, prints[other])
      }
    }
  }

  List.filled_by(prints.size, index => Episode {
    copy_of: comparison.originals[index],
    skips: kept[index],
    recaps: recaps.find(index, chosen, comparison),
    changes: all_changes.filter(change => change.episode == index),
  })
}

// A marker only lists files that it has a match with, and those are neither copies nor its own
// cuts.
proof fn cuts_count_once(pair: Pair, index: Size, marker: Marker, comparison: Comparison) {
  require comparison.originals.size == comparison.file_count()
  require index < comparison.file_count(), pair.second < comparison.file_count()
  require markers.is_allowed(marker, index, comparison)
  require every it in comparison.matches[index] {
    it.other < comparison.file_count()
      and comparison.originals[index] is none
      and comparison.originals[it.other] is none
      and not comparison.cuts.has(min(index, it.other), max(index, it.other))
  }

  require if comparison.originals[pair.first] is none
      and comparison.originals[pair.second] is none {
    comparison.cuts.has(pair.first, pair.second)
  }

  claim not counts_both(pair, index, marker)
}
