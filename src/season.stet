// Compares every episode with every other, and puts together what's known about each.
import parallel
import ./cuts { Cuts }
import ./fingerprint { Fingerprint }
import ./first_plays
import ./markers { Marker, Rules }
import ./matches { Kind, Match, Pair }
import ./recaps { Recap }
import ./runs
import ./search
import ./span { Span }
import ./themes { Change, Themed }

pub data Episode {
  copy_of: Size?,       // The earlier episode that this is a second file of
  skips: List<Themed>,  // The markers that are reported and skipped
  recaps: List<Recap>,
  changes: List<Change>,  // The themes that change with this episode
}

// All of this span is inside one stretch of sound that the other episode has too.
pub spec fn is_heard_in(moments: [Fingerprint], span: Span, other: [Fingerprint]) -> Bool {
  any here: Span {
    any there: Span {
      here.start <= span.start
        and span.end <= here.end
        and runs.is_same_sound(moments, here, other, there)
    }
  }
}

// Enough different episodes have all of the marker's sound, and none of them is a copy.
pub spec fn is_earned(
  prints: [List<Fingerprint>],
  episodes: [Episode],
  index: Int,
  marker: Marker,
  rules: Rules,
) -> Bool {
  require 0 <= index < prints.size and episodes.size == prints.size

  episodes[index].copy_of is none
    and marker.span.end - marker.span.start >= rules.min_ticks
    and marker.others.size + 1 >= rules.min_episodes
    and every i in 1..marker.others.size { marker.others[i - 1] < marker.others[i] }
    and every other in marker.others {
      other != index
        and other < prints.size
        and episodes[other].copy_of is none
        and is_heard_in(prints[index], marker.span, prints[other])
    }
}

// The rules for a season's markers, in terms of its fingerprints alone
pub spec fn keeps_rules(prints: [List<Fingerprint>], episodes: [Episode], rules: Rules) -> Bool {
  episodes.size == prints.size and every index, episode in episodes {
    markers.are_apart(themes.markers_of(episode.skips))
      and every skip in episode.skips { is_earned(prints, episodes, index, skip.marker, rules) }
  }
}

// Each of the two files is the marker's own, or one that it lists.
spec fn counts_both(pair: Pair, index: Int, marker: Marker) -> Bool {
  (pair.first == index or marker.others.has(pair.first))
    and (pair.second == index or marker.others.has(pair.second))
}

// Takes each episode's fingerprints, in the order of the season.
pub fn analyze(prints: [List<Fingerprint>], rules: Rules) -> List<Episode> {
  claim keeps_rules(prints, result, rules)

  // Two cuts of one episode never both count toward a marker.
  claim every pair in compare_all(prints) {
    if pair.are_cuts(prints) {
      every index, episode in result {
        every skip in episode.skips { not counts_both(pair, index, skip.marker) }
      }
    }
  }

  // Each episode gets just the markers that were chosen for it, less its first plays, and every
  // copy is reported.
  claim every index, episode in result {
    matched = compare(prints).found
    numbered = themes.identify(markers.choose_all(matched, compare(prints).cuts, rules), matched)
    episode.skips
        == first_plays.what_to_skip(numbered, matched, prints, compare(prints).cuts, rules)[index]
      and episode.copy_of == compare(prints).originals[index]
  }

  Comparison { originals, cuts, found } = compare(prints)
  chosen = markers.choose_all(found, cuts, rules)
  themed = themes.identify(chosen, found)
  changes = Kind.all.flat_map(kind => themes.find_changes(themed, kind, cuts))

  // This comes last, since the rest of the report goes by all the markers that were chosen.
  kept = first_plays.what_to_skip(themed, found, prints, cuts, rules)
  prove every index, own in kept {
    every skip in own { markers.is_allowed(skip.marker, found[index], cuts, rules) }
  }

  prove every pair in compare_all(prints) {
    every index, own in kept {
      every skip in own {
        if pair.are_cuts(prints) { not counts_both(pair, index, skip.marker) }
      }
    }
  } by {
    cuts_count_once(pair, index, skip.marker, found[index], originals, cuts, rules)
  }

  prove every index, own in kept {
    every skip in own {
      originals[index] is none and every other in skip.marker.others {
        other != index
          and other < prints.size
          and originals[other] is none
          and is_heard_in(prints[index], skip.marker.span, prints[other])
      }
    }
  }

  List.filled_by(prints.size, index => Episode {
    copy_of: originals[index],
    skips: kept[index],
    recaps: recaps.find(index, prints[index].size, found[index], chosen, cuts, rules),
    changes: changes.filter(change => change.episode == index),
  })
}

// A marker only lists files that it has a match with, and those are neither copies nor its own
// cuts.
proof fn cuts_count_once(
  pair: Pair,
  index: Int,
  marker: Marker,
  found: [Match],
  originals: [Size?],
  cuts: Cuts,
  rules: Rules,
) {
  require markers.is_supported(marker, found, rules.min_episodes), cuts.are_distinct(marker.others)
  require 0 <= index < originals.size, pair.second < originals.size
  require every it in found {
    it.other < originals.size
      and originals[index] is none
      and originals[it.other] is none
      and not cuts.has(min(index, it.other), max(index, it.other))
  }

  require if originals[pair.first] is none and originals[pair.second] is none {
    cuts.has(pair.first, pair.second)
  }

  claim not counts_both(pair, index, marker)
}

// For each episode, the first one that it's a copy of, its other cuts, and its matches
type Comparison { originals: List<Size?>, cuts: Cuts, found: List<List<Match>> }

fn compare(prints: [List<Fingerprint>]) -> Comparison {
  claim result.originals == find_originals(compare_all(prints), prints)
  claim result.originals.size == prints.size and result.found.size == prints.size
  claim every index, own in result.found {
    every it in own {
      it.other != index
        and it.other < prints.size
        and result.originals[index] is none
        and result.originals[it.other] is none
        and runs.is_same_sound(prints[index], it.here, prints[it.other], it.there)
        and if it.kind is some(kind) {
          matches.can_be(kind, it.here, prints[index].size)
            and matches.can_be(kind, it.there, prints[it.other].size)
        }
    }
  }

  // No two cuts are missed, unless one is a copy, and none has a match with another.
  claim every pair in compare_all(prints) {
    if pair.are_cuts(prints)
        and result.originals[pair.first] is none
        and result.originals[pair.second] is none {
      result.cuts.has(pair.first, pair.second)
    }
  }

  claim every index, own in result.found {
    every it in own {
      not result.cuts.has(min(index, it.other), max(index, it.other))
    }
  }

  lengths: List<Size> = prints.map(moments => moments.size)
  var pairs = compare_all(prints)

  // If copies were counted, a whole episode would pass for material that recurs.
  originals = find_originals(pairs, prints)
  pairs.retain(pair => originals[pair.first] is none and originals[pair.second] is none)

  // So would most of one, between two cuts of it.
  judged = parallel.map(pairs, pair => if pair.are_cuts(prints) { some(pair) } else { none })
  cuts = Cuts(prints.size, judged.filter_map(pair => pair))
  pairs.retain(pair => not cuts.of(pair.second).has(pair.first))

  prove every pair in pairs {
    every it in pair.shared {
      runs.is_same_sound(prints[pair.second], it.second, prints[pair.first], it.first)
    }
  } by {
    runs.same_sound_is_mutual(prints[pair.first], it.first, prints[pair.second], it.second)
  }

  found = matches.by_episode(pairs, lengths)
  Comparison { originals, cuts, found }
}

// For each episode, the first one that it's a copy of
fn find_originals(pairs: [Pair], prints: [List<Fingerprint>]) -> List<Size?> {
  claim result.size == prints.size

  // Of any two files of one episode, the later is a copy, and no other file is.
  claim every pair in pairs {
    if pair.is_one_episode(prints) { result.get(pair.second) is some(some(_)) }
  }

  claim every index, original in result {
    if original is some(first) {
      any pair in pairs {
        pair.first == first and pair.second == index and pair.is_one_episode(prints)
      }
    }
  }

  var originals: List<Size?> = List.filled(prints.size, none)
  for pair in pairs {
    if originals[pair.second] is none and pair.is_one_episode(prints) {
      originals[pair.second] = pair.first
    }
  }

  originals
}

spec fn has_pair(first: Int, second: Int, pairs: [Pair]) -> Bool {
  any pair in pairs { pair.first == first and pair.second == second }
}

spec fn has_pairs_before(end: Int, pairs: [Pair]) -> Bool {
  every second in 0..end {
    every first in 0..second { has_pair(first, second, pairs) }
  }
}

fn compare_all(prints: [List<Fingerprint>]) -> List<Pair> {
  claim every pair in result {
    pair.second < prints.size
      and runs.are_shared(prints[pair.first], prints[pair.second], pair.shared)
  }

  // No two episodes go uncompared.
  claim has_pairs_before(prints.size, result)

  index = search.Index(prints)

  // The last episode has the most to be compared with, so it goes first.
  var found =
    parallel.filled_by(prints.size, n => runs.find_shared_with(index, prints.size - 1 - n))
  found.reverse()

  var pairs = List<Pair>()
  for second, own in take found {
    invariant has_pairs_before(second, pairs)

    for first, shared in take own {
      invariant has_pairs_before(second, pairs)
      invariant every earlier in 0..first { has_pair(earlier, second, pairs) }

      pairs.push(Pair { first, second, shared })
    }
  }

  pairs
}
