// Compares every episode with every other.
import parallel
import ./cuts { Cuts }
import ./fingerprint { Fingerprint }
import ./matches { Match, Pair }
import ./rules { Rules }
import ./runs
import ./search

// All that markers, first plays and recaps are judged by. Each list has an item for each file.
pub data Comparison {
  prints: [List<Fingerprint>],
  originals: List<Size?>,  // The first file that this one is a copy of
  matches: List<List<Match>>,
  cuts: Cuts,
  rules: Rules,
}

pub fn Comparison.file_count(self) -> Size { @matches.size }

// Takes each file's fingerprints, in the order of the season.
pub fn compare(prints: [List<Fingerprint>], rules: Rules) -> Comparison {
  claim result.prints == prints and result.rules == rules
  claim result.originals == find_originals(compare_all(prints), prints)
  claim result.originals.size == prints.size and result.matches.size == prints.size
  claim every index, own in result.matches {
    every it in own {
      it.other != index
        and it.other < prints.size
        and result.originals[index] is none
        and result.originals[it.other] is none
        and runs.is_same_sound(prints[index], it.here, prints[it.other], it.there)
        and if it.kind is some(kind) {
          matches.can_be(kind, it.here, prints[index].size)
            and matches.can_be(kind, it.there, prints[it.other].size)
        }
    }
  }

  // No two cuts are missed, unless one is a copy, and none has a match with another.
  claim every pair in compare_all(prints) {
    if pair.are_cuts(prints)
        and result.originals[pair.first] is none
        and result.originals[pair.second] is none {
      result.cuts.has(pair.first, pair.second)
    }
  }

  claim every index, own in result.matches {
    every it in own {
      not result.cuts.has(min(index, it.other), max(index, it.other))
    }
  }

  lengths: List<Size> = prints.map(moments => moments.size)
  var pairs = compare_all(prints)

  // If copies were counted, a whole episode would pass for material that recurs.
  originals = find_originals(pairs, prints)
  pairs.retain(pair => originals[pair.first] is none and originals[pair.second] is none)

  // So would most of one, between two cuts of it.
  judged = parallel.map(pairs, pair => if pair.are_cuts(prints) { some(pair) } else { none })
  cuts = Cuts(prints.size, judged.filter_map(pair => pair))
  pairs.retain(pair => not cuts.of(pair.second).has(pair.first))

  prove every pair in pairs {
    every it in pair.shared {
      runs.is_same_sound(prints[pair.second], it.second, prints[pair.first], it.first)
    }
  } by {
    runs.same_sound_is_mutual(prints[pair.first], it.first, prints[pair.second], it.second)
  }

  Comparison { prints, originals, cuts, matches: matches.by_episode(pairs, lengths), rules }
}

// For each episode, the first one that it's a copy of
fn find_originals(pairs: [Pair], prints: [List<Fingerprint>]) -> List<Size?> {
  claim result.size == prints.size

  // Of any two files of one episode, the later is a copy, and no other file is.
  claim every pair in pairs {
    if pair.is_one_episode(prints) { result.get(pair.second) is some(some(_)) }
  }

  claim every index, original in result {
    if original is some(first) {
      any pair in pairs {
        pair.first == first and pair.second == index and pair.is_one_episode(prints)
      }
    }
  }

  var originals: List<Size?> = List.filled(prints.size, none)
  for pair in pairs {
    if originals[pair.second] is none and pair.is_one_episode(prints) {
      originals[pair.second] = pair.first
    }
  }

  originals
}

spec fn has_pair(first: Int, second: Int, pairs: [Pair]) -> Bool {
  any pair in pairs { pair.first == first and pair.second == second }
}

spec fn has_pairs_before(end: Int, pairs: [Pair]) -> Bool {
  every second in 0..end {
    every first in 0..second { has_pair(first, second, pairs) }
  }
}

pub fn compare_all(prints: [List<Fingerprint>]) -> List<Pair> {
  claim every pair in result {
    pair.second < prints.size
      and runs.are_shared(prints[pair.first], prints[pair.second], pair.shared)
  }

  // No two episodes go uncompared.
  claim has_pairs_before(prints.size, result)

  index = search.Index(prints)

  // The last episode has the most to be compared with, so it goes first.
  var found =
    parallel.filled_by(prints.size, n => runs.find_shared_with(index, prints.size - 1 - n))
  found.reverse()

  var pairs = List<Pair>()
  for second, own in take found {
    invariant has_pairs_before(second, pairs)

    for first, shared in take own {
      invariant has_pairs_before(second, pairs)
      invariant every earlier in 0..first { has_pair(earlier, second, pairs) }

      pairs.push(Pair { first, second, shared })
    }
  }

  pairs
}
