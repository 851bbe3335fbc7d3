// Compares every episode with every other, and puts together what's known about each.
import parallel
import ./fingerprint { Fingerprint }
import ./markers { Rules }
import ./matches { Kind, Pair }
import ./recaps { Recap }
import ./runs
import ./search
import ./themes { Change, Skip }

pub data Episode {
  copy_of: Size?,  // The earlier episode that this is a second file of
  skips: List<Skip>,
  recaps: List<Recap>,
  changes: List<Change>,  // The themes that change with this episode
}

// Takes each episode's fingerprints, in the order of the season.
pub fn analyze(prints: [List<Fingerprint>], rules: Rules) -> List<Episode> {
  lengths: List<Size> = prints.map(moments => moments.size)
  var pairs = compare_all(prints)

  // If copies were counted, a whole episode would pass for material that recurs.
  originals = find_originals(pairs, lengths)
  pairs.retain(pair => originals[pair.first] is none and originals[pair.second] is none)

  found = matches.by_episode(pairs, lengths)
  chosen = found.map(own => markers.choose(own, prints.size, rules))
  skips = themes.identify(chosen, found)
  changes = Kind.all.flat_map(kind => themes.find_changes(skips, kind))

  List.filled_by(prints.size, index => Episode {
    copy_of: originals[index],
    skips: skips[index],
    recaps: recaps.find(index, lengths[index], found[index], chosen, rules),
    changes: changes.filter(change => change.episode == index),
  })
}

// For each episode, the first one that it's a copy of
fn find_originals(pairs: [Pair], lengths: [Size]) -> List<Size?> {
  var originals: List<Size?> = List.filled(lengths.size, none)
  for pair in pairs {
    if originals[pair.second] is none and pair.is_one_episode(lengths) {
      originals[pair.second] = pair.first
    }
  }

  originals
}

fn compare_all(prints: [List<Fingerprint>]) -> List<Pair> {
  index = search.Index(prints)

  // The last episode has the most to be compared with, so it goes first.
  var found =
    parallel.filled_by(prints.size, n => runs.find_shared_with(index, prints.size - 1 - n))
  found.reverse()

  var pairs = List<Pair>()
  for second, own in take found {
    for first, shared in take own { pairs.push(Pair { first, second, shared }) }
  }

  pairs
}
