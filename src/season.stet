// Compares every episode with every other, and puts together what's known about each.
import ./fingerprint { Fingerprint }
import ./markers { Rules }
import ./matches { Kind, Pair }
import ./recaps { Recap }
import ./runs
import ./themes { Change, Skip }

pub data Episode {
  skips: List<Skip>,
  recaps: List<Recap>,
  changes: List<Change>,  // The themes that change with this episode
}

// Takes each episode's fingerprints, in the order of the season.
pub fn analyze(prints: [List<Fingerprint>], rules: Rules) -> List<Episode> {
  lengths: List<Size> = prints.map(moments => moments.size)
  found = matches.by_episode(compare_all(prints), lengths)
  chosen = found.map(own => markers.choose(own, prints.size, rules))
  skips = themes.identify(chosen, found)
  changes = Kind.all.flat_map(kind => themes.find_changes(skips, kind))

  List.filled_by(prints.size, index => Episode {
    skips: skips[index],
    recaps: recaps.find(index, lengths[index], found[index], chosen, rules),
    changes: changes.filter(change => change.episode == index),
  })
}

fn compare_all(prints: [List<Fingerprint>]) -> List<Pair> {
  var pairs = List<Pair>()
  for second in 0..prints.size {
    for first in 0..second { pairs.push(Pair { first, second, shared: [] }) }
  }

  pairs.parallel_each((_, edit pair) => {
    pair.shared = runs.find_shared(prints[pair.first], prints[pair.second])
  })

  pairs
}
