// Compares every episode with every other, and puts together what's known about each.
import ./fingerprint { Fingerprint }
import ./markers { Marker, Rules }
import ./matches { Pair }
import ./runs

pub data Episode { markers: List<Marker> }

// Takes each episode's fingerprints, in the order of the season.
pub fn analyze(prints: [List<Fingerprint>], rules: Rules) -> List<Episode> {
  lengths: List<Size> = prints.map(moments => moments.size)
  found = matches.by_episode(compare_all(prints), lengths)
  found.map(own => Episode { markers: markers.choose(own, prints.size, rules) })
}

fn compare_all(prints: [List<Fingerprint>]) -> List<Pair> {
  var pairs = List<Pair>()
  for second in 0..prints.size {
    for first in 0..second { pairs.push(Pair { first, second, shared: [] }) }
  }

  pairs.parallel_each((_, edit pair) => {
    pair.shared = runs.find_shared(prints[pair.first], prints[pair.second])
  })

  pairs
}
