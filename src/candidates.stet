// The spans of an episode that could become markers.
import ./comparison { Comparison }
import ./matches { Kind, Match, is_nearly_all, max_edge }
import ./span { Span }

// A span, and how many episodes have all of it, counting this one
pub data Candidate { kind: Kind, span: Span, episodes: Int }

spec fn reaches(end: Int, matches: [Match]) -> Bool {
  any found in matches { end <= found.here.end }
}

// It starts no sooner than the first of the matches, and ends no later than the last.
spec fn is_among(span: Span, matches: [Match]) -> Bool {
  (any found in matches { found.here.start <= span.start }) and reaches(span.end, matches)
}

// From the start of each match, finds how far 1, 2, 3 or more of the other episodes all go on.
pub fn find(kind: Kind, matches: [Match], comparison: Comparison) -> List<Candidate> {
  claim if matches.is_empty() { result.is_empty() }
  claim every candidate in result { is_among(candidate.span, matches) }

  Comparison { cuts, rules, .. } = comparison
  long = cuts.without_repeats(
    matches.filter(it => it.kind == kind and it.here.size() >= rules.min_ticks)
  )
  files = List.filled_by(comparison.file_count(), file => Size(file))

  var candidates = List<Candidate>(), furthest_ends = List.filled(files.size, 0)
  for group in long.sorted_by(it => it.here.start).chunks_by(it => it.here.start) {
    invariant every end in furthest_ends { end == 0 or reaches(end, matches) }

    prove every found in group { matches.has(found) }
    for found in group {
      furthest_ends[found.other] = max(furthest_ends[found.other], found.here.end)
    }

    start = group[0].here.start
    for rank, other in cuts.distinct(files.sorted_by(it => -furthest_ends[it])) {
      invariant every candidate in candidates { is_among(candidate.span, matches) }

      (end, episodes) = (furthest_ends[other], rank + 2)
      if end - start >= rules.min_ticks and episodes >= rules.min_episodes {
        candidates.push(Candidate { kind, span: Span { start, end }, episodes })
      }
    }
  }

  candidates
}

// The same, for just this span of a file
pub fn find_within(span: Span, kind: Kind, file: Size, comparison: Comparison) -> List<Candidate> {
  claim every candidate in result { span.contains(candidate.span) }

  find(kind, comparison.matches[file].filter_map(it => it.within(span)), comparison)
}

// How likely this is to be the main theme. Length counts twice, so that a short logo in every
// episode doesn't outweigh a theme that only has part of the season.
pub fn Candidate.weight(self) -> Int { @span.size() * @span.size() * @episodes }

// Gives up as much as a second at each end, if that brings in more episodes.
pub fn Candidate.tightened(self, by_start: [Candidate]) -> Candidate {
  claim @span.contains(result.span)

  low = by_start.partition_point(it => it.span.start < @span.start)
  high = by_start.partition_point(it => it.span.start <= @span.start + max_edge)

  var best = self
  for other in by_start[low..high] {
    is_near = is_nearly_all(other.span, @span)
    if is_near and (other.episodes, other.span.size()) > (best.episodes, best.span.size()) {
      best = other
    }
  }

  best
}
