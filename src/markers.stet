// Decides which parts of an episode may be skipped.
import ./comparison { Comparison }
import ./matches { Kind, Match, is_nearly_all, max_edge }
import ./span { Span }

pub data Marker {
  kind: Kind,
  span: Span,
  others: List<Size>,  // The other episodes that have all of this sound
}

// One unbroken match with the other episode covers the whole marker.
pub spec fn is_matched_in(other: Int, kind: Kind, span: Span, matches: [Match]) -> Bool {
  any found in matches {
    found.other == other
      and found.kind == kind
      and found.here.start <= span.start
      and span.end <= found.here.end
  }
}

// Enough different episodes each have the whole of the marker.
pub spec fn is_supported(marker: Marker, matches: [Match], min_episodes: Int) -> Bool {
  marker.others.size + 1 >= min_episodes
    and every other in marker.others { is_matched_in(other, marker.kind, marker.span, matches) }
    and every i in 1..marker.others.size { marker.others[i - 1] < marker.others[i] }
}

// Each marker is over before any later one starts.
pub spec fn are_apart(markers: [Marker]) -> Bool {
  every j in 0..markers.size {
    every i in 0..j { markers[i].span.end <= markers[j].span.start }
  }
}

// Enough episodes have this marker of the file's, none of them twice, and it's long enough.
pub spec fn is_allowed(marker: Marker, file: Size, comparison: Comparison) -> Bool {
  file < comparison.file_count()
    and is_supported(marker, comparison.matches[file], comparison.rules.min_episodes)
    and comparison.cuts.are_distinct(marker.others)
    and marker.span.end - marker.span.start >= comparison.rules.min_ticks
}

// The parts are inside the whole, in order. Each is that very marker, or is allowed in its own
// right.
pub spec fn are_parts_of(
  whole: Marker,
  parts: [Marker],
  file: Size,
  comparison: Comparison,
) -> Bool {
  are_apart(parts) and every part in parts {
    whole.span.start <= part.span.start
      and part.span.end <= whole.span.end
      and (part == whole or is_allowed(part, file, comparison))
  }
}

// Returns each file's markers.
//
// An episode with no theme has nothing to weigh a replayed scene against. Those that replay it
// usually do, so a marker is only kept if enough episodes chose its sound.
pub fn choose_all(comparison: Comparison) -> List<List<Marker>> {
  claim result.size == comparison.file_count()
  claim every file, own in result {
    are_apart(own) and every marker in own { is_allowed(marker, file, comparison) }
  }

  chosen = List.filled_by(comparison.file_count(), file => choose(file, comparison))
  List.filled_by(chosen.size, file => {
    chosen[file].filter(
      it => it.times_chosen(file, chosen, comparison) >= comparison.rules.min_episodes
    )
  })
}

// How many episodes have a marker on this sound, counting its own
fn Marker.times_chosen(self, file: Size, chosen: [List<Marker>], comparison: Comparison) -> Int {
  var others = List<Size>()
  for other, places in @places(comparison.matches[file]) {
    if places.any(there => chosen[other].any(it => it.span.overlaps(there))) { others.push(other) }
  }

  comparison.cuts.count(others.sorted()) + 1
}

// Where each other file has all of this sound
pub fn Marker.places(self, matches: [Match]) -> Map<Size, List<Span>> {
  var places = Map<Size, List<Span>>()
  for found in matches {
    if found.kind == @kind and found.here.contains(@span) {
      places.get_or_insert(found.other, []).push(found.place_of(@span))
    }
  }

  places
}

// Returns an episode's markers in order of time. Where two would overlap, the longer one wins.
fn choose(file: Size, comparison: Comparison) -> List<Marker> {
  require file < comparison.file_count()
  claim every marker in result { is_allowed(marker, file, comparison) }
  claim are_apart(result)
  claim if comparison.matches[file].is_empty() { result.is_empty() }

  candidates = Kind.all.flat_map(kind => propose(kind, file, comparison))
  fit(candidates, file, comparison)
}

// Returns markers for the parts of this one that the most episodes have. That's all of it, unless
// a part that's long enough for a marker is in more.
pub fn Marker.commonest_parts(self, file: Size, comparison: Comparison) -> List<Marker> {
  claim are_parts_of(self, result, file, comparison)

  candidates = candidates_within(@span, @kind, file, comparison)
  most = candidates.map(it => it.episodes).max() else return [self]
  if most <= @others.size + 1 { return [self] }

  fit(candidates.filter(it => it.episodes == most), file, comparison)
}

// This runs into sound that's in more episodes, and is long enough for a marker.
pub fn Marker.overlaps_commoner(self, file: Size, comparison: Comparison) -> Bool {
  all_candidates(@kind, comparison.matches[file], comparison).any(it => {
    is_partly_over =
      it.span.overlaps(@span) and not it.span.contains(@span) and not @span.contains(it.span)
    is_partly_over and it.episodes > @others.size + 1
  })
}

// Returns a marker, with its own count, for each of these parts of this one that's long enough.
pub fn Marker.narrowed_to(self, parts: [Span], file: Size, comparison: Comparison) -> List<Marker> {
  proved require every part in parts { @span.contains(part) }
  claim are_parts_of(self, result, file, comparison)

  candidates = parts.map(span => {
    Candidate { kind: @kind, span, episodes: @others.size + 1 }.tightened(
      candidates_within(span, @kind, file, comparison)
    )
  })

  fit(candidates, file, comparison)
}

// Every marker is made here, which checks its count and its length, and that it overlaps no longer
// one.
fn fit(candidates: [Candidate], file: Size, comparison: Comparison) -> List<Marker> {
  claim every marker in result { is_allowed(marker, file, comparison) }
  claim every marker in result {
    any candidate in candidates { candidate.span == marker.span }
  }

  claim are_apart(result)
  claim if candidates.is_empty() { result.is_empty() }

  rules = comparison.rules
  var markers = List<Marker>()
  for candidate in candidates.sorted_by(it => (-it.span.size(), it.span.start)) {
    place = free_place(markers, candidate.span) else continue
    marker = with_evidence(candidate, file, comparison)
    if marker.others.size + 1 >= rules.min_episodes and marker.span.size() >= rules.min_ticks {
      markers.insert(place, marker)
    }
  }

  markers
}

// Where a marker for this span would go, or none if it would overlap one that's there.
fn free_place(markers: [Marker], span: Span) -> Size? {
  proved require are_apart(markers)
  claim if result is some(place) {
    place <= markers.size
      and every i in 0..place { markers[i].span.end <= span.start }
      and every i in place..markers.size { span.end <= markers[i].span.start }
  }

  for place, marker in markers {
    if span.end <= marker.span.start { return place }
    if span.start < marker.span.end { return none }
  }

  markers.size
}

fn with_evidence(candidate: Candidate, file: Size, comparison: Comparison) -> Marker {
  require file < comparison.file_count()
  claim result.span == candidate.span
  claim is_supported(result, comparison.matches[file], result.others.size + 1)
  claim comparison.cuts.are_distinct(result.others)

  (kind, span, matches) = (candidate.kind, candidate.span, comparison.matches[file][..])
  var others = List<Size>()
  for other in 0..comparison.file_count() {
    invariant every earlier in others {
      earlier < other and is_matched_in(earlier, kind, span, matches)
    }

    if comparison.cuts.has_cut_among(other, others) { continue }
    if matches.any(it => it.other == other and it.kind == kind and it.here.contains(span)) {
      others.push(other)
    }
  }

  Marker { kind, span, others }
}

// A span, and how many episodes have all of it, counting this one
type Candidate { kind: Kind, span: Span, episodes: Int }

// How likely this is to be the main theme. Length counts twice, so that a short logo in every
// episode doesn't outweigh a theme that only has part of the season.
fn Candidate.weight(self) -> Int { @span.size() * @span.size() * @episodes }

// A marker has to be in at least half as many episodes as this episode's main theme. Otherwise a
// scene that a few episodes replay would be marked too, and the few matches that reach furthest
// would decide the theme's edges.
fn propose(kind: Kind, file: Size, comparison: Comparison) -> List<Candidate> {
  require file < comparison.file_count()
  claim if comparison.matches[file].is_empty() { result.is_empty() }

  rules = comparison.rules
  candidates = all_candidates(kind, comparison.matches[file], comparison)
  recurring = candidates.filter(it => it.episodes >= rules.recurring_episodes())
  main_theme = recurring.max_by(it => it.weight()) else {
    // Any of these could be a recap, so only the likeliest is taken for the theme.
    likeliest = candidates.max_by(it => it.weight()) else return []
    return [likeliest]
  }

  quorum = max(main_theme.episodes.ceil_div(2), rules.recurring_episodes())
  recurring.filter(it => it.episodes == quorum).map(it => it.tightened(recurring))
}

// Gives up as much as a second at each end, if that brings in more episodes.
fn Candidate.tightened(self, by_start: [Candidate]) -> Candidate {
  claim @span.contains(result.span)

  low = by_start.partition_point(it => it.span.start < @span.start)
  high = by_start.partition_point(it => it.span.start <= @span.start + max_edge)

  var best = self
  for other in by_start[low..high] {
    is_near = is_nearly_all(other.span, @span)
    if is_near and (other.episodes, other.span.size()) > (best.episodes, best.span.size()) {
      best = other
    }
  }

  best
}

fn candidates_within(
  span: Span,
  kind: Kind,
  file: Size,
  comparison: Comparison,
) -> List<Candidate> {
  claim every candidate in result { span.contains(candidate.span) }

  all_candidates(kind, comparison.matches[file].filter_map(it => it.within(span)), comparison)
}

spec fn reaches(end: Int, matches: [Match]) -> Bool {
  any found in matches { end <= found.here.end }
}

// It starts no sooner than the first of the matches, and ends no later than the last.
spec fn is_among(span: Span, matches: [Match]) -> Bool {
  (any found in matches { found.here.start <= span.start }) and reaches(span.end, matches)
}

// From the start of each match, finds how far 1, 2, 3 or more of the other episodes all go on.
fn all_candidates(kind: Kind, matches: [Match], comparison: Comparison) -> List<Candidate> {
  claim if matches.is_empty() { result.is_empty() }
  claim every candidate in result { is_among(candidate.span, matches) }

  Comparison { cuts, rules, .. } = comparison
  long = cuts.without_repeats(
    matches.filter(it => it.kind == kind and it.here.size() >= rules.min_ticks)
  )
  files = List.filled_by(comparison.file_count(), file => Size(file))

  var candidates = List<Candidate>(), furthest_ends = List.filled(files.size, 0)
  for group in long.sorted_by(it => it.here.start).chunks_by(it => it.here.start) {
    invariant every end in furthest_ends { end == 0 or reaches(end, matches) }

    prove every found in group { matches.has(found) }
    for found in group {
      furthest_ends[found.other] = max(furthest_ends[found.other], found.here.end)
    }

    start = group[0].here.start
    for rank, other in cuts.distinct(files.sorted_by(it => -furthest_ends[it])) {
      invariant every candidate in candidates { is_among(candidate.span, matches) }

      (end, episodes) = (furthest_ends[other], rank + 2)
      if end - start >= rules.min_ticks and episodes >= rules.min_episodes {
        candidates.push(Candidate { kind, span: Span { start, end }, episodes })
      }
    }
  }

  candidates
}
