// Decides which parts of an episode may be skipped.
import ./candidates { Candidate }
import ./comparison { Comparison }
import ./matches { Kind, Match }
import ./span { Span }

pub data Marker {
  kind: Kind,
  span: Span,
  others: List<Size>,  // The other episodes that have all of this sound
}

// One unbroken match with the other episode covers the whole marker.
pub spec fn is_matched_in(other: Int, kind: Kind, span: Span, matches: [Match]) -> Bool {
  any found in matches {
    found.other == other
      and found.kind == kind
      and found.here.start <= span.start
      and span.end <= found.here.end
  }
}

// Enough different episodes each have the whole of the marker.
pub spec fn is_supported(marker: Marker, matches: [Match], min_episodes: Int) -> Bool {
  marker.others.size + 1 >= min_episodes
    and every other in marker.others { is_matched_in(other, marker.kind, marker.span, matches) }
    and every i in 1..marker.others.size { marker.others[i - 1] < marker.others[i] }
}

// Each marker is over before any later one starts.
pub spec fn are_apart(markers: [Marker]) -> Bool {
  every j in 0..markers.size {
    every i in 0..j { markers[i].span.end <= markers[j].span.start }
  }
}

// Enough episodes have this marker of the file's, none of them twice, and it's long enough.
pub spec fn is_allowed(marker: Marker, file: Size, comparison: Comparison) -> Bool {
  file < comparison.file_count()
    and is_supported(marker, comparison.matches[file], comparison.rules.min_episodes)
    and comparison.cuts.are_distinct(marker.others)
    and marker.span.end - marker.span.start >= comparison.rules.min_ticks
}

// Returns each file's markers.
//
// An episode with no theme has nothing to weigh a replayed scene against. Those that replay it
// usually do, so a marker is only kept if enough episodes chose its sound.
pub fn choose_all(comparison: Comparison) -> List<List<Marker>> {
  claim result.size == comparison.file_count()
  claim every file, own in result {
    are_apart(own) and every marker in own { is_allowed(marker, file, comparison) }
  }

  chosen = List.filled_by(comparison.file_count(), file => choose(file, comparison))
  List.filled_by(chosen.size, file => {
    chosen[file].filter(
      it => it.times_chosen(file, chosen, comparison) >= comparison.rules.min_episodes
    )
  })
}

// How many episodes have a marker on this sound, counting its own
fn Marker.times_chosen(self, file: Size, chosen: [List<Marker>], comparison: Comparison) -> Int {
  var others = List<Size>()
  for other, places in @places(comparison.matches[file]) {
    if places.any(there => chosen[other].any(it => it.span.overlaps(there))) { others.push(other) }
  }

  comparison.cuts.count(others.sorted()) + 1
}

// Where each other file has all of this sound
pub fn Marker.places(self, matches: [Match]) -> Map<Size, List<Span>> {
  var places = Map<Size, List<Span>>()
  for found in matches {
    if found.kind == @kind and found.here.contains(@span) {
      places.get_or_insert(found.other, []).push(found.place_of(@span))
    }
  }

  places
}

// Returns an episode's markers in order of time. Where two would overlap, the longer one wins.
fn choose(file: Size, comparison: Comparison) -> List<Marker> {
  require file < comparison.file_count()
  claim every marker in result { is_allowed(marker, file, comparison) }
  claim are_apart(result)
  claim if comparison.matches[file].is_empty() { result.is_empty() }

  fit(Kind.all.flat_map(kind => propose(kind, file, comparison)), file, comparison)
}

// A marker has to be in at least half as many episodes as this episode's main theme. Otherwise a
// scene that a few episodes replay would be marked too, and the few matches that reach furthest
// would decide the theme's edges.
fn propose(kind: Kind, file: Size, comparison: Comparison) -> List<Candidate> {
  require file < comparison.file_count()
  claim if comparison.matches[file].is_empty() { result.is_empty() }

  rules = comparison.rules
  found = candidates.find(kind, comparison.matches[file], comparison)
  recurring = found.filter(it => it.episodes >= rules.recurring_episodes())
  main_theme = recurring.max_by(it => it.weight()) else {
    // Any of these could be a recap, so only the likeliest is taken for the theme.
    likeliest = found.max_by(it => it.weight()) else return []
    return [likeliest]
  }

  quorum = max(main_theme.episodes.ceil_div(2), rules.recurring_episodes())
  recurring.filter(it => it.episodes == quorum).map(it => it.tightened(recurring))
}

// Every marker is made here, which checks its count and its length, and that it overlaps no longer
// one.
pub fn fit(candidates: [Candidate], file: Size, comparison: Comparison) -> List<Marker> {
  claim every marker in result { is_allowed(marker, file, comparison) }
  claim every marker in result {
    any candidate in candidates { candidate.span == marker.span }
  }

  claim are_apart(result)
  claim if candidates.is_empty() { result.is_empty() }

  rules = comparison.rules
  var markers = List<Marker>()
  for candidate in candidates.sorted_by(it => (-it.span.size(), it.span.start)) {
    place = free_place(markers, candidate.span) else continue
    marker = with_evidence(candidate, file, comparison)
    if marker.others.size + 1 >= rules.min_episodes and marker.span.size() >= rules.min_ticks {
      markers.insert(place, marker)
    }
  }

  markers
}

// Where a marker for this span would go, or none if it would overlap one that's there.
fn free_place(markers: [Marker], span: Span) -> Size? {
  proved require are_apart(markers)
  claim if result is some(place) {
    place <= markers.size
      and every i in 0..place { markers[i].span.end <= span.start }
      and every i in place..markers.size { span.end <= markers[i].span.start }
  }

  for place, marker in markers {
    if span.end <= marker.span.start { return place }
    if span.start < marker.span.end { return none }
  }

  markers.size
}

fn with_evidence(candidate: Candidate, file: Size, comparison: Comparison) -> Marker {
  require file < comparison.file_count()
  claim result.span == candidate.span
  claim is_supported(result, comparison.matches[file], result.others.size + 1)
  claim comparison.cuts.are_distinct(result.others)

  (kind, span, matches) = (candidate.kind, candidate.span, comparison.matches[file][..])
  var others = List<Size>()
  for other in 0..comparison.file_count() {
    invariant every earlier in others {
      earlier < other and is_matched_in(earlier, kind, span, matches)
    }

    if comparison.cuts.has_cut_among(other, others) { continue }
    if matches.any(it => it.other == other and it.kind == kind and it.here.contains(span)) {
      others.push(other)
    }
  }

  Marker { kind, span, others }
}
