// The rule for joined sound: a first play isn't skipped if it's joined to sound that ranks higher.
import ./candidates { Candidate }
import ./comparison { Comparison }
import ./fingerprint { Fingerprint, blank }
import ./markers { Marker }
import ./matches { is_nearly_all, max_drift, max_edge, seam }
import ./ranks { Ranked, Ranking }
import ./replays
import ./span { Span, merged }

// Returns what's left of a marker that lists no earlier episode. That's whatever it replays, and
// each piece of its core that isn't joined to better sound.
pub fn without_joined(whole: Ranked, file: Size, ranking: Ranking) -> List<Marker> {
  proved require file < ranking.by_file.size and ranking.by_file[file].has(whole)
  claim ranks.are_parts_of(whole.marker, result, file, ranking.comparison)

  core = whole.core.filter(piece => not is_joined_to_better(piece, whole, file, ranking))
  replayed = replays.replayed_in(whole, file, ranking)
  if replayed.is_empty() { return core }

  moments = ranking.comparison.prints[file]
  parts = merged(replayed + core.map(it => it.span), gap => is_only_edges(gap, moments))
  if parts is [only] and is_nearly_all(only, whole.marker.span) { return [whole.marker] }

  narrowed_to(whole.marker, parts, file, ranking.comparison)
}

// This gap between two matches is just what they leave out of their own sound, and any pause.
fn is_only_edges(gap: Span, moments: [Fingerprint]) -> Bool {
  moments[gap.start..gap.end].count(moment => moment != blank) <= seam + max_edge
}

// Returns a marker, with its own count, for each of these parts of one that's long enough.
fn narrowed_to(marker: Marker, parts: [Span], file: Size, comparison: Comparison) -> List<Marker> {
  proved require every part in parts { marker.span.contains(part) }
  claim ranks.are_parts_of(marker, result, file, comparison)

  proposed = parts.map(span => {
    candidate = Candidate { kind: marker.kind, span, episodes: marker.others.size + 1 }
    candidate.tightened(candidates.find_within(span, marker.kind, file, comparison))
  })

  markers.fit(proposed, file, comparison)
}

// The better sound may have no marker in this file, or may have one in any file that has the piece.
fn is_joined_to_better(piece: Marker, whole: Ranked, file: Size, ranking: Ranking) -> Bool {
  comparison = ranking.comparison
  if runs_into_commoner(piece, file, comparison) { return true }

  var places = piece.places(comparison.matches[file])
  places[file] = [piece.span]

  places.any((other, spans) => ranking.by_file[other].any(rival => {
    is_better_sound(rival, whole, spans)
      and is_joined(rival, whole, spans, comparison.prints[other])
  }))
}

// The piece is partly over sound that's in more episodes, and is long enough for a marker. That
// sound has none here if it lost its place to this one.
fn runs_into_commoner(piece: Marker, file: Size, comparison: Comparison) -> Bool {
  span = piece.span
  candidates.find(piece.kind, comparison.matches[file], comparison).any(it => {
    is_partly_over =
      it.span.overlaps(span) and not it.span.contains(span) and not span.contains(it.span)
    is_partly_over and it.episodes > piece.others.size + 1
  })
}

// The rival is an intro that ranks higher, and not because of the piece itself. `places` is where
// the rival's file has the piece.
fn is_better_sound(rival: Ranked, whole: Ranked, places: [Span]) -> Bool {
  rival.marker.kind == :intro
    and rival.rank() > whole.rank()
    and not places.any(place => rival.core.any(it => it.span.overlaps(place)))
}

// There are three kinds of join. Only the first counts for a rival that's in just as many episodes.
fn is_joined(rival: Ranked, whole: Ranked, places: [Span], moments: [Fingerprint]) -> Bool {
  if is_under_one_marker(rival, places) { return true }

  rival.episodes > whole.episodes
    and (has_same_number(rival, whole)
      or places.any(place => is_direct_cut(place, rival.marker.span, moments)))
}

// The rival's marker runs on over the piece.
fn is_under_one_marker(rival: Ranked, places: [Span]) -> Bool {
  places.any(place => rival.marker.span.overlaps(place))
}

// Different sounds only get one theme number by being joined somewhere, perhaps through a third.
fn has_same_number(rival: Ranked, whole: Ranked) -> Bool { rival.theme == whole.theme }

// One sound follows the other, with no pause or other sound between. The two mustn't overlap.
fn is_direct_cut(a: Span, b: Span, moments: [Fingerprint]) -> Bool {
  between = moments[min(a.end, b.end)..max(a.start, b.start)]
  between.size <= seam + max_drift and not between.has(blank)
}
