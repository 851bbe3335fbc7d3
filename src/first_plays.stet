// Sound alone can't tell a scene that's replayed from a second theme. So whichever might be a scene
// is left to play the first time.
import ./candidates { Candidate }
import ./comparison { Comparison }
import ./cuts { Cuts }
import ./fingerprint { blank }
import ./markers { Marker }
import ./matches { max_drift, max_edge, seam }
import ./ranks { Ranked }
import ./recaps
import ./span { Span, merged }
import ./themes { Themed }

// All that a first play is judged by. Each list has an item for each file.
type Season { chosen: [List<Ranked>], comparison: read Comparison }
  claim @comparison.matches.size == @chosen.size and every file, own in @chosen {
    every whole in own {
      ranks.are_parts_of(whole.skip.marker, whole.core, file, @comparison)
    }
  }

spec fn outranks(rival: Ranked, own: Ranked) -> Bool {
  rival.skip.marker.kind == :intro
    and rival.skip.theme != own.skip.theme
    and (rival.episodes > own.episodes
      or (rival.episodes == own.episodes and rival.ticks > own.ticks))
}

// `part` is all or some of the whole's marker, and goes by its rank.
spec fn is_outranked_first_play(
  part: Marker,
  whole: Ranked,
  file: Size,
  chosen: [List<Ranked>],
) -> Bool {
  whole.skip.marker.kind == :intro
    and (every other in part.others { other > file })
    and 2 * (part.others + [file]).count(
      it => chosen.get(it) is some(own) and own.any(rival => outranks(rival, whole))
    ) > part.others.size + 1
}

spec fn is_never_left_out(marker: Marker, file: Size, cuts: Cuts) -> Bool {
  marker.kind == :credits
    or (cuts.of(file).is_empty() and any other in marker.others { other < file })
}

// Takes each file's markers, and returns what's skipped.
pub fn what_to_skip(skips: [List<Themed>], comparison: Comparison) -> List<List<Themed>> {
  require comparison.file_count() == skips.size
  claim result.size == skips.size

  // What's kept is a marker that was chosen, or a part of one that's allowed in its own right.
  claim every file, kept in result {
    every skip in kept {
      skips[file].has(skip) or markers.is_allowed(skip.marker, file, comparison)
    }
      and if markers.are_apart(themes.markers_of(skips[file])) {
        markers.are_apart(themes.markers_of(kept))
      }
  }

  // Credits keep their markers, and so does a replay in a file with no other cuts.
  claim every file, own in skips {
    every skip in own {
      if is_never_left_out(skip.marker, file, comparison.cuts) { result[file].has(skip) }
    }
  }

  // No intro is skipped where it first plays, if more than half of its episodes outrank it.
  claim every file, kept in result {
    chosen = ranks.rank_all(skips, comparison)
    every skip in kept {
      any whole in chosen[file] {
        whole.skip.marker.span.contains(skip.marker.span)
          and not is_outranked_first_play(skip.marker, whole, file, chosen)
      }
    }
  }

  chosen = ranks.rank_all(skips, comparison)
  season = Season { chosen, comparison }
  List.filled_by(skips.size, file => season.skips_of(file))
}

// Returns what's skipped of a file's markers. Each is judged by all that were chosen, including any
// that are left out.
fn Season.skips_of(self, file: Size) -> List<Themed> {
  require file < @chosen.size
  claim every whole in @chosen[file] {
    if is_never_left_out(whole.skip.marker, file, @comparison.cuts) { result.has(whole.skip) }
  }

  claim every skip in result {
    any whole in @chosen[file] { @may_skip(skip, whole, file) }
  }

  claim if markers.are_apart(@chosen[file].map(it => it.skip.marker)) {
    markers.are_apart(themes.markers_of(result))
  }

  var skips = List<Themed>()
  for index, whole in @chosen[file] {
    invariant every skip in skips {
      any i in 0..index { @may_skip(skip, @chosen[file][i], file) }
    }

    invariant every i in 0..index {
      if is_never_left_out(@chosen[file][i].skip.marker, file, @comparison.cuts) {
        skips.has(@chosen[file][i].skip)
      }
    }

    invariant if markers.are_apart(@chosen[file].map(it => it.skip.marker)) {
      markers.are_apart(themes.markers_of(skips))
    }

    skips.append(@skipped_parts(whole, file))
  }

  skips
}

spec fn Season.may_skip(self, part: Themed, whole: Ranked, file: Size) -> Bool {
  require file < @chosen.size

  whole.skip.marker.span.contains(part.marker.span)
    and (part == whole.skip or markers.is_allowed(part.marker, file, @comparison))
    and not is_outranked_first_play(part.marker, whole, file, @chosen)
}

fn Season.skipped_parts(self, whole: Ranked, file: Size) -> List<Themed> {
  proved require file < @chosen.size and @chosen[file].has(whole)
  claim if is_never_left_out(whole.skip.marker, file, @comparison.cuts) { result == [whole.skip] }
  claim every skip in result { @may_skip(skip, whole, file) }
  claim markers.are_apart(themes.markers_of(result))

  if whole.skip.marker.kind != :intro or @is_replay(whole.skip, file) { return [whole.skip] }

  @without_joined(whole, file)
    .map(marker => Themed { ..whole.skip, marker })
    .filter(part => @is_replay(part, file) or not @is_outranked_in_a_cut(part.marker, whole, file))
}

// Leaves out what first plays here, if it's joined to commoner sound. The rest of the marker is its
// core, and whatever it replays.
fn Season.without_joined(self, whole: Ranked, file: Size) -> List<Marker> {
  proved require file < @chosen.size and @chosen[file].has(whole)
  claim ranks.are_parts_of(whole.skip.marker, result, file, @comparison)

  marker = whole.skip.marker
  core = whole.core.filter(piece => not @is_joined_to_better(piece, whole, file))
  replayed = @replayed_in(whole.skip, file)
  if replayed.is_empty() { return core }

  parts = merged(replayed + core.map(it => it.span), gap => @is_only_edges(gap, file))
  if parts is [only] and matches.is_nearly_all(only, marker.span) { return [marker] }

  narrowed_to(marker, parts, file, @comparison)
}

// Returns a marker, with its own count, for each of these parts of one that's long enough.
fn narrowed_to(marker: Marker, parts: [Span], file: Size, comparison: Comparison) -> List<Marker> {
  proved require every part in parts { marker.span.contains(part) }
  claim ranks.are_parts_of(marker, result, file, comparison)

  proposed = parts.map(span => {
    candidate = Candidate { kind: marker.kind, span, episodes: marker.others.size + 1 }
    candidate.tightened(candidates.find_within(span, marker.kind, file, comparison))
  })

  markers.fit(proposed, file, comparison)
}

// The parts of a marker that earlier episodes have, other than as a preview
fn Season.replayed_in(self, skip: Themed, file: Size) -> List<Span> {
  claim every span in result { skip.marker.span.contains(span) }

  earlier = @comparison.matches[file].filter(it => @is_earlier(it.other, file, skip))
  @comparison.cuts.without_repeats(earlier.filter_map(it => it.within(skip.marker.span)))
    .filter(it => not recaps.is_preview(it.there, @chosen[it.other].map(own => own.skip.marker)))
    .map(it => it.here)
}

// This gap between two matches is just what they leave out of their own sound, and any pause.
fn Season.is_only_edges(self, gap: Span, file: Size) -> Bool {
  @comparison.prints[file][gap.start..gap.end].count(moment => moment != blank) <= seam + max_edge
}

// Some episode has this piece joined to other sound that outranks it.
fn Season.is_joined_to_better(self, piece: Marker, whole: Ranked, file: Size) -> Bool {
  // That sound has no marker here if it lost its place to this one.
  if overlaps_commoner(piece, file, @comparison) { return true }

  var places = piece.places(@comparison.matches[file])
  places[file] = [piece.span]

  places.any((other, spans) => @chosen[other].any(rival => {
    theirs = rival.skip.marker
    if theirs.kind != :intro or rival.rank() <= whole.rank() { return false }
    if spans.any(span => rival.core.any(it => it.span.overlaps(span))) { return false }
    if spans.any(span => theirs.span.overlaps(span)) { return true }

    // Different sounds only get one number by being joined, perhaps through a third.
    rival.episodes > whole.episodes
      and (rival.skip.theme == whole.skip.theme
        or spans.any(span => @is_direct_cut(span, theirs.span, other)))
  }))
}

// The piece runs into sound that's in more episodes, and is long enough for a marker.
fn overlaps_commoner(piece: Marker, file: Size, comparison: Comparison) -> Bool {
  span = piece.span
  candidates.find(piece.kind, comparison.matches[file], comparison).any(it => {
    is_partly_over =
      it.span.overlaps(span) and not it.span.contains(span) and not span.contains(it.span)
    is_partly_over and it.episodes > piece.others.size + 1
  })
}

// One sound follows the other in this file, with no pause or other sound between.
fn Season.is_direct_cut(self, a: Span, b: Span, file: Size) -> Bool {
  between = @comparison.prints[file][min(a.end, b.end)..max(a.start, b.start)]
  between.size <= seam + max_drift and not between.has(blank)
}

fn Season.is_replay(self, skip: Themed, file: Size) -> Bool {
  skip.marker.others.any(other => @is_earlier(other, file, skip))
}

// A cut may be named after the episodes that follow its own, and doesn't replay those.
fn Season.is_earlier(self, other: Size, file: Size, skip: Themed) -> Bool {
  other < file and @first_cut_with(skip, other) <= @first_cut_with(skip, file)
}

// The earliest of a file and those of its cuts that have a marker for this theme
fn Season.first_cut_with(self, skip: Themed, file: Size) -> Size {
  marked =
    @comparison.cuts.of(file).filter(cut => @chosen[cut].any(it => is_same_theme(it.skip, skip)))
  min(file, marked.min() else file)
}

// A double episode can make the counts differ between cuts, so any of them may decide.
fn Season.is_outranked_in_a_cut(self, part: Marker, whole: Ranked, file: Size) -> Bool {
  claim if is_outranked_first_play(part, whole, file, @chosen) { result }

  @is_outranked(part, whole, file) or @comparison.cuts.of(file).any(cut => {
    @chosen[cut].any(it => {
      is_same_theme(it.skip, whole.skip) and @is_outranked(it.skip.marker, it, cut)
    })
  })
}

// More than half of this part's episodes have an intro that outranks its marker, in one of their
// cuts.
fn Season.is_outranked(self, part: Marker, whole: Ranked, file: Size) -> Bool {
  claim if is_outranked_first_play(part, whole, file, @chosen) { result }

  episodes = part.others + [file]
  with_rival = episodes.count(it => {
    has_rival(whole, @chosen[it])
      or @comparison.cuts.of(it).any(cut => has_rival(whole, @chosen[cut]))
  })

  2 * with_rival > episodes.size
}

fn has_rival(own: Ranked, chosen: [Ranked]) -> Bool {
  chosen.any(it => {
    it.skip.marker.kind == :intro and it.skip.theme != own.skip.theme and it.rank() > own.rank()
  })
}

fn is_same_theme(a: Themed, b: Themed) -> Bool {
  a.marker.kind == b.marker.kind and a.theme == b.theme
}
