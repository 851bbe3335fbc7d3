// Sound alone can't tell a scene that's replayed from a second theme. So whichever might be a scene
// is left to play the first time.
import parallel
import ./cuts { Cuts }
import ./fingerprint { Fingerprint, blank }
import ./markers { Marker, Rules }
import ./matches { Match, max_drift, max_edge, seam }
import ./ranks { Ranked }
import ./recaps
import ./span { Span, merged }
import ./themes { Skip }

// All that a first play is judged by. Each list has an item for each file.
type Season {
  chosen: [List<Ranked>],
  matches: [List<Match>],
  prints: [List<Fingerprint>],
  cuts: read Cuts,
  rules: Rules,
}

spec fn outranks(rival: Ranked, own: Ranked) -> Bool {
  rival.skip.marker.kind == :intro
    and rival.skip.theme != own.skip.theme
    and (rival.episodes > own.episodes
      or (rival.episodes == own.episodes and rival.ticks > own.ticks))
}

// Takes each file's markers, matches and fingerprints, and returns what's skipped.
pub fn leave_out(
  skips: [List<Skip>],
  matches: [List<Match>],
  prints: [List<Fingerprint>],
  cuts: Cuts,
  rules: Rules,
) -> List<List<Skip>> {
  claim result.size == skips.size

  chosen = parallel.filled_by(skips.size, file => {
    skips[file].map(skip => Ranked(skip, matches[file], skips.size, cuts, rules))
  })

  season = Season { chosen, matches, prints, cuts, rules }
  List.filled_by(skips.size, file => season.skips_of(file))
}

// Returns what's skipped of a file's markers. Each is judged by all that were chosen, including any
// that are left out.
fn Season.skips_of(self, file: Size) -> List<Skip> {
  // Credits keep their markers, and so does a replay in a file with no other cuts.
  claim every whole in @chosen[file] {
    marker = whole.skip.marker
    if marker.kind == :credits
        or (@cuts.of(file).is_empty() and any other in marker.others { other < file }) {
      result.has(whole.skip)
    }
  }

  // No intro is skipped where it first plays, if more than half of its episodes outrank it.
  claim every skip in result {
    others = skip.marker.others
    if skip.marker.kind == :intro and every other in others { other > file } {
      any whole in @chosen[file] {
        whole.skip.marker.span.contains(skip.marker.span)
          and 2 * (others + [file]).count(it => @chosen[it].any(rival => outranks(rival, whole)))
            <= others.size + 1
      }
    }
  }

  @chosen[file].flat_map(whole => @skipped_parts(whole, file))
}

fn Season.skipped_parts(self, whole: Ranked, file: Size) -> List<Skip> {
  if whole.skip.marker.kind != :intro or @is_replay(whole.skip, file) { return [whole.skip] }

  @without_joined(whole, file)
    .map(marker => Skip { ..whole.skip, marker })
    .filter(part => @is_replay(part, file) or not @is_outranked_in_a_cut(part.marker, whole, file))
}

// Leaves out what first plays here, if it's joined to commoner sound. The rest of the marker is its
// core, and whatever it replays.
fn Season.without_joined(self, whole: Ranked, file: Size) -> List<Marker> {
  marker = whole.skip.marker
  core = whole.core.filter(piece => not @is_joined_to_better(piece, whole, file))
  replayed = @replayed_in(whole.skip, file)
  if replayed.is_empty() { return core }

  parts = merged(replayed + core.map(it => it.span), gap => @is_only_edges(gap, file))
  if parts is [only] and matches.is_nearly_all(only, marker.span) { return [marker] }

  marker.narrowed_to(parts, @matches[file], @chosen.size, @cuts, @rules)
}

// The parts of a marker that earlier episodes have, other than as a preview
fn Season.replayed_in(self, skip: Skip, file: Size) -> List<Span> {
  earlier = @matches[file].filter(it => @is_earlier(it.other, file, skip))
  @cuts.without_repeats(earlier.filter_map(it => it.within(skip.marker.span)))
    .filter(it => not recaps.is_preview(it.there, @chosen[it.other].map(own => own.skip.marker)))
    .map(it => it.here)
}

// This gap between two matches is just what they leave out of their own sound, and any pause.
fn Season.is_only_edges(self, gap: Span, file: Size) -> Bool {
  @prints[file][gap.start..gap.end].count(moment => moment != blank) <= seam + max_edge
}

// Some episode has this piece joined to other sound that outranks it.
fn Season.is_joined_to_better(self, piece: Marker, whole: Ranked, file: Size) -> Bool {
  // That sound has no marker here if it lost its place to this one.
  if piece.overlaps_commoner(@matches[file], @chosen.size, @cuts, @rules) { return true }

  var places = piece.places(@matches[file])
  places[file] = [piece.span]

  places.any((other, spans) => @chosen[other].any(rival => {
    theirs = rival.skip.marker
    if theirs.kind != :intro or rival.rank() <= whole.rank() { return false }
    if spans.any(span => rival.core.any(it => it.span.overlaps(span))) { return false }
    if spans.any(span => theirs.span.overlaps(span)) { return true }

    // Different sounds only get one number by being joined, perhaps through a third.
    rival.episodes > whole.episodes
      and (rival.skip.theme == whole.skip.theme
        or spans.any(span => @is_direct_cut(span, theirs.span, other)))
  }))
}

// One sound follows the other in this file, with no pause or other sound between.
fn Season.is_direct_cut(self, a: Span, b: Span, file: Size) -> Bool {
  between = @prints[file][min(a.end, b.end)..max(a.start, b.start)]
  between.size <= seam + max_drift and not between.has(blank)
}

fn Season.is_replay(self, skip: Skip, file: Size) -> Bool {
  skip.marker.others.any(other => @is_earlier(other, file, skip))
}

// A cut may be named after the episodes that follow its own, and doesn't replay those.
fn Season.is_earlier(self, other: Size, file: Size, skip: Skip) -> Bool {
  other < file and @first_cut_with(skip, other) <= @first_cut_with(skip, file)
}

// The earliest of a file and those of its cuts that have a marker for this theme
fn Season.first_cut_with(self, skip: Skip, file: Size) -> Size {
  marked = @cuts.of(file).filter(cut => @chosen[cut].any(it => is_same_theme(it.skip, skip)))
  min(file, marked.min() else file)
}

// A double episode can make the counts differ between cuts, so any of them may decide.
fn Season.is_outranked_in_a_cut(self, part: Marker, whole: Ranked, file: Size) -> Bool {
  @is_outranked(part, whole, file) or @cuts.of(file).any(cut => {
    @chosen[cut].any(it => {
      is_same_theme(it.skip, whole.skip) and @is_outranked(it.skip.marker, it, cut)
    })
  })
}

// More than half of this part's episodes have an intro that outranks its marker, in one of their
// cuts.
fn Season.is_outranked(self, part: Marker, whole: Ranked, file: Size) -> Bool {
  episodes = part.others + [file]
  with_rival = episodes.count(it => {
    has_rival(whole, @chosen[it]) or @cuts.of(it).any(cut => has_rival(whole, @chosen[cut]))
  })

  2 * with_rival > episodes.size
}

fn has_rival(own: Ranked, chosen: [Ranked]) -> Bool {
  chosen.any(it => {
    it.skip.marker.kind == :intro and it.skip.theme != own.skip.theme and it.rank() > own.rank()
  })
}

fn is_same_theme(a: Skip, b: Skip) -> Bool { a.marker.kind == b.marker.kind and a.theme == b.theme }
