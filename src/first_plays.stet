// Sound alone can't tell a scene that's replayed from a second theme. So whichever might be a scene
// is left to play the first time.
import ./cuts { Cuts }
import ./markers
import ./themes { Skip }

spec fn outranks(rival: Skip, skip: Skip) -> Bool {
  (theirs, ours) = (rival.marker, skip.marker)
  theirs.kind == :intro
    and rival.theme != skip.theme
    and (theirs.others.size > ours.others.size
      or (theirs.others.size == ours.others.size
        and theirs.span.end - theirs.span.start > ours.span.end - ours.span.start))
}

// Takes each episode's markers, and judges them all before any is left out.
pub fn leave_out(season: [List<Skip>], cuts: Cuts) -> List<List<Skip>> {
  claim result.size == season.size
  claim every file, kept in result {
    every skip in kept { season[file].has(skip) }
      and if markers.are_apart(themes.markers_of(season[file])) {
        markers.are_apart(themes.markers_of(kept))
      }
  }

  // Credits keep their markers, and so does a replay in a file with no other cuts.
  claim every file, skips in season {
    every skip in skips {
      if skip.marker.kind == :credits
          or (cuts.of(file).is_empty() and any other in skip.marker.others { other < file }) {
        result[file].has(skip)
      }
    }
  }

  // No intro is skipped where it first plays, if more than half of its episodes outrank it.
  claim every file, kept in result {
    every skip in kept {
      others = skip.marker.others
      if skip.marker.kind == :intro and every other in others { other > file } {
        2 * (others + [file]).count(it => season[it].any(rival => outranks(rival, skip)))
          <= others.size + 1
      }
    }
  }

  List.filled_by(season.size, file => {
    season[file].filter(skip => not is_first_play(skip, file, season, cuts))
  })
}

fn is_first_play(skip: Skip, file: Size, season: [List<Skip>], cuts: Cuts) -> Bool {
  if skip.marker.kind != :intro or is_replay(skip, file, season, cuts) { return false }

  // A double episode can make the counts differ between cuts, so any of them may decide.
  is_outranked(skip, file, season, cuts) or cuts.of(file).any(cut => {
    season[cut].any(it => is_same_theme(it, skip) and is_outranked(it, cut, season, cuts))
  })
}

// A cut may be named after the episodes that follow its own, and doesn't replay those.
fn is_replay(skip: Skip, file: Size, season: [List<Skip>], cuts: Cuts) -> Bool {
  place = first_cut_with(skip, file, season, cuts)
  skip.marker.others.any(it => it < file and first_cut_with(skip, it, season, cuts) <= place)
}

// The earliest of a file and those of its cuts that have a marker for this theme
fn first_cut_with(skip: Skip, file: Size, season: [List<Skip>], cuts: Cuts) -> Size {
  marked = cuts.of(file).filter(cut => season[cut].any(it => is_same_theme(it, skip)))
  min(file, marked.min() else file)
}

// More than half of the marker's episodes have an intro that outranks it, in one of their cuts.
fn is_outranked(skip: Skip, file: Size, season: [List<Skip>], cuts: Cuts) -> Bool {
  episodes = skip.marker.others + [file]
  with_rival = episodes.count(it => {
    has_rival(skip, season[it]) or cuts.of(it).any(cut => has_rival(skip, season[cut]))
  })

  2 * with_rival > episodes.size
}

fn has_rival(skip: Skip, skips: [Skip]) -> Bool {
  skips.any(it => it.marker.kind == :intro and it.theme != skip.theme and rank(it) > rank(skip))
}

fn rank(skip: Skip) -> (Size, Size) { (skip.marker.others.size, skip.marker.span.size()) }

fn is_same_theme(a: Skip, b: Skip) -> Bool { a.marker.kind == b.marker.kind and a.theme == b.theme }
