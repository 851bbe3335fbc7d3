// Tells sound that an earlier episode has from sound that's playing for the first time.
import ./markers { Marker }
import ./ranks { Ranked, Ranking }
import ./recaps
import ./span { Span }

// This part of the whole's marker, or all of it, lists an earlier episode.
pub fn is_replay(part: Marker, whole: Ranked, file: Size, ranking: Ranking) -> Bool {
  part.others.any(other => is_earlier(other, file, whole, ranking))
}

// The spans of a marker that earlier episodes have anywhere, other than as a preview
pub fn replayed_in(whole: Ranked, file: Size, ranking: Ranking) -> List<Span> {
  claim every span in result { whole.marker.span.contains(span) }

  comparison = ranking.comparison
  earlier = comparison.matches[file].filter(it => is_earlier(it.other, file, whole, ranking))
  comparison.cuts.without_repeats(earlier.filter_map(it => it.within(whole.marker.span)))
    .filter(it => not recaps.is_preview(it.there, ranking.by_file[it.other].map(own => own.marker)))
    .map(it => it.here)
}

// A cut may be named after the episodes that follow its own, and doesn't replay those.
fn is_earlier(other: Size, file: Size, sound: Ranked, ranking: Ranking) -> Bool {
  other < file and first_cut_with(sound, other, ranking) <= first_cut_with(sound, file, ranking)
}

// The earliest of a file and those of its cuts that have a marker for this sound's theme
fn first_cut_with(sound: Ranked, file: Size, ranking: Ranking) -> Size {
  cuts = ranking.comparison.cuts.of(file)
  marked = cuts.filter(cut => ranking.by_file[cut].any(it => it.has_theme_of(sound)))
  min(file, marked.min() else file)
}
