// Sound alone can't tell a scene that's replayed from a second theme. So whichever might be a scene
// is left to play the first time. Two rules say which that is, in joins.stet and outranking.stet.
import ./comparison { Comparison }
import ./cuts { Cuts }
import ./joins
import ./markers { Marker }
import ./outranking { is_outranked_first_play }
import ./ranks { Ranked, Ranking }
import ./replays
import ./themes { Themed }

spec fn is_never_left_out(marker: Marker, file: Size, cuts: Cuts) -> Bool {
  marker.kind == :credits
    or (cuts.of(file).is_empty() and any other in marker.others { other < file })
}

// Takes each file's markers. Each is skipped whole, in parts or not at all.
pub fn what_to_skip(chosen: [List<Themed>], comparison: Comparison) -> List<List<Themed>> {
  require chosen.size == comparison.file_count()
  claim result.size == chosen.size

  // What's skipped is a marker that was chosen, or a part of one that's allowed in its own right.
  claim every file, skips in result {
    every skip in skips {
      chosen[file].has(skip) or markers.is_allowed(skip.marker, file, comparison)
    }
      and if markers.are_apart(themes.markers_of(chosen[file])) {
        markers.are_apart(themes.markers_of(skips))
      }
  }

  // Credits keep their markers, and so does a replay in a file with no other cuts.
  claim every file, own in chosen {
    every whole in own {
      if is_never_left_out(whole.marker, file, comparison.cuts) { result[file].has(whole) }
    }
  }

  // No intro is skipped where it first plays, if more than half of its episodes outrank it.
  claim every file, skips in result {
    ranked = Ranking(chosen, comparison).by_file
    every skip in skips {
      any whole in ranked[file] {
        whole.marker.span.contains(skip.marker.span)
          and not is_outranked_first_play(skip.marker, whole, file, ranked)
      }
    }
  }

  ranking = Ranking(chosen, comparison)
  List.filled_by(chosen.size, file => skips_of(file, ranking))
}

spec fn may_skip(part: Themed, whole: Ranked, file: Size, ranking: Ranking) -> Bool {
  whole.marker.span.contains(part.marker.span)
    and (part == whole.themed() or markers.is_allowed(part.marker, file, ranking.comparison))
    and not is_outranked_first_play(part.marker, whole, file, ranking.by_file)
}

// Returns what's skipped of a file's markers. Each is judged by all that were chosen, including any
// that are left out.
fn skips_of(file: Size, ranking: Ranking) -> List<Themed> {
  require file < ranking.by_file.size
  claim every whole in ranking.by_file[file] {
    if is_never_left_out(whole.marker, file, ranking.comparison.cuts) { result.has(whole.themed()) }
  }

  claim every skip in result {
    any whole in ranking.by_file[file] { may_skip(skip, whole, file, ranking) }
  }

  claim if markers.are_apart(ranking.by_file[file].map(it => it.marker)) {
    markers.are_apart(themes.markers_of(result))
  }

  own = ranking.by_file[file]
  var skips = List<Themed>()
  for index, whole in own {
    invariant every skip in skips {
      any i in 0..index { may_skip(skip, own[i], file, ranking) }
    }

    invariant every i in 0..index {
      if is_never_left_out(own[i].marker, file, ranking.comparison.cuts) {
        skips.has(own[i].themed())
      }
    }

    invariant if markers.are_apart(own.map(it => it.marker)) {
      markers.are_apart(themes.markers_of(skips))
    }

    skips.append(skipped_parts(whole, file, ranking))
  }

  skips
}

// The rule for joined sound cuts a first play down, and the rule for outranking judges each part
// that's left.
fn skipped_parts(whole: Ranked, file: Size, ranking: Ranking) -> List<Themed> {
  proved require file < ranking.by_file.size and ranking.by_file[file].has(whole)
  claim if is_never_left_out(whole.marker, file, ranking.comparison.cuts) {
    result == [whole.themed()]
  }

  claim every skip in result { may_skip(skip, whole, file, ranking) }
  claim markers.are_apart(themes.markers_of(result))

  if whole.marker.kind != :intro or replays.is_replay(whole.marker, whole, file, ranking) {
    return [Themed { marker: whole.marker, theme: whole.theme }]
  }

  joins.without_joined(whole, file, ranking)
    .filter(
      part => replays.is_replay(part, whole, file, ranking)
        or not outranking.is_outranked(part, whole, file, ranking)
    )
    .map(marker => Themed { marker, theme: whole.theme })
}
