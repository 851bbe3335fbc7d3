// The rule for outranking: a first play isn't skipped if more than half of its episodes have an
// intro of another theme that ranks higher.
import ./markers { Marker }
import ./ranks { Ranked, Ranking }

spec fn outranks(rival: Ranked, own: Ranked) -> Bool {
  rival.marker.kind == :intro
    and rival.theme != own.theme
    and (rival.episodes > own.episodes
      or (rival.episodes == own.episodes and rival.ticks > own.ticks))
}

// `part` is all or some of the whole's marker, and goes by its rank.
pub spec fn is_outranked_first_play(
  part: Marker,
  whole: Ranked,
  file: Size,
  ranked: [List<Ranked>],
) -> Bool {
  whole.marker.kind == :intro
    and (every other in part.others { other > file })
    and 2 * (part.others + [file]).count(
      it => ranked.get(it) is some(own) and own.any(rival => outranks(rival, whole))
    ) > part.others.size + 1
}

// A double episode can make the counts differ between cuts, so any of them may decide.
pub fn is_outranked(part: Marker, whole: Ranked, file: Size, ranking: Ranking) -> Bool {
  claim if is_outranked_first_play(part, whole, file, ranking.by_file) { result }

  most_have_rival(part, whole, file, ranking) or ranking.comparison.cuts.of(file).any(cut => {
    ranking.by_file[cut].any(
      it => it.has_theme_of(whole) and most_have_rival(it.marker, it, cut, ranking)
    )
  })
}

// More than half of this part's episodes have a rival to the whole, in one of their cuts.
fn most_have_rival(part: Marker, whole: Ranked, file: Size, ranking: Ranking) -> Bool {
  claim if is_outranked_first_play(part, whole, file, ranking.by_file) { result }

  episodes = part.others + [file]
  with_rival = episodes.count(it => {
    has_rival(whole, ranking.by_file[it])
      or ranking.comparison.cuts.of(it).any(cut => has_rival(whole, ranking.by_file[cut]))
  })

  2 * with_rival > episodes.size
}

fn has_rival(own: Ranked, others: [Ranked]) -> Bool {
  others.any(it => it.marker.kind == :intro and it.theme != own.theme and it.rank() > own.rank())
}
