// Sound alone can't tell a scene that's replayed from a second theme. So whichever might be a scene
// is left to play the first time.
import ./themes { Skip }

// Takes each episode's markers, and judges them all before any is left out.
pub fn leave_out(season: [List<Skip>]) -> List<List<Skip>> {
  List.filled_by(season.size, episode => {
    season[episode].filter(skip => not is_first_play(skip, episode, season))
  })
}

fn is_first_play(skip: Skip, episode: Size, season: [List<Skip>]) -> Bool {
  others = skip.marker.others
  if skip.marker.kind != :intro or others.any(other => other < episode) { return false }

  outranked = (others + [episode]).count(it => season[it].any(rival => outranks(rival, skip)))
  2 * outranked > others.size + 1
}

fn outranks(rival: Skip, skip: Skip) -> Bool {
  rival.marker.kind == :intro and rival.theme != skip.theme and rank(rival) > rank(skip)
}

fn rank(skip: Skip) -> (Size, Size) { (skip.marker.others.size, skip.marker.span.size()) }
