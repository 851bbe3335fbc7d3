// Tells a season's themes apart, and notices where one gives way to another.
import ./markers { Marker }
import ./matches { Kind, Match }

// Intros and credits each have their themes numbered from 1, in order of first appearance.
pub data Skip { marker: Marker, theme: Int }

pub spec fn markers_of(skips: [Skip]) -> [Marker] { skips.map(skip => skip.marker) }

// `from` is replaced by `to`, starting with this episode.
pub data Change { episode: Size, kind: Kind, from: Int, to: Int }

// Takes each episode's markers and matches.
pub fn identify(markers: [List<Marker>], matches: [List<Match>]) -> List<List<Skip>> {
  require markers.size == matches.size
  claim result.size == markers.size
  claim every index, skips in result { markers_of(skips) == markers[index] }

  var catalog = Catalog {}
  for index, own in markers {
    var skips = List<Skip>()
    for marker in own {
      theme = catalog.known_theme(marker, matches[index]) else catalog.next_theme(marker.kind)
      edit full_length = catalog.full_lengths.get_or_insert((marker.kind, theme), 0)
      full_length = max(full_length, marker.span.size())
      skips.push(Skip { marker, theme })
    }

    catalog.episodes.push(skips)
  }

  catalog.episodes
}

// The episodes so far, and the longest that each of their themes has been
type Catalog { episodes: List<List<Skip>> = [], full_lengths: Map<(Kind, Int), Int> = Map() }

fn Catalog.next_theme(self, kind: Kind) -> Int {
  @full_lengths.count((key, _) => key.0 == kind) + 1
}

// A shortened theme is still the same theme, but two that begin with the same logo aren't. That
// logo alone would fit either, so the latest episode that fits decides.
fn Catalog.known_theme(self, marker: Marker, matches: [Match]) -> Int? {
  var theme: Int? = none, best = (0, 0)
  for found in matches {
    skips = @episodes.get(found.other) else continue
    for skip in skips {
      if skip.marker.kind != marker.kind { continue }

      shared = shared_ticks(marker, skip.marker, found)
      shorter = min(marker.span.size(), @full_lengths[(marker.kind, skip.theme)])
      if 2 * shared > shorter and (found.other, shared) > best {
        (theme, best) = (skip.theme, (found.other, shared))
      }
    }
  }

  theme
}

// How much of a match is inside a marker in both of its episodes
fn shared_ticks(here: Marker, there: Marker, found: Match) -> Size {
  start = max(max(here.span.start - found.here.start, there.span.start - found.there.start), 0)
  end = min(
    min(here.span.end - found.here.start, there.span.end - found.there.start),
    found.here.size(),
  )
  max(end - start, 0)
}

// An episode's theme is that of its longest marker. One that has no theme, or only a logo that
// came with the current theme, is passed over.
pub fn find_changes(season: [List<Skip>], kind: Kind) -> List<Change> {
  var changes = List<Change>(), current: Int? = none, companions = List<Int>()
  for episode, all_skips in season {
    skips = all_skips.filter(skip => skip.marker.kind == kind)
    longest = skips.max_by(skip => skip.marker.span.size()) else continue
    heard = skips.map(skip => skip.theme)

    if current is some(theme) and not heard.has(theme) {
      if companions.has(longest.theme) { continue }
      changes.push(Change { episode, kind, from: theme, to: longest.theme })
    }

    (current, companions) = (longest.theme, heard)
  }

  changes
}
