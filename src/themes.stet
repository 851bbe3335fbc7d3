// Tells a season's themes apart, and notices where one gives way to another.
import ./markers { Marker }
import ./matches { Kind, Match }

// Intros and credits each have their themes numbered from 1, in order of first appearance.
pub data Skip { marker: Marker, theme: Int }

pub spec fn markers_of(skips: [Skip]) -> [Marker] { skips.map(skip => skip.marker) }

// `from` is replaced by `to`, starting with this episode.
pub data Change { episode: Size, kind: Kind, from: Int, to: Int }

// Takes each episode's markers and matches.
pub fn identify(markers: [List<Marker>], matches: [List<Match>]) -> List<List<Skip>> {
  require markers.size == matches.size
  claim result.size == markers.size
  claim every index, skips in result { markers_of(skips) == markers[index] }

  fullest = fullest_versions(markers, matches)

  var numbers = Map<Place, Int>(), counts = Map<Kind, Int>(), season = List<List<Skip>>()
  for episode, own in markers {
    var skips = List<Skip>()
    for index, marker in own {
      version = fullest[Place { episode, index }]
      if not numbers.has(version) {
        counts.increment(marker.kind)
        numbers[version] = counts[marker.kind]
      }

      skips.push(Skip { marker, theme: numbers[version] })
    }

    season.push(skips)
  }

  season
}

// Where a marker is among the season's
type Place { episode: Size, index: Size }

// For each marker, the longest that has its theme. The longest are placed first, since two cuts of
// one theme may have nothing in common but the whole that they're cut from.
fn fullest_versions(markers: [List<Marker>], matches: [List<Match>]) -> Map<Place, Place> {
  var places = List<Place>(), fullest = Map<Place, Place>()
  for episode, own in markers {
    for index in 0..own.size { places.push(Place { episode, index }) }
  }

  for place in places.sorted_by(it => -markers[it.episode][it.index].span.size()) {
    if fullest.has(place) { continue }

    // A shortened theme is still the same theme, but two that begin with the same logo aren't. That
    // logo alone would fit either, so the latest episode before it decides, or else the next.
    half = markers[place.episode][place.index].span.size() / 2
    fits = sharing_more_than(half, place, markers, matches).filter(it => fullest.has(it))
    if fits.min_by(it => (it.episode > place.episode, (it.episode - place.episode).abs()))
        is some(fit) {
      fullest[place] = fullest[fit]
      continue
    }

    // An episode isn't compared with itself, so its own repeats are reached through the others.
    fullest[place] = place
    var waiting: List<Place> = [place]
    while waiting.pop() is some(member) {
      for other in sharing_more_than(half, member, markers, matches) {
        if fullest.has(other) { continue }
        fullest[other] = place
        waiting.push(other)
      }
    }
  }

  fullest
}

// The other episodes' markers of the same kind that have more than this many ticks of this one
fn sharing_more_than(
  ticks: Int,
  place: Place,
  markers: [List<Marker>],
  matches: [List<Match>],
) -> List<Place> {
  marker = markers[place.episode][place.index]
  var places = List<Place>()
  for found in matches[place.episode] {
    for index, other in markers[found.other] {
      if other.kind == marker.kind and shared_ticks(marker, other, found) > ticks {
        places.push(Place { episode: found.other, index })
      }
    }
  }

  places
}

// How much of a match is inside a marker in both of its episodes
fn shared_ticks(here: Marker, there: Marker, found: Match) -> Size {
  start = max(max(here.span.start - found.here.start, there.span.start - found.there.start), 0)
  end = min(
    min(here.span.end - found.here.start, there.span.end - found.there.start),
    found.here.size(),
  )
  max(end - start, 0)
}

// An episode's theme is that of its longest marker. One that has no theme, or only a logo that
// came with the current theme, is passed over.
pub fn find_changes(season: [List<Skip>], kind: Kind) -> List<Change> {
  var changes = List<Change>(), current: Int? = none, companions = List<Int>()
  for episode, all_skips in season {
    skips = all_skips.filter(skip => skip.marker.kind == kind)
    longest = skips.max_by(skip => skip.marker.span.size()) else continue
    heard = skips.map(skip => skip.theme)

    if current is some(theme) and not heard.has(theme) {
      if companions.has(longest.theme) { continue }
      changes.push(Change { episode, kind, from: theme, to: longest.theme })
    }

    (current, companions) = (longest.theme, heard)
  }

  changes
}
