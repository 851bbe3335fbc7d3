// Tells a season's themes apart, and numbers them.
import ./fingerprint { tick_ms }
import ./markers { Marker }
import ./matches { Kind, Match, seam }
import ./runs { Shared }
import ./span { merged }

// A marker and its theme. Intros and credits each have their themes numbered from 1, in order of
// first appearance.
pub data Themed { marker: Marker, theme: Int }

pub spec fn markers_of(themed: [Themed]) -> [Marker] { themed.map(it => it.marker) }

// Takes each episode's markers and matches.
pub fn identify(markers: [List<Marker>], matches: [List<Match>]) -> List<List<Themed>> {
  require markers.size == matches.size
  claim result.size == markers.size
  claim every index, themed in result { markers_of(themed) == markers[index] }

  fullest = fullest_versions(markers, matches)

  var numbers = Map<Place, Int>(), counts = Map<Kind, Int>(), season = List<List<Themed>>()
  for episode, own in markers {
    var themed = List<Themed>()
    for index, marker in own {
      version = fullest[Place { episode, index }]
      if not numbers.has(version) {
        counts.increment(marker.kind)
        numbers[version] = counts[marker.kind]
      }

      themed.push(Themed { marker, theme: numbers[version] })
    }

    season.push(themed)
  }

  season
}

// Where a marker is among the season's
type Place { episode: Size, index: Size }

// For each marker, the longest that has its theme. The longest are placed first, since two cuts of
// one theme may have nothing in common but the whole that they're cut from.
fn fullest_versions(markers: [List<Marker>], matches: [List<Match>]) -> Map<Place, Place> {
  var places = List<Place>(), fullest = Map<Place, Place>()
  for episode, own in markers {
    for index in 0..own.size { places.push(Place { episode, index }) }
  }

  for place in places.sorted_by(it => -markers[it.episode][it.index].span.size()) {
    if fullest.has(place) { continue }

    // A shortened theme is still the same theme, but two that begin with the same logo aren't. That
    // logo alone would fit either, so the latest episode before it decides, or else the next.
    half = markers[place.episode][place.index].span.size() / 2
    fits = sharing_more_than(half, place, markers, matches).filter(it => fullest.has(it))
    if fits.min_by(it => (it.episode > place.episode, (it.episode - place.episode).abs()))
        is some(fit) {
      fullest[place] = fullest[fit]
      continue
    }

    // An episode isn't compared with itself, so its own repeats are reached through the others.
    fullest[place] = place
    var waiting: List<Place> = [place]
    while waiting.pop() is some(member) {
      for other in sharing_more_than(half, member, markers, matches) {
        if fullest.has(other) { continue }
        fullest[other] = place
        waiting.push(other)
      }
    }
  }

  fullest
}

// The other episodes' markers of the same kind that have more than this many ticks of this one
fn sharing_more_than(
  ticks: Int,
  place: Place,
  markers: [List<Marker>],
  matches: [List<Match>],
) -> List<Place> {
  marker = markers[place.episode][place.index]
  var pieces = Map<Place, List<Shared>>()
  for found in matches[place.episode] {
    for index, other in markers[found.other] {
      if other.kind == marker.kind and shared_piece(marker, other, found) is some(piece) {
        pieces.get_or_insert(Place { episode: found.other, index }, []).push(piece)
      }
    }
  }

  pieces.filter_map((other, own) => if shared_ticks(own) > ticks { some(other) } else { none })
}

// The part of a match that's inside a marker in both of its episodes
fn shared_piece(here: Marker, there: Marker, found: Match) -> Shared? {
  part = try found.within(here.span)
  reversed = Match { ..part, here: part.there, there: part.here }
  both = try reversed.within(there.span)
  Shared { first: both.there, second: both.here }
}

// Between two pieces of a shortened theme there may be a pause, or a piece that's too short to
// match.
const max_gap = seam + 3_600 / tick_ms

// Pieces add up where the first marker plays one after another, as a shortened theme does. They're
// worth no more than the second has of them, or a logo that's played twice would count twice.
fn shared_ticks(pieces: [Shared]) -> Int {
  here = merged(pieces.map(it => it.first), gap => gap.size() <= max_gap)
  there = merged(pieces.map(it => it.second), gap => gap.size() <= max_gap)
  longest = here.map(it => it.size()).max() else 0

  // `longest` includes the seams between its pieces. To match, the second marker's pieces are
  // measured as if they were played back to back, with a seam between each two.
  back_to_back = there.sum(it => it.size()) + seam * (there.size - 1)
  min(longest, back_to_back)
}
