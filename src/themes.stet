// Tells a season's themes apart, and notices where one gives way to another.
import ./cuts { Cuts }
import ./fingerprint { tick_ms }
import ./markers { Marker }
import ./matches { Kind, Match, seam }
import ./runs { Shared }
import ./span { merged }

// A marker and its theme. Intros and credits each have their themes numbered from 1, in order of
// first appearance.
pub data Themed { marker: Marker, theme: Int }

pub spec fn markers_of(themed: [Themed]) -> [Marker] { themed.map(it => it.marker) }

// `from` is replaced by `to`, starting with this episode.
pub data Change { episode: Size, kind: Kind, from: Int, to: Int }

// Takes each episode's markers and matches.
pub fn identify(markers: [List<Marker>], matches: [List<Match>]) -> List<List<Themed>> {
  require markers.size == matches.size
  claim result.size == markers.size
  claim every index, themed in result { markers_of(themed) == markers[index] }

  fullest = fullest_versions(markers, matches)

  var numbers = Map<Place, Int>(), counts = Map<Kind, Int>(), season = List<List<Themed>>()
  for episode, own in markers {
    var themed = List<Themed>()
    for index, marker in own {
      version = fullest[Place { episode, index }]
      if not numbers.has(version) {
        counts.increment(marker.kind)
        numbers[version] = counts[marker.kind]
      }

      themed.push(Themed { marker, theme: numbers[version] })
    }

    season.push(themed)
  }

  season
}

// Where a marker is among the season's
type Place { episode: Size, index: Size }

// For each marker, the longest that has its theme. The longest are placed first, since two cuts of
// one theme may have nothing in common but the whole that they're cut from.
fn fullest_versions(markers: [List<Marker>], matches: [List<Match>]) -> Map<Place, Place> {
  var places = List<Place>(), fullest = Map<Place, Place>()
  for episode, own in markers {
    for index in 0..own.size { places.push(Place { episode, index }) }
  }

  for place in places.sorted_by(it => -markers[it.episode][it.index].span.size()) {
    if fullest.has(place) { continue }

    // A shortened theme is still the same theme, but two that begin with the same logo aren't. That
    // logo alone would fit either, so the latest episode before it decides, or else the next.
    half = markers[place.episode][place.index].span.size() / 2
    fits = sharing_more_than(half, place, markers, matches).filter(it => fullest.has(it))
    if fits.min_by(it => (it.episode > place.episode, (it.episode - place.episode).abs()))
        is some(fit) {
      fullest[place] = fullest[fit]
      continue
    }

    // An episode isn't compared with itself, so its own repeats are reached through the others.
    fullest[place] = place
    var waiting: List<Place> = [place]
    while waiting.pop() is some(member) {
      for other in sharing_more_than(half, member, markers, matches) {
        if fullest.has(other) { continue }
        fullest[other] = place
        waiting.push(other)
      }
    }
  }

  fullest
}

// The other episodes' markers of the same kind that have more than this many ticks of this one
fn sharing_more_than(
  ticks: Int,
  place: Place,
  markers: [List<Marker>],
  matches: [List<Match>],
) -> List<Place> {
  marker = markers[place.episode][place.index]
  var pieces = Map<Place, List<Shared>>()
  for found in matches[place.episode] {
    for index, other in markers[found.other] {
      if other.kind == marker.kind and shared_piece(marker, other, found) is some(piece) {
        pieces.get_or_insert(Place { episode: found.other, index }, []).push(piece)
      }
    }
  }

  pieces.filter_map((other, own) => if shared_ticks(own) > ticks { some(other) } else { none })
}

// The part of a match that's inside a marker in both of its episodes
fn shared_piece(here: Marker, there: Marker, found: Match) -> Shared? {
  part = try found.within(here.span)
  reversed = Match { ..part, here: part.there, there: part.here }
  both = try reversed.within(there.span)
  Shared { first: both.there, second: both.here }
}

// Between two pieces of a shortened theme there may be a pause, or a piece that's too short to
// match.
const max_gap = seam + 3_600 / tick_ms

// Pieces add up where the first marker plays one after another, as a shortened theme does. They're
// worth no more than the second has of them, or a logo that's played twice would count twice.
fn shared_ticks(pieces: [Shared]) -> Int {
  here = merged(pieces.map(it => it.first), gap => gap.size() <= max_gap)
  there = merged(pieces.map(it => it.second), gap => gap.size() <= max_gap)
  longest = here.map(it => it.size()).max() else 0

  // `longest` includes the seams between its pieces. To match, the second marker's pieces are
  // measured as if they were played back to back, with a seam between each two.
  back_to_back = there.sum(it => it.size()) + seam * (there.size - 1)
  min(longest, back_to_back)
}

// An episode's theme is that of its longest marker. One that has no theme, or only the current
// theme's logo, is passed over. So is one that has the current theme as well as another. If that
// theme doesn't change, one that's beside it still may.
pub fn find_changes(season: [List<Themed>], kind: Kind, cuts: Cuts) -> List<Change> {
  heard = season.map(skips => skips.filter(skip => skip.marker.kind == kind))

  var changes = List<Change>(), current: Themed? = none, lately = Map<Int, Stint>()
  for episode, skips in heard {
    longest = skips.max_by(skip => skip.size()) else continue
    before = current else longest
    var change: (Themed, Themed)? = none
    if longest.theme == before.theme {
      if longest.size() >= before.size() { current = longest }
    } else if before.is_among(skips) {
      if before.is_logo_of(longest, heard, cuts) { current = longest }
    } else if not longest.is_logo_of(before, heard, cuts) {
      change = (before, longest)
    }

    if (change else change_beside_longer(skips, lately, heard, cuts)) is some((from, to)) {
      changes.push(Change { episode, kind, from: from.theme, to: to.theme })
      current = longest
      lately = Map()
    }

    for skip in skips {
      edit stint = lately.get_or_insert(skip.theme, Stint { skip, first: episode, last: episode })
      stint.last = episode
      if skip.size() > stint.skip.size() { stint.skip = skip }
    }
  }

  changes
}

// A theme's longest marker since the last change, and its first and last episodes in that time
type Stint { skip: Themed, first: Size, last: Size }

// Finds a sound that this episode lacks, and the newer one that has its place. The episode's other
// sounds stay, and neither of the two may be less than half as long as one of those.
fn change_beside_longer(
  skips: [Themed],
  lately: Map<Int, Stint>,
  season: [List<Themed>],
  cuts: Cuts,
) -> (Themed, Themed)? {
  if skips.size < 2 { return none }

  ended = lately.values().filter(stint => not stint.skip.is_among(skips))
  for gone in ended.sorted_by(stint => (-stint.last, -stint.skip.size())) {
    others = skips.filter(it => it.theme != gone.skip.theme)
    newer = others.filter(it => {
      not (lately.get(it.theme) is some(own) and own.first <= gone.first)
        and not it.usually_comes_with(gone.skip, season, cuts)
    })

    come = newer.max_by(it => it.size()) else continue
    stays = others.filter(it => not newer.has(it)).max_by(it => it.size()) else continue
    if 2 * min(gone.skip.size(), come.size()) >= stays.size() { return (gone.skip, come) }
  }

  none
}

fn Themed.size(self) -> Size { @marker.span.size() }

// A logo has a theme's number if the two run together elsewhere, so the length has to fit too.
fn Themed.is_among(self, skips: [Themed]) -> Bool {
  skips.any(it => it.theme == @theme and 2 * it.size() > @size())
}

fn Themed.files_among(self, season: [List<Themed>]) -> List<Size> {
  List.filled_by(season.size, file => Size(file)).filter(file => @is_among(season[file]))
}

// They're together in more than half as many episodes as have the rarer of the two.
fn Themed.usually_comes_with(self, other: Themed, season: [List<Themed>], cuts: Cuts) -> Bool {
  (ours, theirs) = (@files_among(season), other.files_among(season))
  together = ours.filter(file => other.is_among(season[file]))
  2 * cuts.count(together) > min(cuts.count(ours), cuts.count(theirs))
}

// A logo is heard with its theme. It also comes second to a longer marker in more than half as many
// episodes as have the rarer of the two, which a theme that shares one episode with another
// doesn't.
fn Themed.is_logo_of(self, theme: Themed, season: [List<Themed>], cuts: Cuts) -> Bool {
  (with_logo, with_theme) = (@files_among(season), theme.files_among(season))
  second = with_logo.filter(file => season[file].max_by(it => it.size())?.theme != @theme)
  with_logo.any(file => theme.is_among(season[file]))
    and 2 * cuts.count(second) > min(cuts.count(with_logo), cuts.count(with_theme))
}
