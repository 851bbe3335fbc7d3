// Seasons of made-up fingerprints for tests, and ways to look at what's found in them.
import ./changes { Change }
import ./fingerprint { Fingerprint }
import ./matches { Kind }
import ./prints { material }
import ./season { Episode }
import ./span { Span }

// Material that's played at a given moment of an episode
pub data Part { at: Size, moments: List<Fingerprint> }

pub fn story(number: Int) -> List<Fingerprint> { material(number, 1500) }

pub fn theme(seed: Int, at: Size) -> Part { Part { at, moments: material(-seed, 200) } }

// A replay of part of an episode's story
pub fn clip(source: Int, from: Size, size: Size, at: Size) -> Part {
  Part { at, moments: story(source)[from..from + size] }
}

// Each episode is a story of its own, with these parts laid over it.
pub fn season_of(plans: [List<Part>]) -> List<List<Fingerprint>> {
  List.filled_by(plans.size, number => {
    var moments = story(number)
    for part in plans[number] {
      moments[part.at..part.at + part.moments.size].copy_from(part.moments)
    }

    moments
  })
}

pub fn marked(episode: Episode) -> List<(Kind, Int, Int)> {
  episode.skips.map(skip => (skip.marker.kind, skip.marker.span.start, skip.marker.span.end))
}

pub fn skipped_ticks(episode: Episode, span: Span) -> Int {
  marked(episode).sum(it => max(min(it.2, span.end) - max(it.1, span.start), 0))
}

// All but its edges, which a match leaves out
pub fn is_skipped(episode: Episode, span: Span) -> Bool {
  skipped_ticks(episode, span) >= span.size() - 18
}

pub fn themes_of(episodes: [Episode]) -> List<List<Int>> {
  episodes.map(episode => episode.skips.map(skip => skip.theme))
}

pub fn changes_of(episodes: [Episode]) -> List<Change> {
  episodes.flat_map(episode => episode.changes)
}

pub fn recaps_of(episodes: [Episode]) -> List<List<(Int, Int, List<Size>)>> {
  episodes.map(episode => episode.recaps.map(it => (it.span.start, it.span.end, copy it.sources)))
}

// A number of ticks, for tests to draw
pub type Length = Int where 0 <= it < 200
