// What one episode has in common with the others, and where in the episodes that is.
import ./distance { max_bits }
import ./fingerprint { Fingerprint, blank, tick_ms }
import ./runs { Shared }
import ./span { Span }

pub type Kind = intro | credits

// Episodes are known by their positions in the season.
pub data Match {
  other: Size,
  here: Span,
  there: Span,
  kind: Kind?,  // Is none unless the sound has the same part to play in both episodes.
}

// Matches of the same sound have edges that differ by a few ticks.
pub const max_drift = 8

// A pause beside a sound can move an edge by more than that, but not by more than this second.
pub const max_edge = 1000 / tick_ms

// A cut from one sound to another leaves this gap between their matches, since each stops 14 ticks
// short of it.
pub const seam = 2 * runs.unmatched_edge

expect seam == 28

// Where the other episode has this part of the match
pub fn Match.place_of(self, part: Span) -> Span {
  shift = @there.start - @here.start
  Span { start: part.start + shift, end: part.end + shift }
}

// The part of this match that's in a span of its own episode
pub fn Match.within(self, span: Span) -> Match? {
  here = try @here.overlap(span)
  Match { ..self, here, there: @place_of(here) }
}

// The inner span is all of the outer one, but for its edges.
pub fn is_nearly_all(inner: Span, outer: Span) -> Bool {
  0 <= inner.start - outer.start <= max_edge and 0 <= outer.end - inner.end <= max_edge
}

pub fn is_in_opening(span: Span, episode_ticks: Size) -> Bool { 5 * span.start < 2 * episode_ticks }

fn is_in_closing(span: Span, episode_ticks: Size) -> Bool { 4 * span.end > 3 * episode_ticks }

// Sound in the middle of an episode, or that spans the middle, is taken to be part of the story.
table kind_at(is_in_opening: Bool, is_in_closing: Bool) -> Kind? {
  true  | false => :intro
  false | true  => :credits
  _     | _     => none
}

fn kind_of(span: Span, episode_ticks: Size) -> Kind? {
  kind_at(is_in_opening(span, episode_ticks), is_in_closing(span, episode_ticks))
}

// All that two episodes share
pub data Pair { first: Size, second: Size, shared: List<Shared> } where first < second

// Two files that each share more than four fifths of their sound are the same episode.
pub fn Pair.is_one_episode(self, prints: [List<Fingerprint>]) -> Bool {
  @is_first_repeated(prints) and @is_second_repeated(prints)
}

// If they aren't copies, it's enough for either to share that much.
pub fn Pair.are_cuts(self, prints: [List<Fingerprint>]) -> Bool {
  @is_first_repeated(prints) or @is_second_repeated(prints)
}

fn Pair.is_first_repeated(self, prints: [List<Fingerprint>]) -> Bool {
  is_mostly_in(prints[@first], prints[@second], @shared)
}

fn Pair.is_second_repeated(self, prints: [List<Fingerprint>]) -> Bool {
  swapped = @shared.map(it => Shared { first: it.second, second: it.first })
  is_mostly_in(prints[@second], prints[@first], swapped)
}

// Silence doesn't count either way. Matches leave out their own edges, and lines that are brief, so
// a moment between two of them is shared too if it agrees on the diagonal of either.
fn is_mostly_in(first: [Fingerprint], second: [Fingerprint], shared: [Shared]) -> Bool {
  by_start = shared.sorted_by(it => it.first.start)
  var furthest = by_start.first() else return false
  var next = 0, unshared = 0

  sound = first.count(moment => moment != blank)
  for at, moment in first {
    while by_start.get(next) is some(it) and it.first.start <= at {
      if it.first.end > furthest.first.end { furthest = it }
      next += 1
    }

    if moment == blank or furthest.first.start <= at < furthest.first.end { continue }

    neighbors = [furthest, by_start.get(next) else furthest]
    if neighbors.any(it => agrees(moment, second, at + it.second.start - it.first.start)) {
      continue
    }

    unshared += 1
    if 5 * unshared >= sound { return false }
  }

  true
}

fn agrees(moment: Fingerprint, moments: [Fingerprint], at: Int) -> Bool {
  moments.get(at) is some(other) and other != blank and distance.between(moment, other) <= max_bits
}

// The two episodes were compared, and found to have this sound in common.
pub spec fn is_shared(episode: Int, found: Match, pairs: [Pair]) -> Bool {
  any pair in pairs {
    any shared in pair.shared {
      (pair.first == episode
          and pair.second == found.other
          and shared.first == found.here
          and shared.second == found.there)
        or (pair.second == episode
          and pair.first == found.other
          and shared.second == found.here
          and shared.first == found.there)
    }
  }
}

// An intro starts in the first two fifths and is over by the last quarter, and credits do neither.
pub spec fn can_be(kind: Kind, span: Span, ticks: Int) -> Bool {
  match kind {
    :intro => 5 * span.start < 2 * ticks and 4 * span.end <= 3 * ticks
    :credits => 5 * span.start >= 2 * ticks and 4 * span.end > 3 * ticks
  }
}

// Returns each episode's matches. `lengths` has each episode's length in ticks.
pub fn by_episode(pairs: [Pair], lengths: [Size]) -> List<List<Match>> {
  claim result.size == lengths.size
  claim every episode, own in result {
    every found in own { found.other != episode and is_shared(episode, found, pairs) }
  }

  claim every episode, own in result {
    every found in own {
      found.other < lengths.size
        and if found.kind is some(kind) {
          can_be(kind, found.here, lengths[episode])
            and can_be(kind, found.there, lengths[found.other])
        }
    }
  }

  var matches = List.filled(lengths.size, List<Match>())
  for pair in pairs {
    for shared in pair.shared {
      // A cliffhanger that's replayed at the start of later episodes is neither intro nor credits.
      first_kind = kind_of(shared.first, lengths[pair.first])
      kind = if first_kind == kind_of(shared.second, lengths[pair.second]) {
        first_kind
      } else {
        none
      }

      matches[pair.first].push(Match {
        other: pair.second,
        here: shared.first,
        there: shared.second,
        kind,
      })

      matches[pair.second].push(Match {
        other: pair.first,
        here: shared.second,
        there: shared.first,
        kind,
      })
    }
  }

  matches
}
