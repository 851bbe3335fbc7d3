// Finds the sound that two episodes share.
//
// Picture a grid with one episode's moments down its side, and the other's along its top. Shared
// sound is a long run of agreement on one of its diagonals. Vector code searches the whole grid for
// blocks that agree, and each of those is then followed along its diagonal, a moment at a time.
part proofs/runs

import ./distance { block_size, max_bits }
import ./fingerprint { Fingerprint, blank, moment_ticks }
import ./search { Index }
import ./span { Span }

// Where the same sound is in each of the two episodes
pub data Shared { first: Span, second: Span }

// The claims' own measure of how well two moments agree. It's positive if they're both sound, and
// differ in fewer than 7 bits.
pub spec fn likeness(a: Fingerprint, b: Fingerprint) -> Int {
  if a == 0 and b == 0 { -2 } else if a == 0 or b == 0 { -9 } else { 7 - (a ^ b).count_ones() }
}

// The total likeness of `count` moments, from `a` in one episode and from `b` in the other
pub spec fn agreement(
  first: [Fingerprint],
  a: Int,
  second: [Fingerprint],
  b: Int,
  count: Int,
) -> Int {
  if count <= 0 { return 0 }
  agreement(first, a, second, b, count - 1)
    + likeness(first.get(a + count - 1) else 0, second.get(b + count - 1) else 0)
}

// These moments are inside both episodes. They agree on the whole from either end to any point
// between, and no part of them costs more than 64.
pub spec fn is_run(
  first: [Fingerprint],
  a: Int,
  second: [Fingerprint],
  b: Int,
  count: Int,
) -> Bool {
  opaque
  0 <= a <= first.size - count
    and 0 <= b <= second.size - count
    and every n in 1..count + 1 { agreement(first, a, second, b, n) > 0 }
    and every n in 0..count {
      agreement(first, a, second, b, count) > agreement(first, a, second, b, n)
    }
    and every to in 0..count + 1 {
      every from in 0..to {
        agreement(first, a, second, b, to) - agreement(first, a, second, b, from) >= -64
      }
    }
}

// The two spans are the same part of a run of at least 48 moments. It starts 14 ticks before them,
// and ends 4 after.
pub spec fn is_same_sound(
  first: [Fingerprint],
  here: Span,
  second: [Fingerprint],
  there: Span,
) -> Bool {
  count = here.end + 4 - (here.start - 14)
  count >= 48
    and there.end - there.start == here.end - here.start
    and is_run(first, here.start - 14, second, there.start - 14, count)
}

pub spec fn are_shared(first: [Fingerprint], second: [Fingerprint], shared: [Shared]) -> Bool {
  every it in shared { is_same_sound(first, it.first, second, it.second) }
}

// A match lies inside both of its episodes, and never has half a second in which they're unrelated.
pub proof fn match_has_no_story(
  first: [Fingerprint],
  here: Span,
  second: [Fingerprint],
  there: Span,
  offset: Int,
) {
  require is_same_sound(first, here, second, there), 0 <= offset <= here.end - here.start - 8
  claim here.end <= first.size and there.end <= second.size
  claim any n in offset..offset + 8 {
    (first[here.start + n] ^ second[there.start + n]).count_ones() < 16
  }

  unfold is_run(first, here.start - 14, second, there.start - 14, here.end - here.start + 18)
  unfold agreement(first, here.start - 14, second, there.start - 14, offset + 22) 8
  prove agreement(first, here.start - 14, second, there.start - 14, offset + 22)
      - agreement(first, here.start - 14, second, there.start - 14, offset + 14)
    >= -64
}

// Besides `max_bits`, a run is held to this many bits more than its own best quarter. That cuts off
// the part of a theme that one episode talks over.
const tolerance_bits = 4

// A run ends once it falls this far below its best score, which takes half a second of different
// sound, or two seconds of silence.
const max_setback = 64
const blank_score = -2
const unrelated_bits = 16

// It also ends if it gains nothing for 8 seconds. Looped music can hover like that for good, and
// would then be walked to its end from every block.
const max_stall = 128

// Chance agreement doesn't last for this many moments, which is about 3 seconds. A run that's this
// long has two whole blocks in it.
const min_run = 3 * block_size

// A run can overshoot by chance, so this many ticks are taken off each end.
const margin = 3

// How far a match stops short of each end of its sound. See `Diagonal.shared_sound`.
pub const unmatched_edge = moment_ticks + margin

// Neighboring moments hear much of the same sound, so a run has weaker echoes on the diagonals that
// are up to this far from its own.
const echo_reach = 3

spec fn is_inside(span: Span, shift: Int, first: [Fingerprint], second: [Fingerprint]) -> Bool {
  span.end <= first.size and 0 <= span.start + shift and span.end + shift <= second.size
}

// A part of a diagonal that agrees on the whole, though perhaps not throughout
type Stretch { shift: Int, span: Span, score: Int }

// Returns what each earlier episode shares with this one.
pub fn find_shared_with(index: Index, later: Size) -> List<List<Shared>> {
  require later < index.episodes.size
  claim never panics
  claim result.size == later
  claim every earlier, shared in result {
    are_shared(index.episodes[earlier], index.episodes[later], shared)
  }

  second = index.episodes[later]
  var trails = index.episodes[..later].map(first => Trail { first, second })
  index.each_close(later, close => {
    invariant trails.size == later
    invariant every earlier, trail in trails {
      trail.first == index.episodes[earlier] and trail.second == second
    }

    trails[close.episode].follow(close.start, close.at)
  })

  List.filled_by(later, earlier => {
    find_runs(index.episodes[earlier], second, trails[earlier].stretches)
  })
}

fn find_runs(first: [Fingerprint], second: [Fingerprint], found: [Stretch]) -> List<Shared> {
  proved require every stretch in found { is_inside(stretch.span, stretch.shift, first, second) }
  claim are_shared(first, second, result)

  stretches = found.sorted_by(stretch => stretch.shift)

  var shared = List<Shared>()
  for stretch in stretches {
    if stretch.is_echo(stretches, first, second) { continue }
    Diagonal { first, second, shift: stretch.shift }.add_runs(stretch.span, edit shared)
  }

  shared
}

// Overlapping a stronger stretch isn't enough to make an echo. Where a pause is a few frames longer
// in one episode, the sound on each side of it has its own diagonal, and echoes on the other's.
fn Stretch.is_echo(self, by_shift: [Stretch], first: [Fingerprint], second: [Fingerprint]) -> Bool {
  proved require is_inside(@span, @shift, first, second)
  proved require every it in by_shift { is_inside(it.span, it.shift, first, second) }
  proved require every j in 0..by_shift.size {
    every i in 0..j { by_shift[i].shift <= by_shift[j].shift }
  }

  claim never panics

  low = by_shift.partition_point(other => other.shift < @shift - echo_reach)
  high = by_shift.partition_point(other => other.shift <= @shift + echo_reach)
  by_shift[low..high].any(other => {
    other.span.overlaps(@span)
      and (other.score, other.shift) > (@score, @shift)
      and not @has_better_part(other, first, second)
  })
}

// Whether some part of this stretch scores far more than the other one does there
fn Stretch.has_better_part(
  self,
  other: Stretch,
  first: [Fingerprint],
  second: [Fingerprint],
) -> Bool {
  proved require is_inside(@span, @shift, first, second)
  proved require is_inside(other.span, other.shift, first, second)
  claim never panics

  own = Diagonal { first, second, shift: @shift }
  rival = Diagonal { first, second, shift: other.shift }
  var lead = 0
  for at in @span.start..@span.end {
    rival_score = if other.span.start <= at < other.span.end {
      rival.score(at, max_bits)
    } else {
      0
    }

    lead = max(lead + own.score(at, max_bits) - rival_score, 0)
    if lead > max_setback { return true }
  }

  false
}

// What has been found so far in two episodes
type Trail {
  first: [Fingerprint],
  second: [Fingerprint],
  stretches: List<Stretch> = [],
  followed: Map<Int, Size> = Map(),  // For each diagonal's shift, how far it has been followed
}
  claim every stretch in @stretches { is_inside(stretch.span, stretch.shift, @first, @second) }

// Follows a diagonal both ways from a close block, unless an earlier one has led past it.
fn Trail.follow(edit self, start: Size, at: Size) {
  require start < @first.size, at < @second.size
  claim @first == old @first and @second == old @second

  diagonal = Diagonal { first: @first, second: @second, shift: at - start }
  edit followed_to = @followed.get_or_insert(diagonal.shift, 0)
  if start < followed_to { return }

  end = min(diagonal.first.size, diagonal.second.size - diagonal.shift)
  back = diagonal.reach(start - 1, -1, start - max(followed_to, -diagonal.shift))
  ahead = diagonal.reach(start, 1, end - start)
  followed_to = start + ahead.size
  if back.size + ahead.size >= min_run {
    span = Span { start: start - back.size, end: followed_to }
    @stretches.push(Stretch { shift: diagonal.shift, span, score: back.score + ahead.score })
  }
}

// Pairs each moment of `first` with the one of `second` that's `shift` later. Positions on a
// diagonal are those of `first`.
type Diagonal { first: [Fingerprint], second: [Fingerprint], shift: Int }

// Is none where both moments are blank, which is no evidence that they're the same.
fn Diagonal.bits(self, at: Int) -> Int? {
  (a, b) = (@first[at], @second[at + @shift])
  if a == blank and b == blank { return none }
  if a == blank or b == blank { unrelated_bits } else { distance.between(a, b) }
}

fn Diagonal.score(self, at: Int, allowed_bits: Int) -> Int {
  claim 0 <= at < @first.size and 0 <= at + @shift < @second.size
  claim if allowed_bits <= 7 { result <= likeness(@first[at], @second[at + @shift]) }

  @bits(at).map(bits => allowed_bits - bits) else blank_score
}

type Reach { size: Size, score: Int }

// Walks at most `room` moments in one direction, and returns how far it's best to go.
fn Diagonal.reach(self, from: Int, direction: Int, room: Int) -> Reach {
  claim result.size <= max(room, 0)

  var score = 0, best = Reach { size: 0, score: 0 }
  for step in 0..room {
    score += @score(from + step * direction, max_bits)
    if score > best.score { best = Reach { size: step + 1, score } }
    if score < best.score - max_setback or step - best.size >= max_stall { break }
  }

  best
}

// Adds the parts of a stretch that also meet its own, stricter standard.
fn Diagonal.add_runs(self, stretch: Span, edit shared: List<Shared>) {
  proved require is_inside(stretch, @shift, @first, @second)
  claim never panics
  claim (old shared).is_prefix_of(shared)
  claim every it in shared[(old shared).size..] {
    stretch.contains(it.first) and is_same_sound(@first, it.first, @second, it.second)
  }

  allowed_bits = min(@best_quarter_bits(stretch) + tolerance_bits, max_bits)

  var start = stretch.start, end = stretch.start, score = 0, best = 0
  for at in stretch.start..stretch.end {
    invariant stretch.start <= start <= end <= at and best <= max_bits * (at - start)
    invariant @holds_up(start, at - start, score, best)
    invariant end == start or @is_run_from(start, end - start)

    gain = @score(at, allowed_bits)
    proof one_more_moment(self, start, at - start, score, best, gain)
    score += gain
    if score > best { (best, end) = (score, at + 1) }
    if score <= 0 or score < best - max_setback or at + 1 == stretch.end {
      if end - start >= min_run { shared.push(@shared_sound(start, end)) }
      (start, end, score, best) = (at + 1, at + 1, 0, 0)
    }
  }
}

// The distance that a quarter of the sounding moments are within
fn Diagonal.best_quarter_bits(self, stretch: Span) -> Int {
  proved require is_inside(stretch, @shift, @first, @second)
  claim never panics
  claim 0 <= result <= 32

  var counts = [0; 33]
  for at in stretch.start..stretch.end {
    invariant counts.sum() <= at - stretch.start
      and every count in counts { 0 <= count <= at - stretch.start }

    if @bits(at) is some(bits) { counts[bits] += 1 }
  }

  total = counts.sum()
  var limit = 0
  while 4 * counts[..limit + 1].sum() < total {
    invariant 0 <= limit <= 32

    limit += 1
  }

  limit
}

// A moment can agree when only the edge of its sound is shared, as happens next to a quiet scene.
// So all that's certain is from the end of a run's first moment to the start of its last.
fn Diagonal.shared_sound(self, start: Int, end: Int) -> Shared {
  first = Span { start: start + moment_ticks + margin, end: end - 1 - margin }
  Shared { first, second: Span { start: first.start + @shift, end: first.end + @shift } }
}
