// Why a walk along a diagonal, by a standard at least as strict as the claims', only keeps runs.
part of runs

spec fn Diagonal.total(self, start: Int, count: Int) -> Int {
  agreement(@first, start, @second, start + @shift, count)
}

spec fn Diagonal.is_run_from(self, start: Int, count: Int) -> Bool {
  is_run(@first, start, @second, start + @shift, count)
}

// The walk has taken `count` moments from `start`, and has no reason to stop yet.
spec fn Diagonal.holds_up(self, start: Int, count: Int, score: Int, best: Int) -> Bool {
  (count == 0 or (0 <= start and 0 <= start + @shift))
    and 0 <= score <= best <= score + max_setback
    and score <= @total(start, count)
    and every n in 1..count + 1 { @total(start, n) > 0 }
    and every n in 0..count + 1 { @total(start, count) - @total(start, n) >= score - best }
    and every to in 0..count + 1 {
      every from in 0..to { @total(start, to) - @total(start, from) >= -64 }
    }
}

proof fn one_more_moment(
  diagonal: Diagonal,
  start: Int,
  count: Int,
  score: Int,
  best: Int,
  gain: Int,
) {
  at = start + count

  require count >= 0, diagonal.holds_up(start, count, score, best)
  require 0 <= at < diagonal.first.size and 0 <= at + diagonal.shift < diagonal.second.size
  require gain <= likeness(diagonal.first[at], diagonal.second[at + diagonal.shift])

  claim if score + gain > 0 and score + gain >= best - max_setback {
    diagonal.holds_up(start, count + 1, score + gain, max(best, score + gain))
  }

  claim if score + gain > best { diagonal.is_run_from(start, count + 1) }
}

pub proof fn same_sound_is_mutual(
  first: [Fingerprint],
  here: Span,
  second: [Fingerprint],
  there: Span,
) {
  require is_same_sound(first, here, second, there)
  claim is_same_sound(second, there, first, here)
}
