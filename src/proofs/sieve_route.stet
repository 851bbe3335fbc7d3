// What a route's rows do to the gap of any block.
part of sieve

// A row adds 1 to the gap of each block that it has, and takes 1 from the others. This is for a row
// of the outline's first moment.
spec fn first_vote(moment: Fingerprint, row: Int) -> Int {
  if has_bit(moment, row / 16) != (row / 8 % 2 == 1) { 1 } else { -1 }
}

spec fn vote(block: Block, row: Row) -> Int {
  opaque
  if row == all_row { return 1 }
  if row >= none_row { return -1 }
  first_vote(block[2 * (row / place_words)], row % place_words)
}

spec fn first_votes(moment: Fingerprint, rows: [FirstRow]) -> Int {
  rows.sum(row => first_vote(moment, row))
}

spec fn votes(block: Block, rows: [Row]) -> Int { rows.sum(row => vote(block, row)) }

spec fn are_aligned(rows: [u16]) -> Bool {
  every row in rows { row % lane_words == 0 }
}

// The rows turn any moment's distance from `before` into its distance from `after`.
spec fn are_flips(rows: [FirstRow], before: Fingerprint, after: Fingerprint) -> Bool {
  are_aligned(rows) and every moment: Fingerprint {
    first_votes(moment, rows) == apart(moment, after) - apart(moment, before)
  }
}

// The rows turn any block's counted gap in one view into that in the next.
spec fn leads(rows: [Row], from: View, to: View) -> Bool {
  opaque
  are_aligned(rows) and every block: Block {
    votes(block, rows) == counted_gap(block, to) - counted_gap(block, from)
  }
}

// The view between two steps, and where the later one's rows start
spec data Mark { view: View, row: Int }

spec fn are_steps(
  marks: [Mark],
  bundle_counts: [u8],
  rows: [Row],
  moments: [Fingerprint],
  start: Int,
) -> Bool {
  marks.size == bundle_counts.size + 1 and marks[0].row == 0 and every i in 0..bundle_counts.size {
    (from, to) = (marks[i], marks[i + 1])
    0 <= from.row
      and to.row == from.row + bundle_size * bundle_counts[i]
      and to.row <= rows.size
      and leads(rows[from.row..to.row], from.view, to.view)
      and covers(from.view, to.view, moments, start + i - 15)
  }
}

spec fn Recent.flips_of(self, moment: Int) -> Flips { @flips[moment.floor_mod(block_size)] }

// These are the 16 moments before `end`. There's silence before the first.
spec fn Recent.ends_at(self, moments: [Fingerprint], end: Int) -> Bool {
  opaque
  @latest == @flips_of(end - 1).after
    and @ignored == @flips.sum(flips => flips.ignored)
    and @ignored <= max_ignored
    and every n in end - 15..end { @flips_of(n).before == @flips_of(n - 1).after }
    and every n in end - 16..end {
      @flips_of(n).ignored == apart(@flips_of(n).after, moments.get(n) else blank)
    }
}

// Every second one of them, up to the last
spec fn Recent.under(self, end: Int) -> Outline {
  opaque

  claim every place in 0..outline_size { result[place] == @flips_of(end - 15 + 2 * place).after }

  var under = [blank; outline_size]
  for place in 0..outline_size { under[place] = @flips_of(end - 15 + 2 * place).after }
  under
}

proof fn flip_moves_distance(moment: Fingerprint, after: Fingerprint, left: u32) {
  require left != 0

  bit = left.trailing_zeros()
  claim apart(moment, after ^ (left & (left - 1))) - apart(moment, after ^ left)
    == if has_bit(moment, bit) != has_bit(after, bit) { 1 } else { -1 }
}

proof fn one_more_flip(
  rows: [FirstRow],
  row: FirstRow,
  before: Fingerprint,
  after: Fingerprint,
  left: u32,
) {
  require left != 0, are_flips(rows, before, after ^ left)
  require row == 16 * left.trailing_zeros() + 8 * Int(has_bit(after, left.trailing_zeros()))
  claim are_flips(rows + [row], before, after ^ (left & (left - 1)))

  prove every moment: Fingerprint {
    apart(moment, after ^ (left & (left - 1))) - apart(moment, after ^ left)
      == first_vote(moment, row)
  } by {
    flip_moves_distance(moment, after, left)
  }
}

proof fn moved_rows_vote_alike(block: Block, place: Int, first_rows: [FirstRow], rows: [Row]) {
  require 0 <= place < outline_size, rows.size == first_rows.size
  require every i, row in rows { row == first_rows[i] + place * place_words }
  claim votes(block, rows) == first_votes(block[2 * place], first_rows)
}

proof fn fillers_move_all_alike(block: Block, rows: [Row], lowering: Int, count: Int) {
  require 0 <= lowering, 0 <= count <= rows.size
  require every i, row in rows {
    row == if i < lowering { none_row } else { all_row }
  }

  claim votes(block, rows[..count]) == count - 2 * min(lowering, count)
}

proof fn votes_add_up(first: [Row], second: [Row]) {
  claim every block: Block {
    votes(block, first + second) == votes(block, first) + votes(block, second)
  }
}

spec fn Recent.ignored_from(self, at: Int, count: Int) -> Int {
  require count >= 0

  if count == 0 {
    0
  } else {
    @ignored_from(at, count - 1) + @flips_of(at + count - 1).ignored
  }
}

proof fn ring_has_one_total(recent: Recent, at: Int) {
  claim recent.ignored_from(at, 16) == recent.flips.sum(flips => flips.ignored)
}

proof fn views_have_all_ignored(recent: Recent, even: Outline, moments: [Fingerprint], at: Int) {
  require 0 <= at <= moments.size - 16, recent.ends_at(moments, at + 16)
  require every place in 0..outline_size { even[place] == recent.flips_of(at + 2 * place).after }
  claim recent.ignored == ignored_in(even, recent.under(at + 16), moments, at, outline_size)

  ring_has_one_total(recent, at)
  prove every places in 0..outline_size + 1 {
    ignored_in(even, recent.under(at + 16), moments, at, places)
      == recent.ignored_from(at, 2 * places)
  }
}
