// Slides 512 blocks along an episode at once, and rules out nearly every position where one of them
// isn't close. It never rules out one where it is.
//
// Neighboring moments differ in only about 5 bits, which is used twice:
// - A block's 8 even moments, its outline, stand for all 16. Call the outline's distance from every
//   second moment at a position its gap. The block's own distance at `at` is at least the gaps at
//   `at` and `at + 1`, less the bits in which its odd moments differ from its even ones. So if the
//   block is close, one of those two gaps is small.
// - From one position to the next, only about 40 of the 256 bits under an outline flip. So a gap is
//   never counted afresh. Each flip adds 1 to it, or takes 1 away.
//
// A vector holds one bit from each of the 512 blocks, and a number is a vector for each of its
// bits.
part proofs/sieve_bound
part proofs/sieve_group
part proofs/sieve_margins
part proofs/sieve_route
part proofs/sieve_sift

import masks
import cpu/simd512
import ./distance { Block, block_size }
import ./fingerprint { Fingerprint, blank }

pub const lane_count = 512
const lane_words = lane_count / 64

// A bit for each block
pub type Lanes = [u64; lane_words]

pub spec fn has_lane(lanes: Lanes, lane: Int) -> Bool {
  0 <= lane < lane_count and has_bit(lanes[lane / 64], lane % 64)
}

pub spec fn is_among(lanes: Lanes, wanted: Lanes) -> Bool {
  every lane in 0..lane_count {
    if has_lane(lanes, lane) { has_lane(wanted, lane) }
  }
}

const outline_size = block_size / 2
const outline_bits = 32 * outline_size

// For each block, half of how far its gap is above the largest small one, rounded down. Only the
// sign matters. A gap that's far too large can overflow, which lets a position through needlessly.
const margin_bits = 7
const sign_bit = margin_bits - 1
pub type Margins = [Lanes; margin_bits]

// A bit that flips for just one moment costs two flips, so it's quicker to ignore it and allow for
// the error. Up to this many are ignored in any 16 moments.
const max_ignored = 12

// A margin could overflow the other way if a gap above this counted as small.
const max_small_gap = 127 - (max_ignored + 1)

type Outlines = [Lanes; outline_bits]

pub type Group {
  outlines: Outlines,
  pub readonly margins: Margins,  // As they are over silence, which is where an episode starts from
  erratic: Lanes,                 // The blocks that an outline says too little about to rule out
  pub readonly allowed: Lanes,    // The blocks that have an allowance
  pub readonly blocks: ProofOnly<List<Block>>,
}
  claim @blocks.size <= lane_count
  claim every lane, block in @blocks { has_outline(@outlines, lane, block) }
  claim every lane, block in @blocks {
    is_summary(summary_of(@margins, @erratic, @allowed, lane), block)
  }

// The margins of the wanted blocks are what they should be in this view.
pub spec fn Group.is_at(self, view: View, wanted: Lanes, margins: Margins) -> Bool {
  opaque
  every lane, block in @blocks {
    if has_lane(wanted, lane) and has_sound(block) {
      margin_of(margins, lane) == margin_for(block, view)
    }
  }
}

// The other bits of a word that has a block's margin in its lowest
const erratic_bit = margin_bits
const allowed_bit = margin_bits + 1

pub simd fn Group.new(blocks: [Block]) -> Group {
  require blocks.size <= lane_count
  claim result.blocks == blocks

  simd512.enable()
  var outlines: Outlines = [[0; lane_words]; outline_bits]
  var margins: Margins = [[0; lane_words]; margin_bits]
  var erratic: Lanes = [0; lane_words], allowed: Lanes = [0; lane_words]
  for word in 0..blocks.size.ceil_div(64) {
    invariant every lane in 0..min(64 * word, blocks.size) {
      has_outline(outlines, lane, blocks[lane])
    }

    var moments = [[blank; 64]; outline_size], summaries = [u32(0); 64]
    for lane, block in blocks[64 * word..].first_items(64) {
      invariant every done in 0..lane {
        is_summary(unpacked(summaries[done]), blocks[64 * word + done])
          and every place in 0..outline_size {
            moments[place][done] == blocks[64 * word + done][2 * place]
          }
      }

      for place in 0..outline_size { moments[place][lane] = block[2 * place] }
      summaries[lane] = summarize(block)
    }

    set_outlines(edit outlines, word, moments)
    set_summaries(edit margins, edit erratic, edit allowed, word, summaries)
  }

  Group { outlines, margins, erratic, allowed, blocks: proof_only(blocks) }
}

inline fn set_outlines(
  edit outlines: Outlines,
  word: Int,
  moments: [[Fingerprint; 64]; outline_size],
) {
  require 0 <= word < lane_words
  claim every bit in 0..outline_bits {
    every lane in 0..64 * word + 64 {
      has_lane(outlines[bit], lane)
        == if lane < 64 * word {
          has_lane((old outlines)[bit], lane)
        } else {
          has_bit(moments[bit / 32][lane - 64 * word], bit % 32)
        }
    }
  }

  for bit in 0..outline_bits { outlines[bit][word] = slice(moments[bit / 32], bit % 32) }
}

inline fn set_summaries(
  edit margins: Margins,
  edit erratic: Lanes,
  edit allowed: Lanes,
  word: Int,
  summaries: [u32; 64],
) {
  require 0 <= word < lane_words
  claim every lane in 0..64 * word {
    summary_of(margins, erratic, allowed, lane)
      == summary_of(old margins, old erratic, old allowed, lane)
  }

  claim every lane in 64 * word..64 * word + 64 {
    summary_of(margins, erratic, allowed, lane) == unpacked(summaries[lane - 64 * word])
  }

  for bit in 0..margin_bits { margins[bit][word] = slice(summaries, bit) }
  erratic[word] = slice(summaries, erratic_bit)
  allowed[word] = slice(summaries, allowed_bit)
}

inline fn summarize(block: Block) -> u32 {
  claim is_summary(unpacked(result), block)

  allowance = distance.allowance(block) else return 0

  var gap = 0, left_out = 0
  for place in 0..outline_size {
    invariant gap == gap_of(block, silence().under, place) and left_out == left_out_of(block, place)

    gap += distance.between(block[2 * place], blank)
    left_out += distance.between(block[2 * place], block[2 * place + 1])
  }

  small_gap = (allowance + left_out) / 2
  margin = (gap - small_gap - 1).floor_div(2).floor_mod(1 << margin_bits)
  u32(margin | (Int(small_gap > max_small_gap) << erratic_bit) | (1 << allowed_bit))
}

inline fn slice(words: [u32; 64], bit: Int) -> u64 {
  require 0 <= bit < 32
  claim every lane in 0..64 { has_bit(result, lane) == has_bit(words[lane], bit) }

  masks.bitmask_x64(lane => words[lane] & (u32(1) << bit) != 0)
}

// For each bit of the outline, a row of the blocks that disagree with a 0, and a row of those that
// disagree with a 1. Then a row with no blocks, and one with them all.
type Table = [u64; all_row + lane_words]
const place_words = 2 * 32 * lane_words
const none_row = outline_size * place_words
const all_row = none_row + lane_words

// Where a row starts in a Table
type Row = u16 where it <= all_row

// A row for a bit of the outline's first moment
type FirstRow = u16 where it < place_words

// The rows for the bits in which a moment differs from the one before, and how many it ignores
type Flips {
  rows: [FirstRow; 32] = [0; 32],
  count: Size = 0,
  ignored: Size = 0,
  before: ProofOnly<Fingerprint> = proof_only(blank),
  after: ProofOnly<Fingerprint> = proof_only(blank),
}
  claim @count <= 32 and are_flips(@rows[..@count], @before, @after)

// The last 16 moments of an episode so far
type Recent {
  flips: [Flips; block_size] = [Flips {}; block_size],  // Moment n's are at n % 16.
  latest: Fingerprint = blank,  // The last moment, with its ignored bits left as they were
  ignored: Size = 0,  // The total for these moments
}

// Rows are added in bundles of this many.
const bundle_size = 8

// What to add to the margins at each step along a part of an episode. It's the same for all groups.
// Step n brings moment n under the outline's last, and so completes the gaps for position n - 15.
pub type Route {
  pub readonly moments: [Fingerprint],
  pub readonly start: Size = 0,
  pub readonly end: Size = 0,
  bundle_counts: List<u8> = [],
  rows: List<Row> = [],  // Its end is spare room.
  recent: Recent = Recent {},
  discount: Size = 0,  // How much lower the gaps are being counted than they are
  marks: ProofOnly<List<Mark>> = proof_only([Mark { view: silence(), row: 0 }]),
}
  claim @start + @bundle_counts.size == @end and @end <= @moments.size
  claim are_steps(@marks, @bundle_counts, @rows, @moments, @start)
  claim @recent.ends_at(@moments, @end) and @discount <= max_ignored + 1
  claim @marks[@end - @start].view == View { under: @recent.under(@end), discount: @discount }

pub spec fn Route.first_view(self) -> View { @marks[0].view }
pub spec fn Route.last_view(self) -> View { @marks[@end - @start].view }

// Few routes average more rows than this for a step.
const usual_rows = 56

pub fn Route.new(moments: [Fingerprint]) -> Route {
  claim result.moments == moments and result.end == 0 and result.last_view() == silence()

  Route { moments }
}

// Replaces the route's steps with those that follow them, up to `end`.
pub simd fn Route.advance(edit self, end: Size) {
  require @end <= end <= @moments.size
  claim @moments == old @moments and @start == old @end and @end == end
  claim @first_view() == (old self).last_view()

  simd512.enable()
  @marks = proof_only([Mark { view: @marks[@end - @start].view, row: 0 }])
  (@start, @end) = (@end, end)
  @bundle_counts.clear()
  @rows.reserve(max((end - @start) * usual_rows - @rows.size, 0))

  var size: Size = 0
  for step in @start..end {
    invariant are_steps(@marks, @bundle_counts, @rows[..size], @moments, @start)
    invariant @marks[step - @start]
      == Mark { view: View { under: @recent.under(step), discount: @discount }, row: size }

    if @rows.size < size + step_room { @rows.grow_by(16 * step_room, 0) }

    count = @recent.take_step(@moments, step, edit @discount, edit @rows[size..][..step_room])
    @bundle_counts.push(u8(count / bundle_size))
    size += count
    @marks = proof_only(
      @marks
        + [Mark { view: View { under: @recent.under(step + 1), discount: @discount }, row: size }]
    )
  }
}

const max_fillers = 32
const step_room = outline_bits + max_fillers

// Writes a step's rows, and returns how many there are.
inline fn Recent.take_step(
  edit self,
  moments: [Fingerprint],
  step: Size,
  edit discount: Size,
  edit rows: [Row],
) -> Size {
  require step < moments.size, rows.size == step_room
  proved require @ends_at(moments, step) and discount <= max_ignored + 1
  spec from = View { under: (old self).under(step), discount: old discount }
  claim @ends_at(moments, step + 1) and discount <= max_ignored + 1
  claim result <= step_room and result % bundle_size == 0
  claim leads(rows[..result], from, View { under: @under(step + 1), discount })
  claim covers(from, View { under: @under(step + 1), discount }, moments, step - 15)

  @hear(moments, step)

  var count: Size = 0
  for place in 0..outline_size {
    invariant count <= 32 * place and are_aligned(rows[..count])
    invariant every block: Block {
      votes(block, rows[..count])
        == gap_of(block, @under(step + 1), place) - gap_of(block, from.under, place)
    }

    flips = @flips[(step + 2 * place + 2) % block_size]
    spec done = rows[..count]
    flips.write(place, edit rows[count..][..32])
    prove flips.before == from.under[place] and flips.after == @under(step + 1)[place]
    prove rows[..count + flips.count] == done + rows[count..][..32][..flips.count]
    count += flips.count
  }

  spec flipped = rows[..count]
  fillers = fill_bundle(count, @ignored, edit discount, edit rows[count..][..max_fillers])
  prove rows[..count + fillers] == flipped + rows[count..][..max_fillers][..fillers]
  proof votes_add_up(flipped, rows[count..][..max_fillers][..fillers])
  count + fillers
}

inline fn Recent.hear(edit self, moments: [Fingerprint], step: Size) {
  require step < moments.size
  proved require @ends_at(moments, step)
  claim @ends_at(moments, step + 1) and @ignored <= max_ignored
  claim every place in 0..outline_size {
    @flips[(step + 2 * place + 2) % block_size].before == (old self).under(step)[place]
  }

  claim if step >= 15 {
    @ignored
      == ignored_in((old self).under(step), @under(step + 1), moments, step - 15, outline_size)
  }

  edit flips = @flips[step % block_size]
  @ignored -= flips.ignored

  (moment, next) = (moments[step], moments.get(step + 1) else moments[step])
  brief = (@latest ^ moment) & (moment ^ next)
  ignored = if @ignored + brief.count_ones() <= max_ignored { brief } else { 0 }
  flips.set(@latest, moment ^ ignored)
  flips.ignored = ignored.count_ones()
  @ignored += flips.ignored
  @latest = moment ^ ignored

  prove @ends_at(moments, step + 1)
  proof if step >= 15 {
    views_have_all_ignored(self, (old self).under(step), moments, step - 15)
  }
}

// Rounds a step's `count` rows up to whole bundles, and returns how many that adds. Those rows move
// every gap alike, which is used to set the discount. A position's two discounts have to cover all
// that was ignored under it, and they're kept near a half of that each.
inline fn fill_bundle(count: Size, ignored: Size, edit discount: Size, edit rows: [Row]) -> Size {
  require rows.size == max_fillers
  proved require ignored <= max_ignored and discount <= max_ignored + 1
  claim result <= max_fillers and (count + result) % bundle_size == 0
  claim old discount + discount >= ignored and discount <= max_ignored + 1
  claim are_aligned(rows[..result])
  claim every block: Block { votes(block, rows[..result]) == old discount - discount }

  least = ignored - discount
  wanted = max(least, ignored.ceil_div(2))
  fillers = (count + max(least - discount, 0)).round_up(bundle_size) - count
  lowering = (fillers + wanted - discount).ceil_div(2).clamp(0, fillers)
  for i in 0..max_fillers {
    rows[i] = if u16(i) < u16(lowering) { none_row } else { all_row }
  }

  prove every block: Block { votes(block, rows[..fillers]) == fillers - 2 * lowering } by {
    fillers_move_all_alike(block, rows, lowering, fillers)
  }

  discount += 2 * lowering - fillers
  fillers
}

inline fn Flips.set(edit self, before: Fingerprint, after: Fingerprint) {
  claim @before == before and @after == after

  var left = before ^ after, count: Size = 0
  while left != 0 {
    invariant count + left.count_ones() <= 32
    invariant are_flips(@rows[..count], before, after ^ left)

    bit = left.trailing_zeros()
    spec done = @rows[..count]
    @rows[count] = u16((2 * bit + Int((after >> bit) & 1)) * lane_words)
    proof one_more_flip(done, @rows[count], before, after, left)
    count += 1
    left &= left - 1
  }

  (@count, @before, @after) = (count, proof_only(before), proof_only(after))
}

// Moves the rows to a place in the outline. It's quicker to copy all 32 than just those that count.
inline fn Flips.write(self, place: Int, edit rows: [Row]) {
  require 0 <= place < outline_size, rows.size == 32
  claim are_aligned(rows[..@count])
  claim every block: Block {
    votes(block, rows[..@count])
      == apart(block[2 * place], @after) - apart(block[2 * place], @before)
  }

  for i in 0..32 { rows[i] = @rows[i] + u16(place * place_words) }

  prove every block: Block {
    votes(block, rows[..@count]) == first_votes(block[2 * place], @rows[..@count])
  } by {
    moved_rows_vote_alike(block, place, @rows[..@count], rows[..@count])
  }
}

// The blocks that may be close at one of a route's steps
pub data Suspects { step: Size, lanes: Lanes }

pub spec fn is_suspected(found: [Suspects], step: Int, lane: Int) -> Bool {
  any suspects in found { suspects.step == step and has_lane(suspects.lanes, lane) }
}

// Has a bit for each word that has any blocks in it.
pub inline fn nonzero_words(lanes: Lanes) -> u8 {
  claim every k in 0..lane_words { has_bit(result, k) == (lanes[k] != 0) }

  var words: u8 = 0
  for k in 0..lane_words {
    words |= if lanes[k] != 0 { u8(1) << k } else { 0 }
  }

  words
}

// Takes the margins along the route, and replaces `found` with the suspects among the `wanted`
// blocks.
pub simd fn Group.sift(
  self,
  route: Route,
  wanted: Lanes,
  edit saved: Margins,
  edit found: List<Suspects>,
) {
  proved require @is_at(route.first_view(), wanted, saved)
  claim @is_at(route.last_view(), wanted, saved)
  claim every suspects in found {
    suspects.step < route.end and is_among(suspects.lanes, wanted)
  }

  // No position is ruled out where a wanted block is close.
  claim every step in route.start..route.end {
    every lane, block in @blocks {
      if has_lane(wanted, lane) and distance.is_close(block, route.moments, step - 15) {
        is_suspected(found, step, lane)
      }
    }
  }

  simd512.enable()
  found.clear()

  var table: Table = [0; all_row + lane_words]
  @fill_table(edit table)

  // This is copied by lanes so that it stays in registers.
  var margins: Margins = [[0; lane_words]; margin_bits]
  copy_margins(saved, edit margins)

  // Which steps have suspects can't be predicted, so they're picked out after each 64.
  var latest = [[u64(0); lane_words]; 64], rest = route.rows[..]
  for batch in 0..route.bundle_counts.size.ceil_div(64) {
    spec done = min(64 * batch, route.bundle_counts.size)

    invariant rest == route.rows[route.marks[done].row..]
    invariant @is_at(route.marks[done].view, wanted, margins)

    invariant every step in route.start..route.start + done {
      @is_reported(route.moments, wanted, step, found)
    }

    first = 64 * batch
    var has_suspects: u64 = 0
    for n, bundles in route.bundle_counts[first..].first_items(64) {
      invariant rest == route.rows[route.marks[first + n].row..]

      // Each margin is what it would be if its gap were counted afresh.
      invariant @is_at(route.marks[first + n].view, wanted, margins)
      invariant every k in 0..64 {
        has_bit(has_suspects, k) == (k < n and nonzero_words(latest[k]) != 0)
      }

      invariant every k in 0..n {
        @is_sifted(route.moments, wanted, route.start + first + k, latest[k])
      }

      spec before = margins
      was_small = margins[sign_bit]
      rows = rest[..Int(bundles) * bundle_size]
      rest = rest[rows.size..]
      add_rows(table, rows, edit margins)
      lanes = @suspects(was_small, margins[sign_bit], wanted)

      spec (from, to) = (route.marks[first + n], route.marks[first + n + 1])
      proof margins_follow_rows(self, table, rows, wanted, from.view, to.view, before, margins)
      proof signs_show_close_blocks(
        self,
        route.moments,
        wanted,
        route.start + first + n,
        from.view,
        to.view,
        before,
        margins,
        lanes,
      )

      latest[n] = lanes
      has_suspects |= u64(Int(nonzero_words(lanes) != 0)) << n
    }

    add_suspects(route.start + first, latest, has_suspects, edit found)
  }

  copy_margins(margins, edit saved)
}

inline fn Group.fill_table(self, edit table: Table) {
  proved require every word in table { word == 0 }
  claim is_table_of(@outlines, table)

  for bit, lanes in @outlines[..] {
    for k in 0..lane_words { table[2 * bit * lane_words + k] = lanes[k] }
    for k in 0..lane_words { table[(2 * bit + 1) * lane_words + k] = ~lanes[k] }
  }

  for k in 0..lane_words { table[all_row + k] = u64.max_value() }
}

inline fn copy_margins(from: Margins, edit to: Margins) {
  claim to == from

  for bit in 0..margin_bits {
    for k in 0..lane_words { to[bit][k] = from[bit][k] }
  }
}

inline fn Group.suspects(self, was_small: Lanes, is_small: Lanes, wanted: Lanes) -> Lanes {
  claim every lane in 0..lane_count {
    has_lane(result, lane)
      == (has_lane(wanted, lane)
        and (has_lane(was_small, lane) or has_lane(is_small, lane) or has_lane(@erratic, lane)))
  }

  var lanes = [u64(0); lane_words]
  for k in 0..lane_words {
    lanes[k] = (was_small[k] | is_small[k] | @erratic[k]) & wanted[k]
  }

  lanes
}

// Adds those of the 64 steps from `first` that have a bit in `steps`.
inline fn add_suspects(first: Size, latest: [Lanes; 64], steps: u64, edit found: List<Suspects>) {
  claim (old found).is_prefix_of(found)
  claim every n in 0..64 {
    if has_bit(steps, n) {
      any suspects in found { suspects.step == first + n and suspects.lanes == latest[n] }
    }
  }

  claim every i in (old found).size..found.size {
    has_bit(steps, found[i].step - first) and found[i].lanes == latest[found[i].step - first]
  }

  var left = steps
  while left != 0 {
    invariant every k in 0..64 {
      if has_bit(left, k) { has_bit(steps, k) }
    }

    invariant every k in 0..64 {
      if has_bit(steps, k) and not has_bit(left, k) {
        any suspects in found { suspects.step == first + k and suspects.lanes == latest[k] }
      }
    }

    n = masks.first_set_bit(left)
    left = masks.clear_first_set_bit(left)
    found.push(Suspects { step: first + n, lanes: latest[n] })
  }
}

// Each row raises the margins of its blocks by a half, and lowers all of the others by a half.
inline fn add_rows(table: Table, rows: [Row], edit margins: Margins) {
  proved require rows.size % bundle_size == 0
  claim every lane in 0..lane_count {
    margin_of(margins, lane)
      == (margin_of(old margins, lane) + row_count(table, rows, lane) - rows.size / 2).floor_mod(
        128
      )
  }

  var at: Size = 0
  while at + 2 * bundle_size <= rows.size {
    invariant at <= rows.size and at % bundle_size == 0
    invariant every lane in 0..lane_count {
      margin_of(margins, lane)
        == (margin_of(old margins, lane) + row_count(table, rows[..at], lane) - at / 2).floor_mod(
          128
        )
    }

    (a, b) = add_bundle(table, rows, at, edit margins)
    (c, d) = add_bundle(table, rows, at + bundle_size, edit margins)
    (fours, first_eights) = add_bits(a, b, c)
    (total, second_eights) = add_bits(margins[2], fours, d)
    margins[2] = total
    add_less_one(edit margins, 3, first_eights, second_eights)
    at += 2 * bundle_size
  }

  if at + bundle_size <= rows.size {
    (a, b) = add_bundle(table, rows, at, edit margins)
    add_less_one(edit margins, 2, a, b)
  }
}

// Adds 8 rows to the two lowest bits, and returns the two carries into the third.
inline fn add_bundle(table: Table, rows: [Row], at: Size, edit margins: Margins) -> (Lanes, Lanes) {
  require at + bundle_size <= rows.size
  claim every lane in 0..lane_count {
    margin_of(margins, lane) + 4 * (digit(result.0, lane) + digit(result.1, lane))
      == margin_of(old margins, lane) + row_count(table, rows[at..at + bundle_size], lane)
  }

  (a, a_twos) =
    add_bits(load(table, rows[at]), load(table, rows[at + 1]), load(table, rows[at + 2]))
  (b, b_twos) =
    add_bits(load(table, rows[at + 3]), load(table, rows[at + 4]), load(table, rows[at + 5]))
  (c, c_twos) = add_bits(a, b, load(table, rows[at + 6]))
  (ones, d_twos) = add_bits(margins[0], c, load(table, rows[at + 7]))
  (e, first_fours) = add_bits(a_twos, b_twos, c_twos)
  (twos, second_fours) = add_bits(margins[1], e, d_twos)
  (margins[0], margins[1]) = (ones, twos)
  (first_fours, second_fours)
}

inline fn load(table: Table, row: Row) -> Lanes {
  claim every lane in 0..lane_count { digit(result, lane) == row_digit(table, row, lane) }

  var lanes = [u64(0); lane_words]
  for k in 0..lane_words { lanes[k] = table[Int(row) + k] }
  lanes
}

// Returns each lane's sum and carry.
inline fn add_bits(a: Lanes, b: Lanes, c: Lanes) -> (Lanes, Lanes) {
  claim every lane in 0..lane_count {
    digit(result.0, lane) + 2 * digit(result.1, lane)
      == digit(a, lane) + digit(b, lane) + digit(c, lane)
  }

  var sum = [u64(0); lane_words], carry = [u64(0); lane_words]
  for k in 0..lane_words {
    sum[k] = a[k] ^ b[k] ^ c[k]
    carry[k] = (b[k] & c[k]) | ((b[k] ^ c[k]) & ~sum[k])
  }

  (sum, carry)
}

// Adds a + b - 1 at the given bit.
inline fn add_less_one(edit margins: Margins, lowest: Int, a: Lanes, b: Lanes) {
  require 0 <= lowest < margin_bits
  claim every lane in 0..lane_count {
    margin_of(margins, lane)
      == (
        margin_of(old margins, lane) + ((digit(a, lane) + digit(b, lane) - 1) << lowest)
      ).floor_mod(128)
  }

  var changing = start_change(edit margins[lowest], a, b)
  for bit in 0..margin_bits {
    invariant every lane in 0..lane_count {
      margin_of(margins, lane) + (carry_of(changing, a, lane) << max(bit, lowest + 1))
        == margin_of(old margins, lane) + ((digit(a, lane) + digit(b, lane) - 1) << lowest)
    }

    if bit > lowest { pass_on_change(edit margins[bit], a, edit changing) }
  }
}

// Returns the lanes whose next bit changes. There, `a` says whether it goes up or down.
inline fn start_change(edit bits: Lanes, a: Lanes, b: Lanes) -> Lanes {
  claim every lane in 0..lane_count {
    digit(bits, lane) + 2 * carry_of(result, a, lane)
      == digit(old bits, lane) + digit(a, lane) + digit(b, lane) - 1
  }

  var changing = [u64(0); lane_words]
  for k in 0..lane_words {
    bits[k] = ~(bits[k] ^ a[k] ^ b[k])
    changing[k] = ~(a[k] ^ b[k]) & (a[k] ^ bits[k])
  }

  changing
}

inline fn pass_on_change(edit bits: Lanes, rising: Lanes, edit changing: Lanes) {
  claim every lane in 0..lane_count {
    digit(bits, lane) + 2 * carry_of(changing, rising, lane)
      == digit(old bits, lane) + carry_of(old changing, rising, lane)
  }

  for k in 0..lane_words {
    bits[k] ^= changing[k]
    changing[k] &= rising[k] ^ bits[k]
  }
}
