// Measures how much energy each short window of sound has in each band of frequencies.
part plain_spectrum, proofs/spectrum

import math { pi, tau }
import cpu/simd512
import ./audio { sample_rate }

pub const hop = 512  // The samples from the start of one window to the start of the next
pub const window_size = 2 * hop
pub const band_count = 33

// The transform runs on this many windows side by side, one in each vector lane.
pub const batch_windows = 16

// The samples that a batch of windows covers
pub const batch_samples = (batch_windows + 1) * hop

// A number for each window of a batch
pub type Row = [F32; batch_windows]

pub type Bands = [Row; band_count]

// A window's even and odd samples are taken as the two parts of half as many complex points.
const points = window_size / 2

// The bands are evenly spaced in pitch, over the range that survives any codec or downmix.
const lowest_hz = 250.0
const highest_hz = 3000.0
const band_edges: Edges = List.filled_by(band_count + 1, edge => first_bin(edge))

type Edges = List<Int>
  where it.size == band_count + 1 and every edge in it { 0 < it[0] <= edge <= points - it[0] }

fn first_bin(band: Int) -> Int {
  hz = lowest_hz * (highest_hz / lowest_hz).pow(F64(band) / F64(band_count))
  (hz * F64(window_size) / F64(sample_rate)).round().to_int() else panic("a bin is a small number")
}

// The squares of overlapping sine windows add up to 1, so a sound has the same total energy
// wherever it falls between two hops.
const taper: List<F32> =
  List.filled_by(window_size, i => F32((pi * (F64(i) + 0.5) / F64(window_size)).sin()))

const cosines: List<F32> = List.filled_by(points, i => F32((tau * F64(i) / F64(window_size)).cos()))
const sines: List<F32> = List.filled_by(points, i => F32((tau * F64(i) / F64(window_size)).sin()))

type Point { re: Row, im: Row }

// The samples that some points came from, which only proofs need
type Batch = ProofOnly<List<F32>>

const zero = Point { re: [0.0; batch_windows], im: [0.0; batch_windows] }

// The transform takes three passes, each of which does three stages on 8 points in registers. After
// the first, each eighth of the points is a transform of its own, which fits in the fastest cache.
const radix = 8
const eighth = points / radix

// A spare point after each eighth keeps them from competing for the same lines of that cache.
const slot_count = radix * (eighth + 1)
type Slot = Int where 0 <= it < slot_count

// A bin and its mirror image are worked out together, from the same two slots.
type Bin { number: Int where 0 < it <= points / 2, at: Slot, mirror: Slot, cos: F32, sin: F32 }
  claim @at == slot_for(reversed_bits(@number, 9))
    and @mirror == slot_for(reversed_bits(points - @number, 9))
  claim identical(@cos, cosines[@number]) and identical(@sin, sines[@number])

// The order in which the eighths are finished. Each is next to the one that has its mirror images.
const part_order: List<Int> = [0, 1, 2, 3, 4, 7, 5, 6]

// The bins that can be worked out once each of those is finished
type Schedule { ready_bins: List<List<Bin>> }
  claim @ready_bins.size == radix and every turn, bins in @ready_bins { are_due(bins, turn) }

const schedule: Schedule = Schedule.new()

fn Schedule.new() -> Schedule {
  Schedule { ready_bins: List.filled_by(radix, turn => bins_ready_at(turn)) }
}

fn bins_ready_at(turn: Int) -> List<Bin> {
  require 0 <= turn < radix
  claim are_due(result, turn)

  var bins = List<Bin>()
  for number in band_edges[0]..points / 2 + 1 {
    invariant every done in band_edges[0]..number {
      if is_ready(done, turn + 1) and not is_ready(done, turn) { has_bin(bins, done) }
    }

    (at, mirror) = (slot_of(number), slot_of(points - number))
    if are_finished(at, mirror, turn + 1) and not are_finished(at, mirror, turn) {
      bins.push(Bin { number, at, mirror, cos: cosines[number], sin: sines[number] })
    }
  }

  bins
}

// Whether both slots are in eighths that are finished before this turn
fn are_finished(at: Slot, mirror: Slot, turn: Int) -> Bool {
  part_order[..turn].has(at / (eighth + 1)) and part_order[..turn].has(mirror / (eighth + 1))
}

// The transform leaves its bins in the order of their reversed bits.
fn slot_of(bin: Int) -> Slot {
  claim result == slot_for(reversed_bits(bin, 9))

  var reversed = 0
  for bit in 0..points.trailing_zeros() {
    invariant reversed == reversed_bits(bin, bit)

    reversed = 2 * reversed + ((bin >> bit) & 1)
  }

  reversed + reversed / eighth
}

// Room for the transform to work in. It's on the heap, where the search can use it afterward.
pub type Workspace { slots: List<Point>, energies: List<Row> }
  where slots.size == slot_count and energies.size == points

pub fn Workspace.new() -> Workspace {
  Workspace { slots: List.filled(slot_count, zero), energies: List.filled(points, zero.re) }
}

// Measures the bands of the windows that start at 0, `hop`, `2 * hop` and so on. It's a fast
// Fourier transform by decimation in frequency.
pub simd fn Workspace.measure_batch(edit self, samples: [F32], edit bands: Bands) {
  require samples.size == batch_samples

  // Each window gets the plain version's bands, so it hears nothing of the other lanes.
  claim every band in 0..band_count {
    every lane in 0..batch_windows {
      identical(bands[band][lane], plain_band(samples[lane * hop..lane * hop + window_size], band))
    }
  }

  simd512.enable()
  edit slots = @slots[..]
  edit energies = @energies[..]
  first_pass(samples, edit slots)
  proof every_part_has_one_turn()
  for turn, part in part_order {
    invariant has_parts(slots, samples, turn)
    invariant every number in band_edges[0]..points / 2 + 1 {
      if is_ready(number, turn) { has_energies(energies, samples, number) }
    }

    finish_part(edit slots, part, proof_only(samples), proof_only(turn))
    measure_bins(
      slots,
      schedule.ready_bins[turn],
      edit energies,
      proof_only(samples),
      proof_only(turn + 1),
    )
  }

  prove every number in band_edges[0]..points / 2 + 1 { is_ready(number, radix) }
  prove every bin in band_edges[0]..points - band_edges[0] {
    is_energy(energies[bin], samples, bin)
  } by {
    prove has_energies(energies, samples, min(bin, points - bin))
  }

  add_up(energies, band_edges, edit bands, proof_only(samples))
}

inline fn finish_part(edit slots: [Point], part: Int, samples: Batch, _turn: ProofOnly<Int>) {
  proved require 0 <= _turn < radix
    and part == part_order[_turn]
    and has_parts(slots, samples, _turn)
  claim has_parts(slots, samples, _turn + 1)

  later_passes(edit slots[part * (eighth + 1)..][..eighth], samples, proof_only(part * eighth))
}

inline fn measure_bins(
  slots: [Point],
  bins: [Bin],
  edit energies: [Row],
  samples: Batch,
  _turn: ProofOnly<Int>,
) {
  proved require has_parts(slots, samples, _turn)
    and every bin in bins { is_ready(bin.number, _turn) }
  claim every number in 1..points / 2 + 1 {
    if has_bin(bins, number) or has_energies(old energies, samples, number) {
      has_energies(energies, samples, number)
    }
  }

  for n, bin in bins {
    invariant every number in 1..points / 2 + 1 {
      if has_bin(bins[..n], number) or has_energies(old energies, samples, number) {
        has_energies(energies, samples, number)
      }
    }

    measure_bin(slots, bin, edit energies, samples)
  }
}

simd fn add_up(energies: [Row], edges: [Int], edit bands: [Row], _samples: Batch) {
  proved require edges == band_edges
    and bands.size == band_count
    and energies.size == points
    and _samples.size == batch_samples
  proved require every bin in edges[0]..points - edges[0] {
    is_energy(energies[bin], _samples, bin)
  }

  claim every band, row in bands { is_band(row, _samples, band) }

  simd512.enable()
  for band, edit total in bands {
    var sum = [F32(0); batch_windows]
    for n, energy in energies[edges[band]..edges[band + 1]] {
      invariant every lane in 0..batch_windows {
        identical(sum[lane], plain_bins(window_of(_samples, lane), edges[band], n))
      }

      for lane in 0..batch_windows { sum[lane] += energy[lane] }
    }

    total = sum
  }
}

// The points that go together in the first pass are from this many places in each half of a window.
const places = radix / 2

inline fn first_pass(samples: [F32], edit slots: [Point]) {
  require samples.size == batch_samples, slots.size == slot_count
  claim has_first_pass(slots, samples, eighth)

  var tiles = [[[F32(0); batch_windows]; batch_windows]; places]
  for column in 0..2 * eighth / batch_windows {
    invariant has_first_pass(slots, samples, column * batch_windows / 2)

    for place in 0..places {
      tiles[place] = transposed(samples, hop + 2 * eighth * place + batch_windows * column)
    }

    for pair in 0..batch_windows / 2 {
      invariant has_first_pass(slots, samples, column * batch_windows / 2 + pair)

      offset = column * batch_windows / 2 + pair
      var group = [zero; radix]
      for place in 0..places {
        invariant every done in 0..place {
          is_point(group[done], samples, points, offset + done * eighth)
            and is_point(group[done + places], samples, points, offset + (done + places) * eighth)
        }

        at = 2 * (eighth * place + offset)
        (even, odd) = (tiles[place][2 * pair], tiles[place][2 * pair + 1])
        prove is_column(even, samples, hop + at) and is_column(odd, samples, hop + at + 1)

        // Each window's first half is the second half of the window before it.
        group[place] =
          tapered(after(samples[at], even), after(samples[at + 1], odd), at, proof_only(samples))
        group[place + places] = tapered(even, odd, hop + at, proof_only(samples))
      }

      three_stages(edit group, offset, eighth, proof_only(samples), proof_only(offset))
      for i in 0..radix { slots[i * (eighth + 1) + offset] = group[i] }
    }
  }
}

// The part is the eighth that starts with point `first`.
inline fn later_passes(edit part: [Point], samples: Batch, first: ProofOnly<Int>) {
  require part.size == eighth
  proved require 0 <= first < points and first % eighth == 0
  claim if are_points(old part, samples, eighth, first, 1) {
    are_points(part, samples, 1, first, 1)
  }

  for offset in 0..radix {
    var group = [zero; radix]
    for i in 0..radix { group[i] = part[radix * i + offset] }
    three_stages(edit group, offset, radix, samples, proof_only(first + offset))
    for i in 0..radix { part[radix * i + offset] = group[i] }
  }

  for n in 0..radix {
    var group = [zero; radix]
    for i in 0..radix { group[i] = part[radix * n + i] }
    three_stages(edit group, 0, 1, samples, proof_only(first + radix * n))
    for i in 0..radix { part[radix * n + i] = group[i] }
  }
}

// Row i has sample `start + i` and those that are whole hops after it.
inline fn transposed(samples: [F32], start: Size) -> [Row; batch_windows] {
  require start + (batch_windows - 1) * hop + batch_windows <= samples.size
  claim every i in 0..batch_windows { is_column(result[i], samples, start + i) }

  var rows = [[F32(0); batch_windows]; batch_windows]
  for i in 0..batch_windows {
    for lane in 0..batch_windows { rows[i][lane] = samples[start + i * hop + lane] }
  }

  swap_corners(edit rows, 8)
  swap_corners(edit rows, 4)
  swap_corners(edit rows, 2)
  swap_corners(edit rows, 1)
  rows
}

// In each square of twice this size, swaps the top right corner with the bottom left.
inline fn swap_corners(edit rows: [Row; batch_windows], size: Int) {
  proved require size is 1 | 2 | 4 | 8
  claim every i in 0..batch_windows { is_swapped(rows[i], old rows, size, i) }

  for n in 0..batch_windows / 2 {
    invariant every i in 0..batch_windows {
      if pair_of(i, size) < n {
        is_swapped(rows[i], old rows, size, i)
      } else {
        identical(rows[i], (old rows)[i])
      }
    }

    i = n / size * 2 * size + n % size
    proof rows_pair_up(size, n)
    (rows[i], rows[i + size]) = swap_lanes(rows[i], rows[i + size], size)
  }
}

inline fn swap_lanes(upper: Row, lower: Row, size: Int) -> (Row, Row) {
  proved require size is 1 | 2 | 4 | 8
  claim every lane in 0..batch_windows {
    identical(result.0[lane], if lane & size == 0 { upper[lane] } else { lower[lane ^ size] })
      and identical(result.1[lane], if lane & size == 0 { upper[lane ^ size] } else { lower[lane] })
  }

  var top = [F32(0); batch_windows], bottom = [F32(0); batch_windows]
  for lane in 0..batch_windows {
    top[lane] = if lane & size == 0 { upper[lane] } else { lower[lane - size] }
    bottom[lane] = if lane & size == 0 { upper[lane + size] } else { lower[lane] }
  }

  (top, bottom)
}

// Moves a row up a lane, to make room for `first`.
inline fn after(first: F32, row: Row) -> Row {
  claim identical(result[0], first)
    and every lane in 1..batch_windows { identical(result[lane], row[lane - 1]) }

  var moved = [F32(0); batch_windows]
  for lane in 0..batch_windows {
    moved[lane] = if lane == 0 { first } else { row[lane - 1] }
  }

  moved
}

inline fn tapered(even: Row, odd: Row, at: Size, _samples: Batch) -> Point {
  proved require _samples.size == batch_samples and at % 2 == 0 and at < window_size
  proved require is_column(even, _samples, at) and is_column(odd, _samples, at + 1)
  claim is_point(result, _samples, points, at / 2)

  var point = zero
  for lane in 0..batch_windows {
    point.re[lane] = even[lane] * taper[at]
    point.im[lane] = odd[lane] * taper[at + 1]
  }

  point
}

// The group's points are `spacing` apart. Its first is point `first`, which is `offset` into their
// transform.
inline fn three_stages(
  edit group: [Point; radix],
  offset: Size,
  spacing: Size,
  samples: Batch,
  first: ProofOnly<Int>,
) {
  proved require is_group(first, offset, spacing)
  claim if are_points(old group, samples, radix * spacing, first, spacing) {
    are_points(group, samples, spacing, first, spacing)
  }

  stage(edit group, 4, offset, spacing, samples, first)
  stage(edit group, 2, offset, spacing, samples, first)
  stage(edit group, 1, offset, spacing, samples, first)
}

inline fn stage(
  edit group: [Point; radix],
  half: Int,
  offset: Size,
  spacing: Size,
  _samples: Batch,
  _first: ProofOnly<Int>,
) {
  proved require is_group(_first, offset, spacing) and half is 1 | 2 | 4
  spec is_valid = are_points(old group, _samples, 2 * half * spacing, _first, spacing)
  claim if is_valid { are_points(group, _samples, half * spacing, _first, spacing) }

  for n in 0..radix / 2 {
    invariant if is_valid { is_partway(group, _samples, _first, spacing, half, n) }

    low = n / half * 2 * half + n % half
    angle = (offset + n % half * spacing) * (points / (half * spacing))

    // Only the last pass has enough turns by 0 to be worth leaving out.
    (sum, turned) = butterfly(group[low], group[low + half], angle, spacing > 1 or n % half > 0)
    proof if is_valid {
      pair_is_in_step(_first, offset, spacing, half, n)
      prove is_point(group[low], _samples, 2 * half * spacing, _first + low * spacing) by {
        cases half, n
      }

      butterfly_halves(
        group[low],
        group[low + half],
        sum,
        turned,
        _samples,
        half * spacing,
        _first + low * spacing,
      )
    }

    (group[low], group[low + half]) = (sum, turned)
    prove if is_valid { is_partway(group, _samples, _first, spacing, half, n + 1) }
  }
}

inline fn butterfly(a: Point, b: Point, angle: Int, is_turned: Bool) -> (Point, Point) {
  claim is_butterfly(a, b, angle, is_turned, result.0, result.1)

  (cos, sin) = (cosines[angle], sines[angle])
  var sum = zero, turned = zero
  for lane in 0..batch_windows {
    (x, y) = (a.re[lane] - b.re[lane], a.im[lane] - b.im[lane])
    sum.re[lane] = a.re[lane] + b.re[lane]
    sum.im[lane] = a.im[lane] + b.im[lane]
    turned.re[lane] = if is_turned { x * cos + y * sin } else { x }
    turned.im[lane] = if is_turned { y * cos - x * sin } else { y }
  }

  (sum, turned)
}

// Separates the transforms of the even and the odd samples, and joins them into two bins.
inline fn measure_bin(slots: [Point], bin: Bin, edit energies: [Row], _samples: Batch) {
  require slots.size == slot_count, energies.size == points
  proved require is_point(slots[bin.at], _samples, 1, reversed_bits(bin.number, 9))
  proved require is_point(slots[bin.mirror], _samples, 1, reversed_bits(points - bin.number, 9))
  claim has_energies(energies, _samples, bin.number)
  claim every other in 0..points {
    other == bin.number
      or other == points - bin.number
      or identical(energies[other], (old energies)[other])
  }

  (at, mirror) = (slots[bin.at], slots[bin.mirror])
  var low = [F32(0); batch_windows], high = [F32(0); batch_windows]
  for lane in 0..batch_windows {
    (even_re, even_im) = (at.re[lane] + mirror.re[lane], at.im[lane] - mirror.im[lane])
    (odd_re, odd_im) = (at.im[lane] + mirror.im[lane], mirror.re[lane] - at.re[lane])
    (a, b, c, d) = (odd_re * bin.cos, odd_im * bin.sin, odd_im * bin.cos, odd_re * bin.sin)
    low[lane] = energy_of(even_re + a + b, even_im + c - d)
    high[lane] = energy_of(even_re - a - b, c - even_im - d)
  }

  energies[points - bin.number] = high
  energies[bin.number] = low
}

inline fn energy_of(x: F32, y: F32) -> F32 { 0.25 * (x * x + y * y) }
