// Reduces each moment of an episode to 32 bits that say how its frequencies are changing.
part plain_fingerprint, proofs/fingerprint

import cpu/simd512
import ./audio
import ./spectrum {
  Bands, Row, Workspace, band_count, batch_samples, batch_windows, hop, window_size,
}

// All times are counted in ticks, and a new moment begins at each one.
pub const tick_ms = 1000 * hop / audio.sample_rate

// A moment compares this many windows with as many that follow them. Two episodes' ticks are seldom
// in step. With several windows on each side, weighted smoothly, that changes only about 3 bits.
const side_windows = 5
const weights: [F32; side_windows] = [1.0, 2.0, 3.0, 2.0, 1.0]

// Moment n is made from the sound between tick n and tick n + moment_ticks.
pub const moment_ticks = 2 * side_windows + 1

// Bit n is set if band n grows by a larger factor than band n + 1 does. That doesn't depend on the
// volume, or on how the bass and treble are balanced.
pub type Fingerprint = u32

// The fingerprint of silence or of a steady hum, which says nothing about what's on the screen.
pub const blank: Fingerprint = 0

// Sound with less energy than this in a moment is silence. It's about 70 dB below full scale.
const silent_energy: F32 = 0.2

// Sound is steady if less than this share of its energy changes during a moment.
const steady_share: F32 = 0.02

// A band is given this share of the moment's energy, so that an empty one has a ratio too.
const floor_share: F32 = 1e-7

const no_bands: Bands = [[0.0; batch_windows]; band_count]

// Takes an episode's samples in pieces of any size, so that they needn't all be in memory.
pub type Fingerprinter {
  batches: Batches,
  samples: List<F32>,
  pending: Size,  // How many of those are waiting for the rest of their batch
  pub readonly sound: ProofOnly<List<F32>>,  // All that has been added
}
  claim @pending < batch_samples and @pending <= @samples.size
  claim @batches.window_count * hop + @pending == @sound.size
  claim identical(@samples[..@pending], @sound[@batches.window_count * hop..])
  claim @batches.follows(@sound)

// What has been made of the batches so far
type Batches {
  workspace: Workspace,
  windows: Bands = no_bands,  // Those of the latest batch
  sides: Bands = no_bands,  // For each of those windows, the weighted sum of the side that it ends
  window_count: Size = 0,
  moments: List<Fingerprint> = [],
}

pub fn Fingerprinter.new() -> Fingerprinter {
  claim result.sound.is_empty()

  Fingerprinter {
    batches: Batches { workspace: Workspace() },
    samples: [],
    pending: 0,
    sound: proof_only([]),
  }
}

// Makes room for the fingerprints of this many samples.
pub fn Fingerprinter.reserve(edit self, count: Size) { @batches.moments.reserve(count / hop) }

// Adds the samples that `fill` writes, which saves copying them.
pub fn Fingerprinter.add_with(edit self, count: Size, fill: fn(edit [F32])) {
  end = @pending + count
  @samples.grow_to(batch_samples + count, 0.0)
  fill(edit @samples[@pending..end])
  @sound = proof_only(@sound + @samples[@pending..end])

  var at = 0
  while at + batch_samples <= end {
    @batches.add(@samples[at..at + batch_samples], batch_windows, @sound)
    at += batch_windows * hop
  }

  @samples.copy_items(at, 0, end - at)
  @pending = end - at
}

// Returns a fingerprint for each moment whose sound is all there.
pub fn Fingerprinter.finish(take self) -> List<Fingerprint> {
  claim result.size == max(@sound.size / 512 - 10, 0)
  claim are_moments_of(@sound, result)

  // The batch's other windows hear old samples, but they're left out.
  var batches = take @batches
  if @pending >= window_size {
    batches.add(@samples[..batch_samples], @pending / hop - 1, @sound)
  }

  take batches.moments
}

// Adds the moments that end with each of a batch's first `count` windows.
simd fn Batches.add(edit self, samples: [F32], count: Size, _sound: ProofOnly<List<F32>>) {
  require samples.size == batch_samples
  spec first = old @window_count
  proved require count <= batch_windows
    and @follows(_sound)
    and (first + count + 1) * hop <= _sound.size
  proved require identical(
    samples[..(count + 1) * hop],
    _sound[first * hop..(first + count + 1) * hop],
  )
  claim @window_count == first + count and @has_moments(_sound)
  claim if count == batch_windows { @follows(_sound) }

  simd512.enable()
  proof unfold @follows(_sound)
  var windows = no_bands, before = no_bands
  @workspace.measure_batch(samples, edit windows)
  prove every lane in 0..count {
    identical(
      samples[lane * hop..lane * hop + window_size],
      _sound[(first + lane) * hop..(first + lane) * hop + window_size],
    )
  }

  prove are_windows(windows, _sound, first, count)

  for band in 0..band_count {
    invariant every later in band..band_count {
      identical(@windows[later], (old @windows)[later])
        and identical(@sides[later], (old @sides)[later])
    }

    invariant every done in 0..band {
      identical(@windows[done], windows[done]) and every lane in 0..count {
        is_side(@sides[done][lane], _sound, first + lane, done)
          and is_side(before[done][lane], _sound, first - side_windows + lane, done)
      }
    }

    side = add_up(@windows[band], windows[band])
    prove every lane in 0..count { is_side(side[lane], _sound, first + lane, band) } by {
      windows_make_a_side(@windows[band], windows[band], _sound, first, lane, band)
    }

    before[band] = earlier(@sides[band], side, side_windows)
    prove every lane in 0..count {
      is_side(before[band][lane], _sound, first - side_windows + lane, band)
    }

    (@windows[band], @sides[band]) = (windows[band], side)
  }

  // An episode's first few windows don't end a moment.
  too_early = (2 * side_windows - 1 - @window_count).clamp(0, count)
  moments = of_sides(before, @sides)
  prove every lane in too_early..count {
    start = (first + lane - 9) * hop
    start + 5632 <= _sound.size and moments[lane] == plain_moment(_sound[start..start + 5632])
  } by {
    sides_make_a_moment(before, @sides, _sound, first, count, lane)
  }

  @moments.extend(moments[too_early..count])
  @window_count += count
}

inline fn of_sides(before: Bands, after: Bands) -> [Fingerprint; batch_windows] {
  claim every lane, moment in result {
    moment == plain_comparison(column(before, lane), column(after, lane))
  }

  var energy = [F32(0); batch_windows], change = [F32(0); batch_windows]
  for band in 0..band_count {
    invariant every lane in 0..batch_windows {
      identical(energy[lane], plain_energy(column(before, lane), column(after, lane), band))
        and identical(change[lane], plain_change(column(before, lane), column(after, lane), band))
    }

    for lane in 0..batch_windows {
      energy[lane] += before[band][lane] + after[band][lane]
      change[lane] += (after[band][lane] - before[band][lane]).abs()
    }
  }

  var bits = [blank; batch_windows]
  for band in 0..band_count - 1 {
    invariant every lane in 0..batch_windows {
      bits[lane]
        == plain_bits(column(before, lane), column(after, lane), energy[lane] * floor_share, band)
    }

    for lane in 0..batch_windows {
      // The two ratios are compared by multiplying across.
      floor = energy[lane] * floor_share
      lower = (after[band][lane] + floor) * (before[band + 1][lane] + floor)
      higher = (after[band + 1][lane] + floor) * (before[band][lane] + floor)
      bits[lane] |= if lower > higher { u32(1) << band } else { 0 }
    }
  }

  for lane in 0..batch_windows {
    is_blank = (energy[lane] < silent_energy) | (change[lane] < energy[lane] * steady_share)
    bits[lane] = if is_blank { blank } else { bits[lane] }
  }

  bits
}

inline fn add_up(last_batch: Row, batch: Row) -> Row {
  claim every lane, total in result { identical(total, weighted(last_batch, batch, lane)) }

  var total = [F32(0); batch_windows]
  for i in 0..side_windows {
    row = earlier(last_batch, batch, side_windows - 1 - i)
    for lane in 0..batch_windows { total[lane] += row[lane] * weights[i] }
  }

  total
}

// Gives each lane the number from this many windows before its own.
inline fn earlier(last_batch: Row, batch: Row, windows: Int) -> Row {
  require 0 <= windows <= batch_windows
  claim every lane, value in result {
    identical(value, lane_before(last_batch, batch, lane - windows))
  }

  var row = [F32(0); batch_windows]
  for lane in 0..batch_windows {
    row[lane] = if lane < windows {
      last_batch[lane + batch_windows - windows]
    } else {
      batch[lane - windows]
    }
  }

  row
}
