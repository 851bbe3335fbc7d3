// Reduces each moment of an episode to 32 bits that say how its frequencies are changing.
import cpu/simd512
import ./audio
import ./spectrum {
  Bands, Row, Workspace, band_count, batch_samples, batch_windows, hop, window_size,
}

// All times are counted in ticks, and a new moment begins at each one.
pub const tick_ms = 1000 * hop / audio.sample_rate

// A moment compares this many windows with as many that follow them. Two episodes' ticks are seldom
// in step. With several windows on each side, weighted smoothly, that changes only about 3 bits.
const side_windows = 5
const weights: [F32; side_windows] = [1.0, 2.0, 3.0, 2.0, 1.0]

// Moment n is made from the sound between tick n and tick n + moment_ticks.
pub const moment_ticks = 2 * side_windows + 1

// Bit n is set if band n grows by a larger factor than band n + 1 does. That doesn't depend on the
// volume, or on how the bass and treble are balanced.
pub type Fingerprint = u32

// The fingerprint of silence or of a steady hum, which says nothing about what's on the screen.
pub const blank: Fingerprint = 0

// Sound with less energy than this in a moment is silence. It's about 70 dB below full scale.
const silent_energy: F32 = 0.2

// Sound is steady if less than this share of its energy changes during a moment.
const steady_share: F32 = 0.02

// A band is given this share of the moment's energy, so that an empty one has a ratio too.
const floor_share: F32 = 1e-7

const no_bands: Bands = [[0.0; batch_windows]; band_count]

// Takes an episode's samples in pieces of any size, so that they needn't all be in memory.
pub type Fingerprinter {
  workspace: Workspace,
  windows: Bands,  // Those of the latest batch
  sides: Bands,    // For each of those windows, the weighted sum of the side that it ends
  window_count: Size,
  samples: List<F32>,
  pending: Size,  // How many of those are waiting for the rest of their batch
  moments: List<Fingerprint>,
}

pub fn Fingerprinter.new() -> Fingerprinter {
  Fingerprinter {
    workspace: Workspace(),
    windows: no_bands,
    sides: no_bands,
    window_count: 0,
    samples: [],
    pending: 0,
    moments: [],
  }
}

// Makes room for the fingerprints of this many samples.
pub fn Fingerprinter.reserve(edit self, count: Size) { @moments.reserve(count / hop) }

// Adds the samples that `fill` writes, which saves copying them.
pub fn Fingerprinter.add_with(edit self, count: Size, fill: fn(edit [F32])) {
  end = @pending + count
  @samples.grow_to(batch_samples + count, 0.0)
  fill(edit @samples[@pending..end])

  var at = 0
  while at + batch_samples <= end {
    @add_batch(at, batch_windows)
    at += batch_windows * hop
  }

  @samples.copy_items(at, 0, end - at)
  @pending = end - at
}

// Returns a fingerprint for each moment whose sound is all there.
pub fn Fingerprinter.finish(take self) -> List<Fingerprint> {
  // The batch's other windows hear old samples, but they're left out.
  if @pending >= window_size { @add_batch(0, @pending / hop - 1) }
  take @moments
}

// Adds the moments that end with each of a batch's first `count` windows.
simd fn Fingerprinter.add_batch(edit self, at: Size, count: Size) {
  simd512.enable()
  var windows = no_bands, before = no_bands
  @workspace.measure_batch(@samples[at..at + batch_samples], edit windows)
  for band in 0..band_count {
    side = add_up(@windows[band], windows[band])
    before[band] = earlier(@sides[band], side, side_windows)
    (@windows[band], @sides[band]) = (windows[band], side)
  }

  // An episode's first few windows don't end a moment.
  too_early = (2 * side_windows - 1 - @window_count).clamp(0, count)
  @moments.extend(of_sides(before, @sides)[too_early..count])
  @window_count += count
}

inline fn of_sides(before: Bands, after: Bands) -> [Fingerprint; batch_windows] {
  var energy = [F32(0); batch_windows], change = [F32(0); batch_windows]
  for band in 0..band_count {
    for lane in 0..batch_windows {
      energy[lane] += before[band][lane] + after[band][lane]
      change[lane] += (after[band][lane] - before[band][lane]).abs()
    }
  }

  var bits = [blank; batch_windows]
  for band in 0..band_count - 1 {
    for lane in 0..batch_windows {
      // The two ratios are compared by multiplying across.
      floor = energy[lane] * floor_share
      lower = (after[band][lane] + floor) * (before[band + 1][lane] + floor)
      higher = (after[band + 1][lane] + floor) * (before[band][lane] + floor)
      bits[lane] |= if lower > higher { u32(1) << band } else { 0 }
    }
  }

  for lane in 0..batch_windows {
    is_blank = (energy[lane] < silent_energy) | (change[lane] < energy[lane] * steady_share)
    bits[lane] = if is_blank { blank } else { bits[lane] }
  }

  bits
}

inline fn add_up(last_batch: Row, batch: Row) -> Row {
  var total = [F32(0); batch_windows]
  for i in 0..side_windows {
    row = earlier(last_batch, batch, side_windows - 1 - i)
    for lane in 0..batch_windows { total[lane] += row[lane] * weights[i] }
  }

  total
}

// Gives each lane the number from this many windows before its own.
inline fn earlier(last_batch: Row, batch: Row, windows: Int) -> Row {
  var row = [F32(0); batch_windows]
  for lane in 0..batch_windows {
    row[lane] = if lane < windows {
      last_batch[lane + batch_windows - windows]
    } else {
      batch[lane - windows]
    }
  }

  row
}
