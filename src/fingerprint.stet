// Reduces each moment of an episode to 32 bits that say how its frequencies are changing.
import ./audio
import ./spectrum { Bands, band_count, batch_samples, batch_windows, hop, window_size }

// All times are counted in ticks, and a new moment begins at each one.
pub const tick_ms = 1000 * hop / audio.sample_rate

// A moment compares this many windows with as many that follow them. Two episodes' ticks are seldom
// in step. With several windows on each side, weighted smoothly, that changes only about 3 bits.
const side_windows = 5
const weights: [F32; side_windows] = [1.0, 2.0, 3.0, 2.0, 1.0]

// Moment n is made from the sound between tick n and tick n + moment_ticks.
pub const moment_ticks = 2 * side_windows + 1

// Bit n is set if band n grows by a larger factor than band n + 1 does. That doesn't depend on the
// volume, or on how the bass and treble are balanced.
pub type Fingerprint = u32

// The fingerprint of silence or of a steady hum, which says nothing about what's on the screen.
pub const blank: Fingerprint = 0

// Sound with less energy than this in a moment is silence. It's about 70 dB below full scale.
const silent_energy: F32 = 0.2

// Sound is steady if less than this share of its energy changes during a moment.
const steady_share: F32 = 0.02

// A band is given this share of the moment's energy, so that an empty one has a ratio too.
const floor_share: F32 = 1e-7

// Takes an episode's samples in pieces of any size, so that they needn't all be in memory.
pub type Fingerprinter { pending: List<F32>, windows: List<Bands> }

pub fn Fingerprinter.new() -> Fingerprinter { Fingerprinter { pending: [], windows: [] } }

pub fn Fingerprinter.add(edit self, samples: [F32]) {
  @pending.extend(samples)

  var at = 0
  while at + batch_samples <= @pending.size {
    @windows.extend(spectrum.measure_batch(@pending[at..at + batch_samples]))
    at += batch_windows * hop
  }

  @pending.remove_range(0, at)
}

// Returns a fingerprint for each moment whose sound is all there.
pub fn Fingerprinter.finish(edit self) -> List<Fingerprint> {
  if @pending.size >= window_size {
    whole_windows = @pending.size / hop - 1
    @pending.grow_to(batch_samples, 0.0)
    @windows.extend(spectrum.measure_batch(@pending)[..whole_windows])
    @pending.clear()
  }

  moments = max(@windows.size - 2 * side_windows + 1, 0)
  List.filled_by(moments, moment => of_windows(@windows[moment..moment + 2 * side_windows]))
}

fn of_windows(windows: [Bands]) -> Fingerprint {
  before = add_up(windows[..side_windows])
  after = add_up(windows[side_windows..])

  var energy = F32(0), change = F32(0)
  for band in 0..band_count {
    energy += before[band] + after[band]
    change += (after[band] - before[band]).abs()
  }

  if energy < silent_energy or change < energy * steady_share { return blank }

  floor = energy * floor_share
  var bits: u32 = 0
  for band in 0..band_count - 1 {
    // The two ratios are compared by multiplying across.
    lower = (after[band] + floor) * (before[band + 1] + floor)
    higher = (after[band + 1] + floor) * (before[band] + floor)
    bits |= u32(Int(lower > higher)) << band
  }

  bits
}

fn add_up(windows: [Bands]) -> Bands {
  var total = [F32(0); band_count]
  for i, window in windows {
    for band in 0..band_count { total[band] += window[band] * weights[i] }
  }

  total
}
