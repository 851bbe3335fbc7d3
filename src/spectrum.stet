// Measures how much energy each short window of sound has in each band of frequencies.
import math { pi, tau }
import ./audio { sample_rate }

pub const hop = 512  // The samples from the start of one window to the start of the next
pub const window_size = 2 * hop
pub const band_count = 33

pub type Bands = [F32; band_count]

// The transform runs on this many windows side by side, one in each vector lane.
pub const batch_windows = 8

// The samples that a batch of windows covers
pub const batch_samples = (batch_windows + 1) * hop

type Row = [F32; batch_windows]

// A window's even and odd samples are taken as the two parts of half as many complex points.
const points = window_size / 2

// The bands are evenly spaced in pitch, over the range that survives any codec or downmix.
const lowest_hz = 250.0
const highest_hz = 3000.0
const band_edges: List<Int> = List.filled_by(band_count + 1, edge => first_bin(edge))

fn first_bin(band: Int) -> Int {
  hz = lowest_hz * (highest_hz / lowest_hz).pow(F64(band) / F64(band_count))
  (hz * F64(window_size) / F64(sample_rate)).round().to_int() else panic("a bin is a small number")
}

// The squares of overlapping sine windows add up to 1, so a sound has the same total energy
// wherever it falls between two hops.
const taper: List<F32> =
  List.filled_by(window_size, i => F32((pi * (F64(i) + 0.5) / F64(window_size)).sin()))

const cosines: List<F32> = List.filled_by(points, i => F32((tau * F64(i) / F64(window_size)).cos()))
const sines: List<F32> = List.filled_by(points, i => F32((tau * F64(i) / F64(window_size)).sin()))

// Where the transform leaves each bin
const positions: List<Int> = List.filled_by(points, bin => reverse_bits(bin))

fn reverse_bits(bin: Int) -> Int {
  var reversed = 0
  for bit in 0..points.trailing_zeros() { reversed = 2 * reversed + ((bin >> bit) & 1) }
  reversed
}

// Returns the bands of the windows that start at 0, `hop`, `2 * hop` and so on.
pub simd fn measure_batch(samples: [F32]) -> [Bands; batch_windows] {
  require samples.size == batch_samples

  var re = [[F32(0); batch_windows]; points], im = [[F32(0); batch_windows]; points]
  for point in 0..points {
    for lane in 0..batch_windows {
      re[point][lane] = samples[lane * hop + 2 * point] * taper[2 * point]
      im[point][lane] = samples[lane * hop + 2 * point + 1] * taper[2 * point + 1]
    }
  }

  transform(edit re, edit im)

  var windows = [[F32(0); band_count]; batch_windows]
  for band in 0..band_count {
    var energy = [F32(0); batch_windows]
    for bin in band_edges[band]..band_edges[band + 1] { add_bin(re, im, bin, edit energy) }
    for lane in 0..batch_windows { windows[lane][band] = energy[lane] }
  }

  windows
}

// A fast Fourier transform by decimation in frequency, which leaves its bins at `positions`.
inline fn transform(edit re: [Row; points], edit im: [Row; points]) {
  var half = points / 2
  while half >= 1 {
    stride = points / half
    for offset in 0..half {
      (cos, sin) = (cosines[offset * stride], sines[offset * stride])
      var low = offset
      while low < points {
        high = low + half
        var low_re = re[low], low_im = im[low], high_re = re[high], high_im = im[high]
        for lane in 0..batch_windows {
          (x, y) = (low_re[lane] - high_re[lane], low_im[lane] - high_im[lane])
          low_re[lane] += high_re[lane]
          low_im[lane] += high_im[lane]
          high_re[lane] = x * cos + y * sin
          high_im[lane] = y * cos - x * sin
        }

        (re[low], im[low], re[high], im[high]) = (low_re, low_im, high_re, high_im)
        low += 2 * half
      }
    }

    half /= 2
  }
}

// Separates the transforms of the even and the odd samples, and joins them into one bin.
inline fn add_bin(re: [Row; points], im: [Row; points], bin: Int, edit energy: Row) {
  (at, mirror) = (positions[bin], positions[points - bin])
  (cos, sin) = (cosines[bin], sines[bin])
  for lane in 0..batch_windows {
    (even_re, even_im) = (re[at][lane] + re[mirror][lane], im[at][lane] - im[mirror][lane])
    (odd_re, odd_im) = (im[at][lane] + im[mirror][lane], re[mirror][lane] - re[at][lane])
    x = even_re + odd_re * cos + odd_im * sin
    y = even_im + odd_im * cos - odd_re * sin
    energy[lane] += 0.25 * (x * x + y * y)
  }
}
