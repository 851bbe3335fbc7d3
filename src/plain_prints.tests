// Fingerprints worked out a number at a time. The vector code rounds in just the same way.
import math { pi, tau }

const band_edges: List<Int> = List.filled_by(34, band => {
  hz = 250.0 * 12.0.pow(F64(band) / 33.0)
  (hz * 1024.0 / 8000.0).round().to_int() else panic("a bin is a small number")
})

const taper: List<F32> = List.filled_by(1024, i => F32((pi * (F64(i) + 0.5) / 1024.0).sin()))
const cosines: List<F32> = List.filled_by(512, i => F32((tau * F64(i) / 1024.0).cos()))
const sines: List<F32> = List.filled_by(512, i => F32((tau * F64(i) / 1024.0).sin()))

fn reverse_bits(bin: Int) -> Int {
  var reversed = 0
  for bit in 0..9 { reversed = 2 * reversed + ((bin >> bit) & 1) }
  reversed
}

// The energy in each band of a window of 1,024 samples
pub fn bands(window: [F32]) -> List<F32> {
  var re = List.filled_by(512, i => window[2 * i] * taper[2 * i])
  var im = List.filled_by(512, i => window[2 * i + 1] * taper[2 * i + 1])
  for half in [256, 128, 64, 32, 16, 8, 4, 2, 1] {
    for low in 0..512 {
      if low & half != 0 { continue }

      (high, angle) = (low + half, low % half * 512 / half)
      (x, y) = (re[low] - re[high], im[low] - im[high])
      re[low] += re[high]
      im[low] += im[high]
      re[high] = x * cosines[angle] + y * sines[angle]
      im[high] = y * cosines[angle] - x * sines[angle]
    }
  }

  List.filled_by(33, band => {
    var energy = F32(0)
    for bin in band_edges[band]..band_edges[band + 1] {
      (at, mirror) = (reverse_bits(bin), reverse_bits(512 - bin))
      (even_re, even_im) = (re[at] + re[mirror], im[at] - im[mirror])
      (odd_re, odd_im) = (im[at] + im[mirror], re[mirror] - re[at])
      x = even_re + odd_re * cosines[bin] + odd_im * sines[bin]
      y = even_im + odd_im * cosines[bin] - odd_re * sines[bin]
      energy += 0.25 * (x * x + y * y)
    }

    energy
  })
}

pub fn of_samples(samples: [F32]) -> List<u32> {
  windows = List.filled_by(max(samples.size / 512 - 1, 0), n => bands(samples[512 * n..][..1024]))
  List.filled_by(max(windows.size - 9, 0), moment => of_windows(windows[moment..moment + 10]))
}

fn of_windows(windows: [List<F32>]) -> u32 {
  before = add_up(windows[..5])
  after = add_up(windows[5..])

  var energy = F32(0), change = F32(0)
  for band in 0..33 {
    energy += before[band] + after[band]
    change += (after[band] - before[band]).abs()
  }

  if energy < 0.2 or change < energy * 0.02 { return 0 }

  floor = energy * 1e-7
  var bits: u32 = 0
  for band in 0..32 {
    lower = (after[band] + floor) * (before[band + 1] + floor)
    higher = (after[band + 1] + floor) * (before[band] + floor)
    bits |= u32(Int(lower > higher)) << band
  }

  bits
}

fn add_up(windows: [List<F32>]) -> List<F32> {
  weights: [F32; 5] = [1.0, 2.0, 3.0, 2.0, 1.0]
  var total = List.filled(33, F32(0))
  for i, window in windows {
    for band in 0..33 { total[band] += window[band] * weights[i] }
  }

  total
}
