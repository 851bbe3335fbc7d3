import random
import ./plain_prints
import ./sounds

// Each window's bands
fn measure_batch(samples: [F32]) -> List<List<F32>> {
  var workspace = Workspace(), bands: Bands = [[0.0; batch_windows]; band_count]
  workspace.measure_batch(samples, edit bands)
  List.filled_by(batch_windows, lane => bands.map(row => row[lane]))
}

// The Fourier transform as it's defined, for one band of one window.
fn plain_energy(window: [F32], band: Int) -> F64 {
  var energy = 0.0
  for bin in band_edges[band]..band_edges[band + 1] {
    var re = 0.0, im = 0.0
    for i, sample in window {
      tapered = F64(sample) * (pi * (F64(i) + 0.5) / 1024.0).sin()
      angle = tau * F64(bin * i) / 1024.0
      re += tapered * angle.cos()
      im -= tapered * angle.sin()
    }

    energy += re * re + im * im
  }

  energy
}

test "every lane agrees with the definition of the transform" {
  var rng = random.new(1), samples = List<F32>()
  for _ in 0..batch_samples { samples.push(F32(rng.float() - 0.5)) }

  for lane, bands in measure_batch(samples) {
    for band, energy in bands {
      expected = plain_energy(samples[lane * 512..lane * 512 + 1024], band)
      expect (F64(energy) - expected).abs() < expected * 1e-4
    }
  }
}

test "every lane rounds as the plain transform does" (seed: u16, is_music: Bool, quiet: u16) {
  var samples = if is_music { sounds.music(seed, 2) } else { sounds.hiss(seed, 2, 1.0) }
  samples[..quiet % batch_samples].fill(0.0)
  for lane, bands in measure_batch(samples[..batch_samples]) {
    expect bands == plain_prints.bands(samples[lane * 512..lane * 512 + 1024])
  }
}

test "a bin's mirror image has exactly its sine, and the opposite of its cosine" {
  for bin in 1..points / 2 {
    expect sines[points - bin] == sines[bin] and cosines[points - bin] == -cosines[bin]
  }
}

test "a tone lands in its band" {
  (hz, band) = each((260.0, 0), (1000.0, 18), (2900.0, 32))
  tone = List.filled_by(batch_samples, i => F32((tau * hz * F64(i) / 8000.0).sin()))
  bands = measure_batch(tone)[0]
  expect bands.find_max_by(energy => energy) == band
}

test "no band is empty" {
  for band in 0..band_count { expect band_edges[band + 1] - band_edges[band] >= 2 }
}
