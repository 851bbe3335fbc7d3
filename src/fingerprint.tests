import math { tau }
import ./plain_prints
import ./sounds { hiss, mix, music, silence, speech }

fn Fingerprinter.add(edit self, piece: [F32]) {
  @add_with(piece.size, (edit samples) => samples.copy_from(piece))
}

fn of_samples(samples: [F32]) -> List<Fingerprint> {
  var fingerprinter = Fingerprinter()
  fingerprinter.add(samples)
  fingerprinter.finish()
}

fn mean_distance(first: [F32], second: [F32]) -> F64 {
  (a, b) = (of_samples(first), of_samples(second))
  size = min(a.size, b.size)
  var total = 0
  for i in 0..size { total += (a[i] ^ b[i]).count_ones() }
  F64(total) / F64(size)
}

test "the same sound stays close when it's quieter, noisy or half a tick late" {
  theme = music(1, 10)
  expect mean_distance(theme, theme.map(sample => sample * 0.1)) < 0.1
  expect mean_distance(theme, mix(theme, hiss(2, 10, 0.01))) < 2.0
  expect mean_distance(theme, theme[256..]) < 3.5
}

test "different sounds differ in about half of their bits" {
  expect 14.0 < mean_distance(music(1, 10), music(2, 10)) < 18.0
  expect 14.0 < mean_distance(speech(1, 10), speech(2, 10)) < 18.0
}

test "silence, the faintest hiss and a steady tone are blank, and music isn't" {
  tone = List.filled_by(16_000, i => F32(0.5 * (tau * 440.0 * F64(i) / 8000.0).sin()))
  for sound in [silence(2), hiss(1, 2, 0.0001), tone] {
    expect of_samples(sound) == List.filled(21, blank)
  }

  expect not of_samples(music(1, 2)).has(blank)
}

test "there's a moment only where all of its sound is" {
  (samples, moments) =
    each((0, 0), (1024, 0), (5631, 0), (5632, 1), (6143, 1), (6144, 2), (9216, 8))
  expect of_samples(hiss(1, 2, 0.1)[..samples]).size == moments
}

test "a moment hears nothing outside its own ticks" {
  sound = hiss(1, 3, 0.1)
  expect of_samples(sound[7 * hop..(7 + moment_ticks) * hop]) == [of_samples(sound)[7]]
}

test "the size of the pieces makes no difference" {
  sound = music(1, 3)
  var fingerprinter = Fingerprinter()
  for piece in sound.chunks(each(1, 511, 4608, 8000, 8704)) { fingerprinter.add(piece) }
  expect fingerprinter.finish() == of_samples(sound)
}

test "fingerprints equal the plain version's, at any length and volume" (
  seed: u16,
  size: u16,
  halvings: u8,
) {
  volume = F32(0.5).powi(halvings % 14)
  hum = List.filled_by(8000, i => F32(0.3 * (F64(i) * 0.4).sin()))
  sound = (speech(seed, 2) + silence(1) + hum + music(seed, 2)).map(sample => sample * volume)
  expect of_samples(sound[size % 8000..][..size % 40_000])
    == plain_prints.of_samples(sound[size % 8000..][..size % 40_000])
}
