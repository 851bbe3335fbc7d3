// Made-up sound for tests, at 8 kHz.
import math { tau }
import random

const rate = 8000

// A tune of plucked notes over a bass line and a drum. Each seed gives a different one.
pub fn music(seed: Int, seconds: Int) -> List<F32> {
  var rng = random.new(seed), sound = silence(seconds)
  beat = rng.between(1500, 2600)
  for start in 0..sound.size by beat {
    add_note(edit sound, start, 2 * beat, pitch(rng.between(12, 36)), 5, 0.1)
    if rng.chance(0.5) {
      add_note(edit sound, start, 3 * beat, pitch(rng.below(12)), 8, 0.08)
    }

    if rng.chance(0.4) { add_drum(edit sound, start, edit rng) }
  }

  sound
}

// Something like talking: bursts with a voice's harmonics, and pauses, in a room with a faint hiss.
pub fn speech(seed: Int, seconds: Int) -> List<F32> {
  var rng = random.new(seed), sound = hiss(seed + 1_000_000, seconds, 0.002), start = 0
  while start < sound.size {
    size = rng.between(700, 2400)
    add_note(edit sound, start, size, 100.0 + 140.0 * rng.float(), 12, 0.05 + 0.15 * rng.float())
    start += size + if rng.chance(0.15) { rng.between(2000, 8000) } else { rng.below(400) }
  }

  sound
}

pub fn hiss(seed: Int, seconds: Int, level: F64) -> List<F32> {
  var rng = random.new(seed), sound = silence(seconds)
  for edit sample in sound { sample = F32((2.0 * rng.float() - 1.0) * level) }
  sound
}

pub fn silence(seconds: Int) -> List<F32> { List.filled(seconds * rate, F32(0)) }

pub fn mix(first: [F32], second: [F32]) -> List<F32> {
  List.filled_by(first.size, i => first[i] + second[i])
}

fn pitch(semitones: Int) -> F64 { 110.0 * 2.0.pow(F64(semitones) / 12.0) }

fn add_note(edit sound: [F32], start: Int, size: Int, hz: F64, harmonics: Int, level: F64) {
  for harmonic in 1..=harmonics {
    step = tau * hz * F64(harmonic) / F64(rate)
    if step >= tau / 2.0 { break }

    // Each value of a sine wave follows from the two before it.
    factor = 2.0 * step.cos()
    var previous = -step.sin(), value = 0.0
    for i in 0..min(size, sound.size - start) {
      sound[start + i] += F32(value * level / F64(harmonic) * F64(size - i) / F64(size))
      (previous, value) = (value, factor * value - previous)
    }
  }
}

fn add_drum(edit sound: [F32], start: Int, edit rng: random.Rng) {
  for i in 0..min(600, sound.size - start) {
    sound[start + i] += F32((rng.float() - 0.5) * 0.15 * F64(600 - i) / 600.0)
  }
}
