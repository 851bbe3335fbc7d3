// Made-up audio at 8 kHz, whose length is a whole number of ticks.
import random

// Letters that play as noise for this many ticks
pub fn noise(seed: Int, ticks: Size) -> List<u8> {
  var rng = random.new(seed), letters = List<u8>()
  for _ in 0..512 * ticks {
    letters.extend(if rng.chance(0.5) { "mz" } else { "mA" })
  }

  letters
}

pub fn quiet(ticks: Size) -> List<u8> { copy "m^".repeat(512 * ticks).bytes }

pub fn with_pauses(parts: [List<u8>]) -> List<u8> { parts.join(quiet(12)) }
