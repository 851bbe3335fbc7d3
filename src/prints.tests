// Made-up fingerprints for tests.
import random

// Each seed gives moments that are unrelated to any other seed's.
pub fn material(seed: Int, size: Int) -> List<u32> {
  var rng = random.new(seed), moments = List<u32>()
  for _ in 0..size { moments.push(u32.wrap(rng.next())) }
  moments
}

// Flips exactly this many bits of each moment.
pub fn damaged(moments: [u32], bits: Int) -> List<u32> {
  mask = u32((1 << bits) - 1)
  List.filled_by(moments.size, i => moments[i] ^ mask.rotate_left(7 * i % 32))
}
