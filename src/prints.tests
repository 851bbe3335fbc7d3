// Made-up fingerprints for tests.
import random

// Each seed gives moments that are unrelated to any other seed's.
pub fn material(seed: Int, size: Int) -> List<u32> {
  var rng = random.new(seed), moments = List<u32>()
  for _ in 0..size { moments.push(u32.wrap(rng.next())) }
  moments
}

// Flips exactly this many bits of each moment.
pub fn damaged(moments: [u32], bits: Int) -> List<u32> {
  mask = u32((1 << bits) - 1)
  List.filled_by(moments.size, i => moments[i] ^ mask.rotate_left(7 * i % 32))
}

// Changes as sound's fingerprints do, by up to `flips` bits a moment, with a silence now and then.
pub fn drifting(seed: Int, size: Int, flips: Int) -> List<u32> {
  var rng = random.new(seed), moments = List<u32>()
  var moment = u32.wrap(rng.next())
  while moments.size < size {
    for _ in 0..flips { moment ^= u32(1) << rng.below(32) }
    moments.push(moment)
    if rng.chance(0.01) { moments.grow_by(rng.below(24), 0) }
  }

  moments.truncate(size)
  moments
}

// Flips each bit with this probability, except in silence.
pub fn noisy(seed: Int, moments: [u32], probability: F64) -> List<u32> {
  var rng = random.new(seed), result: List<u32> = copy moments
  for edit moment in result {
    if moment == 0 { continue }
    for bit in 0..32 { moment ^= u32(Int(rng.chance(probability))) << bit }
  }

  result
}
