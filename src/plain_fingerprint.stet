// The fingerprint of one moment, a number at a time, for claims to compare the vector code with.
part of fingerprint

// The weighted sum of one band in five windows
spec fn plain_side_band(sound: [F32], band: Int) -> F32 {
  opaque

  require sound.size == 3072 and 0 <= band < 33

  F32(0)
    + spectrum.plain_band(sound[0..1024], band) * 1.0
    + spectrum.plain_band(sound[512..1536], band) * 2.0
    + spectrum.plain_band(sound[1024..2048], band) * 3.0
    + spectrum.plain_band(sound[1536..2560], band) * 2.0
    + spectrum.plain_band(sound[2048..3072], band) * 1.0
}

spec fn plain_side(sound: [F32]) -> [F32] {
  require sound.size == 3072
  claim result.size == 33

  range_list(0, 33).map(band => plain_side_band(sound, band))
}

spec fn plain_energy(before: [F32], after: [F32], bands: Int) -> F32 {
  require 0 <= bands <= min(before.size, after.size)

  if bands == 0 { return 0.0 }
  plain_energy(before, after, bands - 1) + (before[bands - 1] + after[bands - 1])
}

spec fn plain_change(before: [F32], after: [F32], bands: Int) -> F32 {
  require 0 <= bands <= min(before.size, after.size)

  if bands == 0 { return 0.0 }
  plain_change(before, after, bands - 1) + (after[bands - 1] - before[bands - 1]).abs()
}

spec fn plain_bits(before: [F32], after: [F32], floor: F32, count: Int) -> u32 {
  require 0 <= count <= 32 and before.size == 33 and after.size == 33

  if count == 0 { return 0 }
  band = count - 1
  is_set = (after[band] + floor) * (before[band + 1] + floor)
    > (after[band + 1] + floor) * (before[band] + floor)
  plain_bits(before, after, floor, band) | (if is_set { u32(1) << band } else { 0 })
}

spec fn plain_comparison(before: [F32], after: [F32]) -> u32 {
  opaque

  require before.size == 33 and after.size == 33

  energy = plain_energy(before, after, 33)
  if energy < 0.2 or plain_change(before, after, 33) < energy * 0.02 { return 0 }
  plain_bits(before, after, energy * 1e-7, 32)
}

// It's given only the moment's own 11 ticks of sound.
pub spec fn plain_moment(sound: [F32]) -> u32 {
  opaque

  require sound.size == 5632

  plain_comparison(plain_side(sound[..3072]), plain_side(sound[2560..]))
}

// Each of these is the fingerprint of the moment that starts at its tick.
pub spec fn are_moments_of(sound: [F32], moments: [u32]) -> Bool {
  every n, moment in moments {
    512 * n + 5632 <= sound.size and moment == plain_moment(sound[512 * n..512 * n + 5632])
  }
}
