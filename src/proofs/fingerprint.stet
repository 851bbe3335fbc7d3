// What the lanes of a batch hold, in terms of all the sound so far.
part of fingerprint

spec fn column(bands: Bands, lane: Int) -> [F32] {
  require 0 <= lane < batch_windows
  claim result.size == band_count

  bands.map(row => row[lane])
}

// The band's energy in window `n`, if the sound has all of that window
spec fn is_window(value: F32, sound: [F32], n: Int, band: Int) -> Bool {
  require 0 <= band < band_count

  n < 0
    or (n * hop + window_size <= sound.size
      and identical(value, spectrum.plain_band(sound[n * hop..n * hop + window_size], band)))
}

// The same for the side that ends with window `n`
spec fn is_side(value: F32, sound: [F32], n: Int, band: Int) -> Bool {
  require 0 <= band < band_count

  n < 4
    or ((n + 2) * hop <= sound.size
      and identical(value, plain_side_band(sound[(n - 4) * hop..(n + 2) * hop], band)))
}

// The first `count` lanes are for the windows from `first` on.
spec fn are_windows(bands: Bands, sound: [F32], first: Int, count: Int) -> Bool {
  require count <= batch_windows

  every band in 0..band_count {
    every lane in 0..count { is_window(bands[band][lane], sound, first + lane, band) }
  }
}

spec fn are_sides(bands: Bands, sound: [F32], first: Int, count: Int) -> Bool {
  require count <= batch_windows

  every band in 0..band_count {
    every lane in 0..count { is_side(bands[band][lane], sound, first + lane, band) }
  }
}

spec fn lane_before(last_batch: Row, batch: Row, lane: Int) -> F32 {
  require -batch_windows <= lane < batch_windows

  if lane < 0 { last_batch[lane + batch_windows] } else { batch[lane] }
}

spec fn weighted(last_batch: Row, batch: Row, lane: Int) -> F32 {
  require 0 <= lane < batch_windows

  F32(0)
    + lane_before(last_batch, batch, lane - 4) * 1.0
    + lane_before(last_batch, batch, lane - 3) * 2.0
    + lane_before(last_batch, batch, lane - 2) * 3.0
    + lane_before(last_batch, batch, lane - 1) * 2.0
    + lane_before(last_batch, batch, lane) * 1.0
}

spec fn Batches.has_moments(self, sound: [F32]) -> Bool {
  @moments.size == max(@window_count - 9, 0) and are_moments_of(sound, @moments)
}

// It has taken whole batches of this sound, and can take another.
spec fn Batches.follows(self, sound: [F32]) -> Bool {
  opaque
  @has_moments(sound)
    and are_windows(@windows, sound, @window_count - batch_windows, batch_windows)
    and are_sides(@sides, sound, @window_count - batch_windows, batch_windows)
}

proof fn windows_make_a_side(
  last_batch: Row,
  batch: Row,
  sound: [F32],
  first: Int,
  lane: Int,
  band: Int,
) {
  require 0 <= lane < batch_windows, 0 <= band < band_count
  require every k in lane - 4..lane + 1 {
    is_window(lane_before(last_batch, batch, k), sound, first + k, band)
  }

  claim is_side(weighted(last_batch, batch, lane), sound, first + lane, band)
}

proof fn sides_make_a_moment(
  before: Bands,
  after: Bands,
  sound: [F32],
  first: Int,
  count: Int,
  lane: Int,
) {
  require 0 <= lane < count <= batch_windows, first + lane >= 9
  require are_sides(before, sound, first - side_windows, count),
    are_sides(after, sound, first, count)

  start = (first + lane - 9) * hop
  claim start + 5632 <= sound.size
    and plain_comparison(column(before, lane), column(after, lane))
      == plain_moment(sound[start..start + 5632])

  own = sound[start..start + 5632]
  prove identical(column(before, lane), plain_side(own[..3072]))
  prove identical(column(after, lane), plain_side(own[2560..]))
}
