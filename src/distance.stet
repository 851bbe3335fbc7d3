// Compares a block of one episode's moments with every position in another episode.
part nibbles

import ./fingerprint { Fingerprint }

// A single moment often agrees with another by chance, but a second's worth seldom does.
pub const block_size = 16

pub type Block = [Fingerprint; block_size]

// The number of bits in which two fingerprints differ
pub fn between(a: Fingerprint, b: Fingerprint) -> Int { (a ^ b).count_ones() }

// The number of positions at which a whole block fits.
pub fn position_count(moments: Size) -> Size { max(moments - block_size + 1, 0) }

// The plain version: how many bits of the block's first `size` moments differ from those at `at`.
pub spec fn plain_distance(block: Block, moments: [Fingerprint], at: Int, size: Int) -> Int {
  require 0 <= size <= 16 and 0 <= at and at + size <= moments.size
  decreases size

  if size == 0 { return 0 }
  plain_distance(block, moments, at, size - 1)
    + (block[size - 1] ^ moments[at + size - 1]).count_ones()
}

pub spec fn plain_distances(block: Block, moments: [Fingerprint]) -> List<u16> {
  List.filled_by(max(moments.size - 15, 0), at => u16(plain_distance(block, moments, at, 16)))
}

// Sets distances[at] to the number of bits in which the block differs from the moments at `at`.
pub simd fn measure(block: Block, track: Track, edit distances: [u16]) {
  require distances.size == position_count(track.moments.size)
  claim distances == plain_distances(block, track.moments)
  claim never panics
  claim terminates

  // AVX-512 counts bits faster than it looks them up. Elsewhere, only what's left over is counted.
  var done: Size = 0
  if not has_avx512() {
    while done + tile_size <= distances.size {
      invariant every at in 0..done {
        distances[at] == plain_distance(block, track.moments, at, 16)
      }

      distances[done..done + tile_size].copy_from(look_up_tile(block, track, done))
      done += tile_size
    }
  }

  // The compiler gives each vector lane a position of its own.
  for at in done..distances.size { distances[at] = count_at(block, track.moments, at) }
}

inline fn count_at(block: Block, moments: [Fingerprint], at: Size) -> u16 {
  proved require at + block_size <= moments.size
  claim result == plain_distance(block, moments, at, 16)
  claim never panics

  var total: u32 = 0
  for i in 0..block_size { total += u32(between(block[i], moments[at + i])) }

  u16(total)
}

const scan_width = 64

// Lists the positions whose distance is at most `limit`, in order.
pub simd fn find_close(distances: [u16], limit: u16) -> List<Size> {
  var found = List<Size>(), start: Size = 0
  while start < distances.size {
    end = min(start + scan_width, distances.size)
    if end - start < scan_width or has_close(distances, start, limit) {
      for at in start..end {
        if distances[at] <= limit { found.push(at) }
      }
    }

    start = end
  }

  found
}

inline fn has_close(distances: [u16], start: Size, limit: u16) -> Bool {
  require start + scan_width <= distances.size

  var close: u64 = 0
  for lane in 0..scan_width {
    close |= if distances[start + lane] <= limit { u64(1) << lane } else { 0 }
  }

  close != 0
}
