// Compares a block of one episode's moments with every position in another episode.
import ./fingerprint { Fingerprint }

// A single moment often agrees with another by chance, but a second's worth seldom does.
pub const block_size = 16

pub type Block = [Fingerprint; block_size]

// The number of bits in which two fingerprints differ
pub fn between(a: Fingerprint, b: Fingerprint) -> Int { (a ^ b).count_ones() }

// The number of positions at which a whole block fits.
pub fn position_count(moments: Size) -> Size { max(moments - block_size + 1, 0) }

// Sets distances[at] to the number of bits in which the block differs from the moments at `at`.
pub simd fn measure(block: Block, moments: [Fingerprint], edit distances: [u16]) {
  require distances.size == position_count(moments.size)

  // The compiler gives each vector lane a position of its own.
  for at in 0..distances.size {
    var total: u32 = 0
    for i in 0..block_size { total += u32(between(block[i], moments[at + i])) }
    distances[at] = u16(total)
  }
}

const scan_width = 64

// Lists the positions whose distance is at most `limit`, in order.
pub simd fn find_close(distances: [u16], limit: u16) -> List<Size> {
  var found = List<Size>(), start: Size = 0
  while start < distances.size {
    end = min(start + scan_width, distances.size)
    if end - start < scan_width or has_close(distances, start, limit) {
      for at in start..end {
        if distances[at] <= limit { found.push(at) }
      }
    }

    start = end
  }

  found
}

inline fn has_close(distances: [u16], start: Size, limit: u16) -> Bool {
  require start + scan_width <= distances.size

  var close: u64 = 0
  for lane in 0..scan_width {
    close |= if distances[start + lane] <= limit { u64(1) << lane } else { 0 }
  }

  close != 0
}
