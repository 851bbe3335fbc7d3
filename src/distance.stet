// Measures how far a block of one episode's moments is from a position in another episode.
import ./fingerprint { Fingerprint, blank }

// A single moment often agrees with another by chance, but a second's worth seldom does.
pub const block_size = 16

pub type Block = [Fingerprint; block_size]

// A run has to average fewer differing bits than this. Unrelated sound averages 16, and the same
// music under different dialogue averages 8 or more, unless the dialogue is much the quieter.
pub const max_bits = 7

// The number of bits in which two fingerprints differ
pub fn between(a: Fingerprint, b: Fingerprint) -> Int { (a ^ b).count_ones() }

pub inline fn block_at(moments: [Fingerprint], start: Size) -> Block {
  require start + block_size <= moments.size
  claim result == moments[start..start + block_size]

  var block: Block = [blank; block_size]
  for i in 0..block_size { block[i] = moments[start + i] }
  block
}

// The most bits in which a block may differ from moments that are close to it. Silence agrees with
// any other silence, so only a block's sound earns it an allowance, and a quiet one gets none.
pub inline fn allowance(block: Block) -> Int? {
  claim (result is none) == (sounding_count(block) < 8)
  claim if result is some(bits) { bits == 7 * sounding_count(block) }

  var sounding: u32 = 0
  for i in 0..block_size { sounding += u32(Int(block[i] != blank)) }
  if sounding < block_size / 2 { none } else { Int(sounding) * max_bits }
}

// The plain version: how many bits of the block's first `size` moments differ from those at `at`.
pub spec fn plain_distance(
  block: [Fingerprint],
  moments: [Fingerprint],
  at: Int,
  size: Int,
) -> Int {
  require 0 <= size <= block.size and 0 <= at and at + size <= moments.size
  decreases size

  if size == 0 { return 0 }
  plain_distance(block, moments, at, size - 1)
    + (block[size - 1] ^ moments[at + size - 1]).count_ones()
}

pub spec fn sounding_count(block: [Fingerprint]) -> Int { block.count(moment => moment != 0) }

// What a plain search would look for: at least half of the block is sound, and the moments at `at`
// differ from it in at most 7 bits for each moment of that sound.
pub spec fn is_close(block: [Fingerprint], moments: [Fingerprint], at: Int) -> Bool {
  opaque
  block.size == 16
    and 0 <= at <= moments.size - 16
    and sounding_count(block) >= 8
    and plain_distance(block, moments, at, 16) <= 7 * sounding_count(block)
}

// The number of bits in which the block differs from the moments at `at`
pub inline fn measure(block: Block, moments: [Fingerprint], at: Size) -> Int {
  require at + block_size <= moments.size
  claim result == plain_distance(block, moments, at, 16)
  claim never panics
  claim terminates

  var total: u32 = 0
  for i in 0..block_size { total += u32(between(block[i], moments[at + i])) }

  total
}

pub inline fn is_within_allowance(block: Block, moments: [Fingerprint], at: Size) -> Bool {
  require at + block_size <= moments.size
  claim result == is_close(block, moments, at)

  allowance(block) is some(bits) and measure(block, moments, at) <= bits
}
