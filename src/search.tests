import random
import ./prints { drifting, material, noisy }

// Measures every block at every position.
fn plain_close(episodes: [List<Fingerprint>], later: Int) -> List<Close> {
  moments = episodes[later]
  var found = List<Close>()
  for episode, earlier in episodes[..later] {
    for start in 0..earlier.size - 15 by 16 {
      sounding = earlier[start..start + 16].count(moment => moment != 0)
      if sounding < 8 { continue }

      for at in 0..moments.size - 15 {
        var bits = 0
        for i in 0..16 { bits += (earlier[start + i] ^ moments[at + i]).count_ones() }
        if bits <= 7 * sounding { found.push(Close { episode, start, at }) }
      }
    }
  }

  found
}

// Returns what the last episode is close to, once every episode's finds have been checked.
fn checked_close(episodes: [List<Fingerprint>]) -> List<Close> {
  index = Index(episodes)
  var found = List<Close>()
  for later in 0..episodes.size {
    found.clear()
    index.each_close(later, close => found.push(close))

    // The sorts are stable, so this also compares the order on each diagonal.
    expect found.sorted_by(it => (it.episode, it.at - it.start))
      == plain_close(episodes, later).sorted_by(it => (it.episode, it.at - it.start))
  }

  found
}

test "every close position is found, and no other" (seed: u16, sizes: [u8; 4], flips: u8) {
  sound = drifting(seed, 300, flips % 40)
  _ = checked_close(List.filled_by(4, n => noisy(n, sound[7 * n..][..sizes[n]], 0.125)))
}

test "episodes may share a group, fill several, or be longer than a route" {
  sound = drifting(1, 8400, 5)
  found = checked_close([
    noisy(1, sound[..100], 0.1),
    [],
    sound[..15] + sound[8300..],
    sound,
    noisy(2, sound[8000..8300], 0.2),
  ])
  expect found.any(it => it.episode == 3 and it.start >= 16 * lane_count)
}

test "a close position is found where one route gives way to the next" {
  block = material(1, 16)
  at = each(route_steps - 18..route_steps + 2)
  expect checked_close([block, List.filled(at, u32(0)) + block])
    == [Close { episode: 0, start: 0, at }]
}

// The sieve's bound is exact here, and is spread evenly over its two gaps, so it has no slack.
test "a block is found at its very allowance, however little its outline says" (
  seed: u16,
  left_out: u8,
  before: u8,
) {
  var rng = random.new(seed), block = List<u32>()
  for moment in material(seed, 8) { block.extend([moment, moment]) }

  var places = List.filled_by(256, place => place)
  rng.shuffle(edit places)
  for place in places[..left_out] { block[place / 32 * 2 + 1] ^= u32(1) << (place % 32) }

  var heard = block
  for place in places[..min(112, Int(left_out))] { heard[place / 32 * 2] ^= u32(1) << (place % 32) }
  for n in 0..112 - Int(left_out) {
    place = places[Int(left_out) + n]
    heard[place / 32 * 2 + n % 2] ^= u32(1) << (place % 32)
  }

  found = checked_close([block, drifting(seed, before, 5) + heard])
  expect found.has(Close { episode: 0, start: 0, at: before })
}

test "an exact copy is found, even where its margin is at its very lowest" (seed: u16) {
  // Each odd moment differs from the one before in this many bits.
  bits = each(14..=19)
  var block = List<u32>()
  for moment in material(seed, 8) { block.extend([moment, moment ^ u32((1 << bits) - 1)]) }
  expect checked_close([block, drifting(seed, 20, 5) + block])
    .has(Close { episode: 0, start: 0, at: 20 })
}

test "a block that's only close because of brief flips is found" (seed: u16, count: u8) {
  var rng = random.new(seed), heard = List.filled(16, u32(0xffff_ff80))

  // Some bits agree for just a moment. Another disagrees for a while, to use up the allowance.
  for n in 0..count % 15 { heard[rng.below(16)] |= u32(1) << (n % 7) }
  extra = 112 - heard.sum(moment => (~moment).count_ones())
  for edit moment in heard[..extra] { moment ^= 0x100 }

  // Its outline leaves out one bit, so the bound is an odd number, and isn't helped by rounding.
  var block = List.filled(16, u32.max_value())
  block[15] ^= 0x400
  heard[15] ^= 0x400

  before = drifting(seed, rng.below(40), 5) + [0xffff_fe80, 0xffff_fe80]
  found = checked_close([block, before + heard + [0xffff_fb80, 0]])
  expect found.has(Close { episode: 0, start: 0, at: before.size })
}

test "a block whose moments have nothing in common is still found" {
  block = List.filled_by(16, i => if i % 2 == 0 { u32(0x0f0f_0f0f) } else { 0xf0f0_f0f0 })
  expect checked_close([block, block + block]).size == 9
}
