// Why a close block has a negative margin at one of its position's two steps.
part of sieve

// What's under an outline after some step, with the ignored bits left as they were, and the
// discount at that step
pub spec data View { under: Outline, discount: Int }

pub type Outline = [Fingerprint; outline_size]

pub spec fn silence() -> View { View { under: [blank; outline_size], discount: 0 } }

spec fn apart(a: Fingerprint, b: Fingerprint) -> Int {
  opaque

  claim 0 <= result <= 32

  (a ^ b).count_ones()
}

// The block's gap, over just the first few places of its outline
spec fn gap_of(block: Block, under: Outline, places: Int) -> Int {
  require 0 <= places <= outline_size
  claim result >= 0

  if places == 0 { return 0 }
  gap_of(block, under, places - 1) + apart(block[2 * places - 2], under[places - 1])
}

// The bits in which the block's first few odd moments differ from its even ones
spec fn left_out_of(block: Block, places: Int) -> Int {
  require 0 <= places <= outline_size
  claim result >= 0

  if places == 0 { return 0 }
  left_out_of(block, places - 1) + apart(block[2 * places - 2], block[2 * places - 1])
}

spec fn small_gap_of(block: Block) -> Int {
  (7 * distance.sounding_count(block) + left_out_of(block, outline_size)) / 2
}

// The gap as it's counted
spec fn counted_gap(block: Block, view: View) -> Int {
  gap_of(block, view.under, outline_size) - view.discount
}

// What the block's margin should be, as a number from 0 to 127. It's negative from 64 on.
spec fn margin_for(block: Block, view: View) -> Int {
  opaque
  (counted_gap(block, view) - small_gap_of(block) - 1).floor_div(2).floor_mod(128)
}

// The bits that two views in a row have ignored, in the first few pairs of moments from `at`
spec fn ignored_in(
  even: Outline,
  odd: Outline,
  moments: [Fingerprint],
  at: Int,
  places: Int,
) -> Int {
  require 0 <= places <= outline_size and 0 <= at <= moments.size - block_size

  if places == 0 { return 0 }
  ignored_in(even, odd, moments, at, places - 1)
    + apart(even[places - 1], moments[at + 2 * places - 2])
    + apart(odd[places - 1], moments[at + 2 * places - 1])
}

// These are a position's two views. Their discounts make up for all that's ignored there, and are
// too small to make a margin overflow.
spec fn covers(even: View, odd: View, moments: [Fingerprint], at: Int) -> Bool {
  opaque
  even.discount <= max_ignored + 1
    and odd.discount <= max_ignored + 1
    and if 0 <= at <= moments.size - block_size {
      ignored_in(even.under, odd.under, moments, at, outline_size) <= even.discount + odd.discount
    }
}

proof fn no_shortcut(a: Fingerprint, b: Fingerprint, c: Fingerprint) {
  claim apart(a, c) <= apart(a, b) + apart(b, c)
}

proof fn gaps_bound_distance(
  block: Block,
  even: View,
  odd: View,
  moments: [Fingerprint],
  at: Int,
  places: Int,
) {
  require 0 <= places <= outline_size and 0 <= at <= moments.size - block_size
  decreases places
  claim gap_of(block, even.under, places) + gap_of(block, odd.under, places)
    <= distance.plain_distance(block, moments, at, 2 * places)
      + left_out_of(block, places)
      + ignored_in(even.under, odd.under, moments, at, places)

  if places == 0 { return }
  gaps_bound_distance(block, even, odd, moments, at, places - 1)
  i = 2 * places - 2
  no_shortcut(block[i], moments[at + i], even.under[places - 1])
  no_shortcut(block[i], moments[at + i + 1], odd.under[places - 1])
  no_shortcut(block[i], block[i + 1], moments[at + i + 1])
}

proof fn close_block_has_negative_margin(
  block: Block,
  even: View,
  odd: View,
  moments: [Fingerprint],
  at: Int,
) {
  require distance.is_close(block, moments, at), covers(even, odd, moments, at)
  require small_gap_of(block) <= max_small_gap
  claim margin_for(block, even) >= 64 or margin_for(block, odd) >= 64

  gaps_bound_distance(block, even, odd, moments, at, outline_size)
}
