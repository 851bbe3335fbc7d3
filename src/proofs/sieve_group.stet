// What a group's vectors say about the block in each lane.
part of sieve

spec fn outline_has(block: Block, bit: Int) -> Bool {
  require 0 <= bit < outline_bits

  has_bit(block[2 * (bit / 32)], bit % 32)
}

spec fn has_outline(outlines: Outlines, lane: Int, block: Block) -> Bool {
  every bit in 0..outline_bits { has_lane(outlines[bit], lane) == outline_has(block, bit) }
}

spec fn has_sound(block: Block) -> Bool { distance.sounding_count(block) >= 8 }

spec data Summary { margin: Int, is_erratic: Bool, is_allowed: Bool }

spec fn summary_of(margins: Margins, erratic: Lanes, allowed: Lanes, lane: Int) -> Summary {
  Summary {
    margin: margin_of(margins, lane),
    is_erratic: has_lane(erratic, lane),
    is_allowed: has_lane(allowed, lane),
  }
}

spec fn unpacked(word: u32) -> Summary {
  Summary {
    margin: word & 127,
    is_erratic: has_bit(word, erratic_bit),
    is_allowed: has_bit(word, allowed_bit),
  }
}

spec fn is_summary(summary: Summary, block: Block) -> Bool {
  if has_sound(block) {
    summary.margin == margin_for(block, silence())
      and summary.is_erratic == (small_gap_of(block) > max_small_gap)
      and summary.is_allowed
  }
}
