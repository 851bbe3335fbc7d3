// Why a group that's taken along a route suspects every block that's close.
part of sieve

spec fn table_word(outlines: Outlines, at: Int) -> u64 {
  require 0 <= at < all_row + lane_words

  if at >= all_row { return u64.max_value() }
  if at >= none_row { return 0 }
  word = outlines[at / 16][at % 8]
  if at / 8 % 2 == 0 { word } else { ~word }
}

spec fn is_table_of(outlines: Outlines, table: Table) -> Bool {
  opaque
  every at in 0..all_row + lane_words { table[at] == table_word(outlines, at) }
}

// The lanes have every wanted block that's close at this step, and only wanted blocks.
spec fn Group.is_sifted(
  self,
  moments: [Fingerprint],
  wanted: Lanes,
  step: Int,
  lanes: Lanes,
) -> Bool {
  is_among(lanes, wanted) and every lane, block in @blocks {
    if has_lane(wanted, lane) and distance.is_close(block, moments, step - 15) {
      has_lane(lanes, lane)
    }
  }
}

spec fn Group.is_reported(
  self,
  moments: [Fingerprint],
  wanted: Lanes,
  step: Int,
  found: [Suspects],
) -> Bool {
  every lane, block in @blocks {
    if has_lane(wanted, lane) and distance.is_close(block, moments, step - 15) {
      is_suspected(found, step, lane)
    }
  }
}

proof fn row_has_its_voters(outlines: Outlines, table: Table, row: Row, lane: Int, block: Block) {
  require 0 <= lane < lane_count, has_outline(outlines, lane, block)
  require is_table_of(outlines, table), row % lane_words == 0
  claim 2 * row_digit(table, row, lane) - 1 == vote(block, row)

  prove table[row + lane / 64] == table_word(outlines, row + lane / 64)

  if row < none_row {
    prove has_lane(outlines[row / 16], lane) == outline_has(block, row / 16)
  }
}

proof fn rows_have_their_voters(
  outlines: Outlines,
  table: Table,
  rows: [Row],
  lane: Int,
  block: Block,
) {
  require 0 <= lane < lane_count, has_outline(outlines, lane, block)
  require is_table_of(outlines, table), are_aligned(rows)
  decreases rows.size
  claim 2 * row_count(table, rows, lane) - rows.size == votes(block, rows)

  if rows.last() is some(last) {
    rows_have_their_voters(outlines, table, rows[..rows.size - 1], lane, block)
    row_has_its_voters(outlines, table, last, lane, block)
  }
}

proof fn margins_follow_rows(
  group: Group,
  table: Table,
  rows: [Row],
  wanted: Lanes,
  from: View,
  to: View,
  before: Margins,
  after: Margins,
) {
  require is_table_of(group.outlines, table), leads(rows, from, to), rows.size % 2 == 0
  require group.is_at(from, wanted, before)
  require every lane in 0..lane_count {
    margin_of(after, lane)
      == (margin_of(before, lane) + row_count(table, rows, lane) - rows.size / 2).floor_mod(128)
  }

  claim group.is_at(to, wanted, after)

  unfold group.is_at(from, wanted, before)
  prove every lane, block in group.blocks {
    if has_lane(wanted, lane) and has_sound(block) {
      margin_of(after, lane) == margin_for(block, to)
    }
  } by {
    rows_have_their_voters(group.outlines, table, rows, lane, block)
    unfold margin_for(block, from)
  }
}

proof fn signs_show_close_blocks(
  group: Group,
  moments: [Fingerprint],
  wanted: Lanes,
  step: Int,
  from: View,
  to: View,
  before: Margins,
  after: Margins,
  lanes: Lanes,
) {
  require covers(from, to, moments, step - 15)
  require group.is_at(from, wanted, before), group.is_at(to, wanted, after)
  require every lane in 0..lane_count {
    has_lane(lanes, lane)
      == (has_lane(wanted, lane)
        and (has_lane(before[sign_bit], lane)
          or has_lane(after[sign_bit], lane)
          or has_lane(group.erratic, lane)))
  }

  claim group.is_sifted(moments, wanted, step, lanes)

  prove every lane, block in group.blocks {
    if has_lane(wanted, lane) and distance.is_close(block, moments, step - 15) {
      has_lane(lanes, lane)
    }
  } by {
    if small_gap_of(block) <= max_small_gap {
      close_block_has_negative_margin(block, from, to, moments, step - 15)
    }
  }
}
