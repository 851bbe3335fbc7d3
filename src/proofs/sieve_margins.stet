// Reads the sieve's vectors one lane at a time, as ordinary numbers.
part of sieve

spec fn digit(lanes: Lanes, lane: Int) -> Int { Int(has_lane(lanes, lane)) }

// A block's margin, read as a number from 0 to 127
spec fn margin_of(margins: Margins, lane: Int) -> Int {
  digit(margins[0], lane)
    + 2 * digit(margins[1], lane)
    + 4 * digit(margins[2], lane)
    + 8 * digit(margins[3], lane)
    + 16 * digit(margins[4], lane)
    + 32 * digit(margins[5], lane)
    + 64 * digit(margins[6], lane)
}

// Is 1 if the row has this block, and otherwise 0.
spec fn row_digit(table: Table, row: Row, lane: Int) -> Int {
  opaque

  claim 0 <= result <= 1

  Int(0 <= lane < lane_count and has_bit(table[row + lane / 64], lane % 64))
}

// How many of the rows have this block
spec fn row_count(table: Table, rows: [Row], lane: Int) -> Int {
  rows.sum(row => row_digit(table, row, lane))
}

// What's still to be added at the next bit
spec fn carry_of(changing: Lanes, rising: Lanes, lane: Int) -> Int {
  if not has_lane(changing, lane) { 0 } else if has_lane(rising, lane) { 1 } else { -1 }
}
