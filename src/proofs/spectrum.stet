// Reads the transform's vectors one lane at a time, and compares each with its own window.
part of spectrum

spec fn lane_of(point: Point, lane: Int) -> Complex {
  require 0 <= lane < batch_windows

  Complex { re: point.re[lane], im: point.im[lane] }
}

spec fn window_of(samples: [F32], lane: Int) -> [F32] {
  require samples.size == batch_samples and 0 <= lane < batch_windows

  samples[lane * hop..lane * hop + window_size]
}

spec fn is_point(point: Point, samples: [F32], size: Int, i: Int) -> Bool {
  opaque
  samples.size == batch_samples and size >= 1 and every lane in 0..batch_windows {
    identical(lane_of(point, lane), plain_point(window_of(samples, lane), size, i))
  }
}

// The points are those from `first` on, `spacing` apart.
spec fn are_points(
  some_points: [Point],
  samples: [F32],
  size: Int,
  first: Int,
  spacing: Int,
) -> Bool {
  every i, point in some_points { is_point(point, samples, size, first + i * spacing) }
}

// Where three stages can work on 8 points
spec fn is_group(first: Int, offset: Int, spacing: Int) -> Bool {
  spacing is 1 | 8 | 64
    and 0 <= first < points
    and first % (radix * spacing) == offset
    and offset < spacing
}

spec fn is_butterfly(
  a: Point,
  b: Point,
  angle: Int,
  is_turned: Bool,
  sum: Point,
  turned: Point,
) -> Bool {
  0 <= angle < points and every lane in 0..batch_windows {
    identical(lane_of(sum, lane), sum_of(lane_of(a, lane), lane_of(b, lane)))
      and identical(
        lane_of(turned, lane),
        difference_of(lane_of(a, lane), lane_of(b, lane), angle, is_turned),
      )
  }
}

proof fn butterfly_halves(
  a: Point,
  b: Point,
  sum: Point,
  turned: Point,
  samples: [F32],
  size: Int,
  i: Int,
) {
  require size >= 1, size < points, 0 <= i, i + size < points, i % (2 * size) < size
  require (i + size) % (2 * size) >= size, (i + size) % size == i % size
  require is_point(a, samples, 2 * size, i), is_point(b, samples, 2 * size, i + size)
  require is_butterfly(a, b, i % size * (points / size), size >= 8 or i % size > 0, sum, turned)
  claim is_point(sum, samples, size, i), is_point(turned, samples, size, i + size)
}

// A stage has done its first `done` butterflies.
spec fn is_partway(
  group: [Point; radix],
  samples: [F32],
  first: Int,
  spacing: Int,
  half: Int,
  done: Int,
) -> Bool {
  require half >= 1

  every i in 0..radix {
    is_done = pair_of(i, half) < done
    is_point(
      group[i],
      samples,
      if is_done { half * spacing } else { 2 * half * spacing },
      first + i * spacing,
    )
  }
}

proof fn pair_is_in_step(first: Int, offset: Int, spacing: Int, half: Int, n: Int) {
  require is_group(first, offset, spacing), half is 1 | 2 | 4, 0 <= n < radix / 2

  (size, i) = (half * spacing, first + (n / half * 2 * half + n % half) * spacing)
  claim 1 <= size < points, 0 <= i, i + size < points, i % (2 * size) < size
  claim (i + size) % (2 * size) >= size, (i + size) % size == i % size
  claim i % size == offset + n % half * spacing
  claim (size >= 8 or i % size > 0) == (spacing > 1 or n % half > 0)

  cases spacing == 1, spacing == 8, half, n
}

// The row has sample `at` of each window.
spec fn is_column(row: Row, samples: [F32], at: Int) -> Bool {
  0 <= at < samples.size - (batch_windows - 1) * hop
    and every lane in 0..batch_windows { identical(row[lane], samples[at + lane * hop]) }
}

// This is what `swap_corners` should make of row `i`.
spec fn is_swapped(row: Row, rows: [Row; batch_windows], size: Int, i: Int) -> Bool {
  require size is 1 | 2 | 4 | 8 and 0 <= i < batch_windows

  every lane in 0..batch_windows {
    identical(
      row[lane],
      if i & size == lane & size { rows[i][lane] } else { rows[i ^ size][lane ^ size] },
    )
  }
}

// Items that are `size` apart are paired, and the pairs are numbered from 0.
spec fn pair_of(i: Int, size: Int) -> Int {
  require size >= 1

  i / (2 * size) * size + i % size
}

proof fn rows_pair_up(size: Int, n: Int) {
  require size is 1 | 2 | 4 | 8, 0 <= n < batch_windows / 2

  i = n / size * 2 * size + n % size
  claim 0 <= i,
    i + size < batch_windows,
    i & size == 0,
    (i + size) & size == size,
    i ^ size == i + size,
    (i + size) ^ size == i
  claim every row in 0..batch_windows { (pair_of(row, size) == n) == (row == i or row == i + size) }
}

// The first pass has made the first `count` points of each eighth.
spec fn has_first_pass(slots: [Point], samples: [F32], count: Int) -> Bool {
  slots.size == slot_count and count <= eighth and every part in 0..radix {
    every i in 0..count {
      is_point(slots[part * (eighth + 1) + i], samples, eighth, part * eighth + i)
    }
  }
}

spec fn slot_for(i: Int) -> Int { i + i / eighth }

// The bin's two points are in eighths that are finished before this turn.
spec fn is_ready(number: Int, turn: Int) -> Bool {
  require 0 <= turn <= radix

  part_order[..turn].has(reversed_bits(number, 9) / eighth)
    and part_order[..turn].has(reversed_bits(points - number, 9) / eighth)
}

spec fn has_bin(bins: [Bin], number: Int) -> Bool {
  any bin in bins { bin.number == number }
}

// These are the bins that become ready at this turn.
spec fn are_due(bins: [Bin], turn: Int) -> Bool {
  0 <= turn < radix
    and every bin in bins { is_ready(bin.number, turn + 1) }
    and every number in band_edges[0]..points / 2 + 1 {
      if is_ready(number, turn + 1) and not is_ready(number, turn) { has_bin(bins, number) }
    }
}

// The eighths that come before this turn are finished, and the others have had their first pass.
spec fn has_parts(slots: [Point], samples: [F32], turn: Int) -> Bool {
  slots.size == slot_count and 0 <= turn <= radix and every part in 0..radix {
    size = if part_order[..turn].has(part) { 1 } else { eighth }
    every i in 0..eighth {
      is_point(slots[part * (eighth + 1) + i], samples, size, part * eighth + i)
    }
  }
}

spec fn is_energy(row: Row, samples: [F32], bin: Int) -> Bool {
  samples.size == batch_samples and every lane in 0..batch_windows {
    identical(row[lane], plain_bin(window_of(samples, lane), bin))
  }
}

// The energies have this bin and its mirror image.
spec fn has_energies(energies: [Row], samples: [F32], number: Int) -> Bool {
  energies.size == points
    and 0 < number <= points / 2
    and is_energy(energies[number], samples, number)
    and is_energy(energies[points - number], samples, points - number)
}

proof fn every_part_has_one_turn() {
  claim part_order.size == radix
  claim every part in 0..radix { part_order.has(part) }
  claim every turn in 0..radix {
    0 <= part_order[turn] < radix and not part_order[..turn].has(part_order[turn])
  }
}

spec fn is_band(row: Row, samples: [F32], band: Int) -> Bool {
  require samples.size == batch_samples and 0 <= band < band_count

  every lane in 0..batch_windows {
    identical(row[lane], plain_band(window_of(samples, lane), band))
  }
}
