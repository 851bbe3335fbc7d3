import ./prints

// Looks at one bit at a time.
fn bit_by_bit(block: Block, moments: [Fingerprint]) -> List<u16> {
  var distances = List<u16>()
  for at in 0..moments.size - 15 {
    var differing: u16 = 0
    for i in 0..16 {
      for bit in 0..32 {
        if ((block[i] >> bit) & 1) != ((moments[at + i] >> bit) & 1) { differing += 1 }
      }
    }

    distances.push(differing)
  }

  distances
}

fn measured(block: Block, moments: [Fingerprint]) -> List<u16> {
  var distances = List.filled(position_count(moments.size), u16(9999))
  measure(block, Track(moments), edit distances)
  distances
}

test "bit distances equal the plain version's" (block: Block, seed: u32, size: u8, repeats: Bool) {
  var moments = prints.material(seed, size)
  if repeats { moments = moments + block[..] + moments }
  expect measured(block, moments) == bit_by_bit(block, moments)
}

test "looked-up distances equal the plain version's" (block: Block, seed: u32, start: u8) {
  moments = prints.material(seed, start + tile_size + 15)
  expect look_up_tile(block, Track(moments), start)[..] == bit_by_bit(block, moments[start..])
}

test "every bit can differ, at any length" {
  size = each(0, 15, 16, 17, 31, 32, 142, 143, 144, 300)
  expect measured([0; 16], List.filled(size, u32.max_value()))
    == List.filled(max(size - 15, 0), u16(512))
}

test "every close position is found, and no other" (size: u8, close: List<u8>) {
  var distances = List.filled(size, u16(101)), expected = List<Size>()
  for at in 0..distances.size {
    if close.has(u8(at)) {
      distances[at] = u16(100 - at % 2)
      expected.push(at)
    }
  }

  expect find_close(distances, 100) == expected
}
