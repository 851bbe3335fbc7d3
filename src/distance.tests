import ./prints

// Looks at one bit at a time.
fn bit_by_bit(block: Block, moments: [Fingerprint]) -> List<u16> {
  var distances = List<u16>()
  for at in 0..moments.size - 15 {
    var differing: u16 = 0
    for i in 0..16 {
      for bit in 0..32 {
        if ((block[i] >> bit) & 1) != ((moments[at + i] >> bit) & 1) { differing += 1 }
      }
    }

    distances.push(differing)
  }

  distances
}

fn measured(block: Block, moments: [Fingerprint]) -> List<u16> {
  List.filled_by(max(moments.size - 15, 0), at => u16(measure(block, moments, at)))
}

test "bit distances equal the plain version's" (block: Block, seed: u32, size: u8, repeats: Bool) {
  var moments = prints.material(seed, size)
  if repeats { moments = moments + block[..] + moments }
  expect measured(block, moments) == bit_by_bit(block, moments)
}

test "every bit can differ, at any length" {
  size = each(0, 15, 16, 17, 31, 32, 142, 143, 144, 300)
  expect measured([0; 16], List.filled(size, u32.max_value()))
    == List.filled(max(size - 15, 0), u16(512))
}

test "only a block's sound earns it an allowance" {
  (sounding, bits): (Int, Int?) = each((0, none), (7, none), (8, 56), (16, 112))
  expect allowance(block_at(List.filled_by(16, i => u32(Int(i < sounding))), 0)) == bits
}
