// Measures distances on a processor whose vectors can't count bits. A shuffle can look up the
// distances between one nibble and 32 others, which is twice as fast as counting without help.
part of distance

type Nibble = u8 where it < 16

fn nibble(moment: Fingerprint, place: Int) -> Nibble {
  require 0 <= place < 8

  u8((moment >> (4 * place)) & 15)
}

// The episode that's searched. Each of its planes has the same four bits of every moment.
pub type Track { pub readonly moments: List<Fingerprint>, planes: [List<Nibble>; 8] }
  claim every place in 0..8 { @planes[place].size == @moments.size }
  claim every place in 0..8 {
    every at in 0..@moments.size { @planes[place][at] == nibble(@moments[at], place) }
  }

pub fn Track.new(moments: [Fingerprint]) -> Track {
  claim result.moments == moments

  var planes = [List<Nibble>(); 8]
  for place in 0..8 { planes[place] = moments.map(moment => nibble(moment, place)) }
  Track { moments: copy moments, planes }
}

// This many positions are measured at once, which is four vectors of sums.
const tile_size = 128

const nibble_distances: [[u8; 16]; 16] = all_nibble_distances()

fn all_nibble_distances() -> [[u8; 16]; 16] {
  var rows = [[u8(0); 16]; 16]
  for a in 0..16 {
    for b in 0..16 { rows[a][b] = u8(between(u32(a), u32(b))) }
  }

  rows
}

inline fn look_up_tile(block: Block, track: Track, start: Size) -> [u16; tile_size] {
  proved require start + tile_size + block_size - 1 <= track.moments.size
  claim every k in 0..tile_size {
    result[k] == plain_distance(block, track.moments, start + k, 16)
  } by {
    planes_add_up(block, track.moments, start + k, 16)
  }

  claim never panics

  var totals = [u16(0); tile_size]
  for place in 0..8 {
    invariant every k in 0..tile_size {
      totals[k] == planes_distance(block, track.moments, start + k, 16, place)
    }

    sums = look_up_plane(block, track, start, place)
    for k in 0..tile_size { totals[k] +%= u16(sums[k]) }
  }

  totals
}

// A plane's share of a distance is at most 64, so it fits in a byte.
inline fn look_up_plane(block: Block, track: Track, start: Size, place: Int) -> [u8; tile_size] {
  proved require start + tile_size + block_size - 1 <= track.moments.size and 0 <= place < 8
  claim every k in 0..tile_size {
    result[k] == plane_distance(block, track.moments, start + k, 16, place)
  }

  claim never panics

  nibbles = track.planes[place][start..start + tile_size + block_size - 1]
  var sums = [u8(0); tile_size]
  for i in 0..block_size {
    // Each sum is exact so far, so the wrapping adds never wrap.
    invariant every k in 0..tile_size {
      sums[k] == plane_distance(block, track.moments, start + k, i, place)
    }

    table = nibble_distances[nibble(block[i], place)]
    for k in 0..tile_size { sums[k] +%= table[nibbles[i + k]] }
  }

  sums
}

// The part of a distance that's in one plane
spec fn plane_distance(
  block: Block,
  moments: [Fingerprint],
  at: Int,
  size: Int,
  place: Int,
) -> Int {
  require 0 <= size <= 16 and 0 <= at and at + size <= moments.size and 0 <= place < 8
  decreases size
  claim 0 <= result <= 4 * size

  if size == 0 { return 0 }
  plane_distance(block, moments, at, size - 1, place)
    + nibble_distances[nibble(block[size - 1], place)][nibble(moments[at + size - 1], place)]
}

// The part that's in the first few planes
spec fn planes_distance(
  block: Block,
  moments: [Fingerprint],
  at: Int,
  size: Int,
  planes: Int,
) -> Int {
  require 0 <= size <= 16 and 0 <= at and at + size <= moments.size and 0 <= planes <= 8
  decreases planes
  claim 0 <= result <= 64 * planes

  if planes == 0 { return 0 }
  planes_distance(block, moments, at, size, planes - 1)
    + plane_distance(block, moments, at, size, planes - 1)
}

spec fn looked_up(a: Fingerprint, b: Fingerprint, place: Int) -> Int {
  require 0 <= place < 8

  nibble_distances[nibble(a, place)][nibble(b, place)]
}

proof fn table_is_right(a: Nibble, b: Nibble) {
  claim nibble_distances[a][b] == (a ^ b).count_ones()
}

proof fn nibbles_add_up(a: Fingerprint, b: Fingerprint) {
  claim (a ^ b).count_ones()
    == looked_up(a, b, 0)
      + looked_up(a, b, 1)
      + looked_up(a, b, 2)
      + looked_up(a, b, 3)
      + looked_up(a, b, 4)
      + looked_up(a, b, 5)
      + looked_up(a, b, 6)
      + looked_up(a, b, 7)

  prove every place in 0..8 {
    looked_up(a, b, place) == (nibble(a, place) ^ nibble(b, place)).count_ones()
  } by {
    table_is_right(nibble(a, place), nibble(b, place))
  }
}

proof fn planes_add_up(block: Block, moments: [Fingerprint], at: Int, size: Int) {
  require 0 <= size <= 16 and 0 <= at and at + size <= moments.size
  decreases size
  claim planes_distance(block, moments, at, size, 8) == plain_distance(block, moments, at, size)

  if size > 0 {
    planes_add_up(block, moments, at, size - 1)
    nibbles_add_up(block[size - 1], moments[at + size - 1])
  }
}
