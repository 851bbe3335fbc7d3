// Compares each block of the earlier episodes with every position in a later one.
import masks
import parallel
import cpu/simd512
import ./distance { Block, block_size }
import ./fingerprint { Fingerprint }
import ./sieve { Group, Lanes, Margins, Route, Suspects, has_lane, lane_count }

// The block at `start` in an earlier episode is within its allowance of the moments at `at`.
pub data Close { episode: Size, start: Size, at: Size }

// A season's blocks are numbered straight through, so that short episodes fill groups too.
pub type Index {
  pub readonly episodes: [List<Fingerprint>],
  first_blocks: List<Size>,  // The number of each episode's first block
  groups: List<Group>,
}

pub fn Index.new(episodes: [List<Fingerprint>]) -> Index {
  var first_blocks = List<Size>(), total: Size = 0
  for moments in episodes {
    first_blocks.push(total)
    total += moments.size / block_size
  }

  // The last episode has none after it to be compared with.
  count = first_blocks.last() else 0
  groups = parallel.filled_by(count.ceil_div(lane_count), group => {
    first = group * lane_count
    Group(List.filled_by(min(lane_count, count - first), lane => {
      episode = episode_of(first_blocks, first + lane)
      distance.block_at(episodes[episode], (first + lane - first_blocks[episode]) * block_size)
    }))
  })

  Index { episodes, first_blocks, groups }
}

fn episode_of(first_blocks: [Size], block: Size) -> Size {
  first_blocks.partition_point(first => first <= block) - 1
}

// Every group takes this many steps in turn, while their route is in the cache.
const route_steps = 2048

// Visits each block and position that are close. Those on one diagonal come in order.
pub fn Index.each_close(self, later: Size, visit: fn(Close)) {
  moments = @episodes[later]
  block_count = @first_blocks[later]
  groups = @groups[..block_count.ceil_div(lane_count)]

  var margins: List<Margins> = groups.map(group => group.margins)
  var route = Route(moments), suspects = List<Suspects>(), close = List<Close>()
  while route.end < moments.size {
    invariant margins.size == groups.size
    invariant every g in 0..groups.size {
      is_ready(groups[g], block_count - g * lane_count, route.last_view(), margins[g])
    }

    route.advance(min(route.end + route_steps, moments.size))
    for number, group in groups {
      invariant every g in 0..number {
        is_ready(groups[g], block_count - g * lane_count, route.last_view(), margins[g])
      }

      invariant every g in number..groups.size {
        is_ready(groups[g], block_count - g * lane_count, route.first_view(), margins[g])
      }

      first = number * lane_count
      wanted = first_lanes(group.allowed, block_count - first)
      if wanted.all(word => word == 0) { continue }

      group.sift(route, wanted, edit margins[number], edit suspects)
      for batch in suspects.chunks(64) {
        @confirm(first, batch, moments, edit close)
        for it in close { visit(it) }
      }
    }
  }
}

// The margins of the group's first `count` blocks are what they should be in this view.
spec fn is_ready(group: Group, count: Int, view: sieve.View, margins: Margins) -> Bool {
  require count >= 0

  group.is_at(view, first_lanes(group.allowed, count), margins)
}

fn first_lanes(lanes: Lanes, count: Size) -> Lanes {
  claim every lane in 0..lane_count {
    has_lane(result, lane) == (lane < count and has_lane(lanes, lane))
  }

  var kept = lanes
  for word, edit bits in kept {
    wanted = max(count - 64 * word, 0)
    if wanted < 64 { bits &= (u64(1) << wanted) - 1 }
  }

  kept
}

// Measures each suspect exactly. `first` is the number of their group's first block. They're all
// listed first, so that their blocks can be on their way from memory together.
simd fn Index.confirm(
  self,
  first: Size,
  suspects: [Suspects],
  moments: [Fingerprint],
  edit close: List<Close>,
) {
  simd512.enable()
  close.clear()
  first_episode = episode_of(@first_blocks, first)
  for found in suspects {
    at = Size.of(found.step - (block_size - 1)) else continue

    var episode = first_episode, words = sieve.nonzero_words(found.lanes)
    while words != 0 {
      word = words.trailing_zeros()
      words &= words - 1

      var lanes = found.lanes[word]
      while lanes != 0 {
        number = first + 64 * word + masks.first_set_bit(lanes)
        lanes = masks.clear_first_set_bit(lanes)
        while @first_blocks[episode + 1] <= number { episode += 1 }

        start = (number - @first_blocks[episode]) * block_size
        @episodes[episode].prefetch(start)
        @episodes[episode].prefetch(start + block_size - 1)
        close.push(Close { episode, start, at })
      }
    }
  }

  var kept: Size = 0
  for i in 0..close.size {
    it = close[i]
    block = distance.block_at(@episodes[it.episode], it.start)
    if distance.allowance(block) is some(bits) and distance.measure(block, moments, it.at) <= bits {
      close[kept] = it
      kept += 1
    }
  }

  close.truncate(kept)
}
