// Compares each block of the earlier episodes with every position in a later one.
part proofs/search

import masks
import parallel
import cpu/simd512
import ./distance { Block, block_size }
import ./fingerprint { Fingerprint }
import ./sieve { Group, Lanes, Margins, Route, Suspects, has_lane, lane_count }

// The block at `start` in an earlier episode is within its allowance of the moments at `at`.
pub data Close { episode: Size, start: Size, at: Size }

// A whole block of an episode before `later`, at a position where it fits in that one
pub spec fn is_block(episodes: [List<Fingerprint>], later: Int, it: Close) -> Bool {
  it.episode < later < episodes.size
    and it.start % 16 == 0
    and it.start + 16 <= episodes[it.episode].size
    and it.at + 16 <= episodes[later].size
}

// What a plain search finds, by measuring each block of each earlier episode at every position
pub spec fn is_close_in(episodes: [List<Fingerprint>], later: Int, it: Close) -> Bool {
  is_block(episodes, later, it)
    and distance.is_close(episodes[it.episode][it.start..it.start + 16], episodes[later], it.at)
}

// A season's blocks are numbered straight through, so that short episodes fill groups too.
pub type Index {
  pub readonly episodes: [List<Fingerprint>],
  first_blocks: List<Size>,  // The number of each episode's first block
  groups: List<Group>,
}
  claim are_numbered(@episodes, @first_blocks)
  claim @groups.size == (@first_blocks.last() else 0).ceil_div(lane_count)
  claim every number, group in @groups {
    has_blocks(group, @episodes, @first_blocks, number * lane_count)
  }

pub fn Index.new(episodes: [List<Fingerprint>]) -> Index {
  claim result.episodes == episodes

  var first_blocks = List<Size>(), total: Size = 0
  for n, moments in episodes {
    invariant are_numbered(episodes[..n], first_blocks)
    invariant total
      == if n == 0 { 0 } else { first_blocks[n - 1] + episodes[n - 1].size / block_size }

    first_blocks.push(total)
    total += moments.size / block_size
  }

  // The last episode has none after it to be compared with.
  count = first_blocks.last() else 0
  groups = parallel.filled_by(count.ceil_div(lane_count), number => {
    group_from(episodes, first_blocks, number * lane_count)
  })

  Index { episodes, first_blocks, groups }
}

fn group_from(episodes: [List<Fingerprint>], first_blocks: [Size], first: Size) -> Group {
  claim if are_numbered(episodes, first_blocks) {
    has_blocks(result, episodes, first_blocks, first)
  }

  count = first_blocks.last() else 0
  Group(List.filled_by(min(lane_count, count - first), lane => {
    episode = episode_of(first_blocks, first + lane)
    distance.block_at(episodes[episode], (first + lane - first_blocks[episode]) * block_size)
  }))
}

fn episode_of(first_blocks: [Size], block: Size) -> Size {
  claim result < first_blocks.size and first_blocks[result] <= block
  claim result + 1 == first_blocks.size or block < first_blocks[result + 1]

  first_blocks.partition_point(first => first <= block) - 1
}

// Every group takes this many steps in turn, while their route is in the cache.
const route_steps = 2048

// Visits each block and position that are close. Those on one diagonal come in order.
pub fn Index.each_close(self, later: Size, visit: fn(Close)) {
  require later < @episodes.size

  // It visits all that a plain search would find, and nothing else.
  claim every it: Close {
    if is_close_in(@episodes, later, it) { hand_over(it) called }
  }

  claim before hand_over(it, _) { is_close_in(@episodes, later, it) } except [visit]
  claim terminates

  moments = @episodes[later]
  block_count = @first_blocks[later]
  groups = @groups[..block_count.ceil_div(lane_count)]

  var margins: List<Margins> = groups.map(group => group.margins)
  var route = Route(moments), suspects = List<Suspects>(), close = List<Close>()
  while route.end < moments.size {
    invariant margins.size == groups.size and route.moments == moments
    invariant every g in 0..groups.size {
      is_ready(groups[g], block_count - g * lane_count, route.last_view(), margins[g])
    }

    invariant every it: Close {
      if is_close_in(@episodes, later, it) and it.at + 15 < route.end { hand_over(it) called }
    }

    route.advance(min(route.end + route_steps, moments.size))
    for number, group in groups {
      invariant every g in 0..number {
        is_ready(groups[g], block_count - g * lane_count, route.last_view(), margins[g])
      }

      invariant every g in number..groups.size {
        is_ready(groups[g], block_count - g * lane_count, route.first_view(), margins[g])
      }

      invariant every it: Close {
        if is_close_in(@episodes, later, it)
            and (it.at + 15 < route.start
              or (it.at + 15 < route.end and @number_of(it) < number * lane_count)) {
          hand_over(it) called
        }
      }

      first = number * lane_count
      wanted = first_lanes(group.allowed, block_count - first)
      prove every it: Close {
        if is_close_in(@episodes, later, it) and first <= @number_of(it) < first + lane_count {
          lane = @number_of(it) - first
          lane < group.blocks.size
            and has_lane(wanted, lane)
            and distance.is_close(group.blocks[lane], moments, it.at)
        }
      } by {
        close_block_is_in_its_group(self, later, number, it)
      }

      if wanted.all(word => word == 0) { continue }

      group.sift(route, wanted, edit margins[number], edit suspects)
      @visit_close(later, first, suspects, edit close, visit)
    }
  }
}

// Claims can't name the calls of a closure, so they all go through here.
inline fn hand_over(close: Close, visit: fn(Close)) { visit(close) }

// `first` is the number of the suspects' group's first block, and `close` is room to work in.
fn Index.visit_close(
  self,
  later: Size,
  first: Size,
  suspects: [Suspects],
  edit close: List<Close>,
  visit: fn(Close),
) {
  proved require @are_earlier(later, first, suspects)
  claim every it: Close {
    if is_close_in(@episodes, later, it) and @is_suspect(first, suspects, it) {
      hand_over(it) called
    }
  }

  for batch in 0..suspects.size.ceil_div(64) {
    @confirm(later, first, suspects[64 * batch..].first_items(64), edit close)
    for it in close { hand_over(it, visit) }

    prove every it: Close {
      if close.has(it) { hand_over(it) called }
    }
  }
}

fn first_lanes(lanes: Lanes, count: Size) -> Lanes {
  claim every lane in 0..lane_count {
    has_lane(result, lane) == (lane < count and has_lane(lanes, lane))
  }

  var kept = lanes
  for word, edit bits in kept {
    wanted = max(count - 64 * word, 0)
    if wanted < 64 { bits &= (u64(1) << wanted) - 1 }
  }

  kept
}

// Measures each suspect exactly. They're all listed first, so that their blocks can be on their way
// from memory together.
simd fn Index.confirm(
  self,
  later: Size,
  first: Size,
  suspects: [Suspects],
  edit close: List<Close>,
) {
  proved require @are_earlier(later, first, suspects)
  claim never panics
  claim every it in close { is_close_in(@episodes, later, it) }
  claim every it: Close {
    if is_close_in(@episodes, later, it) and @is_suspect(first, suspects, it) { close.has(it) }
  }

  simd512.enable()
  close.clear()
  first_episode = episode_of(@first_blocks, first)
  for n, found in suspects {
    invariant every it: Close {
      if is_block(@episodes, later, it) and @is_suspect(first, suspects[..n], it) { close.has(it) }
    }

    at = Size.of(found.step - (block_size - 1)) else continue
    @list_blocks(proof_only(later), first, first_episode, found.lanes, at, edit close)
  }

  keep_close(@episodes, later, edit close)
}

// Adds the block in each of these lanes, at one position.
inline fn Index.list_blocks(
  self,
  later: ProofOnly<Size>,
  first: Size,
  first_episode: Size,
  lanes: Lanes,
  at: Size,
  edit close: List<Close>,
) {
  proved require later < @episodes.size
    and first_episode < @episodes.size
    and @first_blocks[first_episode] <= first
    and at + block_size <= @episodes[later].size
  proved require every lane in 0..lane_count {
    if has_lane(lanes, lane) { first + lane < @first_blocks[later] }
  }

  proved require every it in close { is_block(@episodes, later, it) }
  claim every it in close { is_block(@episodes, later, it) }
  claim every it in old close { close.has(it) }
  claim every it: Close {
    if is_block(@episodes, later, it) and it.at == at and has_lane(lanes, @number_of(it) - first) {
      close.has(it)
    }
  }

  var episode = first_episode, words = sieve.nonzero_words(lanes)
  spec var next_word = 0
  while words != 0 {
    invariant 0 <= next_word <= 8
      and every k in 0..8 { has_bit(words, k) == (k >= next_word and lanes[k] != 0) }
    invariant episode < @episodes.size and @first_blocks[episode] <= first + 64 * next_word

    word = words.trailing_zeros()
    words &= words - 1
    spec next_word = word + 1

    var left = lanes[word]
    spec var from = 0
    while left != 0 {
      invariant 0 <= from <= 64
        and every k in 0..64 { has_bit(left, k) == (k >= from and has_bit(lanes[word], k)) }
      invariant episode < @episodes.size and @first_blocks[episode] <= first + 64 * word + from
      invariant every it in close { is_block(@episodes, later, it) }
      invariant every it: Close {
        if is_block(@episodes, later, it)
            and it.at == at
            and has_lane(lanes, @number_of(it) - first)
            and @number_of(it) < first + 64 * word + from {
          close.has(it)
        }
      }

      number = first + 64 * word + masks.first_set_bit(left)
      spec from = masks.first_set_bit(left) + 1
      left = masks.clear_first_set_bit(left)
      prove has_lane(lanes, number - first)
      while @first_blocks[episode + 1] <= number { episode += 1 }

      start = (number - @first_blocks[episode]) * block_size
      @episodes[episode].prefetch(start)
      @episodes[episode].prefetch(start + block_size - 1)
      close.push(Close { episode, start, at })
      proof numbers_tell_blocks_apart(self, later, Close { episode, start, at })
    }
  }
}

inline fn keep_close(episodes: [List<Fingerprint>], later: Size, edit close: List<Close>) {
  proved require later < episodes.size and every it in close { is_block(episodes, later, it) }
  claim every it in close { is_close_in(episodes, later, it) }
  claim every it in old close {
    if is_close_in(episodes, later, it) { close.has(it) }
  }

  moments = episodes[later]
  var kept: Size = 0
  for i in 0..close.size {
    invariant kept <= i and close.size == (old close).size and close[i..] == (old close)[i..]

    // The close ones so far have been moved to the front, in order.
    invariant close[..kept] == (old close)[..i].filter(it => is_close_in(episodes, later, it))

    it = close[i]
    if distance.is_within_allowance(
      distance.block_at(episodes[it.episode], it.start),
      moments,
      it.at,
    ) {
      close[kept] = it
      kept += 1
    }
  }

  close.truncate(kept)
}
