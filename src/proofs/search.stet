// How a block's number leads to its group and lane, and back to its place in an episode.
part of search

spec fn are_numbered(episodes: [List<Fingerprint>], first_blocks: [Size]) -> Bool {
  first_blocks.size == episodes.size
    and (first_blocks.first() else 0) == 0
    and every n in 1..episodes.size {
      first_blocks[n] == first_blocks[n - 1] + episodes[n - 1].size / block_size
    }
    and every later in 0..episodes.size {
      every n in 0..later {
        first_blocks[n] + episodes[n].size / block_size <= first_blocks[later]
      }
    }
}

// The group has the blocks from number `first` on, until it's full or reaches the last episode.
spec fn has_blocks(
  group: Group,
  episodes: [List<Fingerprint>],
  first_blocks: [Size],
  first: Int,
) -> Bool {
  require first_blocks.size == episodes.size

  group.blocks.size == min(lane_count, (first_blocks.last() else 0) - first)
    and every lane, block in group.blocks {
      every n, moments in episodes {
        start = (first + lane - first_blocks[n]) * block_size
        if 0 <= start <= moments.size - block_size { block == moments[start..start + block_size] }
      }
    }
}

spec fn Index.number_of(self, it: Close) -> Int {
  require it.episode < @episodes.size

  @first_blocks[it.episode] + it.start / block_size
}

spec fn Index.is_suspect(self, first: Int, suspects: [Suspects], it: Close) -> Bool {
  require it.episode < @episodes.size

  sieve.is_suspected(suspects, it.at + 15, @number_of(it) - first)
}

// The suspects are all blocks of episodes before `later`, at steps of that episode.
spec fn Index.are_earlier(self, later: Int, first: Int, suspects: [Suspects]) -> Bool {
  0 <= later < @episodes.size and every found in suspects {
    found.step < @episodes[later].size and every lane in 0..lane_count {
      if has_lane(found.lanes, lane) { first + lane < @first_blocks[later] }
    }
  }
}

proof fn numbers_tell_blocks_apart(index: Index, later: Int, one: Close) {
  require is_block(index.episodes, later, one)
  claim every it: Close {
    if is_block(index.episodes, later, it)
        and it.at == one.at
        and index.number_of(it) == index.number_of(one) {
      it == one
    }
  }
}

proof fn close_block_is_in_its_group(index: Index, later: Int, number: Int, it: Close) {
  require 0 <= number < index.groups.size, is_close_in(index.episodes, later, it)

  lane = index.number_of(it) - number * lane_count
  group = index.groups[number]

  require 0 <= lane < lane_count

  claim index.number_of(it) < index.first_blocks[later] and lane < group.blocks.size
  claim distance.is_close(group.blocks[lane], index.episodes[later], it.at)
  claim has_lane(group.allowed, lane)
}

// The margins of the group's first `count` blocks are what they should be in this view.
spec fn is_ready(group: Group, count: Int, view: sieve.View, margins: Margins) -> Bool {
  Size.of(count) is some(size) and group.is_at(view, first_lanes(group.allowed, size), margins)
}
