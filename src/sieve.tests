import ./prints { drifting }

test "nearly every position of unrelated sound is ruled out" {
  (first, second) = (drifting(1, 16 * lane_count, 5), drifting(2, 500, 5))
  group = Group(List.filled_by(lane_count, lane => distance.block_at(first, 16 * lane)))
  var route = Route(second), margins = copy group.margins, found = List<Suspects>()
  route.advance(second.size)

  group.sift(route, group.allowed, edit margins, edit found)
  suspects = found.sum(it => it.lanes.sum(word => word.count_ones()))
  expect suspects < lane_count * second.size / 100
}

test "a position's two discounts cover what's ignored under it" (seed: u16, flips: u8) {
  moments = drifting(seed, 200, flips % 12)
  var route = Route(moments), heard = List<Fingerprint>()
  for step in 0..moments.size {
    before = route.discount
    route.advance(step + 1)
    heard.push(route.recent.latest)

    var ignored = 0
    for at in max(step - 15, 0)..=step { ignored += (moments[at] ^ heard[at]).count_ones() }
    expect before + route.discount >= ignored and route.discount <= max_ignored + 1
  }
}
