import ./prints { drifting }

test "nearly every position of unrelated sound is ruled out" {
  (first, second) = (drifting(1, 16 * lane_count, 5), drifting(2, 500, 5))
  group = Group(List.filled_by(lane_count, lane => distance.block_at(first, 16 * lane)))
  var route = Route(), margins = copy group.margins, found = List.filled(second.size, Suspects {})
  route.advance(second, second.size)

  count = group.sift(route, group.allowed, edit margins, edit found)
  suspects = found[..count].sum(it => it.lanes.sum(word => word.count_ones()))
  expect suspects < lane_count * second.size / 100
}
