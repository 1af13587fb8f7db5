fn on_one_tip(degrees: [F64]) -> List<Leaf> {
  degrees.map(each => Leaf { at: tree.trunk_top, heading: each.to_radians() })
}

test "a leaf keeps its heading if it can, and otherwise steps aside by a turn" {
  fanned = Foliage.fanned_out(on_one_tip([10.0, 10.0, 10.0, 82.0, 58.0, 58.0]))
  expect fanned.stalks.map(stalk => stalk.heading.to_degrees().round())
    == [10.0, 34.0, -14.0, 82.0, 58.0, 106.0]
}

test "a ring offers each of its free places once, nearest first" {
  var ring = Ring.new(0.0, 1)
  for place in [0, 1, 13] { ring.set_taken(place, true) }
  expect ring.steps_to_free_places(0) == [-1, 2, 3, -3, 4, -4, 5, -5, 6, -6, 7, -7]
}
