import vectors { vec2 }

test "only a hanging leaf grows a living shoot" {
  expect regrow([:picked, :hanging, :lost], 2) == [:lost, :lost, :hanging, :hanging, :lost, :lost]
}

test "picking goes by rank, and passes over leaves that aren't there" {
  var fates: List<Fate> = [:hanging, :lost, :hanging, :hanging]
  pick(edit fates, [5, 0, 9, 1], 2)
  expect fates == [:picked, :lost, :hanging, :picked]
}

test "picking starts at the top, until the last stage" {
  leaves = [0.0, 3.0].map(height => Leaf { at: vec2(0.0, height), heading: 0.0 })
  scene = each(0..5)
  [low, high] = ranks(leaves, scene) else panic("there are two leaves")
  expect (high < low) == (scene < 4)
}

test "a leaf far out on either side counts as outermost too" {
  leaves = [0.0, each(-1.0, 1.0)].map(across => Leaf { at: vec2(across, 1.0), heading: 0.0 })
  scene = each(0..5)
  [inner, outer] = ranks(leaves, scene) else panic("there are two leaves")
  expect (outer < inner) == (scene < 4)
}

test "a picking of one leaf takes the one that's first to go" (heights: List<u8>, scene: Scene) {
  leaves = ([0] + heights).map(height => Leaf { at: vec2(0.0, F64(height)), heading: 0.0 })
  var fates = List.filled(leaves.size, Fate.hanging)
  pick(edit fates, ranks(leaves, scene), 1)
  expect fates[first_to_go(leaves, scene)] is :picked
}
