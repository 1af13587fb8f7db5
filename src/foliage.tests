test "a leaf keeps its heading if it can, and otherwise steps aside by a turn" {
  fanned = fan([10.0, 10.0, 10.0, 82.0, 58.0, 58.0].map(degrees => degrees.to_radians()))
  expect fanned.map(heading => heading.to_degrees().round())
    == [10.0, 34.0, -14.0, 82.0, 58.0, 106.0]
}
