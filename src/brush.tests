test "a curve passes through its spots" {
  points = curve([(0, 0), (10, 5), (10, 5), (20, 0)])
  expect points.size == 9
  expect [points[0], points[4], points[8]] == [vec2(0.0, 0.0), vec2(10.0, 5.0), vec2(20.0, 0.0)]
}

test "a stroke is as wide as it's asked to be" {
  expect stroke([vec2(0.0, 0.0), vec2(10.0, 0.0)], along => 4.0 - 2.0 * along).text()
    == "<path d='M-1.6 -1 -1.6 1 0 2 10 1 10.8 0.5 10.8 -0.5 10 -1 0 -2Z'/>"
}
