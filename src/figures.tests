test "a bent limb keeps the length of its bones" {
  (shoulder, hand) = (vec2(0.0, 0.0), vec2(0.0, 16.0))
  expect joint(shoulder, hand, 10.0, 1.0) == vec2(-6.0, 8.0)
  expect joint(shoulder, hand, 10.0, -1.0) == vec2(6.0, 8.0)
}

test "a limb that can't reach is straight" {
  expect joint(vec2(0.0, 0.0), vec2(30.0, 0.0), 10.0, 1.0) == vec2(15.0, 0.0)
}
