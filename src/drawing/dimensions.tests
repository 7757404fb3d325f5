test "figures are moved only where they'd collide" {
  expect spread([], 4).is_empty()
  expect spread([0, 10, 20], 4) == [0, 10, 20]
  expect spread([10, 10, 10], 4) == [6, 10, 14]
}
