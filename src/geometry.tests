test "a frame turns counterclockwise" {
  frame = Frame { origin: vec(10, 20), heading: 90 }
  expect (frame.place(vec(3, 1)) - vec(9, 23)).length() < 1e-12
}

test "two parts of one slanted line don't cross" {
  for degrees in 0..360 {
    along = direction(F64(degrees))
    near = Segment { from: along * 13.0, to: along * 101.0 }
    expect near.gap_to(Segment { from: along * 171.0, to: along * 333.0 }).is_near(70.0, 1e-9)
  }
}
