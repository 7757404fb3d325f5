import ../units { Length }

const paper = Bounds { low: vec(10, 20), high: vec(210, 120) }

fn view_of(width: F64, depth: F64) -> View {
  View.fitting(Bounds { low: vec(0, 0), high: vec(width, depth) }, paper)
}

test "the scale is the largest round one that fits" {
  expect view_of(1000, 100).scale.label() == "1:5"
  expect view_of(1000, 501).scale.label() == "1:6"
  expect view_of(200, 0).scale.label() == "1:1"
  expect view_of(70, 10).scale.label() == "2.5:1"
}

test "the table's front is at the bottom of the paper" {
  expect view_of(1000, 500).points([vec(0, 0), vec(1000, 500)]) == [vec(10, 120), vec(210, 20)]
}

test "anything fits, and fills at least two thirds of one side" (width: Length, depth: Length) {
  view = view_of(F64(width), F64(depth))
  expect 0.666 <= max(view.length(F64(width)) / 200.0, view.length(F64(depth)) / 100.0) <= 1.000001
}
