import ../geometry { vec }

test "a unit is a millimetre" {
  page = document("Plan", vec(420, 297), [])
  expect page.contains(`width="420mm" height="297mm"`) and page.contains(`viewBox="0 0 420 297"`)
}

test "a name can't break the file" {
  page = document("Plan", vec(10, 10), [text("", vec(1, 2), "治具 <A&B>\u{1}")])
  expect page.contains(">治具 &lt;A&amp;B&gt;\u{fffd}</text>")
}

test shortened {
  "検査治具", 12.0 => "検査治具"
  "検査治具", 11.9 => "検査…"
}

test "a capsule's ends bulge outward" {
  expect capsule("", vec(0, 0), vec(10, 0), 2)
    .text()
    .contains("M0 -2L10 -2A2 2 0 0 1 10 2L0 2A2 2 0 0 1 0 -2Z")
}
