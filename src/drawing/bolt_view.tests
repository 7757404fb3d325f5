import ../samples { gearbox }
import ../units { Mm, Point }

// The figures for x from the left, the spacing in x, and then the same for y from the back.
fn figures(cell: Cell, holes: [(Mm, Mm)]) -> List<Text> {
  var out = List<Html>()
  mount = Mount { holes: holes.map(((x, y)) => Point { x, y }) }
  draw(edit out, cell, mount, vec(0, 0), Bounds { low: vec(0, 0), high: vec(80, 80) })
  out.filter_map(element => {
    rest = try element.text().cut_text("class='figure").1
    Text((try rest.cut('>').1).cut('<').0)
  })
}

test "each bolt and the shoulder's axis are dimensioned from the table's corner" {
  expect figures(gearbox(), [(750, 300), (750, 450), (650, 450), (650, 300)])
    == ["650", "700", "750", "100", "450", "400", "300", "150"]
}

test "two bolts in a row have one spacing, and figures keep every place" {
  var cell = gearbox()
  cell.base.bolts = [Point { x: -38.1, y: 0 }, Point { x: 38.1, y: 0 }]
  expect figures(cell, [(12.701, 25.4), (88.901, 25.4)])
    == ["12.701", "50.801", "88.901", "76.2", "25.4"]
}
