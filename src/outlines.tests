import random
import ./geometry { bearing, vec }
import ./samples { random_outline, random_vec }

test "a detailed outline encloses just the points that it turns round" (seed: u32) {
  var rng = random.new(seed)
  outline = random_outline(edit rng)
  sides = List.filled_by(outline.corners.size, at => edge(outline.corners, at))
  for _ in 0..20 {
    point = random_vec(edit rng, 130)
    turned = sides.sum(side => {
      (from, to) = (side.from - point, side.to - point)
      bearing(vec(from.dot(to), from.cross(to)))
    })

    expect outline.encloses(point) == (turned.abs() > 180.0)
  }
}
