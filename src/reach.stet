// The arm's working area, traced with the same test that decides whether a station is reachable.
import ./arm { Arm, Bend }
import ./contour { Lattice, Loop }
import ./geometry { Frame, vec }
import ./shapes { Shape }

// The outline of where the tool can go with the elbow on any of these sides. It's sampled at
// `detail` points along the arm's full reach.
pub fn working_area(
  arm: Arm,
  frame: Frame,
  obstacles: [Shape],
  bends: [Bend],
  detail: Detail,
) -> List<Loop> {
  spacing = arm.full_reach() / F64(detail)

  // The odd half cell keeps samples off the shoulder's axis, where there's no bearing to aim along.
  corner = frame.origin - vec(spacing, spacing) * (F64(detail) + 0.5)
  contour.outline(
    Lattice { corner, spacing, cells: 2 * detail + 1 },
    point => bends.any(bend => arm.attempt(frame, obstacles, point, bend) is :reached(_)),
  )
}

pub type Detail = Int where 10 <= it <= 2000
