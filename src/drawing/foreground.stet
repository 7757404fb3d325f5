// What's measured from on the plan. It's drawn last, so that no arm or name can hide it.
import markup
import ../arm { Arm }
import ../geometry { Vec }
import ./parts { mark_radius }
import ./scene { Scene }
import ./svg
import ./view { Bounds }

const gripper_style: Html = embed "gripper_style.html"

// The shoulder's axis or a station, on the paper.
data Mark { class: Text, center: Vec }

// Whether a line runs over the mark, other than that of a gripper which is centered on it.
fn Mark.is_crossed(self, scene: Scene) -> Bool {
  box = Bounds.of(:disc(@center, mark_radius))
  scene.obstacles.any(rim => rim.crosses(box)) or scene.grippers.any(gripper => {
    gripper.rim.crosses(box) and (gripper.rim.bounds.center() - @center).length() > 0.01
  })
}

pub fn draw(edit out: List<Html>, scene: Scene, arm: Arm) {
  var marks = List<Mark>()
  if scene.frame is some(frame) {
    marks.push(Mark { class: "joint", center: scene.view.point(frame.origin) })
  }

  for center in scene.stations { marks.push(Mark { class: "station", center }) }
  for center in scene.missed_stations { out.push(svg.circle("missed", center, 2.6)) }
  for mark in marks { out.push(svg.circle(mark.class, mark.center, mark_radius)) }

  // Obstacles come after grippers, since the line of one that touches a wire would cover it.
  if arm.gripper is not none { out.push(gripper_style) }
  for gripper in scene.grippers {
    out.push(svg.shape(gripper.style.gripper, gripper.rim.shape))
  }

  for obstacle in scene.obstacles { out.push(svg.shape("outline", obstacle.shape)) }

  // A crossed mark is drawn again at half strength, so it shows however many lines there are.
  crossed = marks.filter(mark => mark.is_crossed(scene))
  again = crossed.map(mark => svg.circle("{mark.class} again", mark.center, mark_radius))
  if not again.is_empty() { out.push(svg.group("translucent", again)) }
}
