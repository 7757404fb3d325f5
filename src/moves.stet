// How the arm gets from one pose to the next: directly, with its elbow tucked, or not at all.
import ./arm { Arm, Pose }
import ./cells { Tuck }
import ./geometry { Frame }
import ./shapes { Shape }
import ./sweeps { Contact, Sweep }
import ./units { Degrees, Mm }

pub type Way = direct | tucked(elbow: Degrees) | blocked

// The arm on one mount, and all else that its moves depend on.
pub data Site { arm: Arm, frame: Frame, obstacles: List<Shape>, tuck: Tuck? }

pub fn Site.sweep(self, from: Pose, to: Pose) -> Sweep {
  Sweep { arm: @arm, frame: @frame, from, to }
}

fn folded(pose: Pose, elbow: Degrees) -> Pose {
  claim result.shoulder == pose.shoulder and result.elbow == elbow

  Pose { bend: if elbow < 0 { :left } else { :right }, shoulder: pose.shoulder, elbow }
}

// The parts of a move. A blocked move has those of the direct one.
pub fn Site.sweeps(self, from: Pose, to: Pose, way: Way) -> List<Sweep> {
  :tucked(elbow) = way else return [@sweep(from, to)]
  (start, end) = (folded(from, elbow), folded(to, elbow))
  [@sweep(from, start), @sweep(start, end), @sweep(end, to)]
}

spec fn Site.touches_nothing(self, from: Pose, to: Pose) -> Bool {
  every obstacle in @obstacles { not @sweep(from, to).touches(obstacle) }
}

fn Site.is_clear(self, from: Pose, to: Pose) -> Bool {
  claim result == @touches_nothing(from, to)

  not @obstacles.any(obstacle => @sweep(from, to).touches(obstacle))
}

fn Site.can_tuck(self, from: Pose, to: Pose, elbow: Degrees) -> Bool {
  // It turns only the elbow, then only the shoulder, and then only the elbow.
  claim result
    == (@arm.elbow.min <= elbow <= @arm.elbow.max
      and @touches_nothing(from, folded(from, elbow))
      and @touches_nothing(folded(from, elbow), folded(to, elbow))
      and @touches_nothing(folded(to, elbow), to))

  @arm.elbow.margin(elbow) >= 0
    and @sweeps(from, to, :tucked(elbow)).all(sweep => @is_clear(sweep.from, sweep.to))
}

pub fn Site.way(self, from: Pose, to: Pose) -> Way {
  claim (result is :direct) == @touches_nothing(from, to)
  claim if result is :tucked(elbow) {
    @tuck is some(tuck) and (elbow == tuck or (elbow == -tuck and not @can_tuck(from, to, tuck)))
  }

  claim if result is :blocked and @tuck is some(tuck) {
    not @can_tuck(from, to, tuck) and not @can_tuck(from, to, -tuck)
  }

  // A move that's called clear touches nothing. Nor does it pass a limit, since a joint that turns
  // steadily stays between the angles at which it starts and ends.
  claim if result is not :blocked {
    every sweep in @sweeps(from, to, result) {
      every obstacle in @obstacles { not sweep.touches(obstacle) }
    }
  }

  claim if @arm.margin(from) >= 0 and @arm.margin(to) >= 0 {
    every sweep in @sweeps(from, to, result) {
      @arm.margin(sweep.from) >= 0 and @arm.margin(sweep.to) >= 0
    }
  }

  if @is_clear(from, to) { return :direct }
  tuck = @tuck else return :blocked
  if @can_tuck(from, to, tuck) { return :tucked(tuck) }
  if @can_tuck(from, to, -tuck) { :tucked(-tuck) } else { :blocked }
}

// A move from one stop to the next. `from` and `to` are places in the cell's `stations`.
pub data Move { from: Int, to: Int, way: Way, sweeps: List<Sweep> }

// Where a blocked move ends.
pub fn Move.contact(self, shapes: [Shape]) -> Contact? {
  if @way is not :blocked { return none }
  @sweeps[0].first_contact(shapes) else panic("a blocked move touches something if it's direct")
}

// A clear move's least gap, or none if there are no obstacles.
pub fn Move.clearance(self, shapes: [Shape]) -> Mm? {
  @sweeps.filter_map(sweep => sweep.clearance(shapes)).min()
}
