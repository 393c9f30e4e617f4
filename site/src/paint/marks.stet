// Shows what the hand is doing, or is about to.
import browser
import ../rules/space { Vector }
import ./brush { Brush }

pub fn mark_joint(brush: Brush, place: Vector) {
  brush.halo(place, "255 255 255", 0.7, 0.42)
  brush.disc(place, "white", 0.11)
}

pub fn mark_reach(brush: Brush, from: Vector, to: Vector) {
  brush.pen.set_line_dash([2.0, 7.0])
  brush.line([from, to], "white", 0.035)
  brush.pen.set_line_dash(List<F64>())
  mark_joint(brush, from)
}
