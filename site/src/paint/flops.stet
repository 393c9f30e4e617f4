// Marks the ways in which the frame can flop.
import browser
import ../rules/flop { Flop }
import ../rules/model { Model }
import ../rules/motion { displaced, reach }
import ../scene/arrows { Arrow, arrows_of }
import ./brush { Brush }

const mint = "#5ff2d0"

// With every flop shown at once, there's only room to mark the ends that move most.
pub fn paint_all_flops(brush: Brush, model: Model, flops: [Flop]) {
  least_share = if flops.size > 3 { 0.9 } else { 0.4 }
  for flop in flops {
    for arrow in arrows_of(model.rig, flop, least_share) { paint_arrow(brush, arrow) }
  }
}

// A single flop is also acted out, by a ghost of the frame. `sway` goes from -1 to 1.
pub fn paint_one_flop(brush: Brush, model: Model, flop: Flop, sway: F64) {
  // The ghost never goes the way that a one-way flop can't.
  claim before displaced(_, _, distance) { flop.is_two_way or not (distance < 0.0) }

  ghost = displaced(model, flop.motion, 0.5 * (if flop.is_two_way { sway } else { sway.abs() }))
  for index, pole in ghost.rig.poles {
    if reach([flop.motion[index]]) < 0.15 * reach(flop.motion) { continue }
    brush.line([pole.place(:foot), pole.place(:head)], "{mint}66", 0.14)
  }

  for arrow in arrows_of(model.rig, flop, 0.15) { paint_arrow(brush, arrow) }
}

// The barbs are laid out on the screen, so that they face the camera.
fn paint_arrow(brush: Brush, arrow: Arrow) {
  point = brush.lens.project(arrow.point)
  back = (brush.lens.project(arrow.tail) - point).normalize_or_zero()
    * (0.17 * brush.lens.scale_at(arrow.point))
  barbs = [0.5, -0.5].map(side => {
    brush.lens.place_at(point + back + back.perpendicular() * side, arrow.point)
  })

  brush.line([arrow.tail.mix(arrow.point, 0.25), arrow.tail.mix(arrow.point, 0.85)], mint, 0.035)
  brush.polygon([arrow.point, barbs[0], barbs[1]], mint)
}
