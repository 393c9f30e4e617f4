// Shows what the hand is doing, or is about to.
import browser
import ../rules/cable { Cable }
import ../rules/model { Model }
import ../rules/pole { Pole, pole_radius }
import ../scene/caption { caption }
import ../scene/droop { path_of }
import ../rules/space { Vector, circle_of }
import ../rules/stake { dropping_distance }
import ./brush { Brush }

pub fn mark_joint(brush: Brush, place: Vector) {
  brush.halo(place, "255 255 255", 0.7, 0.42)
  brush.disc(place, "white", 0.11)
}

pub fn mark_reach(brush: Brush, from: Vector, to: Vector) {
  brush.pen.set_line_dash([2.0, 7.0])
  brush.line([from, to], "white", 0.035)
  brush.pen.set_line_dash(List<F64>())
  mark_joint(brush, from)
}

// The rim shows how near its stake has to be to drop back in.
pub fn mark_hole(brush: Brush, hole: Vector) {
  rim = circle_of(dropping_distance, 0.0).map(offset => hole + offset)
  brush.polygon(rim, "rgb(197 205 230 / 0.25)")
  brush.line(rim, "#c5cde6", 0.02)
  brush.polygon(circle_of(0.09, 0.0).map(offset => hole + offset), "#05030c")
}

pub fn mark_cable(brush: Brush, model: Model, cable: Cable) {
  path = path_of(model, cable)
  brush.line(path, "rgb(255 255 255 / 0.25)", 0.16)
  brush.line(path, "white", 0.045)
  label_cable(brush, model, cable)
}

// What she has chosen is lit in blue, so that it's told from what she's only aiming at.
pub fn light_cable(brush: Brush, model: Model, cable: Cable) {
  light(brush, path_of(model, cable), 0.055)
}

pub fn light_pole(brush: Brush, pole: Pole) {
  light(brush, [pole.place(:foot), pole.place(:head)], 2.0 * pole_radius)
}

fn light(brush: Brush, path: [Vector], width: F64) {
  brush.line(path, "rgb(70 170 255 / 0.4)", width + 0.14)
  brush.line(path, "#9cdcff", width)
}

pub fn label_cable(brush: Brush, model: Model, cable: Cable) {
  path = path_of(model, cable)
  label(brush, path[(path.size - 1) / 2].mix(path[path.size / 2], 0.5), caption(model, cable))
}

fn label(brush: Brush, place: Vector, words: Str) {
  (pen, at) = (brush.pen, brush.lens.project(place))
  pen.font = "600 14px system-ui, sans-serif"

  // On a phone, the words would often run off the right of the stage.
  left = min(at.x + 12.0, brush.lens.width() - pen.measure_text(words).width - 6.0)
  pen.line_width = 6
  pen.stroke_style = "#0c0820"
  pen.stroke_text(words, left, at.y - 12.0)
  pen.fill_style = "white"
  pen.fill_text(words, left, at.y - 12.0)
}
