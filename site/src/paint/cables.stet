import browser
import math { pi }
import ../rules/cable { Cable }
import ../rules/model { Model }
import ../rules/space { Vector }
import ../scene/droop { path_of }
import ../scene/heat { heat, heat_color }
import ../scene/shimmer { Shimmer, Shimmers, Spark }
import ./brush { Brush }

pub fn paint_cable(brush: Brush, model: Model, cable: Cable, shimmer: Shimmer) {
  path = path_of(model, cable)
  if not model.is_tight(cable) { return brush.line(path, "#8d8fbd", 0.024) }
  tension = model.tension(cable)
  if shimmer.twang > 0.03 {
    paint_blur(brush, path[0], path[1], tension, 0.16 * shimmer.twang)
  }

  brush.line(path, heat_color(tension), 0.022 + 0.024 * heat(tension))
  if shimmer.spark is some(spark) {
    brush.line(streak_of(spark, path[0], path[1]), "white", 0.025 + 0.035 * spark.strength)
  }
}

// This goes on a coarse canvas of its own, which blurs as it's stretched to fill the stage.
pub fn paint_glow(brush: Brush, model: Model, shimmers: Shimmers) {
  brush.pen.global_composite_operation = :lighter
  for cable in model.rig.cables {
    if not model.is_tight(cable) { continue }
    (path, tension) = (path_of(model, cable), model.tension(cable))
    paint_haze(brush, path, heat_color(tension, opacity: 0.12), 0.12 + 0.34 * heat(tension))
    if shimmers.of(cable).spark is some(spark) {
      streak = streak_of(spark, path[0], path[1])
      paint_haze(brush, streak, "rgb(255 235 190 / 0.2)", 0.15 + 0.25 * spark.strength)
    }
  }
}

fn paint_haze(brush: Brush, path: [Vector], color: Str, width: F64) {
  for share in [1.0, 0.62, 0.3] { brush.line(path, color, width * share) }
}

fn streak_of(spark: Spark, from: Vector, to: Vector) -> List<Vector> {
  middle = if spark.is_backward { 1.0 - spark.progress } else { spark.progress }
  [from.mix(to, max(middle - 0.08, 0.0)), from.mix(to, min(middle + 0.08, 1.0))]
}

// A string moves too fast to follow, and is seen as a spindle.
fn paint_blur(brush: Brush, from: Vector, to: Vector, tension: F64, swing: F64) {
  sideways = (to - from).cross(brush.lens.backward).normalize_or_zero() * swing
  for side in [sideways, -sideways] {
    bow = List.filled_by(17, i => from.mix(to, F64(i) / 16.0) + side * (F64(i) / 16.0 * pi).sin())
    brush.polygon(bow, heat_color(tension, opacity: 0.3))
    brush.line(bow, "rgb(255 245 220 / 0.7)", 0.012)
  }
}
