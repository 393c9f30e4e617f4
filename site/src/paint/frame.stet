// The poles, stakes and cables, painted from the back to the front.
import browser
import ../rules/cable { Cable }
import ../rules/model { Model }
import ../rules/pole { End, Pole, pole_radius }
import ../rules/space { Vector, up, vector }
import ../scene/fittings { knob_radius, stake_head, stake_head_radius }
import ../scene/shimmer { Shimmers }
import ./brush { Brush }
import ./cables { paint_cable }

// A pole is painted a stripe at a time, so that it can pass in front of one thing and behind
// another.
const stripes = 9

type Piece = stripe(pole: Int, number: Int) | cable(Cable) | stake(Int)

pub fn paint_frame(brush: Brush, model: Model, shimmers: Shimmers) {
  paint_shadows(brush, model)
  for (piece, _) in pieces_of(model).sorted_by(((_, place)) => -brush.lens.depth(place)) {
    match piece {
      :stripe(pole, number) => paint_stripe(brush, model.rig.poles[pole], number)
      :cable(cable) => paint_cable(brush, model, cable, shimmers.of(cable))
      :stake(index) => paint_stake(brush, model.rig.stakes[index])
    }
  }
}

fn pieces_of(model: Model) -> List<(Piece, Vector)> {
  rig = model.rig
  var pieces = List<(Piece, Vector)>()
  for index, pole in rig.poles {
    for number in 0..stripes {
      pieces.push((:stripe(index, number), along(pole, F64(number) + 0.5)))
    }
  }

  for cable in rig.cables {
    pieces.push((:cable(cable), rig.place(cable.from).mix(rig.place(cable.to), 0.5)))
  }

  for index, stake in rig.stakes { pieces.push((:stake(index), stake)) }

  pieces
}

fn along(pole: Pole, stripe: F64) -> Vector {
  pole.place(:foot).mix(pole.place(:head), stripe / F64(stripes))
}

fn paint_shadows(brush: Brush, model: Model) {
  for pole in model.rig.poles {
    ends = [shadow_of(pole.place(:foot)), shadow_of(pole.place(:head))]
    brush.line(ends, "rgb(10 0 16 / 0.16)", 0.24)
    brush.line(ends, "rgb(10 0 16 / 0.3)", 0.11)
  }
}

fn shadow_of(place: Vector) -> Vector { vector(place.x, 0.0, place.z) }

fn paint_stripe(brush: Brush, pole: Pole, number: Int) {
  ends = [along(pole, F64(number)), along(pole, F64(number + 1))]
  (shade, lit) = if number % 2 == 0 { ("#9c1730", "#f0384f") } else { ("#b8a196", "#fff6e6") }
  brush.pen.line_cap = :butt
  brush.line(ends, shade, 2.3 * pole_radius)
  brush.line(ends.map(end => end + up * 0.015), lit, 1.3 * pole_radius)
  brush.pen.line_cap = :round
  if number == 0 { paint_knob(brush, ends[0]) }
  if number == stripes - 1 { paint_knob(brush, ends[1]) }
}

// The arrows go over the frame, and in a heap they'd hide the knobs that she reaches for.
pub fn repaint_knobs(brush: Brush, model: Model) {
  knobs = model.rig.poles.flat_map(pole => End.all.map(end => pole.place(end)))
  for knob in knobs.sorted_by(place => -brush.lens.depth(place)) { paint_knob(brush, knob) }
}

fn paint_knob(brush: Brush, place: Vector) {
  brush.disc(place, "#a8701f", knob_radius)
  brush.disc(place + up * 0.015, "#f5c453", 0.08)
  brush.disc(place + up * 0.04, "#fff6d6", 0.03)
}

fn paint_stake(brush: Brush, place: Vector) {
  top = stake_head(place)
  brush.line([place, top], "#77809f", 0.08)
  brush.disc(top, "#c5cde6", stake_head_radius)
}
