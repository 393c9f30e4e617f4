// The line along which a cable is drawn. Cables weigh nothing in the model, so this is for the eye.
import math { tau }
import ../rules/cable { Cable }
import ../rules/model { Model }
import ../rules/space { Vector, distance, up, vector }

const pieces = 20
const lying_height = 0.02

pub fn path_of(model: Model, cable: Cable) -> List<Vector> {
  drooping(model.rig.place(cable.from), model.rig.place(cable.to), cable.rest_length(model.winch))
}

// Slack hangs in a parabola. Whatever would hang below the ground snakes along it instead.
fn drooping(from: Vector, to: Vector, length: F64) -> List<Vector> {
  span = distance(from, to)
  if span >= length { return [from, to] }
  sag = 0.44 * (length * length - span * span).sqrt()
  sideways = (to - from).cross(up).normalize() else vector(1.0, 0.0, 0.0)
  List.filled_by(pieces + 1, piece => {
    along = F64(piece) / F64(pieces)
    hanging = from.mix(to, along) - up * (4.0 * sag * along * (1.0 - along))
    buried = max(lying_height - hanging.y, 0.0)
    hanging + up * buried + sideways * (0.55 * buried * (along * tau).sin())
  })
}
