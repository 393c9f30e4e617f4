// A slow, plain search for the motions that a model resists least, to check survey.stet against.
// It shares none of that search: it uses the energy and not the forces, and finds eigenvectors.
import ./energy { energy }
import ./model { Model }
import ./motion { Motion }
import ./pole { EndVectors }
import ./space { vector }

const probe = 1e-5

type Matrix = List<List<F64>>

// The model's modes of vibration, with the softest first.
pub fn modes_of(model: Model) -> List<Motion> {
  var curvature = curvature_of(model)
  size = curvature.size
  var modes = List.filled_by(size, i => List.filled_by(size, j => if i == j { 1.0 } else { 0.0 }))

  // This is Jacobi's method. Each turn clears one entry that's off the diagonal.
  for _ in 0..8 {
    for j in 0..size {
      for i in 0..j {
        if curvature[i][j] == 0.0 { continue }
        angle = 0.5 * (2.0 * curvature[i][j] / (curvature[j][j] - curvature[i][i])).atan()
        (cos, sin) = (angle.cos(), angle.sin())
        for k in 0..size {
          (curvature[i][k], curvature[j][k]) = turned(curvature[i][k], curvature[j][k], cos, sin)
          (modes[i][k], modes[j][k]) = turned(modes[i][k], modes[j][k], cos, sin)
        }

        for edit row in curvature { (row[i], row[j]) = turned(row[i], row[j], cos, sin) }
      }
    }
  }

  List.filled_by(size, i => i).sorted_by(i => curvature[i][i]).map(i => motion_of(model, modes[i]))
}

fn turned(a: F64, b: F64, cos: F64, sin: F64) -> (F64, F64) {
  (a * cos - b * sin, a * sin + b * cos)
}

// The second derivatives of the energy.
fn curvature_of(model: Model) -> Matrix {
  size = 5 * model.rig.poles.size
  var curvature = List.filled(size, List.filled(size, 0.0))
  for j in 0..size {
    for i in 0..=j {
      for (a, b) in [(probe, probe), (probe, -probe), (-probe, probe), (-probe, -probe)] {
        var amounts = List.filled(size, 0.0), moved = copy model
        amounts[i] += a
        amounts[j] += b
        for pole, shift in motion_of(model, amounts) { moved.rig.move(pole, shift) }
        curvature[i][j] += energy(moved) / (4.0 * a * b)
      }

      curvature[j][i] = curvature[i][j]
    }
  }

  curvature
}

// Each pole has five amounts: three that slide it, and two that swing it about its middle.
fn motion_of(model: Model, amounts: [F64]) -> Motion {
  List.filled_by(model.rig.poles.size, pole => {
    (own, axis) = (amounts[5 * pole..], model.rig.poles[pole].axis.unit())
    across = axis.cross(vector(1.0, 2.0, 3.0)).normalize() else panic("no pole lies just that way")
    slide = vector(own[0], own[1], own[2])
    swing = across * own[3] + across.cross(axis) * own[4]
    EndVectors { foot: slide - swing, head: slide + swing }
  })
}
