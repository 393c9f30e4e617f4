// Where poles meet the ground, the press, the curb of the ring and each other.
import ./pole { Pole, pole_radius }
import ./space { Vector, up, vector }

pub const ring_radius = 6.0

// An end has sunk `depth` into something solid, which pushes it back along `normal`.
pub data Dent { depth: F64, normal: Vector }

pub fn ground_dent(place: Vector) -> Dent { Dent { depth: pole_radius - place.y, normal: up } }

pub fn press_dent(place: Vector, press_height: F64) -> Dent {
  Dent { depth: place.y + pole_radius - press_height, normal: -up }
}

pub fn curb_dent(place: Vector) -> Dent {
  inward = vector(-place.x, 0.0, -place.z)
  reach = max(inward.length(), 1.0)
  Dent { depth: reach + pole_radius - ring_radius, normal: inward / reach }
}

// The shortest line from one pole to another. `first` and `second` say where it meets each, from 0
// at the foot to 1 at the head.
pub data Approach { first: F64, second: F64, line: Vector }

pub fn approach(a: Pole, b: Pole) -> Approach {
  (u, v, offset) = (a.axis.unit(), b.axis.unit(), b.middle - a.middle)
  (half_a, half_b) = (a.length * 0.5, b.length * 0.5)
  cosine = u.dot(v)
  sine_squared = 1.0 - cosine * cosine

  // Parallel poles are equally near all along, so any first guess will do for them.
  guess = (offset.dot(u) - cosine * offset.dot(v)) / max(sine_squared, 1e-12)
  along_b = (guess.clamp(-half_a, half_a) * cosine - offset.dot(v)).clamp(-half_b, half_b)
  along_a = (along_b * cosine + offset.dot(u)).clamp(-half_a, half_a)
  Approach {
    first: along_a / a.length + 0.5,
    second: along_b / b.length + 0.5,
    line: offset + v * along_b - u * along_a,
  }
}

// The clear air between the two poles, which is negative when they're pressed together.
pub fn Approach.gap(self) -> F64 { @line.length() - 2.0 * pole_radius }

// Returns none if there are fewer than two poles.
pub fn narrowest_gap(poles: [Pole]) -> F64? {
  var narrowest: F64? = none
  for later, pole in poles {
    for other in poles[..later] {
      gap = approach(pole, other).gap()
      narrowest = min(gap, narrowest else gap)
    }
  }

  narrowest
}

// Poles with under half a centimeter between them count as touching.
pub fn are_any_touching(poles: [Pole]) -> Bool { narrowest_gap(poles) is some(gap) and gap < 0.005 }
