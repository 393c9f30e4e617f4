// Where a stake can stand, and where it comes to rest when she lets go of it.
import ./space { Vector, direction_of, distance, vector }

// Cables are tied low on a stake, so that they hold a foot down and don't lift it.
pub const knot_height = 0.02

// The rest are in meters. This one is from the ring's middle.
const furthest = 5.8

// A stake stops this far short of the limit, so that rounding can't carry it over.
const margin = 1e-9

// A stake that's let go this near its first hole drops back in.
pub const dropping_distance = 0.2

// Going out and back leaves a rounding error, so a move that's shorter than this counts as none.
const least_move = 0.001

pub fn is_allowed(place: Vector) -> Bool {
  claim result == (place.y == 0.02 and place.x * place.x + place.z * place.z <= 5.8 * 5.8)

  place.y == knot_height and place.x * place.x + place.z * place.z <= furthest * furthest
}

pub fn nearest_allowed(wanted: Vector) -> Vector {
  spec below = vector(wanted.x, 0.02, wanted.z)
  claim is_allowed(result)
  claim if is_allowed(below) {
    identical(result, below)
  } else {
    result.x * result.x + result.z * result.z >= 5.799999 * 5.799999
  }

  grounded = vector(wanted.x, knot_height, wanted.z)
  if is_allowed(grounded) { return grounded }
  outward = direction_of(vector(wanted.x, 0.0, wanted.z)) else panic("her hand is never that far")
  vector(outward.x * (furthest - margin), knot_height, outward.z * (furthest - margin))
}

// Where a stake that she took hold of at `start` ends up, if she lets go of it at `place`.
pub fn resting_place(place: Vector, start: Vector, first_hole: Vector) -> Vector {
  claim if distance(place, first_hole) <= 0.2 {
    identical(result, first_hole)
  } else {
    identical(result, if distance(place, start) < 0.001 { start } else { place })
  }

  if distance(place, first_hole) <= dropping_distance { return first_hole }
  if distance(place, start) < least_move { start } else { place }
}
