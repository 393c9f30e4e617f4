// Where a stake can stand.
import ./space { Vector, direction_of, vector }

// Cables are tied low on a stake, so that they hold a foot down and don't lift it.
pub const knot_height = 0.02

// The rest are in meters. This one is from the ring's middle.
const furthest = 5.8

// A stake stops this far short of the limit, so that rounding can't carry it over.
const margin = 1e-9

pub fn is_allowed(place: Vector) -> Bool {
  claim result == (place.y == 0.02 and place.x * place.x + place.z * place.z <= 5.8 * 5.8)

  place.y == knot_height and place.x * place.x + place.z * place.z <= furthest * furthest
}

pub fn nearest_allowed(wanted: Vector) -> Vector {
  spec below = vector(wanted.x, 0.02, wanted.z)
  claim is_allowed(result)
  claim if is_allowed(below) {
    identical(result, below)
  } else {
    result.x * result.x + result.z * result.z >= 5.799999 * 5.799999
  }

  grounded = vector(wanted.x, knot_height, wanted.z)
  if is_allowed(grounded) { return grounded }
  outward = direction_of(vector(wanted.x, 0.0, wanted.z)) else panic("her hand is never that far")
  vector(outward.x * (furthest - margin), knot_height, outward.z * (furthest - margin))
}
