import ./space { around, distance }

expect nearest_allowed(vector(3.0, 7.0, -4.0)) == vector(3.0, 0.02, -4.0)
expect nearest_allowed(vector(0.0, -1.0, 0.0)) == vector(0.0, 0.02, 0.0)
expect distance(nearest_allowed(vector(-30.0, 9.0, 40.0)), vector(-3.48, 0.02, 4.64)) < 1e-6

test "no place in the ring is nearer to her hand than the one where a stake stops" (
  x: i16,
  z: i16,
) {
  wanted = vector(F64(x) / 10.0, 0.02, F64(z) / 10.0)
  stop = nearest_allowed(wanted)
  expect stop.xz().length() <= 5.8
  for degrees in 0..360 {
    expect distance(stop, wanted) <= distance(around(5.8, F64(degrees), 0.02), wanted) + 1e-6
  }
}

test "a stake stays where it's let go, unless that's by its first hole or where it began" {
  (hole, start) = (vector(4.0, 0.02, 0.0), vector(3.0, 0.02, 0.0))
  for (x, expected) in [(4.199, 4.0), (3.801, 4.0), (4.201, 4.201), (3.0001, 3.0), (3.01, 3.01)] {
    expect resting_place(vector(x, 0.02, 0.0), start, hole) == vector(expected, 0.02, 0.0)
  }
}
