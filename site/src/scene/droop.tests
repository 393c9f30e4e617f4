fn length_of(path: [Vector]) -> F64 {
  List.filled_by(path.size - 1, i => distance(path[i], path[i + 1])).sum()
}

test "a taut cable is straight" { expect drooping(up, up * 3.0, 1.9) == [up, up * 3.0] }

test "a slack cable hangs between its ends, and is drawn at about its own length" {
  (from, to, length) = (up * 5.0, vector(3.0, 5.0, 0.0), each(3.05, 3.5, 6.0))
  path = drooping(from, to, length)
  expect path.first() == from and path.last() == to and path[10].y < 4.8
  expect length_of(path).is_near(length, 0.05 * length)
}

test "a slack cable lies on the ground and not under it" {
  path = drooping(up * 0.1, vector(3.0, 0.1, 0.0), 4.0)
  expect path.all(place => place.y > 0.0) and length_of(path) > 3.4
}
