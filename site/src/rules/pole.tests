import ./space { up, vector }

fn lying() -> Pole {
  Pole.between(zero, vector(2.0, 0.0, 0.0)) else panic("it has a length")
}

expect Pole.between(up, up) is none

test "a pole's ends are where it was put" {
  expect lying().length == 2.0
  expect lying().place(:foot) == zero and lying().place(:head) == vector(2.0, 0.0, 0.0)
}

test "lifting one end a little leaves the other where it was" {
  var pole = lying()
  pole.move(EndVectors { head: up * 0.01 })
  expect distance(pole.place(:head), vector(2.0, 0.01, 0.0)) < 1e-4
  expect distance(pole.place(:foot), zero) < 1e-4
}

test "a kick along a pole is shared by both ends" {
  var pole = lying()
  pole.kick(EndVectors { head: vector(4.0, 1.0, 0.0) })
  expect pole.velocity == EndVectors { foot: vector(2.0, 0.0, 0.0), head: vector(2.0, 1.0, 0.0) }
}

test "no wrenching changes the distance between the ends" (shifts: List<(i8, i8, i8)>) {
  var pole = lying()
  for (x, y, z) in shifts {
    pole.move(EndVectors { head: vector(F64(x), F64(y), F64(z)) })
    expect distance(pole.place(:foot), pole.place(:head)).is_near(2.0, 1e-9)
  }
}
