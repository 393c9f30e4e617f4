test "x is to the right, y is up, and what's nearer is larger" {
  lens = Camera { width: 1360.0, height: 2000.0, yaw: 0.0, pitch: 0.0 }.lens()
  expect lens.project(focus) == vec2(680.0, 940.0)
  expect lens.project(focus + vector(1.0, 1.0, 0.0)) == vec2(780.0, 840.0)
  expect lens.project(focus + vector(1.0, 1.0, 12.0)) == vec2(880.0, 740.0)
}

test "the place at a pixel is drawn at that pixel" (dx: i16, dy: i16, x: u8, y: u8) {
  var camera = Camera {}
  camera.turn(F64(dx), F64(dy))
  (lens, pixel) = (camera.lens(), vec2(F64(x), F64(y)))
  expect (lens.project(lens.place_at(pixel, vector(1.0, 2.0, 3.0))) - pixel).length() < 1e-9
}

test "a place on the ground is found again from its pixel" (dx: i16, dy: i16, x: i8, z: i8) {
  var camera = Camera {}
  camera.turn(F64(dx), F64(dy))
  (lens, place) = (camera.lens(), vector(F64(x) / 16.0, 0.02, F64(z) / 16.0))
  expect (lens.level_place_at(lens.project(place), 0.02) - place).length() < 1e-9
}

test "a pixel above the horizon is on the ground far ahead, and not behind the camera" {
  lens = Camera { yaw: 0.0, pitch: 0.05 }.lens()
  place = lens.level_place_at(vec2(500.0, each(200.0, 0.0, -5000.0)), 0.02)
  expect place.x > 0.0 and -30000.0 < place.z < -100.0 and place.y == 0.02
}

test "a level step is to the right and nearer as the camera sees it, however it's tilted" {
  (yaw, expected) = each((0.0, vector(1.0, 0.0, 2.0)), (90.0.to_radians(), vector(2.0, 0.0, -1.0)))
  lens = Camera { yaw, pitch: each(0.05, 1.45) }.lens()
  expect (lens.level_shift(1.0, 2.0) - expected).length() < 1e-9
}
