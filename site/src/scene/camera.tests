test "x is to the right, y is up, and what's nearer is larger" {
  lens = Camera { width: 1360.0, height: 2000.0, yaw: 0.0, pitch: 0.0 }.lens()
  expect lens.project(focus) == vec2(680.0, 940.0)
  expect lens.project(focus + vector(1.0, 1.0, 0.0)) == vec2(780.0, 840.0)
  expect lens.project(focus + vector(1.0, 1.0, 12.0)) == vec2(880.0, 740.0)
}

test "the place at a pixel is drawn at that pixel" (dx: i16, dy: i16, x: u8, y: u8) {
  var camera = Camera {}
  camera.turn(F64(dx), F64(dy))
  (lens, pixel) = (camera.lens(), vec2(F64(x), F64(y)))
  expect (lens.project(lens.place_at(pixel, vector(1.0, 2.0, 3.0))) - pixel).length() < 1e-9
}
