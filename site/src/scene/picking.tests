import vectors { vec2 }
import ../rules/designs { Design }
import ../rules/samples { hanging_pole }
import ../rules/space { up }
import ./camera { Camera }

expect distance_to_line(vec2(2.0, 3.0), vec2(0.0, 0.0), vec2(9.0, 0.0)) == 3.0
expect distance_to_line(vec2(-4.0, 3.0), vec2(0.0, 0.0), vec2(9.0, 0.0)) == 5.0
expect distance_to_line(vec2(-4.0, 3.0), vec2(0.0, 0.0), vec2(0.0, 0.0)) == 5.0

type Pixels = Int where 200 <= it <= 4000

// The sizes are those that paint/frame.stet draws.
test "a joint is picked wherever it's drawn, and not from well beside it, at any size and angle" (
  width: Pixels,
  height: Pixels,
  dx: i16,
  dy: i8,
  zoom: u8,
  degrees: u16,
) {
  var camera = Camera { width: F64(width), height: F64(height) }
  camera.turn(F64(dx), 2.0 * F64(dy))
  camera.zoom_by(F64(zoom) / 100.0)
  (lens, rig) = (camera.lens(), Design.dome.blueprint().heap().rig)
  outward = vec2(F64(degrees).to_radians().cos(), F64(degrees).to_radians().sin())
  for joint in rig.joints() {
    place = rig.place(joint)
    (top, radius) = if joint is :stake(_) {
      (place * 1.02 + up * 0.3, 0.075)
    } else {
      (place, 0.105)
    }

    for part in [place, place.mix(top, 0.5), top] {
      edge = lens.project(part) + outward * (0.98 * radius * lens.scale_at(part))
      expect joint_at(lens, rig, [joint], edge) == joint
    }

    beside = lens.project(place) + outward * (23.0 + 0.5 * lens.scale_at(place))
    expect joint_at(lens, rig, [joint], beside) is none
  }
}

test "a slack cable is picked where it droops to" {
  lens = Camera {}.lens()
  below_the_head = lens.project(up * 6.2)
  expect cable_at(lens, hanging_pole(4.0), below_the_head) == 0
  expect cable_at(lens, hanging_pole(1.0), below_the_head) is none
}

test "a stroke strums a cable only if it crosses it, and just once if it pauses on it" {
  (lens, model) = (Camera { yaw: 0.0 }.lens(), hanging_pole(1.0))
  (on, step) = (lens.project(up * 7.5), vec2(20.0, 0.0))
  under = lens.project(up * 6.0)
  expect cables_crossed(lens, model, on - step, on + step) == [0]
  expect cables_crossed(lens, model, on + step, on + step * 2.0) == []
  expect cables_crossed(lens, model, under - step, under + step) == []
  expect cables_crossed(lens, model, on - step, on) + cables_crossed(lens, model, on, on + step)
    == [0]
}
