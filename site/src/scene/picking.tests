import vectors { vec2 }
import ../rules/samples { hanging_pole }
import ../rules/space { up }
import ./camera { Camera }

expect distance_to_line(vec2(2.0, 3.0), vec2(0.0, 0.0), vec2(9.0, 0.0)) == 3.0
expect distance_to_line(vec2(-4.0, 3.0), vec2(0.0, 0.0), vec2(9.0, 0.0)) == 5.0
expect distance_to_line(vec2(-4.0, 3.0), vec2(0.0, 0.0), vec2(0.0, 0.0)) == 5.0

test "a slack cable is picked where it droops to" {
  lens = Camera {}.lens()
  below_the_head = lens.project(up * 6.2)
  expect cable_at(lens, hanging_pole(4.0), below_the_head) == 0
  expect cable_at(lens, hanging_pole(1.0), below_the_head) is none
}

test "a stroke strums a cable only if it crosses it, and just once if it pauses on it" {
  (lens, model) = (Camera { yaw: 0.0 }.lens(), hanging_pole(1.0))
  (on, step) = (lens.project(up * 7.5), vec2(20.0, 0.0))
  under = lens.project(up * 6.0)
  expect cables_crossed(lens, model, on - step, on + step) == [0]
  expect cables_crossed(lens, model, on + step, on + step * 2.0) == []
  expect cables_crossed(lens, model, under - step, under + step) == []
  expect cables_crossed(lens, model, on - step, on) + cables_crossed(lens, model, on, on + step)
    == [0]
}
