import ./designs { Design }
import ./length { centimeters_in }
import ./playing { expect_standing, play, raised, work }
import ./show { Show }

test "a frame that's pressed flat springs back" {
  var show = raised(each(Design.all))
  show.pluck(each(7, 14))
  work(edit show, 1.0, 1.0, each(3, 20))
  expect show.model.rig.height() < 0.45
  work(edit show, 1.0, 0.0, 9)
  expect_standing(show)
}

// Where the plate comes to rest at this setting, with the winch left as it is.
fn plate_at(edit show: Show, press: Fraction) -> F64 {
  work(edit show, show.machinery.controls.winch, press, 4)
  show.model.press_height
}

// Shortening a kind of cable makes some frames taller, and others lower.
test "the press travels evenly to 0.45 m, from 15 cm over a frame's top or its first height" {
  set_time_limit(240s)
  var show = raised(each(Design.all))
  cable = each(0..show.kit.design.blueprint().lacings.size) * show.kit.design.blueprint().sides
  show.tune(cable, :to(centimeters_in(0.7 * show.model.rig.cables[cable].wound_length)), true)
  play(edit show, 10)

  // The second time, the frame has been let down, so its old top mustn't be kept.
  for winch in [1.0, 0.0] {
    work(edit show, winch.clamp(0.0, 1.0), 0.0, 6)
    start = max(show.model.rig.height(), show.kit.full_height) + 0.15
    for press in [0.01, 1.0, 0.3] {
      expected = start + (0.45 - start) * press
      expect plate_at(edit show, press.clamp(0.0, 1.0)).is_near(expected, 0.01)
    }
  }
}

test "an unchanged frame has the same press however it's swaying" {
  var show = raised(each(Design.all))
  show.pluck(show.model.rig.cables.size - 1)
  show.advance(each(0.02, 0.05, 0.1, 0.2))
  expect plate_at(edit show, 0.5).is_near((show.kit.full_height + 0.15 + 0.45) / 2.0, 1e-9)
}
