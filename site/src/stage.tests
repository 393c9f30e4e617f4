// These read pixels back from the canvases, at places that are worked out from the sketches.
import test_tabs { BrowserTab, TestColor, css, wait }
import ./rules/space { Vector, up, vector }
import ./visitor { color_near, open_heap, open_standing, pixel_of, tripod_foot, tripod_head }

with test_tabs

fn glow_at(tab: BrowserTab, place: Vector) -> Int {
  tab.color_at(css("#glow"), pixel_of(place).x, pixel_of(place).y).a
}

fn is_about(color: TestColor, r: Int, g: Int, b: Int) -> Bool {
  color.a > 200 and (color.r - r).abs() + (color.g - g).abs() + (color.b - b).abs() < 12
}

test "a tight cable glows in the color of its tension, until it's let down" {
  set_time_limit(120s)
  tab = open_standing("Tripod")
  on_cable = tripod_head(2).mix(tripod_foot(0), 0.4)

  // Its 279 N is 57% of the way from the color for 120 N to the one for 400 N.
  expect is_about(color_near(tab, on_cable), 255, 203, 108)
  expect glow_at(tab, on_cable) > 30
  tab.click("Let it down")
  wait(8s)
  expect glow_at(tab, on_cable) == 0 and color_near(tab, on_cable).a == 0
}

test "a pole is drawn between its ends, and the press only once it's lowered" {
  set_time_limit(120s)
  tab = open_standing("Tripod")
  middle_stripe = color_near(tab, tripod_foot(1).mix(tripod_head(1), 0.5))
  expect middle_stripe.r > 150 and middle_stripe.g < 60

  // The ram's brass boss is 2.6 m above the plate.
  expect color_near(tab, up * 5.5).a == 0
  tab.type("Press", "25")
  wait(2s)
  expect is_about(color_near(tab, up * 5.5), 245, 196, 83)
}

test "a mast in the heap has an arrow along it, and its slack cables don't glow" {
  set_time_limit(120s)
  tab = open_heap("Big Top")
  (foot, outward) = (vector(4.67, 0.055, 0.04), vector(1.0, 0.0, 0.043))
  expect is_about(color_near(tab, foot + outward * 0.5), 95, 242, 208)
  expect glow_at(tab, foot) == 0
  tab.click("Wind it up")
  wait(200ms)
  expect not is_about(color_near(tab, foot + outward * 0.5), 95, 242, 208)
}
