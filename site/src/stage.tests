// These read pixels back from the canvases, at places that are worked out from the sketches.
import test_tabs { BrowserTab, TestColor, css, wait }
import ./rules/designs { Design }
import ./rules/model { Model }
import ./rules/modes { modes_of }
import ./rules/motion { Motion, reach, scaled }
import ./rules/pole { End, EndVectors }
import ./rules/samples { run, standing, without }
import ./rules/space { Vector, around, up, vector }
import ./scene/camera { Pixel }
import ./scene/droop { path_of }
import ./visitor {
  color_near, figure, open_heap, open_standing, pixel_of, reading, ring, tripod_foot, tripod_head,
  use_on,
}

with test_tabs

fn glow_at(tab: BrowserTab, place: Vector) -> Int {
  tab.color_at(css("#glow"), pixel_of(place).x, pixel_of(place).y).a
}

fn is_about(color: TestColor, r: Int, g: Int, b: Int) -> Bool {
  color.a > 200 and (color.r - r).abs() + (color.g - g).abs() + (color.b - b).abs() < 12
}

test "a tight cable glows in the color of its tension, until it's let down" {
  set_time_limit(120s)
  tab = open_standing("Tripod")
  on_cable = tripod_head(2).mix(tripod_foot(0), 0.4)

  // Its 279 N is 57% of the way from the color for 120 N to the one for 400 N.
  expect is_about(color_near(tab, on_cable), 255, 203, 108)
  expect glow_at(tab, on_cable) > 30
  tab.click("Let it down")
  wait(8s)
  expect glow_at(tab, on_cable) == 0 and color_near(tab, on_cable).a == 0
}

test "a pole is drawn between its ends, and the press only once it's lowered" {
  set_time_limit(120s)
  tab = open_standing("Tripod")
  middle_stripe = color_near(tab, tripod_foot(1).mix(tripod_head(1), 0.5))
  expect middle_stripe.r > 150 and middle_stripe.g < 60

  // The ram's brass boss is 2.6 m above the plate.
  expect color_near(tab, up * 5.5).a == 0
  tab.type("Press", "25")
  wait(2s)
  expect is_about(color_near(tab, up * 5.5), 245, 196, 83)
}

test "a mast in the heap has an arrow along it, and its slack cables don't glow" {
  set_time_limit(120s)
  tab = open_heap("Big Top")
  (foot, outward) = (vector(4.67, 0.055, 0.04), vector(1.0, 0.0, 0.043))
  expect is_about(color_near(tab, foot + outward * 0.5), 95, 242, 208)
  expect glow_at(tab, foot) == 0
  tab.click("Wind it up")
  wait(200ms)
  expect not is_about(color_near(tab, foot + outward * 0.5), 95, 242, 208)
}

// A place on the line of a mast that's lying in the Big Top's heap, this far beyond its foot.
fn beyond_mast(mast: Int, meters: F64) -> Vector {
  first = vector(4.67, 0.0, 0.04) + vector(1.0, 0.0, 0.043) * meters
  around(first.length(), first.z.atan2(first.x).to_degrees() + 60.0 * F64(mast), 0.055)
}

fn masts_with_arrows(tab: BrowserTab) -> List<Int> {
  wait(200ms)
  [0, 1, 2, 3, 4, 5].filter(mast => {
    foot = beyond_mast(mast, 0.0)
    has_arrow(tab, foot, beyond_mast(mast, 0.62) - foot)
  })
}

test "every mast's flop is drawn, and the one that's singled out is the one that's nudged" {
  set_time_limit(120s)
  tab = open_heap("Big Top")
  expect masts_with_arrows(tab) == [0, 1, 2, 3, 4, 5]

  // Each mast has three flops, and the first slides it along its length.
  tab.click("Show one")
  for _ in 0..3 { tab.click("Next one") }
  expect masts_with_arrows(tab) == [1]
  tab.click("Nudge it")
  wait(5s)

  // That mast has slid away, and taken its arrows with it.
  expect masts_with_arrows(tab) == [0, 2, 3, 4, 5]
}

fn open_snipped_tower(cable: Int) -> BrowserTab {
  tab = open_standing("Tower")
  use_on(tab, :snip, :cable(cable))

  // This takes the aim off the next cable, which would be drawn over the arrows.
  tab.point_at(ring, 50.0, 400.0)
  wait(30s)
  tab
}

// A shaft is too thin to have a solid pixel, so this looks in the middle of the arrowhead.
fn arrowhead(tail: Vector, shaft: Vector) -> Pixel {
  point = pixel_of(tail + shaft)
  point + (pixel_of(tail) - point).normalize_or_zero() * 6.0
}

fn has_arrow(tab: BrowserTab, tail: Vector, shaft: Vector) -> Bool {
  in_head = arrowhead(tail, shaft)
  is_about(tab.color_at(ring, in_head.x, in_head.y), 95, 242, 208)
}

// A knob is about 7 pixels in radius, and is painted over any arrow.
fn is_under_knob(model: Model, pixel: Pixel) -> Bool {
  model.rig.poles.any(
    pole => End.all.any(end => (pixel_of(pole.place(end)) - pixel).length() < 7.5)
  )
}

type Arrows = on_all | on_some(List<Bool>) | on_no_end

// Looks for an arrow along `motion`, at each end whose share of it is in this range.
fn arrows_along(tab: BrowserTab, model: Model, motion: Motion, least: F64, most: F64) -> Arrows {
  var seen = List<Bool>()
  for pole, shift in motion {
    for end in End.all {
      share = shift.at(end).length() / reach(motion)
      if not (least <= share <= most) { continue }
      shaft = shift.at(end).normalize_or_zero() * (0.3 + 0.32 * share)
      tail = model.rig.place(:tip(pole, end))
      if not is_under_knob(model, arrowhead(tail, shaft)) { seen.push(has_arrow(tab, tail, shaft)) }
    }
  }

  expect not seen.is_empty()
  if not seen.has(false) { :on_all } else if seen.has(true) { :on_some(seen) } else { :on_no_end }
}

// The slow search says where the arrows belong.
test "a snipped tower that still stands has arrows both ways along its flop" {
  set_time_limit(240s)
  cable = each(9, 15)
  (tab, model) = (open_snipped_tower(cable), without(standing(:tower), [cable]))
  expect reading(tab, "verdict") == "1 way to flop" and figure(tab, "height") > 5.0
  sway = modes_of(model)[0]
  for way in [sway, scaled(sway, -1.0)] {
    expect arrows_along(tab, model, way, 0.45, 1.0) == :on_all
    expect arrows_along(tab, model, way, 0.0, 0.1) == :on_no_end
  }

  // A flop that's singled out also has arrows on the ends that move less.
  tab.click("Show one")
  wait(200ms)
  expect arrows_along(tab, model, sway, 0.2, 1.0) == :on_all
  tab.click("Undo")
  wait(200ms)
  expect reading(tab, "verdict") == "No flops found"
  expect arrows_along(tab, model, sway, 0.0, 1.0) == :on_no_end
}

test "the tower's heap has arrows that slide all of it, however long it has lain" {
  set_time_limit(240s)
  tab = open_heap("Tower")
  var model = Design.tower.blueprint().heap(), age = 6
  run(edit model, F64(age))
  for seconds in [15, 30, 120] {
    wait(1s * (seconds - age))
    run(edit model, F64(seconds - age))
    age = seconds
    expect reading(tab, "verdict").ends_with("ways to flop") and figure(tab, "verdict") >= 3.0
    for degrees in [0.0, 90.0, 180.0, 270.0] {
      way = around(1.0, degrees, 0.0)
      slide = List.filled(9, EndVectors { foot: way, head: way })
      expect arrows_along(tab, model, slide, 0.0, 1.0) == :on_all
    }
  }

  tab.click("Show one")
  expect tab.has_text(css(".flops p"), "Way 1 of")
  tab.click("Nudge it")
  expect reading(tab, "verdict") == "Settling…"
  wait(10s)
  expect reading(tab, "verdict").ends_with("ways to flop")
}

fn is_brass(color: TestColor) -> Bool { color.r >= 160 and color.r > color.g > color.b }

test "a heap's knobs show through its arrows" {
  set_time_limit(240s)
  design = each(Design.all)
  tab = open_heap(design.title, resting: 10s)
  var model = design.blueprint().heap()
  run(edit model, 10.0)
  expect reading(tab, "verdict").ends_with("ways to flop")
  for is_singled in [false, true] {
    if is_singled { tab.click("Show one") }
    wait(200ms)
    for pole in model.rig.poles {
      for end in End.all {
        for (dx, dy) in [(0.0, 0.0), (-3.0, 0.0), (3.0, 0.0), (0.0, -3.0), (0.0, 3.0)] {
          pixel = pixel_of(pole.place(end))
          expect is_brass(tab.color_at(ring, pixel.x + dx, pixel.y + dy))
        }
      }
    }
  }
}

test "a cable that a snip leaves slack is drawn gray, and drooping" {
  set_time_limit(240s)
  (tab, model) = (open_snipped_tower(15), without(standing(:tower), [15]))
  slack = model.rig.cables.first_where(cable => not model.is_tight(cable)) else panic("one is")
  path = path_of(model, slack)
  expect path[10].y < path[0].mix(path[20], 0.5).y - 0.5
  expect is_about(color_near(tab, path[10]), 141, 143, 189)
}
