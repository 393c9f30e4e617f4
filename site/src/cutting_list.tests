import test_tabs { BrowserTab, css, wait }
import ./rules/space { Vector }
import ./scene/camera { Camera }
import ./visitor {
  Readings, expect_gauges, is_cheered, lit, open_heap, open_standing, press_each, reading, ring,
  tie, tripod_foot, tripod_head, type_length, use_on,
}

with test_tabs

fn rows(tab: BrowserTab) -> List<Text> {
  tab.texts(css(".cutting tbody td")).chunks(3).map(cells => cells.join(" "))
}

test "the list follows the frame as she tunes it, and the ringmaster cheers" {
  set_time_limit(120s)
  tab = open_standing("Tripod")
  tab.click("Cutting list")
  expect rows(tab)
    == ["Pole 4.98 m 3", "Cable 3.91 m 6", "Cable 3.52 m 3", "Cable 3.41 m 3", "Cable 2.63 m 3"]
  use_on(tab, :tune, :cable(9))
  tab.click("All that match")
  type_length(tab, "3.00")
  use_on(tab, :tune, :cable(12))
  type_length(tab, "3.60")
  expect rows(tab)
    == ["Pole 4.98 m 3", "Cable 3.91 m 6", "Cable 3.60 m 3", "Cable 3.41 m 3", "Cable 3.00 m 3"]
  wait(12s)
  expect_gauges(tab, Readings { height: "3.0 m", tight: "15 of 15", pull: 199.0 })
  expect is_cheered(tab)
  tab.click("Cutting list")
  expect rows(tab).is_empty()
}

test "a snipped cable isn't tuned with its matches, and is listed as it came once it's mended" {
  set_time_limit(120s)
  tab = open_standing("Tripod")
  tab.press("c")
  use_on(tab, :snip, :cable(10))
  use_on(tab, :tune, :cable(9))
  tab.press("m")
  type_length(tab, "3.00")
  expect reading(tab, "tight").ends_with(" of 14")
  expect rows(tab)[1..] == ["Cable 3.91 m 6", "Cable 3.41 m 3", "Cable 3.00 m 2", "Cable 2.63 m 3"]
  tie(tab, :knob(3), :knob(4))
  expect rows(tab)[1..]
    == ["Cable 3.91 m 6", "Cable 3.52 m 1", "Cable 3.41 m 3", "Cable 3.00 m 2", "Cable 2.63 m 3"]
}

test "with every cable snipped, the list has just the poles, and the ringmaster says so" {
  set_time_limit(120s)
  tab = open_heap("Tripod", resting: 0s)
  for _ in 0..15 { use_on(tab, :snip, :cable(0)) }
  said = "Not a cable left! Tie your own, or fetch a fresh heap."
  expect reading(tab, "patter") == said
  tab.click("Wind it up")
  wait(15s)
  tab.click("Cutting list")
  expect reading(tab, "patter") == said and rows(tab) == ["Pole 4.98 m 3"]
}

// The list takes 240 pixels from the stage.
fn is_lit_at(tab: BrowserTab, place: Vector) -> Bool {
  pixel = Camera { width: 560.0, height: 800.0 }.lens().project(place)
  [-1.0, 0.0, 1.0].any(dx => tab.color_at(ring, pixel.x + dx, pixel.y) == lit)
}

test "choosing a row lights its pieces and no others, until it's chosen again or the list closes" {
  set_time_limit(120s)
  tab = open_standing("Tripod")
  poles = [0, 1, 2].map(side => tripod_foot(side).mix(tripod_head(side), 0.25))
  legs = [0, 1, 2].map(side => tripod_head(side).mix(tripod_foot(side + 1), 0.3))
  for (control, are_poles_lit, are_legs_lit) in [
    ("Cutting list", false, false),
    ("Pole, 4.98 m", true, false),
    ("Cable, 3.52 m", false, true),
    ("Cable, 3.52 m", false, false),
    ("Cable, 3.52 m", false, true),
  ] {
    tab.click(control)
    wait(300ms)
    expect poles.all(pole => is_lit_at(tab, pole) == are_poles_lit)
    expect legs.all(leg => is_lit_at(tab, leg) == are_legs_lit)
  }

  press_each(tab, "c c")
  wait(300ms)
  expect not legs.any(leg => is_lit_at(tab, leg))
}

test "at 1280 by 800, the tuning controls and the whole list fit without scrolling" {
  set_time_limit(120s)
  tab = open_heap(each("Big Top", "Tower"), resting: 0s)
  tab.resize(1280, 800)
  use_on(tab, :tune, :cable(0))
  tab.press("c")
  for box in tab.bounding_boxes(css(".cutting tr, .tuning button, .tuning label, .harp")) {
    expect 0.0 <= box.y and box.y + box.height <= 788.0 and box.x + box.width <= 1280.0
    expect not box.overlaps(tab.bounding_box(ring))
  }

  expect not tab.overflows_horizontally(css(".cutting > div"))
}

test "on a phone, the list comes into view, and it and the tuning controls fit across" {
  set_time_limit(120s)
  tab = open_heap("Tower", resting: 0s)
  tab.resize(each(320, 390), 700)
  tab.click("Tune")
  tab.click("All that match")
  tab.click("Cutting list")
  box = tab.bounding_box(css(".cutting"))
  expect not box.overlaps(tab.bounding_box(ring)) and box.y + box.height <= 700.0
  for part in ["html", "aside", ".tuning", ".cutting > div"] {
    expect not tab.overflows_horizontally(css(part))
  }
}
