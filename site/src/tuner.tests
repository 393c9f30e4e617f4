import test_tabs { BrowserTab, css, wait }
import ./hand
import ./visitor {
  Readings, aim_at, color_near, expect_gauges, lit, open_heap, open_standing, pixel_of, point_at,
  press_each, reading, ring, standing_tripod, tie, tripod_foot, tripod_head, type_length, use_on,
}
import ./rules/space { up }

with test_tabs

const field = "Length in meters"

test "a cable is tuned to the length that she types, and put back as it came" {
  set_time_limit(120s)
  tab = open_standing("Tripod")
  use_on(tab, :tune, :cable(9))
  expect reading(tab, "cable") == "3.52 m · 279 N" and tab.value(field) == "3.52"
  type_length(tab, "3")
  wait(900ms)
  expect reading(tab, "verdict") == "Settling…" and tab.value(field) == "3.00"
  wait(10s)
  expect_gauges(tab, Readings {
    height: "3.8 m",
    gap: "47 cm apart",
    tight: "15 of 15",
    pull: 510.0,
  })

  for cable in [10, 11] {
    aim_at(tab, :tune, :cable(cable))
    expect reading(tab, "cable").starts_with("3.52 m")
  }

  tab.click("As it came")
  wait(10s)
  expect_gauges(tab, standing_tripod)
}

test "quick steps are undone together, and a length that's refused isn't a step" {
  set_time_limit(120s)
  tab = open_standing("Tripod")
  use_on(tab, :tune, :cable(9))
  for _ in 0..3 {
    tab.click("10 cm shorter")
    wait(300ms)
  }

  wait(10s)
  expect reading(tab, "cable") == "3.22 m · 405 N"
  tab.click("Undo")
  expect reading(tab, "cable") == "3.52 m · 279 N"
  limits = "A cable's length has to be from 0.10 to 15.00 m."
  number = "That isn't a number. Type a length in meters, such as 3.25."
  for (text, reason) in [("0.09", limits), ("15.01", limits), ("abc", number), ("", number)] {
    type_length(tab, text)
    expect reading(tab, "hint") == reason and reading(tab, "cable") == "3.52 m · 279 N"
  }

  tab.click("Redo")
  expect tab.value(field) == "3.22" and reading(tab, "hint") == hand.Tool.tune.hint
  for _ in 0..2 { tab.click("Undo") }
  expect reading(tab, "tight") == "0 of 72" and tab.is_disabled(field)
}

test "only steps on one cable, each under a second after the last, count as one" {
  set_time_limit(120s)
  tab = open_heap("Tripod", resting: 0s)
  (pause, names, undone) = each(
    (900ms, "]", "3.52"),
    (1s, "]", "3.72"),
    (0s, "n x ]", "3.52"),
    (0s, "t 4 enter ]", "4.00"),
    (0s, "o ]", "3.52"),
    (0s, "ctrl+z ctrl+shift+z ]", "3.72"),
  )

  use_on(tab, :tune, :cable(9))
  tab.press("]")
  wait(900ms)
  tab.press("]")
  wait(pause)
  press_each(tab, "{names} ctrl+z")
  expect tab.value(field) == undone

  // Only the first case has gone all the way back to the fresh heap.
  tab.press("ctrl+z")
  expect reading(tab, "tight").ends_with("of 72") == (pause == 900ms)
}

test "the same cable stays chosen when Undo changes its number" {
  set_time_limit(120s)
  tab = open_standing("Tripod")
  use_on(tab, :snip, :cable(0))
  use_on(tab, :tune, :cable(8))
  tab.click("Undo")
  expect tab.value(field) == "3.52"
  tab.click("10 cm shorter")
  wait(10s)
  aim_at(tab, :tune, :cable(9))
  expect reading(tab, "cable") == "3.42 m · 318 N"
  aim_at(tab, :tune, :cable(8))
  expect reading(tab, "cable").starts_with("3.41 m") and tab.is_disabled("Redo")
}

test "keys alone step, type and restore a length, and the steps stop at the limits" {
  set_time_limit(120s)
  tab = open_heap("Tripod", resting: 0s)
  use_on(tab, :tune, :cable(9))
  for (names, length) in [
    ("] ] [ . . ,", "3.63"),
    ("t . 1 5 enter [", "0.10"),
    (",", "0.10"),
    ("t 1 4 . 9 4 6 enter", "14.95"),
    ("] .", "15.00"),
    ("o", "3.52"),
    ("m ] n x", "3.62"),
    ("m ] n x", "3.62"),
  ] {
    press_each(tab, names)
    expect tab.value(field) == length and reading(tab, "cable").starts_with("{length} m")
  }

  press_each(tab, "t 9 escape")
  expect tab.is_disabled(field) and reading(tab, "cable").starts_with("3.62 m")
  tab.press("x")
  expect tab.value(field) == "3.62"
}

test "an extra cable can be tuned, but has no length that it came with" {
  set_time_limit(120s)
  tab = open_heap("Tripod")
  tie(tab, :stake(2), :stake(1))
  use_on(tab, :tune, :cable(0))
  expect tab.is_enabled("As it came")
  use_on(tab, :tune, :cable(15))
  press_each(tab, "t 2 enter o")
  expect tab.is_disabled("As it came") and tab.value(field) == "2.00"
}

test "the cable that she clicks stays lit, with those that match, until she takes another tool" {
  set_time_limit(120s)
  tab = open_standing("Tripod")
  legs = [0, 1, 2].map(side => tripod_head(side).mix(tripod_foot(side + 1), 0.4))
  tab.click("Tune")
  for place in [legs[2], up * 6.0] {
    point_at(tab, place)
    tab.pointer_down()
    tab.pointer_up()
  }

  for (control, expected) in [
    ("Tune", [false, false, true]),
    ("All that match", [true, true, true]),
    ("Pull", [false, false, false]),
  ] {
    tab.click(control)
    wait(200ms)
    expect legs.map(leg => color_near(tab, leg) == lit) == expected
  }
}

test "a finger chooses a cable and steps it" {
  set_time_limit(120s)
  tab = open_standing("Tripod")
  leg = pixel_of(tripod_head(0).mix(tripod_foot(1), 0.5))
  tab.tap("Tune")
  tab.finger_down(ring, leg.x, leg.y)
  tab.finger_up()
  tab.tap("1 cm longer")
  expect tab.value(field) == "3.53"
}
