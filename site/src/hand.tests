import test_tabs { BrowserTab, TestColor, wait }
import ./visitor {
  Readings, aim_at, color_near, drag_between, expect_gauges, figure, open_heap, open_standing,
  pixel_of, point_at, reading, ring, tripod_foot, tripod_head, tripod_stake,
}
import ./rules/space { Vector, up }
import ./scene/camera { Camera }

with test_tabs

const open_sky = up * 6.0

fn leg_cable() -> Vector { tripod_head(0).mix(tripod_foot(1), 0.5) }

fn is_stake_in_its_first_place(tab: BrowserTab) -> Bool {
  wait(200ms)
  pixel = pixel_of(tripod_stake(1) + up * 0.05)
  tab.color_at(ring, pixel.x, pixel.y).a > 200
}

test "dragging empty space turns the ring, and dragging back turns it back" {
  set_time_limit(120s)
  tab = open_heap("Tripod")
  expect is_stake_in_its_first_place(tab)
  tab.point_at(ring, 400.0, 150.0)
  tab.pointer_down()
  tab.point_at(ring, 500.0, 150.0)
  expect not is_stake_in_its_first_place(tab)
  tab.point_at(ring, 400.0, 150.0)
  tab.pointer_up()
  tab.point_at(ring, 500.0, 150.0)
  expect is_stake_in_its_first_place(tab)
  tab.scroll_by(ring, 0.0, 300.0)
  expect not is_stake_in_its_first_place(tab)
}

test "a pole end can be lifted out of the heap, and falls when it's let go" {
  set_time_limit(120s)
  tab = open_standing("Tripod")
  point_at(tab, tripod_head(0))
  tab.pointer_down()
  tab.type("Winch", "0")
  point_at(tab, tripod_head(0) - up)
  wait(8s)
  expect figure(tab, "height").is_near(2.6, 0.11) and reading(tab, "verdict") == "Settling…"
  tab.pointer_up()
  wait(5s)
  expect figure(tab, "height") < 0.5
}

test "a pull ends when the touch is canceled or a second finger lands" {
  set_time_limit(120s)
  tab = open_standing("Tripod")
  head = pixel_of(tripod_head(0))
  tab.finger_down(ring, head.x, head.y)
  tab.finger_move(ring, head.x - 150.0, head.y)
  wait(3s)
  expect figure(tab, "tightest") > 400.0
  if each(true, false) {
    tab.cancel_touch()
  } else {
    tab.finger_down(ring, 600.0, 200.0, finger: 2)
  }

  wait(8s)
  expect_gauges(tab, Readings { pull: 279.0 })
}

fn click_at(tab: BrowserTab, place: Vector) {
  point_at(tab, place)
  tab.pointer_down()
  tab.pointer_up()
}

fn is_painted(tab: BrowserTab, place: Vector) -> Bool {
  point_at(tab, open_sky)
  wait(200ms)
  color_near(tab, place).a > 100
}

fn is_tying(tab: BrowserTab) -> Bool {
  reading(tab, "hint") == "Now choose where the other end goes."
}

test "a cable is tied by a drag or by two clicks, and is drawn between its joints" {
  set_time_limit(120s)
  tab = open_standing("Tripod")
  (stake, head) = (tripod_stake(1), tripod_head(0))
  tab.click("Tie")
  expect not is_painted(tab, stake.mix(head, 0.15))
  if each(true, false) {
    drag_between(tab, stake, head)
  } else {
    click_at(tab, stake)
    click_at(tab, head)
  }

  wait(4s)
  expect reading(tab, "tight") == "16 of 16" and not is_tying(tab)
  expect is_painted(tab, stake.mix(head, 0.15))
  tab.click("Undo")
  expect reading(tab, "tight") == "15 of 15"
}

test "on a large screen, a cable can be tied from the head of a stake" {
  set_time_limit(120s)
  tab = open_heap("Tripod")
  tab.resize(1920, 1080)
  tab.click("Tie")
  wait(200ms)
  head = Camera { width: 1584.0, height: 1080.0 }.lens().project(tripod_stake(0) * 1.02 + up * 0.3)
  expect tab.color_at(ring, head.x, head.y) == TestColor { r: 197, g: 205, b: 230, a: 255 }
  tab.point_at(ring, head.x, head.y)
  tab.pointer_down()
  tab.pointer_up()
  expect is_tying(tab)
}

test "a cable that isn't given a second joint is never tied" {
  set_time_limit(120s)
  tab = open_standing("Tripod")
  tab.click("Tie")
  drag_between(tab, tripod_head(0), open_sky)
  expect not is_tying(tab)
  for second in [open_sky, tripod_head(0)] {
    click_at(tab, tripod_head(0))
    expect is_tying(tab)
    click_at(tab, second)
    expect not is_tying(tab)
  }

  expect reading(tab, "tight") == "15 of 15"
}

test "a loose end is dropped when the tool or the frame changes" {
  set_time_limit(120s)
  tab = open_heap("Tripod")
  tab.click("Tie")
  click_at(tab, tripod_stake(1))
  expect is_tying(tab)
  tab.click(each("Snip", "Ball", "Undo"))
  expect not is_tying(tab)
}

test "a second cable between the same joints is refused, and isn't a step to undo" {
  set_time_limit(120s)
  tab = open_standing("Tripod")
  tab.click("Tie")
  drag_between(tab, tripod_head(1), tripod_head(0))
  expect tab.is_visible("Those two are already joined.") and reading(tab, "tight") == "15 of 15"
  tab.click("Undo")
  expect reading(tab, "tight") == "0 of 72" and tab.is_disabled("Undo")
}

test "aiming at a cable shows its length beside its pull, and the winch doesn't change that length" {
  set_time_limit(120s)
  tab = open_standing("Tripod")
  tab.click("Snip")
  expect reading(tab, "cable") == ""
  point_at(tab, leg_cable())
  expect reading(tab, "cable") == "3.52 m · 279 N"
  tab.press("w")
  aim_at(tab, :snip, :cable(14))
  wait(8s)
  expect reading(tab, "cable") == "2.63 m · slack"
}

test "a snip brings the tripod down, and Undo stands it up as it was" {
  set_time_limit(120s)
  tab = open_standing("Tripod")
  tab.click("Snip")
  click_at(tab, open_sky)
  expect is_painted(tab, leg_cable())
  click_at(tab, leg_cable())
  expect reading(tab, "tight") == "14 of 14"
  wait(5s)
  expect figure(tab, "height") < 3.0
  tab.click("Undo")
  expect_gauges(tab, Readings { height: "3.6 m", tight: "15 of 15" })
}

test "the cable that's clicked is the one that goes, so it can be tied again" {
  set_time_limit(120s)
  tab = open_standing("Tripod")
  tab.click("Snip")
  click_at(tab, leg_cable())
  tab.click("Tie")
  drag_between(tab, tripod_head(0), tripod_foot(1))
  expect reading(tab, "tight") == "15 of 15" and not tab.is_visible("Those two are already joined.")
}

test "a fresh heap has all of its cables again" {
  set_time_limit(120s)
  tab = open_standing("Tripod")
  tab.click("Snip")
  click_at(tab, leg_cable())
  tab.click("Fresh heap")
  expect reading(tab, "tight") == "0 of 15" and tab.value("Winch") == "0"
}

test "a strum or a pluck shakes the frame, which settles as it was" {
  set_time_limit(120s)
  tab = open_standing("Tripod")
  tab.click("Strum")
  drag_between(tab, open_sky, open_sky + up)
  expect reading(tab, "verdict") == "No flops found"
  if each(true, false) { drag_between(tab, open_sky, up) } else { click_at(tab, leg_cable()) }
  expect reading(tab, "verdict") == "Settling…"
  wait(6s)
  expect reading(tab, "tight") == "15 of 15" and reading(tab, "verdict") == "No flops found"
}
