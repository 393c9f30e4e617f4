// Taps, drags and pinches on a phone.
import test_tabs { BrowserTab, wait }
import vectors { vec2 }
import ./hand { Tool }
import ./rules/space { Vector, around }
import ./scene/camera { Camera, Pixel }
import ./visitor {
  Readings, expect_gauges, open_heap, open_standing, reading, ring, tripod_foot, tripod_head,
  tripod_stake, use_on,
}

with test_tabs

const empty_space = vec2(60.0, 120.0)

fn on_phone(place: Vector) -> Pixel { Camera { width: 390.0, height: 390.0 }.lens().project(place) }

// This leaves a snip for Redo to bring back.
fn go_to_phone(tab: BrowserTab, tool: Str) {
  use_on(tab, :snip, :cable(0))
  tab.press("ctrl+z")
  tab.click(tool)
  tab.resize(390, 800)
  wait(200ms)
}

fn land(tab: BrowserTab, at: Pixel, slip: Pixel) {
  tab.finger_down(ring, at.x, at.y)
  tab.finger_move(ring, at.x + slip.x, at.y + slip.y)
}

// The first finger is already at `first`. Both go out and back, so only its slip moves the camera.
fn pinch(tab: BrowserTab, first: Pixel, second: Pixel, lifted_first: Int = 1) {
  tab.finger_down(ring, second.x, second.y, finger: 2)
  for (finger, at) in [(1, first), (2, second)] {
    tab.finger_move(ring, at.x + 25.0, at.y, finger: finger)
    tab.finger_move(ring, at.x, at.y, finger: finger)
  }

  tab.finger_up(finger: lifted_first)
  tab.finger_up(finger: 3 - lifted_first)
}

fn expect_snip_to_redo(tab: BrowserTab) {
  expect reading(tab, "tight").ends_with(" of 15") and tab.is_enabled("Redo")
  tab.press("ctrl+shift+z")
  expect reading(tab, "tight").ends_with(" of 14")
  tab.press("ctrl+z")
}

test "a tap that slips on a stake, or a pinch that begins beside it, leaves it in its hole" {
  set_time_limit(120s)
  (tab, stake) = (open_standing("Tripod"), on_phone(tripod_stake(0)))
  go_to_phone(tab, "Pull")
  land(tab, stake, vec2(0.0, 4.0))
  tab.finger_up()
  wait(8s)
  expect_gauges(tab, Readings { pull: 279.0 }, within: 5.0)
  expect_snip_to_redo(tab)
  land(tab, stake + vec2(15.0, 0.0), vec2(0.0, 5.0))
  pinch(tab, stake + vec2(15.0, 5.0), empty_space)
  wait(8s)
  expect_gauges(tab, Readings { pull: 279.0 }, within: 5.0)
  expect_snip_to_redo(tab)
}

test "a stake that a finger has dragged follows it back to near where it landed" {
  set_time_limit(120s)
  tab = open_standing("Tripod")
  go_to_phone(tab, "Pull")
  [hole, far, near] = [4.6, 5.8, 5.1].map(meters => on_phone(around(meters, 60.0, 0.02))) else {
    panic("there are three")
  }

  expect (near - hole).length() < 10.0
  land(tab, hole, far - hole)
  tab.finger_move(ring, near.x, near.y)
  tab.finger_up()
  wait(8s)
  expect_gauges(tab, Readings { pull: 448.0 }, within: 5.0)
  tab.press("ctrl+z")
  wait(8s)
  expect_gauges(tab, Readings { pull: 279.0 }, within: 5.0)
}

// A finger lands on or beside a stake, and slips in one of eight directions.
test "a finger moves a stake just if it goes over 10 pixels before it lifts or another lands" {
  set_time_limit(240s)
  (eighth, pixels) = (each(0..8), each(4.0, 9.7, 10.3))
  tab = open_heap("Tripod", resting: 0s)
  go_to_phone(tab, "Pull")
  miss = around(F64(eighth % 4) * 4.0, F64(eighth) * 100.0, 0.0).xz()
  (landing, slip) =
    (on_phone(tripod_stake(eighth % 3)) + miss, around(pixels, F64(eighth) * 45.0, 0.0).xz())
  land(tab, landing, slip)
  if eighth % 2 == 0 { tab.finger_up() } else { pinch(tab, landing + slip, empty_space) }
  expect tab.is_disabled("Redo") == (pixels > 10.0)
}

fn tap(tab: BrowserTab, at: Pixel) {
  tab.finger_down(ring, at.x, at.y)
  tab.finger_up()
}

test "a pinch starts no tie, and a loose end from an earlier tap waits through one" {
  set_time_limit(120s)
  (tab, knob, stake) =
    (open_standing("Tripod"), on_phone(tripod_head(0)), on_phone(tripod_stake(0)))
  go_to_phone(tab, "Tie")
  tab.finger_down(ring, knob.x, knob.y)
  pinch(tab, knob, stake + vec2(40.0, 60.0))
  tap(tab, stake)
  expect reading(tab, "tight") == "15 of 15" and tab.is_enabled("Redo")
  tab.press("escape")
  expect_snip_to_redo(tab)
  tap(tab, knob)
  tab.finger_down(ring, empty_space.x, empty_space.y)
  pinch(tab, empty_space, stake + vec2(40.0, 60.0))
  tap(tab, stake)
  expect reading(tab, "tight").ends_with(" of 16")
}

// The fingers land on a knob, a stake, a cable or nothing. The first slips out and back.
test "wherever a pinch lands, with any tool, it changes nothing and leaves nothing begun" {
  set_time_limit(240s)
  (tool, has_loose_end) = each(Tool.all.map(tool => (tool, false)) + [(Tool.tie, true)])
  tab = open_standing("Tripod")
  go_to_phone(tab, tool.title)
  if has_loose_end { tap(tab, on_phone(tripod_stake(1))) }
  hint = reading(tab, "hint")
  on_cable = tripod_head(0).mix(tripod_foot(1), 0.5)
  places = [tripod_head(0), tripod_stake(0), on_cable].map(on_phone) + [empty_space]
  for index, first in places {
    for (second, lifted_first) in [(places[(index + 1) % 4], 1), (places[(index + 3) % 4], 2)] {
      if lifted_first == 1 {
        tab.finger_down(ring, first.x, first.y)
      } else {
        land(tab, first, vec2(0.0, 9.7))
        tab.finger_move(ring, first.x, first.y)
      }

      pinch(tab, first, second, lifted_first: lifted_first)
      expect reading(tab, "hint") == hint and tab.is_enabled("Redo")
    }
  }

  wait(8s)
  expect_gauges(tab, Readings { pull: 279.0 }, within: 5.0)
  expect reading(tab, "verdict") == "No flops found"
  expect_snip_to_redo(tab)

  // The only step to undo is the choice of the Tripod.
  tab.press("ctrl+z")
  expect reading(tab, "tight") == "0 of 72"
}
