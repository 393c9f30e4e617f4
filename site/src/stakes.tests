// Moving a stake, as a visitor does it.
import test_tabs { BrowserTab, TestColor, wait }
import ./rules/space { Vector, around, up, vector }
import ./scene/fittings { stake_head }
import ./visitor {
  Readings, aim_at, drag_between, expect_gauges, figure, has_stake_at, is_cheered, open_heap,
  open_standing, pixel_of, point_at, press_each, reading, ring, standing_tripod, tripod_stake,
  type_length, use_on,
}

with test_tabs

// A place on the line through stake 0's first hole, which is the same for the Tripod and the Tower.
fn out(meters: F64) -> Vector { around(meters, 60.0, 0.02) }

// This takes up Strum to read the Tripod's cable 0, and then Pull again.
fn expect_first_cable(tab: BrowserTab, pull: F64) {
  aim_at(tab, :strum, :cable(0))
  ["3.91", "m", "·", newtons, "N"] = reading(tab, "cable").split(' ').list() else {
    panic("it reads {reading(tab, "cable")}")
  }

  expect (newtons.to_float() else 0.0).is_near(pull, 5.0)
  tab.press("1")
}

test "a stake that's dragged out pulls on the frame, and the whole move is one step to undo" {
  set_time_limit(120s)
  tab = open_standing("Tripod")
  point_at(tab, out(4.6))
  tab.pointer_down()
  for meters in [5.5, 4.0, 5.1] {
    point_at(tab, out(meters))
    expect has_stake_at(tab, out(meters))
  }

  wait(10s)
  expect reading(tab, "verdict") == "Settling…" and figure(tab, "tightest") > 400.0
  tab.pointer_up()
  wait(5s)
  expect_gauges(tab, Readings { height: "3.6 m", tight: "15 of 15", pull: 448.0 }, within: 5.0)
  expect_first_cable(tab, 442.0)
  tab.click("Undo")
  expect has_stake_at(tab, out(4.6)) and not has_stake_at(tab, out(5.1))
  expect_first_cable(tab, 120.0)
  tab.click("Redo")
  expect has_stake_at(tab, out(5.1)) and not has_stake_at(tab, out(4.6))
  expect_first_cable(tab, 442.0)
}

test "a stake that's dragged past the curb stops at 5.8 m" {
  set_time_limit(120s)
  tab = open_standing("Tripod")
  drag_between(tab, out(4.6), out(7.5))
  wait(15s)
  expect has_stake_at(tab, out(5.8)) and is_cheered(tab)
  expect_gauges(tab, Readings { height: "3.6 m", tight: "15 of 15", pull: 915.0 }, within: 5.0)
}

test "a stake that's dragged in lets the frame flop, until its cables are tuned" {
  set_time_limit(120s)
  tab = open_standing("Tripod")
  drag_between(tab, out(4.6), out(3.6))
  wait(15s)
  expect_gauges(tab, Readings { height: "3.6 m", tight: "11 of 15" })
  expect reading(tab, "verdict").ends_with("to flop")
  for cable in [0, 4] {
    use_on(tab, :tune, :cable(cable))
    type_length(tab, "3.05")
  }

  wait(15s)
  expect_gauges(tab, Readings { height: "3.6 m", tight: "15 of 15", pull: 281.0 }, within: 5.0)
  expect reading(tab, "verdict") == "No flops found" and is_cheered(tab)
}

fn has_hole_at(tab: BrowserTab, place: Vector) -> Bool {
  wait(200ms)
  tab.color_at(ring, pixel_of(place).x, pixel_of(place).y)
    == TestColor { r: 5, g: 3, b: 12, a: 255 }
}

test "a stake's first hole is marked, and it drops back in from 15 cm, but not from 25" {
  set_time_limit(120s)
  tab = open_standing("Tripod")
  drag_between(tab, out(4.6), out(3.6))
  wait(5s)
  expect has_hole_at(tab, out(4.6))
  drag_between(tab, out(3.6), out(4.45))
  wait(15s)
  expect has_stake_at(tab, out(4.6)) and not has_hole_at(tab, out(4.6))
  expect_first_cable(tab, 120.0)
  drag_between(tab, out(4.6), out(4.85))
  wait(15s)
  expect_first_cable(tab, 280.0)
}

test "a tower is laid out with its stake where she put it, and a fresh heap has it back" {
  set_time_limit(240s)
  tab = open_heap("Tower", resting: 10s)
  expect reading(tab, "hint").contains("a stake to move it")
  drag_between(tab, out(4.4), out(3.4))
  tab.click("Wind it up")
  expect reading(tab, "patter") == "One moment, while we lay the poles out again…"
  wait(20s)
  expect_gauges(tab, Readings { height: "6.0 m", tight: "41 of 45" })
  expect has_stake_at(tab, out(3.4)) and not has_stake_at(tab, out(4.4))
  tab.click("Fresh heap")
  expect has_stake_at(tab, out(4.4)) and not has_stake_at(tab, out(3.4))
}

test "a finger moves a stake by its head, and no other stake" {
  set_time_limit(120s)
  tab = open_standing("Tripod")
  (from, by) = (pixel_of(stake_head(out(4.6))), pixel_of(out(4.85)) - pixel_of(out(4.6)))
  tab.finger_down(ring, from.x, from.y)
  tab.finger_move(ring, from.x, from.y + 20.0)
  tab.finger_move(ring, from.x + by.x, from.y + by.y)
  if each(true, false) { tab.finger_up() } else { tab.cancel_touch() }
  wait(15s)
  expect_first_cable(tab, 280.0)
  expect has_stake_at(tab, tripod_stake(1)) and has_stake_at(tab, tripod_stake(2))
}

// The only other step is the choice of the Tripod.
fn count_moves(tab: BrowserTab) -> Int {
  var steps = 0
  while tab.is_enabled("Undo") {
    tab.click("Undo")
    steps += 1
  }

  steps - 1
}

test "a drag that ends where it began isn't a step, and doesn't bring the warning" {
  set_time_limit(120s)
  tab = open_heap("Tripod", resting: 0s)
  (ends, moves) =
    each<(List<F64>, Int)>(([4.6], 0), ([4.7], 0), ([5.3], 1), ([5.3, 5.3], 1), ([5.3, 4.7], 2))
  var start = 4.6
  for end in ends {
    point_at(tab, out(start))
    tab.pointer_down()
    point_at(tab, up * 6.0)
    point_at(tab, out(end))
    tab.pointer_up()
    start = end
  }

  expect count_moves(tab) == moves
  tab.reload()
  expect tab.browser_messages() == List.filled(min(moves, 1), "Leave site?")
}

test "a heap is wound as it lies while she holds a stake" {
  set_time_limit(120s)
  tab = open_heap("Tripod")
  point_at(tab, out(4.6))
  tab.pointer_down()
  point_at(tab, out(5.3))
  tab.press("w")
  wait(1s)
  expect reading(tab, "wound") == "20%"
}

test "a stake waits for a laying out, and goes to her hand when that's over or she lets go" {
  set_time_limit(120s)
  tab = open_heap("Tripod")
  drag_between(tab, out(4.6), out(5.1))
  tab.press("w")
  wait(200ms)
  point_at(tab, out(5.1))
  tab.pointer_down()
  point_at(tab, out(5.7))
  expect has_stake_at(tab, out(5.1))
  is_let_go = each(true, false)
  if is_let_go { tab.pointer_up() } else { wait(2s) }
  expect has_stake_at(tab, out(5.7)) and (reading(tab, "wound") == "0%") == is_let_go
}

// The camera is turned 0.2 from straight on.
const rightward = vector(0.9801, 0.0, -0.1987)
const nearer = vector(0.1987, 0.0, 0.9801)

test "keys move a stake, and taking hold of it without moving it leaves the move to redo" {
  set_time_limit(120s)
  tab = open_standing("Tripod")
  (hole, moved) = (tripod_stake(0), tripod_stake(0) + rightward * 0.5)
  use_on(tab, :pull, :stake(0))
  press_each(tab, "l l x")
  expect has_stake_at(tab, moved) and not has_stake_at(tab, hole)
  tab.click("Undo")
  expect has_stake_at(tab, hole) and not has_stake_at(tab, moved)
  press_each(tab, "x x")
  tab.click("Redo")
  expect has_stake_at(tab, moved) and not has_stake_at(tab, hole)
}

test "keys slide a stake 25 cm at a time as she sees the ring, and come straight back from the curb" {
  set_time_limit(120s)
  tab = open_heap("Tripod", resting: 0s)
  hole = tripod_stake(0)
  (names, goal) = each(
    ("j j j j", hole - rightward),
    ("i i i i", hole - nearer),
    ("k k k k", hole + nearer),
    // This turns the camera by 0.32 for the slide, and then back.
    ("a a l l l l d d", hole + vector(0.8678, 0.0, -0.4969)),
    ("k k k k k k k k k k k k i i i i", vector(2.206, 0.02, 5.364) - nearer),
  )

  use_on(tab, :pull, :stake(0))
  press_each(tab, "{names} x")
  expect has_stake_at(tab, goal)
}

test "whatever ends her hold on a stake, the move is one step to undo" {
  set_time_limit(120s)
  tab = open_heap("Tripod", resting: 0s)
  use_on(tab, :pull, :stake(0))
  press_each(tab, "j j j j")
  match each("escape", "2", "undo", "heap") {
    "undo" => press_each(tab, "ctrl+z ctrl+shift+z")
    "heap" => {
      tab.click("Fresh heap")
      tab.click("Undo")
    }
    key => tab.press(key)
  }

  // It's no longer in her hand, so this does nothing.
  tab.press("j")
  expect has_stake_at(tab, tripod_stake(0) - rightward)
  tab.click("Undo")
  expect has_stake_at(tab, tripod_stake(0)) and reading(tab, "tight") == "0 of 15"
}

test "keys that bring a moved stake back to where she took hold of it don't make a step" {
  set_time_limit(120s)
  tab = open_heap("Tripod", resting: 0s)
  use_on(tab, :pull, :stake(0))
  press_each(tab, "j j j j x x l i i j k k x ctrl+z")
  expect has_stake_at(tab, tripod_stake(0))
}

test "going to another tab lets go of a stake where it is, as one step to undo" {
  set_time_limit(120s)
  tab = open_standing("Tripod")
  use_on(tab, :pull, :stake(0))
  press_each(tab, "l l")
  wait(8s)
  expect reading(tab, "verdict") == "Settling…"
  tab.hide()
  tab.show()
  wait(8s)
  expect reading(tab, "verdict") == "No flops found"
  expect_gauges(tab, Readings { pull: 396.0 }, within: 5.0)
  tab.click("Undo")
  expect_gauges(tab, standing_tripod)
}
