import test_tabs { BrowserTab, TestColor, css, open_tab, wait }
import ./rules/samples
import ./rules/space { up, vector }
import ./scene/camera { Camera }
import ./scene/fittings { stake_head }
import ./visitor {
  Piece, Readings, aim_at, color_near, expect_gauges, figure, has_stake_at, is_cheered, open_heap,
  open_standing, press_each, reading, ring, standing_tower, tie, tripod_stake, use_on,
}

with test_tabs

test "the winch and the press work from the keyboard" {
  tab = open_tab("/")
  press_each(tab, "w s s")
  expect tab.value("Winch") == "100" and tab.value("Press") == "0"
}

// The other tests aim by `aim_at`, which only ever counts up from the first.
test "N and B step through the cables, and wrap round both ways" {
  set_time_limit(120s)
  tab = open_heap("Tripod")
  tab.press("4")
  (first, last) = ("3.91 m · slack", "2.63 m · slack")
  for (key, caption) in [("b", last), ("n", first), ("b", last)] {
    tab.press(key)
    expect reading(tab, "cable") == caption
  }

  aim_at(tab, :snip, :cable(14))
  tab.press("n")
  expect reading(tab, "cable") == first
}

test "B starts from the last stake, and the aim keeps its place when the tool changes" {
  set_time_limit(120s)
  tab = open_heap("Tripod")

  // Only the stakes are this far apart. The aim then goes on from last but one to the last cable.
  press_each(tab, "3 b x b x 4 n")
  expect reading(tab, "cable") == "7.93 m · slack"

  // Among nine joints, the place after cable 9 is knob 1. Tying that to knob 2 mends cable 9.
  use_on(tab, :snip, :cable(9))
  press_each(tab, "3 n x n x")
  aim_at(tab, :snip, :cable(15))
  expect reading(tab, "cable").starts_with("3.52 m") and reading(tab, "tight").ends_with(" of 16")
}

test "cables can be tied, dropped and undone from the keyboard" {
  set_time_limit(120s)
  tab = open_heap("Tripod")
  tie(tab, :stake(2), :stake(1))
  expect reading(tab, "tight") == "0 of 16"
  use_on(tab, :tie, :stake(0))
  tab.press("escape")
  use_on(tab, :tie, :knob(5))
  expect reading(tab, "tight") == "0 of 16"
  tab.press("ctrl+z")
  expect reading(tab, "tight") == "0 of 15"
}

test "a cable that's undone by mistake can be brought back" {
  set_time_limit(120s)
  tab = open_heap("Tripod")
  tie(tab, :stake(2), :stake(1))
  press_each(tab, "ctrl+z ctrl+shift+z")
  expect reading(tab, "tight") == "0 of 16"
}

test "however far she undoes, Redo brings back every step" {
  set_time_limit(120s)
  tab = open_heap("Tripod")
  tie(tab, :stake(2), :stake(1))
  for cable in [14, 13] { use_on(tab, :snip, :cable(cable)) }
  tab.click("Ball")
  use_on(tab, :snip, :cable(28))
  counts = ["72", "15", "16", "15", "14", "30", "29"]
  steps = each(1..counts.size)
  for _ in 0..steps { tab.click("Undo") }
  for count in counts[counts.size - steps..] {
    tab.click("Redo")
    expect reading(tab, "tight").ends_with(" of {count}")
  }

  expect tab.is_disabled("Redo")
}

test "the browser asks before a reload, but only once she has changed a cable or moved a stake" {
  set_time_limit(120s)
  tab = open_heap("Tripod")
  (tool, pieces, names, asked) = each<(Tool, List<Piece>, Str?, Int)>(
    (:pull, [], "w s", 0),
    (:tie, [:stake(2), :stake(1)], none, 1),
    (:snip, [:cable(0)], none, 1),
    (:tune, [:cable(0)], "o", 0),
    (:tune, [:cable(0)], "]", 1),
    (:tune, [:cable(0)], "t enter", 1),
    (:pull, [:stake(2)], "l x", 1),
    (:pull, [:stake(2)], "l j x", 0),
  )

  for piece in pieces { use_on(tab, tool, piece) }
  if names is some(afterward) { press_each(tab, afterward) }
  tab.reload()
  expect tab.browser_messages() == List.filled(asked, "Leave site?")
}

test "a tower's cable is mended by tying its knobs again" {
  set_time_limit(240s)
  tab = open_standing("Tower")
  use_on(tab, :snip, :cable(15))
  wait(10s)
  expect reading(tab, "height") == "5.4 m"
  tie(tab, :knob(6), :knob(1))
  aim_at(tab, :strum, :cable(44))
  wait(15s)
  expect_gauges(tab, standing_tower)
  expect reading(tab, "cable") == "1.82 m · 212 N" and is_cheered(tab)
}

test "every cable can be snipped, which leaves each pole three ways to slide" {
  set_time_limit(120s)
  tab = open_heap("Tripod")
  aim_at(tab, :snip, :cable(14))
  for _ in 0..16 { press_each(tab, "x n") }
  expect_gauges(tab, Readings { tight: "0 of 0", pull: 0.0 })
  wait(10s)
  expect reading(tab, "verdict") == "9 ways to flop"
}

test "a key lifts a pole end by a meter, and then lets it fall" {
  set_time_limit(120s)
  tab = open_heap("Tripod")
  use_on(tab, :pull, :knob(0))
  wait(3s)
  expect figure(tab, "height") == 1.0
  tab.press("x")
  wait(3s)
  expect figure(tab, "height") < 0.4
}

// The camera is turned 0.2 from straight on, and looks down by 0.3.
test "keys haul the end that's held in any direction" {
  set_time_limit(120s)
  tab = open_heap("Tripod")
  var model = Design.tripod.blueprint().heap()
  samples.run(edit model, 6.0)
  (right, above) = (vector(0.98, 0.0, -0.2), vector(-0.06, 0.96, -0.29))
  (key, way) = each(("j", -right), ("l", right), ("i", above), ("k", -above))
  goal = model.rig.place(:tip(0, :foot)) + up + way * 0.75

  // The cables to the stakes are cut first, since they'd hold it back.
  for _ in 0..6 { use_on(tab, :snip, :cable(0)) }
  use_on(tab, :pull, :knob(0))
  wait(2s)
  white = TestColor { r: 255, g: 255, b: 255, a: 255 }
  expect color_near(tab, goal) != white
  for _ in 0..3 { tab.press(key) }
  wait(3s)
  expect color_near(tab, goal) == white
}

// The camera is turned 0.2 from straight on.
const rightward = vector(0.9801, 0.0, -0.1987)
const nearer = vector(0.1987, 0.0, 0.9801)

test "keys move a stake, and taking hold of it without moving it leaves the move to redo" {
  set_time_limit(120s)
  tab = open_standing("Tripod")
  (hole, moved) = (tripod_stake(0), tripod_stake(0) + rightward * 0.5)
  use_on(tab, :pull, :stake(0))
  press_each(tab, "l l x")
  expect has_stake_at(tab, moved) and not has_stake_at(tab, hole)
  tab.click("Undo")
  expect has_stake_at(tab, hole) and not has_stake_at(tab, moved)
  press_each(tab, "x x")
  tab.click("Redo")
  expect has_stake_at(tab, moved) and not has_stake_at(tab, hole)
}

test "keys slide a stake 25 cm at a time as she sees the ring, and come straight back from the curb" {
  set_time_limit(120s)
  tab = open_heap("Tripod", resting: 0s)
  hole = tripod_stake(0)
  (names, goal) = each(
    ("j j j j", hole - rightward),
    ("i i i i", hole - nearer),
    ("k k k k", hole + nearer),
    // This turns the camera by 0.32 for the slide, and then back.
    ("a a l l l l d d", hole + vector(0.8678, 0.0, -0.4969)),
    ("k k k k k k k k k k k k i i i i", vector(2.206, 0.02, 5.364) - nearer),
  )

  use_on(tab, :pull, :stake(0))
  press_each(tab, "{names} x")
  expect has_stake_at(tab, goal)
}

test "whatever ends her hold on a stake, the move is one step to undo" {
  set_time_limit(120s)
  tab = open_heap("Tripod", resting: 0s)
  use_on(tab, :pull, :stake(0))
  press_each(tab, "j j j j")
  match each("escape", "2", "undo", "heap") {
    "undo" => press_each(tab, "ctrl+z ctrl+shift+z")
    "heap" => {
      tab.click("Fresh heap")
      tab.click("Undo")
    }
    key => tab.press(key)
  }

  // It's no longer in her hand, so this does nothing.
  tab.press("j")
  expect has_stake_at(tab, tripod_stake(0) - rightward)
  tab.click("Undo")
  expect has_stake_at(tab, tripod_stake(0)) and reading(tab, "tight") == "0 of 15"
}

test "keys that bring a moved stake back to where she took hold of it don't make a step" {
  set_time_limit(120s)
  tab = open_heap("Tripod", resting: 0s)
  use_on(tab, :pull, :stake(0))
  press_each(tab, "j j j j x x l i i j k k x ctrl+z")
  expect has_stake_at(tab, tripod_stake(0))
}

test "keys turn, tilt and zoom the ring" {
  set_time_limit(120s)
  tab = open_heap("Tripod")
  first = Camera { width: 800.0, height: 800.0 }
  (key, camera) = each(
    ("a", Camera { ..first, yaw: 0.52 }),
    ("d", Camera { ..first, yaw: -0.12 }),
    ("r", Camera { ..first, pitch: 0.5 }),
    ("f", Camera { ..first, pitch: 0.1 }),
    ("e", Camera { ..first, zoom: 1.21 }),
    ("q", Camera { ..first, zoom: 1.0 / 1.21 }),
  )

  head = camera.lens().project(stake_head(tripod_stake(0)))
  steel = TestColor { r: 197, g: 205, b: 230, a: 255 }
  expect tab.color_at(ring, head.x, head.y) != steel
  for _ in 0..2 { tab.press(key) }
  wait(200ms)
  expect tab.color_at(ring, head.x, head.y) == steel
}

fn hold_down(tab: BrowserTab, key: Str, repeats: Int) {
  tab.key_down(key)
  for _ in 0..repeats { tab.key_repeat(key) }
  tab.key_up(key)
}

test "a key that's held a moment too long snips just one cable" {
  set_time_limit(120s)
  tab = open_heap("Tripod")
  aim_at(tab, :snip, :cable(0))
  hold_down(tab, "x", 5)
  expect reading(tab, "tight") == "0 of 14"
}

fn screen_after_holding(tool: Tool, key: Str, repeats: Int) -> Text {
  tab = open_tab("/")
  tab.set_frame_rate(10)
  tab.click("Tripod")
  aim_at(tab, tool, if tool is :pull | :tie { :knob(0) } else { :cable(0) })
  hold_down(tab, key, repeats)
  wait(1s)
  screen = tab.screen().cut('\n').1 else panic("it has lines")
  tab.close()
  screen
}

test "unless it takes a step each time, a key that's held does what one press does" {
  set_time_limit(120s)
  command = each(keys)
  if command.id is :turn(_, _)
      | :zoom(_)
      | :aim(_)
      | :haul(_, _)
      | :step_length(_)
      | :undo
      | :redo {
    return
  }

  tool = if command.id == :use_tool { each(Tool.all) } else { :pull }
  expect screen_after_holding(tool, command.keys, 1) == screen_after_holding(tool, command.keys, 0)
}

test "a key that takes a step goes on stepping while it's held" {
  set_time_limit(120s)
  tab = open_heap("Tripod")
  use_on(tab, :tie, :stake(2))
  hold_down(tab, "n", 1)
  tab.press("x")
  expect reading(tab, "tight") == "0 of 16"
}

test "a key that steps a length goes on while it's held, and that's one step to undo" {
  set_time_limit(120s)
  tab = open_heap("Tripod")
  use_on(tab, :tune, :cable(0))
  hold_down(tab, ".", 4)
  expect reading(tab, "cable") == "3.96 m · slack"
  tab.press("ctrl+z")
  expect reading(tab, "cable") == "3.91 m · slack"
}

test "the help opens and closes" {
  tab = open_tab("/")
  tab.click("How it works")
  expect tab.is_visible("How does it stay up?") and tab.is_visible("Squash, or let go")
  expect tab.is_visible("Haul it up, or a stake away")
  tab.click("Back to the ring")
  expect not tab.is_visible("How does it stay up?")
}
