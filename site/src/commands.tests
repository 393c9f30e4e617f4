import test_tabs { BrowserTab, TestColor, css, open_tab, wait }
import ./rules/samples
import ./rules/space { up, vector }
import ./scene/camera { Camera }
import ./scene/fittings { stake_head }
import ./visitor {
  Readings, aim_at, color_near, expect_gauges, figure, is_cheered, open_heap, open_standing,
  press_each, reading, ring, standing_tower, tie, tripod_stake, use_on,
}

with test_tabs

test "the winch and the press work from the keyboard" {
  tab = open_tab("/")
  press_each(tab, "w s s")
  expect tab.value("Winch") == "100" and tab.value("Press") == "0"
}

// The other tests aim by `aim_at`, which only ever counts up from the first.
test "N and B step through the cables, and wrap round both ways" {
  set_time_limit(120s)
  tab = open_heap("Tripod")
  tab.press("4")
  (first, last) = ("3.91 m · slack", "2.63 m · slack")
  for (key, caption) in [("b", last), ("n", first), ("b", last)] {
    tab.press(key)
    expect reading(tab, "cable") == caption
  }

  aim_at(tab, :snip, :cable(14))
  tab.press("n")
  expect reading(tab, "cable") == first
}

test "B starts from the last stake, and the aim keeps its place when the tool changes" {
  set_time_limit(120s)
  tab = open_heap("Tripod")

  // Only the stakes are this far apart. The aim then goes on from last but one to the last cable.
  press_each(tab, "3 b x b x 4 n")
  expect reading(tab, "cable") == "7.93 m · slack"

  // Among nine joints, the place after cable 9 is knob 1. Tying that to knob 2 mends cable 9.
  use_on(tab, :snip, :cable(9))
  press_each(tab, "3 n x n x")
  aim_at(tab, :snip, :cable(15))
  expect reading(tab, "cable").starts_with("3.52 m") and reading(tab, "tight").ends_with(" of 16")
}

test "cables can be tied, dropped and undone from the keyboard" {
  set_time_limit(120s)
  tab = open_heap("Tripod")
  tie(tab, :stake(2), :stake(1))
  expect reading(tab, "tight") == "0 of 16"
  use_on(tab, :tie, :stake(0))
  tab.press("escape")
  use_on(tab, :tie, :knob(5))
  expect reading(tab, "tight") == "0 of 16"
  tab.press("ctrl+z")
  expect reading(tab, "tight") == "0 of 15"
}

test "a tower's cable is mended by tying its knobs again" {
  set_time_limit(240s)
  tab = open_standing("Tower")
  use_on(tab, :snip, :cable(15))
  wait(10s)
  expect reading(tab, "height") == "5.4 m"
  tie(tab, :knob(6), :knob(1))
  aim_at(tab, :strum, :cable(44))
  wait(15s)
  expect_gauges(tab, standing_tower)
  expect reading(tab, "cable") == "1.82 m · 212 N" and is_cheered(tab)
}

test "every cable can be snipped, which leaves each pole three ways to slide" {
  set_time_limit(120s)
  tab = open_heap("Tripod")
  aim_at(tab, :snip, :cable(14))
  for _ in 0..16 { press_each(tab, "x n") }
  expect_gauges(tab, Readings { tight: "0 of 0", pull: 0.0 })
  wait(10s)
  expect reading(tab, "verdict") == "9 ways to flop"
}

test "a key lifts a pole end by a meter, and then lets it fall" {
  set_time_limit(120s)
  tab = open_heap("Tripod")
  use_on(tab, :pull, :knob(0))
  wait(3s)
  expect figure(tab, "height") == 1.0
  tab.press("x")
  wait(3s)
  expect figure(tab, "height") < 0.4
}

// The camera is turned 0.2 from straight on, and looks down by 0.3.
test "keys haul the end that's held in any direction" {
  set_time_limit(120s)
  tab = open_heap("Tripod")
  var model = Design.tripod.blueprint().heap()
  samples.run(edit model, 6.0)
  (right, above) = (vector(0.98, 0.0, -0.2), vector(-0.06, 0.96, -0.29))
  (key, way) = each(("j", -right), ("l", right), ("i", above), ("k", -above))
  goal = model.rig.place(:tip(0, :foot)) + up + way * 0.75

  // The cables to the stakes are cut first, since they'd hold it back.
  for _ in 0..6 { use_on(tab, :snip, :cable(0)) }
  use_on(tab, :pull, :knob(0))
  wait(2s)
  white = TestColor { r: 255, g: 255, b: 255, a: 255 }
  expect color_near(tab, goal) != white
  for _ in 0..3 { tab.press(key) }
  wait(3s)
  expect color_near(tab, goal) == white
}

test "keys turn, tilt and zoom the ring" {
  set_time_limit(120s)
  tab = open_heap("Tripod")
  first = Camera { width: 800.0, height: 800.0 }
  (key, camera) = each(
    ("a", Camera { ..first, yaw: 0.52 }),
    ("d", Camera { ..first, yaw: -0.12 }),
    ("r", Camera { ..first, pitch: 0.5 }),
    ("f", Camera { ..first, pitch: 0.1 }),
    ("e", Camera { ..first, zoom: 1.21 }),
    ("q", Camera { ..first, zoom: 1.0 / 1.21 }),
  )

  head = camera.lens().project(stake_head(tripod_stake(0)))
  steel = TestColor { r: 197, g: 205, b: 230, a: 255 }
  expect tab.color_at(ring, head.x, head.y) != steel
  for _ in 0..2 { tab.press(key) }
  wait(200ms)
  expect tab.color_at(ring, head.x, head.y) == steel
}

fn hold_down(tab: BrowserTab, key: Str, repeats: Int) {
  tab.key_down(key)
  for _ in 0..repeats { tab.key_repeat(key) }
  tab.key_up(key)
}

test "a key that's held a moment too long snips just one cable" {
  set_time_limit(120s)
  tab = open_heap("Tripod")
  aim_at(tab, :snip, :cable(0))
  hold_down(tab, "x", 5)
  expect reading(tab, "tight") == "0 of 14"
}

fn screen_after_holding(tool: Tool, key: Str, repeats: Int) -> Text {
  tab = open_tab("/")
  tab.set_frame_rate(10)
  tab.click("Tripod")
  aim_at(tab, tool, if tool is :pull | :tie { :knob(0) } else { :cable(0) })
  hold_down(tab, key, repeats)
  wait(1s)
  screen = tab.screen().cut('\n').1 else panic("it has lines")
  tab.close()
  screen
}

test "unless it takes a step each time, a key that's held does what one press does" {
  set_time_limit(120s)
  command = each(keys)
  if command.id is :turn(_, _)
      | :zoom(_)
      | :aim(_)
      | :haul(_, _)
      | :step_length(_)
      | :undo
      | :redo {
    return
  }

  tool = if command.id == :use_tool { each(Tool.all) } else { :pull }
  expect screen_after_holding(tool, command.keys, 1) == screen_after_holding(tool, command.keys, 0)
}

test "a key that takes a step goes on stepping while it's held" {
  set_time_limit(120s)
  tab = open_heap("Tripod")
  use_on(tab, :tie, :stake(2))
  hold_down(tab, "n", 1)
  tab.press("x")
  expect reading(tab, "tight") == "0 of 16"
}

test "a key that steps a length goes on while it's held, and that's one step to undo" {
  set_time_limit(120s)
  tab = open_heap("Tripod")
  use_on(tab, :tune, :cable(0))
  hold_down(tab, ".", 4)
  expect reading(tab, "cable") == "3.96 m · slack"
  tab.press("ctrl+z")
  expect reading(tab, "cable") == "3.91 m · slack"
}

test "the help opens and closes" {
  tab = open_tab("/")
  tab.click("How it works")
  expect tab.is_visible("How does it stay up?") and tab.is_visible("Squash, or let go")
  expect tab.is_visible("Haul it up, or a stake away")
  tab.click("Back to the ring")
  expect not tab.is_visible("How does it stay up?")
}
