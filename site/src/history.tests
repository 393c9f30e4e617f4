import test_tabs { wait }
import ./hand { Tool }
import ./visitor {
  Piece, Readings, expect_gauges, open_heap, open_standing, press_each, reading, tie, use_on,
}

with test_tabs

test "a cable that's undone by mistake can be brought back" {
  set_time_limit(120s)
  tab = open_heap("Tripod")
  tie(tab, :stake(2), :stake(1))
  press_each(tab, "ctrl+z ctrl+shift+z")
  expect reading(tab, "tight") == "0 of 16"
}

test "however far she undoes, Redo brings back every step" {
  set_time_limit(120s)
  tab = open_heap("Tripod")
  tie(tab, :stake(2), :stake(1))
  for cable in [14, 13] { use_on(tab, :snip, :cable(cable)) }
  tab.click("Ball")
  use_on(tab, :snip, :cable(28))
  counts = ["72", "15", "16", "15", "14", "30", "29"]
  steps = each(1..counts.size)
  for _ in 0..steps { tab.click("Undo") }
  for count in counts[counts.size - steps..] {
    tab.click("Redo")
    expect reading(tab, "tight").ends_with(" of {count}")
  }

  expect tab.is_disabled("Redo")
}

test "Undo keeps just 200 steps" {
  set_time_limit(240s)
  tab = open_heap("Tripod", resting: 0s)
  use_on(tab, :snip, :cable(0))
  for _ in 0..200 { tab.click("Fresh heap") }
  for _ in 0..200 {
    expect tab.is_enabled("Undo")
    tab.click("Undo")
  }

  expect tab.is_disabled("Undo") and reading(tab, "tight").ends_with(" of 14")
}

test "Undo and Redo bring back the winch and the press as they were" {
  set_time_limit(120s)
  tab = open_standing("Tripod")
  tab.type("Press", "10")
  wait(10s)
  use_on(tab, :snip, :cable(12))
  for slider in ["Press", "Winch"] { tab.type(slider, "0") }
  wait(10s)
  tab.click("Undo")
  expect reading(tab, "wound") == "100%" and tab.value("Winch") == "100"
  expect reading(tab, "load") == "98 kg" and tab.value("Press") == "10"
  expect_gauges(tab, Readings { height: "3.4 m", tight: "15 of 15" })
  tab.click("Redo")
  expect reading(tab, "wound") == "0%" and tab.value("Winch") == "0" and tab.value("Press") == "0"
  expect reading(tab, "tight") == "0 of 14"
}

test "the browser asks before a reload, but only once she has changed a cable or moved a stake" {
  set_time_limit(120s)
  tab = open_heap("Tripod")
  (tool, pieces, names, asked) = each<(Tool, List<Piece>, Str?, Int)>(
    (:pull, [], "w s", 0),
    (:tie, [:stake(2), :stake(1)], none, 1),
    (:snip, [:cable(0)], none, 1),
    (:tune, [:cable(0)], "o", 0),
    (:tune, [:cable(0)], "]", 1),
    (:tune, [:cable(0)], "t enter", 1),
    (:pull, [:stake(2)], "l x", 1),
    (:pull, [:stake(2)], "l j x", 0),
  )

  for piece in pieces { use_on(tab, tool, piece) }
  if names is some(afterward) { press_each(tab, afterward) }
  tab.reload()
  expect tab.browser_messages() == List.filled(asked, "Leave site?")
}
