// Undo, Redo and the warning before leaving, as a visitor meets them.
import test_tabs
import ./hand { Tool }
import ./visitor { Piece, open_heap, press_each, reading, tie, use_on }

with test_tabs

test "a cable that's undone by mistake can be brought back" {
  set_time_limit(120s)
  tab = open_heap("Tripod")
  tie(tab, :stake(2), :stake(1))
  press_each(tab, "ctrl+z ctrl+shift+z")
  expect reading(tab, "tight") == "0 of 16"
}

test "however far she undoes, Redo brings back every step" {
  set_time_limit(120s)
  tab = open_heap("Tripod")
  tie(tab, :stake(2), :stake(1))
  for cable in [14, 13] { use_on(tab, :snip, :cable(cable)) }
  tab.click("Ball")
  use_on(tab, :snip, :cable(28))
  counts = ["72", "15", "16", "15", "14", "30", "29"]
  steps = each(1..counts.size)
  for _ in 0..steps { tab.click("Undo") }
  for count in counts[counts.size - steps..] {
    tab.click("Redo")
    expect reading(tab, "tight").ends_with(" of {count}")
  }

  expect tab.is_disabled("Redo")
}

test "the browser asks before a reload, but only once she has changed a cable or moved a stake" {
  set_time_limit(120s)
  tab = open_heap("Tripod")
  (tool, pieces, names, asked) = each<(Tool, List<Piece>, Str?, Int)>(
    (:pull, [], "w s", 0),
    (:tie, [:stake(2), :stake(1)], none, 1),
    (:snip, [:cable(0)], none, 1),
    (:tune, [:cable(0)], "o", 0),
    (:tune, [:cable(0)], "]", 1),
    (:tune, [:cable(0)], "t enter", 1),
    (:pull, [:stake(2)], "l x", 1),
    (:pull, [:stake(2)], "l j x", 0),
  )

  for piece in pieces { use_on(tab, tool, piece) }
  if names is some(afterward) { press_each(tab, afterward) }
  tab.reload()
  expect tab.browser_messages() == List.filled(asked, "Leave site?")
}
