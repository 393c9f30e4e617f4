// Snipping one of the Tripod's leg cables and tying it again, as a visitor does it.
import test_tabs { BrowserTab, becomes_true, css, wait }
import ./hand { Tool }
import ./visitor {
  expect_gauges, is_cheered, open_standing, pixel_of, point_at, reading, ring, standing_tripod, tie,
  tripod_stake, use_on,
}

with test_tabs

const rescue = "That mend left it out of shape. Allow us to let it down and wind it again…"

fn snip_and_mend(tab: BrowserTab, cable: Int, delay: Duration) {
  (from, to) = [(1, 2), (3, 4), (5, 0)][cable - 9]
  use_on(tab, :snip, :cable(cable))
  wait(delay)
  tie(tab, :knob(from), :knob(to))
}

test "the tripod stands 40 s after a quick mend, and one Undo goes back to before the tie" {
  set_time_limit(240s)
  (cable, delay) = each((9, 2s), (9, 1s), (9, 4s), (9, 10s), (10, 2s), (11, 2s))
  tab = open_standing("Tripod")
  snip_and_mend(tab, cable, delay)
  wait(40s)
  expect_gauges(tab, standing_tripod)
  expect is_cheered(tab)
  tab.click("Undo")
  expect reading(tab, "tight").ends_with(" of 14") and reading(tab, "wound") == "100%"
}

test "the tripod stands after a mend in slow motion" {
  set_time_limit(120s)
  tab = open_standing("Tripod")
  tab.click("Slow motion")
  snip_and_mend(tab, 9, 10s)
  tab.click("Slow motion")
  wait(40s)
  expect_gauges(tab, standing_tripod)
  expect is_cheered(tab)
}

fn open_rescue() -> BrowserTab {
  tab = open_standing("Tripod")
  snip_and_mend(tab, 9, 2s)
  expect becomes_true(15s, () => reading(tab, "patter") == rescue)
  tab
}

test "the ringmaster says so while it's let down and wound, and looking about doesn't stop that" {
  set_time_limit(120s)
  tab = open_rescue()
  for key in ["a", "e", "1", "n", "escape"] { tab.press(key) }
  var wound = List<Text>()
  for _ in 0..11 {
    wait(1s)
    expect reading(tab, "patter") == rescue and reading(tab, "verdict") == "Settling…"
    wound.push(reading(tab, "wound"))
  }

  expect wound[0] == "80%" and wound[5] == "0%" and wound[10] != "0%"
  wait(10s)
  expect_gauges(tab, standing_tripod)
  expect is_cheered(tab)
}

test "the snail slows it down, and neither that nor the cutting list calls it off" {
  set_time_limit(120s)
  tab = open_rescue()
  for button in ["Slow motion", "Cutting list"] { tab.click(button) }
  wait(10s)
  wound = reading(tab, "wound").strip_suffix("%")?.to_int() else panic("it's a percentage")
  expect 58 <= wound <= 62 and reading(tab, "patter") == rescue
  tab.click("Slow motion")
  wait(20s)
  expect_gauges(tab, standing_tripod)
  expect is_cheered(tab)
}

test "a mend is only rescued if the press is at 0% when it's tied" {
  set_time_limit(240s)
  tab = open_standing("Tripod")
  use_on(tab, :snip, :cable(9))
  wait(2s)
  tab.type("Press", "1")
  is_up_first = each(true, false)
  if is_up_first { tab.type("Press", "0") }
  tie(tab, :knob(1), :knob(2))
  if not is_up_first { tab.type("Press", "0") }
  wait(40s)
  expect reading(tab, "wound") == "100%"
  if is_up_first { return expect_gauges(tab, standing_tripod) }
  expect reading(tab, "height") == "0.3 m"
  expect reading(tab, "patter") == "It's come to rest out of shape. Let it down and wind it again."
}

test "using the winch, the press or a tool calls it off, and the winch stays where it's got to" {
  set_time_limit(240s)
  tab = open_rescue()
  wait(2s)
  var setting = tab.value("Winch")
  match each("Winch", "Press", "Pull", "Strum", "Tie", "Snip", "Tune", "click") {
    "Winch" => {
      setting = "80"
      tab.type("Winch", setting)
    }
    "Press" => tab.type("Press", "1")
    "click" => {
      point_at(tab, tripod_stake(1))
      tab.pointer_down()
      tab.pointer_up()
    }
    title => {
      tool = Tool.all.first_where(it => it.title == title) else panic("the rest are tools")
      use_on(tab, tool, if tool is :pull | :tie { :knob(0) } else { :cable(0) })
    }
  }

  expect reading(tab, "patter") != rescue
  wait(10s)
  expect tab.value("Winch") == setting and reading(tab, "wound") == "{setting}%"
}

test "a finger that starts a tie calls it off as it lifts, unless that was a pinch" {
  set_time_limit(120s)
  (tab, stake) = (open_rescue(), pixel_of(tripod_stake(1)))
  tab.click("Tie")
  tab.finger_down(ring, stake.x, stake.y)
  expect reading(tab, "patter") == rescue
  is_pinch = each(true, false)
  if is_pinch {
    tab.finger_down(ring, 600.0, 200.0, finger: 2)
    tab.finger_up(finger: 2)
  }

  tab.finger_up()
  expect (reading(tab, "patter") == rescue) == is_pinch
}

test "Undo calls it off, whether it goes back from that frame or to it" {
  set_time_limit(120s)
  tab = open_rescue()
  wait(2s)
  setting = tab.value("Winch")
  for button in each(["Undo", "Redo"], ["Fresh heap", "Undo"]) { tab.click(button) }
  wait(10s)
  expect reading(tab, "wound") == "{setting}%" and reading(tab, "tight").ends_with(" of 15")
}

test "a mend that's undone and made again still brings the tripod back" {
  set_time_limit(120s)
  tab = open_rescue()
  tab.click("Undo")
  tie(tab, :knob(1), :knob(2))
  expect becomes_true(15s, () => reading(tab, "patter") == rescue)
  wait(25s)
  expect_gauges(tab, standing_tripod)
  expect is_cheered(tab)
}
