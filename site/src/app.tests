import test_tabs { BrowserTab, css, open_tab, wait }
import ./rules/forces { press_load }
import ./rules/samples { run, standing }
import ./visitor {
  Readings, expect_gauges, figure, open_heap, open_standing, reading, standing_tower,
  standing_tripod, tie, use_on,
}

with test_tabs

test "the page opens on the Big Top, and another frame can be chosen" {
  tab = open_tab("/")
  chosen = css("[aria-label=Frame] [aria-pressed=true]")
  expect tab.texts(chosen) == ["Big Top"]
  expect reading(tab, "tight") == "0 of 72"
  tab.click("Tower")
  expect tab.texts(chosen) == ["Tower"]
  expect reading(tab, "tight") == "0 of 45"
}

test "the first visit in README.md runs as it's shown" {
  set_time_limit(120s)
  tab = open_tab("/")
  tab.set_frame_rate(10)
  heap = Readings { height: "0.2 m", gap: "Touching", tight: "0 of 15", pull: 1.0 }
  squashed = Readings { height: "0.4 m", gap: "Touching", tight: "12 of 15", pull: 1923.0 }
  for (button, readings, verdict) in [
    ("Tripod", heap, "3 ways to flop"),
    ("Wind it up", standing_tripod, "No flops found"),
    ("Squash it", squashed, "No flops found"),
    ("Let go", standing_tripod, "No flops found"),
  ] {
    tab.click(button)
    wait(15s)
    expect_gauges(tab, readings)
    expect reading(tab, "verdict") == verdict
  }
}

// The standing figures are those of the tripod's sketch, in designs.stet.
test "the winch raises a heap, and lets it down again" {
  set_time_limit(120s)
  tab = open_heap("Tripod")
  expect_gauges(tab, Readings { height: "0.2 m", gap: "Touching", tight: "0 of 15" })
  tab.click("Wind it up")
  wait(12s)
  expect reading(tab, "wound") == "100%"
  expect_gauges(tab, standing_tripod)
  tab.click("Let it down")
  wait(8s)
  expect reading(tab, "wound") == "0%" and figure(tab, "height") < 0.5
}

test "the slider stops the winch partway" {
  set_time_limit(120s)
  tab = open_heap("Tripod")
  tab.type("Winch", "50")
  wait(6s)
  expect reading(tab, "wound") == "50%" and 1.0 < figure(tab, "height") < 3.0
}

fn lift_first_knob(tab: BrowserTab) {
  use_on(tab, :pull, :knob(0))
  wait(1s)
  tab.press("x")
  wait(3s)
}

test "a tower rises after one of its knobs has been lifted" {
  set_time_limit(240s)
  tab = open_heap("Tower", resting: 10s)
  lift_first_knob(tab)
  if each(true, false) {
    tab.click("Wind it up")
    wait(15s)
  } else {
    tab.type("Winch", "50")
    wait(5s)
    tab.type("Winch", "100")
    wait(10s)
  }

  expect_gauges(tab, standing_tower)
}

test "a tower rises after its heap has been nudged" {
  set_time_limit(240s)
  tab = open_heap("Tower", resting: 20s)
  tab.click("Show one")
  tab.click("Nudge it")
  wait(8s)
  tab.click("Wind it up")
  wait(15s)
  expect_gauges(tab, standing_tower)
}

test "a tower that has lost a cable rises as if it hadn't been lifted, and Undo undoes the snip" {
  set_time_limit(240s)
  tab = open_heap("Tower", resting: 0s)
  use_on(tab, :snip, :cable(9))
  wait(10s)
  lift_first_knob(tab)
  tab.click("Wind it up")
  wait(25s)
  expect_gauges(tab, Readings { height: "6.2 m", tight: "44 of 44" })
  expect reading(tab, "verdict") == "1 way to flop"
  tab.click("Undo")
  expect reading(tab, "tight") == "0 of 45" and reading(tab, "wound") == "0%"
}

test "a frame with a cable that she tied is laid out before it's wound" {
  set_time_limit(120s)
  tab = open_heap("Tripod", resting: 10s)
  tie(tab, :knob(1), :stake(0))
  wait(3s)
  expect reading(tab, "tight") == "0 of 16"
  tab.click("Wind it up")
  wait(1s)
  expect reading(tab, "patter") == "One moment, while we lay the poles out again…"
  expect reading(tab, "wound") == "0%"
  wait(16s)
  expect_gauges(tab, Readings { height: "4.3 m", tight: "16 of 16" })
}

test "a heap that nobody has touched is wound at once" {
  set_time_limit(120s)
  tab = open_heap(each("Big Top", "Tower", "Ball", "Tripod"), resting: 10s)
  tab.click("Wind it up")
  wait(1s)
  expect reading(tab, "wound") == "20%"
  wait(4s)
  expect reading(tab, "wound") == "100%"
}

fn circle_the_crank(tab: BrowserTab, side: F64) {
  for (x, y) in [(side, 0.0), (0.0, 36.0), (-side, 0.0), (0.0, -36.0)] {
    tab.point_at(css(".crank"), x, y)
  }

  wait(2s)
}

test "a turn of the crank winds a fifth, while it's held" {
  set_time_limit(120s)
  tab = open_heap("Tripod")
  tab.point_at(css(".crank"), 0.0, -36.0)
  tab.pointer_down()
  circle_the_crank(tab, 36.0)
  circle_the_crank(tab, 36.0)
  expect reading(tab, "wound") == "40%"
  circle_the_crank(tab, -36.0)
  tab.pointer_up()
  circle_the_crank(tab, 36.0)
  expect reading(tab, "wound") == "20%" and tab.value("Winch") == "20"
}

test "however she winds a heap that's been lifted, the ringmaster says that it's being laid out" {
  set_time_limit(120s)
  tab = open_heap("Tripod", resting: 2s)
  lift_first_knob(tab)
  match each("button", "key", "slider", "crank") {
    "button" => tab.click("Wind it up")
    "key" => tab.press("w")
    "slider" => tab.type("Winch", "1")
    else => {
      tab.point_at(css(".crank"), 0.0, -36.0)
      tab.pointer_down()
      tab.point_at(css(".crank"), 36.0, 0.0)
    }
  }

  wait(1s)
  expect reading(tab, "patter") == "One moment, while we lay the poles out again…"
  expect reading(tab, "wound") == "0%"
  wait(1s)
  expect reading(tab, "patter") == "Every turn takes in a little more cable…"
  expect reading(tab, "wound") != "0%"
}

test "a second finger on the crank doesn't jerk the winch" {
  set_time_limit(120s)
  tab = open_tab("/")
  tab.type("Winch", "50")
  tab.finger_down(css(".crank"), 0.0, -36.0)
  tab.finger_down(css(".crank"), 5.0, 36.0, finger: 2)
  tab.finger_move(css(".crank"), 2.0, -36.0)
  expect tab.value("Winch") == "50"
}

test "the crank follows the finger that took hold of it, whatever another does" {
  set_time_limit(120s)
  (tab, crank) = (open_tab("/"), css(".crank"))
  tab.type("Winch", "50")
  tab.finger_down(crank, 0.0, -36.0)
  (x, y) = each((36.0, 0.0), (0.0, 36.0), (-36.0, 0.0))
  tab.finger_down(crank, x, y, finger: 2)
  if each(false, true) { tab.finger_move(crank, -y, x, finger: 2) }
  if each(false, true) { tab.finger_up(finger: 2) }
  tab.finger_move(crank, 36.0, 0.0)
  expect tab.value("Winch") == "55"
}

fn flat_tripod_load() -> F64 {
  var model = standing(:tripod)
  for centimeters in reverse 45..380 {
    model.press_height = F64(centimeters) / 100.0
    run(edit model, 0.01)
  }

  run(edit model, 5.0)
  press_load(model)
}

test "the press flattens a frame, which springs back when it's let go" {
  set_time_limit(120s)
  tab = open_standing("Tripod")
  expect reading(tab, "load") == "0 kg"
  tab.click("Squash it")
  wait(6s)
  expect reading(tab, "height") == "0.4 m"
  expect figure(tab, "tightest") > 1500.0
    and figure(tab, "load").is_near(flat_tripod_load() / 9.8, 0.6)
  tab.click("Let go")
  wait(6s)
  expect reading(tab, "height") == "3.6 m" and reading(tab, "load") == "0 kg"
}

test "a tripod that's rigged taller can be pressed lightly, and the press holds its height" {
  set_time_limit(120s)
  tab = open_heap("Tripod", resting: 10s)
  tie(tab, :knob(1), :stake(0))
  tab.click("Wind it up")
  wait(15s)
  expect reading(tab, "height") == "4.3 m"
  tab.type("Press", "1")
  wait(5s)
  expect reading(tab, "height") == "4.3 m" and reading(tab, "load") == "0 kg"
  tab.type("Press", "10")
  for _ in 0..2 {
    wait(5s)
    expect reading(tab, "height") == "4.0 m"
  }
}

test "the press's top is taken afresh each time that it leaves 0%, even before the frame is back up" {
  set_time_limit(120s)
  tab = open_heap("Tripod", resting: 10s)
  tie(tab, :knob(1), :stake(0))
  tab.click("Wind it up")
  wait(15s)
  tab.type("Press", "30")
  wait(8s)
  tab.type("Press", "0")
  (pause, height, load) = each((10s, "4.3 m", "0 kg"), (0s, "3.7 m", "86 kg"))
  wait(pause)
  tab.type("Press", "1")
  wait(10s)
  expect reading(tab, "height") == height and reading(tab, "load") == load
}

test "a tenth of the press's travel puts 98 kg on an unchanged tripod" {
  set_time_limit(120s)
  tab = open_standing("Tripod")
  tab.type("Press", "10")
  wait(8s)
  expect reading(tab, "height") == "3.4 m" and reading(tab, "load") == "98 kg"
}

test "a heap can flop, and a standing frame can't" {
  set_time_limit(120s)
  tab = open_heap("Tripod")
  expect reading(tab, "verdict") == "3 ways to flop"
  tab.click("Wind it up")
  wait(1s)
  expect reading(tab, "verdict") == "Settling…"
  wait(11s)
  expect reading(tab, "verdict") == "No flops found" and tab.is_disabled("Show one")
}

test "flops can be shown one at a time, and nudged" {
  set_time_limit(120s)
  tab = open_heap("Tripod")
  for number in [1, 2, 3, 1] {
    tab.click(css(".flops button:first-child"))
    expect tab.has_text(css(".flops p"), "Way {number} of 3.")
  }

  tab.click("Show all")
  expect tab.is_disabled("Nudge it")
  tab.click("Show one")
  tab.click("Nudge it")
  expect reading(tab, "verdict") == "Settling…" and tab.is_disabled("Nudge it")
}

test "a flop that's singled out is dropped when the frame moves or is replaced" {
  set_time_limit(120s)
  tab = open_heap("Tripod")
  tab.click("Show one")
  tab.click(each("Wind it up", "Ball"))
  wait(200ms)
  expect tab.is_disabled("Nudge it")
}

test "slow motion runs at a fifth of the speed" {
  set_time_limit(120s)
  tab = open_heap("Tripod")
  tab.click("Slow motion")
  tab.click("Wind it up")
  wait(5s)
  expect reading(tab, "wound") == "20%"
}

// A bar's height is 100 times the square root of its share of 1,200 N.
test "there's a bar for each cable, which grows with its tension" {
  set_time_limit(120s)
  tab = open_standing("Tripod")
  expect tab.count(css(".harp rect")) == 15
  heights = [1, 7, 10, 13].map(n => tab.attribute(css(".harp rect:nth-of-type({n})"), "height"))
  expect heights == [some("32"), some("33"), some("48"), some("36")]
}

test "on a phone, the stage and the winch fit on the first screen" {
  tab = open_tab("/")
  tab.resize(360, 700)
  expect not tab.overflows_horizontally(css("html"))
    and not tab.overflows_horizontally(css("aside"))
  expect tab.bounding_box(css("#ring")).width == 360.0
  expect tab.bounding_box("Wind it up").y < 600.0
  expect reading(tab, "patter") == "Nothing but poles and string. Now wind the winch!"
}

test "the smallest window fits the ring and the controls across, either way up" {
  set_time_limit(120s)
  tab = open_heap("Tripod", resting: 0s)
  (width, height) = each((320, 568), (568, 320))
  tab.resize(width, height)
  for button in ["Tune", "Wind it up"] { tab.click(button) }
  wait(1s)
  expect reading(tab, "wound") == "20%"
  for part in ["html", "aside", ".tuning"] { expect not tab.overflows_horizontally(css(part)) }
  box = tab.bounding_box(css("#ring"))
  expect min(box.width, box.height) > 200.0 and box.y + box.height <= F64(height)
}

test "random use doesn't break the page" {
  set_time_limit(240s)
  open_heap("Tripod").run_random_steps(40)
}
