import test_tabs { BrowserTab, open_tab, wait }
import ./visitor { figure, open_heap, reading }

with test_tabs

fn press_each(tab: BrowserTab, names: Str) {
  for name in names.split(' ') { tab.press(name) }
}

test "the winch and the press work from the keyboard" {
  tab = open_tab("/")
  press_each(tab, "w s s")
  expect tab.value("Winch") == "100" and tab.value("Press") == "0"
}

test "cables can be tied, dropped and undone from the keyboard" {
  set_time_limit(120s)
  tab = open_heap("Tripod")
  press_each(tab, "3 b x b x")
  expect reading(tab, "tight") == "1 of 16"
  press_each(tab, "b x escape b x")
  expect reading(tab, "tight") == "1 of 16"
  tab.press("ctrl+z")
  expect reading(tab, "tight") == "0 of 15"
}

test "every cable can be snipped, which leaves each pole three ways to slide" {
  set_time_limit(120s)
  tab = open_heap("Tripod")
  press_each(tab, "4 b")
  for _ in 0..16 { press_each(tab, "x n") }
  expect reading(tab, "tight") == "0 of 0" and reading(tab, "tightest") == "0 N"
  wait(10s)
  expect reading(tab, "verdict") == "9 ways to flop"
}

test "a key lifts a pole end by a meter, and then lets it fall" {
  set_time_limit(120s)
  tab = open_heap("Tripod")
  press_each(tab, "n x")
  wait(3s)
  expect figure(tab, "height") == 1.0
  tab.press("x")
  wait(3s)
  expect figure(tab, "height") < 0.4
}

fn hold_down(tab: BrowserTab, key: Str, repeats: Int) {
  tab.key_down(key)
  for _ in 0..repeats { tab.key_repeat(key) }
  tab.key_up(key)
}

test "a key that's held a moment too long snips just one cable" {
  set_time_limit(120s)
  tab = open_heap("Tripod")
  press_each(tab, "4 n")
  hold_down(tab, "x", 5)
  expect reading(tab, "tight") == "0 of 14"
}

fn screen_after_holding(tool: Str, key: Str, repeats: Int) -> Text {
  tab = open_tab("/")
  tab.set_frame_rate(10)
  tab.click("Tripod")
  press_each(tab, "{tool} n")
  hold_down(tab, key, repeats)
  wait(1s)
  screen = tab.screen().cut('\n').1 else panic("it has lines")
  tab.close()
  screen
}

test "unless it takes a step each time, a key that's held does what one press does" {
  set_time_limit(120s)
  command = each(keys.filter(command => command.id is not (:aim(_) | :turn(_) | :undo)))
  tool = if command.id == :use_tool { each("1", "2", "3", "4") } else { "1" }
  expect screen_after_holding(tool, command.keys, 1) == screen_after_holding(tool, command.keys, 0)
}

test "a key that takes a step goes on stepping while it's held" {
  set_time_limit(120s)
  tab = open_heap("Tripod")
  press_each(tab, "3 b x")
  hold_down(tab, "n", 1)
  tab.press("x")
  expect reading(tab, "tight") == "1 of 16"
}

test "the help opens and closes" {
  tab = open_tab("/")
  tab.click("How it works")
  expect tab.is_visible("How does it stay up?") and tab.is_visible("Squash, or let go")
  tab.click("Back to the ring")
  expect not tab.is_visible("How does it stay up?")
}
