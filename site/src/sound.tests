import test_tabs { role, wait }
import ./visitor { open_heap, open_standing, reading, use_on }

const mute = role(:button, "Mute")

data FakeSpeaker {}

FakeSpeaker is Speaker {
  fn play(self, _frequency: F64) {}
}

fn notes() -> List<F64> { Speaker.play.calls.map(call => call.args.frequency.round()) }

// The cable is 3.7 m long and carries 279 N. That's 357 Hz, and the nearest note is E at 330.
test "the mute button silences a pluck, until it's pressed again"
    with test_tabs, Speaker = FakeSpeaker {} {
  set_time_limit(120s)
  tab = open_standing("Tripod")
  use_on(tab, :strum, :cable(9))
  expect notes() == [330.0] and tab.attribute(mute, "aria-pressed") == "false"
  wait(6s)
  tab.click(mute)
  expect reading(tab, "verdict") == "No flops found"
  tab.press("x")
  expect notes() == [330.0] and tab.attribute(mute, "aria-pressed") == "true"
  expect reading(tab, "verdict") == "Settling…"
  wait(6s)
  tab.click(mute)
  tab.press("x")
  expect notes() == [330.0, 330.0] and tab.attribute(mute, "aria-pressed") == "false"
}

test "a slack cable makes no sound" with test_tabs, Speaker = FakeSpeaker {} {
  set_time_limit(120s)
  tab = open_heap("Tripod")
  use_on(tab, :strum, :cable(9))
  expect notes().is_empty()
}
