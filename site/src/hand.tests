import test_tabs { BrowserTab, wait }
import ./visitor {
  figure, open_heap, open_standing, pixel_of, point_at, reading, ring, tripod_head, tripod_stake,
}
import ./rules/space { up }

with test_tabs

fn is_stake_in_its_first_place(tab: BrowserTab) -> Bool {
  wait(200ms)
  pixel = pixel_of(tripod_stake(1) + up * 0.05)
  tab.color_at(ring, pixel.x, pixel.y).a > 200
}

test "dragging empty space turns the ring, and dragging back turns it back" {
  tab = open_heap("Tripod")
  expect is_stake_in_its_first_place(tab)
  tab.point_at(ring, 400.0, 150.0)
  tab.pointer_down()
  tab.point_at(ring, 500.0, 150.0)
  expect not is_stake_in_its_first_place(tab)
  tab.point_at(ring, 400.0, 150.0)
  tab.pointer_up()
  tab.point_at(ring, 500.0, 150.0)
  expect is_stake_in_its_first_place(tab)
  tab.scroll_by(ring, 0.0, 300.0)
  expect not is_stake_in_its_first_place(tab)
}

test "a pole end can be lifted out of the heap, and falls when it's let go" {
  tab = open_standing("Tripod")
  point_at(tab, tripod_head(0))
  tab.pointer_down()
  tab.type("Winch", "0")
  point_at(tab, tripod_head(0) - up)
  wait(8s)
  expect figure(tab, "height").is_near(2.6, 0.11) and reading(tab, "verdict") == "Settling…"
  tab.pointer_up()
  wait(5s)
  expect figure(tab, "height") < 0.5
}

test "a pull ends when the touch is canceled or a second finger lands" {
  tab = open_standing("Tripod")
  head = pixel_of(tripod_head(0))
  tab.finger_down(ring, head.x, head.y)
  tab.finger_move(ring, head.x - 150.0, head.y)
  wait(3s)
  expect figure(tab, "tightest") > 400.0
  if each(true, false) {
    tab.cancel_touch()
  } else {
    tab.finger_down(ring, 600.0, 200.0, finger: 2)
  }

  wait(8s)
  expect reading(tab, "tightest") == "279 N"
}
