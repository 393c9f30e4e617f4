// A page test can't drag with any button but the main one, so this makes the events itself.
fn turns_from_one_circle(button: Int) -> F64 {
  var crank = Crank(), turns = 0.0
  crank.take_hold(PointerEvent { y: -36.0, button })
  for (x, y) in [(36.0, 0.0), (0.0, 36.0), (-36.0, 0.0), (0.0, -36.0)] {
    turns += crank.follow(PointerEvent { x, y, button: -1 }, false) else 0.0
  }

  turns
}

test "only the main button turns the crank" {
  expect turns_from_one_circle(0).is_near(1.0, 1e-9)
  expect turns_from_one_circle(each(1..=5)) == 0.0
}
