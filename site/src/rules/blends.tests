import ./flop { try_pushing }
import ./pole { EndVectors }
import ./samples { level_pole }
import ./space { vector }

// A pole on the ground slides along itself, and each of its ends goes sideways.
fn flop_of(along: F64, foot: F64, head: F64) -> Flop {
  shift = EndVectors { foot: vector(along, 0.0, foot), head: vector(along, 0.0, head) }
  try_pushing(level_pole(0.0), [shift]) else panic("nothing holds the pole")
}

test "a way doesn't count again when it's reversed, resized or blended with another" {
  (slide, swing) = (flop_of(1.0, 0.0, 0.0), flop_of(0.0, 1.0, 0.0))
  (blend, other) = (flop_of(3.0, -2.0, 0.0), flop_of(0.0, 0.0, 0.001))
  expect new_ways([slide, slide, flop_of(-9.0, 0.0, 0.0)], []) == [slide]
  expect new_ways([blend, other], [slide, swing]) == [other]
  expect new_ways([], [slide]).is_empty() and new_ways([], []).is_empty()
}

// Both ends slide by 1, so a sideways 0.365 at one of them is a quarter of the whole.
test "a quarter of a way has to be new" {
  known = [flop_of(1.0, 0.0, 0.0)]
  expect new_ways([flop_of(1.0, 0.36, 0.0)], known).is_empty()
  expect new_ways([flop_of(1.0, 0.37, 0.0)], known).size == 1
}

test "of two ways that add the same, the one that's more like a known way is left out" {
  (like, unlike) = (flop_of(1.0, 0.5, 0.0), flop_of(0.3, 1.0, 0.0))
  expect new_ways([like, unlike], [flop_of(1.0, 0.0, 0.0)]) == [unlike]
}
