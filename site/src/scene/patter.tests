import ../rules/designs { Design }
import ../rules/machinery { Controls }
import ../rules/samples { tangle }

fn after_a_while(edit show: Show) -> Text {
  for _ in 0..150 { show.advance(0.1) }
  patter(show)
}

test "the ringmaster only cheers a frame that's standing" {
  var show = Show(:tripod)
  expect after_a_while(edit show).starts_with("Nothing but poles")
  show.set_controls(Controls { winch: 0.5 })
  expect after_a_while(edit show).starts_with("Every turn")
  show.set_controls(Controls { winch: 1.0 })
  expect after_a_while(edit show).starts_with("Ta-da! 3 poles")
  show.snip(9)
  expect after_a_while(edit show).starts_with("It can still flop")
}

test "a frame that's tied down in its heap isn't cheered" {
  var show = Show(:tripod)
  for pole in 0..3 {
    for stake in 0..3 { show.tie(:tip(pole, :head), :stake(stake)) }
  }

  show.set_controls(Controls { winch: 1.0 })
  expect after_a_while(edit show).starts_with("It's come to rest")
}

// Nothing is laid out, since the press is down as the winch starts.
fn wound_in_a_tangle(design: Design, seed: u8) -> Show {
  var show = Show(design)
  tangle(edit show, seed)
  show.set_controls(Controls { winch: 1.0, press: 0.01 })
  show.advance(0.1)
  show.set_controls(Controls { winch: 1.0 })
  show
}

const advice = "It's come to rest out of shape. Let it right down, and wind it again."

test "a ball that stands tall in a tangle, with no poles touching, isn't cheered" {
  var show = wound_in_a_tangle(:ball, 16)
  expect after_a_while(edit show) == advice
  expect show.model.rig.height() > show.full_height and not are_any_touching(show.model.rig.poles)
}
