import ../rules/machinery { Controls }

fn after_a_while(edit show: Show) -> Text {
  for _ in 0..150 { show.advance(0.1) }
  patter(show)
}

test "the ringmaster only cheers a frame that's standing" {
  var show = Show(:tripod)
  expect after_a_while(edit show).starts_with("Nothing but poles")
  show.set_controls(Controls { winch: 0.5 })
  expect after_a_while(edit show).starts_with("Every turn")
  show.set_controls(Controls { winch: 1.0 })
  expect after_a_while(edit show).starts_with("Ta-da! 3 poles")
  show.snip(9)
  expect after_a_while(edit show).starts_with("It can still flop")
}

test "a frame that's tied down in its heap isn't cheered" {
  var show = Show(:tripod)
  for pole in 0..3 {
    for stake in 0..3 { show.tie(:tip(pole, :head), :stake(stake)) }
  }

  show.set_controls(Controls { winch: 1.0 })
  expect after_a_while(edit show).starts_with("It's come to rest")
}
