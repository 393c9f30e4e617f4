import ../rules/designs { Design }
import ../rules/length { Centimeters }
import ../rules/machinery { Controls }
import ../rules/playing { has_shape_of, play, tangle, work }
import ../rules/samples { standing }

test "the ringmaster only cheers a frame that's standing" {
  var show = Show(:tripod)
  play(edit show, 15)
  expect patter(show).starts_with("Nothing but poles")
  work(edit show, 0.5, 0.0, 15)
  expect patter(show).starts_with("Every turn")
  work(edit show, 1.0, 0.0, 15)
  expect patter(show).starts_with("Ta-da! 3 poles")
  show.snip(9)
  play(edit show, 15)
  expect patter(show).starts_with("It can still flop")
  show.tie(:tip(0, :head), :tip(1, :foot))
  play(edit show, 15)
  expect patter(show).starts_with("Ta-da! 3 poles")
}

test "a frame that's tied down in its heap isn't cheered" {
  var show = Show(:tripod)
  for pole in 0..3 {
    for stake in 0..3 { show.tie(:tip(pole, :head), :stake(stake)) }
  }

  work(edit show, 1.0, 0.0, 15)
  expect patter(show).starts_with("It's come to rest")
}

test "a tuned frame is cheered at any height, unless it flops or its poles touch" {
  (cable, length, said) = each<(Int, Centimeters, Str)>(
    (12, 360, "Ta-da!"),
    (12, 1500, "It can still flop"),
    (9, 10, "It's come to rest out of shape. Pull"),
  )

  var show = Show(:tripod)
  show.tune(9, :to(300), true)
  show.tune(cable, :to(length), true)
  play(edit show, 30)
  work(edit show, 1.0, 0.0, 15)
  expect patter(show).starts_with(said)
  expect length != 360 or show.model.rig.height() < 0.9 * show.kit.full_height
}

test "a frame with a stake out of its hole is cheered at any height, on the terms of a tuned one" {
  (design, factor, said) = each(
    (Design.tower, -1.3, "Ta-da!"),
    (Design.tripod, 0.6, "It can still flop"),
    (Design.dome, -1.3, "It's come to rest out of shape. Pull"),
  )

  var show = Show(design)
  show.move_stake(0, show.kit.heap.stakes[0] * factor)
  work(edit show, 1.0, 0.0, 30)
  expect patter(show).starts_with(said)
  expect design != :tower or show.model.rig.height() < 0.9 * show.kit.full_height
}

// Nothing is laid out, since the press is down as the winch starts.
fn wound_in_a_tangle(design: Design, seed: u8) -> Show {
  var show = Show(design)
  tangle(edit show, seed)
  show.set_controls(Controls { winch: 1.0, press: 0.01 })
  show.advance(0.1)
  show.set_controls(Controls { winch: 1.0 })
  show
}

const advice = "It's come to rest out of shape. Let it down and wind it again."

test "a ball that stands tall in a tangle, with no poles touching, isn't cheered" {
  var show = wound_in_a_tangle(:ball, 16)
  play(edit show, 15)
  expect patter(show) == advice
  expect show.model.rig.height() > show.kit.full_height
    and not are_any_touching(show.model.rig.poles)
}

test "a frame is cheered if it's in shape, and otherwise gets advice that puts it right" (
  design: Design,
  seed: u8,
) {
  set_time_limit(240s)
  var show = wound_in_a_tangle(design, seed)
  proper = standing(design)
  play(edit show, 15)
  said = patter(show)
  if not has_shape_of(show, proper, 0.2) {
    expect said == advice

    // She only winds again when she's told to.
    show.set_controls(Controls {})
    for _ in 0..60 {
      if patter(show).ends_with("Now wind the winch!") { break }
      show.advance(0.1)
    }

    expect patter(show).ends_with("Now wind the winch!")
    work(edit show, 1.0, 0.0, 15)
  }

  expect has_shape_of(show, proper, 0.2) and patter(show).starts_with("Ta-da!")
}

test "a frame that's still swaying after its rise or the press is never called out of shape" {
  set_time_limit(120s)
  var show = Show(each(Design.all))
  for press in [0.0, 1.0, 0.0] {
    show.set_controls(Controls { winch: 1.0, press: press.clamp(0.0, 1.0) })
    for _ in 0..100 {
      show.advance(0.1)
      expect patter(show) != advice
    }
  }
}

test "letting it down isn't advised for a frame that has lost or gained a cable" {
  var show = Show(:tripod)
  (is_snipped, is_tied) = each((true, false), (false, true), (true, true))
  if is_snipped { show.snip(9) }
  if is_tied { show.tie(:tip(0, :head), :stake(0)) }
  work(edit show, 1.0, 0.0, 15)
  expect patter(show) != advice
  expect show.verdict() != :moving and not has_shape_of(show, standing(:tripod), 0.2)
}
