// However a frame is treated, it stays in one piece and in the ring.
import ./designs { Design }
import ./length { Centimeters }
import ./machinery { Controls }
import ./model { step_seconds }
import ./playing { expect_in_one_piece, hardest_pull, play, raised, work }
import ./pranks { Prank, play_prank }
import ./show { Show }
import ./space { around, vector }

test "stakes can share a place, even with a cable between them" {
  var show = raised(:tripod)
  is_tied_first = each(true, false)
  if is_tied_first { show.tie(:stake(0), :stake(1)) }
  for stake in 0..3 { show.move_stake(stake, vector(0.0, 0.0, 0.0)) }
  if not is_tied_first { show.tie(:stake(0), :stake(1)) }
  play(edit show, 30)
  expect_in_one_piece(show)
  expect show.model.tension(show.model.rig.cables[15]) == 0.0 and show.verdict() is :floppy(_)
}

test "a stake that's flung to and fro across the ring doesn't throw a pole out of it" {
  set_time_limit(120s)
  var show = raised(each(Design.all))
  frames = each(1, 6, 30)
  for fling in 0..20 {
    show.move_stake(0, around(9.0, 240.0 + 170.0 * F64(fling), 0.0))
    for _ in 0..frames {
      show.advance(1.0 / 60.0)
      expect_in_one_piece(show)
    }
  }
}

test "no rough play stretches a pole or throws it out of the ring" (
  design: Design,
  pranks: List<Prank>,
) {
  set_time_limit(120s)
  var show = Show(design)
  for prank in pranks {
    play_prank(edit show, prank)
    show.advance(0.5)
    expect_in_one_piece(show)
  }
}

test "a frame with every possible cable can be squashed, and calms down" {
  var show = raised(:dome)
  joints = show.model.rig.joints()
  for a in joints {
    for b in joints {
      show.tie(a, b) catch _ {}
    }
  }

  expect show.model.rig.cables.size == 30 * 29 / 2
  work(edit show, 1.0, 1.0, 3)
  expect_in_one_piece(show)
  work(edit show, 1.0, 0.0, 12)
  expect_in_one_piece(show)
  expect show.verdict() == :firm
}

test "a frame with every possible cable stays in one piece when they're all tuned to a limit" {
  set_time_limit(240s)
  var show = raised(each(Design.dome, Design.tripod))
  for a in show.model.rig.joints() {
    for b in show.model.rig.joints() {
      show.tie(a, b) catch _ {}
    }
  }

  length = each<Centimeters>(10, 1500)
  for index in 0..show.model.rig.cables.size { show.tune(index, :to(length), false) }
  for _ in 0..30 {
    show.advance(1.0)
    expect_in_one_piece(show)
  }

  work(edit show, 0.0, 0.0, 6)
  show.set_controls(Controls { winch: 1.0 })
  while show.is_being_laid_out() { show.advance(step_seconds) }
  expect hardest_pull(show) == 0.0
}
