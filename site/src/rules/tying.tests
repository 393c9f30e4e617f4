// Tying extra cables, and mending those that a frame came with.
import ./machinery { Controls }
import ./model { Fraction }
import ./playing { expect_standing, play, raised, tight_count, work }
import ./rig { Refusal }
import ./show { Show }

test "a new cable is snug" {
  var show = raised(:tripod)
  show.tie(:stake(0), :tip(0, :head))
  expect show.model.tension(show.model.rig.cables[15]).is_near(60.0, 1.0)
  expect show.tie(:stake(9), :stake(0)) fails Refusal.no_such_joint
}

test "a cable that's tied before the winch is fully wound is looser, and is cut the same way" {
  var show = Show(:tripod)
  work(edit show, each<Fraction>(0.0, 0.5, 0.9), 0.0, 12)
  show.tie(:stake(0), :tip(0, :head))
  cable = show.model.rig.cables[15]
  span = show.model.rig.span(cable)
  expect cable.rest_length(1.0).is_near(span - 0.04, 1e-9)
  expect show.model.tension(cable) < 25.0
}

test "a cable of hers doesn't keep the Big Top from coming down, or from rising again" {
  set_time_limit(120s)
  var show = raised(:dome)
  play(edit show, 3)
  show.tie(:tip(0, :foot), :tip(3, :foot))
  expect show.model.rig.cables[72].wound_length.to_fixed(2) == "7.34"
  work(edit show, 0.0, 0.0, 15)
  expect show.model.rig.height() < 0.5 and tight_count(show) == 0
  show.set_controls(Controls { winch: 1.0 })
  expect show.is_being_laid_out()
  play(edit show, 15)
  expect show.model.rig.height().to_fixed(1) == "4.6" and tight_count(show) == 73
  expect show.model.rig.cables[72].wound_length.to_fixed(2) == "7.34"
}

test "a mended cable starts snug, and is taken in at 0.5 m a second until it's as it came" {
  var show = raised(:tower)
  own = copy show.model.rig.cables[15]
  show.snip(15)
  play(edit show, 10)
  expect show.model.rig.height().to_fixed(1) == "5.4"
  show.tie(:tip(0, :head), :tip(3, :foot))
  span = show.model.rig.span(own)
  expect show.model.rig.cables[44].rest_length(1.0).is_near(span - 0.04, 1e-9)
  play(edit show, 1)
  expect show.model.rig.cables[44].rest_length(1.0).is_near(span - 0.54, 0.001)
  play(edit show, 14)
  expect show.model.rig.cables[44] == own and show.kit.is_unchanged(show.model.rig)
  expect show.model.tension(own).is_near(212.0, 3.0)
  expect_standing(show)
}

test "a tie that's refused leaves the flops marked" {
  var show = Show(:tripod)
  play(edit show, 6)
  expect show.tie(:stake(0), :tip(0, :foot)) fails Refusal.already_joined
  expect show.tie(:stake(0), :stake(0)) fails Refusal.same_joint
  expect show.verdict() == :floppy(3)
}
