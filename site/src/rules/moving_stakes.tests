// What moving a stake does to a show.
import ./cable { Cable }
import ./cutting { pieces_to_cut }
import ./designs { Design }
import ./machinery { Controls }
import ./model { step_seconds }
import ./playing { hardest_pull, lengths, play, raised, stake_at, tight_count }
import ./pranks { FewPranks, play_prank }
import ./show { Show }

test "a stake that's moved pulls on the frame, by cables that keep their lengths" {
  var show = raised(:tripod)
  before = copy show
  (radius, pull, tight) = each((5.1, 442.0, 15), (4.85, 280.0, 15), (3.6, 0.0, 11))
  stake_at(edit show, radius)
  expect show.verdict() == :moving
  play(edit show, 20)
  expect show.model.tension(show.model.rig.cables[0]).is_near(pull, 5.0)
  expect tight_count(show) == tight and lengths(show) == lengths(before)
}

test "laying out leaves a stake where she put it, with its cables slack" {
  var show = Show(:tower)
  play(edit show, 10)
  radius = each(3.4, 5.7)
  stake_at(edit show, radius)
  show.set_controls(Controls { winch: 1.0 })
  expect show.is_being_laid_out()
  while show.is_being_laid_out() { show.advance(step_seconds) }
  expect hardest_pull(show) == 0.0
  play(edit show, 20)
  expect show.model.rig.stakes[0].xz().length().is_near(radius, 1e-9)
  expect radius != 3.4 or (show.model.rig.height().to_fixed(1), tight_count(show)) == ("6.0", 41)
}

test "a cable that's tied or mended while a stake is away is slack in the heap, wherever it goes" {
  var show = Show(:tripod)
  own = copy show.model.rig.cables[0]
  show.snip(0)
  stake_at(edit show, each(-5.8, 0.0, 5.8))
  show.tie(own.to, own.from)
  show.tie(:stake(0), :stake(1))
  for radius in [5.8, -5.8] {
    expect hardest_pull(show) == 0.0
    stake_at(edit show, radius)
  }

  show.move_stake(0, show.kit.heap.stakes[0])
  expect hardest_pull(show) == 0.0 and Cable { ..show.model.rig.cables[14], excess: 0.0 } == own
}

test "a stake that's moved and put back leaves every cable just as it was" (
  design: Design,
  pranks: FewPranks,
  x: i8,
  z: i8,
) {
  var show = Show(design)
  for prank in pranks { play_prank(edit show, prank) }
  before = copy show.model.rig
  play_prank(edit show, :move_stake(0, x, z))
  expect pieces_to_cut(show.model.rig) == pieces_to_cut(before)
  show.move_stake(0, before.stakes[0])
  expect show.model.rig == before
}
