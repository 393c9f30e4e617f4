import ./designs { Design }
import ./energy { energy }
import ./flop { try_pushing }
import ./machinery { Controls }
import ./motion { displaced, scaled }
import ./playing { play, raised, work }
import ./pole { EndVectors }
import ./pranks { FewPranks, play_prank }
import ./show { Show }
import ./space { up }
import ./sweep {
  expect_glides_marked_once, expect_loose_poles_marked, moves_as_a_whole, share_outside,
}

// Which flops a show has marked as time passes.

test "snipping a tripod's leg cable makes it fall and flop" {
  var show = raised(:tripod)
  show.snip(9)
  expect show.verdict() == :moving
  play(edit show, 10)
  expect show.model.rig.height() < 3.0 and show.verdict() is :floppy(_)
}

test "a flop that's found one-way while the frame sways is marked both ways at rest" {
  var show = raised(:tower)
  show.snip(15)
  while show.watch.flops.is_empty() { show.advance(0.1) }
  expect show.watch.flops.map(flop => flop.is_two_way) == [false]
  play(edit show, 30)
  expect show.watch.flops.map(flop => flop.is_two_way) == [true]
}

// The average force that opposes a 2 cm push, felt every 2 mm. Being helped along counts as none.
fn opposition(model: Model, motion: [EndVectors]) -> F64 {
  levels = List.filled_by(11, slice => energy(displaced(model, motion, 0.002 * F64(slice))))
  List.filled_by(10, slice => max(levels[slice + 1] - levels[slice], 0.0)).sum() / 0.02
}

test "no arrow on a swaying frame points into real resistance" {
  set_time_limit(120s)
  (design, controls) = each(
    (Design.dome, Controls { winch: 1.0, press: 0.25 }),
    (Design.dome, Controls { winch: 1.0, press: 0.4 }),
    (Design.tower, Controls { winch: 0.6 }),
  )

  var show = raised(design), marked = 0
  show.set_controls(controls)
  for _ in 0..8 * 60 {
    show.advance(1.0 / 60.0)
    for flop in show.watch.flops {
      marked += 1
      expect opposition(show.model, flop.motion) < 0.15
      expect not flop.is_two_way or opposition(show.model, scaled(flop.motion, -1.0)) < 0.15
    }
  }

  expect marked > 0
}

fn expect_at_least_three_ways(show: Show) { expect show.verdict() is :floppy(ways) and ways >= 3 }

test "the tower's heap can flop however long it has lain" {
  var show = Show(:tower)
  play(edit show, each(15, 30, 120))
  expect_at_least_three_ways(show)
}

test "the tower's heap can flop with a cable snipped" {
  var show = Show(:tower)
  show.snip(each(0, 7, 14))
  play(edit show, 30)
  expect_at_least_three_ways(show)
}

test "the tower's heap can flop when it's cut from its stakes" {
  var show = Show(:tower)
  for _ in 0..6 { show.snip(0) }
  expect show.model.rig.cables.all(cable => cable.to is not :stake(_))
  play(edit show, 30)
  expect_at_least_three_ways(show)
}

test "the ball's heap isn't called firm for even a moment" {
  var show = Show(:ball)
  for _ in 0..20 * 60 {
    show.advance(1.0 / 60.0)
    expect show.verdict() != :firm
  }
}

test "a heap's slides and its turn don't count twice" {
  (design, ways) = each((Design.tripod, 3), (Design.dome, 24))
  var show = Show(design)
  play(edit show, 30)
  expect show.verdict() == :floppy(ways)
}

test "a pole that's free to move by itself in a leaning heap is marked" {
  var show = Show(:tower)
  show.snip(42)
  work(edit show, 0.2, 0.0, 30)
  expect_loose_poles_marked(show.model, show.watch.flops)
}

// Each is marked, or is mostly a blend of those that are.
fn expect_found_flops_marked(show: Show) {
  marked = show.watch.flops.map(flop => flop.motion)
  expect find_flops(show.model).all(flop => share_outside(flop.motion, marked) <= 0.5)
}

test "a new way to flop is marked, though there are as many old ones" {
  var show = Show(:ball)
  show.snip(15)
  work(edit show, 0.7, 0.0, 30)
  show.advance(0.5)
  expect_found_flops_marked(show)
}

fn expect_soft_flops_marked(show: Show) {
  marked = show.watch.flops.map(flop => flop.motion)
  expect soft_flops(show.model).all(flop => share_outside(flop.motion, marked) < 0.25)
}

test "a change of shape gets arrows if it's a blend of the ways just found, but not of the old ones" {
  var show = Show(:tower)
  show.snip(32)
  show.set_controls(Controls { winch: 0.2 })
  for _ in 0..60 {
    show.advance(0.5)
    if show.verdict() != :moving { expect_soft_flops_marked(show) }
  }
}

test "a standing ball that's cut from its stakes has a change of shape, two slides and a turn" {
  var show = raised(:ball)
  for cable in [15, 12, 5, 4, 3, 2, 1, 0] { show.snip(cable) }
  play(edit show, 30)
  expect show.model.rig.height().to_fixed(1) == "4.3" and show.verdict() == :floppy(4)

  // A turn is only exact where the frame stood when it was found, and this ends with a search.
  show.advance(0.5)
  expect show.watch.flops.map(flop => moves_as_a_whole(show.model, flop.motion))
    == [false, true, true, true]
}

test "a frame whose winch is eased off isn't called firm for even a moment once it can turn" {
  set_time_limit(120s)
  var show = raised(each(Design.tower, Design.ball, Design.tripod))
  var loose_moments = 0
  for notch in reverse 7000..10000 {
    show.set_controls(Controls { winch: F64(notch) / 10000.0 })
    show.advance(1.0 / 60.0)
    turn = show.model.rig.poles.map(pole => EndVectors {
      foot: up.cross(pole.place(:foot)),
      head: up.cross(pole.place(:head)),
    })

    if show.verdict() == :moving or try_pushing(show.model, turn) is none { continue }
    loose_moments += 1
    expect show.verdict() is :floppy(_)
  }

  expect loose_moments > 0
}

fn expect_flops_marked(show: Show) {
  expect_glides_marked_once(show.model, show.watch.flops)
  expect_loose_poles_marked(show.model, show.watch.flops)
  expect_found_flops_marked(show)
  expect_soft_flops_marked(show)
}

// Each half second of calm ends with a search.
fn expect_flops_marked_while_calm(edit show: Show, seconds: Int) {
  for _ in 0..seconds * 2 {
    show.advance(0.5)
    if show.verdict() != :moving { expect_flops_marked(show) }
  }
}

test "whichever cable a heap loses, its flops are marked, and only once" {
  set_time_limit(240s)
  var show = Show(each(Design.all))
  show.snip(each(0..show.model.rig.cables.size))
  play(edit show, 30)
  show.advance(0.5)
  expect_at_least_three_ways(show)
  expect_flops_marked(show)
}

test "whatever is done to a frame, the flops that it has left are marked, and only once" (
  design: Design,
  cut_tethers: u32,
  pranks: FewPranks,
) {
  set_time_limit(240s)
  var show = Show(design)
  for index, cable in reverse Show(design).model.rig.cables {
    if cable.to is :stake(_) and (cut_tethers >> index) % 2 == 1 { show.snip(index) }
  }

  for prank in pranks {
    play_prank(edit show, prank)
    play(edit show, 2)
    show.hold(none)
    expect_flops_marked_while_calm(edit show, 6)
  }
}
