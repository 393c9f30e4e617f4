import ./designs { Design }
import ./length { Centimeters }
import ./model { rafters_height, step_seconds }
import ./playing {
  expect_in_one_piece, expect_standing, lift, play, raised, stake_at, tangle, work,
}
import ./pranks { FewPranks, Prank, play_prank }
import ./show { Show }
import ./space { distance }

test "a heap rises whichever of its knobs has been lifted" {
  set_time_limit(240s)
  (design, height) =
    each((Design.dome, "4.6"), (Design.tower, "6.0"), (Design.ball, "4.2"), (Design.tripod, "3.6"))
  var show = Show(design)
  play(edit show, 10)
  lift(edit show, each(0..2 * show.model.rig.poles.size))
  work(edit show, 1.0, 0.0, 15)
  expect_standing(show)
  expect show.model.rig.height().to_fixed(1) == height
}

test "a tower that's only been wound partway and let down rises again" {
  var show = Show(:tower)
  play(edit show, 8)
  work(edit show, 0.4, 0.0, 4)
  work(edit show, 0.0, 0.0, 10)
  work(edit show, 1.0, 0.0, 15)
  expect_standing(show)
}

// The button and the key set the winch in one go, and the crank and the slider a notch at a time.
type Notches = Int where 1 <= it <= 50

test "whatever was done to it, a frame that's put back as it came stands 15 s after it's wound" (
  design: Design,
  pranks: FewPranks,
  pause: u8,
  notches: Notches,
) {
  set_time_limit(240s)
  var show = Show(design)
  for prank in pranks {
    if prank is :snip(_) { continue }
    play(edit show, 2)
    play_prank(edit show, prank)
  }

  play(edit show, 2)
  for index, cable in reverse copy show.model.rig.cables {
    if show.kit.first_cable(cable.from, cable.to) is none { show.snip(index) }
  }

  for index in 0..show.model.rig.cables.size { show.tune(index, :as_it_came, false) }
  for index, hole in Show(design).kit.heap.stakes { show.move_stake(index, hole) }
  if show.model.grip is not none { show.hold(none) }
  show.set_controls(Controls {})
  while show.model.winch > 0.0 { show.advance(0.1) }
  for _ in 0..pause / 4 { show.advance(0.1) }
  for tenth in 1..=150 {
    show.set_controls(Controls { winch: min(F64(tenth) / F64(notches), 1.0) })
    show.advance(0.1)
  }

  expect_standing(show)
}

test "a frame that's wound while its cables are far from as they came still stands within 15 s" {
  set_time_limit(120s)
  var show = Show(each(Design.all))
  last = show.model.rig.cables.size - 1
  show.tune(last, :to(each<Centimeters>(10, 1500)), true)
  play(edit show, 30)
  show.tune(last, :as_it_came, true)
  work(edit show, 1.0, 0.0, 15)
  expect_standing(show)
}

test "laying out doesn't hurry the cables of a frame that she has changed" {
  var show = Show(:tripod)
  show.tune(9, :to(1500), false)
  work(edit show, 1.0, 0.0, 2)
  expect show.model.rig.cables[9].rest_length(1.0).is_near(4.52, 0.01)
}

test "laying out only hurries the cables if every stake is in its first hole" {
  var show = Show(:tripod)
  show.tune(9, :to(1500), false)
  play(edit show, 30)
  show.tune(9, :as_it_came, false)
  stake_at(edit show, 5.1)
  is_put_back = each(true, false)
  if is_put_back { show.move_stake(0, show.kit.heap.stakes[0]) }
  work(edit show, 1.0, 0.0, 2)
  expect show.model.rig.cables[9].rest_length(1.0)
    .is_near(if is_put_back { 3.52 } else { 14.0 }, 0.01)
}

// The gauge still reads 0% at the second setting.
test "whatever was done to it, every cable is slack in a heap that's just been laid out" (
  design: Design,
  pranks: FewPranks,
  is_right_down: Bool,
) {
  set_time_limit(240s)
  var show = raised(design)
  for prank in pranks {
    play_prank(edit show, prank)
    play(edit show, 1)
  }

  work(edit show, if is_right_down { 0.0 } else { 0.0049 }, 0.0, 7)
  lift(edit show, 0)
  show.set_controls(Controls { winch: 1.0 })
  expect show.is_being_laid_out()
  while show.is_being_laid_out() { show.advance(step_seconds) }
  expect show.model.rig.cables.all(cable => show.model.tension(cable) == 0.0)
}

fn tangled(design: Design) -> Show {
  var show = Show(design)
  tangle(edit show, 1)
  show
}

test "a heap is laid out smoothly within 2 s, with the parts that it has, while the winch waits" (
  design: Design,
  snips: List<u8>,
  seed: u8,
) {
  set_time_limit(120s)
  var show = Show(design), frames = 0
  for cable in snips { play_prank(edit show, :snip(cable)) }
  tangle(edit show, seed)
  parts = copy show.model.rig
  show.set_controls(Controls { winch: 1.0 })
  while show.is_being_laid_out() {
    expect show.model.winch == 0.0 and frames < 2 * 600
    before = copy show.model.rig
    show.advance(step_seconds)
    frames += 1
    for joint in before.joints() {
      (from, to) = (before.place(joint), show.model.rig.place(joint))
      expect distance(from, to) < 20.0 * step_seconds and to.y > min(from.y, 0.0) - 1e-9
    }

    expect_in_one_piece(show)
  }

  expect show.model.rig.poles == Show(design).model.rig.poles
  expect show.model.rig.cables == parts.cables and show.model.rig.stakes == parts.stakes
}

test "whatever touches a heap has it laid out, and whatever doesn't leaves it to rise at once" {
  var show = Show(:tower)
  play(edit show, 20)
  (pranks, is_touched) = each<(List<Prank>, Bool)>(
    ([], false),
    ([:pluck(0)], false),
    ([:tie(0, 0)], false),
    ([:press(100), :press(0)], false),
    ([:wind(1), :wind(0)], false),
    ([:haul(0, 1, 1), :let_go], true),
    ([:nudge(0)], true),
    ([:snip(0)], true),
    ([:tune(0, :to(400), false)], true),
    ([:move_stake(0, 30, 50)], true),
    ([:tie(0, 19)], true),
    ([:tie(0, 19), :snip(45)], true),
    ([:wind(20), :wind(0)], true),
    ([:wind(1), :haul(0, 1, 1), :let_go], true),
  )

  for prank in pranks {
    play_prank(edit show, prank)
    play(edit show, 1)
  }

  show.set_controls(Controls { winch: 1.0 })
  expect show.is_being_laid_out() == is_touched
  show.advance(0.5)
  expect (show.model.winch < 0.005) == is_touched
}

// Only the Big Top's heap is high enough for the press to reach.
test "a heap that the press has come down on is laid out" {
  var show = Show(:dome)
  show.set_controls(Controls { press: 1.0 })
  play(edit show, 5)
  show.set_controls(Controls { winch: 1.0 })
  expect show.is_being_laid_out()
}

test "a heap is wound as it lies if she's holding it or has the press down" {
  var show = tangled(:tripod)
  play_prank(edit show, each<Prank>(:haul(0, 1, 1), :press(9)))
  play_prank(edit show, :wind(255))
  expect not show.is_being_laid_out()
  play(edit show, 1)
  expect show.model.winch.is_near(0.2, 0.001)
}

test "once it's begun, laying out ends the same way whatever she does" {
  var show = tangled(:tripod)
  work(edit show, 1.0, 0.0, 1)
  play_prank(
    edit show,
    each<Prank>(
      :wind(0),
      :press(255),
      :haul(0, 1, 1),
      :snip(3),
      :pluck(12),
      :tie(1, 6),
      :tune(9, :to(10), true),
      :move_stake(0, -90, 0),
    ),
  )
  for _ in 0..600 {
    if not show.is_being_laid_out() { break }
    expect show.verdict() == :moving
    show.advance(step_seconds)
  }

  expect show.model.rig.poles == Show(:tripod).model.rig.poles
  expect show.model.winch == 0.0 and show.model.press_height == rafters_height
}

test "a tie doesn't stop the laying out, and the frame stays in one piece" {
  var show = tangled(each(Design.all))
  show.set_controls(Controls { winch: 1.0 })
  delay = each(0.4, 0.75, 1.1)
  show.advance(delay)
  expect show.is_being_laid_out()
  show.tie(:tip(0, :head), :stake(2))
  expect show.is_being_laid_out()
  for _ in 0..30 {
    show.advance(0.1)
    expect_in_one_piece(show)
  }

  expect show.model.winch.is_near((delay + 3.0 - 1.5) / 5.0, 0.001)
}
