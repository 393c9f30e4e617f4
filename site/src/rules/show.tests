import ./cutting { cutting_list }
import ./energy { energy }
import ./flop { try_pushing }
import ./model { Fraction, rafters_height }
import ./motion { displaced, scaled }
import ./playing {
  expect_in_one_piece, expect_standing, hardest_pull, has_shape_of, lengths, lift, play, raised,
  stake_at, tangle, tight_count, work,
}
import ./pole { End }
import ./pranks { FewPranks, Prank, play_prank }
import ./space { around, up, vector }
import ./sweep {
  expect_glides_marked_once, expect_loose_poles_marked, moves_as_a_whole, share_outside,
}

test "a frame rises however long its heap has lain, and again after it's let down" {
  var show = Show(each(Design.all))
  play(edit show, each(0, 3, 60))
  for _ in 0..3 {
    work(edit show, 1.0, 0.0, 12)
    expect_standing(show)
    show.pluck(7)
    work(edit show, 0.0, 0.0, 15)
    expect show.model.rig.height() < 0.8
    expect show.verdict() is :floppy(_)
  }
}

test "a heap rises whichever of its knobs has been lifted" {
  set_time_limit(240s)
  (design, height) =
    each((Design.dome, "4.6"), (Design.tower, "6.0"), (Design.ball, "4.2"), (Design.tripod, "3.6"))
  var show = Show(design)
  play(edit show, 10)
  lift(edit show, each(0..2 * show.model.rig.poles.size))
  work(edit show, 1.0, 0.0, 15)
  expect_standing(show)
  expect show.model.rig.height().to_fixed(1) == height
}

test "a tower that's only been wound partway and let down rises again" {
  var show = Show(:tower)
  play(edit show, 8)
  work(edit show, 0.4, 0.0, 4)
  work(edit show, 0.0, 0.0, 10)
  work(edit show, 1.0, 0.0, 15)
  expect_standing(show)
}

test "a frame that's pressed flat springs back" {
  var show = raised(each(Design.all))
  show.pluck(each(7, 14))
  work(edit show, 1.0, 1.0, each(3, 20))
  expect show.model.rig.height() < 0.45
  work(edit show, 1.0, 0.0, 9)
  expect_standing(show)
}

// Where the plate comes to rest at this setting, with the winch left as it is.
fn plate_at(edit show: Show, press: Fraction) -> F64 {
  work(edit show, show.controls.winch, press, 4)
  show.model.press_height
}

// Shortening a kind of cable makes some frames taller, and others lower.
test "the press travels evenly to 0.45 m, from 15 cm over a frame's top or its first height" {
  set_time_limit(240s)
  var show = raised(each(Design.all))
  cable = each(0..show.design.blueprint().lacings.size) * show.design.blueprint().sides
  show.tune(cable, :to(centimeters_in(0.7 * show.model.rig.cables[cable].wound_length)), true)
  play(edit show, 10)

  // The second time, the frame has been let down, so its old top mustn't be kept.
  for winch in [1.0, 0.0] {
    work(edit show, winch.clamp(0.0, 1.0), 0.0, 6)
    start = max(show.model.rig.height(), show.full_height) + 0.15
    for press in [0.01, 1.0, 0.3] {
      expected = start + (0.45 - start) * press
      expect plate_at(edit show, press.clamp(0.0, 1.0)).is_near(expected, 0.01)
    }
  }
}

test "an unchanged frame has the same press however it's swaying" {
  var show = raised(each(Design.all))
  show.pluck(show.model.rig.cables.size - 1)
  show.advance(each(0.02, 0.05, 0.1, 0.2))
  expect plate_at(edit show, 0.5).is_near((show.full_height + 0.15 + 0.45) / 2.0, 1e-9)
}

test "snipping a tripod's leg cable makes it fall and flop" {
  var show = raised(:tripod)
  show.snip(9)
  expect show.verdict() == :moving
  play(edit show, 10)
  expect show.model.rig.height() < 3.0 and show.verdict() is :floppy(_)
}

test "a flop that's found one-way while the frame sways is marked both ways at rest" {
  var show = raised(:tower)
  show.snip(15)
  while show.flops.is_empty() { show.advance(0.1) }
  expect show.flops.map(flop => flop.is_two_way) == [false]
  play(edit show, 30)
  expect show.flops.map(flop => flop.is_two_way) == [true]
}

// The average force that opposes a 2 cm push, felt every 2 mm. Being helped along counts as none.
fn opposition(model: Model, motion: [EndVectors]) -> F64 {
  levels = List.filled_by(11, slice => energy(displaced(model, motion, 0.002 * F64(slice))))
  List.filled_by(10, slice => max(levels[slice + 1] - levels[slice], 0.0)).sum() / 0.02
}

test "no arrow on a swaying frame points into real resistance" {
  set_time_limit(120s)
  (design, controls) = each(
    (Design.dome, Controls { winch: 1.0, press: 0.25 }),
    (Design.dome, Controls { winch: 1.0, press: 0.4 }),
    (Design.tower, Controls { winch: 0.6 }),
  )

  var show = raised(design), marked = 0
  show.set_controls(controls)
  for _ in 0..8 * 60 {
    show.advance(1.0 / 60.0)
    for flop in show.flops {
      marked += 1
      expect opposition(show.model, flop.motion) < 0.15
      expect not flop.is_two_way or opposition(show.model, scaled(flop.motion, -1.0)) < 0.15
    }
  }

  expect marked > 0
}

fn expect_at_least_three_ways(show: Show) { expect show.verdict() is :floppy(ways) and ways >= 3 }

test "the tower's heap can flop however long it has lain" {
  var show = Show(:tower)
  play(edit show, each(15, 30, 120))
  expect_at_least_three_ways(show)
}

test "the tower's heap can flop with a cable snipped" {
  var show = Show(:tower)
  show.snip(each(0, 7, 14))
  play(edit show, 30)
  expect_at_least_three_ways(show)
}

test "the tower's heap can flop when it's cut from its stakes" {
  var show = Show(:tower)
  for _ in 0..6 { show.snip(0) }
  expect show.model.rig.cables.all(cable => cable.to is not :stake(_))
  play(edit show, 30)
  expect_at_least_three_ways(show)
}

test "the ball's heap isn't called firm for even a moment" {
  var show = Show(:ball)
  for _ in 0..20 * 60 {
    show.advance(1.0 / 60.0)
    expect show.verdict() != :firm
  }
}

test "a heap's slides and its turn don't count twice" {
  (design, ways) = each((Design.tripod, 3), (Design.dome, 24))
  var show = Show(design)
  play(edit show, 30)
  expect show.verdict() == :floppy(ways)
}

test "a pole that's free to move by itself in a leaning heap is marked" {
  var show = Show(:tower)
  show.snip(42)
  work(edit show, 0.2, 0.0, 30)
  expect_loose_poles_marked(show.model, show.flops)
}

// Each is marked, or is mostly a blend of those that are.
fn expect_found_flops_marked(show: Show) {
  marked = show.flops.map(flop => flop.motion)
  expect find_flops(show.model).all(flop => share_outside(flop.motion, marked) <= 0.5)
}

test "a new way to flop is marked, though there are as many old ones" {
  var show = Show(:ball)
  show.snip(15)
  work(edit show, 0.7, 0.0, 30)
  show.advance(0.5)
  expect_found_flops_marked(show)
}

fn expect_soft_flops_marked(show: Show) {
  marked = show.flops.map(flop => flop.motion)
  expect soft_flops(show.model).all(flop => share_outside(flop.motion, marked) < 0.25)
}

test "a change of shape gets arrows if it's a blend of the ways just found, but not of the old ones" {
  var show = Show(:tower)
  show.snip(32)
  show.set_controls(Controls { winch: 0.2 })
  for _ in 0..60 {
    show.advance(0.5)
    if show.verdict() != :moving { expect_soft_flops_marked(show) }
  }
}

test "a standing ball that's cut from its stakes has a change of shape, two slides and a turn" {
  var show = raised(:ball)
  for cable in [15, 12, 5, 4, 3, 2, 1, 0] { show.snip(cable) }
  play(edit show, 30)
  expect show.model.rig.height().to_fixed(1) == "4.3" and show.verdict() == :floppy(4)

  // A turn is only exact where the frame stood when it was found, and this ends with a search.
  show.advance(0.5)
  expect show.flops.map(flop => moves_as_a_whole(show.model, flop.motion))
    == [false, true, true, true]
}

test "a new cable is snug" {
  var show = raised(:tripod)
  show.tie(:stake(0), :tip(0, :head))
  expect show.model.tension(show.model.rig.cables[15]).is_near(60.0, 1.0)
  expect show.tie(:stake(9), :stake(0)) fails Refusal.no_such_joint
}

test "a cable that's tied before the winch is fully wound is looser, and is cut the same way" {
  var show = Show(:tripod)
  work(edit show, each<Fraction>(0.0, 0.5, 0.9), 0.0, 12)
  show.tie(:stake(0), :tip(0, :head))
  cable = show.model.rig.cables[15]
  span = show.model.rig.span(cable)
  expect cable.rest_length(1.0).is_near(span - 0.04, 1e-9)
  expect show.model.tension(cable) < 25.0
}

test "a cable of hers doesn't keep the Big Top from coming down, or from rising again" {
  set_time_limit(120s)
  var show = raised(:dome)
  play(edit show, 3)
  show.tie(:tip(0, :foot), :tip(3, :foot))
  expect show.model.rig.cables[72].wound_length.to_fixed(2) == "7.34"
  work(edit show, 0.0, 0.0, 15)
  expect show.model.rig.height() < 0.5 and tight_count(show) == 0
  show.set_controls(Controls { winch: 1.0 })
  expect show.is_being_laid_out()
  play(edit show, 15)
  expect show.model.rig.height().to_fixed(1) == "4.6" and tight_count(show) == 73
  expect show.model.rig.cables[72].wound_length.to_fixed(2) == "7.34"
}

test "a mended cable starts snug, and is taken in at 0.5 m a second until it's as it came" {
  var show = raised(:tower)
  own = copy show.model.rig.cables[15]
  show.snip(15)
  play(edit show, 10)
  expect show.model.rig.height().to_fixed(1) == "5.4"
  show.tie(:tip(0, :head), :tip(3, :foot))
  span = show.model.rig.span(own)
  expect show.model.rig.cables[44].rest_length(1.0).is_near(span - 0.04, 1e-9)
  play(edit show, 1)
  expect show.model.rig.cables[44].rest_length(1.0).is_near(span - 0.54, 0.001)
  play(edit show, 14)
  expect show.model.rig.cables[44] == own and show.is_as_it_came()
  expect show.model.tension(own).is_near(212.0, 3.0)
  expect_standing(show)
}

fn snip_and_mend(edit show: Show, index: Int, delay: F64) {
  own = copy show.model.rig.cables[index]
  show.snip(index)
  show.advance(delay)
  show.tie(own.to, own.from)
}

test "any one cable of a standing frame that's snipped and mended brings back its proper shape" {
  set_time_limit(240s)
  var show = raised(each(Design.all))
  proper = copy show
  snip_and_mend(edit show, each(0..show.model.rig.cables.size), 10.0)
  play(edit show, 20)
  expect_standing(show)
  expect has_shape_of(show, proper.model, 0.05)
}

// Each kind of cable is tried all through the fall, with the sides of the frame taking turns.
test "however soon a cable is mended, the frame has its proper shape 40 s later" {
  set_time_limit(240s)
  proper = raised(each(Design.all))
  blueprint = proper.design.blueprint()
  for lacing in 0..blueprint.lacings.size {
    for turn, delay in [0.0, 0.3, 0.6, 1.0, 1.5, 2.0, 3.0, 5.0] {
      var show = copy proper
      snip_and_mend(edit show, lacing * blueprint.sides + turn % blueprint.sides, delay)
      play(edit show, 40)
      expect_standing(show)
      expect has_shape_of(show, proper.model, 0.05)
    }
  }
}

fn quickly_mended() -> Show {
  var show = raised(:tripod)
  snip_and_mend(edit show, 9, 2.0)
  show
}

// The settings that the winch's control has in the next 40 s, without repeats.
fn winch_settings(edit show: Show) -> List<F64> {
  var settings: List<F64> = [show.controls.winch]
  for _ in 0..400 {
    show.advance(0.1)
    if settings.last() != show.controls.winch { settings.push(show.controls.winch) }
  }

  settings
}

test "a frame that locks after a mend is let right down and wound again, just once" {
  var show = quickly_mended()
  settings = winch_settings(edit show)
  lowest = settings.find(0.0) else panic("it's let right down")
  expect settings[..=lowest] == settings[..=lowest].sorted().reversed()
  expect settings[lowest..] == settings[lowest..].sorted() and settings.last() == 1.0
  expect show.rescue == :off
}

test "the winch is left alone after a mend that brings the frame back by itself" {
  var show = raised(:tripod)
  snip_and_mend(edit show, 9, each(0.0, 0.5, 10.0))
  expect winch_settings(edit show) == [1.0]
}

test "a frame that locks is left alone if it had other changes, or wasn't standing" {
  var show = raised(:tripod)
  own = copy show.model.rig.cables[9]
  show.snip(9)
  play(edit show, 2)
  match each("two cables", "tuned", "locked already") {
    "two cables" => snip_and_mend(edit show, 0, 0.0)
    "tuned" => show.tune(0, :to(390), false)
    else => {
      show.tie(own.from, own.to)
      show.call_off_rescue()
      play(edit show, 15)
      show.snip(14)
    }
  }

  show.tie(own.from, own.to)
  expect winch_settings(edit show) == [1.0] and show.model.rig.height() < 1.0
}

test "whatever she does, and whenever, the winch is hers from then on" (prank: Prank, tenths: u8) {
  set_time_limit(120s)
  var show = quickly_mended()
  for _ in 0..tenths { show.advance(0.1) }
  before = copy show
  play_prank(edit show, prank)

  // Another mend may be rescued in its turn.
  if prank is :mend(_) or show == before { return }
  expect not show.is_being_rescued() and winch_settings(edit show).size == 1
}

test "a tuned cable goes to its length at 0.5 m a second, while the frame is said to be settling" {
  var show = raised(:tripod)
  first = lengths(show)[9]
  length = each<Centimeters>(300, 1500)
  goal = F64(length) / 100.0
  show.tune(9, :to(length), false)
  for tenth in 1..((goal - first).abs() * 20.0).to_int_clamped() {
    show.advance(0.1)
    gone = (show.model.rig.cables[9].rest_length(1.0) - first).abs()
    expect gone.is_near(0.05 * F64(tenth), 0.001) and show.verdict() == :moving
  }

  play(edit show, 10)
  expect show.model.rig.cables[9].rest_length(1.0) == goal and show.verdict() != :moving
}

test "a cable that's tuned short lies slack in the heap, which is laid out and rises as it's tuned" {
  var show = Show(:tripod)
  play(edit show, 10)
  show.tune(9, :to(10), false)
  play(edit show, 10)
  expect tight_count(show) == 0
  show.tune(9, :to(300), false)
  play(edit show, 10)
  show.set_controls(Controls { winch: 1.0 })
  expect show.is_being_laid_out()
  play(edit show, 15)
  expect show.model.rig.height().to_fixed(1) == "3.8" and hardest_pull(show).is_near(510.0, 3.0)
}

test "a tripod that's tuned low comes down slack, and stands again as it did" {
  var show = raised(:tripod)
  show.tune(9, :to(300), true)
  show.tune(12, :to(360), true)
  for _ in 0..2 {
    work(edit show, 1.0, 0.0, 15)
    expect show.model.rig.height().to_fixed(1) == "3.0" and tight_count(show) == 15
    expect hardest_pull(show).is_near(199.0, 3.0)
    work(edit show, 0.0, 0.0, 15)
    expect tight_count(show) == 0
  }
}

test "a stake that's moved pulls on the frame, by cables that keep their lengths" {
  var show = raised(:tripod)
  before = copy show
  (radius, pull, tight) = each((5.1, 442.0, 15), (4.85, 280.0, 15), (3.6, 0.0, 11))
  stake_at(edit show, radius)
  expect show.verdict() == :moving
  play(edit show, 20)
  expect show.model.tension(show.model.rig.cables[0]).is_near(pull, 5.0)
  expect tight_count(show) == tight and lengths(show) == lengths(before)
}

test "laying out leaves a stake where she put it, with its cables slack" {
  var show = Show(:tower)
  play(edit show, 10)
  radius = each(3.4, 5.7)
  stake_at(edit show, radius)
  show.set_controls(Controls { winch: 1.0 })
  expect show.is_being_laid_out()
  while show.is_being_laid_out() { show.advance(step_seconds) }
  expect hardest_pull(show) == 0.0
  play(edit show, 20)
  expect show.model.rig.stakes[0].xz().length().is_near(radius, 1e-9)
  expect radius != 3.4 or (show.model.rig.height().to_fixed(1), tight_count(show)) == ("6.0", 41)
}

test "a cable that's tied or mended while a stake is away is slack in the heap, wherever it goes" {
  var show = Show(:tripod)
  own = copy show.model.rig.cables[0]
  show.snip(0)
  stake_at(edit show, each(-5.8, 0.0, 5.8))
  show.tie(own.to, own.from)
  show.tie(:stake(0), :stake(1))
  for radius in [5.8, -5.8] {
    expect hardest_pull(show) == 0.0
    stake_at(edit show, radius)
  }

  show.move_stake(0, show.first_holes()[0])
  expect hardest_pull(show) == 0.0 and Cable { ..show.model.rig.cables[14], excess: 0.0 } == own
}

test "a stake that's moved and put back leaves every cable just as it was" (
  design: Design,
  pranks: FewPranks,
  x: i8,
  z: i8,
) {
  var show = Show(design)
  for prank in pranks { play_prank(edit show, prank) }
  before = copy show.model.rig
  play_prank(edit show, :move_stake(0, x, z))
  expect cutting_list(show.model.rig) == cutting_list(before)
  show.move_stake(0, before.stakes[0])
  expect show.model.rig == before
}

test "stakes can share a place, even with a cable between them" {
  var show = raised(:tripod)
  is_tied_first = each(true, false)
  if is_tied_first { show.tie(:stake(0), :stake(1)) }
  for stake in 0..3 { show.move_stake(stake, vector(0.0, 0.0, 0.0)) }
  if not is_tied_first { show.tie(:stake(0), :stake(1)) }
  play(edit show, 30)
  expect_in_one_piece(show)
  expect show.model.tension(show.model.rig.cables[15]) == 0.0 and show.verdict() is :floppy(_)
}

test "a stake that's flung to and fro across the ring doesn't throw a pole out of it" {
  set_time_limit(120s)
  var show = raised(each(Design.all))
  frames = each(1, 6, 30)
  for fling in 0..20 {
    show.move_stake(0, around(9.0, 240.0 + 170.0 * F64(fling), 0.0))
    for _ in 0..frames {
      show.advance(1.0 / 60.0)
      expect_in_one_piece(show)
    }
  }
}

// Where a joint goes when the frame is turned by this many sides.
fn turned(joint: Joint, by: Int, sides: Int) -> Joint {
  match joint {
    :tip(pole, end) => :tip(pole - pole % sides + (pole + by) % sides, end)
    :stake(stake) => :stake((stake + by) % sides)
  }
}

test "the cables that match are those that repeat round the frame, whichever have been snipped" (
  design: Design,
  pranks: FewPranks,
  choice: u8,
) {
  var show = Show(design)
  (fresh, sides) = (copy show.model.rig, if design == :dome { 6 } else { 3 })
  for prank in pranks {
    if prank is :snip(_) | :tie(_, _) | :mend(_) { play_prank(edit show, prank) }
  }

  before = copy show.model.rig
  chosen = before.cables[Int(choice) % before.cables.size]
  is_own = fresh.cables.any(cable => cable.joins(chosen.from, chosen.to))
  repeats = List.filled_by(if is_own { sides } else { 1 }, by => {
    (turned(chosen.from, by, sides), turned(chosen.to, by, sides))
  })

  show.tune(Int(choice) % before.cables.size, :to(777), true)
  expect lengths(show) == before.cables.map(cable => {
    if repeats.any(((a, b)) => cable.joins(a, b)) { 7.77 } else { cable.wound_length }
  })

  show.tune(Int(choice) % before.cables.size, :as_it_came, true)
  expect if is_own {
    lengths(show) == before.cables.map(cable => cable.wound_length)
  } else {
    lengths(show).has(7.77)
  }
}

test "a tuning that changes nothing leaves the flops marked, and isn't a touch" {
  var show = Show(:tripod)
  play(edit show, 6)
  before = copy show
  expect not show.tune(9, :as_it_came, true) and show == before
}

test "a tie that's refused leaves the flops marked" {
  var show = Show(:tripod)
  play(edit show, 6)
  expect show.tie(:stake(0), :tip(0, :foot)) fails Refusal.already_joined
  expect show.tie(:stake(0), :stake(0)) fails Refusal.same_joint
  expect show.verdict() == :floppy(3)
}

test "a pluck at the top of the tower is felt at the bottom, a moment later" {
  var plucked = raised(:tower)
  var quiet = copy plucked
  plucked.pluck(44)
  low = plucked.model.rig.cables[9]
  var differences = List<F64>()
  for _ in 0..40 {
    plucked.advance(0.005)
    quiet.advance(0.005)
    differences.push((plucked.model.tension(low) - quiet.model.tension(low)).abs())
  }

  expect differences[0] < 0.01 and differences.any(difference => difference > 3.0)
}

test "a pluck jerks a cable's ends toward each other" {
  var show = raised(:tripod)
  cable = show.model.rig.cables[12]
  show.pluck(12)
  rig = show.model.rig
  along = (rig.place(cable.to) - rig.place(cable.from)).normalize_or_zero()
  expect rig.velocity(cable.from).dot(along) > 2.5 and rig.velocity(cable.to).dot(along) < -2.5
}

test "plucking a slack cable does nothing" {
  var show = Show(:ball)
  show.pluck(9)
  expect show == Show(:ball)
}

test "a nudge sends the frame along the flop that was chosen" {
  var show = Show(:dome)
  play(edit show, 10)
  before = copy show

  // The first three flops are the first mast's. This one slides the second mast along its length.
  show.nudge(3)
  play(edit show, 1)
  moved = List.filled_by(2, i => show.model.rig.poles[i].middle - before.model.rig.poles[i].middle)
  expect moved[0].length() < 1e-6 and moved[1].dot(before.flops[3].motion[1].head) > 0.1
}

test "a nudge slides or turns the whole of the tower's heap" {
  var show = Show(:tower)
  play(edit show, 30)
  (way, before) = (each(0, 1, 2), copy show.model.rig)
  show.nudge(show.flops.size - 3 + way)
  show.advance(0.1)
  for index, pole in before.poles {
    for end in End.all {
      moved = show.model.rig.poles[index].place(end) - pole.place(end)
      round_the_ring = up.cross(pole.place(end)).normalize_or_zero()
      expected = [vector(1.0, 0.0, 0.0), vector(0.0, 0.0, 1.0), round_the_ring][way]
      expect moved.dot(expected) > max(0.1, 0.9 * moved.length())
    }
  }
}

test "a frame whose winch is eased off isn't called firm for even a moment once it can turn" {
  set_time_limit(120s)
  var show = raised(each(Design.tower, Design.ball, Design.tripod))
  var loose_moments = 0
  for notch in reverse 7000..10000 {
    show.set_controls(Controls { winch: F64(notch) / 10000.0 })
    show.advance(1.0 / 60.0)
    turn = show.model.rig.poles.map(pole => EndVectors {
      foot: up.cross(pole.place(:foot)),
      head: up.cross(pole.place(:head)),
    })

    if show.verdict() == :moving or try_pushing(show.model, turn) is none { continue }
    loose_moments += 1
    expect show.verdict() is :floppy(_)
  }

  expect loose_moments > 0
}

test "no rough play stretches a pole or throws it out of the ring" (
  design: Design,
  pranks: List<Prank>,
) {
  set_time_limit(120s)
  var show = Show(design)
  for prank in pranks {
    play_prank(edit show, prank)
    show.advance(0.5)
    expect_in_one_piece(show)
  }
}

fn expect_flops_marked(show: Show) {
  expect_glides_marked_once(show.model, show.flops)
  expect_loose_poles_marked(show.model, show.flops)
  expect_found_flops_marked(show)
  expect_soft_flops_marked(show)
}

// Each half second of calm ends with a search.
fn expect_flops_marked_while_calm(edit show: Show, seconds: Int) {
  for _ in 0..seconds * 2 {
    show.advance(0.5)
    if show.verdict() != :moving { expect_flops_marked(show) }
  }
}

test "whichever cable a heap loses, its flops are marked, and only once" {
  set_time_limit(240s)
  var show = Show(each(Design.all))
  show.snip(each(0..show.model.rig.cables.size))
  play(edit show, 30)
  show.advance(0.5)
  expect_at_least_three_ways(show)
  expect_flops_marked(show)
}

test "whatever is done to a frame, the flops that it has left are marked, and only once" (
  design: Design,
  cut_tethers: u32,
  pranks: FewPranks,
) {
  set_time_limit(240s)
  var show = Show(design)
  for index, cable in reverse Show(design).model.rig.cables {
    if cable.to is :stake(_) and (cut_tethers >> index) % 2 == 1 { show.snip(index) }
  }

  for prank in pranks {
    play_prank(edit show, prank)
    play(edit show, 2)
    show.hold(none)
    expect_flops_marked_while_calm(edit show, 6)
  }
}

// The button and the key set the winch in one go, and the crank and the slider a notch at a time.
type Notches = Int where 1 <= it <= 50

test "whatever was done to it, a frame that's put back as it came stands 15 s after it's wound" (
  design: Design,
  pranks: FewPranks,
  pause: u8,
  notches: Notches,
) {
  set_time_limit(240s)
  var show = Show(design)
  for prank in pranks {
    if prank is :snip(_) { continue }
    play(edit show, 2)
    play_prank(edit show, prank)
  }

  play(edit show, 2)
  for index, cable in reverse copy show.model.rig.cables {
    if show.first_cable(cable.from, cable.to) is none { show.snip(index) }
  }

  for index in 0..show.model.rig.cables.size { show.tune(index, :as_it_came, false) }
  for index, hole in Show(design).first_holes() { show.move_stake(index, hole) }
  if show.model.grip is not none { show.hold(none) }
  show.set_controls(Controls {})
  while show.model.winch > 0.0 { show.advance(0.1) }
  for _ in 0..pause / 4 { show.advance(0.1) }
  for tenth in 1..=150 {
    show.set_controls(Controls { winch: min(F64(tenth) / F64(notches), 1.0) })
    show.advance(0.1)
  }

  expect_standing(show)
}

test "a frame that's wound while its cables are far from as they came still stands within 15 s" {
  set_time_limit(120s)
  var show = Show(each(Design.all))
  last = show.model.rig.cables.size - 1
  show.tune(last, :to(each<Centimeters>(10, 1500)), true)
  play(edit show, 30)
  show.tune(last, :as_it_came, true)
  work(edit show, 1.0, 0.0, 15)
  expect_standing(show)
}

test "laying out doesn't hurry the cables of a frame that she has changed" {
  var show = Show(:tripod)
  show.tune(9, :to(1500), false)
  work(edit show, 1.0, 0.0, 2)
  expect show.model.rig.cables[9].rest_length(1.0).is_near(4.52, 0.01)
}

test "laying out only hurries the cables if every stake is in its first hole" {
  var show = Show(:tripod)
  show.tune(9, :to(1500), false)
  play(edit show, 30)
  show.tune(9, :as_it_came, false)
  stake_at(edit show, 5.1)
  is_put_back = each(true, false)
  if is_put_back { show.move_stake(0, show.first_holes()[0]) }
  work(edit show, 1.0, 0.0, 2)
  expect show.model.rig.cables[9].rest_length(1.0)
    .is_near(if is_put_back { 3.52 } else { 14.0 }, 0.01)
}

// The gauge still reads 0% at the second setting.
test "whatever was done to it, every cable is slack in a heap that's just been laid out" (
  design: Design,
  pranks: FewPranks,
  is_right_down: Bool,
) {
  set_time_limit(240s)
  var show = raised(design)
  for prank in pranks {
    play_prank(edit show, prank)
    play(edit show, 1)
  }

  work(edit show, if is_right_down { 0.0 } else { 0.0049 }, 0.0, 7)
  lift(edit show, 0)
  show.set_controls(Controls { winch: 1.0 })
  expect show.is_being_laid_out()
  while show.is_being_laid_out() { show.advance(step_seconds) }
  expect show.model.rig.cables.all(cable => show.model.tension(cable) == 0.0)
}

fn tangled(design: Design) -> Show {
  var show = Show(design)
  tangle(edit show, 1)
  show
}

test "a heap is laid out smoothly within 2 s, with the parts that it has, while the winch waits" (
  design: Design,
  snips: List<u8>,
  seed: u8,
) {
  set_time_limit(120s)
  var show = Show(design), frames = 0
  for cable in snips { play_prank(edit show, :snip(cable)) }
  tangle(edit show, seed)
  parts = copy show.model.rig
  show.set_controls(Controls { winch: 1.0 })
  while show.is_being_laid_out() {
    expect show.model.winch == 0.0 and frames < 2 * 600
    before = copy show.model.rig
    show.advance(step_seconds)
    frames += 1
    for joint in before.joints() {
      (from, to) = (before.place(joint), show.model.rig.place(joint))
      expect distance(from, to) < 20.0 * step_seconds and to.y > min(from.y, 0.0) - 1e-9
    }

    expect_in_one_piece(show)
  }

  expect show.model.rig.poles == Show(design).model.rig.poles
  expect show.model.rig.cables == parts.cables and show.model.rig.stakes == parts.stakes
}

test "whatever touches a heap has it laid out, and whatever doesn't leaves it to rise at once" {
  var show = Show(:tower)
  play(edit show, 20)
  (pranks, is_touched) = each<(List<Prank>, Bool)>(
    ([], false),
    ([:pluck(0)], false),
    ([:tie(0, 0)], false),
    ([:press(100), :press(0)], false),
    ([:wind(1), :wind(0)], false),
    ([:haul(0, 1, 1), :let_go], true),
    ([:nudge(0)], true),
    ([:snip(0)], true),
    ([:tune(0, :to(400), false)], true),
    ([:move_stake(0, 30, 50)], true),
    ([:tie(0, 19)], true),
    ([:tie(0, 19), :snip(45)], true),
    ([:wind(20), :wind(0)], true),
    ([:wind(1), :haul(0, 1, 1), :let_go], true),
  )

  for prank in pranks {
    play_prank(edit show, prank)
    play(edit show, 1)
  }

  show.set_controls(Controls { winch: 1.0 })
  expect show.is_being_laid_out() == is_touched
  show.advance(0.5)
  expect (show.model.winch < 0.005) == is_touched
}

// Only the Big Top's heap is high enough for the press to reach.
test "a heap that the press has come down on is laid out" {
  var show = Show(:dome)
  show.set_controls(Controls { press: 1.0 })
  play(edit show, 5)
  show.set_controls(Controls { winch: 1.0 })
  expect show.is_being_laid_out()
}

test "a heap is wound as it lies if she's holding it or has the press down" {
  var show = tangled(:tripod)
  play_prank(edit show, each<Prank>(:haul(0, 1, 1), :press(9)))
  play_prank(edit show, :wind(255))
  expect not show.is_being_laid_out()
  play(edit show, 1)
  expect show.model.winch.is_near(0.2, 0.001)
}

test "once it's begun, laying out ends the same way whatever she does" {
  var show = tangled(:tripod)
  work(edit show, 1.0, 0.0, 1)
  play_prank(
    edit show,
    each<Prank>(
      :wind(0),
      :press(255),
      :haul(0, 1, 1),
      :snip(3),
      :pluck(12),
      :tie(1, 6),
      :tune(9, :to(10), true),
      :move_stake(0, -90, 0),
    ),
  )
  for _ in 0..600 {
    if not show.is_being_laid_out() { break }
    expect show.verdict() == :moving
    show.advance(step_seconds)
  }

  expect show.model.rig.poles == Show(:tripod).model.rig.poles
  expect show.model.winch == 0.0 and show.model.press_height == rafters_height
}

test "a tie doesn't stop the laying out, and the frame stays in one piece" {
  var show = tangled(each(Design.all))
  show.set_controls(Controls { winch: 1.0 })
  delay = each(0.4, 0.75, 1.1)
  show.advance(delay)
  expect show.is_being_laid_out()
  show.tie(:tip(0, :head), :stake(2))
  expect show.is_being_laid_out()
  for _ in 0..30 {
    show.advance(0.1)
    expect_in_one_piece(show)
  }

  expect show.model.winch.is_near((delay + 3.0 - 1.5) / 5.0, 0.001)
}

test "a frame with every possible cable can be squashed, and calms down" {
  var show = raised(:dome)
  joints = show.model.rig.joints()
  for a in joints {
    for b in joints {
      show.tie(a, b) catch _ {}
    }
  }

  expect show.model.rig.cables.size == 30 * 29 / 2
  work(edit show, 1.0, 1.0, 3)
  expect_in_one_piece(show)
  work(edit show, 1.0, 0.0, 12)
  expect_in_one_piece(show)
  expect show.verdict() == :firm
}

test "a frame with every possible cable stays in one piece when they're all tuned to a limit" {
  set_time_limit(240s)
  var show = raised(each(Design.dome, Design.tripod))
  for a in show.model.rig.joints() {
    for b in show.model.rig.joints() {
      show.tie(a, b) catch _ {}
    }
  }

  length = each<Centimeters>(10, 1500)
  for index in 0..show.model.rig.cables.size { show.tune(index, :to(length), false) }
  for _ in 0..30 {
    show.advance(1.0)
    expect_in_one_piece(show)
  }

  work(edit show, 0.0, 0.0, 6)
  show.set_controls(Controls { winch: 1.0 })
  while show.is_being_laid_out() { show.advance(step_seconds) }
  expect hardest_pull(show) == 0.0
}
