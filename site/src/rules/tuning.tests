import ./cable { Joint }
import ./designs { Design }
import ./machinery { Controls }
import ./playing { hardest_pull, lengths, play, raised, tight_count, work }
import ./pranks { FewPranks, play_prank }
import ./show { Show }

// Tuning a cable, with or without those that match it.

test "a tuned cable goes to its length at 0.5 m a second, while the frame is said to be settling" {
  var show = raised(:tripod)
  first = lengths(show)[9]
  length = each<Centimeters>(300, 1500)
  goal = F64(length) / 100.0
  show.tune(9, :to(length), false)
  for tenth in 1..((goal - first).abs() * 20.0).to_int_clamped() {
    show.advance(0.1)
    gone = (show.model.rig.cables[9].rest_length(1.0) - first).abs()
    expect gone.is_near(0.05 * F64(tenth), 0.001) and show.verdict() == :moving
  }

  play(edit show, 10)
  expect show.model.rig.cables[9].rest_length(1.0) == goal and show.verdict() != :moving
}

test "a cable that's tuned short lies slack in the heap, which is laid out and rises as it's tuned" {
  var show = Show(:tripod)
  play(edit show, 10)
  show.tune(9, :to(10), false)
  play(edit show, 10)
  expect tight_count(show) == 0
  show.tune(9, :to(300), false)
  play(edit show, 10)
  show.set_controls(Controls { winch: 1.0 })
  expect show.is_being_laid_out()
  play(edit show, 15)
  expect show.model.rig.height().to_fixed(1) == "3.8" and hardest_pull(show).is_near(510.0, 3.0)
}

test "a tripod that's tuned low comes down slack, and stands again as it did" {
  var show = raised(:tripod)
  show.tune(9, :to(300), true)
  show.tune(12, :to(360), true)
  for _ in 0..2 {
    work(edit show, 1.0, 0.0, 15)
    expect show.model.rig.height().to_fixed(1) == "3.0" and tight_count(show) == 15
    expect hardest_pull(show).is_near(199.0, 3.0)
    work(edit show, 0.0, 0.0, 15)
    expect tight_count(show) == 0
  }
}

// Where a joint goes when the frame is turned by this many sides.
fn turned(joint: Joint, by: Int, sides: Int) -> Joint {
  match joint {
    :tip(pole, end) => :tip(pole - pole % sides + (pole + by) % sides, end)
    :stake(stake) => :stake((stake + by) % sides)
  }
}

test "the cables that match are those that repeat round the frame, whichever have been snipped" (
  design: Design,
  pranks: FewPranks,
  choice: u8,
) {
  var show = Show(design)
  (fresh, sides) = (copy show.model.rig, if design == :dome { 6 } else { 3 })
  for prank in pranks {
    if prank is :snip(_) | :tie(_, _) | :mend(_) { play_prank(edit show, prank) }
  }

  before = copy show.model.rig
  chosen = before.cables[Int(choice) % before.cables.size]
  is_own = fresh.cables.any(cable => cable.joins(chosen.from, chosen.to))
  repeats = List.filled_by(if is_own { sides } else { 1 }, by => {
    (turned(chosen.from, by, sides), turned(chosen.to, by, sides))
  })

  show.tune(Int(choice) % before.cables.size, :to(777), true)
  expect lengths(show) == before.cables.map(cable => {
    if repeats.any(((a, b)) => cable.joins(a, b)) { 7.77 } else { cable.wound_length }
  })

  show.tune(Int(choice) % before.cables.size, :as_it_came, true)
  expect if is_own {
    lengths(show) == before.cables.map(cable => cable.wound_length)
  } else {
    lengths(show).has(7.77)
  }
}

test "a tuning that changes nothing leaves the flops marked, and isn't a touch" {
  var show = Show(:tripod)
  play(edit show, 6)
  before = copy show
  expect not show.tune(9, :as_it_came, true) and show == before
}
