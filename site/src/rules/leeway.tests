import ./cable { Cable }
import ./designs { Design }
import ./rig { Rig }
import ./samples { Tether, level_pole, pole_between, run, standing, tethered_pole, without }
import ./space { around }
import ./survey { find_flops, gliding_flops }
import ./sweep { expect_glides_marked_once }

test "a pole at the end of a slanting tether glides two ways freely, and a third only toward it" {
  flops = gliding_flops(tethered_pole([Tether { end: :head, degrees: 40.0 }]))
  expect flops.map(flop => flop.is_two_way) == [true, true, false]
  toward_stake = flops.map(flop => flop.motion[0].head.dot(around(1.0, 40.0, 0.0)))
  expect toward_stake[0].abs() < 1e-9 and toward_stake[1].abs() < 1e-9 and toward_stake[2] > 0.5
}

test "a pole whose head is pinned between two taut tethers only turns about it" {
  tethers = [40.0, 220.0].map(degrees => Tether { end: :head, degrees, slack: -0.05 })
  flops = gliding_flops(tethered_pole(tethers))
  expect flops.size == 1 and flops[0].is_two_way and flops[0].motion[0].head.length() < 1e-9
}

test "a pole whose ends are both pulled toward a stake that's between them turns about the stake" {
  var rig = Rig(level_pole(0.0).rig.poles, [vector(0.5, 0.055, 0.0)])
  rig.tie(Cable { from: :tip(0, :foot), to: :stake(0), wound_length: 1.4 })
  rig.tie(Cable { from: :tip(0, :head), to: :stake(0), wound_length: 0.4 })
  flops = gliding_flops(Model { rig })
  expect flops.size == 1 and flops[0].motion[0].foot == flops[0].motion[0].head * -3.0
}

test "a pole with 6 mm of play between two tethers has a third glide, which slants across it" {
  model = tethered_pole([
    Tether { end: :foot, degrees: 0.0 },
    Tether { end: :foot, degrees: 185.0, slack: 0.006 },
  ])

  expect gliding_flops(model).size == 3
  expect_glides_marked_once(model, gliding_flops(model))
}

test "a pole with just 2 cm to go, toward where two of its tethers come tight, slides that way" {
  model = tethered_pole([
    Tether { end: :head, degrees: 185.0, slack: 0.004 },
    Tether { end: :head, degrees: 259.0 },
    Tether { end: :head, degrees: 37.0, slack: 0.007 },
  ])

  expect gliding_flops(model).any(flop => flop.motion[0].foot == flop.motion[0].head)
  expect_glides_marked_once(model, gliding_flops(model))
}

test "a narrow gap between three tethers is found, though it bends toward a way that's marked" {
  model = tethered_pole([
    Tether { end: :head, degrees: 298.0 },
    Tether { end: :foot, degrees: 173.0, slack: 0.005 },
    Tether { end: :head, degrees: 57.0, slack: 0.013 },
  ])

  expect gliding_flops(model).size >= 2
  expect_glides_marked_once(model, gliding_flops(model))
}

test "a pole with both ends on the curb glides round the ring, or away from the curb" {
  pole = pole_between(around(5.945, 10.0, 0.055), around(5.945, 70.0, 0.055))
  model = Model { rig: Rig([pole], []) }
  flops = gliding_flops(model)
  expect flops.map(flop => flop.is_two_way) == [true, false, false]
  expect End.all.all(end => flops[0].motion[0].at(end).dot(pole.place(end)).abs() < 1e-9)
  expect_glides_marked_once(model, flops)
}

test "a heap that's between a tether and the curb has the whole of its wide fan of glides marked" {
  poles = [
    pole_between(vector(2.1332, 0.055, 0.0025), vector(-1.1138, 0.184, -3.7657)),
    pole_between(vector(-1.689, 0.055, -0.1932), vector(-0.7451, 0.055, -5.0787)),
    pole_between(vector(-1.3239, 0.055, -1.5044), vector(1.1205, 0.055, -5.8385)),
  ]

  var rig = Rig(poles, [vector(2.3, 0.02, -3.9837)])
  rig.tie(Cable { from: :tip(0, :foot), to: :stake(0), wound_length: 3.9897 })
  expect gliding_flops(Model { rig }).size == 3
  expect_glides_marked_once(Model { rig }, gliding_flops(Model { rig }))
}

test "a standing frame that's only staked by one foot turns about it, which counts once" {
  model = without(standing(:ball), [1, 2, 4, 5])
  flops = find_flops(model)
  expect flops.size == 1 and flops[0].motion[0].foot.length() < 1e-9
}

type Millimeters = Int where 0 <= it <= 22
type DrawnTethers = List<(End, u8, Millimeters)> where it.size <= 8

test "however a pole is tethered, the glides that it has left are found" (drawn: DrawnTethers) {
  model = tethered_pole(drawn.map(((end, turn, slack)) => Tether {
    end,
    degrees: F64(turn) * 37.0,
    slack: F64(slack) / 1000.0,
  }))

  expect_glides_marked_once(model, gliding_flops(model))
}

test "as the winch takes up the slack in whichever tethers are left, the last glides are found" {
  set_time_limit(240s)
  var model = each(Design.tripod, Design.ball).blueprint().heap()
  cut_tethers = each(0..64)
  for tether in reverse 0..6 {
    if (cut_tethers >> tether) % 2 == 1 { model.rig.snip(tether) }
  }

  for notch in 1..=25 {
    model.winch = F64(notch) / 25.0
    run(edit model, 2.0)
    expect_glides_marked_once(model, find_flops(model))
  }
}
