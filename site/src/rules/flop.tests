import ./samples { Tether, hanging_pole, level_pole, pole_between, resistance, run, tethered_pole }
import ./space { Vector, up, vector }

const east = vector(1.0, 0.0, 0.0)

fn sliding(direction: Vector) -> Motion { [EndVectors { foot: direction, head: direction }] }

test "a pole on the ground slides freely, but resists being lifted or buried" {
  model = level_pole(0.0)
  expect resistance(model, sliding(east)) == 0.0
  expect resistance(model, sliding(up)).is_near(9.8, 1e-6)
  expect try_pushing(model, sliding(east)) == Flop { motion: sliding(east), is_two_way: true }
  expect try_pushing(model, sliding(up)) is none
}

test "a push is as long whatever the size of the motion, and standing still isn't a flop" {
  expect try_pushing(level_pole(0.0), sliding(up * each(0.001, 0.0))) is none
}

// A pole can't follow these, so it hardly moves, and that takes hardly any work.
test "a motion that mostly stretches a pole isn't a flop" {
  stretching = [EndVectors { foot: -east, head: east + up * each(0.0, 0.01) }]
  expect try_pushing(level_pole(0.0), stretching) is none
}

expect try_pushing(level_pole(0.0), []) is none

test "a pole's travel is that of the end that goes further" {
  (lying, raised) = (pole_between(-east, east), up * 2.0)
  expect travel(lying, pole_between(-east + up, east + raised)).is_near(2.0, 1e-9)
  expect travel(lying, pole_between(-east + raised, east + up)).is_near(2.0, 1e-9)
}

// 0.12 N over 2 cm is 2.4 mJ, which stretches a cable by 1.79 mm.
test "a tether stops a flop once it has under 18.21 mm of slack" {
  (slack, is_two_way) = each((0.0183, true), (0.0181, false))
  model = tethered_pole([Tether { end: :head, degrees: 0.0, slack }])
  expect try_pushing(model, sliding(east))?.is_two_way == is_two_way
}

test "a pole at the end of its tether flops only toward the stake" {
  model = tethered_pole([Tether { end: :head, degrees: 0.0 }])

  // Stretching the cable by 2 cm takes from 0 to 30 N.
  expect resistance(model, sliding(-east)).is_near(15.0, 1e-6)
  flop = try_pushing(model, sliding(east * each(1.0, -1.0)))
  expect flop == Flop { motion: sliding(east), is_two_way: false }
  expect not Flop { motion: sliding(east), is_two_way: true }.holds_in(model)
}

// The slide gives back in its first centimeter just the work that it takes in its second.
test "a slide that eases one tether and then stretches another by a centimeter isn't a flop" {
  model = tethered_pole([
    Tether { end: :head, degrees: 0.0, slack: -0.01 },
    Tether { end: :foot, degrees: 180.0, slack: 0.01 },
  ])

  expect try_pushing(model, sliding(east)) is none
}

test "a hanging pole resists a swing as a pendulum does" {
  var model = hanging_pole(1.0)
  run(edit model, 5.0)

  // The foot's 4.9 N rises by 0.1 mm as it swings 2 cm.
  expect resistance(model, [EndVectors { foot: east }]).is_near(0.0245, 0.001)
  expect try_pushing(model, [EndVectors { foot: east }]) is not none
}
