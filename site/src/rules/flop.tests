import ./cable { Cable }
import ./rig { Rig }
import ./samples { hanging_pole, level_pole, pole_between, resistance, run }
import ./space { Vector, up, vector }

const east = vector(1.0, 0.0, 0.0)

fn sliding(direction: Vector) -> Motion { [EndVectors { foot: direction, head: direction }] }

test "a pole on the ground slides freely, but resists being lifted or buried" {
  model = level_pole(0.0)
  expect resistance(model, sliding(east)) == 0.0
  expect resistance(model, sliding(up)).is_near(9.8, 1e-6)
  expect try_pushing(model, sliding(east)) == Flop { motion: sliding(east), is_two_way: true }
  expect try_pushing(model, sliding(up)) is none
}

test "a push is as long whatever the size of the motion, and standing still isn't a flop" {
  expect try_pushing(level_pole(0.0), sliding(up * each(0.001, 0.0))) is none
}

// A pole can't follow these, so it hardly moves, and that takes hardly any work.
test "a motion that mostly stretches a pole isn't a flop" {
  stretching = [EndVectors { foot: -east, head: east + up * each(0.0, 0.01) }]
  expect try_pushing(level_pole(0.0), stretching) is none
}

expect try_pushing(level_pole(0.0), []) is none

test "a pole's travel is that of the end that goes further" {
  (lying, raised) = (pole_between(-east, east), up * 2.0)
  expect travel(lying, pole_between(-east + up, east + raised)).is_near(2.0, 1e-9)
  expect travel(lying, pole_between(-east + raised, east + up)).is_near(2.0, 1e-9)
}

// A level pole that can slide this far west before its tether comes straight.
fn tethered_pole(slack: F64) -> Model {
  var rig = Rig(level_pole(0.0).rig.poles, [vector(3.0, 0.055, 0.0)])
  rig.tie(Cable { from: :stake(0), to: :tip(0, :head), wound_length: 2.0 + slack })
  Model { rig }
}

// 0.12 N over 2 cm is 2.4 mJ, which stretches a cable by 1.79 mm.
test "a tether stops a flop once it has under 18.21 mm of slack" {
  expect try_pushing(tethered_pole(0.0183), sliding(east))?.is_two_way == true
  expect try_pushing(tethered_pole(0.0181), sliding(east))?.is_two_way == false
}

test "a pole at the end of its tether flops only toward the stake" {
  model = tethered_pole(0.0)

  // Stretching the cable by 2 cm takes from 0 to 30 N.
  expect resistance(model, sliding(-east)).is_near(15.0, 1e-6)
  flop = try_pushing(model, sliding(east * each(1.0, -1.0)))
  expect flop == Flop { motion: sliding(east), is_two_way: false }
  expect not Flop { motion: sliding(east), is_two_way: true }.holds_in(model)
}

// The slide gives back in its first centimeter just the work that it takes in its second.
test "a slide that eases one tether and then stretches another by a centimeter isn't a flop" {
  var rig = Rig(level_pole(0.0).rig.poles, [vector(3.0, 0.055, 0.0), vector(-3.0, 0.055, 0.0)])
  rig.tie(Cable { from: :stake(0), to: :tip(0, :head), wound_length: 1.99 })
  rig.tie(Cable { from: :stake(1), to: :tip(0, :foot), wound_length: 2.01 })
  expect try_pushing(Model { rig }, sliding(east)) is none
}

test "a hanging pole resists a swing as a pendulum does" {
  var model = hanging_pole(1.0)
  run(edit model, 5.0)

  // The foot's 4.9 N rises by 0.1 mm as it swings 2 cm.
  expect resistance(model, [EndVectors { foot: east }]).is_near(0.0245, 0.001)
  expect try_pushing(model, [EndVectors { foot: east }]) is not none
}
