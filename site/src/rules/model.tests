import ./contact { narrowest_gap, ring_radius }
import ./samples { hanging_pole, level_pole, pole_between, run }
import ./space { distance, up, vector }

test "a dropped pole comes to rest on the ground" {
  var model = level_pole(3.0)
  run(edit model, 0.1)
  expect model.rig.poles[0].velocity.foot.y.is_near(-0.98, 0.06)
  run(edit model, 3.0)
  expect model.rig.poles[0].middle.y.is_near(0.055, 0.001)
}

test "a cable carries the weight of a hanging pole" {
  var model = hanging_pole(1.0)
  run(edit model, 5.0)
  expect model.tension(model.rig.cables[0]).is_near(9.8, 0.01)
}

test "a slack cable doesn't push, so its pole falls as if it weren't there" {
  var tied = hanging_pole(4.0), free = hanging_pole(4.0)
  free.rig.snip(0)
  run(edit tied, 0.5)
  run(edit free, 0.5)
  expect tied.rig.poles == free.rig.poles
}

test "a taut cable pulls both its ends toward each other" {
  left = pole_between(vector(-1.0, 1.0, 0.0), vector(-1.0, 3.0, 0.0))
  right = pole_between(vector(1.0, 1.0, 0.0), vector(1.0, 3.0, 0.0))
  var rig = Rig([left, right], [])
  rig.tie(Cable {
    from: :tip(0, :head),
    to: :tip(1, :head),
    wound_length: 1.5,
    let_out_length: 2.5,
  })

  expect forces.loads(Model { rig, winch: 1.0 }).map(load => load.head.x) == [750.0, -750.0]
  expect forces.loads(Model { rig, winch: 0.75 }).map(load => load.head.x) == [375.0, -375.0]
  expect forces.loads(Model { rig, winch: 0.0 }).map(load => load.head.x) == [0.0, 0.0]
}

test "a pole that's dropped across another lands on it" {
  under = level_pole(0.0).rig.poles[0]
  over = pole_between(vector(0.0, 0.2, -1.0), vector(0.0, 0.2, 1.0))
  var model = Model { rig: Rig([under, over], []) }
  run(edit model, 8.0)
  expect (narrowest_gap(model.rig.poles) else 1.0).is_near(-9.8 / 900.0, 0.001)
}

test "the press bears on a pole only once it's down on it" {
  var model = level_pole(0.0)
  expect forces.press_load(model) == 0.0

  // The press and the ground are each dented by 5 mm, at both ends.
  model.press_height = 0.1
  run(edit model, 1.0)
  expect forces.press_load(model).is_near(600.0 - 4.9, 0.1)
}

test "a hand carries an end to its target, but not out of the ring" {
  var model = Model { ..level_pole(0.0), grip: Grip { joint: :tip(0, :head), target: up * 4.0 } }
  run(edit model, 6.0)
  expect distance(model.rig.place(:tip(0, :head)), up * 4.0) < 0.03
  model.grip = Grip { joint: :tip(0, :head), target: vector(500.0, 0.0, 0.0) }
  run(edit model, 3.0)
  expect model.rig.place(:tip(0, :head)).x.is_near(ring_radius, 0.06)
}
