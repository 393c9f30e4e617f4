// Small models whose behavior can be worked out by hand, for the other tests to share.
import ./cable { Cable }
import ./designs { Design }
import ./energy { energy }
import ./model { Model, step_seconds }
import ./motion { displaced }
import ./pole { End, EndVectors, Pole, pole_radius }
import ./rig { Rig }
import ./space { Vector, around, up, vector }

pub fn pole_between(foot: Vector, head: Vector) -> Pole {
  Pole.between(foot, head) else panic("a pole's ends have to differ")
}

pub fn run(edit model: Model, seconds: F64) {
  for _ in 0..(seconds / step_seconds).round().to_int_clamped() { model.step() }
}

// The average force, in newtons, that it takes to push the model 2 cm along `motion`.
pub fn resistance(model: Model, motion: [EndVectors]) -> F64 {
  (energy(displaced(model, motion, 0.02)) - energy(model)) / 0.02
}

// A 2 m pole that lies along the x axis, with its underside at this height.
pub fn level_pole(height: F64) -> Model {
  y = height + pole_radius
  Model { rig: Rig([pole_between(vector(-1.0, y, 0.0), vector(1.0, y, 0.0))], []) }
}

// An upright 2 m pole whose head is 1 m under a hook, and is tied to it.
pub fn hanging_pole(cable_length: F64) -> Model {
  var rig = Rig([pole_between(up * 5.0, up * 7.0)], [up * 8.0])
  rig.tie(Cable { from: :stake(0), to: :tip(0, :head), wound_length: cable_length })
  Model { rig }
}

// A tether runs from an end to a stake that's 2 m away, this many degrees around from x.
pub data Tether { end: End, degrees: F64, slack: F64 = 0.0 }

// A level pole on the ground, with these tethers.
pub fn tethered_pole(tethers: [Tether]) -> Model {
  pole = level_pole(0.0).rig.poles[0]
  stakes = tethers.map(tether => pole.place(tether.end) + around(2.0, tether.degrees, 0.0))
  var rig = Rig([pole], stakes)
  for stake, tether in tethers {
    rig.tie(Cable {
      from: :stake(stake),
      to: :tip(0, tether.end),
      wound_length: 2.0 + tether.slack,
    })
  }

  Model { rig }
}

pub fn heap_of(design: Design) -> Model {
  var model = design.blueprint().heap()
  run(edit model, 2.0)
  model
}

pub fn standing(design: Design) -> Model {
  var model = heap_of(design)
  for notch in 0..=100 {
    model.winch = F64(notch) / 100.0
    run(edit model, 0.04)
  }

  run(edit model, 6.0)
  model
}

// The model after half a minute without these cables, which are listed in rising order.
pub fn without(take model: Model, cables: [Int]) -> Model {
  for cable in reverse cables { model.rig.snip(cable) }
  run(edit model, 30.0)
  model
}
