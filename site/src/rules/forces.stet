// Adds up the force on each end of each pole, in newtons.
import ./cable { Cable, Joint }
import ./contact { Dent, approach, curb_dent, ground_dent, press_dent }
import ./model { Grip, Model }
import ./pole { End, EndVectors, Pole, pole_mass }
import ./space { Vector, up, vector, zero }

pub const gravity = 9.8

// These two are for the ground, the press and the curb.
pub const solid_stiffness = 60000.0
const solid_damping = 120.0

// Poles are soft enough to be hauled past each other, so that a tangled heap can't jam the winch.
pub const pole_stiffness = 900.0

// Sawdust drags on an end that slides, but never grips one that's still. So it can't hide a flop.
const sawdust_drag = 9.0
const air_drag = 0.55

const hand_stiffness = 400.0
const hand_damping = 12.0
const hand_strength = 450.0

pub fn loads(model: Model) -> List<EndVectors> {
  var loads = model.rig.poles.map(pole => EndVectors {
    foot: surroundings(pole, :foot, model.press_height),
    head: surroundings(pole, :head, model.press_height),
  })

  for cable in model.rig.cables { add_cable(edit loads, model, cable) }
  add_collisions(edit loads, model.rig.poles)
  if model.grip is some(grip) { add_at(edit loads, grip.joint, hand_pull(model, grip)) }
  loads
}

// How hard the frame is pushing up on the press.
pub fn press_load(model: Model) -> F64 {
  model.rig.poles.sum(pole => End.all.sum(end => {
    solid_stiffness * max(press_dent(pole.place(end), model.press_height).depth, 0.0)
  }))
}

fn surroundings(pole: Pole, end: End, press_height: F64) -> Vector {
  (place, velocity) = (pole.place(end), pole.velocity.at(end))
  weight = up * (-gravity * pole_mass / 2.0)
  weight
    - velocity * air_drag
    + push_back(ground_dent(place), velocity)
    + push_back(press_dent(place, press_height), velocity)
    + push_back(curb_dent(place), velocity)
}

fn push_back(dent: Dent, velocity: Vector) -> Vector {
  if dent.depth <= 0.0 { return zero }
  leaving_speed = velocity.dot(dent.normal)
  sliding = velocity - dent.normal * leaving_speed
  push = max(solid_stiffness * dent.depth - solid_damping * leaving_speed, 0.0)
  dent.normal * push - sliding * sawdust_drag
}

fn add_cable(edit loads: List<EndVectors>, model: Model, cable: Cable) {
  // A cable only acts on its own two joints, and never drives one away from the other.
  spec toward_to = model.rig.place(cable.to) - model.rig.place(cable.from)
  claim before add_at(_, joint, force) {
    (joint == cable.from and is_never_against(force, toward_to))
      or (joint == cable.to and is_never_against(force, -toward_to))
  }

  claim every pole, load in loads {
    every end: End {
      identical(load.at(end), old loads[pole].at(end))
        or cable.from == :tip(pole, end)
        or cable.to == :tip(pole, end)
    }
  }

  claim if model.rig.span(cable) <= cable.rest_length(model.winch) { identical(loads, old loads) }

  tension = model.tension(cable)
  if tension == 0.0 { return }
  line = model.rig.place(cable.to) - model.rig.place(cable.from)
  span = line.length()

  // Ends that are in the same place have no direction to be pulled in.
  if span <= 0.0 { return }
  per_meter = tension / span

  // per_meter isn't negative, so each part of the pull has the sign of that part of the line.
  proof quotient_is_not_negative(tension, span)
  proof scaling_keeps_sign(line.x, per_meter)
  proof scaling_keeps_sign(line.y, per_meter)
  proof scaling_keeps_sign(line.z, per_meter)
  pull = line * per_meter
  add_at(edit loads, cable.from, pull)
  add_at(edit loads, cable.to, -pull)
}

spec fn is_never_against(force: Vector, way: Vector) -> Bool {
  not (are_opposed(force.x, way.x) or are_opposed(force.y, way.y) or are_opposed(force.z, way.z))
}

spec fn are_opposed(a: F64, b: F64) -> Bool { a < 0.0 < b or b < 0.0 < a }

proof fn quotient_is_not_negative(x: F64, divisor: F64) {
  require x >= 0.0, not (divisor <= 0.0)
  claim not (x / divisor < 0.0)
}

proof fn scaling_keeps_sign(x: F64, factor: F64) {
  require not (factor < 0.0)
  claim not are_opposed(x * factor, x)
}

fn add_collisions(edit loads: List<EndVectors>, poles: [Pole]) {
  for second in 0..poles.size {
    for first in 0..second {
      nearest = approach(poles[first], poles[second])
      if nearest.gap() >= 0.0 { continue }
      push = nearest.line.normalize_or_zero() * (-nearest.gap() * pole_stiffness)
      add_along(edit loads[first], nearest.first, -push)
      add_along(edit loads[second], nearest.second, push)
    }
  }
}

fn hand_pull(model: Model, grip: Grip) -> Vector {
  pull = (grip.target - model.rig.place(grip.joint)) * hand_stiffness
  within_strength = pull * (hand_strength / max(pull.length(), hand_strength))
  within_strength - model.rig.velocity(grip.joint) * hand_damping
}

// The ground takes whatever pulls on a stake.
fn add_at(edit loads: List<EndVectors>, joint: Joint, force: Vector) {
  claim if joint is :tip(pole, end) {
    identical(loads[pole].at(end), old loads[pole].at(end) + force)
  }

  if joint is :tip(pole, end) { loads[pole].add(end, force) }
}

fn add_along(edit load: EndVectors, toward_head: F64, force: Vector) {
  load.foot += force * (1.0 - toward_head)
  load.head += force * toward_head
}
