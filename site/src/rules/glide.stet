// A glide moves a whole frame along the ground, as one piece. The ground doesn't grip, so however
// the poles lie, only a cable to a stake or the curb can stop one.
import ./flop { try_pushing }
import ./model { Model }
import ./motion { Motion }
import ./pole { EndVectors }
import ./rig { Rig }
import ./space { Vector, up, vector, zero }

// It slides the frame by x and z, and turns it by y radians about the upright through its middle.
pub type Glide = Vector

// Two slides and a turn on the spot. None has any of another in it, and every glide is their blend.
pub const plain_glides: List<Glide> = [vector(1.0, 0.0, 0.0), vector(0.0, 0.0, 1.0), up]

pub spec fn can_glide(model: Model) -> Bool {
  any glide in plain_glides { try_pushing(model, gliding(model.rig, glide)) is not none }
}

pub spec fn can_glide_every_way(model: Model) -> Bool {
  every glide in plain_glides {
    try_pushing(model, gliding(model.rig, glide)) is some(flop) and flop.is_two_way
  }
}

pub fn gliding(rig: Rig, glide: Glide) -> Motion {
  middle = middle_of(rig)
  rig.poles.map(pole => EndVectors {
    foot: shift_at(pole.place(:foot) - middle, glide),
    head: shift_at(pole.place(:head) - middle, glide),
  })
}

pub fn middle_of(rig: Rig) -> Vector {
  var total = zero
  for pole in rig.poles { total += pole.middle }
  total / F64(rig.poles.size)
}

// How far a glide takes the place that's `offset` from the frame's middle.
fn shift_at(offset: Vector, glide: Glide) -> Vector {
  vector(glide.x, 0.0, glide.z) + up.cross(offset) * glide.y
}
