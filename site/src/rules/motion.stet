// A motion says how far each end of each pole moves.
import ./model { Model }
import ./pole { EndVectors }
import ./rig { only_poles_have_moved }

pub type Motion = List<EndVectors>

// How far the end that moves most goes.
pub fn reach(motion: [EndVectors]) -> F64 {
  motion.map(shift => max(shift.foot.length(), shift.head.length())).max() else 0.0
}

pub fn scaled(motion: [EndVectors], factor: F64) -> Motion {
  motion.map(shift => shift.times(factor))
}

pub fn overlap(a: [EndVectors], b: [EndVectors]) -> F64 {
  List.filled_by(a.size, i => a[i].foot.dot(b[i].foot) + a[i].head.dot(b[i].head)).sum()
}

// What's left of `motion` once as much of `other` as it has in it is taken out.
pub fn apart_from(motion: [EndVectors], other: [EndVectors]) -> Motion {
  shared = scaled(other, overlap(motion, other) / overlap(other, other))
  List.filled_by(motion.size, i => EndVectors {
    foot: motion[i].foot - shared[i].foot,
    head: motion[i].head - shared[i].head,
  })
}

// A copy of the model, moved along `motion` until some end has gone `distance`.
pub fn displaced(take model: Model, motion: [EndVectors], distance: F64) -> Model {
  claim only_poles_have_moved(result.rig, model.rig)
  claim identical(result, Model { ..model, rig: result.rig })

  factor = distance / reach(motion)
  for pole, shift in motion { model.rig.move(pole, shift.times(factor)) }
  model
}
