// A slow, plain search for the ways in which a whole frame can slide and turn, to check the flops
// against. It tries hundreds of them, and looks at what each does to the cables and the curb. It
// also tries each pole by itself.
import ./cable { Cable }
import ./contact { curb_dent }
import ./flop { Flop, try_pushing }
import ./model { Model }
import ./motion { Motion, displaced }
import ./pole { EndVectors }
import ./samples { resistance }
import ./space { Vector, vector }

const fineness = 5

// Every free slide or turn is marked, or is mostly a blend of whole-frame motions that are. No flop
// is a blend of the others.
pub fn expect_glides_marked_once(model: Model, flops: [Flop]) {
  marked = flops.map(flop => flop.motion)
  whole = marked.filter(motion => moves_as_a_whole(model, motion))
  for motion in free_motions(model) {
    expect share_outside(motion, whole) <= 0.5 or only_bends_a_tether(model, motion, whole)
  }

  for index, motion in marked {
    expect share_outside(motion, marked[..index] + marked[index + 1..]) > 0.01
  }
}

// If one pole can slide along its length, or swing either end round the other, while the rest stay
// still, then that's marked, or is mostly a blend of the motions that are.
pub fn expect_loose_poles_marked(model: Model, flops: [Flop]) {
  marked = flops.map(flop => flop.motion)
  for index, pole in model.rig.poles {
    span = pole.place(:head) - pole.place(:foot)
    round = vector(span.z, 0.0, -span.x)
    for shift in [
      EndVectors { foot: span, head: span },
      EndVectors { foot: round },
      EndVectors { head: round },
    ] {
      var motion = List.filled(model.rig.poles.size, EndVectors {})
      motion[index] = shift
      expect try_pushing(model, motion) is none or share_outside(motion, marked) <= 0.5
    }
  }
}

// Pushing a taut tether sideways is stiff. A little of that passes when it's mixed with a marked
// motion, but it isn't another way to flop.
fn only_bends_a_tether(model: Model, motion: Motion, marked: [Motion]) -> Bool {
  tethers_of(model).any(cable => model.rig.span(cable) > cable.rest_length(model.winch) + 0.0005)
    and not is_free(model, part_outside(motion, marked))
}

fn tethers_of(model: Model) -> List<Cable> {
  model.rig.cables.filter(cable => cable.from is :stake(_) or cable.to is :stake(_))
}

pub fn moves_as_a_whole(model: Model, motion: Motion) -> Bool {
  ways = [(1, 0, 0), (0, 1, 0), (0, 0, 1)].map(((x, z, turn)) => whole_motion(model, x, z, turn))
  share_outside(motion, ways) < 1e-6
}

fn free_motions(model: Model) -> List<Motion> {
  var motions = List<Motion>()
  for x in -fineness..=fineness {
    for z in -fineness..=fineness {
      for turn in -fineness..=fineness {
        if not [x, z, turn].any(part => part.abs() == fineness) { continue }
        motions.push(whole_motion(model, x, z, turn))
      }
    }
  }

  motions.filter(motion => is_free(model, motion))
}

// The turn is about the middle of the ring.
fn whole_motion(model: Model, x: Int, z: Int, turn: Int) -> Motion {
  (slide, spin) = (vector(F64(x), 0.0, F64(z)), vector(0.0, F64(turn) / 3.0, 0.0))
  model.rig.poles.map(pole => EndVectors {
    foot: slide + spin.cross(pole.place(:foot)),
    head: slide + spin.cross(pole.place(:head)),
  })
}

// Over 2 cm it takes next to no force, tightens no tether and doesn't press into the curb.
fn is_free(model: Model, motion: Motion) -> Bool {
  (rig, pushed) = (model.rig, displaced(model, motion, 0.02).rig)
  rig.joints().all(joint => dent(pushed.place(joint)) < dent(rig.place(joint)) + 0.00005)
    and tethers_of(model).all(cable => {
      pushed.span(cable) < max(rig.span(cable), cable.rest_length(model.winch)) + 0.0005
    })
    and resistance(model, motion) <= 0.02
}

fn dent(place: Vector) -> F64 { max(curb_dent(place).depth, 0.0) }

// How much of `motion` no blend of the others can make, from 0 to 1.
pub fn share_outside(motion: Motion, others: [Motion]) -> F64 {
  rest = part_outside(motion, others)
  (dot(rest, rest) / dot(motion, motion)).sqrt()
}

// This is Gram and Schmidt's method.
fn part_outside(motion: Motion, others: [Motion]) -> Motion {
  var rows = others + [motion]
  for later in 0..rows.size {
    for earlier in 0..later {
      factor = dot(rows[later], rows[earlier]) / dot(rows[earlier], rows[earlier])
      for pole in 0..motion.size {
        rows[later][pole].foot -= rows[earlier][pole].foot * factor
        rows[later][pole].head -= rows[earlier][pole].head * factor
      }
    }
  }

  rows[others.size]
}

fn dot(a: Motion, b: Motion) -> F64 {
  var total = 0.0
  for pole, shift in a {
    total += shift.foot.dot(b[pole].foot) + shift.head.dot(b[pole].head)
  }

  total
}
