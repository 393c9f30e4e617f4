// A slow, plain search for the ways in which a whole frame can slide and turn, to check the flops
// against. It tries hundreds of them, and looks at what each does to the cables and the curb.
import ./contact { curb_dent }
import ./flop { Flop, resistance }
import ./model { Model }
import ./motion { Motion, displaced }
import ./pole { EndVectors }
import ./space { Vector, vector }

const fineness = 5

// Every free slide or turn is marked, or is mostly a blend of whole-frame motions that are. No flop
// is a blend of the others.
pub fn expect_glides_marked_once(model: Model, flops: [Flop]) {
  marked = flops.map(flop => flop.motion)
  whole = marked.filter(motion => moves_as_a_whole(model, motion))
  expect free_motions(model).count(motion => share_outside(motion, whole) > 0.5) == 0
  for index, motion in marked {
    expect share_outside(motion, marked[..index] + marked[index + 1..]) > 0.01
  }
}

fn moves_as_a_whole(model: Model, motion: Motion) -> Bool {
  ways = [(1, 0, 0), (0, 1, 0), (0, 0, 1)].map(((x, z, turn)) => whole_motion(model, x, z, turn))
  share_outside(motion, ways) < 1e-6
}

fn free_motions(model: Model) -> List<Motion> {
  var motions = List<Motion>()
  for x in -fineness..=fineness {
    for z in -fineness..=fineness {
      for turn in -fineness..=fineness {
        if not [x, z, turn].any(part => part.abs() == fineness) { continue }
        motions.push(whole_motion(model, x, z, turn))
      }
    }
  }

  motions.filter(motion => is_free(model, motion))
}

// The turn is about the middle of the ring.
fn whole_motion(model: Model, x: Int, z: Int, turn: Int) -> Motion {
  (slide, spin) = (vector(F64(x), 0.0, F64(z)), vector(0.0, F64(turn) / 3.0, 0.0))
  model.rig.poles.map(pole => EndVectors {
    foot: slide + spin.cross(pole.place(:foot)),
    head: slide + spin.cross(pole.place(:head)),
  })
}

// Over 2 cm it takes next to no force, tightens no cable and doesn't press into the curb.
fn is_free(model: Model, motion: Motion) -> Bool {
  pushed = displaced(model, motion, 0.02).rig
  resistance(model, motion) <= 0.02
    and pushed.cables.all(cable => {
      pushed.span(cable) < max(model.rig.span(cable), cable.rest_length(model.winch)) + 0.0005
    })
    and pushed.joints().all(joint => dent(pushed.place(joint)) < dent(model.rig.place(joint)) + 5e-5)
}

fn dent(place: Vector) -> F64 { max(curb_dent(place).depth, 0.0) }

// How much of `motion` no blend of the others can make, from 0 to 1. This is Gram and Schmidt's way.
fn share_outside(motion: Motion, others: [Motion]) -> F64 {
  var rows = (others + [motion]).map(numbers_of)
  for later in 0..rows.size {
    for earlier in 0..later {
      factor = dot(rows[later], rows[earlier]) / dot(rows[earlier], rows[earlier])
      for i in 0..rows[later].size { rows[later][i] -= factor * rows[earlier][i] }
    }
  }

  (rest, all) = (rows[others.size], numbers_of(motion))
  (dot(rest, rest) / dot(all, all)).sqrt()
}

fn numbers_of(motion: Motion) -> List<F64> {
  var numbers = List<F64>()
  for shift in motion {
    for end in [shift.foot, shift.head] { numbers.extend([end.x, end.y, end.z]) }
  }

  numbers
}

fn dot(a: [F64], b: [F64]) -> F64 { List.filled_by(a.size, i => a[i] * b[i]).sum() }
