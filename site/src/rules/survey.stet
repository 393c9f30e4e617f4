// Searches for the ways in which a model can flop.
//
// A pole can move in five ways. We measure how a move in each changes the forces on all the others,
// and then let the stiffest find their own balance, one at a time. That's Gauss-Jordan elimination.
// Each soft one that's left, with the stiff ones following it, is a motion worth a trial push.
//
// In a heap whose poles lean on each other, those motions can all fail the push, though a blend of
// them would pass. So the plainest blends are tried as well: those that move just one pole, and the
// glides, which move the heap as one piece.
import ./blends { is_shown_by, new_ways }
import ./flop { Flop, is_among, try_pushing }
import ./forces
import ./glide { Glide, can_glide, can_glide_every_way, gliding, plain_glides }
import ./leeway { open_glides }
import ./model { Model }
import ./motion { Motion, apart_from, reach }
import ./pole { EndVectors }
import ./space { up, vector }

// In newtons a meter. A spring this soft would only just pass the trial push.
const soft_stiffness = 12.0

// A cable with less tension than this has only just come straight, and stops a flop only one way.
const faint_tension = 0.1

const measuring_distance = 1e-7
const freedoms_per_pole = 5

// One of the five ways in which a pole can move.
data Freedom { pole: Int, shift: EndVectors }

type Matrix = List<List<F64>>

// None of the flops is a blend of the others. A show takes these same steps itself, since it also
// needs the soft flops that are left out here.
pub fn find_flops(model: Model) -> List<Flop> {
  claim every flop in result { flop.holds_in(model) }
  claim every glide in gliding_flops(model) { is_among(glide, result) }

  // A soft motion that gives way, in either direction, is only ever left out in favor of glides,
  // and only if it's a blend of the ways that are kept.
  claim every motion in soft_motions(held_still(model)) {
    if try_pushing(model, motion) is some(flop) {
      is_among(flop, result) or (not gliding_flops(model).is_empty() and is_shown_by(flop, result))
    }
  }

  with_plain_ways(soft_flops(model), model)
}

// The motions that are worked out from the model's stiffness, and that give way.
pub fn soft_flops(model: Model) -> List<Flop> {
  claim every flop in result { flop.holds_in(model) }
  claim every motion in soft_motions(held_still(model)) {
    if try_pushing(model, motion) is some(flop) { is_among(flop, result) }
  }

  soft_motions(held_still(model)).filter_map(motion => try_pushing(model, motion))
}

// Adds the model's glides to `flops`, in place of any that they'd make count twice, and then any
// other way in which one pole can move by itself.
pub fn with_plain_ways(flops: [Flop], model: Model) -> List<Flop> {
  claim every flop in result { is_among(flop, flops) or flop.holds_in(model) }
  claim every flop in flops { is_shown_by(flop, result) }
  claim result.size >= gliding_flops(model).size
  claim every glide in gliding_flops(model) { is_among(glide, result) }

  glides = gliding_flops(model)
  others = if glides.is_empty() { copy flops } else { new_ways(flops, glides) }
  lone = lone_motions(model).filter_map(motion => try_pushing(model, motion))
  others + new_ways(lone, others + glides) + glides
}

// The ways in which the whole model can slide or turn.
pub fn gliding_flops(model: Model) -> List<Flop> {
  claim every flop in result { flop.holds_in(model) }
  claim if can_glide(model) { not result.is_empty() }
  claim if can_glide_every_way(model) { result.size == 3 }

  plain = try_gliding(model, plain_glides)
  prove if can_glide(model) { not plain.is_empty() }
  prove if can_glide_every_way(model) { plain.size == 3 and plain.all(flop => flop.is_two_way) }
  var flops = two_way(plain)
  prove if can_glide_every_way(model) { flops.size == 3 }
  if flops.size == plain_glides.size { return flops }

  // Something is in the way. Of the glides that are left, the freest and simplest are marked.
  open = open_glides(model)
  slides = try_gliding(model, open.filter(glide => glide.y == 0.0))
  turns = try_gliding(model, open.filter(glide => glide.y != 0.0))
  flops += new_ways(two_way(slides), flops)
  flops += new_ways(two_way(turns), flops)
  flops += new_ways(plain, flops)
  flops += new_ways(slides, flops)
  flops + new_ways(turns, flops)
}

fn try_gliding(model: Model, glides: [Glide]) -> List<Flop> {
  claim every flop in result { flop.holds_in(model) }
  claim every glide in glides {
    try_pushing(model, gliding(model.rig, glide)) is none or not result.is_empty()
  }

  glides.filter_map(glide => try_pushing(model, gliding(model.rig, glide)))
}

fn two_way(flops: [Flop]) -> List<Flop> { flops.filter(flop => flop.is_two_way) }

// Takes away drag, the hand, and the cables that aren't doing anything.
fn held_still(take model: Model) -> Model {
  model.grip = none
  for pole in 0..model.rig.poles.size {
    model.rig.kick(pole, model.rig.poles[pole].velocity.times(-1.0))
  }

  for index in reverse 0..model.rig.cables.size {
    if model.tension(model.rig.cables[index]) < faint_tension { model.rig.snip(index) }
  }

  model
}

fn soft_motions(model: Model) -> List<Motion> {
  freedoms = freedoms_of(model)
  var matrix = stiffness_matrix(model, freedoms)
  var soft = List.filled_by(freedoms.size, i => i), stiff = List<Int>(), levers = List<Motion>()
  loop {
    stiffest = soft.max_by(i => matrix[i][i]) else break
    stiffness = matrix[stiffest][stiffest]
    if stiffness <= soft_stiffness { break }

    // The trial push is measured at the end that moves most. If that goes further than the leader,
    // it acts as a lever, and the motion is softer there.
    led = motion_led_by(stiffest, stiff, freedoms, matrix)
    if stiffness <= soft_stiffness * reach(led) * reach(led) { levers.push(led) }
    eliminate(edit matrix, stiffest)
    stiff.push(stiffest)
    soft.retain(i => i != stiffest)
  }

  var motions = soft.map(leader => motion_led_by(leader, stiff, freedoms, matrix))

  // A lever may only seem soft because it has a softer motion in it, which mustn't count twice.
  for lever in reverse levers {
    var rest = lever
    for softer in motions { rest = apart_from(rest, softer) }
    motions.push(rest)
  }

  motions
}

// In each of these one freedom moves, and nothing follows it.
fn lone_motions(model: Model) -> List<Motion> {
  freedoms_of(model).map(freedom => {
    var motion = List.filled(model.rig.poles.size, EndVectors {})
    add_freedom(edit motion, freedom, 1.0)
    motion
  })
}

// One freedom moves by 1, and the stiff ones follow it to where they balance.
fn motion_led_by(leader: Int, stiff: [Int], freedoms: [Freedom], matrix: Matrix) -> Motion {
  var motion = List.filled(freedoms.size / freedoms_per_pole, EndVectors {})
  add_freedom(edit motion, freedoms[leader], 1.0)
  for i in stiff { add_freedom(edit motion, freedoms[i], -matrix[i][leader]) }
  motion
}

fn freedoms_of(model: Model) -> List<Freedom> {
  var freedoms = List<Freedom>()
  for index, pole in model.rig.poles {
    along = pole.axis.unit()
    sideways = along.cross(up).normalize() else vector(1.0, 0.0, 0.0)
    freedoms.push(Freedom { pole: index, shift: EndVectors { foot: along, head: along } })
    for across in [sideways, sideways.cross(along)] {
      freedoms.push(Freedom { pole: index, shift: EndVectors { foot: across } })
      freedoms.push(Freedom { pole: index, shift: EndVectors { head: across } })
    }
  }

  freedoms
}

fn stiffness_matrix(model: Model, freedoms: [Freedom]) -> Matrix {
  before = unbalanced_loads(model)
  freedoms.map(moved => {
    var trial = copy model
    trial.rig.move(moved.pole, moved.shift.times(measuring_distance))
    after = unbalanced_loads(trial)
    freedoms.map(felt => (felt.share_of(before) - felt.share_of(after)) / measuring_distance)
  })
}

// A squeezed pole pushes back along whichever way it has turned, which makes it easier to tip.
fn unbalanced_loads(model: Model) -> List<EndVectors> {
  loads = forces.loads(model)
  List.filled_by(loads.size, pole => model.rig.poles[pole].without_stretch(loads[pole]))
}

fn Freedom.share_of(self, loads: [EndVectors]) -> F64 {
  loads[@pole].foot.dot(@shift.foot) + loads[@pole].head.dot(@shift.head)
}

fn add_freedom(edit motion: Motion, freedom: Freedom, amount: F64) {
  motion[freedom.pole].foot += freedom.shift.foot * amount
  motion[freedom.pole].head += freedom.shift.head * amount
}

// Leaves a 1 in the pivot's column at its own row, and zeros in the other rows.
fn eliminate(edit matrix: Matrix, pivot: Int) {
  pivot_row = matrix[pivot].map(entry => entry / matrix[pivot][pivot])
  for edit row in matrix {
    factor = row[pivot]
    for column, entry in pivot_row { row[column] -= factor * entry }
  }

  matrix[pivot] = pivot_row
}
