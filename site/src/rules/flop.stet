// Decides which motions are floppy, by trying a small push on a copy of the model. Only this file
// can make a Flop, so a mistake in the search for motions can miss one but can't invent one.
import ./energy { energy }
import ./model { Model }
import ./motion { Motion, displaced, scaled }
import ./pole { EndVectors, Pole }
import ./space { distance }

// A small push is 2 cm, and almost no resistance is 0.12 N, or about an eightieth of a pole's
// weight.
pub const push_distance = 0.02
const faint_resistance = 0.12

// A swinging pole's ends go round an arc, so they don't go exactly as far as they're pushed.
const shortest_travel = 0.0195
const longest_travel = 0.0205

// This is the rule, in README.md's figures. When the model is pushed 2 cm along `motion`, the end
// that moves most really goes that far, to half a millimeter, against at most 0.12 N on average.
// Nor does any part of the push, between marks that are 5 mm apart, take more work than that. So
// being helped through one part doesn't make up for resistance in another.
pub spec fn is_floppy(model: Model, motion: [EndVectors]) -> Bool {
  pushed = displaced(model, motion, 0.02)
  (from, to) = (model.rig.poles, pushed.rig.poles)
  levels = [
    energy(model),
    energy(displaced(model, motion, 0.005)),
    energy(displaced(model, motion, 0.01)),
    energy(displaced(model, motion, 0.015)),
    energy(pushed),
  ]

  (every later in 0..5 {
    every earlier in 0..later { (levels[later] - levels[earlier]) / 0.02 <= 0.12 }
  })
    and (any i in 0..from.size { travel(from[i], to[i]) >= 0.0195 })
    and (every i in 0..from.size { travel(from[i], to[i]) <= 0.0205 })
}

pub type Flop {
  pub readonly motion: Motion,
  // Whether the opposite motion is floppy too. It isn't if it would pull a cable tight.
  pub readonly is_two_way: Bool,
}

pub spec fn is_among(flop: Flop, flops: [Flop]) -> Bool {
  any other in flops { identical(other, flop) }
}

fn gives_way(model: Model, motion: [EndVectors]) -> Bool {
  claim result == is_floppy(model, motion)

  // Most pushes fail as a whole, and that's quicker to find out.
  pushed = displaced(model, motion, push_distance)
  (first, last) = (energy(model), energy(pushed))
  if not is_faint(last - first) or not has_gone_the_distance(model, pushed) { return false }
  levels = [
    first,
    energy(displaced(model, motion, 0.25 * push_distance)),
    energy(displaced(model, motion, 0.5 * push_distance)),
    energy(displaced(model, motion, 0.75 * push_distance)),
    last,
  ]

  for later in 0..levels.size {
    for earlier in 0..later {
      if not is_faint(levels[later] - levels[earlier]) { return false }
    }
  }

  true
}

// Whether a push may take this many joules.
fn is_faint(work: F64) -> Bool { work / push_distance <= faint_resistance }

// Poles don't follow a motion that would stretch them, and going nowhere meets no resistance.
fn has_gone_the_distance(model: Model, pushed: Model) -> Bool {
  (from, to) = (model.rig.poles, pushed.rig.poles)
  travels = List.filled_by(from.size, i => travel(from[i], to[i]))
  travels.any(gone => gone >= shortest_travel) and travels.all(gone => gone <= longest_travel)
}

// How far a pole has gone, at whichever end has gone further.
fn travel(from: Pole, to: Pole) -> F64 {
  max(distance(from.place(:foot), to.place(:foot)), distance(from.place(:head), to.place(:head)))
}

// Returns a flop along `motion` or against it, or none if the model resists both.
pub fn try_pushing(model: Model, motion: [EndVectors]) -> Flop? {
  claim if result is some(flop) { flop.holds_in(model) }
  claim (result is not none) == (is_floppy(model, motion) or is_floppy(model, scaled(motion, -1.0)))
  claim if result is some(flop) {
    flop.is_two_way == (is_floppy(model, motion) and is_floppy(model, scaled(motion, -1.0)))
  }

  opposite = scaled(motion, -1.0)
  if gives_way(model, motion) {
    return Flop { motion, is_two_way: gives_way(model, opposite) }
  }

  if gives_way(model, opposite) { return Flop { motion: opposite, is_two_way: false } }
  none
}

// A flop is found at one moment, so it has to be tried again whenever the model has moved.
pub fn Flop.holds_in(self, model: Model) -> Bool {
  claim result
    == (is_floppy(model, @motion) and (not @is_two_way or is_floppy(model, scaled(@motion, -1.0))))

  gives_way(model, @motion) and (not @is_two_way or gives_way(model, scaled(@motion, -1.0)))
}

// A frame that's still swaying resists one way more than it will at rest. So this tries the way
// back again.
pub fn Flop.retried(self, model: Model) -> Flop {
  claim if @holds_in(model) { result.holds_in(model) }
  claim identical(result.motion, @motion) and result.is_fully_marked_in(model)

  Flop { motion: @motion, is_two_way: gives_way(model, scaled(@motion, -1.0)) }
}

pub spec fn Flop.is_fully_marked_in(self, model: Model) -> Bool {
  @is_two_way == gives_way(model, scaled(@motion, -1.0))
}
