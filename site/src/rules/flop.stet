// Decides which motions are floppy, by trying a small push on a copy of the model. Only this file
// can make a Flop, so a mistake in the search for motions can miss one but can't invent one.
import ./energy { energy }
import ./model { Model }
import ./motion { Motion, displaced, scaled }
import ./pole { EndVectors }

// A small push is 2 cm, and almost no resistance is 0.12 N, or about an eightieth of a pole's
// weight.
const push_distance = 0.02
const faint_resistance = 0.12

pub type Flop {
  pub readonly motion: Motion,
  // Whether the opposite motion is floppy too. It isn't if it would pull a cable tight.
  pub readonly is_two_way: Bool,
}

// The average force, in newtons, that it takes to push the model a little way along `motion`.
pub fn resistance(model: Model, motion: [EndVectors]) -> F64 {
  (energy(displaced(model, motion, push_distance)) - energy(model)) / push_distance
}

fn gives_way(model: Model, motion: [EndVectors]) -> Bool {
  resistance(model, motion) <= faint_resistance
}

// Returns a flop along `motion` or against it, or none if the model resists both.
pub fn try_pushing(model: Model, motion: [EndVectors]) -> Flop? {
  claim if result is some(flop) { flop.holds_in(model) }
  claim (result is not none)
    == (resistance(model, motion) <= 0.12 or resistance(model, scaled(motion, -1.0)) <= 0.12)

  opposite = scaled(motion, -1.0)
  if gives_way(model, motion) {
    return Flop { motion, is_two_way: gives_way(model, opposite) }
  }

  if gives_way(model, opposite) { return Flop { motion: opposite, is_two_way: false } }
  none
}

// A flop is found at one moment, so it has to be tried again whenever the model has moved.
pub fn Flop.holds_in(self, model: Model) -> Bool {
  claim if result { resistance(model, @motion) <= 0.12 }
  claim if result and @is_two_way { resistance(model, scaled(@motion, -1.0)) <= 0.12 }

  gives_way(model, @motion) and (not @is_two_way or gives_way(model, scaled(@motion, -1.0)))
}
