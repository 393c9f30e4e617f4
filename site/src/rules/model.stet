// A rig together with everything that acts on it: the winch, the press and the maker's hand.
import ./cable { Cable, Joint, tension }
import ./forces
import ./pole { pole_mass }
import ./rig { Rig, only_poles_have_moved }
import ./space { Vector }

// The stiffest thing here is the ground, which rings at about 55 Hz. Steps have to be far shorter
// than one of those beats.
pub const step_seconds = 1.0 / 600.0

// The press is parked up here, out of any frame's reach.
pub const rafters_height = 12.0

// A cable counts as tight once it carries about as much as one end of a pole weighs, in newtons.
const tight_tension = 4.0

pub type Fraction = F64 where 0.0 <= it <= 1.0

// A hand that's pulling a joint toward `target`.
pub data Grip { joint: Joint, target: Vector }

pub data Model {
  rig: Rig,
  winch: Fraction = 0.0,
  press_height: F64 = rafters_height,
  grip: Grip? = none,
}

pub fn Model.tension(self, cable: Cable) -> F64 {
  claim result >= 0.0
  claim if @rig.span(cable) <= cable.rest_length(@winch) { result == 0.0 }

  line = @rig.place(cable.to) - @rig.place(cable.from)
  parting = @rig.velocity(cable.to) - @rig.velocity(cable.from)
  span = line.length()
  tension(span, cable.rest_length(@winch), parting.dot(line) / span)
}

pub fn Model.is_tight(self, cable: Cable) -> Bool { @tension(cable) >= tight_tension }

// Whether the winch's gauge reads 0%.
pub fn Model.is_let_down(self) -> Bool { @winch < 0.005 }

pub fn Model.step(edit self) {
  claim only_poles_have_moved(@rig, old @rig)

  for pole, load in forces.loads(self) {
    @rig.kick(pole, load.times(step_seconds / (pole_mass / 2.0)))
    @rig.move(pole, @rig.poles[pole].velocity.times(step_seconds))
  }
}
