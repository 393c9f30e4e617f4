// The energy that's stored in a model, in joules. The work that a push takes is the change in this.
// It's worked out apart from forces.stet, so each is a check on the other.
import ./cable { cable_stiffness }
import ./contact { approach, curb_dent, ground_dent, press_dent }
import ./forces { gravity, pole_stiffness, solid_stiffness }
import ./model { Model }
import ./pole { End, pole_mass }

pub fn energy(model: Model) -> F64 {
  rig = model.rig
  var total = rig.cables.sum(cable => {
    stored(cable_stiffness, rig.span(cable) - cable.rest_length(model.winch))
  })

  for index, pole in rig.poles {
    total += pole_mass * gravity * pole.middle.y
    for other in rig.poles[..index] {
      total += stored(pole_stiffness, -approach(other, pole).gap())
    }

    for end in End.all {
      place = pole.place(end)
      total += stored(solid_stiffness, ground_dent(place).depth)
      total += stored(solid_stiffness, press_dent(place, model.press_height).depth)
      total += stored(solid_stiffness, curb_dent(place).depth)
    }
  }

  total
}

// Everything here is a spring that only works one way.
fn stored(stiffness: F64, strain: F64) -> F64 {
  if strain > 0.0 { 0.5 * stiffness * strain * strain } else { 0.0 }
}
