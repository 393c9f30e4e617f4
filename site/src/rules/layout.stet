// Poles can be dragged through each other, so a heap that's been disturbed may rise in a tangle.
// Before the winch leaves 0%, its poles are carried back to where they lie in a fresh heap.
import math { pi, tau }
import ./forces { press_load }
import ./machinery { Controls, Machinery }
import ./model { Model }
import ./pole { EndVectors, Pole }
import ./rig { Rig, only_poles_have_moved, has_same_pole_lengths }
import ./space { around }

// This is 1.5 s.
const steps_to_lay_out = 900

pub type Layout {
  // Whether the frame has been touched or wound since it was last laid out.
  pub readonly is_needed: Bool = false,
  steps_taken: Int = 0,
}
  claim 0 <= @steps_taken < steps_to_lay_out

pub fn Layout.new() -> Layout { Layout {} }

pub fn Layout.disturb(edit self) { @is_needed = true }

// It begins when she winds up from 0%, with no knob in her hand and the press up. After that
// nothing stops it.
pub fn Layout.is_under_way(self, model: Model, controls: Controls) -> Bool {
  is_called_for = controls.winch > model.winch and controls.press == 0.0 and model.grip is none
  @is_needed and model.is_let_down() and (@steps_taken > 0 or is_called_for)
}

// Takes one step of time, in which either the poles are carried toward where they lie in `fresh`,
// or the frame moves by itself.
pub fn Layout.step(edit self, edit model: Model, machinery: Machinery, fresh: Rig) {
  proved require has_same_pole_lengths(model.rig, fresh)
  claim only_poles_have_moved(model.rig, old model.rig)

  // The winch waits for a disturbed heap, which stays disturbed until it lies as a fresh one does.
  spec is_left_alone = machinery.controls.press == 0.0 and old model.grip is none
  claim if old @is_needed and (old model).is_let_down() and is_left_alone {
    model.winch <= old model.winch
  }

  claim if old @is_needed and not @is_needed { identical(model.rig.poles, fresh.poles) }

  // Any other frame is wound as it lies.
  claim if not old @is_needed or not (old model).is_let_down() {
    identical(model, left_to_itself(old model, machinery))
  }

  if not @is_under_way(model, machinery.controls) {
    model = left_to_itself(model, machinery)
    @steps_taken = 0

    // Even a frame that's only been wound and let down can fall in a tangle.
    is_pressed = machinery.controls.press > 0.0 and press_load(model) > 0.0
    if is_pressed or model.grip is not none or not model.is_let_down() { @is_needed = true }
    return
  }

  // The winch, the press and her hand all wait. A cable may be stretched on the way, and would
  // fling the poles if they were dropped there.
  machinery.held_back(model).drive(edit model)
  if @steps_taken + 1 < steps_to_lay_out {
    carry(edit model.rig, fresh, 1.0 - way_left(@steps_taken + 1) / way_left(@steps_taken))
    @steps_taken += 1
  } else {
    model.rig.match_poles(fresh)
    (@is_needed, @steps_taken) = (false, 0)
  }
}

fn left_to_itself(take model: Model, machinery: Machinery) -> Model {
  machinery.drive(edit model)
  model.step()
  model
}

// This goes from 1 to 0, and starts and ends gently.
fn way_left(steps_taken: Int) -> F64 {
  0.5 + 0.5 * (pi * F64(steps_taken) / F64(steps_to_lay_out)).cos()
}

// Takes each pole this share of the way to its place in `goal`, and holds it there.
fn carry(edit rig: Rig, goal: Rig, share: F64) {
  claim only_poles_have_moved(rig, old rig)

  for index, pole in copy rig.poles {
    rig.move(index, shift_toward(pole, goal.poles[index], share))
    rig.kick(index, pole.velocity.times(-1.0))
  }
}

// The pole swings round level with the ground, so that neither end dips into it.
fn shift_toward(pole: Pole, goal: Pole, share: F64) -> EndVectors {
  middle = pole.middle.mix(goal.middle, share)
  rise = pole.axis.y + (goal.axis.y - pole.axis.y) * share
  turn = (heading_of(goal) - heading_of(pole) + pi).floor_mod(tau) - pi
  heading = heading_of(pole) + turn * share
  half = around((1.0 - rise * rise).sqrt(), heading.to_degrees(), rise) * (pole.length / 2.0)
  EndVectors { foot: middle - half - pole.place(:foot), head: middle + half - pole.place(:head) }
}

fn heading_of(pole: Pole) -> F64 { pole.axis.z.atan2(pole.axis.x) }
